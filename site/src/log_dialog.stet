import fields
import icons { Icon }
import locale
import extra/data_table { DataTable, column }
import widgets/dialog
import ./desk
import ./gaps
import ./incoming { Standing }
import ./logbook { Entry }
import ./outgoing { Verdict }

// The color of a status.
type Tone = plain | success | warning | danger

data Row {
  id: Text,
  number: Int?,
  text: Text,
  direction: Text,
  from: Text,
  to: Text,
  precedence: Text,
  groups: Int,
  status: Text,
  tone: Tone,
  started: Moment,
}

Row is fields.Fields

table outgoing_status(verdict: Verdict) -> (Str, Tone) {
  :unchecked        => ("Not read back", :plain)
  :other_heading(_) => ("Heading changed", :plain)
  :refused(_)       => ("Read-back unclear", :warning)
  :differs(_)       => ("Needs correction", :danger)
  :confirmed        => ("Confirmed", :success)
}

fn incoming_status(standing: Standing) -> (Str, Tone) {
  (standing.label, if standing == :received { :success } else { :plain })
}

fn row_for(id: Text, entry: Entry) -> Row {
  form = entry.traffic.form()
  (direction, (status, tone)) = match entry.traffic {
    :outgoing(sent) => ("Outgoing", outgoing_status(sent.verdict()))
    :incoming(taken) => ("Incoming", incoming_status(taken.standing()))
  }

  Row {
    id,
    number: form.heading.number,
    text: if form.text.is_blank() { "(no text yet)" } else { form.text },
    direction,
    from: form.heading.from,
    to: form.heading.to,
    precedence: form.heading.precedence.label,
    groups: gaps.groups_in(entry.traffic.pieces()).size,
    status,
    tone,
    started: entry.started,
  }
}

pub view LogDialog(on.close) {
  live rows = desk.entries.map(row_for)
  live columns = [
    column("text", "Message"),
    column("number", "No.", numeric: true),
    column("direction", "Direction"),
    column("from", "From", cell_class: "station"),
    column("to", "To", cell_class: "station"),
    column("precedence", "Precedence"),
    column("groups", "Groups", numeric: true),
    column("status", "Status", filter: true),
    column("started", "Started", cell_class: "started"),
    data_table.actions_column("Actions"),
  ]
  live table = data_table.table(@rows, row => row.id, @columns, default_sort: "-started")

  <dialog.Dialog class="log" aria-label="Message log" on.close={on.close()}>
    <div class="toolbar">
      <div>
        <h2>"Message log"</h2>
        <p class="hint">"Messages are saved as you type, in this browser only."</p>
      </div>
      <button class="ghost icon" aria-label="Close" on.click={on.close()}>
        <Icon name={icons.x}/>
      </button>
    </div>
    <DataTable table={@table} class="in-pane" label="Messages" empty="There are no messages yet.">
      view cell(row, field) {
        match field {
          "text" => <button
            class="link text"
            on.click={
              desk.open(row.id)
              on.close()
            }
          >
            {row.text}
          </button>
          "status" => <Status status={row.status} tone={row.tone}/>
          "started" => "{locale.date_time(row.started)}"
          "actions" => <DeleteButton row={row}/>
          else => "{@table.cell_text(row, field)}"
        }
      }
    </DataTable>
  </dialog.Dialog>
}

view Status(status: Str, tone: Tone) {
  <span
    class="badge"
    class.success={tone == :success}
    class.warning={tone == :warning}
    class.danger={tone == :danger}
  >
    {status}
  </span>
}

view DeleteButton(row: Row) {
  <button
    class="ghost icon"
    aria-label={
      row.number.map(number => "Delete message {number}") else "Delete unnumbered message"
    }
    on.click={desk.delete(row.id)}
  >
    <Icon name={icons.trash}/>
  </button>
}
