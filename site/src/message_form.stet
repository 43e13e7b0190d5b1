import browser
import icons { Icon }
import widgets/toasts
import ./characters
import ./desk
import ./gaps { gap_mark }
import ./heading { Number, Precedence }
import ./incoming { Count }

pub view MessageForm() {
  live is_incoming = desk.current is :incoming(_)

  <div class="heading">
    <label>
      <span class="caption">"Number"</span>
      <NumberField/>
    </label>
    if desk.shares_number and desk.heading.number is some(number) {
      <p id="number-warning" role="alert" class="warning">
        <Icon name={icons.triangle_alert}/>
        "Another saved message from this station is also number {number}."
      </p>
    }
    <label>
      <span class="caption">"Precedence"</span>
      <select value={desk.heading.precedence} on.change={desk.set_precedence(value)}>
        for precedence in Precedence.all {
          <option value={precedence.name}>{precedence.label}</option>
        }
      </select>
    </label>
    <label>
      <span class="caption">"From station"</span>
      <input
        placeholder={if @is_incoming { "Their call sign" } else { "Your call sign" }}
        spellcheck="false"
        value={desk.heading.from}
        on.input={desk.set_from(value)}
      />
    </label>
    <label>
      <span class="caption">"To station"</span>
      <input
        id="to"
        placeholder={if @is_incoming { "Your call sign" } else { "Their call sign" }}
        spellcheck="false"
        value={desk.heading.to}
        on.input={desk.set_to(value)}
      />
    </label>
    <label class="deliver-to">
      <span class="caption">"Deliver to"</span>
      <input
        id="deliver-to"
        placeholder="Who it's meant for (optional)"
        spellcheck="false"
        value={desk.heading.deliver_to}
        on.input={desk.set_deliver_to(value)}
      />
    </label>
  </div>
  if desk.current is :incoming(taken) { <CopyFields count={taken.count}/> } else { <TextField/> }
  if desk.current is :outgoing(sent) and sent.is_altered(desk.groups) {
    <p id="altered" role="alert" class="warning">
      <Icon name={icons.triangle_alert}/>
      "The text was altered from what was received, so the script doesn't say “relayed from”."
    </p>
  }
}

// Only an incoming message's number may be blank.
view NumberField() {
  warning: Literal? = if desk.shares_number { "number-warning" } else { none }

  match desk.current {
    :outgoing(sent) => <input
      inputmode="numeric"
      aria-describedby={warning}
      value={sent.number()}
      on.change={desk.set_number(value)}
    />
    :incoming(taken) => <NumberOrBlank
      id="number"
      aria-describedby={warning}
      label="Number"
      number={taken.form.heading.number}
      on.enter={desk.set_number(value)}
    />
  }
}

// This reads its own text, since a field that's given a number only says "This isn't valid".
view NumberOrBlank(label: Str, number: Number?, on.enter: Number?, ...input) {
  fn read(typed: Str) {
    digits = characters.simplify(typed).trim()
    if digits.is_empty() { return on.enter(none) }
    if digits.parse_digits(10) is some(whole) and Number.of(whole) is some(accepted) {
      on.enter(accepted)
    } else {
      toasts.show("{label} has to be a whole number from 1 to 9999, in figures.", kind: :error)
    }
  }

  <input inputmode="numeric" value={number.map(it => "{it}") else ""} on.change={read(value)} .../>
}

view TextField() {
  <label>
    <span class="caption">"Message"</span>
    <textarea
      id="message"
      key={desk.text_replacements}
      placeholder="What's needed, how much, and where?"
      value={desk.form.text}
      on.input={desk.set_text(value)}
    ></textarea>
  </label>
}

view CopyFields(count: Count?) {
  <label class="count">
    <span class="caption">"Their group count"</span>
    <NumberOrBlank label="Their group count" number={count} on.enter={desk.set_count(value)}/>
  </label>

  // The button comes last, so that Tab goes from the count straight to the copy.
  <div class="copy">
    <label>
      <span class="caption">"Your copy"</span>
      <textarea
        id="copy"
        placeholder="Type it as written, with {gap_mark} for what you missed."
        spellcheck="false"
        autocorrect="off"
        value={desk.form.text}
        on.input={desk.set_text(value)}
      ></textarea>
    </label>
    <button on.click={type_gap()}>"Mark a gap"</button>
  </div>
}

// The browser types the gap itself, since it can only undo its own edits.
fn type_gap() {
  field = document.get_element_by_id("copy")?.as<HTMLTextAreaElement>() else return
  field.focus()
  field.set_selection_range(field.selection_end, field.selection_end)
  if not document.exec_command(:insert_text, gap_mark) {
    toasts.show("This browser wouldn't mark it. Type {gap_mark} instead.", kind: :error)
  }
}
