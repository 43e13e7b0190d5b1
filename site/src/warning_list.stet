import ./desk
import ./group { Group }
import ./hazards { Warning }
import ./number_words

// Something in a name that can't be spoken, and what the page calls that name's field.
data NameWarning { field: Text, warning: Warning }

fn warnings_in(field: Str, name: [Group]) -> List<NameWarning> {
  hazards.unspeakable(name).map(warning => NameWarning { field, warning })
}

pub view WarningList() {
  live sender = if desk.current is :outgoing(sent) { sent.relayed_from(desk.groups) } else { [] }
  live in_names = warnings_in("From station", desk.form.groups_of(desk.heading.from))
    + warnings_in("To station", desk.form.groups_of(desk.heading.to))
    + warnings_in("Deliver to", desk.form.groups_of(desk.heading.deliver_to))
    + warnings_in("the sender's name", @sender)
  live in_text = hazards.warnings(desk.groups)
  live has_none = @in_names.is_empty() and @in_text.is_empty()

  if desk.groups.is_empty() and @has_none { return }
  <section aria-labelledby="warnings-title">
    <h2 id="warnings-title" class="caption">"Could be misheard"</h2>
    if @has_none {
      <p class="hint">"No known sound-alikes. Names and unusual words are still worth spelling."</p>
    }
    <ul id="warnings" tabindex="-1">
      for named in @in_names key (named.field, named.warning.group.text) {
        <WarningRow warning={named.warning} field={named.field}/>
      }
      for warning in @in_text key warning.group.text { <WarningRow warning={warning}/> }
    </ul>
  </section>
}

view WarningRow(warning: Warning, field: Str? = none) {
  word = warning.group.text

  <li>
    <p>
      <mark>{word}</mark>
      if warning.times > 1 { <small class="muted">" ×{warning.times}"</small> }
      if field is some(label) { " in {label}" }
      " {warning.hazard.warning()}"
    </p>
    // A copy's words are the other station's, so there's no offer to change them.
    if desk.current is :outgoing(_)
        and number_words.as_figure(desk.form.text, word) is some(rewrite) {
      <button class="small" on.click={desk.replace_text(rewrite.text)}>
        "Write it as {rewrite.figure}"
      </button>
    }
    if warning.hazard is not :has_no_name | :may_be_dash {
      <label>
        <input
          type="checkbox"
          role="switch"
          aria-label="Spell {word}"
          checked={warning.group.kind != :word}
          on.change={desk.set_reading(word, if checked { :spelled } else { :word })}
        />
        "Spell"
      </label>
    }
  </li>
}
