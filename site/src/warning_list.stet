import ./desk
import ./hazards { Warning, unspeakable }
import ./number_words

pub view WarningList() {
  live warnings = hazards.warnings(desk.groups)
  live in_from = unspeakable(desk.form.groups_of(desk.heading.from))
  live in_to = unspeakable(desk.form.groups_of(desk.heading.to))
  live in_deliver_to = unspeakable(desk.form.groups_of(desk.heading.deliver_to))
  live in_sender =
    unspeakable(if desk.current is :outgoing(sent) { sent.relayed_from(desk.groups) } else { [] })
  live has_none = @warnings.is_empty()
    and @in_from.is_empty()
    and @in_to.is_empty()
    and @in_deliver_to.is_empty()
    and @in_sender.is_empty()

  if desk.groups.is_empty() and @has_none { return }
  <section aria-labelledby="warnings-title">
    <h2 id="warnings-title" class="caption">"Could be misheard"</h2>
    if @has_none {
      <p class="hint">"No known sound-alikes. Names and unusual words are still worth spelling."</p>
    }
    <ul id="warnings" tabindex="-1">
      for warning in @in_from key warning.group.text {
        <WarningRow warning={warning} field="From station"/>
      }
      for warning in @in_to key warning.group.text {
        <WarningRow warning={warning} field="To station"/>
      }
      for warning in @in_deliver_to key warning.group.text {
        <WarningRow warning={warning} field="Deliver to"/>
      }
      for warning in @in_sender key warning.group.text {
        <WarningRow warning={warning} field="the sender's name"/>
      }
      for warning in @warnings key warning.group.text { <WarningRow warning={warning}/> }
    </ul>
  </section>
}

view WarningRow(warning: Warning, field: Str? = none) {
  word = warning.group.text

  <li>
    <p>
      <mark>{word}</mark>
      if warning.times > 1 { <small class="muted">" ×{warning.times}"</small> }
      if field is some(label) { " in {label}" }
      " {warning.hazard.warning()}"
    </p>
    // A copy's words are the other station's, so there's no offer to change them.
    if desk.current is :outgoing(_)
        and number_words.as_figure(desk.form.text, word) is some(rewrite) {
      <button class="small" on.click={desk.replace_text(rewrite.text)}>
        "Write it as {rewrite.figure}"
      </button>
    }
    if warning.hazard is not :has_no_name | :may_be_dash {
      <label>
        <input
          type="checkbox"
          role="switch"
          aria-label="Spell {word}"
          checked={warning.group.kind != :word}
          on.change={desk.set_reading(word, if checked { :spelled } else { :word })}
        />
        "Spell"
      </label>
    }
  </li>
}
