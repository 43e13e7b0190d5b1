import ./desk
import ./hazards { Warning }
import ./number_words

pub view WarningList() {
  live warnings = hazards.warnings(desk.groups)

  if desk.groups.is_empty() { return }
  <section aria-labelledby="warnings-title">
    <h2 id="warnings-title" class="caption">"Could be misheard"</h2>
    if @warnings.is_empty() {
      <p class="hint">"No known sound-alikes. Names and unusual words are still worth spelling."</p>
    }
    <ul id="warnings" tabindex="-1">
      for warning in @warnings key warning.group.text { <WarningRow warning={warning}/> }
    </ul>
  </section>
}

view WarningRow(warning: Warning) {
  word = warning.group.text

  <li>
    <p>
      <mark>{word}</mark>
      if warning.times > 1 { <small class="muted">" ×{warning.times}"</small> }
      " {warning.hazard.warning()}"
    </p>
    if number_words.as_figure(desk.current.text, word) is some(rewrite) {
      <button class="small" on.click={desk.set_text(rewrite.text)}>
        "Write it as {rewrite.figure}"
      </button>
    }
    if warning.hazard is not :has_no_name | :may_be_dash {
      <label>
        <input
          type="checkbox"
          role="switch"
          aria-label="Spell {word}"
          checked={warning.group.kind != :word}
          on.change={desk.set_reading(word, if checked { :spelled } else { :word })}
        />
        "Spell"
      </label>
    }
  </li>
}
