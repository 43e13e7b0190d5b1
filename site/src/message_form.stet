import icons { Icon }
import ./desk
import ./message { Precedence }

pub view MessageForm() {
  <div class="heading">
    <label>
      <span class="caption">"Number"</span>
      if desk.current is :outgoing(sent) {
        <input
          inputmode="numeric"
          aria-describedby={if desk.shares_number { "number-warning" } else { none }}
          value={sent.number}
          on.change={desk.set_number(value)}
        />
      }
    </label>
    if desk.shares_number and desk.form.number is some(number) {
      <p id="number-warning" role="alert" class="warning">
        <Icon name={icons.triangle_alert}/>
        "Another saved message from this station is also number {number}."
      </p>
    }
    <label>
      <span class="caption">"Precedence"</span>
      <select value={desk.form.precedence} on.change={desk.set_precedence(value)}>
        for precedence in Precedence.all {
          <option value={precedence.name}>{precedence.label}</option>
        }
      </select>
    </label>
    <label>
      <span class="caption">"From station"</span>
      <input
        placeholder="Your call sign"
        spellcheck="false"
        value={desk.form.from}
        on.input={desk.set_from(value)}
      />
    </label>
    <label>
      <span class="caption">"To station"</span>
      <input
        placeholder="Their call sign"
        spellcheck="false"
        value={desk.form.to}
        on.input={desk.set_to(value)}
      />
    </label>
  </div>
  <label>
    <span class="caption">"Message"</span>
    <textarea
      id="message"
      placeholder="What's needed, how much, and where?"
      value={desk.form.text}
      on.input={desk.set_text(value)}
    ></textarea>
  </label>
}
