import icons { Icon }
import ./desk
import ./message { Precedence }

pub view MessageForm() {
  <div class="heading">
    <label>
      <span class="caption">"Number"</span>
      <input
        inputmode="numeric"
        aria-describedby={if desk.shares_number { "number-warning" } else { none }}
        value={desk.current.number}
        on.change={desk.set_number(value)}
      />
    </label>
    if desk.shares_number {
      <p id="number-warning" role="alert" class="warning">
        <Icon name={icons.triangle_alert}/>
        "Another saved message from this station is also number {desk.current.number}."
      </p>
    }
    <label>
      <span class="caption">"Precedence"</span>
      <select value={desk.current.precedence} on.change={desk.set_precedence(value)}>
        for precedence in Precedence.all {
          <option value={precedence.name}>{precedence.label}</option>
        }
      </select>
    </label>
    <label>
      <span class="caption">"From station"</span>
      <input
        placeholder="Your call sign"
        spellcheck="false"
        value={desk.current.from}
        on.input={desk.set_from(value)}
      />
    </label>
    <label>
      <span class="caption">"To station"</span>
      <input
        placeholder="Their call sign"
        spellcheck="false"
        value={desk.current.to}
        on.input={desk.set_to(value)}
      />
    </label>
  </div>
  <label>
    <span class="caption">"Message"</span>
    <textarea
      id="message"
      placeholder="What's needed, how much, and where?"
      value={desk.current.text}
      on.input={desk.set_text(value)}
    ></textarea>
  </label>
}
