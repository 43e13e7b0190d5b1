// With only two values for most things, a drawn change often puts one back.
type Change =
  | number(Bool?)
  | count(Bool?)
  | precedence(Bool)
  | from(Bool)
  | to(Bool)
  | deliver_to(Bool)
  | text(Wording)
  | spell
  | confirm
  | withdraw

table Wording | typed: Str            | groups: Str            | size: Int | has_gap: Bool {
  plain       | "Send 15 cots."       | "SEND 15 COTS PERIOD"  | 4         | false
  retyped     | "send 15 cots period" | "SEND 15 COTS PERIOD"  | 4         | false
  other       | "Send 50 cots."       | "SEND 50 COTS PERIOD"  | 4         | false
  longer      | "Send 1 5 cots."      | "SEND 1 5 COTS PERIOD" | 5         | false
  gap_added   | "Send 15 __ cots."    | "SEND 15 COTS PERIOD"  | 4         | true
  gap_instead | "Send __ cots."       | "SEND COTS PERIOD"     | 3         | true
  blank       | ""                    | ""                     | 0         | false
}

test "a message is received and passed on just while it's complete and as they confirmed it" (
  changes: List<Change>,
) {
  var taken = Incoming {
    form: Form { heading: Heading { number: 41 }, text: Wording.plain.typed },
    count: 4,
  }

  var wording = Wording.plain, confirmed = ""
  for change in [Change.confirm] + changes {
    match change {
      :number(is_first) => taken.form.heading.number = is_first.map(it => if it { 41 } else { 42 })
      :count(is_first) => taken.count = is_first.map(it => if it { 4 } else { 5 })
      :precedence(is_first) => taken.form.heading.precedence = if is_first {
        :routine
      } else {
        :welfare
      }
      :from(is_first) => taken.form.heading.from = if is_first { "" } else { "Shelter 2" }
      :to(is_first) => taken.form.heading.to = if is_first { "" } else { "Shelter 2" }
      :deliver_to(is_first) => taken.form.heading.deliver_to = if is_first {
        ""
      } else {
        "Mill clinic"
      }
      :text(chosen) => {
        wording = chosen
        taken.form.text = chosen.typed
      }
      :spell => taken.form.readings["SEND"] = :spelled
      :confirm => taken = taken.confirmed()
      :withdraw => taken = taken.withdrawn()
    }

    Heading { number, precedence, from, to, deliver_to } = taken.form.heading
    heading = "{number else 0}|{precedence.name}|{from}|{to}|{deliver_to}"
    now = "{heading}|{taken.count else 0}|{wording.groups}"
    is_whole = number is not none and not wording.has_gap and taken.count == wording.size
    if change == :confirm and is_whole { confirmed = now }
    if change == :withdraw { confirmed = "" }
    expect (taken.standing() != :incomplete) == is_whole
    expect (taken.standing() == :received) == (is_whole and now == confirmed)
    expect taken.passed_on(7).map(sent => texts(sent.groups()).join(" "))
      == if is_whole and now == confirmed { some(wording.groups) } else { none }
  }
}
