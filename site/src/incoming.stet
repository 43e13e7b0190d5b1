// A message from another station, as the operator has copied it.
import json { Json }
import ./form { Form }
import ./gaps { Piece, groups_in, has_gap }
import ./group { texts }
import ./grouping
import ./heading { Heading, Number }
import ./outgoing { Outgoing, Origin }

pub type Count = Int where 1 <= it <= 9999

// What the other station confirmed. Their count was then the number of these groups.
pub data Confirmation { heading: Heading, groups: List<Text> }
pub Confirmation is Json

// `count` is the one that the other station gave. The copy's own is worked out from its text.
pub data Incoming { form: Form = Form {}, count: Count? = none, confirmation: Confirmation? = none }
pub Incoming is Json

pub fn Incoming.pieces(self) -> List<Piece> {
  gaps.split(@form.text).map(piece => match piece {
    :group(group) => Piece.group(@form.as_read(group))
    :gap => Piece.gap
  })
}

pub table Standing | label: Str {
  incomplete       | "Incomplete"
  to_read_back     | "To read back"
  received         | "Received"
}

// Whether it has a number, no gap, and their count.
pub spec fn is_complete(taken: Incoming) -> Bool {
  typed = gaps.split(taken.form.text)
  taken.form.heading.number is not none and not has_gap(typed) and taken.count == some(typed.size)
}

pub spec fn is_as_confirmed(taken: Incoming) -> Bool {
  taken.confirmation is some(confirmed)
    and taken.form.heading.number == confirmed.heading.number
    and taken.form.heading.precedence == confirmed.heading.precedence
    and taken.form.heading.from == confirmed.heading.from
    and taken.form.heading.to == confirmed.heading.to
    and taken.form.heading.deliver_to == confirmed.heading.deliver_to
    and taken.count == some(confirmed.groups.size)
    and texts(grouping.split(taken.form.text)) == confirmed.groups
}

// This is always worked out, and never stored, so it can't outlast a change.
pub fn Incoming.standing(self) -> Standing {
  claim (result == :incomplete) == not is_complete(self)
  claim (result == :received) == (is_complete(self) and is_as_confirmed(self))

  now = @to_confirm() else return :incomplete
  if @confirmation == now { :received } else { :to_read_back }
}

// What they would be confirming, if the message is complete.
fn Incoming.to_confirm(self) -> Confirmation? {
  typed = gaps.split(@form.text)
  if @form.heading.number is none or has_gap(typed) or @count != typed.size { return none }
  Confirmation { heading: @form.heading, groups: texts(groups_in(typed)) }
}

pub fn Incoming.confirmed(self) -> Incoming {
  // A complete message is received once it's confirmed. Any other is left as it was.
  claim if is_complete(self) { result.standing() == :received } else { identical(result, self) }
  claim identical(result.form, @form) and result.count == @count

  Incoming { ..self, confirmation: @to_confirm() else return self }
}

pub fn Incoming.withdrawn(self) -> Incoming {
  claim result.standing() != :received

  Incoming { ..self, confirmation: none }
}

// The outgoing message that passes this one on, under the operator's own number.
pub fn Incoming.passed_on(self, number: Number) -> Outgoing? {
  claim (result is not none) == (is_complete(self) and is_as_confirmed(self))

  // What goes out is the very groups that they confirmed, and so has their count. It's for whoever
  // they confirmed that it was for.
  claim if result is some(sent) {
    @confirmation is some(confirmed)
      and texts(sent.groups()) == confirmed.groups
      and @count == some(sent.groups().size)
      and sent.form.heading.deliver_to == confirmed.heading.deliver_to
      and sent.origin == some(Origin { sender: @form.heading.from, groups: confirmed.groups })
  }

  if @standing() != :received { return none }
  received = @form.heading
  heading = Heading { ..received, number, from: received.to, to: "" }
  origin = Origin { sender: received.from, groups: (try @confirmation).groups }
  Outgoing { form: Form { ..@form, heading }, origin }
}
