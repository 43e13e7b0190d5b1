// The whole script for sending a message, from the call to "over".
import ./group { Group, texts }
import ./grouping
import ./heading { Number, Precedence }
import ./layout { Layout, layout }
import ./outgoing { Outgoing }
import ./voice { Cue, Spoken, conveys, one_by_one, speak, spells }

pub type Role = procedure | count | group(number: Int)

// What's said between two pauses.
pub data Line { role: Role, parts: List<Spoken> }

pub fn Line.is_group(self) -> Bool { @role is :group(_) }

pub spec fn states_count(line: Line, count: Int) -> Bool {
  line.parts.first() == some(:cue(:group_count)) and spells(line.parts[1..], "{count}")
}

pub spec fn is_break(parts: [Spoken]) -> Bool { parts == [Spoken.cue(:text_break)] }

spec fn is_relay(parts: [Spoken]) -> Bool { parts.first() == some(:cue(:relayed_from)) }

pub spec fn is_delivery(parts: [Spoken]) -> Bool { parts.first() == some(:cue(:deliver_to)) }

// A script opens with the call. It says who the message is for just if there's a name, and names a
// sender just while the groups are those that were received.
spec fn layout_of(message: Outgoing, groups: [Group]) -> Layout {
  form = message.form
  calling = call(form.groups_of(form.heading.to), form.groups_of(form.heading.from))
  has_addressee = not grouping.split(form.heading.deliver_to).is_empty()
  has_sender = message.origin is some(origin)
    and origin.groups == texts(groups)
    and not grouping.split(origin.sender).is_empty()
  layout(calling.size, has_addressee, has_sender, groups.size)
}

pub fn for_message(message: Outgoing, groups: [Group]) -> List<Line> {
  // The count is stated once, and is the number of groups that the script goes on to read.
  claim result.count(line => line.role == :count) == 1
  claim every line in result {
    if line.role == :count { states_count(line, groups.size) }
  }

  spec text = result.filter(line => line.is_group())
  claim text.size == groups.size

  // However many cues a line has, the other station writes down just its group.
  claim every i, group in groups {
    text[i].role == :group(i + 1) and conveys(text[i].parts, group.text)
  }

  // The other station can't see roles. It hears the count, and then only groups between two breaks.
  spec at = layout_of(message, groups)
  claim states_count(result[at.count], groups.size)
  claim every i in 0..at.first_group { is_break(result[i].parts) == (i == at.first_break) }
  claim every i, group in groups { conveys(result[at.first_group + i].parts, group.text) }
  claim is_break(result[at.second_break].parts)

  // All that follows is the request for a read-back.
  spec last = at.second_break + 1
  claim last == result.size - 1 and result[last].parts == [Spoken.cue(:read_back)]

  // The precedence is in its place. "Deliver to" and "relayed from" are only in theirs.
  claim result[at.precedence].parts == [Spoken.cue(message.form.heading.precedence.cue)]
  claim every i, line in result { is_delivery(line.parts) == (at.deliver_to == some(i)) }
  claim every i, line in result { is_relay(line.parts) == (at.relayed_from == some(i)) }

  opening =
    heading_lines(message, groups).map(procedure) + [count_line(groups.size), cues([:text_break])]
  body = group_lines(groups, 0)
  closing: List<Line> = [cues([:text_break]), cues([:read_back])]

  // Only the body has groups. Without these steps, the proof takes a long search.
  prove opening.filter(line => line.is_group()).is_empty()
  prove identical(body.filter(line => line.is_group()), body)
  prove closing.filter(line => line.is_group()).is_empty()
  opening + body + closing
}

// `at` is the position in the message of the first of these groups.
pub fn group_lines(groups: [Group], at: Int) -> List<Line> {
  List.filled_by(groups.size, i => Line { role: :group(at + i + 1), parts: speak(groups[i]) })
}

pub fn count_line(count: Size) -> Line {
  claim result.role == :count and states_count(result, count)

  Line { role: :count, parts: [Spoken.cue(:group_count)] + one_by_one("{count}") }
}

pub fn procedure(parts: List<Spoken>) -> Line { Line { role: :procedure, parts } }

pub fn cues(said: [Cue]) -> Line { procedure(said.map(cue => Spoken.cue(cue))) }

fn heading_lines(message: Outgoing, groups: [Group]) -> List<List<Spoken>> {
  // These are all the lines before the count, and none of them is a break.
  spec at = layout_of(message, groups)
  claim result.size == at.count and every parts in result { not is_break(parts) }
  claim result[at.precedence] == [Spoken.cue(message.form.heading.precedence.cue)]
  claim every i, parts in result { is_delivery(parts) == (at.deliver_to == some(i)) }
  claim every i, parts in result { is_relay(parts) == (at.relayed_from == some(i)) }

  form = message.form
  var lines = call(form.groups_of(form.heading.to), form.groups_of(form.heading.from))
  lines += number_and_precedence(message.number(), form.heading.precedence)
  lines += delivery(form.groups_of(form.heading.deliver_to))
  sender = spoken_name(message.relayed_from(groups))
  if not sender.is_empty() { lines.push([Spoken.cue(:relayed_from)] + sender) }
  lines
}

// A station that's left blank isn't called.
pub fn call(their_name: [Group], own_name: [Group]) -> List<List<Spoken>> {
  claim every parts in result {
    not is_break(parts) and not is_relay(parts) and not is_delivery(parts)
  }

  called = spoken_name(their_name)
  caller = spoken_name(own_name)
  var lines = List<List<Spoken>>()
  if not called.is_empty() { lines.push(called) }
  if not caller.is_empty() { lines.push([Spoken.cue(:this_is)] + caller) }
  lines
}

pub fn number_and_precedence(number: Number, precedence: Precedence) -> List<List<Spoken>> {
  claim every parts in result { not is_break(parts) }

  [[Spoken.cue(:message_number)] + one_by_one("{number}"), [:cue(precedence.cue)]]
}

// The line that says who a message is for, or no line if that's left blank.
pub fn delivery(addressee: [Group]) -> List<List<Spoken>> {
  claim result.size == if addressee.is_empty() { 0 } else { 1 }
  claim every parts in result { is_delivery(parts) }

  name = spoken_name(addressee)
  if name.is_empty() { [] } else { [[Spoken.cue(:deliver_to)] + name] }
}

// A station's name, or who a message is for.
fn spoken_name(groups: [Group]) -> List<Spoken> {
  claim not result.has(:cue(:text_break)) and not result.has(:cue(:relayed_from))
  claim not result.has(:cue(:deliver_to))
  claim result.is_empty() == groups.is_empty()

  var parts = List<Spoken>()
  for group in groups { parts += speak(group) }
  parts
}

pub fn as_text(lines: [Line]) -> Text { lines.map(line => voice.aloud(line.parts)).join("\n") }
