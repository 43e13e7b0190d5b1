// What's said to a station whose message is being copied: a request for what's missing, or else a
// read-back.
import ./gaps { Piece, groups_in, has_gap }
import ./group { Group }
import ./heading { Heading, Number, Precedence }
import ./incoming { Incoming }
import ./layout { layout }
import ./requests { Run }
import ./script {
  Line, count_line, cues, group_lines, is_break, is_delivery, procedure, states_count,
}
import ./voice { Spoken, conveys, one_by_one, spells }

pub fn for_copy(taken: Incoming, pieces: [Piece]) -> List<Line> {
  Heading { from, to, .. } = taken.form.heading
  call = script.call(taken.form.groups_of(from), taken.form.groups_of(to)).map(procedure)
  call + body(taken, pieces) + [cues([:over])]
}

fn body(taken: Incoming, pieces: [Piece]) -> List<Line> {
  // With a number and a count, gaps that fit get the request for their runs, and nothing else.
  claim if taken.form.heading.number is not none
      and taken.count is some(count)
      and has_gap(pieces)
      and pieces.size <= count {
    result == requests.for_gaps(pieces, count).map(ask_for)
  }

  heading = taken.form.heading
  (some(number), some(count)) = (heading.number, taken.count) else return ask_for_blanks(taken)
  if pieces.is_empty() or (has_gap(pieces) and pieces.size > count) { return [cues([:ask_text])] }
  if has_gap(pieces) { return requests.for_gaps(pieces, count).map(ask_for) }
  addressee = taken.form.groups_of(heading.deliver_to)
  read_back(number, heading.precedence, addressee, groups_in(pieces))
}

fn ask_for_blanks(taken: Incoming) -> List<Line> {
  var lines = List<Line>()
  if taken.form.heading.number is none { lines.push(cues([:ask_number])) }
  if taken.count is none { lines.push(cues([:ask_count])) }
  lines
}

fn ask_for(run: Run) -> Line {
  // It gives the run's one number, or else its first and its last, digit by digit.
  spec through = "{run.first}".char_list().size + 1
  claim result.parts[0] == :cue(if run.first == run.last { :ask_group } else { :ask_groups })
  claim spells(result.parts[1..through], "{run.first}")
  claim if run.first == run.last {
    result.parts.size == through
  } else {
    result.parts[through] == :cue(:through) and spells(result.parts[through + 1..], "{run.last}")
  }

  first = one_by_one("{run.first}")
  if run.first == run.last { return procedure([Spoken.cue(:ask_group)] + first) }
  last = one_by_one("{run.last}")
  procedure([Spoken.cue(:ask_groups)] + first + [Spoken.cue(:through)] + last)
}

fn read_back(
  number: Number,
  precedence: Precedence,
  addressee: [Group],
  groups: [Group],
) -> List<Line> {
  // It opens with the one line "I read back", and never names a sender.
  spec at = layout(
    opening: 1,
    has_addressee: not addressee.is_empty(),
    has_sender: false,
    groups: groups.size,
  )

  // The count that's read back is the number of groups between the breaks, whatever theirs is.
  claim at.second_break == result.size - 1 and states_count(result[at.count], groups.size)
  claim is_break(result[at.first_break].parts) and is_break(result[at.second_break].parts)
  claim every i, group in groups { conveys(result[at.first_group + i].parts, group.text) }

  // The precedence is in its place. "Deliver to" is in its own, and nowhere else.
  claim result[at.precedence].parts == [Spoken.cue(precedence.cue)]
  claim every i, line in result { is_delivery(line.parts) == (at.deliver_to == some(i)) }

  heading = script.number_and_precedence(number, precedence) + script.delivery(addressee)
  [cues([:i_read_back])]
    + heading.map(procedure)
    + [count_line(groups.size), cues([:text_break])]
    + group_lines(groups, 0)
    + [cues([:text_break])]
}
