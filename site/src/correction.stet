// Puts a read-back's fixes into words for the air.
import ./fixes { Fix }
import ./group { Group }
import ./hazards
import ./places { Landmark }
import ./script { Line, count_line, cues, group_lines, procedure, states_count }
import ./voice { Spoken, conveys, one_by_one, speak }

// Up to this many fixes are always given one by one, even if the whole text would be quicker.
const few_fixes = 3

// A fix with up to this many groups spells them all. A longer one is a passage that was lost.
const few_groups = 2

// What's said when there's nothing to correct.
pub const confirmation: List<Line> = [cues([:correct])]

pub fn for_fixes(groups: [Group], fixes: [Fix]) -> List<Line> {
  // The count that ends a correction is the message's, and not the read-back's.
  claim result.size >= 2 and states_count(result[result.size - 2], groups.size)

  var lines = fixes.flat_map(say_fix)
  whole = say_again(groups)
  if fixes.size > few_fixes and length(whole) < length(lines) { lines = whole }
  lines + [count_line(groups.size), cues([:read_back])]
}

fn length(lines: [Line]) -> Int { lines.sum(line => line.parts.size) }

fn say_again(groups: [Group]) -> List<Line> {
  [cues([:correction, :say_again])] + group_lines(groups, 0)
}

fn say_fix(fix: Fix) -> List<Line> {
  landmark = fix.place.landmark() else return say_again(fix.sent)
  place = [Spoken.cue(if fix.place is :after(_) { :after } else { :before })] + name(landmark)
  instruction = if fix.heard.is_empty() {
    place + [Spoken.cue(:insert)]
  } else if fix.sent.is_empty() {
    [Spoken.cue(:strike)] + so_many_words(fix.heard.size) + place
  } else {
    so_many_words(fix.heard.size) + place + [Spoken.cue(:should_read)]
  }

  resent = fix.sent.map(group => if fix.sent.size <= few_groups { spelled(group) } else { group })
  [procedure([Spoken.cue(:correction)] + instruction)] + group_lines(resent, fix.at)
}

// A landmark that sounds like another word is spelled, even if the operator sent it without that.
fn name(landmark: Landmark) -> List<Spoken> {
  claim match landmark.which {
    some(which) => result[0] == :which(which) and conveys(result[1..], landmark.group.text)
    none => conveys(result, landmark.group.text)
  }

  word = speak(hazards.with_care(landmark.group))
  if landmark.which is some(which) { [Spoken.which(which)] + word } else { word }
}

fn so_many_words(count: Int) -> List<Spoken> {
  if count == 1 { [:cue(:word)] } else { one_by_one("{count}") + [Spoken.cue(:words)] }
}

// Saying a word the same way twice is likely to get it misheard twice.
fn spelled(group: Group) -> Group {
  if group.kind == :word and hazards.can_be_spelled(group.text) {
    Group(group.text, :spelled)
  } else {
    group
  }
}
