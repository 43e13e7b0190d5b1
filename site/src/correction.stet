// Puts a read-back's fixes into words for the air.
import ./fixes { Fix, after_fix, after_fixes }
import ./group { Group, texts }
import ./hazards
import ./listener {
  Pad, Spot, Step, after_hearing, after_steps, is_unambiguous, spot_in, steps_in, understood,
  words_at, writing,
}
import ./places { Landmark, Place }
import ./script { Line, count_line, cues, group_lines, procedure, states_count }
import ./voice { Spoken, conveys, one_by_one, speak }

part proofs/correction

// Up to this many fixes are always given one by one, even if the whole text would be quicker.
const few_fixes = 3

// A fix with up to this many groups spells them all. A longer one is a passage that was lost.
const few_groups = 2

// What's said when there's nothing to correct.
pub const confirmation: List<Line> = [cues([:correct])]

// What the other station has to understand, if it's to make this fix.
spec fn steps_for(fix: Fix) -> [Step?] {
  if fix.place == :whole_text { return starting_over(fix.sent) }
  [first_step(fix)] + writing(fix.sent)
}

spec fn first_step(fix: Fix) -> Step? {
  spot = try spot_for(fix.place)
  is_strike = fix.sent.is_empty() and not fix.heard.is_empty()
  if is_strike { :strike(fix.heard.size, spot) } else { :replace(fix.heard.size, spot) }
}

spec fn spot_for(place: Place) -> Spot? {
  match place {
    :after(it) => Spot { is_after: true, word: it.group.text, which: it.which }
    :before(it) => Spot { is_after: false, word: it.group.text, which: it.which }
    :whole_text => none
  }
}

spec fn starting_over(groups: [Group]) -> [Step?] { [some(Step.start_over)] + writing(groups) }

pub fn for_fixes(groups: [Group], fixes: [Fix]) -> List<Line> {
  // What's said is every one of the fixes, or else the whole text.
  spec ending = [some(Step.wait), some(Step.wait)]
  claim steps_in(result) == fixes.flat_map(steps_for) + ending
    or (fixes.size > 3 and steps_in(result) == starting_over(groups) + ending)

  // The count that ends a correction is the message's, and not the read-back's.
  claim result.size >= 2 and states_count(result[result.size - 2], groups.size)

  var lines = List<Line>()
  for done, fix in fixes {
    invariant steps_in(lines) == fixes[..done].flat_map(steps_for)

    lines += say_fix(fix)
  }

  whole = resend_text(groups)
  if fixes.size > few_fixes and length(whole) < length(lines) { lines = whole }
  closing = [count_line(groups.size), cues([:read_back])]
  prove steps_in(closing) == ending
  prove steps_in(lines + closing) == steps_in(lines) + ending
  lines + closing
}

// From any read-back to the words on the air, whatever the comparison finds.
pub proof fn puts_any_copy_right(groups: [Group], heard: [Text]) {
  // A station that does as it's told ends up with exactly the message.
  claim if fixes.compare(groups, heard) returns found and for_fixes(groups, found) returns said {
    after_hearing(heard, said) == some(groups.map(group => group.text))
  }

  // No line relies on a word that's repeated, in either text, without saying which one.
  claim if fixes.compare(groups, heard) returns found and for_fixes(groups, found) returns said {
    every step in steps_in(said) {
      is_unambiguous(step, heard) and is_unambiguous(step, groups.map(group => group.text))
    }
  }

  if fixes.compare(groups, heard) returns found {
    pad = Pad { groups: heard, pen: none }
    makes_fixes(pad, found)
    waits(pad, found.flat_map(steps_for))
    starts_over(pad, groups)
    waits(pad, starting_over(groups))
    fixes_say_which(found, heard)
    fixes_say_which(found, groups.map(group => group.text))
  }
}

fn length(lines: [Line]) -> Int { lines.sum(line => line.parts.size) }

fn resend_text(groups: [Group]) -> List<Line> {
  claim steps_in(result) == starting_over(groups)

  text = group_lines(groups, 0)
  proof listener.groups_are_heard(text, groups)
  [cues([:correction, :resending_text])] + text
}

fn say_fix(fix: Fix) -> List<Line> {
  claim steps_in(result) == steps_for(fix)

  landmark = fix.place.landmark() else return resend_text(fix.sent)
  resent = fix.sent.map(group => if fix.sent.size <= few_groups { spelled(group) } else { group })
  text = group_lines(resent, fix.at)
  proof listener.groups_are_heard(text, fix.sent)
  [procedure(instruction(fix, landmark))] + text
}

fn instruction(fix: Fix, landmark: Landmark) -> List<Spoken> {
  proved require fix.place.landmark() == some(landmark)
  claim understood(result) == first_step(fix)

  place = [Spoken.cue(if fix.place is :after(_) { :after } else { :before })] + name(landmark)
  spec word = place[if landmark.which is none { 1 } else { 2 }..]
  proof listener.group_is_heard(word, landmark.group.text)

  order = if fix.heard.is_empty() {
    place + [Spoken.cue(:insert)]
  } else if fix.sent.is_empty() {
    [Spoken.cue(:strike)] + so_many_words(fix.heard.size, place)
  } else {
    so_many_words(fix.heard.size, place) + [Spoken.cue(:should_read)]
  }

  [Spoken.cue(:correction)] + order
}

// A landmark that sounds like another word is spelled, even if the operator sent it without that.
fn name(landmark: Landmark) -> List<Spoken> {
  claim match landmark.which {
    some(which) => result[0] == :which(which) and conveys(result[1..], landmark.group.text)
    none => conveys(result, landmark.group.text)
  }

  word = speak(hazards.with_care(landmark.group))
  if landmark.which is some(which) { [Spoken.which(which)] + word } else { word }
}

fn so_many_words(count: Size, place: [Spoken]) -> List<Spoken> {
  claim if spot_in(place) is some(spot) { words_at(result) == some((count, spot)) }

  if count == 1 { return [Spoken.cue(:word)] + place }
  digits = one_by_one("{count}")
  proof listener.count_is_heard(digits, count, place)
  digits + [Spoken.cue(:words)] + place
}

// Saying a word the same way twice is likely to get it misheard twice.
fn spelled(group: Group) -> Group {
  claim result.text == group.text

  if group.kind == :word and hazards.can_be_spelled(group.text) {
    Group(group.text, :spelled)
  } else {
    group
  }
}
