// What the other station does with a correction, given only its own copy and what it hears. None of
// this runs. It's what the claims on corrections are judged by, so it calls none of their code.
import unicode
import ./group { Group }
import ./places
import ./script { Line }
import ./voice { Spoken, conveys, spells }

part proofs/listener

// "After the second MILL" is a spot.
pub spec data Spot { is_after: Bool, word: Text, which: Int? }

// What a line is taken to mean. `replace` strikes that many groups, and leaves the pen there.
pub spec type Step = write(Text) | strike(Int, Spot) | replace(Int, Spot) | start_over | wait

// A step is none if its line makes no sense.
pub spec fn steps_in(lines: [Line]) -> [Step?] { lines.map(line => understood(line.parts)) }

pub spec fn writing(groups: [Group]) -> [Step?] {
  groups.map(group => some(Step.write(group.text)))
}

pub spec fn understood(parts: [Spoken]) -> Step? {
  match parts {
    [:cue(:correction), :cue(:resending_text)] => :start_over
    [:cue(:correction), :cue(:strike), ..] => {
      (size, spot) = try words_at(parts[2..])
      :strike(size, spot)
    }
    [:cue(:correction), .., :cue(:should_read)] => {
      (size, spot) = try words_at(parts[1..parts.size - 1])
      :replace(size, spot)
    }
    [:cue(:correction), .., :cue(:insert)] => :replace(0, try spot_in(parts[1..parts.size - 1]))
    [:cue(:group_count), ..] | [:cue(:read_back)] => :wait
    else => :write(try written(parts))
  }
}

// Reads "word after COTS" or "two words before COTS".
pub spec fn words_at(parts: [Spoken]) -> (Int, Spot)? {
  if parts is [:cue(:word), ..] { return (1, try spot_in(parts[1..])) }
  end = try parts.find_where(part => part == :cue(:words))
  (try parsed_int(try spelled(parts[..end])), try spot_in(parts[end + 1..]))
}

pub spec fn spot_in(parts: [Spoken]) -> Spot? {
  if parts is not [:cue(:after | :before), ..] { return none }
  is_after = parts[0] == :cue(:after)
  if parts is [_, :which(which), ..] {
    Spot { is_after, word: try written(parts[2..]), which }
  } else {
    Spot { is_after, word: try written(parts[1..]), which: none }
  }
}

// The group that's written down. A word has to agree with its spelling.
pub spec fn written(parts: [Spoken]) -> Text? {
  match parts {
    [:word(word)] => word.text
    [:word(word), :cue(:i_spell), ..] if spelled(parts[2..]) == some(word.text) => word.text
    [:cue(cue), ..] if voice.starts_group(cue) => spelled(parts[1..])
    else => none
  }
}

spec fn spelled(parts: [Spoken]) -> Text? {
  if not parts.all(part => part is :character(_)) { return none }
  bytes = unicode.utf8_of_chars(parts.map(code_of))
  if is_utf8(bytes) { bytes } else { none }
}

spec fn code_of(part: Spoken) -> Int {
  if part is :character(c) { Int(c) } else { 0 }
}

// The station's copy, and where it has been told to write.
pub spec data Pad { groups: [Text], pen: Int? }

// What a copy says after a correction, or none if the station couldn't follow some line of it.
pub spec fn after_hearing(heard: [Text], lines: [Line]) -> [Text]? {
  (try after_steps(Pad { groups: heard, pen: none }, steps_in(lines))).groups
}

pub spec fn after_steps(pad: Pad, steps: [Step?]) -> Pad? {
  if steps.is_empty() { return pad }
  after_step(try after_steps(pad, steps[..steps.size - 1]), try steps[steps.size - 1])
}

pub spec fn after_step(pad: Pad, step: Step) -> Pad? {
  match step {
    :write(text) => {
      at = try pad.pen
      if at < 0 or at > pad.groups.size { return none }
      Pad { groups: pad.groups[..at] + [text] + pad.groups[at..], pen: at + 1 }
    }
    :strike(size, spot) => Pad { groups: (try struck(pad.groups, size, spot)).groups, pen: none }
    :replace(size, spot) => struck(pad.groups, size, spot)
    :start_over => Pad { groups: [], pen: 0 }
    :wait => pad
  }
}

spec fn struck(groups: [Text], size: Int, spot: Spot) -> Pad? {
  landmark = try places.position_of(spot.word, spot.which, groups)
  from = if spot.is_after { landmark + 1 } else { landmark - size }
  if from < 0 or size < 0 or from + size > groups.size { return none }
  Pad { groups: groups[..from] + groups[from + size..], pen: from }
}

// Whether a step only leaves out "which one" of a word that's in this text exactly once.
pub spec fn is_unambiguous(step: Step?, text: [Text]) -> Bool {
  match step {
    some(:strike(_, spot) | :replace(_, spot)) =>
      spot.which is not none or text.count_of(spot.word) == 1
    some(_) => true
    none => false
  }
}
