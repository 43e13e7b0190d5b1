part of listener

proof fn spelling_is_heard(parts: [Spoken], text: Str) {
  require spells(parts, text)
  claim spelled(parts) == some(text)

  unicode.utf8_round_trips_text(text)
}

pub proof fn group_is_heard(parts: [Spoken], text: Str) {
  require conveys(parts, text)
  claim written(parts) == some(text) and understood(parts) == some(:write(text))

  // The characters come after a cue, or after the word and "I spell".
  if parts is [:cue(_), ..] {
    spelling_is_heard(parts[1..], text)
  } else if parts.size > 1 {
    spelling_is_heard(parts[2..], text)
  }
}

pub proof fn groups_are_heard(lines: [Line], groups: [Group]) {
  require lines.size == groups.size
  require every i, group in groups { conveys(lines[i].parts, group.text) }
  claim steps_in(lines) == writing(groups)

  prove every i, group in groups { understood(lines[i].parts) == some(:write(group.text)) } by {
    group_is_heard(lines[i].parts, group.text)
  }
}

pub proof fn count_is_heard(digits: [Spoken], count: Int, place: [Spoken]) {
  require 0 <= count <= Int.max_value() and spells(digits, "{count}")
  claim if spot_in(place) is some(spot) {
    words_at(digits + [Spoken.cue(:words)] + place) == some((count, spot))
  }

  spelling_is_heard(digits, "{count}")
  parts = digits + [Spoken.cue(:words)] + place
  prove parts.find_where(part => part == :cue(:words)) == some(digits.size)
  prove parts[..digits.size] == digits and parts[digits.size + 1..] == place
}

pub proof fn steps_join(pad: Pad, first: [Step?], rest: [Step?]) {
  claim if after_steps(pad, first) is some(next) {
    after_steps(pad, first + rest) == after_steps(next, rest)
  }

  if not rest.is_empty() { steps_join(pad, first, rest[..rest.size - 1]) }
}

pub proof fn writes_at_pen(start: [Text], end: [Text], groups: [Group]) {
  claim after_steps(Pad { groups: start + end, pen: start.size }, writing(groups))
    == some(Pad { groups: start + groups.map(it => it.text) + end, pen: start.size + groups.size })

  if not groups.is_empty() { writes_at_pen(start, end, groups[..groups.size - 1]) }
}
