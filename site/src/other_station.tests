// Plays the other station, which has only its own copy and what it hears. It can't hear capitals,
// and it shares no table with the page, so a wrong name or a wrong cue spoils its copy.

const digits = "zero one two three four five six seven eight niner"
const positions = "first second third fourth fifth sixth seventh eighth ninth"
const letters = """
  alfa bravo charlie delta echo foxtrot golf hotel india juliett kilo lima mike november oscar papa
  quebec romeo sierra tango uniform victor whiskey x-ray yankee zulu
  """

fn index_in(list: Str, word: Str) -> Int? { list.words().list().find(word) }

fn character_for(word: Str) -> Text {
  if index_in(digits, word) is some(digit) { return "{digit}" }
  if index_in(letters, word) is not none { return word[..1].upper_ascii() }
  match word {
    "decimal" => "."
    "comma" => ","
    "colon" => ":"
    "slash" => "/"
    "dash" => "-"
    "apostrophe" => "'"
    else => panic("what's {word}?")
  }
}

fn characters_for(words: [Str]) -> Text { words.map(word => character_for(word)).join("") }

pub fn number_for(words: [Str]) -> Int { characters_for(words).to_int() else panic("not a number") }

fn group_for(words: [Str]) -> Text? {
  match words {
    [word] => word.upper_ascii()
    [_, "i", "spell", ..] => characters_for(words[3..])
    ["mixed", "group", ..] => characters_for(words[2..])
    ["figure" | "figures" | "initial" | "initials", ..] => characters_for(words[1..])
    else => none
  }
}

fn position_of(landmark: [Str], copied: [Text]) -> Int {
  var which: Int? = none, name = landmark
  if landmark is ["the", position, _, ..] and index_in(positions, position) is some(index) {
    which = index + 1
    name = landmark[2..]
  } else if landmark is ["occurrence", _, ..] and landmark.find("of") is some(of) {
    which = number_for(landmark[1..of])
    name = landmark[of + 1..]
  }

  wanted = group_for(name) else panic("no landmark")
  var found = List<Int>()
  for i, word in copied {
    if word == wanted { found.push(i) }
  }

  if which is none and found.size != 1 { panic("which {wanted}?") }
  found[(which else 1) - 1]
}

// Strikes what an instruction says to, and returns where to write next.
fn obey(edit copied: List<Text>, words: [Str]) -> Int {
  if words.join(" ") == "i say again the whole text" {
    copied.clear()
    return 0
  }

  side = words.find_where(word => word is "after" | "before") else panic("no place")
  (amount, landmark) = match words {
    ["strike", ..] => (words[1..side], words[side + 1..])
    ["after" | "before", .., "insert"] => (words[..0], words[1..words.size - 1])
    [.., "should", "read"] => (words[..side], words[side + 1..words.size - 2])
    else => panic("no instruction")
  }

  size = match amount {
    [] => 0
    ["word"] => 1
    [.., "words"] => number_for(amount[..amount.size - 1])
    else => panic("how many?")
  }

  at = position_of(landmark, copied) + if words[side] == "after" { 1 } else { -size }
  copied.remove_range(at, at + size)
  at
}

// What the station has written, and the count that it was told.
pub data Notes { groups: List<Text>, count: Int? }

pub fn take_correction(heard: [Text], said: [Text]) -> Notes {
  var notes = Notes { groups: heard, count: none }, pen = 0
  for line in said {
    sounds = line.lower_ascii()
    words = sounds.words().list()
    if group_for(words) is some(group) {
      notes.groups.insert(pen, group)
      pen += 1
    } else if words is ["group", "count", ..] {
      notes.count = number_for(words[2..])
    } else if words[0] == "correction" {
      pen = obey(edit notes.groups, words[1..])
    } else if sounds != "read back, over" {
      panic("say again {line}")
    }
  }

  notes
}

// The text is all that comes between two breaks.
pub fn take_message(said: [Text]) -> Notes {
  var notes = Notes { groups: [], count: none }, is_in_text = false
  for line in said {
    sounds = line.lower_ascii()
    words = sounds.words().list()
    if sounds == "break" {
      is_in_text = not is_in_text
    } else if is_in_text {
      notes.groups.push(group_for(words) else panic("say again {line}"))
    } else if words is ["group", "count", ..] {
      notes.count = number_for(words[2..])
    }
  }

  notes
}
