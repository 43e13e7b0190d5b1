// Finds the groups that could be misheard.
import ./group { Group }
import ./phonetics

// Each line of the file is a set of words that are easily taken for one another.
const sound_alike_file: Str = embed "sound_alikes.txt"
const sound_alikes = index_sound_alikes(sound_alike_file)

// A listener could act on these, and so leave them out of the copy.
const cue_words: List<Text> = [
  "BREAK", "CORRECTION", "FIGURE", "FIGURES", "INITIAL", "INITIALS", "INSERT", "MIXED", "OUT",
  "OVER", "SPELL", "STRIKE",
]

pub type Hazard =
  | sounds_like(List<Text>)
  | sounds_like_cue
  | names_character(Char)
  | has_no_name
  | may_be_dash

pub fn Hazard.warning(self) -> Text {
  match self {
    :sounds_like(words) => "sounds like {words.join(" or ").lower_ascii()}"
    :sounds_like_cue => "could be taken for a cue"
    :names_character(c) =>
      "could be taken for the {if c.is_digit() { "digit" } else { "letter" }} {c}"
    :has_no_name => "can't be spelled on the air, so try other words"
    :may_be_dash => "came from a hyphen. A space after the hyphen makes it DASH."
  }
}

pub fn find(group: Group) -> Hazard? {
  if not can_be_spelled(group.text) { return :has_no_name }
  if group.is_hyphen_minus { return :may_be_dash }
  if not group.is_letters() { return none }
  if cue_words.has(group.text) { return :sounds_like_cue }
  if sound_alikes.get(group.text) is some(others) { return :sounds_like(others) }
  c = try phonetics.character_named(group.text)
  if c is 'A'..='Z' | '0'..='9' { :names_character(c) } else { none }
}

pub fn sounds_the_same(word: Text, other: Text) -> Bool {
  word == other or (sound_alikes.get(word) is some(others) and others.has(other))
}

pub fn can_be_spelled(text: Str) -> Bool { text.char_list().all(c => phonetics.name(c) != "{c}") }

// The same group, spelled out if it's a word that could be misheard.
pub fn with_care(group: Group) -> Group {
  claim result.text == group.text

  is_risky = group.kind == :word and find(group) is some(hazard) and hazard != :has_no_name
  if is_risky { Group(group.text, :spelled) } else { group }
}

pub data Warning { group: Group, hazard: Hazard, times: Int }

// A warning for each different group that could be misheard, in the order that they first appear.
pub fn warnings(groups: [Group]) -> List<Warning> {
  var found = Map<Text, Warning>()
  for group in groups {
    hazard = find(group) else continue
    found.get_or_insert(group.text, Warning { group, hazard, times: 0 }).times += 1
  }

  found.values()
}

// Just the warnings for groups that can't be said at all.
pub fn unspeakable(groups: [Group]) -> List<Warning> {
  warnings(groups).filter(warning => warning.hazard == :has_no_name)
}

fn index_sound_alikes(file: Str) -> Map<Text, List<Text>> {
  var index = Map<Text, List<Text>>()
  for line in file.lines() {
    for word in line.words() {
      for other in line.words() {
        if other != word { index.get_or_insert(word, []).push(other) }
      }
    }
  }

  index
}
