// What an operator says to send one group.
import ./group { Group, has_digit }
import ./phonetics

// A cue tells the other station what's coming. It's said, but never written down or counted.
pub table Cue    | phrase: Str {
  figure         | "figure"
  figures        | "figures"
  initial        | "initial"
  initials       | "initials"
  mixed_group    | "mixed group"
  i_spell        | "I spell"
  this_is        | "this is"
  message_number | "message number"
  routine        | "routine"
  welfare        | "welfare"
  priority       | "priority"
  emergency      | "emergency"
  group_count    | "group count"
  text_break     | "break"
  read_back      | "read back, over"
  correct        | "that is correct, over"
  correction     | "correction"
  word           | "word"
  words          | "words"
  after          | "after"
  before         | "before"
  should_read    | "should read"
  insert         | "insert"
  strike         | "strike"
  resending_text | "I say again the whole text"
  ask_number     | "say again message number"
  ask_count      | "say again group count"
  ask_text       | "say again the whole text"
  ask_group      | "say again group"
  ask_groups     | "say again groups"
  through        | "through"
  i_read_back    | "I read back"
  deliver_to     | "deliver to"
  relayed_from   | "relayed from"
  over           | "over"
}

// Something that's said whole.
pub type Word { pub readonly text: Text }
  // So wherever a figure is in a script, the only way to say it is a character at a time.
  claim not has_digit(@text)

// `which` picks out one of a repeated word, as "the second" does.
pub type Spoken = cue(Cue) | word(Word) | character(Char) | which(Int)

const ordinals: [Str; 9] = [
  "first", "second", "third", "fourth", "fifth", "sixth", "seventh", "eighth", "ninth",
]

pub fn Spoken.aloud(self) -> Text {
  // No numeral is ever put in front of the operator, who might read 15 as "fifteen".
  claim if self is not :which(_) { not has_digit(result) }

  match self {
    :cue(cue) => cue.phrase
    :word(word) => word.text
    :character(c) => phonetics.name(c)
    :which(n) if 1 <= n <= ordinals.size => "the {ordinals[n - 1]}"
    // "Thirteenth" could be heard as "thirtieth".
    :which(n) => "occurrence {"{n}".char_list().map(phonetics.name).join(" ")} of"
  }
}

pub fn aloud(parts: [Spoken]) -> Text { parts.map(part => part.aloud()).join(" ") }

pub fn one_by_one(text: Str) -> List<Spoken> { text.char_list().map(c => Spoken.character(c)) }

// Whether these parts name each character of the text, in order, and nothing else.
pub spec fn spells(parts: [Spoken], text: Str) -> Bool {
  parts.size == text.char_list().size
    and every i, c in text.char_list() { parts[i] == :character(c) }
}

// Whether someone who hears these parts, and leaves out the cues, writes down exactly this text.
pub spec fn conveys(parts: [Spoken], text: Str) -> Bool {
  match parts {
    [:word(word)] => word.text == text
    [:word(word), :cue(:i_spell), ..] => word.text == text and spells(parts[2..], text)
    [:cue(cue), ..] => starts_group(cue) and spells(parts[1..], text)
    else => false
  }
}

pub spec fn starts_group(cue: Cue) -> Bool {
  cue is :figure | :figures | :initial | :initials | :mixed_group
}

pub fn speak(group: Group) -> List<Spoken> {
  claim conveys(result, group.text)

  // A group with a digit in it is a cue, and then its characters one by one.
  claim if has_digit(group.text) {
    result[0] is :cue(:figure | :figures | :mixed_group) and spells(result[1..], group.text)
  }

  is_single = group.text.char_count() == 1
  lead: List<Spoken> = match group.kind {
    :word | :punctuation => return [:word(Word { text: group.text })]
    :spelled => [:word(Word { text: group.text }), :cue(:i_spell)]
    :initials => [:cue(if is_single { :initial } else { :initials })]
    :figures => [:cue(if is_single { :figure } else { :figures })]
    :mixed => [:cue(:mixed_group)]
  }

  lead + one_by_one(group.text)
}
