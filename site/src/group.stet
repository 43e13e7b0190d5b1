// A group is the unit that both stations count: one word, number, set of initials or punctuation
// mark.

// How a group is read aloud.
pub type Kind = word | spelled | initials | figures | mixed | punctuation

pub type Group {
  pub readonly text: Text,
  pub readonly kind: Kind,
  pub readonly is_hyphen_minus: Bool = false,
}
  // Nothing that has a digit in it can pass for a word, whatever the operator chooses.
  claim has_digit(@text) == (@kind is :figures | :mixed)

// The text decides whether a group is figures or mixed. For any other, `wanted` does.
pub fn Group.new(text: Str, wanted: Kind = :word) -> Group {
  claim result.text == text

  kind: Kind = if has_digit(text) {
    if text.char_list().all(c => c.is_digit() or is_figure_sign(c)) { :figures } else { :mixed }
  } else if wanted is :figures | :mixed {
    :word
  } else {
    wanted
  }

  Group { text, kind }
}

// A hyphen that's taken for a minus sign, though it may only mark an item in a list.
pub fn Group.hyphen_minus() -> Group {
  Group { text: "MINUS", kind: :punctuation, is_hyphen_minus: true }
}

// Whether the operator has a choice of how it's read.
pub fn Group.is_letters(self) -> Bool { @kind is :word | :spelled | :initials }

pub fn has_digit(text: Str) -> Bool {
  claim result == any c in text.char_list() { '0' <= c <= '9' }

  text.char_list().any(c => c.is_digit())
}

// These stay inside a figure when they're between two digits, as in 2.5, 1,500 or 14:30.
pub fn is_figure_sign(c: Char) -> Bool { c is '.' | ',' | ':' | '/' | '-' }

pub fn texts(groups: [Group]) -> List<Text> {
  claim result.size == groups.size and every i, group in groups { result[i] == group.text }

  groups.map(group => group.text)
}
