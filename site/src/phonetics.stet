// The names by which letters, digits and signs are said on the air.
import ./group { has_digit }

const letter_names: [Str; 26] = [
  "Alfa", "Bravo", "Charlie", "Delta", "Echo", "Foxtrot", "Golf", "Hotel", "India", "Juliett",
  "Kilo", "Lima", "Mike", "November", "Oscar", "Papa", "Quebec", "Romeo", "Sierra", "Tango",
  "Uniform", "Victor", "Whiskey", "X-ray", "Yankee", "Zulu",
]

const digit_names: [Str; 10] = [
  "zero", "one", "two", "three", "four", "five", "six", "seven", "eight", "niner",
]

const named_characters = "ABCDEFGHIJKLMNOPQRSTUVWXYZ0123456789.,:/-'".char_list()

// A character that has no name, such as a letter of another alphabet, is left for the operator to
// say.
pub fn name(c: Char) -> Text {
  claim not has_digit(result)

  match c {
    'A'..='Z' => letter_names[Int(c) - Int('A')]
    '0'..='9' => digit_names[Int(c) - Int('0')]
    '.' => "decimal"
    ',' => "comma"
    ':' => "colon"
    '/' => "slash"
    '-' => "dash"
    '\'' => "apostrophe"
    else => "{c}"
  }
}

// The character that a name stands for, in any case and in its other usual spellings.
pub fn character_named(word: Str) -> Char? {
  claim if result is some(c) { is_name_of(word, c) and Int(c) < 128 }

  match word.upper_ascii() {
    "ALPHA" => 'A'
    "JULIET" => 'J'
    "WHISKY" => 'W'
    "XRAY" => 'X'
    "NINE" => '9'
    else => named_characters.first_where(c => name(c).equals_no_case_ascii(word))
  }
}

pub spec fn is_name_of(word: Str, c: Char) -> Bool {
  name(c).equals_no_case_ascii(word) or match word.upper_ascii() {
    "ALPHA" => c == 'A'
    "JULIET" => c == 'J'
    "WHISKY" => c == 'W'
    "XRAY" => c == 'X'
    "NINE" => c == '9'
    else => false
  }
}
