// Rewrites a number word as a figure, since "one five" is quicker and safer than spelling fifteen.
import unicode
import ./characters { is_letter }
import ./group { has_digit, texts }
import ./grouping

const small_numbers = """
  ZERO ONE TWO THREE FOUR FIVE SIX SEVEN EIGHT NINE TEN
  ELEVEN TWELVE THIRTEEN FOURTEEN FIFTEEN SIXTEEN SEVENTEEN EIGHTEEN NINETEEN
  """

const tens = "TWENTY THIRTY FORTY FIFTY SIXTY SEVENTY EIGHTY NINETY"

const scales = "HUNDRED THOUSAND MILLION BILLION"

const unit_ordinals = "FIRST SECOND THIRD FOURTH FIFTH SIXTH SEVENTH EIGHTH NINTH"

pub data Rewrite { figure: Int, text: Text }

// The text with `word` written as a figure wherever it appears. It's none if that could change an
// amount or a meaning, as it would in "twenty five", "fifty-second" or "no one".
pub fn as_figure(typed: Str, word: Str) -> Rewrite? {
  figure = try value_of(word)
  var expected = texts(grouping.split(typed))
  if is_in_longer_phrase(expected, word) { return none }
  for edit each_text in expected {
    if each_text == word { each_text = "{figure}" }
  }

  // A figure can run into its neighbor where a word didn't, so the groups are checked again.
  text = replace_word(typed, word, "{figure}")
  if texts(grouping.split(text)) == expected { Rewrite { figure, text } } else { none }
}

fn value_of(word: Str) -> Int? {
  if small_numbers.words().list().find(word) is some(value) { return value }
  tens.words().list().find(word).map(index => 20 + 10 * index)
}

fn is_in_longer_phrase(groups: [Text], word: Str) -> Bool {
  var previous = ""
  for text in groups {
    is_joint = text is "DASH" | "POINT" | "DECIMAL" | "OH"
      or (text is "AND" | "COMMA" and is_listed(previous, scales))
    if is_joint { continue }
    if (previous == word or text == word) and belong_together(previous, text) { return true }
    previous = text
  }

  false
}

fn belong_together(first: Str, second: Str) -> Bool {
  (is_numeric(first) and is_numeric(second))
    or (is_listed(first, tens) and is_listed(second, unit_ordinals))
    or (first == "NO" and second == "ONE")
}

fn is_listed(text: Str, list: Str) -> Bool { list.words().any(word => word == text) }

fn is_numeric(text: Str) -> Bool {
  has_digit(text) or value_of(text) is not none or text == "DOZEN" or is_listed(text, scales)
}

fn replace_word(typed: Str, word: Str, replacement: Str) -> Text {
  var text = "", rest = typed
  while not rest.is_empty() {
    (letters, after_letters) = unicode.split_prefix_where(rest, is_letter)
    (gap, after_gap) = unicode.split_prefix_where(after_letters, c => not is_letter(c))
    text.add(if letters.equals_no_case_ascii(word) { replacement } else { letters })
    text.add(gap)
    rest = after_gap
  }

  text
}
