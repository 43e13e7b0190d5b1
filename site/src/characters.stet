// What becomes of each character that can be typed or pasted.
import unicode

// The words that stand for a punctuation mark or a symbol. Each word counts as a group.
pub table mark_name(c: Char) -> Str? {
  '.'               => "PERIOD"
  ','               => "COMMA"
  '?'               => "QUERY"
  '!'               => "EXCLAMATION"
  ':'               => "COLON"
  ';'               => "SEMICOLON"
  '-'               => "DASH"
  '—'               => "DASH"
  '/'               => "SLASH"
  '\\'              => "BACKSLASH"
  '(' or '[' or '{' => "PAREN"
  ')' or ']' or '}' => "UNPAREN"
  '"'               => "QUOTE"
  '\''              => "APOSTROPHE"
  '…'               => "ELLIPSIS"
  '•'               => "BULLET"
  '&'               => "AND"
  '@'               => "AT"
  '#'               => "HASH"
  '*'               => "ASTERISK"
  '_'               => "UNDERSCORE"
  '~'               => "TILDE"
  '%'               => "PERCENT"
  '+'               => "PLUS"
  '±'               => "PLUS OR MINUS"
  '×'               => "TIMES"
  '='               => "EQUALS"
  '<'               => "LESS THAN"
  '>'               => "MORE THAN"
  '≤'               => "AT MOST"
  '≥'               => "AT LEAST"
  '°' or '˚'        => "DEGREES"
  '№'               => "NUMBER"
  '²'               => "SQUARED"
  '³'               => "CUBED"
  '\u{b5}'          => "MICRO"
  '$'               => "DOLLARS"
  '€'               => "EUROS"
  '£'               => "POUNDS"
  else              => none
}

pub fn is_fraction(c: Char) -> Bool { c is '¼'..='¾' | '⅐'..='⅞' }

// Writes ½ as 1/2.
pub fn fraction_text(c: Char) -> Text { unicode.nfkd("{c}").replace("\u{2044}", "/") }

pub fn is_latin_letter(c: Char) -> Bool { c is 'A'..='Z' | 'a'..='z' }

// Whether a character can be part of a word, in any alphabet.
pub fn is_letter(c: Char) -> Bool {
  mark_name(c) is none and (unicode.is_letter(c) or unicode.mark_category(c) is not none)
}

// Gives one spelling to characters that are the same on the air, such as curly and straight quotes.
pub fn simplify(text: Str) -> Text {
  chars = unicode.nfc(text).char_list()
  var simple = "", follows_latin_letter = false
  for i, c in chars {
    // An accent is still a character of its own if Unicode has no letter that includes it.
    if follows_latin_letter and unicode.mark_category(c) is not none { continue }

    // A Greek mu looks like an M in capitals, which would turn micrograms into milligrams.
    is_micro = c == '\u{3bc}' and is_latin_letter(chars.get(i + 1) else ' ')
    plain: Text = if is_micro { "\u{b5}" } else { simplify_char(c) }
    follows_latin_letter = plain.char_list().any(is_latin_letter)
    simple.add(plain)
  }

  simple
}

fn simplify_char(c: Char) -> Text {
  if unicode.is_default_ignorable(c) { return "" }
  if unicode.digit_value(c) is some(digit) { return "{digit}" }
  match c {
    '‘' | '’' | 'ʼ' => "'"
    '“' | '”' | '«' | '»' => "\""
    '‐' | '‑' | '–' | '−' => "-"
    'º' => "°"
    else => if unicode.trim("{c}").is_empty() { " " } else { without_accent(c) }
  }
}

// The phonetic alphabet has no accents, so José is sent as JOSE.
fn without_accent(c: Char) -> Text {
  base = unicode.nfkd("{c}").char_list().filter(is_latin_letter)
  if is_letter(c) and not base.is_empty() { text_of(base) } else { "{c}" }
}

pub fn text_of(chars: [Char]) -> Text {
  var text = ""
  for c in chars { text.push_char(c) }
  text
}
