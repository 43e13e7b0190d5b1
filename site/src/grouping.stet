// Splits what an operator types into groups. Nothing that can be seen is left out, apart from
// accents and the dots in U.N. or N.º.
import unicode
import ./characters { fraction_text, is_fraction, is_latin_letter, is_letter, mark_name, text_of }
import ./group { Group, is_figure_sign }

part proofs/grouping

// These are read letter by letter however they're typed.
const known_initials =
  "AED CPR EMS EMT EOC ETA ETD HWY ICU ID IV NGO ORS PPE SAR SOS UHF UN USB UTC"

// In capitals, these are far likelier to be stressed than to be initials.
const stressed_words = """
  ALL AND ARE AT DEAD DO DOWN FIRE GO HELP IN IS MUST NEED NO NONE NOT NOW OF OFF ON ONLY OPEN OR OUT
  ROAD SAFE SEND STOP THE TO UP USE VERY WAIT YES
  """

// A group has to start after a space, and on both sides of a symbol that can't be inside one. The
// sign in a lone N° or N.° is part of its N's group.
spec fn must_start_group(chars: [Char], at: Int) -> Bool {
  c = chars.get(at) else ' '
  before = chars.get(at - 1) else ' '
  n_at = if before == '.' { at - 2 } else { at - 1 }
  follows_lone_n =
    chars.get(n_at) is some('N' | 'n') and not is_letter_or_digit(chars.get(n_at - 1) else ' ')
  c != ' '
    and not (may_be_inside_group(before) and may_be_inside_group(c))
    and not (c == '°' and follows_lone_n)
}

spec fn may_be_inside_group(c: Char) -> Bool {
  c != ' '
    and (is_letter(c)
      or c is 'A'..='Z' | 'a'..='z' | '0'..='9' | '.' | ',' | ':' | '/' | '-' | '\'')
}

spec fn fewest_groups(chars: [Char], end: Int) -> Int {
  range_list(0, end).count(at => must_start_group(chars, at))
}

pub fn split(typed: Str) -> List<Group> {
  // Nothing that has to be a group of its own goes uncounted, in a message or in a read-back.
  spec seen = characters.simplify(typed).char_list()
  claim result.size >= fewest_groups(seen, seen.size)

  chars = characters.simplify(typed).char_list()
  split_simplified(chars, chars.any(unicode.is_lower))
}

// Splits some or all of a simplified text. `has_lower_case` is about the whole of it.
pub fn split_simplified(chars: [Char], has_lower_case: Bool) -> List<Group> {
  claim result.size >= fewest_groups(chars, chars.size)

  var groups = List<Group>(), at = 0, is_in_address = starts_address(chars, 0)
  while at < chars.size {
    // The text so far has had at least its fewest groups.
    invariant 0 <= at <= chars.size and groups.size >= fewest_groups(chars, at)

    if chars[at] == ' ' {
      at += 1
      is_in_address = starts_address(chars, at)
    } else if number_sign_end(chars, at) is some(end) {
      groups.push(Group("NUMBER", :punctuation))
      at = end
    } else if not is_in_address and dotted_initials_end(chars, at) is some(end) {
      groups.push(Group(text_of(chars[at..end].filter(is_latin_letter)).upper_ascii(), :initials))
      proof needs_one_group(chars, at, end)
      at = end
    } else if word_end(chars, at) is some(end) {
      groups.push(word_group(text_of(chars[at..end]), has_lower_case))
      proof needs_one_group(chars, at, end)
      at = end
    } else {
      groups.append(mark_groups(chars, at))
      at += 1
    }
  }

  groups
}

spec fn is_unbroken(chars: [Char], start: Int, end: Int) -> Bool {
  0 <= start <= end <= chars.size and every at in start..end { may_be_inside_group(chars[at]) }
}

// The text is treated as if it had spaces on both sides.
fn char_at(chars: [Char], at: Int) -> Char { chars.get(at) else ' ' }

fn is_letter_or_digit(c: Char) -> Bool { is_letter(c) or c.is_digit() }

// Where the word or figure that starts here ends, if one does start here.
fn word_end(chars: [Char], start: Int) -> Int? {
  claim if result is some(end) { start < end and is_unbroken(chars, start, end) }

  var end = start
  while is_in_word(char_at(chars, end - 1), char_at(chars, end), char_at(chars, end + 1)) {
    end += 1
  }

  if end > start { end } else { none }
}

fn is_in_word(before: Char, c: Char, after: Char) -> Bool {
  if c == '\'' { return is_letter(before) and is_letter(after) }
  if is_figure_sign(c) and after.is_digit() {
    // Taking the point in ".5" for a period would make a dose ten times too large.
    return before.is_digit() or (c == '.' and can_precede_figure(before))
  }

  is_letter_or_digit(c)
}

fn can_precede_figure(c: Char) -> Bool {
  not is_letter_or_digit(c)
    and not is_fraction(c)
    and c is not '.' | ')' | ']' | '}' | '%' | '°' | '˚' | '№' | '²' | '³'
}

// Whether the text from here to the next space may be an e-mail or web address, whose dots all
// matter.
fn starts_address(chars: [Char], start: Int) -> Bool {
  for at in start..chars.size {
    match chars[at] {
      ' ' => return false
      '@' => return true
      '.' if is_letter(char_at(chars, at + 1)) and is_letter(char_at(chars, at + 2)) => return true
      else => {}
    }
  }

  false
}

// Where initials such as "U.N." or "p.m." end, if some start here.
fn dotted_initials_end(chars: [Char], start: Int) -> Int? {
  claim if result is some(end) { start < end and is_unbroken(chars, start, end) }

  if not is_lone_letter(chars, start) { return none }
  var end = start + 1
  while char_at(chars, end) == '.' and is_lone_letter(chars, end + 1) { end += 2 }
  if end == start + 1 { return none }
  if char_at(chars, end) == '.' and not may_start_sentence(chars[end + 1..]) {
    end + 1
  } else {
    end
  }
}

fn is_lone_letter(chars: [Char], at: Int) -> Bool {
  is_latin_letter(char_at(chars, at)) and word_end(chars, at) == at + 1
}

// Where N° or N.° ends, if one starts here. Both stand for №.
fn number_sign_end(chars: [Char], at: Int) -> Int? {
  if char_at(chars, at) is not 'N' | 'n' or is_letter_or_digit(char_at(chars, at - 1)) {
    return none
  }

  sign = if char_at(chars, at + 1) == '.' { at + 2 } else { at + 1 }
  if char_at(chars, sign) == '°' { sign + 1 } else { none }
}

fn may_start_sentence(rest: [Char]) -> Bool {
  rest.first_where(c => c != ' ') is some(next) and (unicode.is_upper(next) or next.is_digit())
}

fn word_group(typed: Str, has_lower_case: Bool) -> Group {
  text = unicode.upper(typed)

  // Capitals only mean something in a message that isn't all in capitals.
  stands_out = has_lower_case and typed == text
  Group(text, if looks_like_initials(text, stands_out) { :initials } else { :word })
}

fn looks_like_initials(text: Str, stands_out: Bool) -> Bool {
  letters = text.char_list()
  if not letters.all(is_latin_letter) { return false }
  letters.size == 1
    or not letters.any(c => c is 'A' | 'E' | 'I' | 'O' | 'U' | 'Y')
    or known_initials.words().any(word => word == text)
    or (stands_out and letters.size <= 4 and not stressed_words.words().any(word => word == text))
}

// A symbol that has no name stays as it is, so that the operator sees it and can reword it.
fn mark_groups(chars: [Char], at: Int) -> List<Group> {
  claim not result.is_empty()

  // A fraction is always a group of its own, so that 1½ can't become 11/2.
  if is_fraction(chars[at]) { return [Group(fraction_text(chars[at]))] }
  if is_minus(chars, at) { return [Group.hyphen_minus()] }
  name = mark_name(chars[at]) else return [Group("{chars[at]}", :punctuation)]
  name.words().list().map(word => Group(word, :punctuation))
}

fn is_minus(chars: [Char], at: Int) -> Bool {
  first_digit = if char_at(chars, at + 1) == '.' { at + 2 } else { at + 1 }

  // A quotation mark only opens where a minus could. In 6"-8" it ends an amount.
  before = if char_at(chars, at - 1) is '"' | '\'' { at - 2 } else { at - 1 }
  chars[at] == '-'
    and can_precede_minus(char_at(chars, before))
    and (char_at(chars, first_digit).is_digit() or is_fraction(char_at(chars, at + 1)))
}

fn can_precede_minus(c: Char) -> Bool { " ([\{:;=,/@<>≤≥~".char_list().has(c) }
