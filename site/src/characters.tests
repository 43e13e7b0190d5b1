import ./group { texts }
import ./grouping { split }

// Written from what each mark means, and not copied from `mark_name`.
const marks: List<(Text, Text)> = [
  ("less than", "<"), ("more than", ">"), ("at most", "≤"), ("at least", "≥"), ("equals", "="),
  ("plus", "+"), ("plus or minus", "±"), ("times", "×"), ("percent", "%"), ("degrees", "°º˚"),
  ("squared", "²"), ("cubed", "³"), ("micro", "\u{b5}"), ("dollars", "$"), ("euros", "€"),
  ("pounds", "£"), ("period", "."), ("comma", ","), ("query", "?"), ("exclamation", "!"),
  ("colon", ":"), ("semicolon", ";"), ("dash", "-‐‑–—−"), ("slash", "/"), ("backslash", "\\"),
  ("paren", "([\{"), ("unparen", ")]}"), ("quote", "\"“”«»"), ("apostrophe", "'‘’ʼ"),
  ("ellipsis", "…"), ("bullet", "•"), ("and", "&"), ("at", "@"), ("hash", "#"), ("asterisk", "*"),
  ("underscore", "_"), ("tilde", "~"), ("number", "№"),
]

// Unicode has only ideographs, tags and private characters beyond these.
fn each_character() -> List<Char> {
  List.filled_by(0x2_0000, code => code).filter_map(code => Char.of(code))
}

test "every mark is read as what it means" {
  for (name, signs) in marks {
    for sign in signs.chars {
      expect texts(split("{sign}")).join("|") == name.upper_ascii().replace(" ", "|")
    }
  }
}

test "no mark has a name that isn't tested" {
  for c in each_character() {
    if mark_name(c) is not none { expect marks.any(((_, signs)) => signs.contains("{c}")) }
  }
}

test "a digit of any script becomes the digit of the same value" {
  // Unicode keeps each script's digits in order, in runs of ten.
  digits = each_character().filter(c => unicode.category(c).label == "Nd")
  expect digits.size > 700
  for run in digits.chunks(10) { expect simplify(text_of(run)) == "0123456789" }
}

test "a fraction keeps its value, apart from the number before it" {
  expect texts(split("1¼ ½ ¾ ⅐ ⅓ ⅔ 2⅞")).join(" ") == "1 1/4 1/2 3/4 1/7 1/3 2/3 2 7/8"
}

test "no character that can be seen goes uncounted" {
  set_time_limit(2m)
  for c in each_character() {
    is_unseen = unicode.is_default_ignorable(c) or unicode.trim("{c}").is_empty()
    expect split("{c}").is_empty() == is_unseen
  }
}

test "a Greek mu is only micro in front of a unit" {
  expect simplify("5\u{3bc}g \u{3bc}\u{3b5} \u{3bc}") == "5\u{b5}g \u{3bc}\u{3b5} \u{3bc}"
}

// A space decides whether the next hyphen is a minus, and whether the next dot is a point.
test "tidying makes no space out of a character that can be seen" {
  set_time_limit(2m)
  for c in each_character() { expect simplify("{c}").has(' ') == c.is_space() }
}

test "a Latin letter loses any accent, and another alphabet keeps its marks" {
  for code in 0x300..0x370 {
    accent = Char.of(code) else panic("not a character")
    for (letter, plain) in [("a", "a"), ("Q", "Q"), ("ọ", "o"), ("x\u{323}", "x")] {
      expect simplify("{letter}{accent}") == plain
    }
  }

  expect simplify("पानी") == "पानी"
}
