import unicode
import ./group { texts }

fn grouped(typed: Str) -> Text { texts(split(typed)).join(" ") }

fn kinds(typed: Str) -> Text { split(typed).map(group => group.kind.name).join(" ") }

test "spaces of every kind only separate groups" {
  expect split("").is_empty() and split(" \n\t\u{a0}\u{200b}").is_empty()
  expect texts(split("  need\u{a0}clean\r\n\nwater ")) == ["NEED", "CLEAN", "WATER"]
}

test "punctuation is spelled out, a group to a word" {
  expect grouped("Bridge out. Fuel, food?") == "BRIDGE OUT PERIOD FUEL COMMA FOOD QUERY"
  expect grouped("first-aid (50%)") == "FIRST DASH AID PAREN 50 PERCENT UNPAREN"
  expect texts(split("<5")) == ["LESS", "THAN", "5"]
}

test "a sign between digits stays in its figure" {
  expect grouped("2.5 1,500 14:30 1/2 10-15") == "2.5 1,500 14:30 1/2 10-15"
  expect kinds("2.5 1,500 N95 2.5kg") == "figures figures mixed mixed"
  expect grouped("Send 2. 5 are hurt, 3, 4.") == "SEND 2 PERIOD 5 ARE HURT COMMA 3 COMMA 4 PERIOD"
}

test "an amount never turns into another" {
  expect grouped("give .5 mg") == "GIVE .5 MG"
  expect grouped("Arrived.5 hurt") == "ARRIVED PERIOD 5 HURT"
  expect grouped("1½ tons") == "1 1/2 TONS"
  expect grouped("10² m³") == "10 SQUARED M CUBED"
  expect grouped("50\u{b5}g 50 \u{3bc}g") == "50 MICRO G 50 MICRO G"
  expect grouped("-5° −.5 B-12 - 5") == "MINUS 5 DEGREES MINUS .5 B DASH 12 DASH 5"
  expect grouped("44.05,-123.09") == "44.05 COMMA MINUS 123.09"
  expect grouped("39ºC ≥2 <-5") == "39 DEGREES C AT LEAST 2 LESS THAN MINUS 5"
  expect grouped("١٥ １５") == "15 15"
}

test "a range that starts with a fraction has no minus in it" {
  expect grouped("give ½-1 tablet") == "GIVE 1/2 DASH 1 TABLET"
  expect grouped("1½-2 tons") == "1 1/2 DASH 2 TONS"
  expect grouped("Send 1½.5 hurt") == "SEND 1 1/2 PERIOD 5 HURT"
}

test "a minus is kept before a fraction, and after a bracket, a quote or a slash" {
  expect grouped("-½° [-5]") == "MINUS 1/2 DEGREES PAREN MINUS 5 UNPAREN"
  expect grouped("44.05/-123.09 \"-5\"") == "44.05 SLASH MINUS 123.09 QUOTE MINUS 5 QUOTE"
}

const amounts = "5 2.5 .5 1,500 ½ 1½ ⅞ ١٥"

test "a hyphen in front of a figure is a minus wherever a figure can start" {
  for amount in amounts.words() {
    for start in "( [ \{ : ; = , / @ < > ≤ ≥ ~ :\" (“ ='".words() {
      expect grouped("x{start}-{amount}") == "{grouped("x{start}")} MINUS {grouped(amount)}"
    }
  }
}

test "a hyphen between two amounts is never a minus" {
  for low in amounts.words() {
    for unit in ["", "kg", "%", "°", "€", "m²", "\"", "’", ")", "]"] {
      for high in amounts.words() { expect not grouped("{low}{unit}-{high}").contains("MINUS") }
    }
  }
}

test "a full stop in front of a figure isn't taken for its point" {
  for end in ["left.", "(left)", "[left]", "\{left}", "50%", "40°", "9 m²", "9 m³", "1½", "⅞"] {
    expect grouped("{end}.5 hurt") == "{grouped(end)} PERIOD 5 HURT"
  }
}

test "the sign for a number isn't read as degrees" {
  expect texts(split(each("Calle Nº 5", "calle n°5", "Calle № 5"))) == ["CALLE", "NUMBER", "5"]
  expect texts(split("20ºC at 45°N")) == ["20", "DEGREES", "C", "AT", "45", "DEGREES", "N"]
}

test "the sign for a number is NUMBER however it's typed, and wherever a word could stand" {
  ends: List<(Text, Text)> = [
    ("", ""), (" 5", "5"), ("5", "5"), (".5", "period 5"), ("-5", "dash 5"), ("B", "b"),
  ]
  for sign in ["Nº", "N°", "nº", "n°", "№", "N\u{200b}º", "N.º", "N.°", "n.º", "n.°"] {
    for start in ["", "calle ", "5 ", "(", "av.", "km 5,", "'", "b-"] {
      for (end, read) in ends {
        expect grouped("{start}{sign}{end}") == grouped("{start} number {read}")
      }
    }
  }
}

test "a degree sign that doesn't follow a lone N is DEGREES" {
  starts: List<Text> = [
    "",
    "5",
    "C",
    "O",
    "N ",
    "N. ",
    "N..",
    "C.",
    "45N",
    "45N.",
    "can",
    "ca\u{ad}n",
    "rock'n",
    "U.N",
    "вN",
  ]
  for start in starts {
    for sign in "º°˚".chars {
      expect grouped("{start}{sign}.5") == grouped("{start} degrees period 5")
    }
  }

  expect grouped("N˚ 5") == "N DEGREES 5" and grouped("N.˚ 5") == "N PERIOD DEGREES 5"
}

test "what can't be seen doesn't split a word or a figure" {
  expect grouped("chlo\u{ad}rine 1\u{200b}5") == "CHLORINE 15"
}

test "words keep their apostrophes and lose their accents" {
  expect grouped("We’ll meet José, Jose\u{301}") == "WE'LL MEET JOSE COMMA JOSE"
  expect grouped("nurses' tent") == "NURSES APOSTROPHE TENT"
}

test "a letter that has two accents loses both" { expect grouped("Ọ̀yọ́") == "OYO" }

test "what has no name is kept" { expect texts(split("вода🚑now")) == ["ВОДА", "🚑", "NOW"] }

test "initials are told from words" {
  expect kinds("b kg eta WHO who") == "initials initials initials initials word"
  expect kinds("do NOT drink, URGENT") == "word word word punctuation word"
  expect kinds("WHO HAS ORS") == "word word initials"
  expect kinds("ask FEMA, HELP WATER") == "word initials punctuation word word"
  expect split("aed cpr ems emt eoc icu iv ngo ppe sos").all(group => group.kind == :initials)
}

test "dotted initials are one group, and keep a dot that may end the sentence" {
  expect grouped("the U.N. truck") == "THE UN TRUCK"
  expect grouped("by 5 p.m. Send more") == "BY 5 PM PERIOD SEND MORE"
  expect grouped("at 5 p.m. 20 came") == "AT 5 PM PERIOD 20 CAME"
  expect kinds("a.m.") == "initials"
  expect grouped("plan B.Go") == "PLAN B PERIOD GO"
}

test "an address keeps all of its dots" {
  expect grouped("Email j.r.smith@aid.org") == "EMAIL J PERIOD R PERIOD SMITH AT AID PERIOD ORG"
  expect grouped("j.b@aid.org") == "J PERIOD B AT AID PERIOD ORG"
  expect grouped("www.a.b.org") == "WWW PERIOD A PERIOD B PERIOD ORG"
  expect grouped("a.b@10.0.0.1") == "A PERIOD B AT 10.0.0.1"
}

test "initials beside an address are still a group" {
  expect grouped("Meet U.N. staff at 5 p.m.") == "MEET UN STAFF AT 5 PM"
  expect grouped("U.N. a.b@x\np.m. @ U.S.") == "UN A PERIOD B AT X PM AT US"
}

test "the sign for a number may have a dot in it" {
  expect grouped(each("Calle N.º 5", "Calle n.°5", "Calle Nº 5")) == "CALLE NUMBER 5"
  expect grouped("45°N") == "45 DEGREES N"
  expect grouped("N.º5,www.a.b") == "NUMBER 5 COMMA WWW PERIOD AB"
  expect grouped("N.º5,a.b.org") == "NUMBER 5 COMMA A PERIOD B PERIOD ORG"
}

// Each stretch between spaces, and the groups that it makes, worked out by hand.
table Stretch  | typed: Str                   | groups: Str {
  word         | "cots"                       | "COTS"
  long_word    | "{"chlorination".repeat(9)}" | "{"CHLORINATION".repeat(9)}"
  contraction  | "don’t"                      | "DON'T"
  accented     | "Niño"                       | "NINO"
  foreign      | "вода"                       | "ВОДА"
  hyphenated   | "first-aid"                  | "FIRST|DASH|AID"
  initials     | "U.N"                        | "UN"
  figure       | "1,500.25"                   | "1,500.25"
  below_zero   | "-.5°"                       | "MINUS|.5|DEGREES"
  mixed        | "N95"                        | "N95"
  sentence_end | "15."                        | "15|PERIOD"
  repeated     | "?!!..."                     | "QUERY|EXCLAMATION|EXCLAMATION|PERIOD|PERIOD|PERIOD"
  limit        | "≤2"                         | "AT|MOST|2"
  unnamed      | "🚑"                         | "🚑"
}

test "a text's groups are those of its stretches, in order" (stretches: List<Stretch>) {
  typed = stretches.map(stretch => stretch.typed).join(each(" ", "\n", " \t "))
  expect texts(split(typed)).join("|") == stretches.map(stretch => stretch.groups).join("|")
}

const keys = "aAbIx019 .,:-/'\"(?<%".char_list()

fn typed_with(presses: [u8]) -> Text { text_of(presses.map(n => keys[Int(n) % keys.size])) }

test "every letter and digit is in a group, in order" (presses: List<u8>) {
  typed = typed_with(presses)
  kept = texts(split(typed).filter(group => group.kind != :punctuation)).join("")
  expect kept.char_list().filter(is_letter_or_digit)
    == typed.upper_ascii().char_list().filter(is_letter_or_digit)
}

// What a station writes for a group of an address.
fn in_address(group: Group) -> Text {
  match group.text {
    "PERIOD" => "."
    "AT" => "@"
    "SLASH" => "/"
    "DASH" => "-"
    else => group.text
  }
}

fn address_from(picks: [u8]) -> Text {
  parts: List<Text> = ["a.", "B.", "n.", "c", "xy", ".", "1", "2.5", "/", "b-"]
  picks.map(n => parts[Int(n) % parts.size]).join("")
}

test "an address can be written again from its groups, and leaves its neighbors' alone" (
  start: List<u8>,
  end: List<u8>,
) {
  address = address_from(start) + each("@", ".org", ".Uk", ".рф") + address_from(end)
  expect split(address).map(in_address).join("") == unicode.upper(address)
  expect grouped("U.N {address} p.m.") == "UN {grouped(address)} PM"
}

test "a station that copies the groups counts the same ones" (presses: List<u8>) {
  typed = typed_with(presses)
  expect texts(split(grouped(typed))) == texts(split(typed))
}

test "no group is empty or has a space in it" (typed: Text) {
  expect split(typed).all(group => not group.text.is_empty() and not group.text.has(' '))
}
