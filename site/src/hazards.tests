import ./grouping { split }

fn warned(typed: Str) -> List<Text> {
  warnings(split(typed)).map(it => "{it.group.text} ×{it.times} {it.hazard.warning()}")
}

test "sound-alikes are listed once each, in order" {
  expect warned("Fifteen cots to go to fifty homes") == [
    "FIFTEEN ×1 sounds like fifty",
    "TO ×2 sounds like too or two",
    "FIFTY ×1 sounds like fifteen",
  ]
}

test "words that sound like procedure, and symbols that have no name, are listed" {
  expect warned("water over hotel 🚑") == [
    "OVER ×1 could be taken for a cue",
    "HOTEL ×1 could be taken for the letter H",
    "🚑 ×1 can't be spelled on the air, so try other words",
  ]
}

test "figures, initials and punctuation are safe as they are" {
  expect warned("Send 15 kg, 50 N95 masks & 2.5 tons.").is_empty()
}

test "a word that could be misheard is spelled, if it can be" {
  expect split("two cots вода").map(group => with_care(group).kind) == [:spelled, :word, :word]
}

test "every listed word is on one line, and is found when it's typed" {
  words = sound_alike_file.words().list()
  expect sound_alikes.size == words.size
  for word in words { expect warnings(split(word.lower_ascii())).size == 1 }
}

test "a word only sounds the same as itself, and the others on its line" {
  expect sounds_the_same("GO", "GO") and sounds_the_same("TO", "TWO")
  expect not sounds_the_same("NOT", "GO") and not sounds_the_same("TO", "FOR")
}

test "a digit's name is marked, since after a figure it would be heard as one more digit" {
  expect warned("15 seven") == ["SEVEN ×1 could be taken for the digit 7"]
}

test "each teen is marked against its ten, both ways" {
  for stem in "thir four fif six seven eigh nine".words() {
    teen = "{stem}teen"
    ten = if stem == "four" { "forty" } else { "{stem}ty" }
    expect warned("{teen} {ten}")
      == ["{teen.upper_ascii()} ×1 sounds like {ten}", "{ten.upper_ascii()} ×1 sounds like {teen}"]
  }
}

test "no word that sounds like a digit is sent without its spelling" {
  words = "zero one won two to too three tree four for fore five six seven eight ate nine niner"
  expect split(words).all(group => with_care(group).kind == :spelled)
}

test "no word that the other station would act on is sent without its spelling" {
  words = "break correction figure figures initial initials insert mixed out over spell strike"
  expect split(words).all(group => with_care(group).kind == :spelled)
}

// Each way of typing an amount, and how many hyphens in it are read as MINUS.
table Amount | typed: Str | guesses: Int {
  listed     | "-5"       | 1
  new_line   | "\n-.5"    | 1
  long_dash  | "–½"       | 1
  sign       | "−5"       | 1
  bracketed  | "(-5/-6)"  | 2
  spaced     | "- 5"      | 0
  range      | "5-10"     | 0
  joined     | "B-12"     | 0
  in_words   | "minus 5"  | 0
  either_way | "±5"       | 0
}

test "every MINUS that's a guess is flagged, and no other is" (amounts: List<Amount>) {
  found = warnings(split(amounts.map(amount => amount.typed).join(" ")))
  expect found.all(warning => warning.group.text == "MINUS")
  expect found.sum(warning => warning.times) == amounts.sum(amount => amount.guesses)
}
