test "a number word becomes a figure, and the rest is left as it was typed" {
  expect as_figure("Six cots,\n sixty tarps, SIX more", "SIX")?.text
    == "6 cots,\n sixty tarps, 6 more"
  expect as_figure("nineteen", "NINETEEN")?.text == "19"
  expect as_figure("ninety", "NINETY")?.text == "90"
  expect as_figure("to camp", "TO") is none
}

test "a figure isn't offered where the amount could change" {
  for typed in [
    "twenty five", "twenty-five", "five hundred", "five 2 kg bags", "two point five", "go .five",
  ] {
    expect as_figure(typed, "FIVE") is none
  }
}

test "each number word becomes its own figure" {
  words = """
    nineteen eighteen seventeen sixteen fifteen fourteen thirteen twelve eleven ten nine eight seven
    six five four three two one zero ninety eighty seventy sixty fifty forty thirty twenty
    """
  rewritten = words.words().list().filter_map(word => as_figure(word, word.upper_ascii())?.text)
  expect rewritten.join(" ")
    == "19 18 17 16 15 14 13 12 11 10 9 8 7 6 5 4 3 2 1 0 90 80 70 60 50 40 30 20"
}

test "a figure isn't offered for any part of a longer number" {
  typed = each(
    "fifty dozen",
    "fifty thousand",
    "fifty million",
    "two billion fifty",
    "nine oh fifty",
    "one decimal fifty",
    "cots for 2 fifty",
  )
  expect as_figure(typed, "FIFTY") is none
}

test "fifty-second street doesn't become 50 second street" {
  unit = each("first", "second", "third", "fourth", "fifth", "sixth", "seventh", "eighth", "ninth")
  expect as_figure("fifty{each(" ", "-")}{unit} street", "FIFTY") is none
  expect as_figure("the {unit} fifty cots", "FIFTY")?.text == "the {unit} 50 cots"
  expect as_figure("six {unit} aid kits", "SIX")?.text == "6 {unit} aid kits"
}

test "a figure isn't offered across the AND in a number, or in NO ONE" {
  expect as_figure("two hundred and fifty tents", "FIFTY") is none
  expect as_figure("Send one truck. No{each(" ", "-")}one is hurt", "ONE") is none
}

test "no part of a number is offered, however its parts are joined" {
  scale = each("hundred", "thousand", "million", "billion")
  joint = each(" ", "-", " and ", "-and-", ", ", ", and ")
  rest = each("five", "fifteen", "fifty", "fifty-five", "five hundred and six")
  typed = "send two {scale}{joint}{rest} cots"
  expect texts(grouping.split(typed)).all(word => as_figure(typed, word) is none)
}

test "two numbers that are only listed together are still offered" {
  expect as_figure("camps two{each(" and", ",")} five", "FIVE") is not none
  expect as_figure("no two cots, one tent", each("ONE", "TWO")) is not none
}
