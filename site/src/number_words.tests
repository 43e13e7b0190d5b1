test "a number word becomes a figure, and the rest is left as it was typed" {
  expect as_figure("Six cots,\n sixty tarps, SIX more", "SIX")?.text
    == "6 cots,\n sixty tarps, 6 more"
  expect as_figure("nineteen", "NINETEEN")?.text == "19"
  expect as_figure("ninety", "NINETY")?.text == "90"
  expect as_figure("to camp", "TO") is none
}

test "it isn't offered where the amount could change" {
  for typed in [
    "twenty five", "twenty-five", "five hundred", "five 2 kg bags", "two point five", "go .five",
  ] {
    expect as_figure(typed, "FIVE") is none
  }
}
