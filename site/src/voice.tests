import ./group { Kind }

fn said(text: Str, kind: Kind = :word) -> Text { aloud(speak(Group(text, kind))) }

test "words and punctuation need no cue" {
  expect said("WATER") == "WATER"
  expect said("COMMA", :punctuation) == "COMMA"
}

test "figures are read digit by digit, whichever kind is asked for" (kind: Kind) {
  expect said("7", kind) == "figure seven"
  expect said("1500", kind) == "figures one five zero zero"
  expect said("N95", kind) == "mixed group November niner five"
}

test "every digit and sign has its name" {
  expect said("01.23,4") == "figures zero one decimal two three comma four"
  expect said("5:6/7-89") == "figures five colon six slash seven dash eight niner"
}

test "a spelled word is said and then spelled" {
  expect said("WE'LL", :spelled) == "WE'LL I spell Whiskey Echo apostrophe Lima Lima"
}

test "initials use the phonetic alphabet" {
  expect said("A", :initials) == "initial Alfa"
  expect said("BCDEFGHI", :initials) == "initials Bravo Charlie Delta Echo Foxtrot Golf Hotel India"
  expect said("JKLMNOPQ", :initials) == "initials Juliett Kilo Lima Mike November Oscar Papa Quebec"
  expect said("RSTUVWXYZ", :initials)
    == "initials Romeo Sierra Tango Uniform Victor Whiskey X-ray Yankee Zulu"
}

test "each of a repeated word has its own name" {
  expect List.filled_by(11, i => Spoken.which(i + 1).aloud()) == [
    "the first",
    "the second",
    "the third",
    "the fourth",
    "the fifth",
    "the sixth",
    "the seventh",
    "the eighth",
    "the ninth",
    "occurrence one zero of",
    "occurrence one one of",
  ]
  expect Spoken.which(209).aloud() == "occurrence two zero niner of"
}
