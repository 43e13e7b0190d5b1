import ./drawn { typed_from }

fn shown(typed: Str) -> Text {
  split(typed).map(piece => if piece is :group(group) { group.text } else { "…" }).join(" ")
}

test "two or more underscores are a gap, and one is a group" {
  expect shown("Send __ to Mill") == "SEND … TO MILL"
  expect shown("bay_2") == "BAY UNDERSCORE 2"
  expect shown("bay_ _2") == "BAY UNDERSCORE UNDERSCORE 2"
  expect shown("bay_____2") == "BAY … 2"
  expect shown("__") == "…" and shown(" ") == ""
  expect shown("_ __ _") == "UNDERSCORE … UNDERSCORE"
}

test "gaps with no group between them are one" {
  expect shown("Send__ ___cots") == "SEND … COTS"
  expect shown("__\n__ \u{200b} __") == "…"
  expect shown("__,__") == "… COMMA …"
}

test "something that can't be seen doesn't keep two underscores apart" {
  expect shown("Send _\u{200b}_") == "SEND …"
}

test "no word of a copy is taken for a cue" {
  expect shown("figures one five") == "FIGURES ONE FIVE"
}

test "a gap parts groups as a space does" {
  expect shown("1__5") == "1 … 5" and shown("2.__5") == "2 PERIOD … 5"
  expect shown("low__-5") == "LOW … MINUS 5" and shown("dose__.5") == "DOSE … .5"
}

test "capitals stand out from the lower case on the other side of a gap" {
  expect groups_in(split("ask __ FEMA")).map(group => group.kind) == [:word, :initials]
  expect groups_in(split("ASK __ FEMA")).map(group => group.kind) == [:word, :word]
}

test "a capital beyond a gap doesn't add a PERIOD to initials" {
  expect shown("U.N. __ Camp") == "UN … CAMP"
}

test "an address beyond a gap, which may hide a space, doesn't add a PERIOD to initials" {
  expect shown("U.N.__bob@aid.org") == "UN … BOB AT AID PERIOD ORG"
  expect shown("j.b@__.a.b.org") == "J PERIOD B AT … PERIOD A PERIOD B PERIOD ORG"
}

test "a copy has the groups that it would have with spaces for its gaps" (parts: List<List<u8>>) {
  heard = parts.map(picks => typed_from(picks))
  gap = each("__", " ___ ", "__ __")
  expect groups_in(split(heard.join(gap))) == grouping.split(heard.join(" "))
}
