import ./drawn { Supply, listed }
import ./grouping { split }

fn compared(sent: Str, heard: Str) -> List<Text> {
  compare(split(sent), texts(split(heard)))
    .map(fix => "{where_is(fix.place)}: {fix.heard.join(" ")}>{texts(fix.sent).join(" ")}")
}

fn where_is(place: Place) -> Text {
  landmark = place.landmark() else return "all"
  which = landmark.which.map(n => " #{n}") else ""
  "{if place is :after(_) { "after" } else { "before" }} {landmark.group.text}{which}"
}

test "case and spelled-out punctuation aren't differences" {
  expect compared("Send cots.", "SEND cots period").is_empty()
}

test "a wrong, a missing and an extra group are each found by the word before" {
  expect compared("send 15 cots and clean water today", "send 50 cots and water today please")
    == ["after SEND: 50>15", "after AND: >CLEAN", "after TODAY: PLEASE>"]
}

test "a fix is found by the word after it at the start, or if that's clearer" {
  expect compared("send cots", "lend cots") == ["before COTS: LEND>SEND"]
  expect compared("send cots send fuel today", "send cots send food today")
    == ["before TODAY: FOOD>FUEL"]
  expect compared("go to mill road", "go to hill road") == ["before ROAD: HILL>MILL"]
}

test "a repeated word says which one" {
  expect compared("send cots send fuel", "send cots send food") == ["after SEND #2: FOOD>FUEL"]
}

test "a word that's only repeated in the read-back says which one" {
  expect compared("fuel is low send cots", "send is low send pots")
    == ["before IS: SEND>FUEL", "after SEND #1: POTS>COTS"]
}

test "texts with nothing in common have no landmark" {
  expect compared("send cots", "lend pots") == ["all: LEND POTS>SEND COTS"]
}

test "each fix holds its own part of the message and of the read-back" (
  sent: List<Supply>,
  heard: List<Supply>,
) {
  groups = sent.map(supply => Group(supply.name))
  words: List<Text> = heard.map(supply => "{supply.name}")
  var rebuilt = List<Text>(), done = 0
  for fix in compare(groups, words) {
    expect fix.at >= done and fix.sent == groups[fix.at..fix.at + fix.sent.size]
    rebuilt += texts(groups[done..fix.at]) + fix.heard
    done = fix.at + fix.sent.size
  }

  expect rebuilt + texts(groups[done..]) == words
}

test "one misheard group gets one fix, beside a landmark" (start: List<Supply>, end: List<Supply>) {
  (before, after) = (listed(start), listed(end))
  found = compared("{before} tape {after}", "{before} rope {after}")
  expect found.size == 1 and found[0].ends_with(": ROPE>TAPE")
  expect found[0].starts_with("all") == (start.is_empty() and end.is_empty())
}

// The message and the read-back, as someone would read them off the highlights.
fn read_off(markup: [Markup]) -> (Text, Text) {
  var sent = List<Text>(), heard = List<Text>()
  for marked in markup {
    if marked is :same(text) | :wanted(text) { sent.push(text) }
    if marked is :same(text) | :wrong(text) { heard.push(text) }
  }

  (sent.join(" "), heard.join(" "))
}

test "the highlights show both texts in full" (sent: List<Supply>, heard: List<Supply>) {
  groups = sent.map(supply => Group(supply.name))
  words: List<Text> = heard.map(supply => "{supply.name}")
  expect read_off(marked_up(groups, compare(groups, words)))
    == (texts(groups).join(" "), words.join(" "))
}

test "a comparison that's wrong, incomplete or out of order isn't used" {
  (groups, heard) = (split("rice and fuel"), texts(split("ice and gruel")))
  (rice, fuel) = (Difference { at: 0, sent: 1, heard: 1 }, Difference { at: 2, sent: 1, heard: 1 })
  expect follow([rice, fuel], groups, heard)?.size == 2
  expect follow([rice], groups, heard) is none
  expect follow([fuel, rice], groups, heard) is none
  expect follow([rice, Difference { ..fuel, heard: 2 }], groups, heard) is none
}
