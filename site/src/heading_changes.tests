// A read-back belongs to the heading that it was typed under.
import random
import test_tabs { BrowserTab, css, open_tab, wait }
import ./operator { logged_status }
import ./saved_messages { without_read_back_heading }

with test_tabs

fn open_confirmed() -> BrowserTab {
  tab = open_tab("/")
  tab.click("New message")
  tab.type("To station", "County EOC")
  tab.type("Message", "Send water")
  tab.click("Read-back")
  tab.type("What they read back", "send water")
  tab
}

const matches = "Their copy matches, with 2 groups."
const other_heading = "This read-back was typed under another heading."

test "a station that never heard the message hasn't confirmed it" {
  set_time_limit(120s)
  tab = open_confirmed()
  tab.type("To station", "Shelter 2")
  if each(false, true) { tab.reload() }
  expect tab.texts(css("#verdict")) == [other_heading] and logged_status(tab) == "Heading changed"
  expect tab.texts(css("#changes li")) == ["To station was “County EOC”."]
  expect tab.count(css("#reply, .confirmed")) == 0

  tab.type("To station", "County EOC")
  expect tab.texts(css("#verdict")) == [matches] and logged_status(tab) == "Confirmed"

  tab.type("Precedence", "Priority")
  expect tab.texts(css("#verdict")) == [other_heading] and logged_status(tab) == "Heading changed"
  if each(false, true) {
    tab.click("Keep it for this heading")
    expect tab.texts(css("#verdict")) == [matches] and logged_status(tab) == "Confirmed"
  } else {
    tab.click("Clear the read-back")
    expect tab.value("What they read back") == "" and logged_status(tab) == "Not read back"
  }
}

test "a key too many after reading a message to a new station confirms nothing" {
  set_time_limit(120s)
  tab = open_confirmed()
  tab.type("To station", "Shelter 2")
  tab.type("Message", "Send 15 cots")
  tab.type("What they read back", "send 15 cots")
  tab.type("To station", "Depot 9")
  tab.click("Script")
  presses = tab.count(css("#script li"))
  tab.click("Read line by line")
  for _ in 0..presses { tab.press("space") }
  expect tab.is_focused("What they read back")
  tab.press("space")
  tab.press("enter")
  expect tab.value("What they read back") != "send 15 cots"
  if each(false, true) { tab.reload() }
  expect tab.texts(css("#verdict")) == [other_heading] and logged_status(tab) == "Heading changed"

  tab.type("To station", "Shelter 2")
  expect logged_status(tab) == "Confirmed"

  tab.type("To station", "Depot 9")
  tab.type("What they read back", "send 50 cots")
  expect tab.texts(css("#reply .phrase"))[..2]
    == ["correction word after SEND should read", "figures one five"]
  tab.type("What they read back", "send 15 cots")
  expect logged_status(tab) == "Confirmed"
}

// Each field of the heading, with what `open_confirmed` leaves in it and one other value.
table Field  | label: Str     | first: Str   | second: Str {
  number     | "Number"       | "1"          | "2"
  precedence | "Precedence"   | "Routine"    | "Welfare"
  from       | "From station" | ""           | "Relief 4"
  to         | "To station"   | "County EOC" | "Shelter 2"
  deliver_to | "Deliver to"   | ""           | "Mill clinic"
}

type Move = switch(Field) | hear(is_right: Bool) | keep | stray_key(Text) | retype_text | reload

fn check_moves(moves: [Move]) {
  tab = open_confirmed()
  var switched = Set<Field>(), switched_when_heard = Set<Field>(), is_right = true
  for i, move in moves {
    match move {
      :switch(field) => {
        if switched.has(field) { _ = switched.swap_remove(field) } else { switched.add(field) }
        tab.type(field.label, if switched.has(field) { field.second } else { field.first })
        tab.focus("Message")
      }
      :hear(rightly) => {
        is_right = rightly
        switched_when_heard = switched
        tab.type("What they read back", "send {if rightly { "water" } else { "waiter" }} ")
        tab.press("backspace")
      }
      :keep => if switched != switched_when_heard {
        switched_when_heard = switched
        tab.click("Keep it for this heading")
      }
      :stray_key(key) => tab.press_in("What they read back", key)
      :retype_text => tab.type("Message", "Send water{" ".repeat(i + 1)}")
      :reload => tab.reload()
    }

    has_verdict = switched == switched_when_heard
    expect tab.is_visible(matches) == (has_verdict and is_right)
    expect tab.is_visible("Say this to correct it") == (has_verdict and not is_right)
  }

  expect (logged_status(tab) == "Confirmed") == (switched == switched_when_heard and is_right)
}

// Opening a page is slow, so this is one long session and not many short ones.
test "a read-back gives a verdict just while the heading is the one it was typed under" {
  set_time_limit(5m)
  choices: List<Move> = Field.all.map(field => Move.switch(field))
    + [:hear(is_right: true), :hear(is_right: false), :keep, :retype_text, :reload]
    + [:stray_key("space"), :stray_key("enter")]
  var rng = random.new(1)
  check_moves(List.filled_by(150, _ => choices[rng.below(choices.size)]))
}

test "any one part of the heading takes the verdict away, until it's put back" {
  set_time_limit(120s)
  check_moves(Field.all.flat_map(field => [Move.switch(field), Move.switch(field)]))
}

test "editing a read-back keeps it for the new heading, and not for the old one" {
  check_moves([:switch(:to), :hear(is_right: true), :reload, :switch(:to)])
}

test "other capitals or cues for the same groups don't keep a read-back for a new heading" {
  tab = open_confirmed()
  tab.type("To station", "Shelter 2")
  tab.press_in("What they read back", "ctrl+a")
  edited = each("SEND  Water", "send I spell whiskey alfa tango echo romeo")
  tab.paste("What they read back", edited)
  expect tab.value("What they read back") == edited
  expect tab.texts(css("#verdict")) == [other_heading]
  tab.click("Keep it for this heading")
  expect tab.texts(css("#verdict")) == [matches]
}

test "the page names each part of the heading that has changed" {
  tab = open_confirmed()
  for field in Field.all { tab.type(field.label, field.second) }
  expect tab.texts(css("#changes li")) == [
    "Number was 1.",
    "Precedence was Routine.",
    "From station was blank.",
    "To station was “County EOC”.",
    "Deliver to was blank.",
  ]

  tab.click("Clear the read-back")
  expect tab.is_focused("What they read back")
}

test "a read-back that was saved without its heading confirms only its message's heading" {
  set_time_limit(120s)
  field = each(Field.all)
  tab = open_tab("/")
  tab.store_file("messages/earlier", without_read_back_heading.bytes)
  tab.reload()
  expect tab.texts(css("#verdict")) == [matches] and logged_status(tab) == "Confirmed"

  tab.type(field.label, field.second)
  tab.focus("Message")
  tab.reload()
  expect tab.texts(css("#verdict")) == [other_heading]

  tab.type(field.label, field.first)
  tab.focus("Message")
  expect tab.texts(css("#verdict")) == [matches]
}

test "a heading that's changed in another tab takes the verdict away in this one" {
  first = open_confirmed()
  second = open_tab("/")
  second.type("To station", "Shelter 2")
  wait(1s)
  expect first.texts(css("#verdict")) == [other_heading]
}
