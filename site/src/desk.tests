import random
import test_tabs { BrowserTab, css, open_tab, wait }
import ./operator { logged_status }

with test_tabs

test "a message, its choices and its read-back outlast a reload" {
  tab = open_tab("/")
  tab.type("Message", "go to camp")
  tab.click("Spell TO")
  tab.click("Read-back")
  tab.type("What they read back", "go to ramp")
  tab.reload()
  expect tab.value("Message") == "go to camp" and not tab.is_checked("Spell TO")
  expect tab.texts(css("del")) == ["RAMP"]
}

test "the first new message takes nothing from the example" {
  tab = open_tab("/")
  tab.click("New message")
  expect tab.value("Number") == "1" and tab.value("From station") == ""
  expect tab.value("Message") == "" and tab.is_focused("Message")
}

test "a later one keeps the stations and takes one number, however often New is pressed" {
  tab = open_tab("/")
  tab.type("Number", "41")
  tab.click("Read-back")
  tab.click("Try a garbled read-back")
  tab.click("New message")
  tab.click("New message")
  tab.type("Message", "water")
  expect tab.value("Number") == "42" and tab.value("Precedence") == "routine"
  expect tab.value("From station") == "Relief 4" and tab.value("To station") == "County EOC"
  expect tab.is_visible("message number four two")
  tab.click("Read-back")
  expect tab.value("What they read back") == ""
}

test "a choice of how a word is read stays with its own message" {
  tab = open_tab("/")
  tab.type("Message", "to camp")
  tab.click("Spell TO")
  tab.click("New message")
  tab.type("Message", "to")
  expect tab.texts(css("#script .group .phrase")) == ["TO I spell Tango Oscar"]
}

test "a new message isn't confirmed by the read-back of one that was cleared" {
  tab = open_tab("/")
  tab.type("Message", "water")
  tab.click("Read-back")
  tab.type("What they read back", "water")
  tab.type("Message", "")
  tab.click("New message")
  tab.type("Message", "water")
  tab.click("Read-back")
  expect tab.texts(css("#verdict")) == [""] and tab.value("Number") == "2"
}

test "a new message has no text, choice or read-back, whatever was open before" {
  tab = open_tab("/")
  tab.type("Message", "to camp")
  if each(false, true) { tab.click("Spell TO") }
  tab.click("Read-back")
  tab.type("What they read back", each("", "to camp"))
  tab.type("Message", each("to camp", "", " "))
  tab.click("New message")
  expect tab.value("Message").is_blank()

  tab.type("Message", "to camp")
  tab.click("Read-back")
  expect tab.is_checked("Spell TO") and tab.value("What they read back") == ""
}

test "a number that isn't one is turned down" {
  tab = open_tab("/")
  tab.type("Number", each("", "0", "abc", "10000"))
  tab.focus("Message")
  expect tab.is_visible("message number one") and tab.value("Number") == "1"
}

test "two tabs can work on different messages at once" {
  first = open_tab("/")
  first.type("Message", "water")
  second = open_tab("/")
  wait(1s)
  first.click("New message")
  expect second.value("Message") == "water"

  first.type("Message", "fuel")
  second.type("Message", "clean water")
  first.reload()
  second.reload()
  expect first.value("Message") == "fuel" and second.value("Message") == "clean water"
}

test "a message can still be sent when it can't be saved" {
  tab = open_tab("/")
  tab.set_storage_full(true)
  tab.type("Message", "15 cots")
  wait(1s)
  expect tab.texts(css("#script .group .phrase")) == ["figures one five", "COTS"]
}

// The simulated browser has no undo. Asking for a layout moves a test to the real one.
fn open_in_chromium() -> BrowserTab {
  tab = open_tab("/")
  _ = tab.bounding_box(css("html"))
  tab
}

test "undoing brings in no text from another message" {
  tab = open_in_chromium()
  tab.type("Message", "water")
  tab.click("New message")
  tab.type("Message", "fuel")
  tab.press("ctrl+a")
  tab.press("backspace")
  tab.click("Log")
  tab.click("water")
  tab.press_in("Message", "ctrl+z")
  expect tab.value("Message") == "water"
}

test "no field's edits can be undone into another message" {
  set_time_limit(120s)
  field =
    each("Number", "From station", "To station", "Deliver to", "Message", "What they read back")
  tab = open_in_chromium()
  for text in ["water", "fuel"] {
    tab.click("New message")
    tab.type("Message", text)
    tab.click("Read-back")
    tab.type("What they read back", text)
  }

  tab.type(field, "78")
  tab.press("ctrl+a")
  tab.press("backspace")
  tab.click("Log")
  tab.click("water")
  opened = tab.value(field)
  tab.press_in(field, "ctrl+z")
  expect tab.value(field) == opened
}

// Each button that changes a field's text, the way to that field, and what's typed there first.
table Rewriter | button: Str               | way: Str         | field: Str            | typed: Str {
  gap          | "Mark a gap"              | "Take a message" | "Your copy"           | "go "
  figure       | "Write it as 15"          | "New message"    | "Message"             | "go fifteen"
  clear        | "Clear the read-back"     | "Read-back"      | "What they read back" | "go"
  garble       | "Try a garbled read-back" | "Read-back"      | "What they read back" | " "
}

test "after any button that changes a text, undo and redo only show what the field has held" {
  set_time_limit(120s)
  rewriter = each(Rewriter.all)
  tab = open_in_chromium()
  tab.click(rewriter.way)
  tab.type(rewriter.field, rewriter.typed)
  if rewriter == :clear { tab.type("To station", "Base") }
  tab.click(rewriter.button)
  changed = tab.value(rewriter.field)
  tab.press_in(rewriter.field, "ctrl+end")
  tab.press("x")
  expect tab.value(rewriter.field) == "{changed}x"

  for key in ["ctrl+z", "ctrl+shift+z"] {
    for _ in 0..12 {
      tab.press(key)
      shown = tab.value(rewriter.field)
      expect "{changed}x".starts_with(shown) or rewriter.typed.starts_with(shown)
    }
  }

  expect tab.value(rewriter.field) == "{changed}x"
}

test "typing doesn't run on into another message when a second tab deletes the open one" {
  writer = open_tab("/")
  writer.type("Message", "water")
  writer.click("New message")
  writer.type("Message", "fuel")
  other = open_tab("/")
  other.click("Log")
  other.click("Delete message 2")
  wait(1s)
  writer.press("s")
  expect writer.value("Message") == "water"
}

test "typing goes on when the first key turns the example into a message" {
  tab = open_tab("/")
  tab.type("Message", "w")
  tab.press("e")
  expect tab.value("Message") == "we"
}

fn open_confirmed() -> BrowserTab {
  tab = open_tab("/")
  tab.click("New message")
  tab.type("To station", "County EOC")
  tab.type("Message", "Send water")
  tab.click("Read-back")
  tab.type("What they read back", "send water")
  tab
}

const matches = "Their copy matches, with 2 groups."
const other_heading = "This read-back was typed under another heading."

test "a station that never heard the message hasn't confirmed it" {
  set_time_limit(120s)
  tab = open_confirmed()
  tab.type("To station", "Shelter 2")
  if each(false, true) { tab.reload() }
  expect tab.texts(css("#verdict")) == [other_heading] and logged_status(tab) == "Heading changed"
  expect tab.texts(css("#changes li")) == ["To station was “County EOC”."]
  expect tab.count(css("#reply, .confirmed")) == 0

  tab.type("To station", "County EOC")
  expect tab.texts(css("#verdict")) == [matches] and logged_status(tab) == "Confirmed"

  tab.type("Precedence", "Priority")
  expect tab.texts(css("#verdict")) == [other_heading] and logged_status(tab) == "Heading changed"
  if each(false, true) {
    tab.click("Keep it for this heading")
    expect tab.texts(css("#verdict")) == [matches] and logged_status(tab) == "Confirmed"
  } else {
    tab.click("Clear the read-back")
    expect tab.value("What they read back") == "" and logged_status(tab) == "Not read back"
  }
}

test "a key too many after reading it to a new station confirms nothing" {
  set_time_limit(120s)
  tab = open_confirmed()
  tab.type("To station", "Shelter 2")
  tab.type("Message", "Send 15 cots")
  tab.type("What they read back", "send 15 cots")
  tab.type("To station", "Depot 9")
  tab.click("Script")
  presses = tab.count(css("#script li"))
  tab.click("Read line by line")
  for _ in 0..presses { tab.press("space") }
  expect tab.is_focused("What they read back")
  tab.press("space")
  tab.press("enter")
  expect tab.value("What they read back") != "send 15 cots"
  if each(false, true) { tab.reload() }
  expect tab.texts(css("#verdict")) == [other_heading] and logged_status(tab) == "Heading changed"

  tab.type("To station", "Shelter 2")
  expect logged_status(tab) == "Confirmed"

  tab.type("To station", "Depot 9")
  tab.type("What they read back", "send 50 cots")
  expect tab.texts(css("#reply .phrase"))[..2]
    == ["correction word after SEND should read", "figures one five"]
  tab.type("What they read back", "send 15 cots")
  expect logged_status(tab) == "Confirmed"
}

// Each field of the heading, with what `open_confirmed` leaves in it and one other value.
table Field  | label: Str     | first: Str   | second: Str {
  number     | "Number"       | "1"          | "2"
  precedence | "Precedence"   | "Routine"    | "Welfare"
  from       | "From station" | ""           | "Relief 4"
  to         | "To station"   | "County EOC" | "Shelter 2"
  deliver_to | "Deliver to"   | ""           | "Mill clinic"
}

type Move = switch(Field) | hear(is_right: Bool) | keep | stray_key(Text) | retype_text | reload

fn check_moves(moves: [Move]) {
  tab = open_confirmed()
  var switched = Set<Field>(), switched_when_heard = Set<Field>(), is_right = true
  for i, move in moves {
    match move {
      :switch(field) => {
        if switched.has(field) { _ = switched.swap_remove(field) } else { switched.add(field) }
        tab.type(field.label, if switched.has(field) { field.second } else { field.first })
        tab.focus("Message")
      }
      :hear(rightly) => {
        is_right = rightly
        switched_when_heard = switched
        tab.type("What they read back", "send {if rightly { "water" } else { "waiter" }} ")
        tab.press("backspace")
      }
      :keep => if switched != switched_when_heard {
        switched_when_heard = switched
        tab.click("Keep it for this heading")
      }
      :stray_key(key) => tab.press_in("What they read back", key)
      :retype_text => tab.type("Message", "Send water{" ".repeat(i + 1)}")
      :reload => tab.reload()
    }

    has_verdict = switched == switched_when_heard
    expect tab.is_visible(matches) == (has_verdict and is_right)
    expect tab.is_visible("Say this to correct it") == (has_verdict and not is_right)
  }

  expect (logged_status(tab) == "Confirmed") == (switched == switched_when_heard and is_right)
}

// Opening a page is slow, so this is one long session and not many short ones.
test "a read-back gives a verdict just while the heading is the one it was typed under" {
  set_time_limit(5m)
  choices: List<Move> = Field.all.map(field => Move.switch(field))
    + [:hear(is_right: true), :hear(is_right: false), :keep, :retype_text, :reload]
    + [:stray_key("space"), :stray_key("enter")]
  var rng = random.new(1)
  check_moves(List.filled_by(150, _ => choices[rng.below(choices.size)]))
}

test "any one part of the heading takes the verdict away, until it's put back" {
  set_time_limit(120s)
  check_moves(Field.all.flat_map(field => [Move.switch(field), Move.switch(field)]))
}

test "editing a read-back keeps it for the new heading, and not for the old one" {
  check_moves([:switch(:to), :hear(is_right: true), :reload, :switch(:to)])
}

test "other capitals or cues for the same groups don't keep it" {
  tab = open_confirmed()
  tab.type("To station", "Shelter 2")
  tab.press_in("What they read back", "ctrl+a")
  edited = each("SEND  Water", "send I spell whiskey alfa tango echo romeo")
  tab.paste("What they read back", edited)
  expect tab.value("What they read back") == edited
  expect tab.texts(css("#verdict")) == [other_heading]
  tab.click("Keep it for this heading")
  expect tab.texts(css("#verdict")) == [matches]
}

test "the page names each part of the heading that has changed" {
  tab = open_confirmed()
  for field in Field.all { tab.type(field.label, field.second) }
  expect tab.texts(css("#changes li")) == [
    "Number was 1.",
    "Precedence was Routine.",
    "From station was blank.",
    "To station was “County EOC”.",
    "Deliver to was blank.",
  ]

  tab.click("Clear the read-back")
  expect tab.is_focused("What they read back")
}

// This is how a message was saved before a read-back had a heading.
const saved_earlier = `{"started":"2027-01-05T08:00:00.000Z","message":{"number":1,`
  + `"precedence":"routine","from":"","to":"County EOC","text":"Send water","readings":{},`
  + `"read_back":"send water"}}`

test "a message that was saved earlier stays confirmed, but only under its own heading" {
  set_time_limit(120s)
  field = each(Field.all)
  tab = open_tab("/")
  tab.store_file("messages/earlier", saved_earlier.bytes)
  tab.reload()
  expect tab.texts(css("#verdict")) == [matches] and logged_status(tab) == "Confirmed"

  tab.type(field.label, field.second)
  tab.focus("Message")
  tab.reload()
  expect tab.texts(css("#verdict")) == [other_heading]

  tab.type(field.label, field.first)
  tab.focus("Message")
  expect tab.texts(css("#verdict")) == [matches]
}

test "a heading that's changed in another tab takes the verdict away in this one" {
  first = open_confirmed()
  second = open_tab("/")
  second.type("To station", "Shelter 2")
  wait(1s)
  expect first.texts(css("#verdict")) == [other_heading]
}
