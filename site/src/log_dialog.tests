import test_tabs { BrowserTab, css, open_tab, wait }
import ./operator { enter, logged_status, open_received, rows_in_log }

with test_tabs

test "the log lists messages newest first, and opens one" {
  tab = open_tab("/")
  for (text, heard) in [("water", "water"), ("15 cots, now", "50 cots"), ("fuel low", "")] {
    tab.click("New message")
    tab.type("From station", "Camp")
    tab.type("To station", "Base")
    tab.type("Message", text)
    tab.click("Read-back")
    tab.type("What they read back", heard)
    wait(1m)
  }

  tab.click("Log")
  expect rows_in_log(tab) == [
    "fuel low|3|Outgoing|Camp|Base|Routine|2|Not read back",
    "15 cots, now|2|Outgoing|Camp|Base|Routine|4|Needs correction",
    "water|1|Outgoing|Camp|Base|Routine|1|Confirmed",
  ]

  tab.click("15 cots, now")
  expect tab.value("Number") == "2" and tab.texts(css("del")) == ["50"]
}

test "each status has its color, and a message's groups are counted without its gaps" {
  set_time_limit(120s)
  tab = open_received()
  for (text, count) in [("fuel", "1"), ("Send __ cots __", "4")] {
    tab.click("Take a message")
    enter(tab, "Number", "42")
    enter(tab, "Their group count", count)
    tab.type("Your copy", text)
  }

  for heard in ["57", "figure five seven", "75", "57"] {
    tab.click("New message")
    tab.type("Message", "57")
    tab.click("Read-back")
    tab.type("What they read back", heard)
  }

  tab.type("To station", "Base")
  tab.click("Log")
  expect tab.texts(css(".badge.success")).sorted() == ["Confirmed", "Received"]
  expect tab.texts(css(".badge.warning")) == ["Read-back unclear"]
  expect tab.texts(css(".badge.danger")) == ["Needs correction"]
  expect tab.texts(css("tbody .badge:not(.success, .warning, .danger)")).sorted()
    == ["Heading changed", "Incomplete", "Not read back", "To read back"]

  rows = rows_in_log(tab)
  expect rows.has("Send __ cots __|42|Incoming|Shelter 2|Relief 4|Routine|2|Incomplete")
  expect rows.has("(no text yet)|3|Outgoing|Relief 4|Shelter 2|Routine|0|Not read back")
}

test "a deleted message can be brought back" {
  tab = open_tab("/")
  tab.type("Message", "need water")
  tab.click("Read-back")
  tab.type("What they read back", "need waiter")
  tab.click("Log")
  tab.click("Delete message 1")
  expect tab.is_visible("There are no messages yet.")
  tab.click("Undo")
  tab.reload()
  expect tab.value("Message") == "need water" and tab.texts(css("del")) == ["WAITER"]
}

test "a script that's being read doesn't change when another tab edits or deletes its message" {
  reader = open_tab("/")
  reader.type("Message", "need water")
  other = open_tab("/")
  reader.click("Read line by line")
  for _ in 0..7 { reader.click("Next") }

  other.type("Message", "")
  other.click("Log")
  other.click("Delete message 1")
  expect reader.texts(css("#this-line")) == ["WATER"]
  expect reader.texts(css("#progress")) == ["Group 2 of 2"]
}

test "a number that Undo brings back into use is warned of, in both messages" {
  set_time_limit(120s)
  tab = open_tab("/")
  for text in ["water", "fuel"] {
    tab.click("New message")
    tab.type("From station", "Relief 4")
    tab.type("Message", text)
  }

  tab.click("Log")
  tab.click("Delete message 2")
  tab.click("Close")
  tab.click("New message")
  tab.type("Message", "cots")
  expect tab.value("Number") == "2" and tab.count(css("#number-warning")) == 0

  warning: List<Text> = ["Another saved message from this station is also number 2."]
  tab.click("Undo")
  expect tab.texts(css("#number-warning")) == warning
  tab.click("Log")
  tab.click("fuel")
  expect tab.texts(css("#number-warning")) == warning and tab.is_visible("message number two")

  tab.type("From station", "RELIEF 4")
  expect tab.texts(css("#number-warning")) == warning
  (field, other) = each(("From station", "Relief 5"), ("Number", "3"))
  tab.type(field, other)
  tab.focus("Message")
  expect tab.count(css("#number-warning")) == 0
}

// Each row's whole status and its Delete button lie inside the box that the table could scroll in.
fn check_in_view(tab: BrowserTab, width: Int, rows: Int) {
  tab.resize(width, 900)
  frame = tab.bounding_box(css(".in-pane"))
  expect frame.x >= 0.0 and frame.x + frame.width <= F64(width)
  boxes = tab.bounding_boxes(css("tbody .badge, tbody [aria-label^=Delete]"))
  expect boxes.size == 2 * rows
  for box in boxes {
    expect box.x >= frame.x and box.x + box.width <= frame.x + frame.width
  }

  expect not tab.overflows_horizontally(css("dialog, .badge, td:has(.badge)"))
}

test "each status and Delete button is in view, on a phone, a tablet and a desktop" {
  set_time_limit(120s)
  tab = open_received()
  tab.click("Pass it on")
  tab.click("Log")
  for width in [390, 800, 900, 1280] { check_in_view(tab, width, 3) }
}

test "a status and its Delete button are in view at any width, with the widest of everything" {
  set_time_limit(5m)
  tab = open_tab("/")
  enter(tab, "Number", "9999")
  tab.type("Precedence", "Emergency")
  tab.type("From station", "Northern District Emergency Operations Center")
  tab.type("To station", "W".repeat(60))
  tab.type("Message", "57 {"chlorination".repeat(6)} tablets")
  tab.click("Read-back")
  tab.type("What they read back", "figure five seven")
  expect logged_status(tab) == "Read-back unclear"
  tab.click("Log")
  for width in 320..=1440 by 16 {
    check_in_view(tab, width - 1, 1)
    check_in_view(tab, width, 1)
  }
}
