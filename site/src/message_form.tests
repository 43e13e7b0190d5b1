import test_tabs { css, open_tab, wait }
import ./operator { open_copy }

with test_tabs

// Each station, and some ways of typing its name.
const stations: List<(Int, Text)> = [
  (1, "Relief 4"), (1, "RELIEF 4 "), (2, "Relief 5"), (3, "Équipe"), (3, "éQUIPE"), (4, ""),
]

test "a number is warned of just if another message from the same station has it" {
  set_time_limit(120s)
  first = open_tab("/")
  first.type("Message", "water")
  second = open_tab("/")
  second.click("New message")
  second.type("To station", "Base")
  for number in ["1", "2"] {
    second.type("Number", number)
    second.focus("Message")
    for (station, name) in stations {
      for (other_station, other_name) in stations {
        first.type("From station", name)
        second.type("From station", other_name)
        wait(1s)
        warnings = if number == "1" and station == other_station { 1 } else { 0 }
        expect first.count(css("#number-warning")) == warnings
        expect second.count(css("#number-warning")) == warnings
      }
    }
  }
}

test "a gap is typed at the cursor, and typing goes on after it" {
  set_time_limit(120s)
  tab = open_copy("José 🚑 cots", 5)
  for _ in 0..4 { tab.press("left") }
  tab.click("Mark a gap")
  expect tab.value("Your copy") == "José 🚑 __cots" and tab.is_focused("Your copy")
  tab.press("x")
  tab.reload()
  expect tab.value("Your copy") == "José 🚑 __xcots"

  tab.click("Mark a gap")
  tab.reload()
  expect tab.value("Your copy") == "José 🚑 __xcots__" and tab.count(css(".gap")) == 2

  tab.press_in("Your copy", "ctrl+a")
  tab.click("Mark a gap")
  expect tab.value("Your copy") == "__"
}

test "Tab goes from their count to the copy, so that a space can't press a button" {
  tab = open_copy("", 5)
  tab.press_in("Their group count", "tab")
  expect tab.is_focused("Your copy")
}
