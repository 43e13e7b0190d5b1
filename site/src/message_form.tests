import test_tabs { css, open_tab, wait }
import ./operator { enter, open_copy, script_of, to_shelter }

with test_tabs

// Each station, and some ways of typing its name.
const stations: List<(Int, Text)> = [
  (1, "Relief 4"), (1, "RELIEF 4 "), (2, "Relief 5"), (3, "Équipe"), (3, "éQUIPE"), (4, ""),
]

test "a number is warned of just if another message from the same station has it" {
  set_time_limit(120s)
  first = open_tab("/")
  first.type("Message", "water")
  second = open_tab("/")
  second.click("New message")
  second.type("To station", "Base")
  for number in ["1", "2"] {
    second.type("Number", number)
    second.focus("Message")
    for (station, name) in stations {
      for (other_station, other_name) in stations {
        first.type("From station", name)
        second.type("From station", other_name)
        wait(1s)
        warnings = if number == "1" and station == other_station { 1 } else { 0 }
        expect first.count(css("#number-warning")) == warnings
        expect second.count(css("#number-warning")) == warnings
      }
    }
  }
}

test "a number that isn't one is turned down" {
  tab = open_tab("/")
  tab.type("Number", each("", "0", "abc", "10000"))
  tab.focus("Message")
  expect tab.is_visible("message number one") and tab.value("Number") == "1"
}

test "an incoming number has to be in figures, of any script" {
  tab = open_copy("water", 1)
  enter(tab, "Number", "ten")
  expect tab.is_visible("Number has to be a whole number from 1 to 9999, in figures.")
  expect tab.value("Number") == "41" and tab.is_visible("message number four one")

  enter(tab, "Number", "007")
  expect tab.value("Number") == "7" and tab.is_visible("message number seven")
  enter(tab, "Number", "٨")
  expect tab.value("Number") == "8" and tab.is_visible("message number eight")
}

test "a count that isn't one is turned down, and the page says what is" {
  set_time_limit(120s)
  tab = open_copy("__", 2)
  enter(tab, "Their group count", each("0", "ten", "10000", "2.5", "-3"))
  expect tab.is_visible("Their group count has to be a whole number from 1 to 9999, in figures.")
  expect tab.value("Their group count") == "2"
  expect script_of(tab) == to_shelter("say again groups one through two")

  enter(tab, "Their group count", " 9999")
  expect script_of(tab) == to_shelter("say again groups one through niner niner niner niner")
}

test "a number or a count can be made blank again" {
  tab = open_copy("water", 1)
  enter(tab, "Their group count", "")
  expect script_of(tab) == to_shelter("say again group count")
  enter(tab, "Number", "")
  expect script_of(tab) == to_shelter("say again message number / say again group count")
}

test "a gap is typed at the cursor, and typing goes on after it" {
  set_time_limit(120s)
  tab = open_copy("José 🚑 cots", 5)
  for _ in 0..4 { tab.press("left") }
  tab.click("Mark a gap")
  expect tab.value("Your copy") == "José 🚑 __cots" and tab.is_focused("Your copy")
  tab.press("x")
  tab.reload()
  expect tab.value("Your copy") == "José 🚑 __xcots"

  tab.click("Mark a gap")
  tab.reload()
  expect tab.value("Your copy") == "José 🚑 __xcots__" and tab.count(css(".gap")) == 2

  tab.press_in("Your copy", "ctrl+a")
  tab.click("Mark a gap")
  expect tab.value("Your copy") == "José 🚑 __xcots____"
}

test "a gap goes after a selection that can't be seen, and can be undone" {
  set_time_limit(120s)
  tab = open_copy("Send 15 cots to Mill clinic", 7)
  tab.press_in("Your copy", "ctrl+a")
  tab.click("From station")
  tab.type("From station", "Shelter 2")
  tab.click("Mark a gap")
  expect tab.value("Your copy") == "Send 15 cots to Mill clinic__"
  tab.press("ctrl+z")
  expect tab.value("Your copy") == "Send 15 cots to Mill clinic" and tab.count(css(".gap")) == 0
}

test "a gap goes after a selected figure" {
  set_time_limit(120s)
  tab = open_copy("Send 150 cots", 4)
  for _ in 0..5 { tab.press("left") }
  for _ in 0..3 { tab.press("shift+left") }
  tab.click("Mark a gap")
  expect tab.value("Your copy") == "Send 150__ cots"
}

test "undoing and redoing a gap brings back the same copy" {
  set_time_limit(120s)
  tab = open_copy("Send 15 ", 4)
  tab.click("Mark a gap")
  for key in ["space", "c", "o", "t", "s"] { tab.press(key) }
  for key in ["ctrl+z", "ctrl+shift+z"] {
    for _ in 0..6 { tab.press(key) }
  }

  expect tab.value("Your copy") == "Send 15 __ cots"
  tab.reload()
  expect tab.value("Your copy") == "Send 15 __ cots"
}

test "whatever is selected, a gap goes just after it, and one undo takes out just the gap" {
  set_time_limit(5m)
  text = "1_ b"
  tab = open_copy(text, 3)
  is_seen = each(true, false)
  for anchor in 0..=text.size {
    for cursor in 0..=text.size {
      tab.press_in("Your copy", "home")
      for _ in 0..anchor { tab.press("right") }
      for _ in cursor..anchor { tab.press("shift+left") }
      for _ in anchor..cursor { tab.press("shift+right") }
      if not is_seen { tab.click("From station") }
      tab.click("Mark a gap")
      end = max(anchor, cursor)
      expect tab.value("Your copy") == "{text[..end]}__{text[end..]}"
      tab.press("ctrl+z")
      expect tab.value("Your copy") == text
    }
  }
}

test "Tab goes from their count to the copy, so that a space can't press a button" {
  tab = open_copy("", 5)
  tab.press_in("Their group count", "tab")
  expect tab.is_focused("Your copy")
}
