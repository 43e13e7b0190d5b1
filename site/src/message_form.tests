import test_tabs { css, open_tab, wait }
import ./operator {
  log_of, logged_status, open_copy, open_for_clinic, open_outgoing, script_of, to_shelter,
}

with test_tabs

// Each station, and some ways of typing its name.
const stations: List<(Int, Text)> = [
  (1, "Relief 4"), (1, "RELIEF 4 "), (2, "Relief 5"), (3, "Équipe"), (3, "éQUIPE"), (4, ""),
]

test "a number is warned of just if another message from the same station has it" {
  set_time_limit(120s)
  first = open_tab("/")
  first.type("Message", "water")
  second = open_tab("/")
  second.click("New message")
  second.type("To station", "Base")
  for number in ["1", "2"] {
    second.type("Number", number)
    second.focus("Message")
    for (station, name) in stations {
      for (other_station, other_name) in stations {
        first.type("From station", name)
        second.type("From station", other_name)
        wait(1s)
        warnings = if number == "1" and station == other_station { 1 } else { 0 }
        expect first.count(css("#number-warning")) == warnings
        expect second.count(css("#number-warning")) == warnings
      }
    }
  }
}

test "a gap is typed at the cursor, and typing goes on after it" {
  set_time_limit(120s)
  tab = open_copy("José 🚑 cots", 5)
  for _ in 0..4 { tab.press("left") }
  tab.click("Mark a gap")
  expect tab.value("Your copy") == "José 🚑 __cots" and tab.is_focused("Your copy")
  tab.press("x")
  tab.reload()
  expect tab.value("Your copy") == "José 🚑 __xcots"

  tab.click("Mark a gap")
  tab.reload()
  expect tab.value("Your copy") == "José 🚑 __xcots__" and tab.count(css(".gap")) == 2

  tab.press_in("Your copy", "ctrl+a")
  tab.click("Mark a gap")
  expect tab.value("Your copy") == "José 🚑 __xcots____"
}

test "a gap goes after a selection that can't be seen, and can be undone" {
  set_time_limit(120s)
  tab = open_copy("Send 15 cots to Mill clinic", 7)
  tab.press_in("Your copy", "ctrl+a")
  tab.click("From station")
  tab.type("From station", "Shelter 2")
  tab.click("Mark a gap")
  expect tab.value("Your copy") == "Send 15 cots to Mill clinic__"
  tab.press("ctrl+z")
  expect tab.value("Your copy") == "Send 15 cots to Mill clinic" and tab.count(css(".gap")) == 0
}

test "it goes after a selected figure too" {
  set_time_limit(120s)
  tab = open_copy("Send 150 cots", 4)
  for _ in 0..5 { tab.press("left") }
  for _ in 0..3 { tab.press("shift+left") }
  tab.click("Mark a gap")
  expect tab.value("Your copy") == "Send 150__ cots"
}

test "undoing and redoing a gap brings back the same copy" {
  set_time_limit(120s)
  tab = open_copy("Send 15 ", 4)
  tab.click("Mark a gap")
  for key in ["space", "c", "o", "t", "s"] { tab.press(key) }
  for key in ["ctrl+z", "ctrl+shift+z"] {
    for _ in 0..6 { tab.press(key) }
  }

  expect tab.value("Your copy") == "Send 15 __ cots"
  tab.reload()
  expect tab.value("Your copy") == "Send 15 __ cots"
}

test "whatever is selected, a gap goes just after it, and one undo takes out just the gap" {
  set_time_limit(5m)
  text = "1_ b"
  tab = open_copy(text, 3)
  is_seen = each(true, false)
  for anchor in 0..=text.size {
    for cursor in 0..=text.size {
      tab.press_in("Your copy", "home")
      for _ in 0..anchor { tab.press("right") }
      for _ in cursor..anchor { tab.press("shift+left") }
      for _ in anchor..cursor { tab.press("shift+right") }
      if not is_seen { tab.click("From station") }
      tab.click("Mark a gap")
      end = max(anchor, cursor)
      expect tab.value("Your copy") == "{text[..end]}__{text[end..]}"
      tab.press("ctrl+z")
      expect tab.value("Your copy") == text
    }
  }
}

test "Tab goes from their count to the copy, so that a space can't press a button" {
  tab = open_copy("", 5)
  tab.press_in("Their group count", "tab")
  expect tab.is_focused("Your copy")
}

const for_clinic = "SHELTER figure two / this is RELIEF figure four / message number three / "
  + "priority / deliver to MILL CLINIC / group count four / break / SEND / figures one five / COTS / "
  + "PERIOD / break / read back, over"

test "who a message is for is said and saved, but isn't counted, read back or corrected" {
  set_time_limit(120s)
  tab = open_for_clinic()
  if each(false, true) { tab.reload() }
  expect tab.value("Deliver to") == "Mill clinic" and script_of(tab) == for_clinic
  expect tab.texts(css("#count")) == ["4 groups"]
  expect tab.texts(css("#groups .text")) == ["SEND", "15", "COTS", "PERIOD"]

  tab.click("Read-back")
  tab.type("What they read back", "send 15 cots period")
  expect tab.texts(css("#verdict")) == ["Their copy matches, with 4 groups."]
  tab.type("What they read back", "send 50 cots period")
  expect tab.texts(css("#reply .phrase")).join(" / ")
    == "correction word after SEND should read / figures one five / group count four / "
      + "read back, over"
}

test "its line follows the field, and is left out for spaces" {
  tab = open_for_clinic()
  tab.type("Deliver to", "EOC kitchen")
  expect script_of(tab) == for_clinic.replace("MILL CLINIC", "initials Echo Oscar Charlie KITCHEN")
  tab.type("Deliver to", "   ")
  expect script_of(tab) == for_clinic.replace("deliver to MILL CLINIC / ", "")
}

test "who a copy is for is read back and saved, but is in no request" {
  set_time_limit(120s)
  tab = open_copy("Send __ cots.", 4)
  tab.type("Deliver to", "Mill clinic")
  expect script_of(tab) == to_shelter("say again group two")
  tab.type("Your copy", "Send 15 cots.")
  tab.reload()
  expect script_of(tab) == to_shelter(
    "I read back / message number four one / priority / deliver to MILL CLINIC / group count four / "
      + "break / SEND / figures one five / COTS / PERIOD / break"
  )
  tab.click("They confirmed it")
  expect logged_status(tab, "Incoming") == "Received"
}

test "the example is for nobody, and so is the next message, even after one that had nothing else" {
  set_time_limit(120s)
  expect open_tab("/").value("Deliver to") == ""
  tab = open_outgoing()
  start = each("New message", "Take a message")
  tab.click(start)
  tab.type("Deliver to", "Mill clinic")
  logged = log_of(tab).size
  tab.click(start)
  expect tab.value("Deliver to") == "" and log_of(tab).size == logged + 1
}

test "an address keeps its dots in a name, a message, a read-back and a copy" {
  set_time_limit(120s)
  dotted = "initial Juliett PERIOD initial Romeo PERIOD"
  tab = open_for_clinic()
  tab.type("Deliver to", "j.r.smith@aid.org")
  expect script_of(tab).contains("deliver to {dotted} SMITH")

  tab.type("Message", "Email j.r.smith@aid.org")
  expect tab.texts(css("#count")) == ["10 groups"]
  tab.click("Read-back")
  tab.type("What they read back", "email jr smith@aid.org")
  expect tab.texts(css("#verdict")) == ["1 difference. They have 7 groups, and you sent 10."]
  tab.type("What they read back", "email j.r.smith@aid.org")
  expect tab.texts(css("#verdict")) == ["Their copy matches, with 10 groups."]

  tab.click("Take a message")
  tab.type("Your copy", "__ j.r.smith@aid.org")
  expect tab.texts(css("#count")) == ["9 groups"]
}
