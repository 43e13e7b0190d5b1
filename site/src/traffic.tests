import test_tabs { css, in_row, open_tab, wait }
import ./operator {
  enter, heading_of, log_of, logged_status, open_copy, open_outgoing, open_received, rows_in_log,
  script_of, to_shelter,
}

with test_tabs

test "an incoming message starts blank, with the stations swapped, and takes none of my numbers" {
  set_time_limit(120s)
  tab = open_outgoing()
  tab.click("Take a message")
  expect heading_of(tab) == "|Shelter 2|Relief 4" and tab.is_focused("Number")
  expect tab.value("Their group count") == "" and tab.value("Your copy") == ""
  expect script_of(tab) == to_shelter("say again message number / say again group count")

  enter(tab, "Number", "41")
  enter(tab, "Their group count", "3")
  expect script_of(tab) == to_shelter("say again the whole text")

  tab.click("New message")
  expect heading_of(tab) == "4|Relief 4|Shelter 2"
  expect log_of(tab).sorted() == [
    "(no text yet)|3|Outgoing|Relief 4|Shelter 2|Routine|0|Not read back",
    "(no text yet)|41|Incoming|Shelter 2|Relief 4|Routine|0|Incomplete",
    "(no text yet)|4|Outgoing|Relief 4|Shelter 2|Routine|0|Not read back",
  ]
}

test "the first message that's taken has nothing from the example, however often it's pressed" {
  tab = open_tab("/")
  tab.click("Take a message")
  tab.click("Take a message")
  expect log_of(tab) == ["(no text yet)||Incoming|||Routine|0|Incomplete"]
  tab.click("New message")
  expect heading_of(tab) == "1||" and tab.value("Message") == ""
}

test "the next message that's taken keeps the stations, and nothing else" {
  set_time_limit(120s)
  tab = open_outgoing()
  tab.click("Take a message")
  (field, text) = each(("Number", "41"), ("Their group count", "3"), ("Your copy", "__"))
  enter(tab, field, text)
  tab.click("Take a message")
  expect heading_of(tab) == "|Shelter 2|Relief 4" and tab.value(field) == ""
  expect log_of(tab).size == 3
}

test "a copy, its count and its choices outlast a reload" {
  tab = open_copy("Go to __", 4)
  tab.click("Spell TO")
  tab.reload()
  expect heading_of(tab) == "41|Shelter 2|Relief 4" and tab.value("Precedence") == "priority"
  expect tab.value("Your copy") == "Go to __" and not tab.is_checked("Spell TO")
  expect script_of(tab) == to_shelter("say again groups three through four")
}

test "a copy is flagged, but has no cues, and isn't rewritten" {
  tab = open_copy("figures one five", 3)
  expect tab.texts(css("#groups .text")) == ["FIGURES", "ONE", "FIVE"]
  expect tab.texts(css("#warnings mark")) == ["FIGURES", "ONE", "FIVE"]
  tab.type("Your copy", "fifteen bay_2")
  expect tab.texts(css("#groups .text")) == ["FIFTEEN", "BAY", "UNDERSCORE", "2"]
  expect not tab.is_visible("Write it as 15")

  tab.click("New message")
  tab.type("Message", "fifteen bay__2")
  expect tab.texts(css("#groups .text")) == ["FIFTEEN", "BAY", "UNDERSCORE", "UNDERSCORE", "2"]
  expect tab.is_visible("Write it as 15") and tab.is_visible("group count five")
}

test "an incoming number is warned of if its station has used it, but a blank one isn't" {
  set_time_limit(120s)
  tab = open_copy("water", 1)
  expect tab.count(css("#number-warning")) == 0
  tab.click("Take a message")
  tab.type("Your copy", "fuel")
  tab.click("Take a message")
  expect tab.count(css("#number-warning")) == 0

  tab.type("From station", "SHELTER 2")
  enter(tab, "Number", "41")
  expect tab.texts(css("#number-warning"))
    == ["Another saved message from this station is also number 41."]
  enter(tab, "Number", "3")
  expect tab.count(css("#number-warning")) == 0
  tab.type("From station", "Relief 4")
  expect tab.count(css("#number-warning")) == 1
}

test "a read-back follows a word's menu, and can be copied and read line by line" {
  tab = open_copy("Ada", 1)
  tab.click("Group 1, ADA, word")
  tab.click("Say it and spell it")
  lines = tab.texts(css("#script .phrase"))
  expect lines[7] == "ADA I spell Alfa Delta Alfa"
  tab.click("Copy the script")
  expect tab.copied() == lines.join("\n")

  tab.click("Read line by line")
  for line in lines {
    expect tab.texts(css("#this-line")) == [line]
    tab.press("space")
  }

  expect tab.count(css("#this-line")) == 0 and tab.texts(css("#script .phrase")) == lines
}

test "a message with no number can be deleted and brought back" {
  tab = open_tab("/")
  tab.click("Take a message")
  tab.click("Log")
  tab.click("Delete unnumbered message")
  expect tab.is_visible("Unnumbered message deleted.")
  tab.click("Undo")
  expect rows_in_log(tab) == ["(no text yet)||Incoming|||Routine|0|Incomplete"]
}

const relayed = "this is RELIEF figure four / message number four / priority / "
  + "relayed from SHELTER figure two / group count four / break / SEND / figures one five / COTS / "
  + "PERIOD / break / read back, over"

test "a message that's passed on names its sender just while it has the groups that were received" {
  set_time_limit(120s)
  tab = open_received()
  tab.click("Pass it on")
  expect heading_of(tab) == "4|Relief 4|" and tab.is_focused("To station")
  expect script_of(tab) == relayed and tab.count(css("#altered")) == 0
  expect log_of(tab).has("Send 15 cots.|4|Outgoing|Relief 4||Priority|4|Not read back")

  tab.type("Message", "Send 16 cots.")
  tab.reload()
  expect script_of(tab)
    == relayed.replace("relayed from SHELTER figure two / ", "").replace("one five", "one six")
  expect tab.has_text(css("#altered"), "The text was altered")
  expect logged_status(tab, "Incoming") == "Received"

  tab.type("Message", each("Send 15 cots.", "send 15 cots period"))
  expect script_of(tab) == relayed and tab.count(css("#altered")) == 0
  tab.click("Log")
  tab.click("Delete message 41")
  tab.reload()
  expect script_of(tab) == relayed
}

test "a message is passed on for the same addressee, and can be redirected by itself" {
  set_time_limit(120s)
  tab = open_copy("Send 15 cots.", 4)
  tab.type("Deliver to", "Mill clinic")
  tab.click("They confirmed it")
  tab.click("Pass it on")
  expect tab.value("Number") == "4" and tab.value("Deliver to") == "Mill clinic"
  expect script_of(tab) == relayed.replace("priority", "priority / deliver to MILL CLINIC")

  tab.type("Deliver to", "Harbor depot")
  expect script_of(tab) == relayed.replace("priority", "priority / deliver to HARBOR DEPOT")
  expect tab.count(css("#altered")) == 0

  tab.click(each("New message", "Take a message"))
  expect tab.value("Deliver to") == ""
  tab.click("Log")
  tab.click(in_row("41", "Send 15 cots."))
  expect tab.value("Deliver to") == "Mill clinic"
  expect log_of(tab).has("Send 15 cots.|41|Incoming|Shelter 2|Relief 4|Priority|4|Received")
}

test "changing or deleting either message doesn't touch the other" {
  set_time_limit(120s)
  taker = open_received()
  passer = open_tab("/")
  passer.click("Log")
  passer.click("Send 15 cots.")
  passer.click("Pass it on")
  taker.type("Your copy", "Send 50 cots.")
  taker.type("From station", "Shelter 3")
  taker.click("They confirmed it")
  wait(1s)
  expect script_of(passer) == relayed

  passer.click("Log")
  passer.click("Delete message 4")
  wait(1s)
  expect taker.value("Your copy") == "Send 50 cots."
    and logged_status(taker, "Incoming") == "Received"
}

test "word choices are passed on, and the message is then read back as any other is" {
  tab = open_copy("Go to Ada", 3)
  tab.click("Spell TO")
  tab.click("Group 3, ADA, word")
  tab.click("Say it and spell it")
  tab.click("They confirmed it")
  tab.click("Pass it on")
  tab.type("To station", "Base")
  expect tab.texts(css("#script .group .phrase")) == ["GO", "TO", "ADA I spell Alfa Delta Alfa"]
  tab.click("Read-back")
  tab.type("What they read back", "go to ada")
  expect log_of(tab).has("Go to Ada|4|Outgoing|Relief 4|Base|Priority|3|Confirmed")
}

test "a blank sender isn't named, and one that can't be spoken is flagged" {
  set_time_limit(120s)
  tab = open_copy("water", 1)
  (sender, lines, flags) = each(
    (" ", "priority / group count one", ""),
    (
      "🚑",
      "priority / relayed from 🚑 / group count one",
      "🚑 in the sender's name can't be spelled on the air, so try other words",
    ),
  )
  tab.type("From station", sender)
  tab.click("They confirmed it")
  tab.click("Pass it on")
  expect script_of(tab).contains(lines) and tab.count(css("#altered")) == 0
  expect tab.texts(css("#warnings p")).join("|") == flags
}

test "a new message isn't a relay whose text was cleared" {
  tab = open_received()
  tab.click("Pass it on")
  tab.type("Message", "")
  tab.click("New message")
  tab.type("Message", "Send 15 cots.")
  expect tab.value("Number") == "5" and not script_of(tab).contains("relayed")
}

test "a number that's still being typed stops a message from being passed on" {
  set_time_limit(120s)
  tab = open_received()
  tab.type("Number", "42")
  tab.focus("Pass it on")
  tab.press("enter")
  expect log_of(tab).size == 2 and logged_status(tab, "Incoming") == "To read back"
}
