import test_tabs { css, open_tab }
import ./operator { open_copy, open_for_clinic, script_of }

with test_tabs

test "the page opens on an example" {
  tab = open_tab("/")
  expect tab.texts(css("#count")) == ["19 groups"]
  expect tab.texts(css("#groups mark")) == ["FIFTEEN", "TO", "TO"]
}

test "the example in README.md runs as it's shown" {
  tab = open_tab("/")
  tab.click("New message")
  tab.type("From station", "Relief 4")
  tab.type("To station", "Base")
  tab.type("Message", "Send 15 cots to Mill school and 20 to Mill clinic")
  expect script_of(tab)
    == "BASE / this is RELIEF figure four / message number one / routine / group count one one / "
      + "break / SEND / figures one five / COTS / TO I spell Tango Oscar / MILL / SCHOOL / AND / "
      + "figures two zero / TO I spell Tango Oscar / MILL / CLINIC / break / read back, over"

  tab.click("Read-back")
  tab.type("What they read back", "send 15 cots to mill school and 20 to mill creek")
  expect tab.texts(css("#reply .phrase")) == [
    "correction word after the second MILL should read",
    "CLINIC I spell Charlie Lima India November India Charlie",
    "group count one one",
    "read back, over",
  ]

  tab.type("What they read back", "send 15 cots to mill school and 20 to mill clinic")
  expect tab.texts(css("#verdict")) == ["Their copy matches, with 11 groups."]
  expect tab.texts(css("#reply .phrase")) == ["that is correct, over"]
}

test "the boxes and the count follow the text" {
  tab = open_tab("/")
  tab.type("Message", "Two 15 kg, N95 masks")
  expect tab.texts(css("#count")) == ["6 groups"]
  expect tab.texts(css("#groups .position")) == ["1", "2", "3", "4", "5", "6"]
  expect tab.texts(css("#groups .text")) == ["TWO", "15", "KG", "COMMA", "N95", "MASKS"]
  expect tab.texts(css("#groups .kind"))
    == ["spelled", "figures", "initials", "punctuation", "mixed", ""]

  tab.type("Message", "  ")
  expect tab.texts(css("#count")) == ["0 groups"] and tab.count(css("#groups")) == 0
}

test "the script has the heading, the count and every group" {
  tab = open_tab("/")
  tab.type("Number", "42")
  tab.type("Precedence", "Emergency")
  tab.type("From station", "Camp 3")
  tab.type("To station", "Base")
  tab.type("Message", "Two 15 kg?")
  said: List<Text> = [
    "BASE",
    "this is CAMP figure three",
    "message number four two",
    "emergency",
    "group count four",
    "break",
    "TWO I spell Tango Whiskey Oscar",
    "figures one five",
    "initials Kilo Golf",
    "QUERY",
    "break",
    "read back, over",
  ]
  expect tab.texts(css("#script .phrase")) == said
  expect tab.texts(css("#script .margin")).join(",") == ",,,,,,1,2,3,4,,"

  tab.click("Copy the script")
  expect tab.copied() == said.join("\n")
}

test "an empty message has no script" {
  tab = open_tab("/")
  tab.type("Message", "")
  expect tab.count(css("#script")) == 0
  expect tab.is_visible("Type a message, and the words to say will appear here.")
}

test "the page fits a small phone, even with a very long word" {
  set_time_limit(120s)
  tab = open_tab("/")
  tab.resize(340, 700)
  tab.type("Message", "fifteen {"chlorination".repeat(6)} tablets")
  expect not tab.overflows_horizontally(css("html"))
  expect not tab.overflows_horizontally(css("[role=tabpanel]"))
  tab.click("Read-back")
  tab.type("What they read back", "fifty")
  expect not tab.overflows_horizontally(css("[role=tabpanel]"))
}

test "taking a message and passing it on fit a small phone" {
  set_time_limit(120s)
  text = "fifteen {"chlorination".repeat(6)} tablets"
  tab = open_copy(text, 3)
  tab.resize(340, 700)
  tab.click("They confirmed it")
  expect not tab.overflows_horizontally(css(".panel"))
  tab.type("Your copy", "{text} __ tablets")
  for part in ["html", ".panel", "#changes"] { expect not tab.overflows_horizontally(css(part)) }
  tab.type("Your copy", text)
  tab.click("Pass it on")
  tab.type("Message", "tablets")
  expect tab.count(css("#altered")) == 1 and not tab.overflows_horizontally(css("html"))
  tab.click("Log")
  expect not tab.overflows_horizontally(css("dialog"))
}

test "random use doesn't break the page" {
  set_time_limit(5m)
  open_tab("/").run_random_steps(150)
}

test "a long message is counted and corrected" {
  set_time_limit(120s)
  sentence = "Send fifteen cots to 200 camps. "
  tab = open_tab("/")
  tab.click("New message")
  tab.paste("Message", sentence.repeat(50))
  expect tab.is_visible("group count three five zero")
  tab.click("Read-back")
  tab.paste("What they read back", sentence.repeat(50))
  tab.press("x")
  expect tab.is_visible("correction strike word after occurrence five zero of PERIOD")
}

test "an address keeps its dots in a name, a message, a read-back and a copy" {
  set_time_limit(120s)
  dotted = "initial Juliett PERIOD initial Romeo PERIOD"
  tab = open_for_clinic()
  tab.type("Deliver to", "j.r.smith@aid.org")
  expect script_of(tab).contains("deliver to {dotted} SMITH")

  tab.type("Message", "Email j.r.smith@aid.org")
  expect tab.texts(css("#count")) == ["10 groups"]
  tab.click("Read-back")
  tab.type("What they read back", "email jr smith@aid.org")
  expect tab.texts(css("#verdict")) == ["1 difference. They have 7 groups, and you sent 10."]
  tab.type("What they read back", "email j.r.smith@aid.org")
  expect tab.texts(css("#verdict")) == ["Their copy matches, with 10 groups."]

  tab.click("Take a message")
  tab.type("Your copy", "__ j.r.smith@aid.org")
  expect tab.texts(css("#count")) == ["9 groups"]
}
