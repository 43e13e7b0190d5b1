import test_tabs { css, open_tab }
import ./operator { logged_status }

with test_tabs

test "a garbled read-back is marked up and corrected" {
  tab = open_tab("/")
  tab.click("Read-back")
  tab.click("Try a garbled read-back")
  expect tab.texts(css("#verdict")) == ["3 differences. They have 18 groups, and you sent 19."]
  expect tab.texts(css("del")) == ["FIFTY", "CREEK"]
  expect tab.texts(css("ins")) == ["FIFTEEN", "N95", "CLINIC"]
  said: List<Text> = [
    "correction word before COTS should read",
    "FIFTEEN I spell Foxtrot India Foxtrot Tango Echo Echo November",
    "correction after figures two zero zero insert",
    "mixed group November niner five",
    "correction word after the second MILL should read",
    "CLINIC I spell Charlie Lima India November India Charlie",
    "group count one niner",
    "read back, over",
  ]
  expect tab.texts(css("#reply .phrase")) == said
  expect tab.texts(css("#reply .group .margin")) == ["2", "6", "18"]

  tab.click("Copy the correction")
  expect tab.copied() == said.join("\n")
}

test "a good read-back is confirmed, until the message changes" {
  tab = open_tab("/")
  tab.type("Message", "200 cots.")
  tab.click("Read-back")
  expect tab.texts(css("#verdict")) == [""] and not tab.is_visible("Try a garbled read-back")

  tab.type("What they read back", "figures two zero zero cots period")
  expect tab.texts(css("#verdict")) == ["Their copy matches, with 3 groups."]
  expect tab.texts(css("#reply .phrase")) == ["that is correct, over"]

  tab.type("Message", "200 beds.")
  expect tab.texts(css("#verdict")) == ["1 difference. They have 3 groups, and you sent 3."]
  expect tab.texts(css("#comparison")) == ["200 COTS BEDS PERIOD"]

  tab.type("What they read back", " ")
  expect tab.count(css("#reply")) == 0
}

test "a read-back that can be taken in two ways is refused, until it's typed as written" {
  tab = open_tab("/")
  tab.type("Message", "Send 15 to camp")
  tab.click("Read-back")
  tab.type("What they read back", "send figures one five two I spell tango oscar camp")
  expect tab.texts(css("#verdict")) == ["This read-back can be taken in two ways."]
  expect tab.texts(css("#doubts li")) == ["“figures one five two I spell tango oscar”"]
  expect tab.is_visible("Ask what they wrote there, and type it as written, such as “15 to”.")
  expect tab.count(css("#reply, #comparison, .confirmed")) == 0
  expect logged_status(tab) == "Read-back unclear"

  tab.type("What they read back", "send 152 to camp")
  expect tab.texts(css("#reply .phrase"))[..2]
    == ["correction word after SEND should read", "figures one five"]

  tab.type("What they read back", "send 15 to camp")
  expect tab.texts(css("#verdict")) == ["Their copy matches, with 4 groups."]
}

test "numerals typed one by one after a cue are quoted, and neither confirmed nor corrected" {
  tab = open_tab("/")
  tab.type("Message", each("Send 2 5 gallon cans", "Send 25 gallon cans"))
  tab.click("Read-back")
  tab.type("What they read back", "send figures 2 5 gallon cans")
  expect tab.texts(css("#doubts li")) == ["“figures 2 5”"] and tab.count(css("#reply")) == 0
  expect logged_status(tab) == "Read-back unclear"
}

test "each doubtful part of a read-back is quoted, in order" {
  tab = open_tab("/")
  tab.type("Message", "Send N95 masks")
  tab.click("Read-back")
  tab.type("What they read back", "send mixed group n 9 5 masks")
  expect tab.texts(css("#verdict")) == ["This read-back can be taken in two ways."]
  expect tab.texts(css("#doubts li")) == ["“mixed group n 9 5”"]

  tab.type("Message", "Send 15 cots to EOC")
  tab.type("What they read back", "send figures 1 5 cots to initial echo oscar charlie")
  expect tab.texts(css("#doubts li")) == ["“figures 1 5”", "“initial echo oscar charlie”"]
}

test "wrong initials are corrected as one group, and a stray INITIAL is struck" {
  tab = open_tab("/")
  tab.type("Message", "Ask FEMA for 15 cots")
  tab.click("Read-back")
  tab.type("What they read back", "ask initials fima for 15 cots")
  expect tab.texts(css("#reply .phrase")).join(" / ")
    == "correction word after ASK should read / initials Foxtrot Echo Mike Alfa / "
      + "group count five / read back, over"

  tab.type("Message", "Need assessment today")
  tab.type("What they read back", "need initial assessment today")
  expect tab.texts(css("#reply .phrase"))[0] == "correction strike word after NEED"
}
