import test_tabs { css, open_tab, wait }
import ./operator { enter, logged_status, open_copy, open_received, script_of, to_shelter }

with test_tabs

const received = "Received. They confirmed it, with 4 groups."

test "a copy is read back whatever their count, but is only confirmed if the counts agree" {
  tab = open_copy("Send 15 cots.", 4)
  read_back = to_shelter(
    "I read back / message number four one / priority / group count four / break / SEND / "
      + "figures one five / COTS / PERIOD / break"
  )
  expect script_of(tab) == read_back and logged_status(tab, "Incoming") == "To read back"
  expect tab.texts(css("#standing")) == ["To read back. The counts agree, at 4 groups."]
  expect tab.is_enabled("They confirmed it")

  enter(tab, "Their group count", "5")
  expect script_of(tab) == read_back and logged_status(tab, "Incoming") == "Incomplete"
  expect tab.texts(css("#standing")) == ["Incomplete. You have 4 groups, and their count is 5."]
  expect tab.is_disabled("They confirmed it") and not tab.is_visible("Pass it on")
}

test "a message with a gap, or with no number or count, can't be confirmed" {
  tab = open_copy("Send 15 __ cots.", 4)
  expect tab.is_disabled("They confirmed it") and logged_status(tab, "Incoming") == "Incomplete"
  expect tab.texts(css("#standing"))
    == ["Incomplete. Your copy has a gap. You have 4 groups, and their count is 4."]

  tab.type("Your copy", "Send 15 cots.")
  enter(tab, "Number", "")
  expect tab.is_disabled("They confirmed it")
  enter(tab, "Their group count", "")
  expect tab.texts(css("#standing")) == ["Incomplete. The number is blank. Their count is blank."]
}

test "a message stays received through a reload, and when its groups are typed another way" {
  tab = open_received()
  expect tab.is_focused(css("#standing"))
  tab.reload()
  expect tab.texts(css("#standing")) == [received] and logged_status(tab, "Incoming") == "Received"
  tab.type("Your copy", "send 15 cots period")
  tab.click("Group 1, SEND, word")
  tab.click("Say it and spell it")
  expect logged_status(tab, "Incoming") == "Received" and tab.count(css("#unreceived")) == 0
}

// A field, what was confirmed in it, another value, and then the log's status and the reason.
const changes: List<(Text, Text, Text, Text, Text)> = [
  (
    "Your copy",
    "Send 15 cots.",
    "Send 50 cots.",
    "To read back",
    "The groups were “SEND 15 COTS PERIOD”.",
  ),
  ("Your copy", "Send 15 cots.", "Send 15 cots.__", "Incomplete", "Your copy had no gap."),
  ("From station", "Shelter 2", "Shelter 3", "To read back", "From station was “Shelter 2”."),
  ("To station", "Relief 4", "RELIEF 4", "To read back", "To station was “Relief 4”."),
  ("Deliver to", "", "Mill clinic", "To read back", "Deliver to was blank."),
  ("Precedence", "Priority", "Routine", "To read back", "Precedence was Priority."),
  ("Number", "41", "42", "To read back", "Number was 41."),
  ("Number", "41", "", "Incomplete", "Number was 41."),
  ("Their group count", "4", "5", "Incomplete", "Their group count was 4."),
]

test "any change to what they confirmed takes that away and is named, until it's put back" {
  set_time_limit(120s)
  tab = open_received()
  for (field, confirmed, other, status, reason) in changes {
    enter(tab, field, other)
    tab.reload()
    expect logged_status(tab, "Incoming") == status and tab.texts(css("#changes li")) == [reason]
    expect tab.texts(css("#standing strong")) == ["{status}."] and not tab.is_visible("Pass it on")

    enter(tab, field, confirmed)
    expect logged_status(tab, "Incoming") == "Received"
      and tab.texts(css("#standing")) == [received]
    expect tab.is_visible("Pass it on")
  }
}

test "a confirmation can be withdrawn, even while the message differs from it" {
  set_time_limit(120s)
  tab = open_received()
  tab.type("Your copy", each("Send 15 cots.", "__"))
  tab.click("Withdraw confirmation")
  tab.type("Your copy", "Send 15 cots.")
  tab.reload()
  expect logged_status(tab, "Incoming") == "To read back"
    and not tab.is_visible("Withdraw confirmation")
}

test "confirming a changed message forgets what was confirmed before" {
  tab = open_received()
  tab.type("Your copy", "Send 50 cots.")
  tab.click("They confirmed it")
  expect logged_status(tab, "Incoming") == "Received"
  tab.type("Your copy", "Send 15 cots.")
  expect tab.texts(css("#changes li")) == ["The groups were “SEND 50 COTS PERIOD”."]
}

test "a message isn't received, or passed on, for anyone but who they confirmed" {
  set_time_limit(120s)
  tab = open_copy("Send 15 cots.", 4)
  tab.type("Deliver to", "Mill clinic")
  tab.click("They confirmed it")
  tab.type("Deliver to", each("Harbor depot", ""))
  tab.reload()
  expect tab.texts(css("#changes li")) == ["Deliver to was “Mill clinic”."]
  expect logged_status(tab, "Incoming") == "To read back" and not tab.is_visible("Pass it on")
  tab.click("They confirmed it")
  expect logged_status(tab, "Incoming") == "Received" and tab.is_visible("Pass it on")
}

test "a change in another tab takes the confirmation away in this one" {
  first = open_received()
  second = open_tab("/")
  second.click("Log")
  second.click("Send 15 cots.")
  second.type("Your copy", "Send 50 cots.")
  wait(1s)
  expect first.texts(css("#standing strong")) == ["To read back."]
}
