import test_tabs { css, open_tab, wait }
import ./operator { log_of, open_outgoing }

with test_tabs

test "a message, its choices and its read-back outlast a reload" {
  tab = open_tab("/")
  tab.type("Message", "go to camp")
  tab.click("Spell TO")
  tab.click("Read-back")
  tab.type("What they read back", "go to ramp")
  tab.reload()
  expect tab.value("Message") == "go to camp" and not tab.is_checked("Spell TO")
  expect tab.texts(css("del")) == ["RAMP"]
}

test "the first new message takes nothing from the example" {
  tab = open_tab("/")
  tab.click("New message")
  expect tab.value("Number") == "1" and tab.value("From station") == ""
  expect tab.value("Message") == "" and tab.is_focused("Message")
}

test "a later message keeps the stations and takes one number, however often New is pressed" {
  tab = open_tab("/")
  tab.type("Number", "41")
  tab.click("Read-back")
  tab.click("Try a garbled read-back")
  tab.click("New message")
  tab.click("New message")
  tab.type("Message", "water")
  expect tab.value("Number") == "42" and tab.value("Precedence") == "routine"
  expect tab.value("From station") == "Relief 4" and tab.value("To station") == "County EOC"
  expect tab.is_visible("message number four two")
  tab.click("Read-back")
  expect tab.value("What they read back") == ""
}

test "a choice of how a word is read stays with its own message" {
  tab = open_tab("/")
  tab.type("Message", "to camp")
  tab.click("Spell TO")
  tab.click("New message")
  tab.type("Message", "to")
  expect tab.texts(css("#script .group .phrase")) == ["TO I spell Tango Oscar"]
}

test "a new message isn't confirmed by the read-back of one that was cleared" {
  tab = open_tab("/")
  tab.type("Message", "water")
  tab.click("Read-back")
  tab.type("What they read back", "water")
  tab.type("Message", "")
  tab.click("New message")
  tab.type("Message", "water")
  tab.click("Read-back")
  expect tab.texts(css("#verdict")) == [""] and tab.value("Number") == "2"
}

test "a new message has no text, choice or read-back, whatever was open before" {
  tab = open_tab("/")
  tab.type("Message", "to camp")
  if each(false, true) { tab.click("Spell TO") }
  tab.click("Read-back")
  tab.type("What they read back", each("", "to camp"))
  tab.type("Message", each("to camp", "", " "))
  tab.click("New message")
  expect tab.value("Message").is_blank()

  tab.type("Message", "to camp")
  tab.click("Read-back")
  expect tab.is_checked("Spell TO") and tab.value("What they read back") == ""
}

test "two tabs can work on different messages at once" {
  first = open_tab("/")
  first.type("Message", "water")
  second = open_tab("/")
  wait(1s)
  first.click("New message")
  expect second.value("Message") == "water"

  first.type("Message", "fuel")
  second.type("Message", "clean water")
  first.reload()
  second.reload()
  expect first.value("Message") == "fuel" and second.value("Message") == "clean water"
}

test "a message can still be sent when it can't be saved" {
  tab = open_tab("/")
  tab.set_storage_full(true)
  tab.type("Message", "15 cots")
  wait(1s)
  expect tab.texts(css("#script .group .phrase")) == ["figures one five", "COTS"]
}

test "typing doesn't run on into another message when a second tab deletes the open one" {
  writer = open_tab("/")
  writer.type("Message", "water")
  writer.click("New message")
  writer.type("Message", "fuel")
  other = open_tab("/")
  other.click("Log")
  other.click("Delete message 2")
  wait(1s)
  writer.press("s")
  expect writer.value("Message") == "water"
}

test "typing goes on when the first key turns the example into a message" {
  tab = open_tab("/")
  tab.type("Message", "w")
  tab.press("e")
  expect tab.value("Message") == "we"
}

test "Deliver to is blank in the example, and in the next message after one that had only that" {
  set_time_limit(120s)
  expect open_tab("/").value("Deliver to") == ""
  tab = open_outgoing()
  start = each("New message", "Take a message")
  tab.click(start)
  tab.type("Deliver to", "Mill clinic")
  logged = log_of(tab).size
  tab.click(start)
  expect tab.value("Deliver to") == "" and log_of(tab).size == logged + 1
}
