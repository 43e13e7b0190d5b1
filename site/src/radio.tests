import test_tabs { css }
import ./operator { logged_status, open_copy, open_for_clinic, script_of, to_shelter }

with test_tabs

const for_clinic = "SHELTER figure two / this is RELIEF figure four / message number three / "
  + "priority / deliver to MILL CLINIC / group count four / break / SEND / figures one five / COTS / "
  + "PERIOD / break / read back, over"

test "who a message is for is said and saved, but isn't counted, read back or corrected" {
  set_time_limit(120s)
  tab = open_for_clinic()
  if each(false, true) { tab.reload() }
  expect tab.value("Deliver to") == "Mill clinic" and script_of(tab) == for_clinic
  expect tab.texts(css("#count")) == ["4 groups"]
  expect tab.texts(css("#groups .text")) == ["SEND", "15", "COTS", "PERIOD"]

  tab.click("Read-back")
  tab.type("What they read back", "send 15 cots period")
  expect tab.texts(css("#verdict")) == ["Their copy matches, with 4 groups."]
  tab.type("What they read back", "send 50 cots period")
  expect tab.texts(css("#reply .phrase")).join(" / ")
    == "correction word after SEND should read / figures one five / group count four / "
      + "read back, over"
}

test "the line for Deliver to follows its field, and is left out for spaces" {
  tab = open_for_clinic()
  tab.type("Deliver to", "EOC kitchen")
  expect script_of(tab) == for_clinic.replace("MILL CLINIC", "initials Echo Oscar Charlie KITCHEN")
  tab.type("Deliver to", "   ")
  expect script_of(tab) == for_clinic.replace("deliver to MILL CLINIC / ", "")
}

test "who a copy is for is read back and saved, but is in no request" {
  set_time_limit(120s)
  tab = open_copy("Send __ cots.", 4)
  tab.type("Deliver to", "Mill clinic")
  expect script_of(tab) == to_shelter("say again group two")
  tab.type("Your copy", "Send 15 cots.")
  tab.reload()
  expect script_of(tab) == to_shelter(
    "I read back / message number four one / priority / deliver to MILL CLINIC / group count four / "
      + "break / SEND / figures one five / COTS / PERIOD / break"
  )
  tab.click("They confirmed it")
  expect logged_status(tab, "Incoming") == "Received"
}
