// Messages as each build of the page has saved them, oldest first. All of them have to open.
import test_tabs { BrowserTab, css, in_row, open_tab, wait }
import ./operator { enter, log_of, logged_status, rows_in_log, script_of }

with test_tabs

// This is how a message was saved before a read-back had a heading.
pub const without_read_back_heading = `{"started":"2027-01-05T08:00:00.000Z","message":{"number":1,`
  + `"precedence":"routine","from":"","to":"County EOC","text":"Send water","readings":{},`
  + `"read_back":"send water"}}`

// This is how a message was saved when the page only sent them.
fn without_direction(number: Int, heard: Str, heard_by: Str) -> Text {
  heading = `"number":` + "{number}" + `,"precedence":"welfare","from":"Camp","to":`
  `{"started":"2027-01-0`
    + "{number}"
    + `T08:00:00.000Z","message":{`
    + heading
    + `"Base","text":"bay__2","readings":{"BAY":"spelled"},"read_back":"`
    + heard
    + `","read_back_heading":{`
    + heading
    + "\"{heard_by}\"}}}"
}

test "messages that were saved without a direction are outgoing, and keep their status" {
  set_time_limit(120s)
  tab = open_tab("/")
  tab.store_file("messages/a", without_direction(1, "", "Base").bytes)
  tab.store_file("messages/b", without_direction(2, "bay", "Base").bytes)
  tab.store_file("messages/c", without_direction(3, "bay__2", "Gym").bytes)
  tab.store_file("messages/d", without_direction(4, "bay__2", "Base").bytes)
  tab.reload()
  tab.type("Message", "Bay__2")
  tab.reload()
  expect tab.texts(css("#groups .kind"))[0] == "spelled"
  tab.click("Log")
  expect rows_in_log(tab) == [
    "bay__2|4|Outgoing|Camp|Base|Welfare|4|Confirmed",
    "bay__2|3|Outgoing|Camp|Base|Welfare|4|Heading changed",
    "bay__2|2|Outgoing|Camp|Base|Welfare|4|Needs correction",
    "Bay__2|1|Outgoing|Camp|Base|Welfare|4|Not read back",
  ]
}

// This is how messages were saved before they had "Deliver to".
const confirmed_without_deliver_to =
  `{"stet_version":2,"started":"2027-01-05T08:00:00.000Z","traffic":`
    + `{"outgoing":{"number":3,"precedence":"routine","from":"Relief 4","to":"Shelter 2",`
    + `"text":"Send water","readings":{},"read_back":"send water","read_back_heading":`
    + `{"number":3,"precedence":"routine","from":"Relief 4","to":"Shelter 2"}}}}`

const received_without_deliver_to =
  `{"stet_version":2,"started":"2027-01-05T09:00:00.000Z","traffic":`
    + `{"incoming":{"form":{"number":41,"precedence":"priority","from":"Shelter 2","to":"Relief 4",`
    + `"text":"Send 15 cots.","readings":{}},"count":4,"confirmation":{"heading":{"number":41,`
    + `"precedence":"priority","from":"Shelter 2","to":"Relief 4"},`
    + `"groups":["SEND","15","COTS","PERIOD"]}}}}`

test "messages that were saved without Deliver to have it blank, and keep their status" {
  set_time_limit(120s)
  tab = open_tab("/")
  tab.store_file("messages/a", confirmed_without_deliver_to.bytes)
  tab.store_file("messages/b", received_without_deliver_to.bytes)
  tab.reload()
  expect log_of(tab) == [
    "Send 15 cots.|41|Incoming|Shelter 2|Relief 4|Priority|4|Received",
    "Send water|3|Outgoing|Relief 4|Shelter 2|Routine|2|Confirmed",
  ]
  for text in ["Send water", "Send 15 cots."] {
    tab.click("Log")
    tab.click(text)
    expect tab.value("Deliver to") == ""
  }

  tab.click("Pass it on")
  expect tab.value("Number") == "4" and tab.value("Deliver to") == ""
  expect script_of(tab).contains("priority / relayed from SHELTER figure two / group count four")
}

// This is how messages are saved today, with every part filled in.
const received_today = `{"stet_version":2,"started":"2027-01-08T08:00:00.000Z","traffic":`
  + `{"incoming":{"form":{"number":41,"precedence":"routine","from":"Ada","to":"Relief 4",`
  + `"deliver_to":"Mill clinic","text":"Ask Ada","readings":{"ADA":"spelled"}},"count":2,`
  + `"confirmation":{"heading":{"number":41,"precedence":"routine","from":"Ada","to":"Relief 4",`
  + `"deliver_to":"Mill clinic"},"groups":["ASK","ADA"]}}}}`

const redirected_today = `{"stet_version":2,"started":"2027-01-08T08:01:00.000Z","traffic":`
  + `{"outgoing":{"number":1,"precedence":"routine","from":"Relief 4","to":"Base",`
  + `"deliver_to":"Depot","text":"Ask Ada","readings":{"ADA":"spelled"},"read_back":"ask ada",`
  + `"read_back_heading":{"number":1,"precedence":"routine","from":"Relief 4","to":"Base",`
  + `"deliver_to":"Mill clinic"},"origin":{"sender":"Ada","groups":["ASK","ADA"]}}}}`

test "a received message and its redirected relay open with all that was saved" {
  set_time_limit(120s)
  tab = open_tab("/")
  tab.store_file("messages/a", received_today.bytes)
  tab.store_file("messages/b", redirected_today.bytes)
  tab.reload()
  expect log_of(tab) == [
    "Ask Ada|1|Outgoing|Relief 4|Base|Routine|2|Heading changed",
    "Ask Ada|41|Incoming|Ada|Relief 4|Routine|2|Received",
  ]

  tab.click("Log")
  tab.click(in_row("Outgoing", "Ask Ada"))
  expect tab.texts(css("#changes li")) == ["Deliver to was “Mill clinic”."]
  tab.click("Script")
  expect script_of(tab)
    == "BASE / this is RELIEF figure four / message number one / routine / deliver to DEPOT / "
      + "relayed from ADA I spell Alfa Delta Alfa / group count two / break / ASK / "
      + "ADA I spell Alfa Delta Alfa / break / read back, over"

  tab.type("Deliver to", "Mill clinic")
  expect logged_status(tab, "Outgoing") == "Confirmed"
}

// What's saved of the open message, apart from when it was started.
fn saved_traffic(tab: BrowserTab) -> Text {
  wait(1s)
  id = tab.stored(:session, "open") else panic("no message is open")
  file = tab.stored_file("messages/{id.replace("\"", "")}") else panic("it isn't saved")
  traffic_in(file.text())
}

fn traffic_in(saved: Str) -> Text {
  saved.cut_text(`"traffic":`).1 else panic("it has no traffic")
}

// A tab that's still running an older build has to be able to read them.
test "messages are saved in just the layout that the last build saved" {
  set_time_limit(120s)
  tab = open_tab("/")
  tab.click("Take a message")
  enter(tab, "Number", "41")
  tab.type("From station", "Ada")
  tab.type("To station", "Relief 4")
  tab.type("Deliver to", "Mill clinic")
  enter(tab, "Their group count", "2")
  tab.type("Your copy", "Ask Ada")
  tab.click("Group 2, ADA, word")
  tab.click("Say it and spell it")
  tab.click("They confirmed it")
  expect saved_traffic(tab) == traffic_in(received_today)

  tab.click("Pass it on")
  tab.type("To station", "Base")
  tab.click("Read-back")
  tab.type("What they read back", "ask ada")
  tab.type("Deliver to", "Depot")
  expect saved_traffic(tab) == traffic_in(redirected_today)
}
