// Messages as each build of the page has saved them, oldest first. All of them have to open.
import test_tabs { css, open_tab }
import ./operator { log_of, rows_in_log, script_of }

with test_tabs

// This is how a message was saved before a read-back had a heading.
pub const without_read_back_heading = `{"started":"2027-01-05T08:00:00.000Z","message":{"number":1,`
  + `"precedence":"routine","from":"","to":"County EOC","text":"Send water","readings":{},`
  + `"read_back":"send water"}}`

// This is how a message was saved when the page only sent them.
fn without_direction(number: Int, heard: Str, heard_by: Str) -> Text {
  heading = `"number":` + "{number}" + `,"precedence":"welfare","from":"Camp","to":`
  `{"started":"2027-01-0`
    + "{number}"
    + `T08:00:00.000Z","message":{`
    + heading
    + `"Base","text":"bay__2","readings":{"BAY":"spelled"},"read_back":"`
    + heard
    + `","read_back_heading":{`
    + heading
    + "\"{heard_by}\"}}}"
}

test "messages that were saved without a direction are outgoing, and keep their status" {
  set_time_limit(120s)
  tab = open_tab("/")
  tab.store_file("messages/a", without_direction(1, "", "Base").bytes)
  tab.store_file("messages/b", without_direction(2, "bay", "Base").bytes)
  tab.store_file("messages/c", without_direction(3, "bay__2", "Gym").bytes)
  tab.store_file("messages/d", without_direction(4, "bay__2", "Base").bytes)
  tab.reload()
  tab.type("Message", "Bay__2")
  tab.reload()
  expect tab.texts(css("#groups .kind"))[0] == "spelled"
  tab.click("Log")
  expect rows_in_log(tab) == [
    "bay__2|4|Outgoing|Camp|Base|Welfare|4|Confirmed",
    "bay__2|3|Outgoing|Camp|Base|Welfare|4|Heading changed",
    "bay__2|2|Outgoing|Camp|Base|Welfare|4|Needs correction",
    "Bay__2|1|Outgoing|Camp|Base|Welfare|4|Not read back",
  ]
}

// This is how messages were saved before they had "Deliver to".
const confirmed_without_deliver_to =
  `{"stet_version":2,"started":"2027-01-05T08:00:00.000Z","traffic":`
    + `{"outgoing":{"number":3,"precedence":"routine","from":"Relief 4","to":"Shelter 2",`
    + `"text":"Send water","readings":{},"read_back":"send water","read_back_heading":`
    + `{"number":3,"precedence":"routine","from":"Relief 4","to":"Shelter 2"}}}}`

const received_without_deliver_to =
  `{"stet_version":2,"started":"2027-01-05T09:00:00.000Z","traffic":`
    + `{"incoming":{"form":{"number":41,"precedence":"priority","from":"Shelter 2","to":"Relief 4",`
    + `"text":"Send 15 cots.","readings":{}},"count":4,"confirmation":{"heading":{"number":41,`
    + `"precedence":"priority","from":"Shelter 2","to":"Relief 4"},`
    + `"groups":["SEND","15","COTS","PERIOD"]}}}}`

test "messages that were saved without Deliver to have it blank, and keep their status" {
  set_time_limit(120s)
  tab = open_tab("/")
  tab.store_file("messages/a", confirmed_without_deliver_to.bytes)
  tab.store_file("messages/b", received_without_deliver_to.bytes)
  tab.reload()
  expect log_of(tab) == [
    "Send 15 cots.|41|Incoming|Shelter 2|Relief 4|Priority|4|Received",
    "Send water|3|Outgoing|Relief 4|Shelter 2|Routine|2|Confirmed",
  ]
  for text in ["Send water", "Send 15 cots."] {
    tab.click("Log")
    tab.click(text)
    expect tab.value("Deliver to") == ""
  }

  tab.click("Pass it on")
  expect tab.value("Number") == "4" and tab.value("Deliver to") == ""
  expect script_of(tab).contains("priority / relayed from SHELTER figure two / group count four")
}
