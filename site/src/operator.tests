// What an operator does on the page and reads from it, for any page test.
import test_tabs { BrowserTab, css, open_tab }

// Types in a field, and leaves it so that a number takes effect.
pub fn enter(tab: BrowserTab, field: Str, text: Str) {
  tab.type(field, text)
  tab.focus("To station")
}

// A log with only outgoing message 3.
pub fn open_outgoing() -> BrowserTab {
  tab = open_tab("/")
  tab.click("New message")
  enter(tab, "Number", "3")
  tab.type("From station", "Relief 4")
  tab.type("To station", "Shelter 2")
  tab
}

// That log, with message 3 ready to send to the clinic.
pub fn open_for_clinic() -> BrowserTab {
  tab = open_outgoing()
  tab.type("Precedence", "Priority")
  tab.type("Deliver to", "Mill clinic")
  tab.type("Message", "Send 15 cots.")
  tab
}

// The log with message 3, and with incoming message 41 open.
pub fn open_copy(text: Str, count: Int) -> BrowserTab {
  tab = open_outgoing()
  tab.click("Take a message")
  enter(tab, "Number", "41")
  tab.type("Precedence", "Priority")
  enter(tab, "Their group count", "{count}")
  tab.type("Your copy", text)
  tab
}

// That log, with message 41 received.
pub fn open_received() -> BrowserTab {
  tab = open_copy("Send 15 cots.", 4)
  tab.click("They confirmed it")
  tab
}

pub fn script_of(tab: BrowserTab) -> Text { tab.texts(css("#script .phrase")).join(" / ") }

// The whole script for message 41, given what comes between the call and "over".
pub fn to_shelter(lines: Str) -> Text {
  "SHELTER figure two / this is RELIEF figure four / {lines} / over"
}

pub fn heading_of(tab: BrowserTab) -> Text {
  "{tab.value("Number")}|{tab.value("From station")}|{tab.value("To station")}"
}

// The rows of a log that's open, as "text|number|direction|from|to|precedence|groups|status".
pub fn rows_in_log(tab: BrowserTab) -> List<Text> {
  tab.texts(css("tbody td:nth-child(-n+8)")).chunks(8).map(cells => cells.join("|"))
}

// Opens the log, reads its rows, and closes it.
pub fn log_of(tab: BrowserTab) -> List<Text> {
  tab.click("Log")
  rows = rows_in_log(tab)
  tab.click("Close")
  rows
}

// The status of every message in the log, or of just those that go one way.
pub fn logged_status(tab: BrowserTab, direction: Str? = none) -> Text {
  log_of(tab)
    .filter(row => direction.map(only => row.contains("|{only}|")) else true)
    .map(row => "{row.cut_last('|').1 else panic("a row has several cells")}")
    .join(",")
}
