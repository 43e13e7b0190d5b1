// Steps that an operator takes on the page, for the tests of incoming messages.
import test_tabs { BrowserTab, css, open_tab }

// Types in a field, and leaves it so that a number takes effect.
pub fn enter(tab: BrowserTab, field: Str, text: Str) {
  tab.type(field, text)
  tab.focus("To station")
}

// A log with only outgoing message 3.
pub fn open_outgoing() -> BrowserTab {
  tab = open_tab("/")
  tab.click("New message")
  enter(tab, "Number", "3")
  tab.type("From station", "Relief 4")
  tab.type("To station", "Shelter 2")
  tab
}

// That log, with message 3 ready to send to the clinic.
pub fn open_for_clinic() -> BrowserTab {
  tab = open_outgoing()
  tab.type("Precedence", "Priority")
  tab.type("Deliver to", "Mill clinic")
  tab.type("Message", "Send 15 cots.")
  tab
}

// The log with message 3, and with incoming message 41 open.
pub fn open_copy(text: Str, count: Int) -> BrowserTab {
  tab = open_outgoing()
  tab.click("Take a message")
  enter(tab, "Number", "41")
  tab.type("Precedence", "Priority")
  enter(tab, "Their group count", "{count}")
  tab.type("Your copy", text)
  tab
}

pub fn script_of(tab: BrowserTab) -> Text { tab.texts(css("#script .phrase")).join(" / ") }

// The whole script for message 41, given what comes between the call and "over".
pub fn to_shelter(lines: Str) -> Text {
  "SHELTER figure two / this is RELIEF figure four / {lines} / over"
}

pub fn heading_of(tab: BrowserTab) -> Text {
  "{tab.value("Number")}|{tab.value("From station")}|{tab.value("To station")}"
}

// Each row of the log as its number, direction, stations and status, in the order of that text.
pub fn log_of(tab: BrowserTab) -> List<Text> {
  tab.click("Log")
  cells = tab.texts(css("tbody td:nth-child(-n+8)"))
  tab.click("Close")
  cells.chunks(8).map(row => "{row[1..5].join("|")}|{row[7]}").sorted()
}

pub fn open_received() -> BrowserTab {
  tab = open_copy("Send 15 cots.", 4)
  tab.click("They confirmed it")
  tab
}

// The status of the log's one incoming message.
pub fn logged_standing(tab: BrowserTab) -> Text {
  log_of(tab)
    .filter(row => row.contains("|Incoming|"))
    .map(row => "{row.cut_last('|').1 else ""}")
    .join(",")
}
