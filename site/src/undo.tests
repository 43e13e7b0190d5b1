// The browser's undo and redo, across messages and after the page's own buttons.
import test_tabs { BrowserTab, css, open_tab }

with test_tabs

// The simulated browser has no undo. Asking for a layout moves a test to the real one.
fn open_in_chromium() -> BrowserTab {
  tab = open_tab("/")
  _ = tab.bounding_box(css("html"))
  tab
}

test "undoing brings in no text from another message" {
  tab = open_in_chromium()
  tab.type("Message", "water")
  tab.click("New message")
  tab.type("Message", "fuel")
  tab.press("ctrl+a")
  tab.press("backspace")
  tab.click("Log")
  tab.click("water")
  tab.press_in("Message", "ctrl+z")
  expect tab.value("Message") == "water"
}

test "no field's edits can be undone into another message" {
  set_time_limit(120s)
  field =
    each("Number", "From station", "To station", "Deliver to", "Message", "What they read back")
  tab = open_in_chromium()
  for text in ["water", "fuel"] {
    tab.click("New message")
    tab.type("Message", text)
    tab.click("Read-back")
    tab.type("What they read back", text)
  }

  tab.type(field, "78")
  tab.press("ctrl+a")
  tab.press("backspace")
  tab.click("Log")
  tab.click("water")
  opened = tab.value(field)
  tab.press_in(field, "ctrl+z")
  expect tab.value(field) == opened
}

// Each button that changes a field's text, the way to that field, and what's typed there first.
table Rewriter | button: Str               | way: Str         | field: Str            | typed: Str {
  gap          | "Mark a gap"              | "Take a message" | "Your copy"           | "go "
  figure       | "Write it as 15"          | "New message"    | "Message"             | "go fifteen"
  clear        | "Clear the read-back"     | "Read-back"      | "What they read back" | "go"
  garble       | "Try a garbled read-back" | "Read-back"      | "What they read back" | " "
}

test "after any button that changes a text, undo and redo only show what the field has held" {
  set_time_limit(120s)
  rewriter = each(Rewriter.all)
  tab = open_in_chromium()
  tab.click(rewriter.way)
  tab.type(rewriter.field, rewriter.typed)
  if rewriter == :clear { tab.type("To station", "Base") }
  tab.click(rewriter.button)
  changed = tab.value(rewriter.field)
  tab.press_in(rewriter.field, "ctrl+end")
  tab.press("x")
  expect tab.value(rewriter.field) == "{changed}x"

  for key in ["ctrl+z", "ctrl+shift+z"] {
    for _ in 0..12 {
      tab.press(key)
      shown = tab.value(rewriter.field)
      expect "{changed}x".starts_with(shown) or rewriter.typed.starts_with(shown)
    }
  }

  expect tab.value(rewriter.field) == "{changed}x"
}
