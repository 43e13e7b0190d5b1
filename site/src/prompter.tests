import random
import test_tabs { BoundingBox, BrowserTab, css, open_tab }

with test_tabs

test "the prompter goes through the whole script, and then asks for the read-back" {
  tab = open_tab("/")
  expected = tab.texts(css("#script .phrase"))
  tab.click("Read line by line")
  var seen = List<Text>()
  for _ in expected {
    seen += tab.texts(css("#this-line"))
    tab.press("space")
  }

  expect seen == expected and seen.size == 27
  expect tab.is_focused("What they read back")
}

test "the arrows stop at each end, and Space goes on after Back" {
  tab = open_tab("/")
  tab.type("Message", "15 cots")
  tab.click("Read line by line")
  tab.press("left")
  expect tab.is_disabled("Back") and tab.texts(css("#progress")) == ["Not counted"]

  for _ in 0..12 { tab.press("right") }
  expect tab.texts(css(".lines p")) == ["break", "read back, over", ""]

  for _ in 0..3 { tab.click("Back") }
  tab.press("space")
  expect tab.texts(css(".lines p")) == ["figures one five", "COTS", "break"]
  expect tab.texts(css("#progress")) == ["Group 2 of 2"]
}

test "Down and Page Down go on, and Up and Page Up go back" {
  tab = open_tab("/")
  tab.click("New message")
  tab.type("Message", "15 cots")
  tab.click("Read line by line")
  for (key, line) in [
    ("down", "routine"),
    ("pagedown", "group count two"),
    ("up", "routine"),
    ("pageup", "message number one"),
  ] {
    tab.press(key)
    expect tab.texts(css("#this-line")) == [line]
  }
}

test "a reading that's abandoned starts again from the top" {
  tab = open_tab("/")
  tab.click("Read line by line")
  tab.click("Next")
  tab.press("escape")
  expect tab.count(css("#this-line")) == 0 and tab.count(css("#script")) == 1
  tab.click("Read line by line")
  expect tab.texts(css("#this-line")) == ["COUNTY initials Echo Oscar Charlie"]
}

test "a correction can be read line by line" {
  tab = open_tab("/")
  tab.click("Read-back")
  tab.click("Try a garbled read-back")
  tab.click("Read line by line")
  expect tab.texts(css("#this-line")) == ["correction word before COTS should read"]
  tab.click(css("#this-line"))
  tab.press("space")
  expect tab.texts(css("#progress")) == ["Group 2 of 19"]
}

fn open_prompter(deliver_to: Str, text: Str, width: Int, height: Int) -> BrowserTab {
  tab = open_tab("/")
  tab.click("New message")
  tab.paste("Deliver to", deliver_to)
  tab.paste("Message", text)
  tab.resize(width, height)
  tab.click("Read line by line")
  tab
}

fn is_inside(inner: BoundingBox, outer: BoundingBox) -> Bool {
  inner.x >= outer.x - 1.0
    and inner.y >= outer.y - 1.0
    and inner.x + inner.width <= outer.x + outer.width + 1.0
    and inner.y + inner.height <= outer.y + outer.height + 1.0
}

fn is_in_window(tab: BrowserTab, target: Str) -> Bool {
  is_inside(tab.bounding_box(target), tab.bounding_box(css(".prompter")))
}

// For each word of the current line, whether all of it can be seen.
fn words_in_view(tab: BrowserTab) -> List<Bool> {
  expect is_in_window(tab, css(".lines")) and is_in_window(tab, css("#next"))
  frame = tab.bounding_box(css(".lines"))
  tab.bounding_boxes(css("#this-line .phrase > span")).map(word => is_inside(word, frame))
}

fn says_there_is_more(tab: BrowserTab) -> Bool {
  tab.count(css("#more")) == 1 and is_in_window(tab, css("#more"))
}

test "a long name and two phone numbers are shown whole, on a phone or a laptop" {
  set_time_limit(120s)
  (width, height) = each((667, 320), (844, 340), (320, 568), (1280, 600), (1366, 650))
  text = "Call 555-123-4567 555-987-6543 today"
  tab = open_prompter("Right Way Creek clinic", text, width, height)
  for _ in 0..11 {
    expect words_in_view(tab).all(is_seen => is_seen) and not says_there_is_more(tab)
    tab.scroll_by(css("#this-line"), 0.0, 500.0)
    expect words_in_view(tab).all(is_seen => is_seen)
    tab.press("space")
  }

  expect tab.is_focused("What they read back")
}

test "a figure of 300 digits says that there's more, and scrolls to its last digit" {
  set_time_limit(120s)
  tab = open_prompter("", "1234567890".repeat(30), 667, 320)
  for _ in 0..4 { tab.press("space") }
  expect words_in_view(tab).size == 301 and words_in_view(tab)[0] and not words_in_view(tab)[300]
  expect says_there_is_more(tab)
  tab.scroll_by(css(".lines"), 0.0, 5000.0)
  expect words_in_view(tab)[300] and says_there_is_more(tab)
}

test "Back goes up through a line that's too long, and a larger window shows it whole" {
  set_time_limit(120s)
  tab = open_prompter("", "water".repeat(200), 667, 320)
  for _ in 0..4 { tab.press("space") }
  expect tab.texts(css("#more")) == ["There's more of this line. Press Next or scroll."]
  start = tab.bounding_box(css("#this-line"))
  tab.click("Next")
  expect tab.bounding_box(css("#this-line")).y == start.y - 20.0
  tab.click("Back")
  expect tab.bounding_box(css("#this-line")) == start

  tab.scroll_by(css(".lines"), 0.0, 5000.0)
  expect tab.texts(css("#more")) == ["End of line. There's more above."]
  tab.resize(1280, 800)
  expect words_in_view(tab) == [true] and not says_there_is_more(tab)
}

// Presses Space until the line changes, as an operator does who reads only what's shown.
fn read_line(tab: BrowserTab) {
  line = tab.attribute(css("progress"), "value")
  var seen = words_in_view(tab)
  expect tab.bounding_box(css("#this-line .phrase > :first-child")).height >= 16.0
  while tab.count(css("progress")) == 1 and tab.attribute(css("progress"), "value") == line {
    in_view = words_in_view(tab)
    expect says_there_is_more(tab) == in_view.has(false)
    for i, is_seen in in_view {
      if is_seen { seen[i] = true }
    }

    tab.press("space")
  }

  expect not seen.has(false)
}

// Opening a page is slow, so this is one long script, in a window that changes before each line.
test "whatever the line and the window, nothing is hidden unsaid, and Space passes over nothing" {
  set_time_limit(5m)
  var rng = random.new(1), groups = List<Text>()
  for size in [1, 4, 12, 25, 50, 120] {
    for characters in ["7", "N9", "w"] { groups.push(characters.repeat(size)) }
  }

  rng.shuffle(edit groups)
  tab = open_prompter("Right Way Creek clinic ".repeat(6), groups.join(" "), 667, 320)
  for _ in 0..groups.size + 7 {
    tab.resize(320 + rng.below(1100), 200 + rng.below([150, 600][rng.below(2)]))
    read_line(tab)
  }

  expect tab.is_focused("What they read back")
}
