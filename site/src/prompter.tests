import test_tabs { css, open_tab }

with test_tabs

test "the prompter goes through the whole script, and then asks for the read-back" {
  tab = open_tab("/")
  expected = tab.texts(css("#script .phrase"))
  tab.click("Read line by line")
  var seen = List<Text>()
  for _ in expected {
    seen += tab.texts(css("#this-line"))
    tab.press("space")
  }

  expect seen == expected and seen.size == 27
  expect tab.is_focused("What they read back")
}

test "the arrows stop at each end, and Space goes on after Back" {
  tab = open_tab("/")
  tab.type("Message", "15 cots")
  tab.click("Read line by line")
  tab.press("left")
  expect tab.is_disabled("Back") and tab.texts(css("#progress")) == ["Not counted"]

  for _ in 0..12 { tab.press("right") }
  expect tab.texts(css(".lines p")) == ["break", "read back, over", ""]

  for _ in 0..3 { tab.click("Back") }
  tab.press("space")
  expect tab.texts(css(".lines p")) == ["figures one five", "COTS", "break"]
  expect tab.texts(css("#progress")) == ["Group 2 of 2"]
}

test "a reading that's abandoned starts again from the top" {
  tab = open_tab("/")
  tab.click("Read line by line")
  tab.click("Next")
  tab.press("escape")
  expect tab.count(css("#this-line")) == 0 and tab.count(css("#script")) == 1
  tab.click("Read line by line")
  expect tab.texts(css("#this-line")) == ["COUNTY initials Echo Oscar Charlie"]
}

test "a correction can be prompted too" {
  tab = open_tab("/")
  tab.click("Read-back")
  tab.click("Try a garbled read-back")
  tab.click("Read line by line")
  expect tab.texts(css("#this-line")) == ["correction word before COTS should read"]
  tab.click(css("#this-line"))
  tab.press("space")
  expect tab.texts(css("#progress")) == ["Group 2 of 19"]
}
