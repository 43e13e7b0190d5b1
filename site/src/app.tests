import test_tabs { css, open_tab }

with test_tabs

test "the page opens on an example" {
  tab = open_tab("/")
  expect tab.texts(css("#count")) == ["19 groups"]
  expect tab.texts(css("#groups mark")) == ["FIFTEEN", "TO", "TO"]
}

test "the boxes and the count follow the text" {
  tab = open_tab("/")
  tab.type("Message", "Two 15 kg, N95 masks")
  expect tab.texts(css("#count")) == ["6 groups"]
  expect tab.texts(css("#groups .position")) == ["1", "2", "3", "4", "5", "6"]
  expect tab.texts(css("#groups .text")) == ["TWO", "15", "KG", "COMMA", "N95", "MASKS"]
  expect tab.texts(css("#groups .kind"))
    == ["spelled", "figures", "initials", "punctuation", "mixed", ""]

  tab.type("Message", "  ")
  expect tab.texts(css("#count")) == ["0 groups"] and tab.count(css("#groups")) == 0
}
