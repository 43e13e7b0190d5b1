import test_tabs { css }
import ./operator { open_copy, script_of, to_shelter }

with test_tabs

test "boxes are numbered up to the first gap, as the gaps are asked for and filled" {
  tab = open_copy("Send __ to Mill school and __ to Mill clinic", 11)
  expect tab.texts(css("#count")) == ["8 groups"] and tab.count(css(".gap")) == 2
  expect tab.texts(css("#groups .position")).join(",") == "1,,,,,,,"
  expect tab.is_visible("After a gap, 2nd MILL, word")
  expect script_of(tab)
    == to_shelter("say again groups two through three / say again groups seven through eight")

  tab.type("Your copy", "Send 15 cots to Mill school and __ to Mill clinic")
  expect tab.texts(css("#groups .position")).join(",") == "1,2,3,4,5,6,7,,,"
  expect script_of(tab) == to_shelter("say again group eight")

  tab.type("Your copy", "Send 15 cots to Mill school and water to Mill clinic")
  expect tab.is_visible("I read back") and tab.is_visible("group count one one")
  expect tab.texts(css("#groups li:nth-child(10) :is(.position, .which, .text)"))
    == ["10", "2nd", "MILL"]
  expect tab.texts(css("#groups .which")) == ["1st", "1st", "2nd", "2nd"]
}

test "a copy that's only a gap has a box, and no groups" {
  tab = open_copy("__ __", 9)
  expect tab.texts(css("#count")) == ["0 groups"] and tab.texts(css("#groups li")) == ["gap"]
}

test "repeated figures and marks say which they are, but only in a copy" {
  tab = open_copy("5, 5, five comma", 6)
  expect tab.texts(css("#groups .which")) == ["1st", "1st", "2nd", "2nd", "3rd"]
  tab.click("New message")
  tab.type("Message", "5, 5, five comma")
  expect tab.count(css("#groups .which")) == 0 and tab.count(css("#groups li")) == 6
}
