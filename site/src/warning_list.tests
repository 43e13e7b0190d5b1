import test_tabs { css, open_tab }
import ./operator { open_copy, open_for_clinic }

with test_tabs

test "a sound-alike is spelled until that's turned off, and the count doesn't move" {
  tab = open_tab("/")
  tab.type("Message", "to camp to rest")
  expect tab.texts(css("#warnings p")) == ["TO ×2 sounds like too or two"]
  expect tab.is_checked("Spell TO") and tab.is_visible("group count four")

  tab.click("Spell TO")
  expect tab.texts(css("#script .group .phrase")) == ["TO", "CAMP", "TO", "REST"]
  expect tab.texts(css("#groups mark")) == ["TO", "TO"] and tab.is_visible("group count four")

  tab.click("Spell TO")
  expect tab.texts(css("#script .group .phrase"))[0] == "TO I spell Tango Oscar"
}

test "a choice from a word's menu follows it when the text changes" {
  tab = open_tab("/")
  tab.type("Message", "Ada at who")
  tab.click("Group 1, ADA, word")
  tab.click("Say it and spell it")
  tab.click("Group 3, WHO, word")
  tab.click("Read it as initials")
  tab.type("Message", "Ask Ada at who")
  expect tab.texts(css("#script .group .phrase"))
    == ["ASK", "ADA I spell Alfa Delta Alfa", "AT", "initials Whiskey Hotel Oscar"]
  expect tab.count(css("#warnings li")) == 0

  tab.click("Group 2, ADA, spelled")
  tab.click("Say it as a word")
  expect tab.texts(css("#script .group .phrase"))[1] == "ADA"
}

test "a number word can be turned into a figure" {
  tab = open_tab("/")
  tab.type("Message", "Fifteen cots")
  tab.click("Write it as 15")
  expect tab.value("Message") == "15 cots"
  expect tab.texts(css("#script .group .phrase")) == ["figures one five", "COTS"]
}

test "a MINUS that came from a hyphen is flagged, since it may be an item in a list" {
  tab = open_tab("/")
  tab.type("Message", "needs -5 cots -10 tarps")
  expect tab.texts(css("#groups .text")).join("|") == "NEEDS|MINUS|5|COTS|MINUS|10|TARPS"
  expect tab.texts(css("#warnings p"))
    == ["MINUS ×2 came from a hyphen. A space after the hyphen makes it DASH."]
  expect tab.texts(css("#groups mark")) == ["MINUS", "MINUS"] and not tab.is_visible("Spell MINUS")
  expect tab.texts(css("#script .group .phrase"))[1] == "MINUS"

  tab.type("Message", each("needs - 5 cots", "low minus 5"))
  expect tab.count(css("#warnings li")) == 0
}

test "a character that can't be spoken is flagged in a station's name, and isn't counted" {
  tab = open_tab("/")
  tab.type("To station", "Shelter 2 🚑")
  tab.type("Message", "Send water")
  expect tab.texts(css("#warnings p"))
    == ["🚑 in To station can't be spelled on the air, so try other words"]
  expect tab.texts(css("#count")) == ["2 groups"] and tab.is_visible("group count two")
}

test "a character that can't be spoken is flagged in Deliver to, whichever way the message goes" {
  set_time_limit(120s)
  tab = if each(false, true) { open_copy("Send 15 cots.", 4) } else { open_for_clinic() }
  tab.type("Deliver to", "Mill clinic 🏥")
  expect tab.texts(css("#warnings p"))
    == ["🏥 in Deliver to can't be spelled on the air, so try other words"]
  expect tab.texts(css("#count")) == ["4 groups"] and tab.is_visible("group count four")
}

// What's typed in a field, and how it's flagged if it can't be spoken.
table Filling | typed: Str   | flag: Str? {
  blank       | ""           | none
  plain       | "Camp 3"     | none
  emoji       | "🚑 camp 🚑" | "🚑 ×2"
  foreign     | "вода"       | "ВОДА"
}

fn flags(filling: Filling, place: Str) -> List<Text> {
  flag = filling.flag else return []
  ["{flag}{place} can't be spelled on the air, so try other words"]
}

test "whichever fields have something that can't be spoken, each is flagged, and nothing else" {
  set_time_limit(120s)
  tab = open_tab("/")
  for from in Filling.all {
    tab.type("From station", "Hotel two {from.typed}")
    for to in Filling.all {
      tab.type("To station", to.typed)
      for deliver_to in Filling.all {
        tab.type("Deliver to", deliver_to.typed)
        for text in Filling.all {
          tab.type("Message", text.typed)
          expect tab.texts(css("#warnings p"))
            == flags(from, " in From station")
              + flags(to, " in To station")
              + flags(deliver_to, " in Deliver to")
              + flags(text, "")
          expect tab.count(css("#warnings input, #warnings button")) == 0
        }
      }
    }
  }
}

test "a relay's flags come in the heading's order, and its sender's goes with its text" {
  set_time_limit(120s)
  tab = open_copy("water 💧", 2)
  tab.type("From station", "Camp 🚑")
  tab.click("They confirmed it")
  tab.click("Pass it on")
  tab.type("From station", "Relief 📻")
  tab.type("To station", "Base ⛺")
  tab.type("Deliver to", "Clinic 🏥")
  flagged = [
    "📻 in From station",
    "⛺ in To station",
    "🏥 in Deliver to",
    "🚑 in the sender's name",
    "💧",
  ].map(what => "{what} can't be spelled on the air, so try other words")
  expect tab.texts(css("#warnings p")) == flagged

  tab.type("Message", "")
  expect tab.texts(css("#warnings p")) == flagged[..3]
}
