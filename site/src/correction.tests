import ./drawn { Supply, listed, typed_from, vocabulary }
import ./form { Form }
import ./group { texts }
import ./grouping { split }
import ./other_station { Notes, take_correction }

fn corrected(sent: Str, heard: Str) -> List<Text> {
  groups = split(sent)
  for_fixes(groups, fixes.compare(groups, texts(split(heard)))).map(line => voice.aloud(line.parts))
}

fn first_line(sent: Str, heard: Str) -> Text { corrected(sent, heard)[0] }

test "a correction locates the mistake, resends it, and gives the true count" {
  expect corrected("send 15 cots", "send 50 new cots") == [
    "correction two words after SEND should read",
    "figures one five",
    "group count three",
    "read back, over",
  ]
}

test "a missing word is inserted and spelled, and an extra one is struck" {
  expect corrected("do not go", "do go")[..2]
    == ["correction after DO insert", "NOT I spell November Oscar Tango"]
  expect first_line("go now", "never go now") == "correction strike word before GO"
}

test "one or two words are spelled if they can be, but a lost passage isn't" {
  expect corrected("go up it", "go")[1..3] == ["UP I spell Uniform Papa", "IT I spell India Tango"]
  expect corrected("go up it now", "go")[1..4] == ["UP", "IT", "NOW"]
  expect corrected("go вода", "go")[1] == "ВОДА"
}

test "a landmark that needs spelling is preferred to one that needs counting" {
  expect first_line("go go up to camp", "go go down to camp")
    == "correction word before TO I spell Tango Oscar should read"
}

test "a landmark is read as carefully as the message" {
  expect first_line("15 cots", "15 pots") == "correction word after figures one five should read"
  expect first_line("two men to camp", "two men to ramp")
    == "correction word after TO I spell Tango Oscar should read"
}

test "a repeated landmark says which one, digit by digit if that's ten or more" {
  expect first_line("go ".repeat(9) + "up", "go ".repeat(9))
    == "correction after the ninth GO insert"
  expect first_line("go ".repeat(13) + "up", "go ".repeat(13))
    == "correction after occurrence one three of GO insert"
}

test "a text that's wrong all through is sent again, since that's shorter" {
  said = corrected("rice and fuel and cots and soap", "ice and gruel and pots and rope")
  expect said.join(", ")
    == "correction I say again the whole text, RICE, AND, FUEL, AND, COTS, AND, SOAP, group count seven, read back, over"
}

test "four mistakes in a long text are fixed one by one" {
  rest = " and more".repeat(30)
  said = corrected("rice and fuel and cots and soap{rest}", "ice and gruel and pots and rope{rest}")
  expect said.count(line => line.starts_with("correction word ")) == 4
}

// The rest of this file reads corrections to a station that has only its own copy.

fn is_put_right(sent: Str, heard: Str) -> Bool {
  groups = Form {}.groups_of(sent)
  copied = texts(split(heard))
  said = for_fixes(groups, fixes.compare(groups, copied)).map(line => voice.aloud(line.parts))
  take_correction(copied, said) == Notes { groups: texts(groups), count: groups.size }
}

test "a station that does as it's told ends up with the message" (
  sent: List<Supply>,
  heard: List<Supply>,
) {
  expect is_put_right(listed(sent), listed(heard))
}

type Mishap = lost(at: u8) | added(at: u8, pick: u8) | misheard(at: u8, pick: u8)

test "a station ends up with the message after mishaps to groups of any kind" (
  picks: List<u8>,
  mishaps: List<Mishap>,
) {
  var heard = copy picks
  for mishap in mishaps {
    if heard.is_empty() { break }
    match mishap {
      :lost(at) => _ = heard.remove(Int(at) % heard.size)
      :added(at, pick) => heard.insert(Int(at) % (heard.size + 1), pick)
      :misheard(at, pick) => heard[Int(at) % heard.size] = pick
    }
  }

  expect is_put_right(typed_from(picks), typed_from(heard))
}

test "a resent group has its own number in the margin" (sent: List<Supply>, heard: List<Supply>) {
  groups = split(listed(sent))
  for line in for_fixes(groups, fixes.compare(groups, texts(split(listed(heard))))) {
    if line.role is :group(number) {
      expect voice.aloud(line.parts).starts_with(groups[number - 1].text)
    }
  }
}

test "any group can be resent, and can be a landmark" {
  for word in vocabulary.words() {
    for (sent, heard) in [
      ("soap {word}", "soap"),
      ("soap {word}", "soap rope"),
      ("{word} soap", "{word} rope"),
      ("soap {word}", "{word}"),
      ("{word}", "{word} rope"),
      ("{word} {word} soap", "{word} {word} rope"),
    ] {
      expect is_put_right(sent, heard)
    }
  }
}

test "a lost passage and a whole text are resent with every kind of group" {
  expect is_put_right("soap {vocabulary}", "soap") and is_put_right(vocabulary, "rope")

  (sent, heard) = ("15 and 2.5 and N95 and , and EOC", "50 and 25 and N9 and . and EOD")
  expect first_line(sent, heard) == "correction I say again the whole text"
  expect is_put_right(sent, heard)
}

test "the station finds the right one of a repeated word, and strikes the right number" {
  for times in 1..=21 {
    (start, end) = ("go ".repeat(times), " go".repeat(22 - times))
    expect is_put_right("{start}up{end}", "{start}down{end}")
    expect is_put_right("soap water", "soap {start}water")
  }
}
