import ./group { texts }
import ./grouping { split }

fn corrected(sent: Str, heard: Str) -> List<Text> {
  groups = split(sent)
  for_fixes(groups, fixes.compare(groups, texts(split(heard)))).map(line => voice.aloud(line.parts))
}

fn first_line(sent: Str, heard: Str) -> Text { corrected(sent, heard)[0] }

test "a correction locates the mistake, resends it, and gives the true count" {
  expect corrected("send 15 cots", "send 50 new cots") == [
    "correction two words after SEND should read",
    "figures one five",
    "group count three",
    "read back, over",
  ]
}

test "a missing word is inserted and spelled, and an extra one is struck" {
  expect corrected("do not go", "do go")[..2]
    == ["correction after DO insert", "NOT I spell November Oscar Tango"]
  expect first_line("go now", "never go now") == "correction strike word before GO"
}

test "a landmark is read as carefully as the message" {
  expect first_line("15 cots", "15 pots") == "correction word after figures one five should read"
  expect first_line("two men to camp", "two men to ramp")
    == "correction word after TO I spell Tango Oscar should read"
}

test "a repeated landmark says which one, digit by digit if that's ten or more" {
  expect first_line("go ".repeat(9) + "up", "go ".repeat(9))
    == "correction after the ninth GO insert"
  expect first_line("go ".repeat(13) + "up", "go ".repeat(13))
    == "correction after occurrence one three of GO insert"
}

test "a text that's wrong all through is sent again, since that's shorter" {
  said = corrected("rice and fuel and cots and soap", "ice and gruel and pots and rope")
  expect said.join(", ")
    == "correction I say again the whole text, RICE, AND, FUEL, AND, COTS, AND, SOAP, group count seven, read back, over"
}

test "the same mistakes in a long text are fixed one by one" {
  rest = " and more".repeat(30)
  said = corrected("rice and fuel and cots and soap{rest}", "ice and gruel and pots and rope{rest}")
  expect said.count(line => line.starts_with("correction word ")) == 4
}

// The rest of this file plays the other station, which has only its own copy and the spoken words.

type Supply = water | fuel | cots | rice | soap

const digits = "zero one two three four five six seven eight niner"
const positions = "first second third fourth fifth sixth seventh eighth ninth"

fn number_in(words: [Str]) -> Int? {
  for word in words {
    if positions.words().list().find(word) is some(index) { return index + 1 }
  }

  words.filter_map(word => digits.words().list().find(word)).map(n => "{n}").join("").to_int()
}

// Strikes what an instruction says to, and returns where to write next.
fn obey(edit copied: List<Text>, words: [Str]) -> Int {
  side = words.find_where(word => word is "after" | "before") else {
    copied.clear()
    return 0
  }

  landmark = words.first_where(word => word == word.upper_ascii()) else panic("no landmark")
  var found = List<Int>()
  for i, word in copied {
    if word == landmark { found.push(i) }
  }

  which = number_in(words[side..])
  if which is none and found.size != 1 { panic("which {landmark}?") }
  size = if words.has("insert") { 0 } else { number_in(words[..side]) else 1 }
  at = found[(which else 1) - 1] + if words[side] == "after" { 1 } else { -size }
  copied.remove_range(at, at + size)
  at
}

fn listen(heard: Str, said: [Text]) -> Text {
  var copied = texts(split(heard)), pen = 0
  for line in said[..said.size - 2] {
    words = line.words().list()
    if words[0] == "correction" {
      pen = obey(edit copied, words)
    } else {
      copied.insert(pen, words[0])
      pen += 1
    }
  }

  copied.join(" ")
}

fn written(supplies: [Supply]) -> Text { supplies.map(it => it.name.upper_ascii()).join(" ") }

test "a station that does as it's told ends up with the message" (
  sent: List<Supply>,
  heard: List<Supply>,
) {
  expect listen(written(heard), corrected(written(sent), written(heard))) == written(sent)
}
