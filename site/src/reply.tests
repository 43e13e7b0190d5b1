import ./drawn { typed_from }
import ./form { Form }
import ./group { texts }
import ./grouping
import ./heading { Number }
import ./incoming { Count }
import ./other_station { Notes, take_message }

fn said(taken: Incoming) -> List<Text> {
  for_copy(taken, taken.pieces()).map(line => voice.aloud(line.parts))
}

// The lines between the call and "over", parted by slashes.
fn between(text: Str, count: Count?, number: Number? = 41, deliver_to: Str = "") -> Text {
  heading = Heading { number, precedence: :priority, from: "Shelter 2", to: "Relief 4", deliver_to }
  lines = said(Incoming { form: Form { heading, text }, count })
  expect lines[..2] == ["SHELTER figure two", "this is RELIEF figure four"]
  expect lines.last() == "over"
  lines[2..lines.size - 1].join(" / ")
}

test "a blank number or count is asked for before anything else" {
  text = each("", "Send __", "Send cots")
  expect between(text, none, number: none) == "say again message number / say again group count"
  expect between(text, 2, number: none) == "say again message number"
  expect between(text, none) == "say again group count"
}

test "blank stations aren't called" {
  expect said(Incoming {}) == ["say again message number", "say again group count", "over"]
}

test "the whole text is asked for if the copy is empty, or its gaps have no room" {
  expect between(each("", " \n", "Send __ cots __", "a b c d __"), 3) == "say again the whole text"
}

test "gaps are asked for by number, digit by digit, with a line for each run" {
  expect between("Send __ to Mill school and __ to Mill clinic", 11)
    == "say again groups two through three / say again groups seven through eight"
  expect between("Send 15 cots to Mill school and __ to Mill clinic", 11) == "say again group eight"
  expect between("Send __ cots __", 5) == "say again groups two through five"
  expect between("Send __ cots __", 4) == "say again group two / say again group four"
  expect between("Send__ ___cots", 14) == "say again groups two through one three"
  expect between("__", 9) == "say again groups one through niner"
  expect between("__", 1) == "say again group one"
}

test "a copy with no gap is read back with its own count, whatever theirs is" {
  expect between("Send 15 cots.", each(3, 4, 5))
    == "I read back / message number four one / priority / group count four / break / SEND / "
      + "figures one five / COTS / PERIOD / break"
}

test "a read-back says who the message is for, unless that's blank" {
  (deliver_to, line) = each(("Mill clinic", "deliver to MILL CLINIC / "), ("   ", ""))
  expect between("Send 15 cots.", 4, deliver_to: deliver_to)
    == "I read back / message number four one / priority / {line}group count four / break / SEND / "
      + "figures one five / COTS / PERIOD / break"
}

test "no request says who the message is for" {
  deliver_to = "Mill clinic"
  expect between("Send __ cots.", 4, deliver_to: deliver_to) == "say again group two"
  expect between("", 4, deliver_to: deliver_to) == "say again the whole text"
  expect between("Send", none, number: none, deliver_to: deliver_to)
    == "say again message number / say again group count"
}

test "a read-back spells sound-alikes, and follows the operator's choices" {
  var form = Form { heading: Heading { number: 1, from: "Ada" }, text: "to Ada" }
  form.readings["ADA"] = :initials
  lines = said(Incoming { form, count: 2 })
  expect lines[0] == "initials Alfa Delta Alfa"
  expect lines[6..8] == ["TO I spell Tango Oscar", "initials Alfa Delta Alfa"]
}

fn numbered_copy(text: Str, count: Count) -> Incoming {
  Incoming { form: Form { heading: Heading { number: 41 }, text }, count }
}

test "the other station hears the copy's groups and their count" (picks: List<u8>, count: Count) {
  text = "send {typed_from(picks)}"
  groups = texts(grouping.split(text))
  heard = take_message(said(numbered_copy(text, count)))
  expect heard == Notes { groups, count: groups.size }
}

// The numbers of the groups that a station says again when it hears these lines.
fn repeated(lines: [Text]) -> List<Int> {
  var numbers = List<Int>()
  for line in lines {
    words = line.words().list()
    if words is ["say", "again", "group", ..] { numbers.push(other_station.number_for(words[3..])) }
    if words is ["say", "again", "groups", ..] and words.find("through") is some(at) {
      first = other_station.number_for(words[3..at])
      for number in first..=other_station.number_for(words[at + 1..]) { numbers.push(number) }
    }
  }

  numbers
}

test "whichever groups are missed, the other station says them all again" (sent: List<(u8, Bool)>) {
  var text = "__", count = 1, missed: List<Int> = [1]
  for (pick, is_missed) in sent {
    for group in texts(grouping.split(typed_from([pick]))) {
      count += 1
      text.add(if is_missed { "__" } else { " {group} " })
      if is_missed { missed.push(count) }
    }
  }

  numbers = repeated(said(numbered_copy(text, count)))
  expect missed.all(number => numbers.has(number))
}
