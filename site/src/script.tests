import ./drawn { typed_from, vocabulary }
import ./form { Form }
import ./heading { Heading, Precedence }
import ./other_station { Notes, take_message }
import ./outgoing { Origin }

fn said(message: Outgoing) -> Text { as_text(for_message(message, message.groups())) }

fn first_message(text: Str, heading: Heading = Heading {}) -> Outgoing {
  Outgoing(1, Form { heading, text })
}

test "a message is called, counted, read and handed over" {
  heading = Heading { precedence: :priority, from: "K7RLF", to: "County EOC" }
  message = Outgoing(12, Form { heading, text: "15 cots to gym." })
  expect said(message) == """
    COUNTY initials Echo Oscar Charlie
    this is mixed group Kilo seven Romeo Lima Foxtrot
    message number one two
    priority
    group count five
    break
    figures one five
    COTS
    TO I spell Tango Oscar
    GYM
    PERIOD
    break
    read back, over
    """
}

test "blank stations are left out, and a long count is read digit by digit" {
  expect said(first_message("water ".repeat(105))).lines()[..3]
    == ["message number one", "routine", "group count one zero five"]
}

test "the operator's choices change how words are read, but not figures or punctuation" {
  var message = first_message("to fema Okafor 15,")
  message.form.readings["TO"] = :word
  message.form.readings["FEMA"] = :initials
  message.form.readings["OKAFOR"] = :spelled
  message.form.readings["15"] = :word
  message.form.readings["COMMA"] = :spelled
  expect message.groups().map(group => group.kind)
    == [:word, :initials, :spelled, :figures, :punctuation]
}

test "each precedence is said by its own name" {
  messages = Precedence.all.map(precedence => first_message("", heading: Heading { precedence }))
  expect messages.map(message => "{said(message).lines()[1]}")
    == ["routine", "welfare", "priority", "emergency"]
  expect Precedence.all.all(it => it.label.lower_ascii() == it.cue.phrase)
}

fn is_taken_down(text: Str) -> Bool {
  message = first_message(text, heading: Heading { from: "Camp 3", to: "EOC" })
  groups = group.texts(message.groups())
  take_message(said(message).lines().map(line => "{line}")) == Notes { groups, count: groups.size }
}

test "the other station writes down every group, and as many as it's told" (picks: List<u8>) {
  expect is_taken_down(typed_from(picks))
}

test "the other station writes down and counts every kind of group" {
  expect is_taken_down(vocabulary)
}

test "Deliver to comes after the precedence and before the sender, and is read as a station is" {
  (deliver_to, line) = each(
    ("Mill clinic", "deliver to MILL CLINIC\n"),
    ("EOC kitchen", "deliver to initials Echo Oscar Charlie KITCHEN\n"),
    ("Bay 15", "deliver to BAY figures one five\n"),
    ("Ward two", "deliver to WARD TWO I spell Tango Whiskey Oscar\n"),
    ("Ada", "deliver to ADA I spell Alfa Delta Alfa\n"),
    ("", ""),
    ("   ", ""),
    ("\t\u{a0}\u{200b}", ""),
  )
  origin = Origin { sender: "Camp", groups: ["WATER"] }
  var message = Outgoing { ..first_message("water", heading: Heading { deliver_to }), origin }
  message.form.readings["ADA"] = :spelled
  expect said(message)
    == "message number one\nroutine\n{line}relayed from CAMP\ngroup count one\nbreak\nWATER\nbreak\n"
      + "read back, over"
}

test "the other station writes down the same text, whoever the message is for" (
  name: List<u8>,
  picks: List<u8>,
) {
  text = typed_from(picks)
  groups = group.texts(grouping.split(text))
  lines = said(first_message(text, heading: Heading { deliver_to: typed_from(name) })).lines()
  expect take_message(lines.map(line => "{line}")) == Notes { groups, count: groups.size }
}

test "Deliver to adds its own line, and changes no other" (message: Outgoing) {
  others = said(message).lines().filter(line => not line.starts_with("deliver to "))
  var for_nobody = copy message
  for_nobody.form.heading.deliver_to = ""
  expect others.join("\n") == said(for_nobody)
}
