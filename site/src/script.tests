import ./message { Precedence }
import ./other_station { Notes, every_piece, take_message, typed_from }

fn said(message: Message) -> Text { as_text(for_message(message, message.groups())) }

test "a message is called, counted, read and handed over" {
  message = Message {
    number: 12,
    precedence: :priority,
    from: "K7RLF",
    to: "County EOC",
    text: "15 cots to gym.",
  }

  expect said(message) == """
    COUNTY initials Echo Oscar Charlie
    this is mixed group Kilo seven Romeo Lima Foxtrot
    message number one two
    priority
    group count five
    break
    figures one five
    COTS
    TO I spell Tango Oscar
    GYM
    PERIOD
    break
    read back, over
    """
}

test "blank stations are left out, and a long count is read digit by digit" {
  expect said(Message { text: "water ".repeat(105) }).lines()[..3]
    == ["message number one", "routine", "group count one zero five"]
}

test "the operator's choices change how words are read, but not figures or punctuation" {
  var message = Message { text: "to fema Okafor 15," }
  message.readings["TO"] = :word
  message.readings["FEMA"] = :initials
  message.readings["OKAFOR"] = :spelled
  message.readings["15"] = :word
  message.readings["COMMA"] = :spelled
  expect message.groups().map(group => group.kind)
    == [:word, :initials, :spelled, :figures, :punctuation]
}

test "each precedence is said by its own name" {
  expect Precedence.all.map(precedence => "{said(Message { precedence }).lines()[1]}")
    == ["routine", "welfare", "priority", "emergency"]
  expect Precedence.all.all(it => it.label.lower_ascii() == it.cue.phrase)
}

fn is_taken_down(text: Str) -> Bool {
  message = Message { from: "Camp 3", to: "EOC", text }
  groups = group.texts(message.groups())
  take_message(said(message).lines().map(line => "{line}")) == Notes { groups, count: groups.size }
}

test "the other station writes down every group, and as many as it's told" (picks: List<u8>) {
  expect is_taken_down(typed_from(picks))
}

test "it does so for every kind of group" { expect is_taken_down(every_piece()) }
