// The page's state: the message that's being worked on, and all that follows from it.
import ./message { Message, Number, Precedence }
import ./script

const example = Message {
  precedence: :priority,
  from: "K7RLF",
  to: "County EOC",
  text: "Send fifteen cots and 200 N95 masks to Mill school. Send 2.5 kg ORS to Mill clinic.",
}

pub var current = example
pub live groups = @current.groups()
pub live lines = script.for_message(@current, @groups)

pub fn set_number(number: Number) { @current.number = number }

pub fn set_precedence(precedence: Precedence) { @current.precedence = precedence }

pub fn set_from(station: Text) { @current.from = station }

pub fn set_to(station: Text) { @current.to = station }

pub fn set_text(text: Text) { @current.text = text }
