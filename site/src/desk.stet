// The page's state: the message that's being worked on, and all that follows from it.
import ./example
import ./group { Kind }
import ./message { Message, Number, Precedence }
import ./script

pub var current = example.request
pub live groups = @current.groups()
pub live lines = script.for_message(@current, @groups)
pub live verdict = @current.verdict()

pub fn set_number(number: Number) { @current.number = number }

pub fn set_precedence(precedence: Precedence) { @current.precedence = precedence }

pub fn set_from(station: Text) { @current.from = station }

pub fn set_to(station: Text) { @current.to = station }

pub fn set_text(text: Text) { @current.text = text }

pub fn set_read_back(text: Text) { @current.read_back = text }

pub fn set_reading(word: Text, kind: Kind) { @current.readings[word] = kind }
