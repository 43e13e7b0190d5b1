// Turns a test's generated values into text that an operator could type.

// These have every kind of group, and the words of the procedure itself.
pub const vocabulary = """
  water fuel 7 15 50 2.5 .5 1,500 14:30 1/2 10-15 N95 2.5kg x EOC kg to two seven hotel can't
  . , ? - / < ± the first occurrence of word words after before should read insert strike correction
  figures initial mixed group count break i spell over
  """

// A text to type, with a word for each pick.
pub fn typed_from(picks: [u8], among: Str = vocabulary) -> Text {
  choices = among.words().list()
  picks.map(n => choices[Int(n) % choices.size]).join(" ")
}

// With so few words, a drawn text often repeats one.
pub type Supply = water | fuel | cots | rice | soap

pub fn listed(supplies: [Supply]) -> Text { supplies.map(supply => supply.name).join(" ") }
