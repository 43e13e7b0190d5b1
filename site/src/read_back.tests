import ./group { texts }
import ./message { Message }
import ./voice

fn written(typed: Str, sent: Str = "") -> Text {
  copied(typed, texts(grouping.split(sent))).join("|")
}

test "a read-back can be typed as it was written or as it was said" {
  for typed in [
    "15 N95, EOC",
    "figures 15 mixed group N95 comma initials EOC",
    "figures one five mixed group november nine five comma initials echo oscar charlie",
  ] {
    expect written(typed) == "15|N95|COMMA|EOC"
  }
}

test "numbers that come without a cue stay words" {
  expect written("one five fifteen") == "ONE|FIVE|FIFTEEN"
}

test "a spelling overrules the word that it follows" {
  expect written("go to I spell tango whiskey oscar camp") == "GO|TWO|CAMP"
}

test "a cue with nothing to introduce is a word" {
  expect written("initial report figures") == "INITIAL|REPORT|FIGURES"
}

test "a word of the message is never taken for a cue" {
  expect written("casualty figures 50", sent: "casualty figures 15") == "CASUALTY|FIGURES|50"
}

const pieces =
  "15 2.5 .5 1,500 7 N95 X EOC to two seven zero hotel can't decimal water , . - / ' x-ray"

test "the script, typed word for word, reads back as the message" (picks: List<u8>) {
  choices = pieces.words().list()
  groups = Message { text: picks.map(n => choices[Int(n) % choices.size]).join(" ") }.groups()
  expect copied(voice.aloud(groups.flat_map(voice.speak)), texts(groups)) == texts(groups)
}
