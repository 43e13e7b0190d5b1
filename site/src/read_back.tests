import ./drawn { typed_from }
import ./form { Form }
import ./group { texts }
import ./grouping
import ./outgoing { Outgoing, Verdict }
import ./voice

fn written(typed: Str, sent: Str = "") -> Text {
  copied(grouping.split(typed), texts(grouping.split(sent))).join("|")
}

fn judged(text: Str, read_back: Str) -> Verdict {
  Outgoing { ..Outgoing(1, Form { text }), read_back }.verdict()
}

test "a read-back can be typed as it was written or as it was said" {
  for typed in [
    "15 N95, EOC",
    "figures 15 mixed group N95 comma initials EOC",
    "figures one five mixed group november nine five comma initials echo oscar charlie",
  ] {
    expect written(typed) == "15|N95|COMMA|EOC"
  }
}

test "numbers that come without a cue stay words" {
  expect written("one five fifteen") == "ONE|FIVE|FIFTEEN"
}

test "a spelling overrules a sound-alike that it follows" {
  expect written("go to I spell tango whiskey oscar camp") == "GO|TWO|CAMP"
  expect written("figure five to I spell tango whiskey oscar camp") == "5|TWO|CAMP"
}

test "a spelling doesn't overrule a whole group that came with its own cue" {
  expect written("go figures 50 I spell tango oscar camp") == "GO|50|TO|CAMP"
  expect written("go to I spell x-ray I spell tango oscar camp") == "GO|TO|X|TO|CAMP"
}

test "a spelling doesn't take the place of some other word, or of a figure's last digit" {
  expect written("go figures five zero I spell tango oscar camp") == "GO|50|TO|CAMP"
  expect written("go 50 I spell tango oscar camp") == "GO|50|TO|CAMP"
  expect written("do not I spell golf oscar") == "DO|NOT|GO"
  expect written("initials echo oscar charlie I spell alfa delta alfa") == "EOC|ADA"
}

test "a cue's own word can be spelled" {
  expect written("initial I spell india november india tango india alfa lima") == "INITIAL"
}

test "only a cue's own kind of character follows it" {
  expect written("figure five hotel initial alfa seven") == "5|HOTEL|A|SEVEN"
  expect written("figures water initials 15") == "FIGURES|WATER|INITIALS|15"
  expect written("initial alfa dash bravo figure one apostrophe two")
    == "A|DASH|BRAVO|1|APOSTROPHE|TWO"
}

test "a cue with nothing to introduce is a word" {
  expect written("initial report figures") == "INITIAL|REPORT|FIGURES"
}

test "a word of the message isn't taken for a cue where it could be meant as written" {
  expect written("see figure seven", sent: "see figure 7 or seven") == "SEE|FIGURE|SEVEN"
  expect written("casualty figures 50", sent: "casualty figures 15") == "CASUALTY|FIGURES|50"
  expect written("I need to I spell tango whiskey oscar", sent: "I need two") == "I|NEED|TWO"
}

test "a right copy is confirmed even if the message has a cue's word" {
  (text, read_back) = each(
    ("Casualty figures: 15", "casualty figures colon figures one five"),
    ("Initial report: need a truck", "initial report colon need initial alfa truck"),
    ("Cold spell. I need two", "cold spell period I need two I spell tango whiskey oscar"),
    ("Mixed ages, group needs N95", "mixed ages, group needs mixed group november niner five"),
  )
  expect judged(text, read_back) == :confirmed
}

test "a figure's last digit may be the word that's spelled next, so that's refused" {
  doubtful = "figures one five two I spell tango oscar"
  expect judged(each("Send 15 to camp", "Send 152 to camp"), "send {doubtful} camp")
    == :refused([doubtful])
  expect judged("5 to camp", "figure five two I spell tango oscar camp")
    == :refused(["figure five two I spell tango oscar"])
  expect judged("Send 15 to camp", "send figures one five to I spell tango oscar camp")
    == :confirmed
  expect judged("Send 15 to camp", "send 15 to camp") == :confirmed
}

test "a digit is refused before its sound-alike's spelling, after any cue that takes digits" {
  start = each("figure", "figures one", "figures one decimal", "mixed group alfa")
  (digit, alike) = each(
    ("one", "WON"),
    ("two", "TO"),
    ("two", "TOO"),
    ("three", "TREE"),
    ("four", "FOR"),
    ("four", "FORE"),
    ("five", "NINE"),
    ("six", "SICK"),
    ("eight", "ATE"),
    ("nine", "FIVE"),
  )
  doubtful = "{start} {digit} {spelling(alike)}"
  next = each("", "camp", "echo I spell echo charlie hotel oscar")
  expect judged("water", "{doubtful} {next}") == :refused([doubtful])
}

test "a cue in the singular is refused before two or more characters" {
  expect judged("Send 57 cots", "send figure five seven cots") == :refused(["figure five seven"])
  expect judged("Go to AH", "go to initial alfa hotel") == :refused(["initial alfa hotel"])
  expect judged("2.5 AX", "figure two decimal five initial alfa x-ray")
    == :refused(["figure two decimal five", "initial alfa x-ray"])
  expect judged("51 ones go", "figure five one {spelling("ONES")} {spelling("GO")}")
    == :refused(["figure five one"])
}

fn spelling(word: Str) -> Text {
  "I spell {voice.aloud(voice.one_by_one(word)).lower_ascii()}"
}

test "what has just one meaning isn't refused" {
  (text, read_back) = each(
    ("Send 57 cots", "send figures five seven cots"),
    ("Send 57 cots", "send figure 57 cots"),
    ("Go to AH", "go to initials alfa hotel"),
    ("Plan X", "plan initial x-ray"),
    ("5, hotel", "figure five comma hotel"),
    ("Send 5 seven man tents", "send figure five seven {spelling("SEVEN")} man tents"),
    ("Send 2 to camp", "send figure two to I spell tango oscar camp"),
    ("15 two", "figures one five two {spelling("TWO")}"),
    ("A hotel echo", "initial alfa hotel {spelling("HOTEL")} echo {spelling("ECHO")}"),
    ("152 top go", "figures one five two {spelling("TOP")} {spelling("GO")}"),
  )
  expect judged(text, read_back) == :confirmed
}

test "a cue and its run aren't refused if they're all the message's own words" {
  text = each("See figure five seven", "Initial alfa hotel", "Figures one two I spell tango oscar")
  expect judged(text, text.lower_ascii()) == :confirmed
  expect judged(text, "{text} water") is :differs(_)
  expect judged("See figure five", "see figure five seven") == :refused(["figure five seven"])
}

test "a run that's led by a plural takes in a digit's name that isn't spelled" {
  expect written("figures one five seven") == "157"
}

test "lone digits or letters after a cue may be one group or several, so they're refused" {
  (text, read_back, doubtful) = each(
    ("Send 2 5 gallon cans", "send figures 2 5 gallon cans", "figures 2 5"),
    ("Send 15 cots now", "send figures 1 5 cots now", "figures 1 5"),
    ("Call EOC now", "call initials E O C now", "initials e o c"),
    ("Send fifteen cots", "send fifteen I spell F I F T E E N cots", "I spell f i f t e e n"),
    ("See figures 2 5", "see figures 2 5 7", "figures 2 5 7"),
  )
  expect judged(text, read_back) == :refused([doubtful])
}

test "lone digits aren't refused with no cue, with a cue each, or as the message's own words" {
  (text, read_back) = each(
    ("Send 2 5 gallon cans", "send 2 5 gallon cans"),
    ("Send 2 5 gallon cans", "send figure 2 figure 5 gallon cans"),
    ("Send 15 cots now", "send figures 15 cots now"),
    ("See figures 2 5", "see figures 2 5"),
  )
  expect judged(text, read_back) == :confirmed
}

test "a lone character isn't refused before another kind, a longer group, a spelling or an x-ray" {
  (text, read_back) = each(
    ("Bay 5 B", "bay figure 5 B"),
    ("Bay B 5", "bay initial B 5"),
    ("Send 2 15 gallon cans", "send figure 2 15 gallon cans"),
    ("Plan B to go", "plan initial B I spell tango oscar go"),
    ("Plan B x-ray", "plan initial B x-ray"),
  )
  expect judged(text, read_back) == :confirmed
}

test "the word after initials is that one group, whatever its capitals" {
  (text, read_back) = each(
    ("Ask FEMA for 15 cots", "ask initials fema for figures 15 cots"),
    ("Ask FEMA for 15 cots", "ASK INITIALS FEMA FOR FIGURES 15 COTS"),
    ("Ask USAID for cots", "ask initials USAID for cots"),
  )
  expect judged(text, read_back) == :confirmed
}

test "a word doesn't join the message's own INITIALS, or INITIAL, and a letter's name is a letter" {
  expect written("sign initials here", sent: "sign initials there") == "SIGN|INITIALS|HERE"
  expect written("need initial assessment today") == "NEED|INITIAL|ASSESSMENT|TODAY"
  expect written("initials mike") == "M"
  expect written("initials mike {spelling("MIKE")}") == "INITIALS|MIKE"
  expect written("initials, N95") == "INITIALS|COMMA|N95"
}

const without_cue_words =
  "15 2.5 .5 1,500 7 N95 X EOC to two seven zero hotel can't decimal water , . - / ' x-ray"

// No cued group here can be said in these words alone, as "figure seven" could be with those above.
const with_cue_words =
  "figure figures initial initials mixed group I spell 15 2.5 7 N95 X EOC to two hotel water ,"

fn said_aloud(text: Str) -> Text { voice.aloud(Form {}.groups_of(text).flat_map(voice.speak)) }

test "the script, typed word for word, reads back as the message" (picks: List<u8>) {
  text = typed_from(picks, among: each(without_cue_words, with_cue_words))
  expect written(said_aloud(text), sent: text) == texts(grouping.split(text)).join("|")
}

test "a spoken copy is confirmed, but not with a group more or a group fewer" (
  start: List<u8>,
  extra: u8,
  end: List<u8>,
) {
  set_time_limit(120s)
  among = each(without_cue_words, with_cue_words)
  short = "send {typed_from(start + end, among: among)}"
  long = "send {typed_from(start + [extra] + end, among: among)}"
  expect judged(long, said_aloud(long)) == :confirmed
  expect judged(long, said_aloud(short)) is :differs(_)
  expect judged(short, said_aloud(long)) is :differs(_)
}

test "a spelling that comes without its word leaves what was said before it" (
  picks: List<u8>,
  last: u8,
) {
  text = typed_from(picks + [last], among: without_cue_words)
  expect written("{said_aloud(text)} I spell alfa delta alfa")
    == "{texts(grouping.split(text)).join("|")}|ADA"
}

// What a station has written, and one way that it could sound. Some of these sound like others, or
// like two others in a row.
table Saying      | written: Str | heard: Str {
  word            | "CAMP"       | "camp"
  digit           | "5"          | "figure five"
  alike_digit     | "2"          | "figure two"
  figure          | "15"         | "figures one five"
  alike_figure    | "152"        | "figures one five two"
  clipped_figure  | "57"         | "figure five seven"
  digit_and_word  | "5 SEVEN"    | "figure five seven"
  clipped_decimal | "2.5"        | "figure two decimal five"
  mixed           | "N94"        | "mixed group november niner four"
  letter          | "A"          | "initial alfa"
  clipped_letters | "AH"         | "initial alfa hotel"
  letter_and_word | "A HOTEL"    | "initial alfa hotel"
  spelled         | "TO"         | "to I spell tango oscar"
  spelled_alike   | "TO"         | "two I spell tango oscar"
  only_spelled    | "TO"         | "I spell tango oscar"
  other_alike     | "FOR"        | "four I spell foxtrot oscar romeo"
  other_only      | "FOR"        | "I spell foxtrot oscar romeo"
  longer_only     | "TOP"        | "I spell tango oscar papa"
  spelled_digit   | "SEVEN"      | "seven I spell sierra echo victor echo november"
  spelled_letter  | "ECHO"       | "echo I spell echo charlie hotel oscar"
}

// The message that's likeliest to be wrongly confirmed is the one that the page takes them to have.
fn confirms_another_copy(sayings: [Saying]) -> Bool {
  read_back = sayings.map(saying => saying.heard).join(" ")
  text = written(read_back).replace("|", " ")
  judged(text, read_back) == :confirmed and text != sayings.map(saying => saying.written).join(" ")
}

test "no message is confirmed but the one that they wrote down" (sayings: List<Saying>) {
  expect not confirms_another_copy(sayings)
}

test "no two sayings in a row confirm a message that they didn't write down" {
  expect not confirms_another_copy([each(Saying.all), each(Saying.all)])
}

// A group of their copy, and the cue that comes before its characters.
table Noted     | text: Str | cue: Str {
  digit         | "2"       | "figure"
  plural_digit  | "5"       | "figures"
  figure        | "25"      | "figures"
  clipped       | "150"     | "figure"
  letter        | "B"       | "initial"
  known_letters | "EOC"     | "initials"
  like_a_word   | "FEMA"    | "initials"
  long_letters  | "USAID"   | "initials"
  mixed         | "N95"     | "mixed group"
  spelled       | "COTS"    | "cots I spell"
}

type Typing = as_written | whole_after_cue | by_names | one_by_one

fn typed_as(noted: Noted, typing: Typing) -> Text {
  match typing {
    :as_written => noted.text
    :whole_after_cue => if noted == :spelled { noted.text } else { "{noted.cue} {noted.text}" }
    :by_names => "{noted.cue} {voice.aloud(voice.one_by_one(noted.text))}"
    :one_by_one => "{noted.cue} {spaced(noted.text)}"
  }
}

fn spaced(text: Str) -> Text { text.char_list().map(c => "{c}").join(" ") }

fn check_typing(their_copy: [(Noted, Typing)]) {
  var text = "SEND", parted = "SEND", typed = "send"
  for (noted, typing) in their_copy {
    text.add(" {noted.text}")
    parted.add(" {if typing == :one_by_one { spaced(noted.text) } else { noted.text }}")
    typed.add(" {typed_as(noted, typing)}")
  }

  for read_back in [typed, typed.lower_ascii(), typed.upper_ascii()] {
    verdict = judged(text, read_back)
    expect verdict is :confirmed | :refused(_)

    // Nor does it confirm a message that has a group for each character that was typed alone.
    if parted != text { expect judged(parted, read_back) is :refused(_) }

    if their_copy.all(((noted, typing)) => is_clear(noted, typing)) { expect verdict == :confirmed }
  }
}

// Whether it has just one meaning, whatever comes before it.
fn is_clear(noted: Noted, typing: Typing) -> Bool {
  match typing {
    :as_written => noted.text.size > 1
    :whole_after_cue => true
    :by_names => noted != :clipped
    :one_by_one => noted.text.size == 1
  }
}

test "however a right copy is typed, it's never corrected or taken for another" (
  their_copy: List<(Noted, Typing)>,
) {
  set_time_limit(120s)
  check_typing(their_copy)
}

test "however two right groups in a row are typed, they're never corrected or taken for others" {
  set_time_limit(120s)
  ways = Noted.all.flat_map(noted => Typing.all.map(typing => (noted, typing)))
  for first in ways {
    for second in ways { check_typing([first, second]) }
  }
}
