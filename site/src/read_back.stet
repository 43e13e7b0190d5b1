// Works out what the other station wrote down. A read-back may be typed as it was written, "15
// cots", or as it was said, "figures one five cots".
import ./group { Group, Kind }
import ./hazards { sounds_the_same }
import ./phonetics
import ./transcript { cue_size, is_cued, names, names_one, says_copy, says_group }

// The cues that come before a run of letters or digits.
table Lead    | words: List<Text>  | kind: Kind | takes_digits: Bool | takes_letters: Bool {
  figure      | ["FIGURE"]         | :figures   | true               | false
  figures     | ["FIGURES"]        | :figures   | true               | false
  initial     | ["INITIAL"]        | :initials  | false              | true
  initials    | ["INITIALS"]       | :initials  | false              | true
  mixed_group | ["MIXED", "GROUP"] | :mixed     | true               | true
  i_spell     | ["I", "SPELL"]     | :spelled   | false              | true
}

fn Lead.takes(self, c: Char) -> Bool {
  match c {
    '0'..='9' => @takes_digits
    'A'..='Z' => @takes_letters
    else => false
  }
}

const x_ray: List<Text> = ["X", "DASH", "RAY"]

// Characters that are named one after another, and how many typed groups it took to name them.
type NamedRun { characters: Text, size: Int }

// A cue as it was typed. It has no run if no character is named after it, or if it and those names
// are all the message's own words.
type Cued { lead: Lead, run: NamedRun? }

// The cue that these groups start with. Both `doubts` and `copied` go by this.
fn cue_in(said: [Group], sent: [Text]) -> Cued? {
  lead = try lead_of(said)
  run = run_of_characters(said[lead.words.size..], lead)
  is_run = run.size > 0 and not are_in_message(said[..lead.words.size + run.size], sent)
  Cued { lead, run: if is_run { run } else { none } }
}

// The parts of a read-back that can be taken in two ways.
pub fn doubts(groups: [Group], sent: [Text]) -> List<List<Group>> {
  claim if words_of(groups).all(word => sent.has(word)) { result.is_empty() }

  var found = List<List<Group>>()
  for at in 0..groups.size {
    if doubtful_size(groups[at..], sent) is some(size) { found.push(groups[at..at + size]) }
  }

  found
}

// How many of these groups are in doubt, if they start with a cue whose run has no clear end. Each
// of the three kinds of doubt gives that number, counting the cue.
fn doubtful_size(said: [Group], sent: [Text]) -> Int? {
  claim if words_of(said).all(word => sent.has(word)) { result is none }

  cued = try cue_in(said, sent)
  doubt_of_lone_characters(cued.lead, said, sent)
    else doubt_before_spelling(cued, said)
    else doubt_after_singular(cued)
}

// "Figures 2 5" is 25, or else 2 and 5.
fn doubt_of_lone_characters(lead: Lead, said: [Group], sent: [Text]) -> Int? {
  lone = lone_characters(said[lead.words.size..], lead)
  size = lead.words.size + lone
  if lone > 1 and not are_in_message(said[..size], sent) { size } else { none }
}

// "Figures one five two I spell tango oscar" is 15 TO, or else 152 TO.
fn doubt_before_spelling(cued: Cued, said: [Group]) -> Int? {
  size = cued.lead.words.size + (try cued.run).size
  spelling = run_of_characters(try after_i_spell(said[size..]), :i_spell)
  if not sounds_the_same(said[size - 1].text, spelling.characters) { return none }
  size + Lead.i_spell.words.size + spelling.size
}

// "Figure five seven" is 57, or else 5 SEVEN.
fn doubt_after_singular(cued: Cued) -> Int? {
  run = try cued.run
  if cued.lead is not :figure | :initial or run.characters.size == 1 { return none }
  cued.lead.words.size + run.size
}

// How many of these groups, from the first on, are single digits or letters that this cue takes.
fn lone_characters(said: [Group], lead: Lead) -> Int {
  claim 0 <= result <= said.size

  for at, group in said {
    starts_phrase = starts_with(said[at..], Lead.i_spell.words) or starts_with(said[at..], x_ray)
    if starts_phrase or not (group.text.char_list() is [c] and lead.takes(c)) { return at }
  }

  said.size
}

// One of the `doubts`, as it's quoted to the operator.
pub fn quotation(said: [Group]) -> Text {
  var words = List<Text>(), at = 0
  while at < said.size {
    (word, size): (Text, Int) = if starts_with(said[at..], x_ray) {
      ("x-ray", x_ray.size)
    } else if starts_with(said[at..], Lead.i_spell.words) {
      ("I spell", Lead.i_spell.words.size)
    } else {
      (said[at].text.lower_ascii(), 1)
    }

    words.push(word)
    at += size
  }

  words.join(" ")
}

// This is only a guess if the read-back has `doubts`.
pub fn copied(groups: [Group], sent: [Text]) -> List<Text> {
  // Every typed group is accounted for, and nothing is made up.
  spec said = groups.map(group => group.text)
  claim says_copy(said, result, sent)

  // What's typed in the message's own words is taken as it stands.
  claim if said.all(word => sent.has(word)) { result == said }

  var written = List<Text>(), at = 0
  while at < groups.size {
    // What has been read so far says what has been written so far.
    invariant 0 <= at <= groups.size and says_copy(said[..at], written, sent)

    phrase = next_phrase(groups[at..], sent)
    prove said[..at + phrase.size][at..] == words_of(groups[at..])[..phrase.size]
    written.push(phrase.text)
    at += phrase.size
  }

  written
}

spec fn words_of(groups: [Group]) -> [Text] { groups.map(group => group.text) }

// One group of their copy, and how many typed groups it took to say it.
type Phrase { text: Text, size: Int }

fn next_phrase(said: [Group], sent: [Text]) -> Phrase {
  proved require not said.is_empty()
  claim 1 <= result.size <= said.size
    and says_group(words_of(said)[..result.size], result.text, sent)
  claim if words_of(said).all(word => sent.has(word)) {
    result.size == 1 and result.text == said[0].text
  }

  // A spelling shows which of some sound-alikes they wrote, so it takes the place of its word.
  if starts_with(said[1..], Lead.i_spell.words)
      and cued_group(said[1..], sent) is some(spelling)
      and sounds_the_same(said[0].text, spelling.text) {
    return Phrase { text: spelling.text, size: spelling.size + 1 }
  }

  cued_group(said, sent) else Phrase { text: said[0].text, size: 1 }
}

fn cued_group(said: [Group], sent: [Text]) -> Phrase? {
  claim if result is some(found) {
    2 <= found.size <= said.size and is_cued(words_of(said)[..found.size], found.text, sent)
  }

  Cued { lead, run } = try cue_in(said, sent)
  if run is some(named) {
    return Phrase { text: named.characters, size: lead.words.size + named.size }
  }

  // "Casualty figures 50" is how a copy is written, if the message has FIGURES.
  whole = try said.get(lead.words.size)
  if not can_follow(lead, whole) or are_in_message(said[..lead.words.size], sent) { return none }
  Phrase { text: whole.text, size: lead.words.size + 1 }
}

// A word's kind is only a guess from its capitals, which the cue "initials" overrules.
fn can_follow(lead: Lead, whole: Group) -> Bool {
  names_letter = phonetics.character_named(whole.text) is some('A'..='Z')
  whole.kind == lead.kind or (lead == :initials and whole.kind == :word and not names_letter)
}

// If the message itself has all these words, taking them for a cue could hide a mistake.
fn are_in_message(said: [Group], sent: [Text]) -> Bool {
  claim result == words_of(said).all(word => sent.has(word))

  said.all(group => sent.has(group.text))
}

fn lead_of(said: [Group]) -> Lead? {
  claim if result is some(lead) { cue_size(words_of(said)) == some(lead.words.size) }

  Lead.all.first_where(it => starts_with(said, it.words))
}

fn run_of_characters(said: [Group], lead: Lead) -> NamedRun {
  claim 0 <= result.size <= said.size and names(words_of(said)[..result.size], result.characters)

  // In "figure five, two, I spell tango whiskey oscar", the two is a word of its own.
  run = longest_run(said, lead)
  if run.size > 0 and starts_with_spelled_word(said[run.size - 1..]) {
    longest_run(said[..run.size - 1], lead)
  } else {
    run
  }
}

// Whether the first word is followed by its own exact spelling.
fn starts_with_spelled_word(said: [Group]) -> Bool {
  rest = after_i_spell(said[1..]) else return false
  letters = longest_run(rest, :i_spell)
  if letters.characters == said[0].text { return true }

  // The last of these is the next word, and not a letter, if it's then spelled itself.
  letters.size > 0
    and after_i_spell(rest[letters.size..]) is some(next)
    and longest_run(next, :i_spell).characters.starts_with(rest[letters.size - 1].text)
    and longest_run(rest[..letters.size - 1], :i_spell).characters == said[0].text
}

fn after_i_spell(said: [Group]) -> [Group]? {
  if starts_with(said, Lead.i_spell.words) { said[Lead.i_spell.words.size..] } else { none }
}

fn longest_run(said: [Group], lead: Lead) -> NamedRun {
  claim 0 <= result.size <= said.size and names(words_of(said)[..result.size], result.characters)

  var run = NamedRun { characters: "", size: 0 }
  while next_character(said[run.size..], lead) is some((c, size)) {
    run.characters.push_char(c)
    run.size += size
  }

  run
}

// A sign is only part of a group if more of the group follows, as in "two decimal five".
fn next_character(said: [Group], lead: Lead) -> (Char, Int)? {
  claim if result is some((c, size)) {
    1 <= size <= said.size and Int(c) < 128 and names_one(words_of(said)[..size], c)
  }

  (c, size) = try named_character(said)
  is_joining = if c == '\'' {
    lead.takes_letters
  } else {
    group.is_figure_sign(c) and lead.takes_digits
  }

  deciding = if is_joining { (try named_character(said[size..])).0 } else { c }
  if lead.takes(deciding) { (c, size) } else { none }
}

fn named_character(said: [Group]) -> (Char, Int)? {
  if starts_with(said, x_ray) { return ('X', 3) }
  (try phonetics.character_named((try said.first()).text), 1)
}

fn starts_with(said: [Group], phrase: [Text]) -> Bool {
  claim result == phrase.is_prefix_of(words_of(said))

  for i, word in phrase {
    if i >= said.size or said[i].text != word { return false }
  }

  true
}
