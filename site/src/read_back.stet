// Works out what the other station wrote down. A read-back may be typed as it was written, "15
// cots", or as it was said, "figures one five cots".
import ./group { Group, Kind }
import ./grouping
import ./phonetics

// The cues that come before a run of letters or digits.
table Lead    | words: Str    | kind: Kind {
  figure      | "FIGURE"      | :figures
  figures     | "FIGURES"     | :figures
  initial     | "INITIAL"     | :initials
  initials    | "INITIALS"    | :initials
  mixed_group | "MIXED GROUP" | :mixed
  i_spell     | "I SPELL"     | :spelled
}

pub fn copied(typed: Str, sent: [Text]) -> List<Text> {
  groups = grouping.split(typed)
  var written = List<Text>(), at = 0
  while at < groups.size {
    if cued_group(groups[at..], sent) is some(found) {
      // A spelling shows what they really wrote, so it takes the place of the word before it.
      if found.lead == :i_spell { _ = written.pop() }
      written.push(found.text)
      at += found.size
    } else {
      written.push(groups[at].text)
      at += 1
    }
  }

  written
}

// `size` is how many typed groups it took to say it, including the cue.
type CuedGroup { lead: Lead, text: Text, size: Int }

fn cued_group(said: [Group], sent: [Text]) -> CuedGroup? {
  lead = try Lead.all.first_where(it => starts_with(said, it.words))
  cue = lead.words.words().list()

  // If the message itself has these words, dropping them could hide a mistake.
  if cue.all(word => sent.any(text => text == word)) { return none }

  var found = CuedGroup { lead, text: "", size: cue.size }
  while next_character(said[found.size..], lead.kind) is some((c, size)) {
    found.text.push_char(c)
    found.size += size
  }

  if not found.text.is_empty() { return found }
  whole = try said.get(cue.size)
  if whole.kind == lead.kind {
    CuedGroup { lead, text: whole.text, size: cue.size + 1 }
  } else {
    none
  }
}

// A sign is only part of a group if more of the group follows, as in "two decimal five".
fn next_character(said: [Group], kind: Kind) -> (Char, Int)? {
  (c, size) = try named_character(said)
  is_joining = if c == '\'' {
    kind != :figures
  } else {
    group.is_figure_sign(c) and fits('0', kind)
  }

  deciding = if is_joining { (try named_character(said[size..])).0 } else { c }
  if fits(deciding, kind) { (c, size) } else { none }
}

fn fits(c: Char, kind: Kind) -> Bool {
  match c {
    '0'..='9' => kind is :figures | :mixed
    'A'..='Z' => kind != :figures
    else => false
  }
}

fn named_character(said: [Group]) -> (Char, Int)? {
  if starts_with(said, "X DASH RAY") { return ('X', 3) }
  c = try phonetics.character_named((try said.first()).text)

  // In "figure five, two, I spell…", the two is a word of its own.
  if starts_with(said[1..], "I SPELL") { none } else { (c, 1) }
}

fn starts_with(said: [Group], phrase: Str) -> Bool {
  for i, word in phrase.words().list() {
    if i >= said.size or said[i].text != word { return false }
  }

  true
}
