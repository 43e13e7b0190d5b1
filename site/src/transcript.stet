// What a typed read-back may be taken to say. None of this runs. It's what a confirmation is judged
// by, so it calls none of the code in read_back.stet.
import ./hazards { sounds_the_same }
import ./phonetics { is_name_of }

// Whether what was typed can be cut into one phrase for each group of the copy, in order, with
// nothing left over. `sent` is the message, whose own words may be meant as they stand.
pub spec fn says_copy(said: [Text], copied: [Text], sent: [Text]) -> Bool {
  if copied.is_empty() { return said.is_empty() }
  any start in 0..said.size {
    says_group(said[start..], copied[copied.size - 1], sent)
      and says_copy(said[..start], copied[..copied.size - 1], sent)
  }
}

// A phrase is the group itself, or the group after a cue. A spelling may follow the word it spells,
// which may have been typed as a sound-alike. No other word can go missing.
pub spec fn says_group(said: [Text], group: Text, sent: [Text]) -> Bool {
  said == [group]
    or is_cued(said, group, sent)
    or (said is [word, "I", "SPELL", ..]
      and sounds_the_same(word, group)
      and is_cued(said[1..], group, sent))
}

// "Figures 15" needs a cue that isn't in the message, and "figures one five" any word that isn't.
pub spec fn is_cued(said: [Text], group: Text, sent: [Text]) -> Bool {
  size = cue_size(said) else return false
  said.size > size
    and ((said[size..] == [group] and not said[..size].all(word => sent.has(word)))
      or (names(said[size..], group) and not said.all(word => sent.has(word))))
}

pub spec fn cue_size(said: [Text]) -> Int? {
  match said {
    ["FIGURE" | "FIGURES" | "INITIAL" | "INITIALS", ..] => 1
    ["MIXED", "GROUP", ..] | ["I", "SPELL", ..] => 2
    else => none
  }
}

// Whether these words name each character of the text, and nothing else.
pub spec fn names(said: [Text], text: [u8]) -> Bool {
  if text.is_empty() { return said.is_empty() }
  any start in 0..said.size {
    names_one(said[start..], Char(text[text.size - 1]))
      and names(said[..start], text[..text.size - 1])
  }
}

pub spec fn names_one(said: [Text], c: Char) -> Bool {
  match said {
    [word] => is_name_of(word, c)
    ["X", "DASH", "RAY"] => c == 'X'
    else => false
  }
}
