// Says where something is in the other station's copy, by a word that's next to it.
import ./group { Group }
import ./hazards

// `which` counts from 1 at the start of the text. It's none for a word that appears only once.
pub data Landmark { group: Group, which: Int? }

pub type Place = after(Landmark) | before(Landmark) | whole_text

pub fn Place.landmark(self) -> Landmark? {
  match self {
    :after(landmark) | :before(landmark) => landmark
    :whole_text => none
  }
}

// Whether a listener takes a landmark to mean this position in their copy. A repeated word that
// doesn't say which one means nothing to them.
spec fn means(word: Text, which: Int?, copied: [Text], at: Int) -> Bool {
  0 <= at < copied.size and copied[at] == word and match which {
    none => copied.count_of(word) == 1
    some(number) => copied[..at].count_of(word) == number - 1
  }
}

pub spec fn position_of(word: Text, which: Int?, copied: [Text]) -> Int? {
  range_list(0, copied.size).find_where(at => means(word, which, copied, at))
}

// Where a listener finds the first of `size` groups, when they're told this place.
pub spec fn start_of(place: Place, size: Int, copied: [Text]) -> Int? {
  match place {
    :after(landmark) => (try position_of(landmark.group.text, landmark.which, copied)) + 1
    :before(landmark) => (try position_of(landmark.group.text, landmark.which, copied)) - size
    :whole_text => if size == copied.size { 0 } else { none }
  }
}

// The three versions of a text that someone may have in mind while a correction is being read.
pub data Versions { sent: [Text], heard: [Text], copied: [Text] }

// Describes `from..to` in the copy, given the groups that are on either side of it.
pub fn describe(versions: Versions, from: Int, to: Int, previous: Group?, next: Group?) -> Place {
  proved require 0 <= from <= to <= versions.copied.size
  proved require previous?.text == versions.copied.get(from - 1)
  proved require next?.text == versions.copied.get(to)
  claim start_of(result, to - from, versions.copied) == some(from)
  claim says_which(result, versions.sent) and says_which(result, versions.heard)

  var best = Place.whole_text
  if previous is some(group) { best = :after(landmark_at(versions, from - 1, group)) }
  if next is some(group) {
    other = Place.before(landmark_at(versions, to, group))
    if effort(other) < effort(best) { best = other }
  }

  best
}

// A place only leaves out "which one" if its word is in this text exactly once.
pub spec fn says_which(place: Place, text: [Text]) -> Bool {
  match place {
    :after(landmark) | :before(landmark) =>
      landmark.which is not none or text.count_of(landmark.group.text) == 1
    :whole_text => true
  }
}

fn landmark_at(versions: Versions, at: Int, group: Group) -> Landmark {
  proved require 0 <= at < versions.copied.size and versions.copied[at] == group.text
  claim position_of(result.group.text, result.which, versions.copied) == some(at)

  word = group.text
  is_only_one = times(word, versions.sent) == 1
    and times(word, versions.heard) == 1
    and times(word, versions.copied) == 1
  which: Int? = if is_only_one { none } else { times(word, versions.copied[..at]) + 1 }
  proof is_found(word, which, versions.copied, at)
  Landmark { group, which }
}

fn times(word: Str, text: [Text]) -> Int { text.count(other => other == word) }

// The best landmark needs neither counting nor spelling.
fn effort(place: Place) -> Int {
  landmark = place.landmark() else return 4
  2 * Int(landmark.which is not none) + Int(hazards.find(landmark.group) is not none)
}

// A landmark means at most one position, so a listener can't stop at an earlier one.
proof fn is_found(word: Text, which: Int?, copied: [Text], at: Int) {
  require means(word, which, copied, at)
  claim position_of(word, which, copied) == some(at)

  prove every earlier in 0..at { not means(word, which, copied, earlier) } by {
    counts_one_more(copied, word, earlier, at)
    counts_one_more(copied, word, at, copied.size)
  }
}

proof fn counts_one_more(text: [Text], word: Text, at: Int, end: Int) {
  require 0 <= at < end <= text.size
  claim if text[at] == word { text[..end].count_of(word) > text[..at].count_of(word) }
}
