// Compares a read-back with the message, and works out what the other station has to change.
import diff
import ./group { Group, texts }
import ./places { Place, Versions, says_which, start_of }

// What to do about one difference. `at` is its position in the message. Either list may be empty.
pub data Fix { at: Int, heard: List<Text>, sent: List<Group>, place: Place }

// What a listener's copy says once they've made a fix, or none if they can't tell where it goes.
// They're only told the place, how many groups to strike, and what to write.
pub spec fn after_fix(copied: [Text], fix: Fix) -> [Text]? {
  from = try start_of(fix.place, fix.heard.size, copied)
  to = from + fix.heard.size
  if from < 0 or to > copied.size { return none }
  copied[..from] + fix.sent.map(group => group.text) + copied[to..]
}

// A listener makes each fix before they hear the next.
pub spec fn after_fixes(copied: [Text], fixes: [Fix]) -> [Text]? {
  if fixes.is_empty() { return copied }
  after_fix(try after_fixes(copied, fixes[..fixes.size - 1]), fixes[fixes.size - 1])
}

pub fn compare(groups: [Group], heard: [Text]) -> List<Fix> {
  // Following the fixes turns what was heard into exactly the message.
  claim after_fixes(heard, result) == some(texts(groups)[..])
  claim result.is_empty() == (heard == texts(groups))
  claim every fix in result {
    says_which(fix.place, texts(groups)) and says_which(fix.place, heard)
  }

  // The page can say how many groups they have, and mark each fix at its place in the message.
  claim heard_count(groups, result) == heard.size
  claim are_in_order(result, groups.size)

  if heard == texts(groups) { return [] }
  if follow(differences(texts(groups), heard), groups, heard) is some(fixes) { return fixes }
  var copied: List<Text> = heard
  [make_fix(edit copied, Difference { at: 0, sent: groups.size, heard: heard.size }, groups, heard)]
}

spec fn are_in_order(fixes: [Fix], size: Int) -> Bool {
  (every fix in fixes { 0 <= fix.at and fix.at + fix.sent.size <= size })
    and every i in 1..fixes.size { fixes[i - 1].at + fixes[i - 1].sent.size <= fixes[i].at }
}

// The library's comparison isn't proved, so this is none unless its differences really do lead
// from what was heard to the message.
fn follow(proposed: [Difference], groups: [Group], heard: [Text]) -> List<Fix>? {
  claim if result is some(found) {
    after_fixes(heard, found) == some(texts(groups)[..])
      and found.sum(surplus) == heard.size - groups.size
      and are_in_order(found, groups.size)
      and every fix in found {
        says_which(fix.place, texts(groups)) and says_which(fix.place, heard)
      }
  }

  sent = texts(groups)
  var fixes = List<Fix>(), copied: List<Text> = heard, done = 0
  for difference in proposed {
    invariant after_fixes(heard, fixes) == some(copied[..])
    invariant fixes.sum(surplus) == heard.size - copied.size
    invariant are_in_order(fixes, done) and done <= groups.size

    if difference.at < done or not difference.fits(sent, copied) { return none }
    fixes.push(make_fix(edit copied, difference, groups, heard))
    done = difference.at + difference.sent
  }

  if copied == sent { fixes } else { none }
}

// Where a difference starts in the message, and how many groups each side has there.
type Difference { at: Int, sent: Int = 0, heard: Int = 0 }

// Whether the difference is inside both texts, and has the same neighbors in each.
fn Difference.fits(self, sent: [Text], copied: [Text]) -> Bool {
  @at >= 0
    and 0 <= @sent <= sent.size - @at
    and 0 <= @heard <= copied.size - @at
    and sent.get(@at - 1) == copied.get(@at - 1)
    and sent.get(@at + @sent) == copied.get(@at + @heard)
}

// Words a fix, and makes it in `copied` as the listener will.
fn make_fix(
  edit copied: List<Text>,
  difference: Difference,
  groups: [Group],
  heard: [Text],
) -> Fix {
  proved require difference.fits(texts(groups), copied)
  claim after_fix(old copied, result) == some(copied[..])
  claim says_which(result.place, texts(groups)) and says_which(result.place, heard)
  claim result.at == difference.at and result.sent.size == difference.sent
  claim surplus(result) == (old copied).size - copied.size

  at = difference.at
  (sent_end, heard_end) = (at + difference.sent, at + difference.heard)
  sent = texts(groups)
  place = places.describe(
    Versions { sent, heard, copied },
    at,
    heard_end,
    groups.get(at - 1),
    groups.get(sent_end),
  )
  fix = Fix { at, heard: copied[at..heard_end], sent: groups[at..sent_end], place }
  copied = copied[..at] + texts(fix.sent) + copied[heard_end..]
  fix
}

fn differences(sent: [Text], heard: [Text]) -> List<Difference> {
  var found: List<Difference> = [Difference { at: 0 }]
  for change in diff.items(heard, sent) {
    last = found.size - 1
    match change {
      :same(_, at) => found.push(Difference { at: at + 1 })
      :removed(_) => found[last].heard += 1
      :added(_) => found[last].sent += 1
    }
  }

  found.filter(difference => difference.sent + difference.heard > 0)
}

pub type Markup = same(Text) | wrong(Text) | wanted(Text)

// The read-back as a proofreader would mark it, with each mistake followed by what it should be.
pub fn marked_up(groups: [Group], fixes: [Fix]) -> List<Markup> {
  var markup = List<Markup>(), done = 0
  for fix in fixes {
    markup += groups[done..fix.at].map(group => Markup.same(group.text))
    if not fix.heard.is_empty() { markup.push(:wrong(fix.heard.join(" "))) }
    if not fix.sent.is_empty() { markup.push(:wanted(texts(fix.sent).join(" "))) }
    done = fix.at + fix.sent.size
  }

  markup + groups[done..].map(group => Markup.same(group.text))
}

// How many groups the other station has.
pub fn heard_count(groups: [Group], fixes: [Fix]) -> Int { groups.size + fixes.sum(surplus) }

fn surplus(fix: Fix) -> Int { fix.heard.size - fix.sent.size }
