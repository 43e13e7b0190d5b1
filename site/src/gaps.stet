// Splits a copy of another station's message, in which underscores mark what was missed.
import unicode
import ./characters
import ./group { Group }
import ./grouping

// A gap hides one group or more.
pub type Piece = group(Group) | gap

pub const gap_mark = "__"

pub fn has_gap(pieces: [Piece]) -> Bool { pieces.any(piece => piece is :gap) }

// What's counted, which leaves out the gaps.
pub fn groups_in(pieces: [Piece]) -> List<Group> {
  pieces.filter_map(piece => if piece is :group(group) { group } else { none })
}

pub fn as_pieces(groups: [Group]) -> List<Piece> { groups.map(group => Piece.group(group)) }

pub fn split(typed: Str) -> List<Piece> {
  // There's a gap just if two underscores are in a row. Without one, it's split as any message is.
  spec seen = characters.simplify(typed).char_list()
  claim has_gap(result) == any at in 1..seen.size { seen[at - 1] == '_' and seen[at] == '_' }
  claim if not has_gap(result) { result == as_pieces(grouping.split(typed)) }

  // Gaps with no group between them are one.
  claim every i in 1..result.size { result[i - 1] is not :gap or result[i] is not :gap }

  chars = characters.simplify(typed).char_list()
  has_lower_case = chars.any(unicode.is_lower)
  var pieces = List<Piece>(), start = 0
  for at in 1..chars.size {
    invariant 0 <= start <= at and start <= chars.size
    invariant if start == 0 { pieces.is_empty() } else { pieces.last() == some(:gap) }
    invariant (start > 0) == any i in 1..at { chars[i - 1] == '_' and chars[i] == '_' }

    if chars[at - 1] != '_' or chars[at] != '_' { continue }
    if start < at {
      pieces += as_pieces(grouping.split_simplified(chars[start..at - 1], has_lower_case))
    }

    if pieces.last() is not some(:gap) { pieces.push(:gap) }
    start = at + 1
  }

  pieces + as_pieces(grouping.split_simplified(chars[start..], has_lower_case))
}
