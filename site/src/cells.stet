// What each box in the grid of groups says.
import ./gaps { Piece }

// `which` is for a group that's repeated. It counts from the start of the copy, as a correction
// does.
pub data Cell { piece: Piece, number: Int?, which: Int? }

pub fn for_pieces(pieces: [Piece], shows_which: Bool) -> List<Cell> {
  // A box has its number just if no gap comes before it, since only then is that known.
  claim result.size == pieces.size
  claim every i, cell in result {
    cell.piece == pieces[i]
      and cell.number == if gaps.has_gap(pieces[..i + 1]) { none } else { some(i + 1) }
  }

  first_gap = pieces.find_where(piece => piece is :gap) else pieces.size
  which = if shows_which { occurrences(pieces) } else { Map<Int, Int>() }
  List.filled_by(pieces.size, i => Cell {
    piece: pieces[i],
    number: if i < first_gap { i + 1 } else { none },
    which: which.get(i),
  })
}

// Which one each repeated group is, by its position.
fn occurrences(pieces: [Piece]) -> Map<Int, Int> {
  var positions = Map<Text, List<Int>>()
  for at, piece in pieces {
    if piece is :group(group) { positions.get_or_insert(group.text, []).push(at) }
  }

  var which = Map<Int, Int>()
  for _, found in positions {
    if found.size == 1 { continue }
    for earlier, at in found { which[at] = earlier + 1 }
  }

  which
}

pub fn ordinal(n: Int) -> Text {
  ending = match (n % 100, n % 10) {
    (11..=13, _) => "th"
    (_, 1) => "st"
    (_, 2) => "nd"
    (_, 3) => "rd"
    else => "th"
  }

  "{n}{ending}"
}

expect [1, 2, 3, 4, 11, 12, 13, 21, 102, 113].map(ordinal).join(" ")
  == "1st 2nd 3rd 4th 11th 12th 13th 21st 102nd 113th"
