// Works out which groups to ask for again, by their numbers in the other station's message.
import ./gaps { Piece }

// The groups from `first` to `last`, counting from 1.
pub data Run { first: Int, last: Int }

pub spec fn names(runs: [Run], number: Int) -> Bool {
  runs.any(run => run.first <= number <= run.last)
}

// A gap is at its earliest if each gap before it hides one group. It reaches furthest if each gap
// after it does.
spec fn could_hide(pieces: [Piece], count: Int, at: Int, number: Int) -> Bool {
  pieces[at] is :gap and number > at and count - number >= pieces.size - at - 1
}

pub fn for_gaps(pieces: [Piece], count: Size) -> List<Run> {
  proved require pieces.size <= count

  // It names every group that a gap could hide, and no other.
  claim every number: Int {
    names(result, number) == any at in 0..pieces.size { could_hide(pieces, count, at, number) }
  }

  // The runs are in order, and each is as long as it can be.
  claim every run in result { 1 <= run.first <= run.last <= count }
  claim every i in 1..result.size { result[i - 1].last + 1 < result[i].first }

  spare = count - pieces.size
  var runs = List<Run>()
  for at, piece in pieces {
    invariant every run in runs { 1 <= run.first <= run.last <= at + spare and run.first <= at }

    // The runs so far name just what the gaps so far could hide.
    invariant every number: Int {
      names(runs, number) == any earlier in 0..at { could_hide(pieces, count, earlier, number) }
    }

    if piece is not :gap { continue }
    run = Run { first: at + 1, last: at + 1 + spare }
    if runs.last() is some(previous) and run.first <= previous.last + 1 {
      runs[runs.size - 1].last = run.last
    } else {
      runs.push(run)
    }
  }

  runs
}

// Whatever the gaps really hid, it's asked for. `sizes` has how many of their groups each piece
// stands for.
pub proof fn names_all_that_was_missed(pieces: [Piece], count: Size, sizes: [Int]) {
  require sizes.size == pieces.size and sizes.sum() == count
  require every at, piece in pieces {
    if piece is :gap { sizes[at] >= 1 } else { sizes[at] == 1 }
  }

  claim pieces.size <= count
  claim every at, piece in pieces {
    if piece is :gap {
      every number in sizes[..at].sum() + 1..=sizes[..at + 1].sum() {
        names(for_gaps(pieces, count), number)
      }
    }
  }
}
