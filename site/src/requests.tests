import ./group { Group }

fn asked(typed: Str, count: Size) -> Text {
  pieces = gaps.split(typed)
  if pieces.size > count { panic("the count leaves no room") }
  for_gaps(pieces, count).map(run => "{run.first}-{run.last}").join(" ")
}

test "each gap could hide all the groups that are to spare" {
  expect asked("Send __ to Mill school and __ to Mill clinic", 11) == "2-3 7-8"
  expect asked("Send 15 cots to Mill school and __ to Mill clinic", 11) == "8-8"
  expect asked("__", 9999) == "1-9999"
}

test "runs that touch or overlap are one" {
  expect asked("Send __ cots __", 4) == "2-2 4-4"
  expect asked("Send __ cots __", 5) == "2-5"
  expect asked("Send __ cots __", 7) == "2-7"
}

// What's written by an operator who misses each group whose bit is set.
fn copy_missing(missed: u32, count: Size) -> List<Piece> {
  var pieces = List<Piece>()
  for at in 0..count {
    if not is_set(missed, at) {
      pieces.push(:group(Group("COTS")))
    } else if at == 0 or not is_set(missed, at - 1) {
      pieces.push(:gap)
    }
  }

  pieces
}

fn is_set(bits: u32, at: Int) -> Bool { (bits >> at) & 1 == 1 }

test "a request names just the groups that were missed in some way of getting that copy" {
  for count in 1..=10 {
    var ways = Map<List<Piece>, u32>()
    for missed in u32(0)..(u32(1) << count) {
      ways.get_or_insert(copy_missing(missed, count), 0) |= missed
    }

    for pieces, ever_missed in ways {
      if pieces.size > count { panic("the count leaves no room") }
      var named = List<Int>(), wanted = List<Int>()
      for run in for_gaps(pieces, count) {
        expect named.last() != run.first - 1
        for number in run.first..=run.last { named.push(number) }
      }

      for at in 0..count {
        if is_set(ever_missed, at) { wanted.push(at + 1) }
      }

      expect named == wanted
    }
  }
}
