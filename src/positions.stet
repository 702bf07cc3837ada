// Picks out items without a branch, for tests whose answers can't be predicted.

// Returns the positions that are true, in rising order.
pub fn positions_of(flags: [Bool]) -> List<Size> {
  claim every at in result { at < flags.size and flags[at] }
  claim every at, flag in flags {
    if flag { result.has(at) }
  }

  claim every j in 0..result.size {
    every i in 0..j { result[i] < result[j] }
  }

  var positions = List<Size>.filled(flags.size, 0), found: Size = 0
  for at, flag in flags {
    invariant found <= at and positions.size == flags.size

    positions[found] = at
    found += Int(flag)
  }

  positions.truncate(found)
  positions
}

expect positions_of([false, true, true, false, true]) == [1, 2, 4]
expect positions_of([]).is_empty()
