import sim

test "any rows come back" (rows: List<[Int; 3]>) {
  packed = pack(rows)
  expect List.filled_by(packed.size, at => packed.row(at)) == rows
}

test "columns of any width come back, wherever they fall in a word" (count: u8) {
  widths = List.filled_by(6, _ => sim.one_of([0, 0, 1, 7, 8, 9, 24, 31, 32, 33, 56, 62]))
  rows = List.filled_by(count % 8, _ => {
    var row = [0; 6]
    for k, width in widths {
      row[k] = sim.one_of([0, (1 << width) - 1, Sim.below(1 << width)]) - k
    }

    row
  })

  packed = pack(rows)
  expect List.filled_by(packed.size, at => packed.row(at)) == rows
}

test "a number can be set to any that there's room for" (rows: List<[Int; 3]>, number: Int) {
  if rows.is_empty() { return }
  var packed = pack(rows, spare: [[number; 3]]), expected = copy rows
  (at, k) = (Sim.below(rows.size), Sim.below(3))
  packed.set(at, k, number)
  expected[at][k] = number
  expect List.filled_by(packed.size, each => packed.row(each)) == expected
}

test "a row takes only the bytes that its columns need" {
  expect pack([[1000, 7, -3], [1063, 7, 0]]).row_bytes == 1
  expect pack([[5, 5]]).row_bytes == 0
}
