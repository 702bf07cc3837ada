// A table of numbers in which each column takes only the bits that it needs.

// A column holds each number's distance from `least`, at `shift` in the word at the byte `offset`.
data Column { least: Int = 0, mask: u64 = 0, offset: u16 = 0, shift: Shift = 0 }
type Shift = u8 where it < 64

pub type Packed<n> {
  pub readonly size: Size,
  row_bytes: u16,
  columns: [Column; n],
  bytes: List<u8>,
}

// Distances are taken modulo 2^64, so a column can hold any Ints. It also has room for its numbers
// in the `spare` rows, which aren't kept.
pub fn pack<n>(rows: [[Int; n]], spare: [[Int; n]] = []) -> Packed<n> {
  var least = rows.first() else [0; n]
  var greatest = copy least
  widen(edit least, edit greatest, rows)
  widen(edit least, edit greatest, spare)
  var columns = [Column {}; n], offset = 0, used = 0
  for k in 0..n {
    width = (u64.wrap(greatest[k]) -% u64.wrap(least[k])).bit_width()
    if used + max(width, 1) > 64 { (offset, used) = (offset + used.ceil_div(8), 0) }
    mask: u64 = if width == 0 { 0 } else { ~u64(0) >> (64 - width) }
    columns[k] = Column { least: least[k], mask, offset: u16(offset), shift: u8(used) }
    used += width
  }

  // Each word spills over into the bytes that are written next, and the last into some spare ones.
  row_bytes = u16(offset + used.ceil_div(8))
  var bytes = List.filled(rows.size * row_bytes + 8, u8(0))
  for at, row in rows {
    var word: u64 = 0
    for k, column in columns {
      if column.shift == 0 { word = 0 }
      word |= (u64.wrap(row[k]) -% u64.wrap(column.least)) <<% column.shift
      bytes.store_le64(at * row_bytes + column.offset, word)
    }
  }

  Packed { size: rows.size, row_bytes, columns, bytes }
}

simd fn widen<n>(edit least: [Int; n], edit greatest: [Int; n], rows: [[Int; n]]) {
  var low = copy least, high = copy greatest
  for row in rows {
    for k in 0..n {
      low[k] = min(low[k], row[k])
      high[k] = max(high[k], row[k])
    }
  }

  (least, greatest) = (low, high)
}

pub inline fn Packed.get(self, at: Size, k: Size) -> Int {
  require at < @size

  column = @columns[k]
  word = @bytes.load_le64(at * @row_bytes + column.offset)
  Int.wrap(((word >> column.shift) & column.mask) +% u64.wrap(column.least))
}

pub inline fn Packed.set(edit self, at: Size, k: Size, number: Int) {
  require at < @size

  Column { least, mask, offset, shift } = @columns[k]
  distance = u64.wrap(number) -% u64.wrap(least)
  if distance > mask { panic("the column has no room for this number") }
  start = at * @row_bytes + offset
  @bytes.store_le64(start, (@bytes.load_le64(start) & ~(mask <<% shift)) | (distance <<% shift))
}

pub inline fn Packed.row(self, at: Size) -> [Int; n] {
  var row = [0; n]
  for k in 0..n { row[k] = @get(at, k) }
  row
}

// The last word may reach into the next cache line.
pub inline fn Packed.prefetch(self, at: Size) {
  @bytes.prefetch(at * @row_bytes)
  @bytes.prefetch(at * @row_bytes + @columns[n - 1].offset + 7)
}
