// A table of numbers that can't be changed, in which each column takes only the bits that it needs.

// A column holds each number's distance from `least`, at `shift` in the word at the byte `offset`.
data Column { least: Int = 0, mask: u64 = 0, offset: u16 = 0, shift: Shift = 0 }
type Shift = u8 where it < 64

pub type Packed<n> {
  pub readonly size: Size,
  row_bytes: u16,
  columns: [Column; n],
  bytes: List<u8>,
}

// Distances are taken modulo 2^64, so a column can hold any Ints.
pub fn pack<n>(rows: [[Int; n]]) -> Packed<n> {
  (least, greatest) = ranges(rows)
  var columns = [Column {}; n], offset = 0, used = 0
  for k in 0..n {
    width = (u64.wrap(greatest[k]) -% u64.wrap(least[k])).bit_width()
    if used + max(width, 1) > 64 { (offset, used) = (offset + used.ceil_div(8), 0) }
    mask: u64 = if width == 0 { 0 } else { ~u64(0) >> (64 - width) }
    columns[k] = Column { least: least[k], mask, offset: u16(offset), shift: u8(used) }
    used += width
  }

  // Each word spills over into the bytes that are written next, and the last into some spare ones.
  row_bytes = u16(offset + used.ceil_div(8))
  var bytes = List.filled(rows.size * row_bytes + 8, u8(0))
  for at, row in rows {
    var word: u64 = 0
    for k, column in columns {
      if column.shift == 0 { word = 0 }
      word |= (u64.wrap(row[k]) -% u64.wrap(column.least)) <<% column.shift
      bytes.store_le64(at * row_bytes + column.offset, word)
    }
  }

  Packed { size: rows.size, row_bytes, columns, bytes }
}

simd fn ranges<n>(rows: [[Int; n]]) -> ([Int; n], [Int; n]) {
  first = rows.first() else return ([0; n], [0; n])
  var least = first, greatest = first
  for row in rows {
    for k in 0..n {
      least[k] = min(least[k], row[k])
      greatest[k] = max(greatest[k], row[k])
    }
  }

  (least, greatest)
}

pub inline fn Packed.row(self, at: Size) -> [Int; n] {
  require at < @size

  var row = [0; n]
  for k in 0..n {
    column = @columns[k]
    word = @bytes.load_le64(at * @row_bytes + column.offset)
    row[k] = Int.wrap(((word >> column.shift) & column.mask) +% u64.wrap(column.least))
  }

  row
}

pub inline fn Packed.prefetch(self, at: Size) { @bytes.prefetch(at * @row_bytes) }
