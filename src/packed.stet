// A table of numbers in which each column takes only the bits that it needs.
part proofs/packed

// A column holds each number's distance from `least`, at `shift` in the word at the byte `offset`.
data Column {
  least: Int = 0,
  mask: u64 = 0,
  offset: u16 = 0,
  shift: Shift = 0,
  width: ProofOnly<Int> = proof_only(0),
}

type Shift = u8 where it < 64

// `rows` has the numbers that were put in.
pub type Packed<n> {
  pub readonly size: Size,
  pub readonly rows: ProofOnly<List<[Int; n]>>,
  row_bytes: u16,
  columns: [Column; n],
  bytes: List<u8>,
}
  claim @rows.size == @size
  claim are_laid_out(@columns, 8 * @row_bytes)
  claim every at, row in @rows { holds_row(@bytes, at * @row_bytes, @columns, row) }

// Distances are taken modulo 2^64, so a column can hold any Ints. It also has room for its numbers
// in the `spare` rows, which aren't kept.
pub fn pack<n>(rows: [[Int; n]], spare: [[Int; n]] = []) -> Packed<n> {
  claim result.rows == rows

  var least = rows.first() else [0; n]
  var greatest = copy least
  widen(edit least, edit greatest, rows)
  widen(edit least, edit greatest, spare)
  (columns, row_bytes) = lay_out(least, greatest)

  // Each word spills over into the bytes that are written next, and the last into some spare ones.
  var bytes = List.filled(rows.size * row_bytes + 8, u8(0))
  for at, row in rows {
    // So the rows that are done stay as they are.
    invariant every done in 0..at { holds_row(bytes, done * row_bytes, columns, rows[done]) }

    store_row(edit bytes, at * row_bytes, columns, row)
  }

  Packed { size: rows.size, rows: proof_only(rows), row_bytes, columns, bytes }
}

// Returns columns that have room for these ranges, and the size of a row.
inline fn lay_out<n>(least: [Int; n], greatest: [Int; n]) -> ([Column; n], u16) {
  claim are_laid_out(result.0, 8 * result.1)
  claim every k, column in result.0 {
    column.least == least[k] and distance_to(column, greatest[k]) <= column.mask
  }

  var columns = [Column {}; n], offset = 0, used = 0
  for k in 0..n {
    invariant are_laid_out(columns[..k], 8 * offset + used)
    invariant if k == 0 {
      used == 0
    } else {
      offset == columns[k - 1].offset and used == columns[k - 1].shift + columns[k - 1].width
    }

    (mask, width) = mask_for(u64.wrap(greatest[k]) -% u64.wrap(least[k]))
    if used + max(width, 1) > 64 { (offset, used) = (offset + used.ceil_div(8), 0) }
    columns[k] = Column {
      least: least[k],
      mask,
      offset: u16(offset),
      shift: u8(used),
      width: proof_only(width),
    }

    used += width
  }

  (columns, u16(offset + used.ceil_div(8)))
}

// Returns the narrowest mask that covers a distance, and its width.
inline fn mask_for(distance: u64) -> (u64, Int) {
  claim distance <= result.0 and is_mask(result.0, result.1)

  width = distance.bit_width()
  (if width == 0 { 0 } else { ~u64(0) >> (64 - width) }, width)
}

inline fn store_row<n>(edit bytes: [u8], start: Int, columns: [Column; n], row: [Int; n]) {
  proved require start >= 0 and are_in_words(columns) and has_room(columns, row)
  claim holds_row(bytes, start, columns, row)
  claim every at in 0..8 * start { bit_at(bytes, at) == bit_at(old bytes, at) }

  var word: u64 = 0
  for k, column in columns {
    invariant every j in 0..k { holds(bytes, start, columns[j], row[j]) }
    invariant k == 0 or ends_with(word, bytes, start, columns[k - 1])

    if column.shift == 0 { word = 0 }
    spec (before, so_far) = (bytes, word)
    word |= (u64.wrap(row[k]) -% u64.wrap(column.least)) <<% column.shift
    bytes.store_le64(start + column.offset, word)
    proof column_is_added(before, bytes, start, column, row[k], so_far, word)
  }
}

simd fn widen<n>(edit least: [Int; n], edit greatest: [Int; n], rows: [[Int; n]]) {
  claim every k in 0..n {
    least[k] <= (old least)[k] and (old greatest)[k] <= greatest[k]
  }

  claim every row in rows {
    every k in 0..n { least[k] <= row[k] <= greatest[k] }
  }

  var low = copy least, high = copy greatest
  for row in rows {
    for k in 0..n {
      low[k] = min(low[k], row[k])
      high[k] = max(high[k], row[k])
    }
  }

  (least, greatest) = (low, high)
}

pub inline fn Packed.get(self, at: Size, k: Size) -> Int {
  require at < @size
  claim k < n and result == @rows[at][k]

  column = @columns[k]
  word = @bytes.load_le64(at * @row_bytes + column.offset)
  proof column_reads_back(@bytes, at * @row_bytes, column, @rows[at][k])
  Int.wrap(((word >> column.shift) & column.mask) +% u64.wrap(column.least))
}

pub inline fn Packed.set(edit self, at: Size, k: Size, number: Int) {
  require at < @size
  claim @size == old @size
  claim every i in 0..@size {
    every j in 0..n {
      @rows[i][j] == if i == at and j == k { number } else { (old @rows)[i][j] }
    }
  }

  Column { least, mask, offset, shift, .. } = @columns[k]
  distance = u64.wrap(number) -% u64.wrap(least)
  if distance > mask { panic("the column has no room for this number") }
  start = at * @row_bytes + offset
  @bytes.store_le64(start, (@bytes.load_le64(start) & ~(mask <<% shift)) | (distance <<% shift))
  @rows = proof_only(@rows.with_item_at(at, with_number(@rows[at], k, number)))
  proof column_is_replaced(old @bytes, @bytes, at * @row_bytes, @columns[k], number)
  prove every i, row in @rows { holds_row(@bytes, i * @row_bytes, @columns, row) } by {
    prove i >= at or i * @row_bytes + @row_bytes <= at * @row_bytes
    prove i <= at or at * @row_bytes + @row_bytes <= i * @row_bytes
    prove every j in 0..n { holds(@bytes, i * @row_bytes, @columns[j], row[j]) } by {
      prove holds(old @bytes, i * @row_bytes, @columns[j], (old @rows)[i][j])
    }
  }
}

pub inline fn Packed.row(self, at: Size) -> [Int; n] {
  claim n == 0 or (at < @size and result == @rows[at])

  var row = [0; n]
  for k in 0..n { row[k] = @get(at, k) }
  row
}

// The last word may reach into the next cache line.
pub inline fn Packed.prefetch(self, at: Size) {
  @bytes.prefetch(at * @row_bytes)
  @bytes.prefetch(at * @row_bytes + @columns[n - 1].offset + 7)
}
