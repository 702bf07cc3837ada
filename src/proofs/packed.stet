// Why a packed table gives back the numbers that were put in. It's argued a bit at a time.
part of packed

spec fn bit_at(bytes: [u8], at: Int) -> Bool {
  opaque
  0 <= at < 8 * bytes.size and has_bit(bytes[at / 8], at % 8)
}

spec fn is_mask(mask: u64, width: Int) -> Bool {
  0 <= width <= 64 and mask == if width == 0 { 0 } else { ~u64(0) >> (64 - width) }
}

spec fn first_bit(column: Column) -> Int { 8 * column.offset + column.shift }
spec fn end_bit(column: Column) -> Int { first_bit(column) + column.width }

spec fn fits_word(column: Column) -> Bool {
  is_mask(column.mask, column.width) and column.shift + column.width <= 64
}

// Each column either begins a word, or follows on from the one before it. None overlap.
spec fn are_in_words(columns: [Column]) -> Bool {
  (every k, column in columns {
    fits_word(column)
      and (column.shift == 0
        or (k > 0
          and column.offset == columns[k - 1].offset
          and first_bit(column) == end_bit(columns[k - 1])))
  })
    and every k in 0..columns.size {
      every j in 0..k { end_bit(columns[j]) <= first_bit(columns[k]) }
    }
}

spec fn are_laid_out(columns: [Column], row_bits: Int) -> Bool {
  are_in_words(columns) and every column in columns { end_bit(column) <= row_bits }
}

spec fn distance_to(column: Column, number: Int) -> u64 {
  u64.wrap(number) -% u64.wrap(column.least)
}

spec fn has_room(columns: [Column], row: [Int]) -> Bool {
  row.size == columns.size
    and every k, column in columns { distance_to(column, row[k]) <= column.mask }
}

// The row that begins at the byte `start` has this number in this column.
spec fn holds(bytes: [u8], start: Int, column: Column, number: Int) -> Bool {
  first = 8 * start + first_bit(column)
  distance_to(column, number) <= column.mask and every at in first..first + column.width {
    bit_at(bytes, at) == has_bit(distance_to(column, number), at - first)
  }
}

spec fn holds_row(bytes: [u8], start: Int, columns: [Column], row: [Int]) -> Bool {
  row.size == columns.size and every k, column in columns { holds(bytes, start, column, row[k]) }
}

// The word is in memory as far as the end of this column, and is 0 beyond it.
spec fn ends_with(word: u64, bytes: [u8], start: Int, column: Column) -> Bool {
  is_stored(word, bytes, start + column.offset, column.shift + column.width)
}

spec fn is_stored(word: u64, bytes: [u8], at: Int, bits: Int) -> Bool {
  every k in 0..64 { has_bit(word, k) == (k < bits and bit_at(bytes, 8 * at + k)) }
}

// `after` is `before` with a word stored at this byte.
spec fn is_store(before: [u8], after: [u8], at: Int, word: u64) -> Bool {
  0 <= at
    and at + 8 <= before.size
    and after.size == before.size
    and after.load_le64(at) == word
    and every i in 0..after.size { at <= i < at + 8 or after[i] == before[i] }
}

spec fn with_number<n>(row: [Int; n], k: Size, number: Int) -> [Int; n] {
  var changed = row
  if k < n { changed[k] = number }
  changed
}

proof fn word_has_bits(bytes: [u8], at: Int) {
  require 0 <= at, at + 8 <= bytes.size
  claim every k in 0..64 { has_bit(bytes.load_le64(at), k) == bit_at(bytes, 8 * at + k) }
}

proof fn store_sets_bits(before: [u8], after: [u8], at: Int, word: u64) {
  require is_store(before, after, at, word)
  claim every i: Int {
    8 * at <= i < 8 * at + 64 or bit_at(after, i) == bit_at(before, i)
  }

  claim every i in 8 * at..8 * at + 64 { bit_at(after, i) == has_bit(word, i - 8 * at) } by {
    word_has_bits(after, at)
  }
}

proof fn merged_bit(word: u64, mask: u64, width: Int, distance: u64, shift: Shift, k: Int) {
  require is_mask(mask, width), distance <= mask, shift + width <= 64, 0 <= k < 64
  claim has_bit(word | (distance <<% shift), k)
    == (has_bit(word, k) or (shift <= k < shift + width and has_bit(distance, k - shift)))
  claim has_bit(word & ~(mask <<% shift), k)
    == (has_bit(word, k) and not shift <= k < shift + width)
}

proof fn column_is_added(
  before: [u8],
  after: [u8],
  start: Int,
  column: Column,
  number: Int,
  so_far: u64,
  word: u64,
) {
  require fits_word(column), distance_to(column, number) <= column.mask
  require is_stored(so_far, before, start + column.offset, column.shift)
  require word == so_far | (distance_to(column, number) <<% column.shift)
  require is_store(before, after, start + column.offset, word)
  claim holds(after, start, column, number) and ends_with(word, after, start, column)
  claim every at in 0..8 * start + first_bit(column) { bit_at(after, at) == bit_at(before, at) }

  store_sets_bits(before, after, start + column.offset, word)
  prove every k in 0..64 {
    has_bit(word, k)
      == (has_bit(so_far, k)
        or (column.shift <= k < column.shift + column.width
          and has_bit(distance_to(column, number), k - column.shift)))
  } by {
    merged_bit(so_far, column.mask, column.width, distance_to(column, number), column.shift, k)
  }
}

proof fn column_is_replaced(before: [u8], after: [u8], start: Int, column: Column, number: Int) {
  spec at = start + column.offset

  require fits_word(column), distance_to(column, number) <= column.mask
  require 0 <= at and at + 8 <= before.size
  require is_store(
    before,
    after,
    at,
    (before.load_le64(at) & ~(column.mask <<% column.shift))
      | (distance_to(column, number) <<% column.shift),
  )

  claim holds(after, start, column, number)
  claim every i: Int {
    8 * start + first_bit(column) <= i < 8 * start + end_bit(column)
      or bit_at(after, i) == bit_at(before, i)
  }

  (was, now, distance) = (before.load_le64(at), after.load_le64(at), distance_to(column, number))
  store_sets_bits(before, after, at, now)
  word_has_bits(before, at)
  prove every k in 0..64 {
    has_bit(now, k)
      == if column.shift <= k < column.shift + column.width {
        has_bit(distance, k - column.shift)
      } else {
        has_bit(was, k)
      }
  } by {
    merged_bit(was, column.mask, column.width, distance, column.shift, k)
  }
}

proof fn masked_bit(word: u64, mask: u64, width: Int, distance: u64, shift: Shift, k: Int) {
  require is_mask(mask, width), distance <= mask, 0 <= k < 64
  claim has_bit((word >> shift) & mask, k) == (k < width and has_bit(word, shift + k))
  claim k < width or not has_bit(distance, k)
}

proof fn column_reads_back(bytes: [u8], start: Int, column: Column, number: Int) {
  spec at = start + column.offset

  require fits_word(column), holds(bytes, start, column, number), 0 <= at, at + 8 <= bytes.size

  claim (bytes.load_le64(at) >> column.shift) & column.mask == distance_to(column, number)

  (word, distance) = (bytes.load_le64(at), distance_to(column, number))
  word_has_bits(bytes, at)
  prove every k in 0..64 {
    has_bit((word >> column.shift) & column.mask, k) == has_bit(distance, k)
  } by {
    masked_bit(word, column.mask, column.width, distance, column.shift, k)
  }
}
