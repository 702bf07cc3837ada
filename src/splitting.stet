// Finds the cells of a piece of CSV with vector comparisons, if it's regular: each row is one line
// and has all of its cells, and quotes are only used around a whole cell.
import masks

// Cell i lies between bounds[i] and bounds[i + 1], less the separator that ends it.
pub type Cells {
  pub readonly text: [u8],
  pub readonly rows: Size,
  // Whether it has only printable ASCII, apart from its line endings.
  pub readonly is_printable: Bool,
  has_quotes_or_crs: Bool,
  bounds: List<u32>,
}

// `line_breaks` is the number of LFs in the text. Returns none if it isn't regular.
pub fn cells_of(text: [u8], line_breaks: Size, columns: Size) -> Cells? {
  require columns > 0

  is_unended = not text.is_empty() and not text.ends_with("\n")
  rows = line_breaks + Int(is_unended)
  if u32.of(text.size + block) is none or rows > (text.size + 1) / columns { return none }

  count = rows * columns
  var bounds = List.filled(1 + count + block + unrolled, u32(0))
  found = try find_separators(text, edit bounds)
  if found.separators + Int(is_unended) != count { return none }
  if is_unended { bounds[count] = u32(text.size + 1) }
  for row in 1..=line_breaks {
    if text.get(bounds[row * columns] - 1) != '\n' { return none }
  }

  has_quotes_or_crs = found.quotes + found.crs > 0
  cells = Cells { text, rows, is_printable: found.is_printable, has_quotes_or_crs, bounds }
  if has_quotes_or_crs {
    // Every quote and CR has to be one that `range` leaves out.
    var left_out = 0
    for at in 0..count {
      (from, to) = cells.range(at)
      left_out += Int(cells.bounds[at + 1]) - cells.bounds[at] - 1 - (to - from)
    }

    if left_out != found.quotes + found.crs { return none }
  }

  cells
}

// Returns where a cell is in the text, without its quotes or the CR of a CR LF.
pub inline fn Cells.range(self, at: Size) -> (Size, Size) {
  var from: Size = @bounds[at], to: Size = Int(@bounds[at + 1]) - 1
  if @has_quotes_or_crs {
    if from < to < @text.size and @text[to] == '\n' and @text[to - 1] == '\r' { to -= 1 }
    if to - from >= 2 and @text[from] == '"' and @text[to - 1] == '"' {
      (from, to) = (from + 1, to - 1)
    }
  }

  (from, to)
}

const block = 64

// This many bounds are stored for each block, whether or not it has them, which saves a branch.
const unrolled = 12

data Found { separators: Size = 0, quotes: Size = 0, crs: Size = 0, is_printable: Bool = true }

// Stores the offset just after each comma or LF that isn't in quotes, from bounds[1] on. Returns
// none if there isn't room for them.
simd fn find_separators(text: [u8], edit bounds: [u32]) -> Found? {
  var found = Found {}, at: Size = 0
  while at + block <= text.size {
    if not add_block(text[at..at + block], u32(at), edit bounds, edit found) { return none }
    at += block
  }

  var last = [u8('x'); block]
  last[..text.size - at].copy_from(text[at..])
  if add_block(last, u32(at), edit bounds, edit found) { found } else { none }
}

inline fn add_block(bytes: [u8], start: u32, edit bounds: [u32], edit found: Found) -> Bool {
  require bytes.size == block

  line_breaks = masks.bitmask_x64(k => bytes[k] == '\n')
  var separators = line_breaks | masks.bitmask_x64(k => bytes[k] == ',')
  quotes = masks.bitmask_x64(k => bytes[k] == '"')
  unprintable = masks.bitmask_x64(k => bytes[k] -% ' ' > '~' - ' ') & ~line_breaks
  if (quotes | unprintable | u64(found.quotes % 2)) != 0 {
    crs = masks.bitmask_x64(k => bytes[k] == '\r')
    separators &= if found.quotes % 2 == 1 {
      after_odd_bits(quotes)
    } else {
      ~after_odd_bits(quotes)
    }

    found.quotes += quotes.count_ones()
    found.crs += crs.count_ones()
    if unprintable != crs { found.is_printable = false }
  }

  first = 1 + found.separators
  if first + block + unrolled > bounds.size { return false }
  edit room = bounds[first..first + block + unrolled]
  found.separators += separators.count_ones()

  // Once the mask is empty, what's stored is overwritten or ignored.
  var stored: Size = 0
  loop {
    edit some_room = room[stored..stored + unrolled]
    for k in 0..unrolled {
      some_room[k] = start +% 1 +% u32(separators.trailing_zeros())
      separators &= separators -% 1
    }

    if separators == 0 { return true }
    stored += unrolled
  }
}

// Each bit of the result says whether an odd number of bits are set as far as it.
inline fn after_odd_bits(mask: u64) -> u64 {
  var odd = mask
  for shift in [1, 2, 4, 8, 16, 32] { odd ^= odd <<% shift }
  odd
}
