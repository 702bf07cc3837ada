// Cuts a CSV file into pieces of whole rows, without reading their cells. A line break ends a row
// if an even number of quotes come before it. That's only wrong after CSV that's broken anyway.
import ./input { is_empty_row }

// `text` has `line_breaks` LFs, and comes after `lines_before` lines of other pieces.
pub data Piece { number: Size, text: List<u8>, lines_before: Size, line_breaks: Size }

// Returns everything up to the end of the first row that isn't empty. `read` fills a buffer from an
// offset, and returns less than its size only at the end of the file.
pub fn header_of<E>(read: fn(Size, edit [u8]) -> Size fails E) -> List<u8> {
  var text = List<u8>(), at: Size = 0, row_start: Size = 0, is_quoted = false
  while at < text.size or read_more(read, 0, 4096, edit text) > 0 {
    byte = text[at]
    at += 1
    if byte == '"' { is_quoted = not is_quoted }
    if byte == '\n' and not is_quoted {
      if not is_empty_row(text[row_start..at]) { break }
      row_start = at
    }
  }

  text.truncate(at)
  text
}

// Adds up to `size` bytes to the text that begins at the offset `start`, and returns how many.
fn read_more<E>(
  read: fn(Size, edit [u8]) -> Size fails E,
  start: Size,
  size: Size,
  edit text: List<u8>,
) -> Size {
  had = text.size
  text.grow_by(size, 0)
  added = read(start + had, edit text[had..])
  text.truncate(had + added)
  added
}

pub data Cutter {
  at: Size,
  piece_bytes: Size,
  pieces: Size = 0,
  lines: Size = 0,
  has_ended: Bool = false,
}

// Returns at least one piece, which may be empty. Apart from its first row, a piece has at most
// `piece_bytes`.
pub fn Cutter.next<E>(edit self, read: fn(Size, edit [u8]) -> Size fails E) -> Piece? {
  if @has_ended { return none }
  var text = List<u8>(), quotes: Size = 0, line_breaks: Size = 0
  loop {
    had = text.size
    @has_ended = read_more(read, @at, @piece_bytes, edit text) < @piece_bytes
    (more_quotes, more_breaks) = tally(text[had..])
    quotes += more_quotes
    line_breaks += more_breaks
    if @has_ended { break }
    if last_row_end(text[had..], quotes % 2 == 1) is some(end) {
      line_breaks -= tally(text[had + end..]).1
      text.truncate(had + end)
      break
    }
  }

  (number, lines_before) = (@pieces, @lines)
  @pieces += 1
  @at += text.size
  @lines += line_breaks
  Piece { number, text, lines_before, line_breaks }
}

const lanes = 64

// Counts the quotes and the LFs.
simd fn tally(text: [u8]) -> (Size, Size) {
  var quotes: Size = 0, line_breaks: Size = 0
  for part in text.chunks(255 * lanes) {
    // A lane gains at most 1 for each of the part's 255 blocks, so it doesn't wrap.
    var lane_quotes = [u8(0); lanes], lane_breaks = [u8(0); lanes], at: Size = 0
    while at + lanes <= part.size {
      for k in 0..lanes {
        lane_quotes[k] +%= u8(part[at + k] == '"')
        lane_breaks[k] +%= u8(part[at + k] == '\n')
      }

      at += lanes
    }

    quotes += part[at..].count(byte => byte == '"')
    line_breaks += part[at..].count(byte => byte == '\n')
    for k in 0..lanes {
      quotes += lane_quotes[k]
      line_breaks += lane_breaks[k]
    }
  }

  (quotes, line_breaks)
}

fn last_row_end(text: [u8], ends_in_quotes: Bool) -> Size? {
  var is_quoted = ends_in_quotes
  for at, byte in reverse text {
    if byte == '\n' and not is_quoted { return at + 1 }
    if byte == '"' { is_quoted = not is_quoted }
  }

  none
}

// A `read` for a file that's in memory.
pub fn read_from(file: [u8], at: Size, edit buffer: [u8]) -> Size {
  found = file[at..].first_items(buffer.size)
  buffer[..found.size].copy_from(found)
  found.size
}
