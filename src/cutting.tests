fn header_in(file: Str) -> Text {
  header_of((at, edit buffer) => read_from(file, at, edit buffer)).utf8_lossy()
}

test "the header is the first row that isn't blank" {
  header = each("a,b\n", "\u{feff}\r\n\na,b\r\n", "\"a\nb\",c\n", "{"x".repeat(5000)}\n")
  expect header_in("{header}1,2\n") == header
}

test "a header may be the whole file" {
  file = each("", "\u{feff}", "\n\n", "a,b", "\"a,b\n1,2\n")
  expect header_in(file) == file
}

type Symbol = letter | quote | line_break

test "pieces end between rows, and know their lines" (symbols: List<Symbol>, size: u8) {
  file = symbols.map(symbol => "a\"\n".bytes[Int(symbol)])
  var cutter = Cutter { at: 0, piece_bytes: 1 + size % 9 }, joined = List<u8>()
  while cutter.next((at, edit buffer) => read_from(file, at, edit buffer)) is some(piece) {
    expect joined.is_empty()
      or joined.ends_with("\n") and joined.count(byte => byte == '"') % 2 == 0
    expect piece.lines_before == joined.count(byte => byte == '\n')
    expect piece.line_breaks == piece.text.count(byte => byte == '\n')
    joined.extend(piece.text)
  }

  expect joined == file
}

expect tally("\"\n".repeat(20_001)) == (20_001, 20_001)
