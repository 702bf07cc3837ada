import csv
import sim

fn split(text: Str, columns: Size) -> List<List<Text>>? {
  cells = try cells_of(text, text.count("\n"), columns)
  List.filled_by(cells.rows, row => List.filled_by(columns, column => {
    (from, to) = cells.range(row * columns + column)
    text.bytes[from..to].utf8_lossy()
  }))
}

test "regular rows are split, wherever they fall in a block" {
  lead = "x".repeat(each(0..70))
  expect split("{lead},\"a, b\",\r\n\"\",c,\"d\"{each("", "\n", "\r\n")}", 3)
    == [[lead, "a, b", ""], ["", "c", "d"]]
}

expect split(",".repeat(199), 200) == [List<Text>.filled(200, "")]
expect split(",".repeat(199), 2) is none
expect split("", 2) == []

test "irregular rows aren't split" {
  text =
    each("a\nb,c,d\n", "a,b\n\n", "a,b,c\n", "a,\"b\nc\"\n", "a,\"b\"\"\"\n", "a,b\r", "a\r,b\n")
  expect split(text, 2) is none
}

test "whatever is split is split as the library would" (size: u8) {
  cells = ["", "a", "\"a\"", "\",\"", "\"\"", "é", "x".repeat(57)]
  for _ in 0..30 {
    var text = ""
    for _ in 0..size % 4 {
      text.add("{sim.one_of(cells)},{sim.one_of(cells)}{sim.one_of(["\n", "\r\n"])}")
    }

    typo = sim.one_of(["", ",", "\"", "\r", "\n", "x"])
    at = text.first_bytes(Sim.below(text.size + 1)).size
    text.insert(at, typo)
    if split(text, 2) is some(rows) { expect csv.rows(text, ',') == rows }
  }
}
