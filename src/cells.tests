import sim

fn expect_library_row(cells: [Text]) {
  var out = List<u8>()
  var row = FirstCells(["27-0012".bytes, cells[0].bytes]).begin_row(edit out, 1)
  for cell in cells[1..] { row.add(edit out, (edit to) => to.extend(cell)) }
  row.add_safe(edit out, (edit to) => to.extend("2027-01-14"))
  out.extend("\r\n")

  var writer = csv.Writer.for_people(',', [:words])
  for cell in cells { writer.write_cell(cell) }
  writer.write_cell("2027-01-14")
  expect out.utf8_lossy() == writer.take_text()
}

test "each character of one or two bytes is written as the library writes it" {
  set_time_limit(120s)
  for code in 0x20..0x800 {
    char = Char.of(u32(code)) else continue
    if char.is_unsafe_to_print() { continue }
    for cell in ["{char}a", "a{char}", "a{char}b", "a {char} b", "a,{char}b", "a{char}-1"] {
      expect_library_row(["A", cell, "z"])
    }
  }
}

test "so is any row" (cells: u8) {
  pieces: List<Text> = [
    "a",
    "7",
    "ID",
    "\u{a0}",
    "Rule 6(a)",
    " ",
    ",",
    ", ",
    "-",
    "2027-01-14",
    "§",
    "'",
    "\"",
    ";",
    "=",
    "＝",
    "+",
    "x".repeat(29),
  ]
  for _ in 0..20 {
    expect_library_row(List.filled_by(1 + cells % 4, _ => {
      List.filled_by(1 + Sim.below(6), _ => sim.one_of(pieces)).join("")
    }))
  }
}
