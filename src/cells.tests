import sim

fn expect_library_row(cells: [Text]) {
  var out = List<u8>()
  var row = NameCells(["27-0012".bytes, cells[0].bytes]).begin_row(edit out, 1)
  for cell in cells[1..] { row.add(edit out, (edit to) => to.extend(cell)) }
  row.add_safe(edit out, (edit to) => to.extend("2027-01-14"))
  out.extend("\r\n")

  var writer = csv.Writer.for_people(',', [:words])
  for cell in cells { writer.write_cell(cell) }
  writer.write_cell("2027-01-14")
  expect out.utf8_lossy() == writer.take_text()
}

// The same, for a row whose cells are all names.
fn expect_library_names(cells: [Text]) {
  names = NameCells(cells.map(cell => cell.bytes))
  var out = List<u8>()
  var row = names.begin_row(edit out, 0)
  for at in 1..cells.size { row.add_name(edit out, names, at) }
  out.extend("\r\n")

  var writer = csv.Writer.for_people(',', List.filled(cells.size, csv.ColumnFormat.words))
  for cell in cells { writer.write_cell(cell) }
  expect out.utf8_lossy() == writer.take_text()
}

test "each character of one or two bytes is written as the library writes it" {
  set_time_limit(120s)
  for code in 0x20..0x800 {
    char = Char.of(u32(code)) else continue
    if char.is_unsafe_to_print() { continue }
    for cell in ["{char}a", "a{char}", "a{char}b", "a {char} b", "a,{char}b", "a{char}-1"] {
      expect_library_row(["A", cell, "z"])
      expect_library_names(["A", cell, "z"])
    }
  }
}

test "any row is written as the library writes it" (cells: u8) {
  pieces: List<Text> = [
    "a",
    "7",
    "ID",
    "\u{a0}",
    "Rule 6(a)",
    " ",
    ",",
    ", ",
    "-",
    "2027-01-14",
    "§",
    "'",
    "\"",
    ";",
    "=",
    "＝",
    "+",
    "x".repeat(29),
  ]
  for _ in 0..20 {
    row = List.filled_by(1 + cells % 4, _ => {
      List.filled_by(1 + Sim.below(6), _ => sim.one_of(pieces)).join("")
    })

    expect_library_row(row)
    expect_library_names(row)
  }
}

// Returns the cells as a spreadsheet gets them.
fn first_cells(numbers: [Text]) -> List<Text> {
  cells = NameCells(numbers.map(number => number.bytes))
  List.filled_by(numbers.size, at => {
    var out = List<u8>()
    _ = cells.begin_row(edit out, at)
    rows = csv.rows(out.utf8_lossy(), ',') catch e { panic("{e}") }
    rows[0][0]
  })
}

test "a case number that reads as a date is marked, and its neighbors aren't" {
  months = "January February March April May June July August September Sept October November"
    + " December"
  for name in months.words() {
    for month in [name, name.first_bytes(3)] {
      for word in ["{month}", month.upper_ascii(), month.lower_ascii()] {
        for gap in ["", "-", "/", " ", ". ", ", "] {
          for date in ["{word}{gap}2026", "5{gap}{word}", "5{gap}{word}{gap}26"] {
            expect first_cells(["CV-1", date, "CV-2"]) == ["CV-1", "'{date}", "CV-2"]
          }
        }
      }
    }
  }
}

test "a case number that a spreadsheet wouldn't change is left as it is" {
  number: Text = each("2026-P-0001", "1:26-cv-1", "MA-12", "MARK-12", "CV-MAR-12", "MARÉ-1", "May")
  expect first_cells([number]) == [number]
}
