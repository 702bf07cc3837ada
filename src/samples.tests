// Makes up a court's files, with the odd names and layouts that real ones seldom have.
import csv
import json
import sim
import ./calendar { date_of }
import ./fixtures { closures_csv, holidays_csv, january }
import ./plain_court { CourtFiles, RunOptions }

// These need quotes, a mark or care with their length, in the docket or in the results.
const odd_names: List<Text> = [
  "27-0012",
  "007",
  "ID",
  "true",
  "=A1",
  "-5",
  "(a)",
  "a, b",
  "a,-b",
  "a - b",
  "a;b",
  "a@b",
  "5\" pipe",
  "§ 12",
  "Réponse",
  "答弁書",
  "＝a",
  "exactly 16 bytes",
  "just over 16 byte",
  "just over 16 bytf",
  "long ".repeat(60) + "name",
]

fn any_name(plain: Str) -> Text {
  if Sim.below(6) == 0 { sim.one_of(odd_names) } else { plain }
}

fn quoted(cell: Str) -> Text { "\"{cell.replace("\"", "\"\"")}\"" }

fn as_cell(text: Str) -> Text {
  if text.has(',') or text.has('"') { quoted(text) } else { text }
}

fn any_citation(plain: Str) -> Text { json.encode(any_name(plain)) }
fn any_direction() -> Text { json.encode(sim.one_of(["forward", "backward"])) }

fn any_skips() -> Text {
  json.encode(["weekends", "holidays", "closures"].filter(_ => Sim.below(2) == 0))
}

// Each part has a citation of its own, so that a notice can't name the wrong one unnoticed.
fn any_rule(number: Int, deliveries: [Str]) -> Text {
  roll = "\"citation\": {any_citation("Rule {number}(b)")}, \"direction\": {any_direction()}, "
    + "\"before_delivery\": {Sim.below(2) == 0}"
  entries = deliveries.map(name => {
    "\"{name}\": \{\"citation\": {any_citation("Rule {number}({name})")}, "
      + "\"days\": {Sim.below(6)}, \"skips\": {any_skips()}}"
  })

  "\{\"citation\": {any_citation("Rule {number}(a)")}, \"direction\": {any_direction()}, "
    + "\"skips\": {any_skips()}, \"roll\": \{{roll}}, \"delivery\": \{{entries.join(", ")}}}"
}

// The rules have the example's names, but may count in any way.
fn any_rules() -> Text {
  weekend = sim.one_of([`"saturday", "sunday"`, `"saturday", "friday"`, `"monday"`, ""])
  """
    \{
      "court": "Harbor County Superior Court",
      "calendar_from": "2026-11-01",
      "calendar_through": "2027-06-30",
      "weekend": [{weekend}],
      "rules": \{
        "after-service": {any_rule(6, ["hand", "mail"])},
        "before-hearing": {any_rule(7, ["hand", "mail", "email"])}
      }
    }
    """
}

// Returns a row of closures.csv.
pub fn any_closure(status: Str) -> Text {
  first = january(4) + i32(Sim.below(20))
  last = first + i32(Sim.below(4))
  "{date_of(first)},{date_of(last)},{as_cell(any_name("Flood"))},{status}\n"
}

fn any_closures() -> Text {
  var closures: Text = closures_csv
  for _ in 0..Sim.below(4) {
    closures.add(any_closure(sim.one_of(["new", "new", "earlier"])))
  }

  closures
}

pub fn any_court() -> CourtFiles {
  var holidays: Text = holidays_csv
  for _ in 0..Sim.below(3) { holidays.add("{any_date()},{as_cell(any_name("Feast"))}\n") }
  CourtFiles { rules: any_rules(), holidays, closures: any_closures() }
}

// The court is closed on many of these days.
pub fn any_catch_up() -> RunOptions {
  RunOptions { today: date_of(january(1) + i32(Sim.below(40))), catch_up: any_name("Order 27-1") }
}

fn any_date() -> Text { "{date_of(january(1) + i32(Sim.below(30)))}" }

// Returns rule, start, period and delivery.
fn any_count() -> List<Text> {
  (rule, delivery) = sim.one_of([
    ("after-service", "hand"),
    ("after-service", "mail"),
    ("before-hearing", "hand"),
    ("before-hearing", "mail"),
    ("before-hearing", "email"),
  ])
  [rule, any_date(), "{Sim.below(20)}", delivery]
}

fn any_case(number: Str, has_links: Bool) -> List<List<Text>> {
  var filings = List<Text>(), rows = List<List<Text>>()
  for at in 0..sim.one_of([1, 2, 3, 5, 8, 40]) {
    filing = any_name("Filing {at}")
    if filings.has(filing) { continue }
    answers: Text = if not filings.is_empty() and Sim.below(3) == 0 {
      sim.one_of(filings)
    } else {
      ""
    }

    fixed: Text = if Sim.below(4) == 0 { any_date() } else { "" }
    count = if fixed != "" and Sim.below(2) == 0 { List<Text>.filled(4, "") } else { any_count() }
    var row: List<Text> = [number, filing], counted_from = ""
    row.extend(count)
    if has_links and count[0] != "" and not filings.is_empty() and Sim.below(2) == 0 {
      (row[3], counted_from) = ("", sim.one_of(filings))
    }

    reset_from: Text = if fixed != "" and Sim.below(2) == 0 { any_date() } else { "" }
    row.extend([fixed, answers, "a note", reset_from, counted_from])
    rows.push(row)
    filings.push(filing)
  }

  rows
}

fn shuffle<T: Any>(edit items: [T]) {
  for at in 1..items.size { items.swap(at, Sim.below(at + 1)) }
}

// Returns a cases.csv that has no mistakes, unless two of the odd names look alike or a chain
// leaves the calendar.
pub fn any_docket(cases: Int) -> Text {
  // The note and what follows it are optional.
  var columns = List.filled_by(11, at => at).filter(at => at < 8 or Sim.below(3) > 0)
  var rows = List<List<Text>>()
  for number in Set.of(List.filled_by(cases, at => any_name("CV-{at}"))) {
    rows.append(any_case(number, has_links: columns.has(10)))
  }

  shuffle(edit rows)
  rows.insert(
    0,
    "case,Filing,rule,start,period,delivery,fixed,answers,note,reset_from,counted_from".split(',')
      .map(x => "{x}"),
  )

  if Sim.below(2) == 0 { shuffle(edit columns) }
  (ending, is_untidy) = (sim.one_of(["\n", "\r\n"]), Sim.below(3) == 0)
  lines = rows.map(row => {
    cells = columns.map(at => match if is_untidy { Sim.below(60) } else { 59 } {
      0..=9 => quoted(row[at])
      10 => as_cell(" {row[at]}")
      11 => as_cell("{row[at]}\t")
      12 if at == 8 => quoted("two\nlines")
      else => as_cell(row[at])
    })

    gap = if is_untidy and Sim.below(20) == 0 { ending } else { "" }
    "{gap}{cells.join(",")}"
  })

  "{sim.one_of(["", "\u{feff}"])}{lines.join(ending)}{sim.one_of(["", ending])}"
}

// Unicode's spaces, with those that have no width.
const spaces = " \t\u{a0}\u{1680}\u{2002}\u{2007}\u{2009}\u{202f}\u{205f}\u{3000}"
  + "\u{200b}\u{200c}\u{200d}\u{2060}\u{feff}"

fn any_spaces() -> Text {
  List.filled_by(Sim.below(3), _ => "{sim.one_of(spaces.char_list())}").join("")
}

// Puts spaces around some of a sheet's cells. It's often just one, since any untidy cell sends its
// whole chunk to the CSV library.
pub fn with_spaces(sheet: Str) -> Text {
  var rows = csv.rows(sheet, ',') catch e { panic("{e}") }
  for _ in 0..sim.one_of([1, 1, 1, 30]) {
    edit row = rows[Sim.below(rows.size)]
    edit cell = row[Sim.below(row.size)]
    cell = "{any_spaces()}{cell}{any_spaces()}"
  }

  rows.map(row => row.map(cell => as_cell(cell)).join(",")).join("\n")
}

// The parts of some case numbers. No two are the same case, though many are close.
pub const case_parts: List<List<Text>> = [
  ["cv", "1"],
  ["cv1"],
  ["c", "v1"],
  ["cv.1"],
  ["cv\u{2016}1"],
  ["1", "23"],
  ["12", "3"],
  ["é", "az"],
  ["É", "az"],
  ["2:26", "cv", "01234", "abc", "def"],
  ["2:26", "cv", "01234", "abc", "deg"],
]

const dashes = "-\u{2010}\u{2011}\u{2012}\u{2013}\u{2014}\u{2015}\u{2212}"

// Writes a case number in any capitals, with any spaces and dashes between its parts. A tab is left
// out, since a name that has one is refused already.
pub fn any_spelling(parts: [Text]) -> Text {
  gaps = "{spaces.replace("\t", "")}{dashes}".char_list()
  var spelling = ""
  for at, part in parts {
    if at > 0 {
      for _ in 0..1 + Sim.below(3) { spelling.push_char(sim.one_of(gaps)) }
    }

    for char in part.chars {
      spelling.add(if Sim.below(2) == 0 { "{char}" } else { "{char}".upper_ascii() })
    }
  }

  spelling
}

// Adds other columns to a sheet, whose names may repeat, and empty rows of any length.
pub fn with_clutter(sheet: Str) -> Text {
  var rows = csv.rows(sheet, ',') catch e { panic("{e}") }
  for _ in 0..Sim.below(4) {
    at = Sim.below(rows[0].size + 1)
    for edit row in rows { row.insert(at, sim.one_of(["", "note", "Note"])) }
  }

  var lines = rows.map(row => row.map(cell => as_cell(cell)).join(","))
  for _ in 0..Sim.below(4) {
    cells = List<Text>.filled_by(sim.one_of([1, 2, rows[0].size, 20]), _ => {
      if Sim.below(4) == 0 { quoted(any_spaces()) } else { any_spaces() }
    })

    lines.insert(Sim.below(lines.size + 1), cells.join(","))
  }

  lines.join(sim.one_of(["\n", "\r\n"]))
}

// Overwrites or inserts a few characters.
pub fn damaged(text: Str) -> Text {
  var chars = text.char_list()
  for _ in 0..1 + Sim.below(3) {
    (at, typo) = (
      Sim.below(chars.size),
      sim.one_of("0123456789-,,\"\"\r\n\t x.é\u{0}\u{7f}\u{202e}".char_list()),
    )
    if Sim.below(2) == 0 { chars[at] = typo } else { chars.insert(at, typo) }
  }

  chars.map(char => "{char}").join("")
}
