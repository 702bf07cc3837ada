import ./court { read_rules }
import ./fixtures { full_cases_with, rules_json }
import ./rows { CaseKey, Place, decode_chunk }

const header = "case,filing,rule,start,period,delivery,fixed,answers\n"

fn piece_of(text: Str) -> Piece {
  Piece { number: 3, text: copy text.bytes, lines_before: 7, line_breaks: text.count("\n") }
}

// All that can be read from a chunk. It has fields for proofs, so it has no `==` itself.
data Contents {
  rows: List<(Row, Place)>,
  filings: List<(List<u8>, Size)>,
  case_numbers: List<u8>,
  case_keys: List<CaseKey>,
  mistakes: List<Text>,
  is_broken: Bool,
}

fn contents_of(chunk: Chunk) -> Contents {
  Chunk { rows, filings, case_numbers, case_keys, mistakes, is_broken, .. } = chunk
  Contents {
    rows: List.filled_by(rows.size(), at => (rows.get(at), rows.row_before(at))),
    filings: filings.ids().map(id => (copy filings.name(id), filings.number(id))),
    case_numbers,
    case_keys,
    mistakes: mistakes.messages,
    is_broken,
  }
}

// Returns whether the rows were scanned. If they were, they have to be as the library reads them.
fn is_scanned(rows: Str, rules: Str = rules_json, columns: Str = header) -> Bool {
  rulebook = read_rules(rules)
  scanner = scanner_for(rulebook, columns) else panic("the header is right")
  chunk = scanner.scan(piece_of(rows)) else return false
  expect contents_of(chunk) == contents_of(decode_chunk(rulebook, columns, piece_of(rows)))
  true
}

test "the usual ways to write rows are scanned" {
  row = each(
    "A,Brief,after-service,2027-01-05,14,hand,,",
    "A,Reply,,,,,2027-01-15,Brief",
    "2:26-cv-01234-ABC,Réponse,before-hearing,2026-11-01,0,email,2027-06-30,",
    `"É 1","Brief, amended","after-service","2027-01-05","0012","mail","",""`,
    "A,Brief,after-service,2027-01-05,3652424,hand,,",
  )
  ending = each("\n", "\r\n")
  expect is_scanned("{row}{ending}{row}{each("", ending)}")
}

test "an unusual cell is left to the library" {
  (good, bad) = each(
    ("A,", ","),
    ("A,", " A,"),
    ("A,", "A\t,"),
    ("A,", "\u{a0},"),
    ("Brief", ""),
    ("Brief", "Brief "),
    ("Brief", "Bri\u{7f}ef"),
    ("after-service", ""),
    ("hand", "email"),
    ("14", ""),
    ("14", "1:"),
    ("14", "-1"),
    ("14", "3652425"),
    ("2027-01-05", "2027-01-0/"),
    ("2027-01-05", "2027/01/05"),
    ("2027-01-20", "2027-07-01"),
    ("Motion", " Motion"),
  )
  expect not is_scanned(
    "A,Brief,after-service,2027-01-05,14,hand,2027-01-20,Motion".replace(good, bad)
  )
}

test "the optional columns are scanned, if they're right" {
  (row, is_right) = each(
    ("A,Hearing,,,,,2027-01-27,,,", true),
    ("A,Hearing,,,,,2027-01-27,,,2026-11-01", true),
    ("A,Hearing,,,,,2027-01-27,,,2026-10-31", false),
    ("A,Brief,after-service,2027-01-05,14,hand,,,,2027-01-13", false),
    ("A,Reply,after-service,,7,hand,,,Brief,", true),
    ("A,Reply,after-service,,7,hand,2027-01-27,Motion,Brief,2027-01-13", true),
    ("A,Reply,after-service,,7,hand,,,,", false),
    ("A,Reply,after-service,,7,hand,,, Brief,", false),
    ("A,Reply,after-service,2027-01-05,7,hand,,,Brief,", false),
    ("A,Reply,,,,,2027-01-27,,Brief,", false),
  )
  expect is_scanned(row, columns: full_cases_with([])) == is_right
}

test "a rule whose name has spaces around it matches no cell" {
  expect not is_scanned("A,B, x,2027-01-05,14,hand,,", rules_json.replace("after-service", " x"))
}

test "dates are read as the library reads them" {
  rulebook = read_rules(rules_json.replace("2027-06-30", "2028-03-15"))
  scanner = scanner_for(rulebook, header) else panic("the header is right")
  for year in 2025..2030 {
    for month in 0..14 {
      for day in 0..33 {
        text = "{year}-{month.zero_pad(2)}-{day.zero_pad(2)}"
        expected: Day? = if Date.parse(text) is some(date) and rulebook.known.has(day_of(date)) {
          day_of(date)
        } else {
          none
        }

        expect scanner.day_in(text) == expected
      }
    }
  }
}
