// Values that several modules' tests share.
import time
import ./batch { Deadline, gather }
import ./calendar { Closing, Day, Schedule, Span, date_of, day_of }
import ./court { Court, read_closures, read_holidays, read_rules }
import ./docket { Docket, read_docket }
import ./plain_court { CourtFiles, RunOptions }
import ./revision { Dates, Revision, check_calendar, revise }

pub fn day(text: Str) -> Day {
  day_of(time.Date.parse(text) else panic("that isn't a date"))
}

pub fn january(number: Int) -> Day { day("2027-01-{number.zero_pad(2)}") }

// A storm shuts the court from Tuesday 12 to Wednesday 13 January 2027. Monday 18 is a holiday.
pub fn stormy_january() -> Schedule {
  Schedule {
    known: Span { first: january(1), last: january(31) },
    weekend: [:saturday, :sunday],
    holidays: [Closing { name: "King Day", days: Span { first: january(18), last: january(18) } }],
    closures: [Closing { name: "Storm", days: Span { first: january(12), last: january(13) } }],
  }
}

pub const rules_json: Str = embed "../example/rules.json"
pub const holidays_csv: Str = embed "../example/holidays.csv"
pub const closures_csv: Str = embed "../example/closures.csv"
pub const cases_csv: Str = embed "../example/cases.csv"

// The example's court, with rules that roll against the way that they count, and one that doesn't.
pub const contrary_rules_json = """
  \{
    "court": "Harbor County Superior Court",
    "calendar_from": "2026-11-01",
    "calendar_through": "2027-06-30",
    "weekend": ["saturday", "sunday"],
    "rules": \{
      "back-then-on": \{
        "citation": "Rule 8(a)",
        "direction": "backward",
        "skips": [],
        "roll": \{ "citation": "3.1300", "direction": "forward", "before_delivery": false },
        "delivery": \{ "hand": \{ "citation": "Rule 8(d)", "days": 0, "skips": [] } }
      },
      "after-service": \{
        "citation": "Rule 6(a)",
        "direction": "forward",
        "skips": [],
        "roll": \{ "citation": "Rule 6(c)", "direction": "forward", "before_delivery": true },
        "delivery": \{ "hand": \{ "citation": "Rule 6(d)", "days": 0, "skips": [] } }
      },
      "on-then-back": \{
        "citation": "Rule 9(a)",
        "direction": "forward",
        "skips": [],
        "roll": \{ "citation": "Rule 9(c)", "direction": "backward", "before_delivery": true },
        "delivery": \{ "hand": \{ "citation": "Rule 9(d)", "days": 0, "skips": [] } }
      }
    }
  }
  """

// The court in example/, which has the same storm.
pub fn harbor_files(closures: Str = closures_csv) -> CourtFiles {
  CourtFiles { rules: rules_json, holidays: holidays_csv, closures }
}

pub fn contrary_files() -> CourtFiles {
  CourtFiles { ..harbor_files(), rules: contrary_rules_json }
}

pub fn court_in(files: CourtFiles, options: RunOptions = RunOptions {}) -> Court {
  rulebook = read_rules(files.rules)
  (holidays, closures) = (read_holidays(files.holidays), read_closures(files.closures, rulebook))
  Court(rulebook, holidays, closures, day_of(options.today), options.catch_up)
}

pub fn harbor_court(
  closures: Str = closures_csv,
  today: Day = january(14),
  catch_up: Text? = none,
) -> Court {
  court_in(harbor_files(closures), RunOptions { today: date_of(today), catch_up })
}

// The storm moves it from 12 to 8 January.
pub const witness_list = "CV-1,Witness list,before-hearing,2027-01-20,5,hand,,"

// Returns a cases.csv that has these rows.
pub fn cases_with(rows: [Str]) -> Text {
  "case,filing,rule,start,period,delivery,fixed,answers\n{rows.join("\n")}"
}

// The same, with the two optional columns.
pub fn full_cases_with(rows: [Str]) -> Text {
  "case,filing,rule,start,period,delivery,fixed,answers,counted_from,reset_from\n{rows.join("\n")}"
}

pub fn docket_of(rows: [Str]) -> Docket { read_docket(cases_with(rows), read_rules(rules_json)) }

pub fn revised(rows: [Str], court: Court = harbor_court()) -> (List<Deadline>, Revision) {
  batch = gather(docket_of(rows), 0)
  revision = revise(court, batch)
  check_calendar(court, batch, revision)
  (batch.deadlines, revision)
}

pub fn revision_of(rows: [Str], court: Court = harbor_court()) -> Revision {
  revised(rows, court).1
}

// Returns the two dates that the program works out for each row, in order of case and then of line.
pub fn all_dates(files: CourtFiles, cases: Str, options: RunOptions) -> List<Dates> {
  court = court_in(files, options)
  docket = read_docket(cases, court.rulebook)
  var dates = List<Dates>()
  for number in 0..docket.batch_count() {
    batch = gather(docket, number) catch _ { panic("a row names a filing wrongly") }
    revision = revise(court, batch)
    check_calendar(court, batch, revision)
    dates.extend(revision.dates)
  }

  dates
}
