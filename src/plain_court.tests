// Reads a court's three files for src/plain.tests, without src/court.stet. They have to be right.
import csv
import json { Json }
import time { Date }
import ./calendar { Closing, Kinds, Schedule, Span, Weekday }
import ./counting { Delivery, Method, Roll, Rule }
import ./input { BadRow }
import ./sweep { Direction, Period }

pub data CourtFiles { rules: Text, holidays: Text, closures: Text }

pub data RunOptions { today: Date = Date { year: 2027, month: 1, day: 14 }, catch_up: Text? = none }

data Rules {
  court: Text,
  calendar_from: Date,
  calendar_through: Date,
  weekend: List<Weekday>,
  rules: Map<Text, RuleText>,
}

data RuleText {
  citation: Text,
  direction: Direction,
  skips: List<Text>,
  roll: Roll,
  delivery: Map<Text, DeliveryText>,
}

data DeliveryText { citation: Text, days: Period, skips: List<Text> }

Rules is Json

pub type PlainCourt {
  rules: Rules,
  pub readonly options: RunOptions,
  pub readonly name: Text,
  pub readonly new_closures: List<Closing>,
  pub readonly was: Schedule,
  pub readonly now: Schedule,
}

fn span(first: Str, last: Str) -> Span {
  (some(from), some(to)) = (Date.parse(first), Date.parse(last)) else panic("those aren't dates")
  Span { first: i32(from.day_number()), last: i32(to.day_number()) }
}

fn rows_in(sheet: Str) -> List<List<Text>> {
  rows = csv.rows(sheet, ',') catch e { panic("{e}") }
  copy rows[1..]
}

fn closures_in(sheet: Str, status: Str) -> List<Closing> {
  rows = rows_in(sheet).filter(row => row[3] == status)
  rows.map(row => Closing { name: row[2], days: span(row[0], row[1]) })
}

pub fn PlainCourt.new(files: CourtFiles, options: RunOptions = RunOptions {}) -> PlainCourt {
  rules = json.decode<Rules>(files.rules) catch e { panic("{e}") }
  known = span("{rules.calendar_from}", "{rules.calendar_through}")
  holidays =
    rows_in(files.holidays).map(row => Closing { name: row[1], days: span(row[0], row[0]) })
  (earlier, new) = (closures_in(files.closures, "earlier"), closures_in(files.closures, "new"))
  PlainCourt {
    rules,
    options,
    name: rules.court,
    new_closures: new,
    was: Schedule { known, weekend: rules.weekend, holidays, closures: earlier },
    now: Schedule { known, weekend: rules.weekend, holidays, closures: new + earlier },
  }
}

fn kinds(skips: [Text]) -> Kinds {
  Kinds {
    weekends: skips.has("weekends"),
    holidays: skips.has("holidays"),
    closures: skips.has("closures"),
  }
}

pub fn PlainCourt.method(self, rule_name: Str, delivery_name: Str) -> Method {
  rule = @rules.rules.get(rule_name) else fail BadRow { message: "there's no rule \"{rule_name}\"" }
  delivery = rule.delivery.get(delivery_name) else fail BadRow {
    message: "the rule \"{rule_name}\" has no delivery method \"{delivery_name}\"",
  }

  RuleText { citation, direction, roll, .. } = rule
  Method {
    rule: Rule { citation, direction, skips: kinds(rule.skips), roll },
    delivery_name,
    delivery: Delivery {
      citation: delivery.citation,
      days: delivery.days,
      skips: kinds(delivery.skips),
    },
  }
}

pub fn PlainCourt.calendar_text(self) -> Text {
  "the calendar in rules.json ({@rules.calendar_from} to {@rules.calendar_through})"
}

pub fn PlainCourt.check_known(self, date: Date) {
  if not @rules.calendar_from <= date <= @rules.calendar_through {
    fail BadRow { message: "{date} is outside {@calendar_text()}" }
  }
}
