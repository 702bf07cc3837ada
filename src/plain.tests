// The whole command, written plainly: one row, one case and one sentence at a time, with the CSV
// library doing all of the reading and quoting. The program has to give exactly these results.
//
// It counts by src/model.tests. Of the program's functions it uses only `each_row`, which feeds it
// the CSV library's rows and collects the mistakes, and `trimmed`.
import csv
import time { Date }
import ./calendar { Kinds }
import ./counting { Method }
import ./input { BadRow, Mistakes, Name, each_row, trimmed }
import ./model
import ./plain_court { CourtFiles, PlainCourt, RunOptions }
import ./sweep { Period }

// The `summary` goes to standard output, and the `reminder` to standard error.
pub data Results {
  summary: Text,
  reminder: Text,
  changes: Text,
  conflicts: Text,
  edits: Text,
  notices: Text,
}

data PlainRow {
  case: Name,
  filing: Name,
  rule: Text?,
  start: Date?,
  period: Period?,
  delivery: Text?,
  fixed: Date?,
  answers: Text?,
  counted_from: Text?,
  reset_from: Date?,
}

PlainRow is csv.Csv

// `was` and `now` have the starting day, and then the day after each stage.
data Count { method: Method, period: Int, was: List<Date>, now: List<Date>, caught_up: CaughtUp? }
data CaughtUp { citation: Text, to: Date }

const period_stage = 1
const delivery_stage = 3
const last_stage = 4

data Deadline {
  line: Size,
  filing: Text,
  answers: Text?,
  fixed: Date?,
  counted_from: Text?,
  reset_from: Date?,
  count: Count?,
  was: Date,
  now: Date,
}

data Entry { row: PlainRow, line: Size, method: Method? }

fn entry_for(court: PlainCourt, row: PlainRow, line: Size) -> Entry {
  is_linked = row.counted_from is not none
  terms = [row.rule is not none, row.period is not none, row.delivery is not none]
  if is_linked and (terms.has(false) or row.start is not none) {
    fail BadRow { message: "give counted_from with rule, period and delivery, and no start" }
  }

  if row.reset_from is not none and row.fixed is none {
    fail BadRow { message: "give reset_from only with a fixed date" }
  }

  given = terms.count(term => term) + Int(is_linked or row.start is not none)
  if given != 4 and (given != 0 or row.fixed is none) {
    fail BadRow { message: "give all of rule, start, period and delivery, or only a fixed date" }
  }

  var entry = Entry { row, line, method: none }
  if row.rule is some(rule) and row.delivery is some(delivery) {
    entry.method = court.method(rule, delivery)
  }

  for date in [row.start, row.fixed, row.reset_from] {
    if date is some(day) { court.check_known(day) }
  }

  entry
}

fn unclear_name(case: [Entry], name: Str) -> Text? {
  match case.count(other => other.row.filing == name) {
    0 => "this case has no filing \"{name}\""
    1 => none
    else => "this case has several filings \"{name}\""
  }
}

fn source_of(case: [Entry], entry: Entry) -> read Entry? {
  name = try entry.row.counted_from
  if unclear_name(case, name) is not none { return none }
  case.first_where(other => other.row.filing == name)
}

fn is_in_circle(case: [Entry], entry: Entry) -> Bool {
  var next = entry
  for _ in case {
    next = source_of(case, next) else return false
    if next.line == entry.line { return true }
  }

  false
}

// Each of these returns an old date and a new one, or none if a count leaves the calendar.
fn starts_of(court: PlainCourt, case: [Entry], entry: Entry) -> (Date, Date)? {
  if entry.row.start is some(start) { return (start, start) }
  dates_of(court, case, try source_of(case, entry))
}

fn dates_of(court: PlainCourt, case: [Entry], entry: Entry) -> (Date, Date)? {
  if entry.row.fixed is some(date) { return (entry.row.reset_from else date, date) }
  count = try count_of(court, case, entry)
  (count.was[last_stage], count.caught_up?.to else count.now[last_stage])
}

fn count_of(court: PlainCourt, case: [Entry], entry: Entry) -> Count? {
  (method, period) = (try entry.method, try entry.row.period)
  (old_start, new_start) = try starts_of(court, case, entry)
  was = try model.stops(court.was, method, old_start, period)
  now = try model.stops(court.now, method, new_start, period)
  var count = Count { method, period, was, now, caught_up: none }
  if court.options.catch_up is some(citation)
      and entry.row.fixed is none
      and is_moved_into_past(court, was[last_stage], now[last_stage])
      and not has_lapsed(court, was[last_stage]) {
    to = try model.roll(court.now, :forward, court.options.today)
    count.caught_up = CaughtUp { citation, to }
  }

  count
}

fn is_moved_into_past(court: PlainCourt, was: Date, now: Date) -> Bool {
  now != was and now < court.options.today
}

fn has_lapsed(court: PlainCourt, was: Date) -> Bool {
  was < court.options.today
    and court.new_closures.all(closure => was.day_number() < closure.days.first)
}

fn check_names(cases: Map<Text, List<Entry>>) {
  var replies = Mistakes {}, links = List<(Size, Text)>()
  for _, case in cases {
    for entry in case {
      if entry.row.answers is some(name) {
        if unclear_name(case, name) is some(message) {
          replies.add(entry.line, message)
        } else if name == entry.row.filing {
          replies.add(entry.line, "a filing can't answer itself")
        }
      }

      if entry.row.counted_from is some(name) and unclear_name(case, name) is some(message) {
        links.push((entry.line, message))
      } else if is_in_circle(case, entry) {
        links.push((entry.line, "\"{entry.row.filing}\" is counted from itself"))
      }
    }
  }

  replies.fail_if_any()
  Mistakes { messages: links.sorted().map(link => "line {link.0}: {link.1}") }.fail_if_any()
}

// A space is whatever is dropped around a cell.
fn parts_of(number: Str) -> List<Text> {
  var parts: List<Text> = [""]
  for char in number.lower_ascii().chars {
    is_dash = char == '-' or 0x2010 <= Int(char) <= 0x2015 or Int(char) == 0x2212
    if not is_dash and not trimmed("{char}").is_empty() {
      parts[parts.size - 1].push_char(char)
    } else if parts.size == 1 or parts.last() != "" {
      parts.push("")
    }
  }

  parts
}

fn read_cases(court: PlainCourt, text: Str) -> Map<Text, List<Deadline>> {
  var entries = Map<Text, List<Entry>>()
  var firsts = Map<List<Text>, (Text, Size)>(), look_alikes = Mistakes {}
  each_row<PlainRow>(text, ["counted_from", "reset_from"], (take row, line) => {
    (first, first_line) = firsts.get_or_insert(parts_of(row.case), (row.case, line))
    if row.case != first {
      look_alikes.add(line, "case \"{row.case}\" looks like \"{first}\" on line {first_line}")
    }

    entry = entry_for(court, row, line)
    entries.get_or_insert(row.case, []).push(entry)
  })

  look_alikes.fail_if_any()
  check_names(entries)
  var cases = Map<Text, List<Deadline>>(), off_calendar = Mistakes {}
  for number, case in entries {
    for entry in case {
      (count, line) = (count_of(court, case, entry), entry.line)
      if count is none and starts_of(court, case, entry) is not none {
        off_calendar.add(line, "the count runs off {court.calendar_text()}")
      }

      (was, now) = dates_of(court, case, entry) else continue
      PlainRow { filing, answers, fixed, counted_from, reset_from, .. } = entry.row
      deadline = Deadline {
        line,
        filing,
        answers,
        fixed,
        counted_from,
        reset_from,
        count,
        was,
        now,
      }

      cases.get_or_insert(number, []).push(deadline)
    }
  }

  off_calendar.fail_if_any()
  cases
}

fn Count.citation(self, stage: Int) -> Str {
  if stage == period_stage { return @method.rule.citation }
  if stage == delivery_stage { @method.delivery.citation } else { @method.rule.roll.citation }
}

// Returns the stage at which the two counts part for good, or the period if they never meet.
fn Count.cause(self) -> Int {
  var stage = last_stage
  while stage > period_stage and @was[stage - 1] != @now[stage - 1] { stage -= 1 }
  stage
}

fn Count.moved_by(self) -> Str {
  if @caught_up is some(step) { step.citation } else { @citation(@cause()) }
}

fn counted(method: Method, days: Int, skips: Kinds, from: Date, to: Date) -> Text {
  var names = List<Str>()
  if skips.weekends { names.push("weekends") }
  if skips.holidays { names.push("holidays") }
  if skips.closures { names.push("closures") }
  left_out: Text = match names.size {
    0 => ""
    3 => ", counting only open days,"
    else => ", not counting {names.join(" or ")},"
  }

  side = if method.rule.direction is :forward { "after" } else { "before" }
  "{days.with_noun("day", "days")} {side} {from}{left_out} is {to}"
}

fn sentences(court: PlainCourt, count: Count, source: Deadline?) -> List<Text> {
  Count { method, period, was, now, caught_up } = count
  var found = List<Text>()
  if source is some(filing) {
    how = if filing.fixed is none { "moved" } else { "a judge reset" }
    when: Text = if filing.was == filing.now {
      "on {filing.now}"
    } else {
      "which {how} from {filing.was} to {filing.now}"
    }

    found.push("It's counted from {filing.filing}, {when}.")
  }

  for stage in period_stage..=last_stage {
    (from, to) = (now[stage - 1], now[stage])
    if stage != period_stage and from == to { continue }
    is_roll = stage != period_stage and stage != delivery_stage
    var sentence: Text = if is_roll {
      reason = model.why_closed(court.now, from) else panic("only a closed day is rolled")
      "the court is closed on {from} ({reason}), "
        + "so that rolls {method.rule.roll.direction.name} to {to}"
    } else if stage == period_stage {
      counted(method, period, method.rule.skips, from, to)
    } else {
      "for delivery by {method.delivery_name}, "
        + counted(method, method.delivery.days, method.delivery.skips, from, to)
    }

    if stage == count.cause() and was[stage - 1] == from and not (is_roll and was[stage] == from) {
      first = from.day_number() + if to > from { 1 } else { -1 }
      (low, high) = (min(first, to.day_number()), max(first, to.day_number()))
      var names = List<Str>()
      for closure in court.new_closures {
        if closure.days.first <= high and low <= closure.days.last {
          names.push_unique(closure.name)
        }
      }

      sentence.add(" (it was {was[stage]} before the closure: {names.join(", ")})")
    }

    found.push("{count.citation(stage)}: {sentence}.")
  }

  if caught_up is some(CaughtUp { citation, to }) {
    found.push("{citation}: {now[last_stage]} has already passed, so that is brought up to {to}.")
  }

  found
}

data Conflict { deadline: Deadline, label: Text, explanation: Text }

fn conflicts_in(court: PlainCourt, deadlines: [Deadline]) -> List<Conflict> {
  var early = List<Conflict>(), crossing = List<Conflict>(), closed = List<Conflict>()
  var against = List<Conflict>(), past = List<Conflict>(), reaching = List<Conflict>()
  var same_day = List<Conflict>()
  fixed_dates = deadlines.filter(other => other.fixed is not none).sorted_by(other => other.now)
  for deadline in deadlines {
    (name, was, now) = (deadline.filing, deadline.was, deadline.now)
    move: Text = if was == now {
      "{name} stays on {now}"
    } else {
      "{name} moved from {was} to {now}"
    }

    for filing in deadlines {
      if deadline.answers != filing.filing or deadline.now >= filing.now { continue }
      history = if deadline.was < filing.was { " That was also so before the closure." } else { "" }
      explanation = "{name} is due on {now}, before the filing that it answers: "
        + "{filing.filing}, due on {filing.now}.{history}"
      early.push(Conflict { deadline, label: "reply before filing", explanation })
    }

    for filing in deadlines {
      if deadline.answers != filing.filing or now != filing.now or was == filing.was { continue }
      explanation = "{name} is now due on the same day as the filing that it answers: "
        + "{filing.filing}, due on {filing.now}."
      same_day.push(Conflict { deadline, label: "reply on same day", explanation })
    }

    for other in fixed_dates {
      fixed = other.now
      if (was < other.was, was > other.was) == (now < fixed, now > fixed) { continue }
      side = if now < fixed { "before" } else if now == fixed { "on" } else { "after" }
      explanation =
        "{move}, so it is now {side} the date that a judge " + "fixed for {other.filing}, {fixed}."
      crossing.push(Conflict { deadline, label: "crosses fixed date", explanation })
    }

    if deadline.fixed is some(day) and model.why_closed(court.now, day) is some(reason) {
      explanation = "A judge fixed {name} for {now}, when the court is closed ({reason})."
      closed.push(Conflict { deadline, label: "fixed on closed day", explanation })
    }

    if deadline.fixed is some(day)
        and deadline.count is some(count)
        and count.now[last_stage] != count.was[last_stage]
        and count.now[last_stage] != day {
      explanation = "A judge fixed {name} for {now}. Without that order, {count.moved_by()}"
        + " would move it from {count.was[last_stage]} to {count.now[last_stage]}."
      against.push(Conflict { deadline, label: "fixed against count", explanation })
    }

    if deadline.fixed is not none { continue }
    if is_moved_into_past(court, was, now) {
      explanation = "{name} moved from {was} to {now}, which has already passed."
      past.push(Conflict { deadline, label: "moved into past", explanation })
    }

    if deadline.count is some(count)
        and count.period > 0
        and (now != was or count.now[0] != count.was[0]) {
      (start, is_backward) = (count.now[0], count.method.rule.direction is :backward)
      if (is_backward and now >= start) or (not is_backward and now <= start) {
        side = if is_backward { "before" } else { "after" }
        explanation = "{move}, which isn't {side} the day that it's " + "counted from, {start}."
        reaching.push(Conflict { deadline, label: "reaches starting day", explanation })
      }
    }
  }

  early + crossing + closed + against + past + reaching + same_day
}

// The columns that are marked are `case`, `filing` and `moved_by`.
const change_formats: List<csv.ColumnFormat> = [
  :words,
  :words,
  :general,
  :general,
  :general,
  :words,
]

const name_formats: List<csv.ColumnFormat> = [:words, :words]

fn sheet_row(formats: List<csv.ColumnFormat>, cells: [Text]) -> Text {
  var sheet = csv.Writer.for_people(',', formats)
  for cell in cells { sheet.write_cell(cell) }
  sheet.take_text()
}

// Returns the column and the value that a row needs before another closure, if any.
fn edit_for(deadline: Deadline) -> (Text, Text)? {
  if deadline.reset_from is not none { return ("reset_from", "") }
  if deadline.count?.caught_up is not none { ("fixed", "{deadline.now}") } else { none }
}

// `text` is the whole of cases.csv.
pub fn results(files: CourtFiles, text: Str, options: RunOptions = RunOptions {}) -> Results {
  court = PlainCourt(files, options)
  cases = read_cases(court, text)

  var changes = "\u{feff}case,filing,line,old_date,new_date,moved_by,explanation\r\n"
  var conflicts = "\u{feff}case,filing,line,date,conflict,explanation\r\n"
  var edits = "\u{feff}case,filing,line,column,value\r\n"
  var notices = "", deadline_count = 0, change_count = 0, conflict_count = 0, edit_count = 0
  for number, deadlines in cases {
    for deadline in deadlines {
      (column, value) = edit_for(deadline) else continue
      edits.add(sheet_row(name_formats, [
        number,
        deadline.filing,
        "{deadline.line}",
        column,
        value,
      ]))
      edit_count += 1
    }

    moved = deadlines.filter(deadline => deadline.fixed is none and deadline.was != deadline.now)
    found = conflicts_in(court, deadlines)
    deadline_count += deadlines.size
    change_count += moved.size
    conflict_count += found.size
    if moved.size + found.size == 0 { continue }

    subject = if moved.is_empty() { "A SCHEDULING CONFLICT" } else { "CHANGED DEADLINES" }
    notices.add("{court.name}\nNOTICE OF {subject}\n\n")
    notices.add("Date: {options.today}\nTo all parties in case {number}\n")
    for closure in court.new_closures {
      (first, last) =
        (Date.from_day_number(closure.days.first), Date.from_day_number(closure.days.last))
      days = if first == last { "on {first}" } else { "from {first} through {last}" }
      notices.add("\nCourthouse closed {days}: {closure.name}.\n")
    }

    for deadline in moved {
      count = deadline.count else panic("only a count can move")
      (was, now) = ("{deadline.was}", "{deadline.now}")
      source = deadlines.first_where(other => deadline.counted_from == other.filing)
      (rule, steps) = (count.moved_by(), sentences(court, count, source))
      notices.add("\n{deadline.filing} is now due on {now}. {rule} moved it from {was}.\n")
      notices.add("  {steps.join("\n  ")}\n")
      changes.add(sheet_row(change_formats, [
        number,
        deadline.filing,
        "{deadline.line}",
        was,
        now,
        rule,
        steps.join(" "),
      ]))
    }

    if not found.is_empty() {
      notices.add("\nThe following may need an order of the court.")
      is_reset = deadlines.any(deadline => deadline.reset_from is not none)
      notices.add(if is_reset { "\n" } else { " No date fixed by a judge has been moved.\n" })
    }

    for conflict in found {
      Conflict { deadline, label, explanation } = conflict
      (line, date) = ("{deadline.line}", "{deadline.now}")
      notices.add("  {explanation}\n")
      conflicts.add(sheet_row(name_formats, [
        number,
        deadline.filing,
        line,
        date,
        label,
        explanation,
      ]))
    }

    notices.add("\nClerk of the Court\n\u{c}")
  }

  summary = "{deadline_count.with_noun("deadline", "deadlines")} checked, "
    + "{change_count.with_commas()} changed, {conflict_count.with_noun("conflict", "conflicts")}\n"
  Results { summary, reminder: reminder_of(edit_count), changes, conflicts, edits, notices }
}

pub fn reminder_of(edits: Int) -> Text {
  if edits == 0 { return "" }
  "deadlines: edits.csv has {edits.with_noun("edit", "edits")} to make before another closure\n"
}
