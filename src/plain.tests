// The whole command, written plainly: one row, one case and one sentence at a time, with the CSV
// library doing all of the reading and quoting. The program has to give exactly these results.
import csv
import time { Date }
import ./calendar { Day, Kinds, date_of }
import ./counting { Count, Method, Stage, trace_all }
import ./court { Court }
import ./input { BadRow, Mistakes, Name, each_row }
import ./revision { Recount }
import ./sweep { Period }

pub data Results { summary: Text, changes: Text, conflicts: Text, notices: Text }

data Row {
  case: Name,
  filing: Name,
  rule: Text?,
  start: Date?,
  period: Period?,
  delivery: Text?,
  fixed: Date?,
  answers: Text?,
}

Row is csv.Csv

data Deadline {
  line: Size,
  filing: Text,
  answers: Text?,
  fixed: Day?,
  count: Count?,
  recount: Recount? = none,
  was: i32 = 0,
  now: i32 = 0,
}

fn read_cases(court: Court, text: Str) -> Map<Text, List<Deadline>> {
  rulebook = court.rulebook
  var cases = Map<Text, List<Deadline>>()
  each_row<Row>(text, (take row, line) => {
    count: Count? = match (row.rule, row.start, row.period, row.delivery, row.fixed) {
      (none, none, none, none, some(_)) => none
      (some(rule), some(start), some(period), some(delivery), _) => {
        method = rulebook.find_method(rule, delivery)
        Count { method, start: rulebook.known_day(start), period }
      }
      else => fail BadRow {
        message: "give all of rule, start, period and delivery, or only a fixed date",
      }
    }

    fixed: Day? = if row.fixed is some(date) { rulebook.known_day(date) } else { none }
    deadline = Deadline { line, filing: row.filing, answers: row.answers, fixed, count }
    cases.get_or_insert(row.case, []).push(deadline)
  })

  var mistakes = Mistakes {}
  for _, deadlines in cases {
    for deadline in deadlines {
      answers = deadline.answers else continue
      namesakes = deadlines.count(other => other.filing == answers)
      if namesakes == 0 {
        mistakes.add(deadline.line, "this case has no filing \"{answers}\"")
      } else if namesakes > 1 {
        mistakes.add(deadline.line, "this case has several filings \"{answers}\"")
      } else if answers == deadline.filing {
        mistakes.add(deadline.line, "a filing can't answer itself")
      }
    }
  }

  mistakes.fail_if_any()
  cases
}

fn fill_in_dates(court: Court, edit cases: Map<Text, List<Deadline>>) {
  counts = cases.values().flatten().filter_map(deadline => deadline.count)
  was = trace_all(court.was, court.rulebook.methods, counts)
  now = trace_all(court.now, court.rulebook.methods, counts)
  var mistakes = Mistakes {}, at = 0
  for _, edit deadlines in cases {
    for edit deadline in deadlines {
      if deadline.count is some(count) {
        deadline.recount = Recount { count, was: was[at], now: now[at] }
        (deadline.was, deadline.now) = (was[at].due, now[at].due)
        known = court.rulebook.known
        if not was[at].is_within(known) or not now[at].is_within(known) {
          mistakes.add(deadline.line, "the count runs off {court.rulebook.calendar_text()}")
        }

        at += 1
      }

      if deadline.fixed is some(day) { (deadline.was, deadline.now) = (day, day) }
    }
  }

  mistakes.fail_if_any()
}

fn citation(method: Method, stage: Stage) -> Str {
  match stage {
    :period => method.rule.citation
    :first_roll | :last_roll => method.rule.roll.citation
    :delivery => method.delivery.citation
  }
}

fn moved_by(court: Court, recount: Recount) -> Str {
  citation(court.rulebook.methods[recount.count.method], recount.cause())
}

fn counted(method: Method, days: Int, skips: Kinds, from: i32, to: i32) -> Text {
  var names = List<Str>()
  if skips.weekends { names.push("weekends") }
  if skips.holidays { names.push("holidays") }
  if skips.closures { names.push("closures") }
  left_out: Text = match names.size {
    0 => ""
    3 => ", counting only open days,"
    else => ", not counting {names.join(" or ")},"
  }

  side = if method.rule.direction is :forward { "after" } else { "before" }
  "{days.with_noun("day", "days")} {side} {date_of(from)}{left_out} is {date_of(to)}"
}

fn sentences(court: Court, recount: Recount) -> List<Text> {
  Recount { count, was, now } = recount
  method = court.rulebook.methods[count.method]
  var found = List<Text>()
  for stage in Stage.all {
    (from, to) = (now.before(stage, count.start), now.after(stage))
    if stage is not :period and from == to { continue }
    var sentence = match stage {
      :period => counted(method, count.period, method.rule.skips, from, to)
      :delivery => "for delivery by {method.delivery_name}, "
        + counted(method, method.delivery.days, method.delivery.skips, from, to)
      :first_roll | :last_roll => {
        reason = court.now.schedule.why_closed(from) else panic("only a closed day is rolled")
        "the court is closed on {date_of(from)} ({reason}), "
          + "so that rolls {method.rule.roll.direction.name} to {date_of(to)}"
      }
    }

    is_roll = stage is :first_roll | :last_roll
    if stage == recount.cause() and not (is_roll and was.after(stage) == from) {
      first = if to > from { from + 1 } else { from - 1 }
      var names = List<Str>()
      for closure in court.new_closures {
        if closure.days.first <= max(first, to) and min(first, to) <= closure.days.last {
          names.push_unique(closure.name)
        }
      }

      sentence.add(" (it was {date_of(was.after(stage))} before the closure: {names.join(", ")})")
    }

    found.push("{citation(method, stage)}: {sentence}.")
  }

  found
}

data Conflict { deadline: Deadline, label: Text, explanation: Text }

fn conflicts_in(court: Court, today: Day, deadlines: [Deadline]) -> List<Conflict> {
  var early = List<Conflict>(), crossing = List<Conflict>(), closed = List<Conflict>()
  var against = List<Conflict>(), past = List<Conflict>()
  orders = deadlines.filter(other => other.fixed is not none).sorted_by(order => order.now)
  for deadline in deadlines {
    (name, was, now) = (deadline.filing, date_of(deadline.was), date_of(deadline.now))
    for filing in deadlines {
      if deadline.answers != filing.filing or deadline.now >= filing.now { continue }
      history = if deadline.was < filing.was { " That was also so before the closure." } else { "" }
      explanation = "{name} is due on {now}, before the filing that it answers: "
        + "{filing.filing}, due on {date_of(filing.now)}.{history}"
      early.push(Conflict { deadline, label: "reply before filing", explanation })
    }

    for order in orders {
      fixed = date_of(order.now)
      if (was < fixed, was > fixed) == (now < fixed, now > fixed) { continue }
      side = if now < fixed { "before" } else if now == fixed { "on" } else { "after" }
      explanation = "{name} moved from {was} to {now}, so it is now {side} the date that a judge "
        + "fixed for {order.filing}, {fixed}."
      crossing.push(Conflict { deadline, label: "crosses fixed date", explanation })
    }

    if deadline.fixed is some(day) and court.now.schedule.why_closed(day) is some(reason) {
      explanation = "A judge fixed {name} for {now}, when the court is closed ({reason})."
      closed.push(Conflict { deadline, label: "fixed on closed day", explanation })
    }

    if deadline.fixed is some(day)
        and deadline.recount is some(recount)
        and recount.now.due != recount.was.due
        and recount.now.due != day {
      explanation = "A judge fixed {name} for {now}. Without that order, {moved_by(court, recount)}"
        + " would move it from {date_of(recount.was.due)} to {date_of(recount.now.due)}."
      against.push(Conflict { deadline, label: "fixed against count", explanation })
    }

    if now != was and deadline.now < today {
      explanation = "{name} moved from {was} to {now}, which has already passed."
      past.push(Conflict { deadline, label: "moved into past", explanation })
    }
  }

  early + crossing + closed + against + past
}

fn sheet_row(cells: [Text]) -> Text {
  var sheet = csv.Writer.for_people(',', [:words])
  for cell in cells { sheet.write_cell(cell) }
  sheet.take_text()
}

// `text` is the whole of cases.csv.
pub fn results(court: Court, today: Day, text: Str) -> Results {
  var cases = read_cases(court, text)
  fill_in_dates(court, edit cases)

  var changes = "\u{feff}case,filing,line,old_date,new_date,moved_by,explanation\r\n"
  var conflicts = "\u{feff}case,filing,line,date,conflict,explanation\r\n"
  var notices = "", deadline_count = 0, change_count = 0, conflict_count = 0
  for number, deadlines in cases {
    moved = deadlines.filter(deadline => deadline.was != deadline.now)
    found = conflicts_in(court, today, deadlines)
    deadline_count += deadlines.size
    change_count += moved.size
    conflict_count += found.size
    if moved.size + found.size == 0 { continue }

    subject = if moved.is_empty() { "A SCHEDULING CONFLICT" } else { "CHANGED DEADLINES" }
    notices.add("{court.rulebook.court_name}\nNOTICE OF {subject}\n\n")
    notices.add("Date: {date_of(today)}\nTo all parties in case {number}\n")
    for closure in court.new_closures {
      (first, last) = (date_of(closure.days.first), date_of(closure.days.last))
      days = if first == last { "on {first}" } else { "from {first} through {last}" }
      notices.add("\nCourthouse closed {days}: {closure.name}.\n")
    }

    for deadline in moved {
      recount = deadline.recount else panic("a judge's date moved")
      (was, now) = ("{date_of(deadline.was)}", "{date_of(deadline.now)}")
      (rule, steps) = (moved_by(court, recount), sentences(court, recount))
      notices.add("\n{deadline.filing} is now due on {now}. {rule} moved it from {was}.\n")
      notices.add("  {steps.join("\n  ")}\n")
      changes.add(sheet_row([
        number,
        deadline.filing,
        "{deadline.line}",
        was,
        now,
        rule,
        steps.join(" "),
      ]))
    }

    if not found.is_empty() {
      notices.add("\nThe following may need an order of the court. ")
      notices.add("No date fixed by a judge has been moved.\n")
    }

    for conflict in found {
      Conflict { deadline, label, explanation } = conflict
      (line, date) = ("{deadline.line}", "{date_of(deadline.now)}")
      notices.add("  {explanation}\n")
      conflicts.add(sheet_row([number, deadline.filing, line, date, label, explanation]))
    }

    notices.add("\nClerk of the Court\n\u{c}")
  }

  summary = "{deadline_count.with_noun("deadline", "deadlines")} checked, "
    + "{change_count.with_commas()} changed, {conflict_count.with_noun("conflict", "conflicts")}\n"
  Results { summary, changes, conflicts, notices }
}
