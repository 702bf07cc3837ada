import sim
import ./calendar { Closing, Schedule, Weekday, date_of }
import ./fixtures { january, stormy_january }
import ./model

fn method_of(direction: Direction, skips: Kinds = Kinds {}, mail_days: Period = 0) -> Method {
  roll = Roll { citation: "R", direction, before_delivery: true }
  Method {
    rule: Rule { citation: "P", direction, skips, roll },
    delivery_name: "mail",
    delivery: Delivery { citation: "D", days: mail_days, skips: Kinds {} },
  }
}

// Returns the day of January after each stage.
fn stages(method: Method, start: Int, period: Period) -> List<Int> {
  count = Count { method: 0, start: january(start), period }
  [found] =
    trace_all(Calendar(stormy_january()), [method], [count]) else panic("one count, one trace")
  [found.period_end, found.rolled, found.delivery_end, found.end].map(
    day => Int(day) - january(1) + 1
  )
}

test "calendar days roll past the storm, in either direction" {
  expect stages(method_of(:forward), 5, 7) == [12, 14, 14, 14]
  expect stages(method_of(:backward), 20, 7) == [13, 11, 11, 11]
}

test "a rule chooses whether closure days are counted" {
  expect stages(method_of(:forward, all_kinds), 8, 5) == [20, 20, 20, 20]
  expect stages(method_of(:forward, Kinds { ..all_kinds, closures: false }), 8, 5)
    == [15, 15, 15, 15]
  expect stages(method_of(:forward, Kinds { closures: true }), 8, 6) == [16, 19, 19, 19]
}

test "days for mail are added after a roll, or before it" {
  var method = method_of(:forward, mail_days: 3)
  expect stages(method, 5, 7) == [12, 14, 17, 19]
  method.rule.roll.before_delivery = false
  expect stages(method, 5, 7) == [12, 12, 15, 15]
}

test "a backward count may roll forward" {
  var method = method_of(:backward)
  method.rule.roll.direction = :forward
  expect stages(method, 20, 8) == [12, 14, 14, 14]
}

test "a period of no days still leaves a closed day" {
  expect stages(method_of(:forward, all_kinds), 12, 0) == [12, 14, 14, 14]
}

fn any_closings() -> List<Closing> {
  List.filled_by(Sim.below(6), _ => {
    first = i32(Sim.below(100) - 50)
    Closing { name: "Closed", days: Span { first, last: first + i32(sim.one_of([0, 1, 2, 20])) } }
  })
}

test "agrees with a clerk who counts singly" (weekend: List<Weekday>, rules: [(Rule, Kinds); 2]) {
  known = Span { first: -70, last: 70 }
  schedule = Schedule { known, weekend, holidays: any_closings(), closures: any_closings() }
  methods = rules.map(((rule, skips)) => Method {
    rule,
    delivery_name: "mail",
    delivery: Delivery { citation: "D", days: i32(Sim.below(6)), skips },
  })

  counts = List.filled_by(sim.one_of([0, 1, 5, 2 * lanes + 1]), _ => Count {
    method: Sim.below(2),
    start: i32(Sim.below(80) - 40),
    period: i32(Sim.below(20)),
  })

  traces = trace_all(Calendar(schedule), methods, counts)
  expect traces.size == counts.size
  for at, count in counts {
    expected = model.due_date(schedule, methods[count.method], date_of(count.start), count.period)
    expect traces[at].is_within(known) == (expected is not none)
    if expected is some(date) {
      expect date_of(traces[at].end) == date and not model.is_closed(schedule, date)
    }
  }
}
