// Applies counting rules: a period, a roll past closed days, days for delivery, and another roll.
import ./calendar { Calendar, Day, Kinds, Span, all_kinds }
import ./sweep { Direction, Period, Row, count_days, lanes, roll_days }

// How a period is counted from its starting day, which is itself never counted.
pub data Rule { citation: Text, direction: Direction, skips: Kinds, roll: Roll }

// Which way a deadline leaves a closed day, and whether it also does so before the days for
// delivery are added.
pub data Roll { citation: Text, direction: Direction, before_delivery: Bool }

// Extra days for a delivery method. They run in the same direction as the period.
pub data Delivery { citation: Text, days: Period, skips: Kinds }

// A rule, with one of its delivery methods.
pub data Method { rule: Rule, delivery_name: Text, delivery: Delivery }

// `method` is a position in the court's list of methods.
pub data Count { method: Size, start: Day, period: Period }

// Where a count stood after each stage. These days may be outside the calendar.
pub data Trace { period_end: i32, rolled: i32, delivery_end: i32, due: i32 }

pub type Stage = period | first_roll | delivery | last_roll

pub fn Trace.before(self, stage: Stage, start: Day) -> i32 {
  match stage {
    :period => start
    :first_roll => @period_end
    :delivery => @rolled
    :last_roll => @delivery_end
  }
}

pub fn Trace.after(self, stage: Stage) -> i32 {
  match stage {
    :period => @period_end
    :first_roll => @rolled
    :delivery => @delivery_end
    :last_roll => @due
  }
}

// A day outside the calendar is counted as open, which may be wrong. So only trust a trace that
// stays within it.
pub fn Trace.is_within(self, known: Span) -> Bool {
  known.has(@period_end) and known.has(@rolled) and known.has(@delivery_end) and known.has(@due)
}

// Returns the trace of each count, in the same order.
pub fn trace_all(calendar: Calendar, methods: [Method], counts: [Count]) -> List<Trace> {
  // The lanes of a row have to skip the same days, so they all use one method.
  var positions_by_method = List.filled(methods.size, List<Size>())
  for at, count in counts { positions_by_method[count.method].push(at) }

  var traces = List.filled(counts.size, Trace { period_end: 0, rolled: 0, delivery_end: 0, due: 0 })
  for index, method in methods {
    for positions in positions_by_method[index].chunks(lanes) {
      trace_row(calendar, method, counts, positions, edit traces)
    }
  }

  traces
}

// Fills in `traces` at up to a row of positions.
fn trace_row(
  calendar: Calendar,
  method: Method,
  counts: [Count],
  positions: [Size],
  edit traces: [Trace],
) {
  require 0 < positions.size <= lanes

  // Spare lanes repeat the last count, so that they don't widen the range of days to visit.
  var starts: Row = [0; lanes], periods: Row = [0; lanes]
  for k in 0..lanes {
    count = counts[positions[min(k, positions.size - 1)]]
    starts[k] = count.start
    periods[k] = count.period
  }

  Method { rule, delivery, .. } = method
  closed = calendar.closed_days(all_kinds)
  period_ends = count_days(calendar.closed_days(rule.skips), rule.direction, starts, periods)
  rolled = if rule.roll.before_delivery {
    roll_days(closed, rule.roll.direction, period_ends)
  } else {
    period_ends
  }

  extra_days: Row = [delivery.days; lanes]
  delivery_ends =
    count_days(calendar.closed_days(delivery.skips), rule.direction, rolled, extra_days)
  due = roll_days(closed, rule.roll.direction, delivery_ends)

  for k, at in positions {
    traces[at] = Trace {
      period_end: period_ends[k],
      rolled: rolled[k],
      delivery_end: delivery_ends[k],
      due: due[k],
    }
  }
}
