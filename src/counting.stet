// Applies counting rules: a period, a roll past closed days, days for delivery, and another roll.
import ./calendar { Calendar, Day, Kinds, Span, all_kinds }
import ./sweep {
  Direction, Lanes, Period, count_days, counted_singly, lanes, roll_days, rolled_singly,
}

// How a period is counted from its starting day, which is itself never counted.
pub data Rule { citation: Text, direction: Direction, skips: Kinds, roll: Roll }

// Which way a deadline leaves a closed day, and whether it also does so before the days for
// delivery are added.
pub data Roll { citation: Text, direction: Direction, before_delivery: Bool }

// Extra days for a delivery method. They run in the same direction as the period.
pub data Delivery { citation: Text, days: Period, skips: Kinds }

// A rule, with one of its delivery methods.
pub data Method { rule: Rule, delivery_name: Text, delivery: Delivery }

// `method` is a position in the court's list of methods.
pub data Count { method: Size, start: Day, period: Period }

// Where a count stood after each stage. These days may be outside the calendar. `end` isn't always
// a deadline's date, since a judge may have fixed another, or it may be brought up.
pub data Trace { period_end: i32, rolled: i32, delivery_end: i32, end: i32 }

pub type Stage = period | first_roll | delivery | last_roll

pub fn Method.citation(self, stage: Stage) -> Str {
  match stage {
    :period => @rule.citation
    :first_roll | :last_roll => @rule.roll.citation
    :delivery => @delivery.citation
  }
}

pub fn Trace.before(self, stage: Stage, start: Day) -> i32 {
  match stage {
    :period => start
    :first_roll => @period_end
    :delivery => @rolled
    :last_roll => @delivery_end
  }
}

pub fn Trace.after(self, stage: Stage) -> i32 {
  match stage {
    :period => @period_end
    :first_roll => @rolled
    :delivery => @delivery_end
    :last_roll => @end
  }
}

// A day outside the calendar is counted as open, which may be wrong. So only trust a trace that
// stays within it.
pub fn Trace.is_within(self, known: Span) -> Bool {
  known.has(@period_end) and known.has(@rolled) and known.has(@delivery_end) and known.has(@end)
}

pub spec data Stops { period_end: Int, rolled: Int, delivery_end: Int, end: Int }

// Where someone would get to in each stage by counting one day at a time.
pub spec fn stops_singly(calendar: Calendar, method: Method, start: Int, period: Int) -> Stops {
  (rule, delivery) = (method.rule, method.delivery)
  closed = calendar.closed_days(all_kinds)
  period_end = counted_singly(calendar.closed_days(rule.skips), rule.direction, start, period)
  rolled = if rule.roll.before_delivery {
    rolled_singly(closed, rule.roll.direction, period_end)
  } else {
    period_end
  }

  delivery_end =
    counted_singly(calendar.closed_days(delivery.skips), rule.direction, rolled, delivery.days)
  end = rolled_singly(closed, rule.roll.direction, delivery_end)
  Stops { period_end, rolled, delivery_end, end }
}

pub spec fn is_counted_singly(
  calendar: Calendar,
  method: Method,
  count: Count,
  found: Trace,
) -> Bool {
  stops = stops_singly(calendar, method, count.start, count.period)
  found.period_end == stops.period_end
    and found.rolled == stops.rolled
    and found.delivery_end == stops.delivery_end
    and found.end == stops.end
}

// Returns the trace of each count, in the same order.
pub fn trace_all(calendar: Calendar, methods: [Method], counts: [Count]) -> List<Trace> {
  claim result.size == counts.size
  claim every at, count in counts {
    count.method < methods.size
      and is_counted_singly(calendar, methods[count.method], count, result[at])
  }

  // The lanes have to skip the same days, so they all use one method.
  groups = positions_by_method(methods.size, counts)
  var traces = List.filled(counts.size, Trace { period_end: 0, rolled: 0, delivery_end: 0, end: 0 })
  for index, method in methods {
    invariant every at, count in counts {
      if count.method < index {
        is_counted_singly(calendar, methods[count.method], count, traces[at])
      }
    }

    trace_group(calendar, method, counts, groups[index], edit traces)
  }

  traces
}

// A count that has to wait for another's date gets all the lanes to itself. They take as long as
// the span of their dates, and those of two chains can drift far apart.
pub fn trace_one(calendar: Calendar, method: Method, count: Count) -> Trace {
  claim is_counted_singly(calendar, method, count, result)

  var traces = [Trace { period_end: 0, rolled: 0, delivery_end: 0, end: 0 }]
  trace_lanes(calendar, method, [count], [0], edit traces)
  traces[0]
}

fn positions_by_method(methods: Size, counts: [Count]) -> List<List<Size>> {
  claim result.size == methods and every count in counts { count.method < methods }
  claim every method, group in result {
    every at: Size {
      group.has(at) == (at < counts.size and counts[at].method == method)
    }
  }

  var groups = List.filled(methods, List<Size>())
  for next, count in counts { groups[count.method].push(next) }

  groups
}

// `traces` is right at these positions, and is the same as `before` at the others.
spec fn is_filled_in(
  calendar: Calendar,
  method: Method,
  counts: [Count],
  positions: [Size],
  before: [Trace],
  traces: [Trace],
) -> Bool {
  before.size == counts.size and traces.size == counts.size and every at, count in counts {
    if positions.has(at) {
      is_counted_singly(calendar, method, count, traces[at])
    } else {
      traces[at] == before[at]
    }
  }
}

fn trace_group(
  calendar: Calendar,
  method: Method,
  counts: [Count],
  positions: [Size],
  edit traces: [Trace],
) {
  require traces.size == counts.size
  claim is_filled_in(calendar, method, counts, positions, old traces, traces)

  var done: Size = 0
  while done < positions.size {
    end = min(done + lanes, positions.size)
    trace_lanes(calendar, method, counts, positions[done..end], edit traces)
    done = end
  }
}

fn trace_lanes(
  calendar: Calendar,
  method: Method,
  counts: [Count],
  positions: [Size],
  edit traces: [Trace],
) {
  require 0 < positions.size <= lanes, traces.size == counts.size
  claim is_filled_in(calendar, method, counts, positions, old traces, traces)

  // Spare lanes repeat the last count, so that they don't widen the range of days to visit.
  var starts: Lanes = [0; lanes], periods: Lanes = [0; lanes]
  for k in 0..lanes {
    invariant every lane in 0..k {
      at = positions[min(lane, positions.size - 1)]
      at < counts.size and starts[lane] == counts[at].start and periods[lane] == counts[at].period
    }

    count = counts[positions[min(k, positions.size - 1)]]
    starts[k] = count.start
    periods[k] = count.period
  }

  Method { rule, delivery, .. } = method
  closed = calendar.closed_days(all_kinds)
  period_ends = count_days(calendar.closed_days(rule.skips), rule.direction, starts, periods)
  rolled = if rule.roll.before_delivery {
    roll_days(closed, rule.roll.direction, period_ends)
  } else {
    period_ends
  }

  extra_days: Lanes = [delivery.days; lanes]
  delivery_ends =
    count_days(calendar.closed_days(delivery.skips), rule.direction, rolled, extra_days)
  ends = roll_days(closed, rule.roll.direction, delivery_ends)

  for k, at in positions {
    invariant is_filled_in(calendar, method, counts, positions[..k], old traces, traces)

    traces[at] = Trace {
      period_end: period_ends[k],
      rolled: rolled[k],
      delivery_end: delivery_ends[k],
      end: ends[k],
    }
  }
}
