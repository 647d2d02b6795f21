// Sums up a schedule by its stretches, which are the runs of times between one switch and the next.
import ./schedule { Row }

// Its times are positions in the schedule. A quieter time can have trouble when the peak doesn't.
pub data Stretch {
  first: Size,
  last: Size,
  level: Size,
  is_held: Bool,
  peak: Size,           // The first time that has the most demand.
  most_short: Size,     // The first time that has the largest shortfall, which may be 0.
  first_missed: Size?,  // The first time that misses a guarantee.
}

// Returns the longest runs of times that have one level, and are all held or all not held.
pub fn split(rows: [Row]) -> List<Stretch> {
  claim terminates
  claim never panics
  claim every span in result { span.sums_up(rows) and span.is_longest(rows) }

  // Every time is in a stretch, and in no other, since each ends before any later one starts.
  claim every time in 0..rows.size {
    any span in result { span.first <= time <= span.last }
  }

  claim are_in_order(result)

  var stretches = List<Stretch>(), first = 0
  for time, row in rows {
    invariant if first < rows.size {
      (first == 0 or not are_alike(rows[first - 1], rows[first]))
        and every at in first..time + 1 { are_alike(rows[at], rows[first]) }
    }

    // The stretches so far are finished, and all end before the one that's open.
    invariant every span in stretches {
      span.sums_up(rows) and span.is_longest(rows) and span.last < first
    }

    invariant every at in 0..first {
      any span in stretches { span.first <= at <= span.last }
    }

    if rows.get(time + 1) is some(next)
        and next.level == row.level
        and next.is_held() == row.is_held() {
      continue
    }

    stretches.push(sum_up(rows, first, time))
    first = time + 1
  }

  stretches
}

fn sum_up(rows: [Row], first: Size, last: Size) -> Stretch {
  proved require first <= last < rows.size
  proved require every time in first..last + 1 { are_alike(rows[time], rows[first]) }
  claim result.first == first and result.last == last and result.sums_up(rows)

  // Each search finds the earliest of the times that tie.
  run = rows[first..last + 1]
  busiest = run.find_max_by(row => row.outcome.demand) else never
  most_short = run.find_max_by(row => row.outcome.shortfall) else never
  Stretch {
    first,
    last,
    level: run[0].level,
    is_held: run[0].is_held(),
    peak: first + busiest,
    most_short: first + most_short,
    first_missed: run.find_where(row => row.outcome.misses_guarantee).map(at => first + at),
  }
}

spec fn Stretch.sums_up(self, rows: [Row]) -> Bool {
  @first <= @peak <= @last < rows.size
    and (every time in @first..@last + 1 {
      rows[time].level == @level and (rows[time].held_for > 0) == @is_held
    })
    and @has_first_peak(rows)
    and @has_first_most_short(rows)
    and @has_first_missed(rows)
}

// Whether no time has more demand than the peak, and no earlier time has as much.
spec fn Stretch.has_first_peak(self, rows: [Row]) -> Bool {
  @first <= @peak <= @last < rows.size
    and (every time in @first..@last + 1 {
      rows[time].outcome.demand <= rows[@peak].outcome.demand
    })
    and every time in @first..@peak { rows[time].outcome.demand < rows[@peak].outcome.demand }
}

// Whether no time has a larger shortfall than the one it names, and no earlier time's is as large.
spec fn Stretch.has_first_most_short(self, rows: [Row]) -> Bool {
  @first <= @most_short <= @last < rows.size
    and (every time in @first..@last + 1 {
      rows[time].outcome.shortfall <= rows[@most_short].outcome.shortfall
    })
    and every time in @first..@most_short {
      rows[time].outcome.shortfall < rows[@most_short].outcome.shortfall
    }
}

// Whether it names the first time that misses a guarantee, or else none does.
spec fn Stretch.has_first_missed(self, rows: [Row]) -> Bool {
  @last < rows.size
    and (if @first_missed is some(missed) {
      @first <= missed <= @last and rows[missed].outcome.misses_guarantee
    })
    and every time in @first..(@first_missed else @last + 1) {
      not rows[time].outcome.misses_guarantee
    }
}

// Whether neither the time before it nor the time after it could be added to it.
spec fn Stretch.is_longest(self, rows: [Row]) -> Bool {
  @first <= @last < rows.size
    and (@first == 0 or not are_alike(rows[@first - 1], rows[@first]))
    and (@last == rows.size - 1 or not are_alike(rows[@last], rows[@last + 1]))
}

spec fn are_in_order(stretches: [Stretch]) -> Bool {
  every later in 0..stretches.size {
    every earlier in 0..later { stretches[earlier].last < stretches[later].first }
  }
}

spec fn are_alike(a: Row, b: Row) -> Bool {
  a.level == b.level and (a.held_for > 0) == (b.held_for > 0)
}
