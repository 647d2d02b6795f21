// Sums up a schedule by its stretches, which are the runs of times between one switch and the next.
import ./schedule { Outcome, Row }

// `first`, `last` and `peak` are times, as positions in the schedule.
pub data Stretch {
  first: Size,
  last: Size,
  level: Size,
  is_held: Bool,
  peak: Size,
  // The demand and what's admitted are the peak's. The rest is the worst of any of the times, since
  // a quieter time can fall short when the peak doesn't.
  outcome: Outcome,
}

// Returns the longest runs of times that have one level, and are all held or all not held.
pub fn split(rows: [Row]) -> List<Stretch> {
  var stretches = List<Stretch>(), first = 0
  for time, row in rows {
    if rows.get(time + 1) is some(next)
        and next.level == row.level
        and next.is_held() == row.is_held() {
      continue
    }

    stretches.push(sum_up(rows, first, time))
    first = time + 1
  }

  stretches
}

fn sum_up(rows: [Row], first: Size, last: Size) -> Stretch {
  proved require first <= last < rows.size

  // Each search finds the earliest of the times that tie.
  run = rows[first..last + 1]
  busiest = run.find_max_by(row => row.outcome().demand) else never
  worst = run.find_max_by(row => row.outcome().shortfall) else never
  Stretch {
    first,
    last,
    level: run[0].level,
    is_held: run[0].is_held(),
    peak: first + busiest,
    outcome: Outcome {
      demand: run[busiest].outcome().demand,
      admitted: run[busiest].outcome().admitted,
      misses_guarantee: run.any(row => row.outcome().misses_guarantee),
      shortfall: run[worst].outcome().shortfall,
      short_path: run[worst].outcome().short_path,
    },
  }
}
