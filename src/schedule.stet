// Divides each of a forecast's times, and gives it a level.
part proofs/schedule

import ./allocation { Allocation }
import ./budget { Budget }
import ./forecast { Forecast }
import ./load { Load, entries_of }
import ./plan { Resolved }
import ./units { Rate }

// What a schedule shows of one time's tree.
pub data Outcome {
  demand: Rate,
  admitted: Rate,
  misses_guarantee: Bool,  // Whether any service does.
  shortfall: Rate,         // The largest.
  short_path: Text,        // The first service that has that shortfall.
}

// One time: how each of the levels would do, from mildest to worst, and the one that it's given.
pub type Row {
  pub readonly outcomes: List<Outcome>,
  pub readonly level: Size,
  pub readonly held_for: Int,  // How many times in a row have been held, ending with this one.
} where level < outcomes.size and held_for >= 0
  // Held or not, no other level would give a smaller largest shortfall.
  claim every other in @outcomes { @outcomes[@level].shortfall <= other.shortfall }
  // It's held exactly if it has a worse level than it needs.
  claim (@held_for > 0)
    == any milder in 0..@level { @outcomes[milder].shortfall <= @outcomes[@level].shortfall }

pub fn Row.outcome(self) -> read Outcome { @outcomes[@level] }

pub fn Row.is_held(self) -> Bool { @held_for > 0 }

// Chooses among the levels for each time. If there's only one, every time gets it.
pub fn make(traffic: Forecast, levels: [Resolved], capacity: Rate?, hold: Int) -> List<Row> {
  proved require levels.size > 0
  claim terminates
  claim never panics except ["deep recursion"]

  // Each row is judged on its own time's trees, and gets the level that the rule gives it.
  claim if succeeds {
    result.size == traffic.time_count() and every time, row in result {
      row.is_of(traffic, time, levels, capacity) and row.follows(result[..time].last(), hold)
    }
  }

  var rows = List<Row>()
  for time in 0..traffic.time_count() {
    invariant rows.size == time and every at, row in rows {
      row.is_of(traffic, at, levels, capacity) and row.follows(rows[..at].last(), hold)
    }

    outcomes = levels.map(level => sum_up(divide(traffic, time, level.budget, capacity)))
    row = choose(outcomes, rows.last(), hold)
    rows.push(row)
  }

  rows
}

// Whether each outcome sums up this time's tree at its level.
spec fn Row.is_of(
  self,
  traffic: Forecast,
  time: Size,
  levels: [Resolved],
  capacity: Rate?,
) -> Bool {
  @outcomes.size == levels.size and every i, level in levels {
    any tree: Allocation {
      is_division(tree, traffic, time, level.budget, capacity) and @outcomes[i].sums_up(tree)
    }
  }
}

spec fn Outcome.sums_up(self, tree: Allocation) -> Bool {
  @demand == tree.demand
    and @admitted == tree.admitted
    and tree.has_one_short_by(@shortfall)
    and tree.has_none_short_by_over(@shortfall)
}

// Whether it's held exactly when it may be. Row's claims leave any other row only one level.
spec fn Row.follows(self, previous: Row?, hold: Int) -> Bool {
  if previous is some(last)
      and last.held_for < hold
      and is_needless_but_best(@outcomes, last.level) {
    return @level == last.level and @held_for == last.held_for + 1
  }

  @held_for == 0
}

// Whether no level does better than this one, and some milder one does as well.
spec fn is_needless_but_best(outcomes: [Outcome], level: Size) -> Bool {
  level < outcomes.size
    and (every other in outcomes { outcomes[level].shortfall <= other.shortfall })
    and any milder in 0..level { outcomes[milder].shortfall == outcomes[level].shortfall }
}

fn choose(take outcomes: List<Outcome>, previous: read Row?, hold: Int) -> Row {
  proved require outcomes.size > 0
  proved require if previous is some(last) { last.outcomes.size == outcomes.size }
  claim result.outcomes == old outcomes and result.follows(previous, hold)

  // This finds the first of those that tie, which is the mildest.
  pick = outcomes.find_min_by(outcome => outcome.shortfall) else never
  if previous is some(last)
      and pick < last.level
      and outcomes[last.level].shortfall <= outcomes[pick].shortfall
      and last.held_for < hold {
    return Row { outcomes, level: last.level, held_for: last.held_for + 1 }
  }

  Row { outcomes, level: pick, held_for: 0 }
}

// Every tree and every row comes from here, whether or not the forecast has times.
pub fn divide(traffic: Forecast, time: Size, budget: Budget, capacity: Rate?) -> Allocation {
  proved require time < traffic.time_count()
  claim if succeeds { is_division(result, traffic, time, budget, capacity) }

  // No demand is above the largest Int, so that much capacity is as good as unlimited.
  allocation.allocate(traffic.apply(time, budget), capacity else Int.max_value())
}

// Whether the tree divides the capacity by the rule, under this budget and this time's demands.
pub spec fn is_division(
  tree: Allocation,
  traffic: Forecast,
  time: Size,
  budget: Budget,
  capacity: Rate?,
) -> Bool {
  any loaded: Load {
    loaded.is_on(budget)
      and loaded.has_demands(budget.name, entries_of(traffic.demands), time)
      and tree.divides(loaded)
      and tree.admitted
        == if capacity is some(rate) { min(rate, loaded.usable) } else { loaded.usable }
  }
}

fn sum_up(top: Allocation) -> Outcome {
  claim result.sums_up(top)

  shortfall = top.largest_shortfall()
  Outcome {
    demand: top.demand,
    admitted: top.admitted,
    misses_guarantee: misses_any_guarantee(top),
    shortfall,
    short_path: first_short_by(top, shortfall) else never,
  }
}

fn misses_any_guarantee(service: Allocation) -> Bool {
  service.misses_guarantee() or service.children.any(misses_any_guarantee)
}

// Returns the path of the first service that's short by this much. A parent is written first.
fn first_short_by(service: Allocation, shortfall: Rate) -> Text? {
  claim (result is not none) == service.has_one_short_by(shortfall)

  if service.shortfall() == shortfall { return service.name }
  for child in service.children {
    if first_short_by(child, shortfall) is some(path) { return "{service.name}/{path}" }
  }

  none
}
