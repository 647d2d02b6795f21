// Gives each of a forecast's times a level, by choosing and holding.
import ./allocation { Allocation }
import ./division { divide, is_division }
import ./forecast { Forecast }
import ./plan { Resolved }
import ./summary { Outcome, Trial }
import ./units { Rate }

// One time, at the level that it's given.
pub type Row {
  pub readonly outcome: Outcome,
  pub readonly level: Size,
  pub readonly held_for: Int,  // How many times in a row have been held, ending with this one.
  // One for each level, from mildest to worst. A whole night's would take too much memory to keep.
  trials: ProofOnly<List<Trial>>,
} where held_for >= 0
  claim @level < @trials.size and @outcome == @trials[@level].outcome
  // Held or not, no other level would give smaller shortfalls, compared from the largest down.
  claim every other in @trials { @trials[@level].ranked <= other.ranked }
  // No other level would help one service at no cost to any other.
  claim every other in @trials {
    if other.is_no_worse_for_any(@trials[@level]) { other.shortfalls == @trials[@level].shortfalls }
  }
  // Holding never adds to any service's shortfall.
  claim every pick in 0..@trials.size {
    if is_pick(@trials, pick) { @trials[@level].is_no_worse_for_any(@trials[pick]) }
  }
  // It's held exactly if it has a worse level than it needs.
  claim (@held_for > 0)
    == any milder in 0..@level { @trials[milder].ranked <= @trials[@level].ranked }

pub fn Row.is_held(self) -> Bool { @held_for > 0 }

// Chooses among the levels for each time. If there's only one, every time gets it.
pub fn make(traffic: Forecast, levels: [Resolved], capacity: Rate?, hold: Int) -> List<Row> {
  proved require levels.size > 0
  claim terminates
  claim never panics except ["deep recursion"]

  // Each row is judged on its own time's trees, and gets the level that the rule gives it.
  claim if succeeds {
    result.size == traffic.time_count() and every time, row in result {
      row.level < levels.size
        and are_trials_of(row.trials, traffic, time, levels, capacity)
        and row.follows(result[..time].last(), hold)
    }
  }

  var rows = List<Row>()
  for time in 0..traffic.time_count() {
    invariant rows.size == time and every at, row in rows {
      are_trials_of(row.trials, traffic, at, levels, capacity)
        and row.follows(rows[..at].last(), hold)
    }

    trials = try_levels(traffic, time, levels, capacity)
    row = choose(trials, rows.last(), hold)
    rows.push(row)
  }

  rows
}

fn try_levels(traffic: Forecast, time: Size, levels: [Resolved], capacity: Rate?) -> List<Trial> {
  proved require time < traffic.time_count()
  claim if succeeds { are_trials_of(result, traffic, time, levels, capacity) }

  levels.map(level => Trial.of(divide(traffic, time, level.budget, capacity)))
}

// Whether each trial sums up this time's tree at its level.
spec fn are_trials_of(
  trials: [Trial],
  traffic: Forecast,
  time: Size,
  levels: [Resolved],
  capacity: Rate?,
) -> Bool {
  trials.size == levels.size and every i, level in levels {
    any tree: Allocation {
      is_division(tree, traffic, time, level.budget, capacity) and trials[i].sums_up(tree)
    }
  }
}

// Whether it's held exactly when it may be. Row's claims leave any other row only one level.
spec fn Row.follows(self, previous: Row?, hold: Int) -> Bool {
  if previous is some(last) and last.held_for < hold and may_hold(@trials, last.level) {
    return @level == last.level and @held_for == last.held_for + 1
  }

  @held_for == 0
}

// Whether the pick is milder than this level, and no service has a larger shortfall here.
spec fn may_hold(trials: [Trial], level: Size) -> Bool {
  level < trials.size and any pick in 0..level {
    is_pick(trials, pick) and trials[level].is_no_worse_for_any(trials[pick])
  }
}

// Whether no level does better than this one, and no milder one does as well.
spec fn is_pick(trials: [Trial], level: Int) -> Bool {
  0 <= level < trials.size
    and (every other in trials { trials[level].ranked <= other.ranked })
    and every milder in 0..level { trials[level].ranked < trials[milder].ranked }
}

fn choose(trials: List<Trial>, previous: read Row?, hold: Int) -> Row {
  proved require trials.size > 0
  proved require if previous is some(last) { last.level < trials.size }
  claim result.trials == trials and result.follows(previous, hold)

  // This finds the first of those that tie, which is the mildest.
  pick = trials.find_min_by(trial => trial.ranked[..]) else never
  prove every other in trials {
    if other.is_no_worse_for_any(trials[pick]) { other.shortfalls == trials[pick].shortfalls }
  } by {
    summary.a_free_gain_ranks_better(other, trials[pick])
  }

  var level = pick, held_for = 0

  // No level does better than the pick, so one that's no worse for any service is the same for all.
  if previous is some(last)
      and pick < last.level
      and trials[last.level].shortfalls == trials[pick].shortfalls
      and last.held_for < hold {
    level = last.level
    held_for = last.held_for + 1
  }

  Row { outcome: trials[level].outcome, level, held_for, trials: proof_only(trials) }
}
