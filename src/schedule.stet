// Divides each of a forecast's times, and sums it up in a row.
import ./allocation { Allocation }
import ./budget { Budget }
import ./forecast { Forecast }
import ./load { Load, entries_of }
import ./units { Rate }

// What a schedule shows of one time's tree.
pub data Outcome {
  demand: Rate,
  admitted: Rate,
  misses_guarantee: Bool,  // Whether any service does.
  shortfall: Rate,         // The largest.
  short_path: Text,        // The first service that has that shortfall.
}

pub fn make(traffic: Forecast, budget: Budget, capacity: Rate?) -> List<Outcome> {
  var rows = List<Outcome>()
  for time in 0..traffic.time_count() { rows.push(sum_up(divide(traffic, time, budget, capacity))) }
  rows
}

// Every tree and every row comes from here, whether or not the forecast has times.
pub fn divide(traffic: Forecast, time: Size, budget: Budget, capacity: Rate?) -> Allocation {
  proved require time < traffic.time_count()
  claim if succeeds { is_division(result, traffic, time, budget, capacity) }

  // No demand is above the largest Int, so that much capacity is as good as unlimited.
  allocation.allocate(traffic.apply(time, budget), capacity else Int.max_value())
}

// Whether the tree divides the capacity by the rule, under this budget and this time's demands.
pub spec fn is_division(
  tree: Allocation,
  traffic: Forecast,
  time: Size,
  budget: Budget,
  capacity: Rate?,
) -> Bool {
  any loaded: Load {
    loaded.is_on(budget)
      and loaded.has_demands(budget.name, entries_of(traffic.demands), time)
      and tree.divides(loaded)
      and tree.admitted
        == if capacity is some(rate) { min(rate, loaded.usable) } else { loaded.usable }
  }
}

fn sum_up(top: Allocation) -> Outcome {
  shortfall = top.largest_shortfall()
  Outcome {
    demand: top.demand,
    admitted: top.admitted,
    misses_guarantee: misses_any_guarantee(top),
    shortfall,
    short_path: first_short_by(top, shortfall) else panic("some service has the largest shortfall"),
  }
}

fn misses_any_guarantee(service: Allocation) -> Bool {
  service.misses_guarantee() or service.children.any(misses_any_guarantee)
}

// Returns the path of the first service that's short by this much. A parent is written first.
fn first_short_by(service: Allocation, shortfall: Rate) -> Text? {
  if service.shortfall() == shortfall { return service.name }
  for child in service.children {
    if first_short_by(child, shortfall) is some(path) { return "{service.name}/{path}" }
  }

  none
}
