// Divides the capacity for one of a forecast's times, under one level's budget.
part proofs/division

import ./allocation { Allocation }
import ./budget { Budget }
import ./forecast { Forecast }
import ./load { Load, entries_of }
import ./units { Rate }

// Every tree and every row comes from here, whether or not the forecast has times.
pub fn divide(traffic: Forecast, time: Size, budget: Budget, capacity: Rate?) -> Allocation {
  proved require time < traffic.time_count()
  claim if succeeds { is_division(result, traffic, time, budget, capacity) }

  // No demand is above the largest Int, so that much capacity is as good as unlimited.
  allocation.allocate(traffic.apply(time, budget), capacity else Int.max_value())
}

// Whether the tree divides the capacity by the rule, under this budget and this time's demands.
pub spec fn is_division(
  tree: Allocation,
  traffic: Forecast,
  time: Size,
  budget: Budget,
  capacity: Rate?,
) -> Bool {
  any loaded: Load {
    loaded.is_on(budget)
      and loaded.has_demands(budget.name, entries_of(traffic.demands), time)
      and tree.divides(loaded)
      and tree.admitted
        == if capacity is some(rate) { min(rate, loaded.usable) } else { loaded.usable }
  }
}
