// Sums up a whole tree: its totals, whether it misses a guarantee, and its services' shortfalls.
part proofs/summary

import ./allocation { Allocation }
import ./load { path_below }
import ./units { Rate }

// What a schedule shows of one time's tree.
pub data Outcome {
  demand: Rate,
  admitted: Rate,
  misses_guarantee: Bool,  // Whether any service does.
  shortfall: Rate,         // The largest.
  short_path: Text,        // The first service that has that shortfall.
}

// How one time would go at one level.
pub type Trial {
  pub readonly outcome: Outcome,
  // Every service's, in the order that they're written.
  pub readonly shortfalls: List<Rate>,
  // The same, from largest to smallest, which is how levels are compared.
  pub readonly ranked: List<Rate>,
}
  claim is_permutation(@ranked, @shortfalls) and @ranked.sorted((a, b) => a > b)

pub fn Trial.of(top: Allocation) -> Trial {
  claim result.sums_up(top)

  shortfalls = list_shortfalls(top)
  ranked = shortfalls.sorted_by(shortfall => -shortfall)
  outcome = Outcome {
    demand: top.demand,
    admitted: top.admitted,
    misses_guarantee: misses_any_guarantee(top),
    shortfall: ranked[0],
    short_path: first_short_by(top, ranked[0]) else never,
  }

  Trial { outcome, shortfalls, ranked }
}

pub spec fn Trial.sums_up(self, tree: Allocation) -> Bool {
  @outcome.sums_up(tree) and @shortfalls == shortfalls_in(tree)
}

spec fn Outcome.sums_up(self, tree: Allocation) -> Bool {
  @demand == tree.demand
    and @admitted == tree.admitted
    and @misses_guarantee == has_missed_guarantee(tree)
    and is_short_by(tree, @short_path, @shortfall)
    and every shortfall in shortfalls_in(tree) { shortfall <= @shortfall }
}

pub spec fn Trial.is_no_worse_for_any(self, other: Trial) -> Bool {
  @shortfalls.size == other.shortfalls.size
    and every service, shortfall in @shortfalls { shortfall <= other.shortfalls[service] }
}

fn misses_any_guarantee(service: Allocation) -> Bool {
  claim result == has_missed_guarantee(service)

  service.misses_guarantee() or service.children.any(misses_any_guarantee)
}

spec fn has_missed_guarantee(service: Allocation) -> Bool {
  (service.admitted < service.limits.guarantee and service.admitted < service.usable)
    or any child in service.children { has_missed_guarantee(child) }
}

pub fn list_shortfalls(top: Allocation) -> List<Rate> {
  claim result == shortfalls_in(top)

  var shortfalls = List<Rate>()
  add_shortfalls(edit shortfalls, top)
  shortfalls
}

fn add_shortfalls(edit shortfalls: List<Rate>, service: Allocation) {
  claim shortfalls == old shortfalls + shortfalls_in(service)

  shortfalls.push(service.shortfall())
  for child in service.children { add_shortfalls(edit shortfalls, child) }
}

// The shortfall of this service and of each below it, in the order that they're written.
pub spec fn shortfalls_in(service: Allocation) -> [Int] {
  [service.shortfall()] + service.children.flat_map(child => shortfalls_in(child))
}

// Returns the path of the first service that's short by this much. A parent is written first.
fn first_short_by(service: Allocation, shortfall: Rate) -> Text? {
  claim (result is not none) == shortfalls_in(service).has(shortfall)
  claim if result is some(path) { is_short_by(service, path, shortfall) }

  if service.shortfall() == shortfall { return service.name }
  for child in service.children {
    if first_short_by(child, shortfall) is some(path) { return "{service.name}/{path}" }
  }

  none
}

// Whether the path leads from this service to one that's short by this much.
spec fn is_short_by(service: Allocation, path: [u8], amount: Int) -> Bool {
  (path == service.name and service.shortfall() == amount) or any child in service.children {
    any rest: [u8] {
      path == path_below(service.name, rest) and is_short_by(child, rest, amount)
    }
  }
}
