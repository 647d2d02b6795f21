// A division depends on neither the targets nor the forecast's other times.
part of division

// One time of a forecast, under a budget.
pub spec data Situation { traffic: Forecast, time: Size, budget: Budget }

pub spec fn have_same_numbers(a: Situation, b: Situation) -> Bool {
  every path: [u8] {
    load.demand_at(entries_of(a.traffic.demands), path, a.time)
      == load.demand_at(entries_of(b.traffic.demands), path, b.time)
  }
}

// So a time is divided as a plain forecast of its numbers is, and as it would be with no targets.
pub proof fn same_numbers_divide_alike(
  a: Situation,
  b: Situation,
  a_tree: Allocation,
  b_tree: Allocation,
  capacity: Rate?,
) {
  require have_same_numbers(a, b), a.budget.differs_only_in_targets(b.budget)
  require is_division(a_tree, a.traffic, a.time, a.budget, capacity)
  require is_division(b_tree, b.traffic, b.time, b.budget, capacity)
  claim a_tree.admits_as(b_tree)

  prove every a_load: Load {
    every b_load: Load {
      if a_load.is_on(a.budget)
          and b_load.is_on(b.budget)
          and has_numbers(a_load, a.budget.name, a)
          and has_numbers(b_load, a.budget.name, b)
          and a_tree.divides(a_load)
          and b_tree.divides(b_load) {
        a_load.usable == b_load.usable
          and (a_tree.admitted != b_tree.admitted or a_tree.admits_as(b_tree))
      }
    }
  } by {
    loads_are_alike(a_load, b_load, a.budget, b.budget, a.budget.name, a, b)
    if a_tree.admitted == b_tree.admitted {
      allocation.like_loads_divide_alike(a_tree, b_tree, a_load, b_load)
    }
  }
}

spec fn has_numbers(loaded: Load, path: [u8], situation: Situation) -> Bool {
  loaded.has_demands(path, entries_of(situation.traffic.demands), situation.time)
}

proof fn loads_are_alike(
  a_load: Load,
  b_load: Load,
  a_budget: Budget,
  b_budget: Budget,
  path: [u8],
  a: Situation,
  b: Situation,
) {
  require a_load.is_on(a_budget), b_load.is_on(b_budget), a_budget.differs_only_in_targets(b_budget)
  require have_same_numbers(a, b), has_numbers(a_load, path, a), has_numbers(b_load, path, b)
  claim a_load.is_like(b_load)

  prove every i in 0..a_load.children.size { a_load.children[i].is_like(b_load.children[i]) } by {
    loads_are_alike(
      a_load.children[i],
      b_load.children[i],
      a_budget.children[i],
      b_budget.children[i],
      load.path_below(path, a_load.children[i].name),
      a,
      b,
    )
  }
}
