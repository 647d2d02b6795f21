// A budget with the forecast demand on each of its services.
import ./budget { Budget, Limits }
import ./units { Rate }

pub type Load {
  pub readonly name: Text,
  pub readonly limits: Limits,
  pub readonly demand: Rate,
  // The most that it could admit. A ceiling further down can keep this below both its own ceiling
  // and its demand, and then capacity that it was given beyond this would be stranded.
  pub readonly usable: Rate,
  pub readonly children: List<Load>,
}
  claim @children.is_empty() or @demand == @children.sum(child => child.demand)
  claim @usable == capped(
    @limits,
    if @children.is_empty() { @demand } else { @children.sum(child => child.usable) },
  )
  claim @usable <= @demand
  claim @children.sum(child => child.limits.guarantee) <= @limits.guarantee
  claim @limits.allows(@limits.guarantee)

pub spec fn capped(limits: Limits, rate: Int) -> Int {
  if limits.ceiling is some(ceiling) { min(rate, ceiling) } else { rate }
}

// Each case holds the service's path.
pub type Misfit = no_demand(Text) | too_much_demand(Text)

// The demands on each service that has no children, by its path, as in "shop/search". A service has
// one for each time.
pub type Demands = Map<Text, List<Rate>>

pub fn Load.of(budget: Budget, demands: Demands, time: Size) -> Load {
  claim if succeeds {
    result.is_on(budget) and result.has_demands(budget.name, entries_of(demands), time)
  }

  // It's refused only if a demand is missing, or the total is too large.
  claim succeeds == fits(budget, budget.name, entries_of(demands), time)

  load_at(budget.name, budget, demands, time)
}

// Whether this has the budget's services and limits.
pub spec fn Load.is_on(self, budget: Budget) -> Bool {
  @name == budget.name
    and @limits == budget.limits
    and @children.size == budget.children.size
    and every i in 0..@children.size { @children[i].is_on(budget.children[i]) }
}

// A forecast, as claims see it, is a list of these.
pub spec data Entry { path: List<u8>, demands: List<Rate> }

pub spec fn entries_of(demands: Demands) -> [Entry] {
  demands.entry_list().map(entry => Entry { path: entry.key.bytes, demands: entry.value })
}

pub spec fn demand_at(entries: [Entry], path: [u8], time: Size) -> Rate? {
  entries[try entries.find_where(entry => entry.path == path)].demands.get(time)
}

pub spec fn path_below(path: [u8], name: [u8]) -> [u8] { path + "/" + name }

// Whether each service that has no children has the demand that's given for its own path.
pub spec fn Load.has_demands(self, path: [u8], entries: [Entry], time: Size) -> Bool {
  if @children.is_empty() {
    return demand_at(entries, path, time) is some(rate) and rate == @demand
  }

  every child in @children {
    child.has_demands(path_below(path, child.name), entries, time)
  }
}

// Whether each service that has no children is given a demand, and their total fits an Int.
pub spec fn fits(budget: Budget, path: [u8], entries: [Entry], time: Size) -> Bool {
  is_covered(budget, path, entries, time)
    and total_demand(budget, path, entries, time) <= Int.max_value()
}

spec fn is_covered(budget: Budget, path: [u8], entries: [Entry], time: Size) -> Bool {
  if budget.children.is_empty() { return demand_at(entries, path, time) is not none }
  every child in budget.children {
    is_covered(child, path_below(path, child.name), entries, time)
  }
}

spec fn total_demand(budget: Budget, path: [u8], entries: [Entry], time: Size) -> Int {
  claim result >= 0

  if budget.children.is_empty() { return demand_at(entries, path, time) else 0 }
  budget.children.sum(child => total_demand(child, path_below(path, child.name), entries, time))
}

// Whether two loads have the same demands, and agree on all that a division looks at.
pub spec fn Load.is_like(self, other: Load) -> Bool {
  @limits.guarantee == other.limits.guarantee
    and @limits.weight == other.limits.weight
    and @demand == other.demand
    and @usable == other.usable
    and @children.size == other.children.size
    and every i in 0..@children.size { @children[i].is_like(other.children[i]) }
}

proof fn lookups_agree(demands: Demands, path: Str, time: Size) {
  claim if demands.get(path) is some(rates) and rates.get(time) is some(rate) {
    demand_at(entries_of(demands), path, time) is some(found) and found == rate
  } else {
    demand_at(entries_of(demands), path, time) is none
  }
}

fn load_at(path: Str, budget: Budget, demands: Demands, time: Size) -> Load {
  spec entries = entries_of(demands)
  claim if succeeds {
    result.is_on(budget) and result.has_demands(path, entries, time)
  }

  claim if succeeds { result.demand == total_demand(budget, path, entries, time) }
  claim succeeds == fits(budget, path, entries, time)

  proof lookups_agree(demands, path, time)

  var children = List<Load>()
  for at, child in budget.children {
    invariant every i in 0..at { children[i].is_on(budget.children[i]) }
    invariant every i in 0..at {
      children[i].has_demands(path_below(path, budget.children[i].name), entries, time)
        and is_covered(budget.children[i], path_below(path, budget.children[i].name), entries, time)
    }

    invariant children.sum(each => each.demand) == budget.children[..at].sum(
      each => total_demand(each, path_below(path, each.name), entries, time)
    )
    invariant children.sum(each => each.limits.guarantee)
      == budget.children[..at].sum(each => each.limits.guarantee)

    children.push(load_at("{path}/{child.name}", child, demands, time))
  }

  demand: Rate = if children.is_empty() {
    demands.get(path)?.get(time) else fail Misfit.no_demand(path)
  } else {
    Rate.of(children.sum(child => i128(child.demand))) else fail Misfit.too_much_demand(path)
  }

  proof sum_le(children, child => child.usable, child => child.demand)
  offered = if children.is_empty() {
    demand
  } else {
    Rate(children.sum(child => i128(child.usable)))
  }

  usable = min(offered, budget.limits.ceiling else offered)
  Load { name: budget.name, limits: budget.limits, demand, usable, children }
}
