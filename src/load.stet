// A budget with the forecast demand on each of its services.
import ./budget { Budget, Limits }
import ./units { Rate }

pub type Load {
  pub readonly name: Text,
  pub readonly limits: Limits,
  pub readonly demand: Rate,
  // The most that it could admit. A ceiling further down can keep this below both its own ceiling
  // and its demand, and then capacity that it was given beyond this would be stranded.
  pub readonly usable: Rate,
  pub readonly children: List<Load>,
}
  claim @children.is_empty() or @demand == @children.sum(child => child.demand)
  claim @usable == capped(
    @limits,
    if @children.is_empty() { @demand } else { @children.sum(child => child.usable) },
  )
  claim @usable <= @demand
  claim @children.sum(child => child.limits.guarantee) <= @limits.guarantee
  claim @limits.allows(@limits.guarantee)

pub spec fn capped(limits: Limits, rate: Int) -> Int {
  if limits.ceiling is some(ceiling) { min(rate, ceiling) } else { rate }
}

// Each case holds the service's path.
pub type Misfit = no_demand(Text) | too_much_demand(Text)

// `demands` has the demand on each service that has no children, by its path, as in "shop/search".
pub fn Load.of(budget: Budget, demands: Map<Text, Rate>) -> Load {
  claim if succeeds { result.is_on(budget) }

  load_at(budget.name, budget, demands)
}

// Whether this has the budget's services and limits.
pub spec fn Load.is_on(self, budget: Budget) -> Bool {
  @name == budget.name
    and @limits == budget.limits
    and @children.size == budget.children.size
    and every i in 0..@children.size { @children[i].is_on(budget.children[i]) }
}

fn load_at(path: Str, budget: Budget, demands: Map<Text, Rate>) -> Load {
  claim if succeeds { result.is_on(budget) }

  var children = List<Load>()
  for at, child in budget.children {
    invariant every i in 0..at { children[i].is_on(budget.children[i]) }
    invariant children.sum(each => each.limits.guarantee)
      == budget.children[..at].sum(each => each.limits.guarantee)

    children.push(load_at("{path}/{child.name}", child, demands))
  }

  demand: Rate = if children.is_empty() {
    demands.get(path) else fail Misfit.no_demand(path)
  } else {
    Rate.of(children.sum(child => i128(child.demand))) else fail Misfit.too_much_demand(path)
  }

  offered = if children.is_empty() { demand } else { children.sum(child => child.usable) }
  usable = min(offered, budget.limits.ceiling else offered)
  Load { name: budget.name, limits: budget.limits, demand, usable, children }
}
