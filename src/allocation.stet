// Divides capacity down a tree of services.
import ./budget { Limits }
import ./load { Load }
import ./siblings { Sibling }
import ./units { Rate }

pub type Allocation {
  pub readonly name: Text,
  pub readonly limits: Limits,
  pub readonly demand: Rate,
  // What it would admit if only its own ceiling and those below held it.
  pub readonly usable: Rate,
  pub readonly admitted: Rate,
  pub readonly children: List<Allocation>,
}
  // Children's allocations add up exactly to their parent's.
  claim @children.is_empty() or @children.sum(child => child.admitted) == @admitted
  // Nobody receives more than their demand or their ceiling.
  claim @admitted <= @demand and @limits.allows(@admitted)

pub fn Allocation.turned_away(self) -> Rate {
  claim @admitted + result == @demand

  @demand - @admitted
}

// Whether the capacity left it below its guarantee, though it could have used more.
pub fn Allocation.misses_guarantee(self) -> Bool { @admitted < min(@limits.guarantee, @usable) }

// How many more requests it would have to admit to meet its target.
pub fn Allocation.shortfall(self) -> Rate {
  // That many would be enough, and no fewer would.
  claim (@admitted + result) * 100 >= @demand * @limits.target
  claim result == 0 or (@admitted + result - 1) * 100 < @demand * @limits.target

  wanted = @demand.mul_div(@limits.target, 100, :ceiling) else never
  max(wanted - @admitted, 0)
}

pub fn allocate(load: Load, capacity: Rate) -> Allocation {
  claim terminates
  claim never panics except ["deep recursion"]

  // The answer has the services, limits and demands that were given, and each division is the
  // one that the rule gives.
  claim result.divides(load) and result.admitted == min(capacity, load.usable)

  // The capacity isn't exceeded, and none is left idle while a request could still get through.
  claim result.admitted <= capacity
  claim result.admitted == capacity or not result.could_admit_more()

  // If the capacity covers the top guarantee, no guarantee anywhere is missed.
  claim if capacity >= load.limits.guarantee { result.keeps_guarantees() }

  allocate_exactly(load, min(capacity, load.usable))
}

// Whether some request that's turned away has no full ceiling between this service and its own.
pub spec fn Allocation.could_admit_more(self) -> Bool {
  @limits.allows(@admitted + 1)
    and if @children.is_empty() {
      @admitted < @demand
    } else {
      any child in @children { child.could_admit_more() }
    }
}

// Whether this service and each one below it has its guarantee, or else all that it could admit.
pub spec fn Allocation.keeps_guarantees(self) -> Bool {
  (@admitted >= @limits.guarantee or not @could_admit_more())
    and every child in @children { child.keeps_guarantees() }
}

pub spec fn Allocation.divides(self, load: Load) -> Bool {
  @name == load.name
    and @limits == load.limits
    and @demand == load.demand
    and @usable == load.usable
    and @children.size == load.children.size
    and (@children.is_empty()
      or siblings.is_divided(
        @children.map(child => child.admitted),
        load.children.map(competes_as),
      ))
    and siblings.is_fair(@children.map(child => child.admitted), load.children.map(competes_as))
    and every i in 0..@children.size { @children[i].divides(load.children[i]) }
}

// So the claims on `allocate` leave it no choice, anywhere in the tree.
pub proof fn has_one_allocation(a: Allocation, b: Allocation, load: Load) {
  require a.divides(load), b.divides(load), a.admitted == b.admitted
  claim a == b

  if not load.children.is_empty() {
    (a_shares, b_shares) =
      (a.children.map(child => child.admitted), b.children.map(child => child.admitted))
    siblings.has_one_division(a_shares, b_shares, load.children.map(competes_as))
    prove every i in 0..load.children.size { a.children[i] == b.children[i] } by {
      has_one_allocation(a.children[i], b.children[i], load.children[i])
    }
  }
}

// Whether each service has the same demand in both trees, and is admitted the same.
pub spec fn Allocation.admits_as(self, other: Allocation) -> Bool {
  @demand == other.demand
    and @admitted == other.admitted
    and @children.size == other.children.size
    and every i in 0..@children.size { @children[i].admits_as(other.children[i]) }
}

pub proof fn like_loads_divide_alike(a: Allocation, b: Allocation, a_load: Load, b_load: Load) {
  require a.divides(a_load), b.divides(b_load), a_load.is_like(b_load), a.admitted == b.admitted
  claim a.admits_as(b)

  if not a_load.children.is_empty() {
    prove a_load.children.map(competes_as) == b_load.children.map(competes_as)
    (a_shares, b_shares) =
      (a.children.map(child => child.admitted), b.children.map(child => child.admitted))
    siblings.has_one_division(a_shares, b_shares, a_load.children.map(competes_as))
    prove every i in 0..a.children.size { a.children[i].admits_as(b.children[i]) } by {
      like_loads_divide_alike(a.children[i], b.children[i], a_load.children[i], b_load.children[i])
    }
  }
}

// The code doesn't call this, so that a slip there can't change what's claimed.
spec fn competes_as(load: Load) -> Sibling {
  Sibling { guarantee: load.limits.guarantee, weight: load.limits.weight, usable: load.usable }
}

fn allocate_exactly(load: Load, admitted: Rate) -> Allocation {
  proved require admitted <= load.usable
  claim result.admitted == admitted and result.divides(load)
  claim if admitted == load.usable { not result.could_admit_more() }
  claim if admitted >= min(load.limits.guarantee, load.usable) { result.keeps_guarantees() }

  Load { name, limits, demand, usable, .. } = load
  if load.children.is_empty() {
    return Allocation { name, limits, demand, usable, admitted, children: [] }
  }

  group = load.children.map(child => Sibling {
    guarantee: child.limits.guarantee,
    weight: child.limits.weight,
    usable: child.usable,
  })

  prove group == load.children.map(competes_as)
  shares = siblings.divide(admitted, group)
  spec is_covered = admitted >= min(limits.guarantee, load.usable)
  prove if is_covered {
    every i in 0..group.size { shares[i] >= group[i].assured() }
  }

  prove if admitted == group.sum(sibling => sibling.usable) {
    every i in 0..group.size { shares[i] == group[i].usable }
  }

  var children = List<Allocation>()
  for at, child in load.children {
    invariant children.size == at and children.map(each => each.admitted) == shares[..at]
    invariant every i in 0..at { children[i].divides(load.children[i]) }
    invariant every i in 0..at {
      if shares[i] == group[i].usable { not children[i].could_admit_more() }
    }

    invariant if is_covered {
      every each in children { each.keeps_guarantees() }
    }

    children.push(allocate_exactly(child, shares[at]))
  }

  Allocation { name, limits, demand, usable, admitted, children }
}
