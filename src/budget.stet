// A tree of services with the limits that are in force at one level.
import ./units { Percent, Rate, Weight }

pub data Limits {
  guarantee: Rate = 0,
  ceiling: Rate? = none,  // None is unlimited.
  weight: Weight = 1,
  target: Percent = 0,  // The share of its demand that it should admit. It divides nothing.
}

pub spec fn Limits.allows(self, rate: Int) -> Bool {
  if @ceiling is some(ceiling) { rate <= ceiling } else { true }
}

pub type Budget {
  pub readonly name: Text,
  pub readonly limits: Limits,
  pub readonly children: List<Budget>,
}
  // No service promises its children more than it's guaranteed itself.
  claim @children.sum(child => child.limits.guarantee) <= @limits.guarantee
  // No service is guaranteed more than its own ceiling lets through.
  claim @limits.allows(@limits.guarantee)

// Whether two budgets are the same, except perhaps for their targets.
pub spec fn Budget.differs_only_in_targets(self, other: Budget) -> Bool {
  @name == other.name
    and Limits { ..@limits, target: 0 } == Limits { ..other.limits, target: 0 }
    and @children.size == other.children.size
    and every i in 0..@children.size { @children[i].differs_only_in_targets(other.children[i]) }
}

// Why a guarantee couldn't be kept at any capacity, so that its budget is rejected.
pub type Unsound =
  | above_ceiling(guarantee: Rate, ceiling: Rate)
  | overpromised(guarantee: Rate, promised: i128)

pub fn Budget.new(take name: Text, limits: Limits, take children: List<Budget>) -> Budget {
  // Only guarantees that can't be kept are rejected.
  claim succeeds
    == (limits.allows(limits.guarantee)
      and (old children).sum(child => child.limits.guarantee) <= limits.guarantee)
  claim if succeeds {
    result.name == old name and result.limits == limits and identical(result.children, old children)
  }

  guarantee = limits.guarantee
  if limits.ceiling is some(ceiling) and guarantee > ceiling {
    fail Unsound.above_ceiling(guarantee, ceiling)
  }

  promised = children.sum(child => i128(child.limits.guarantee))
  if promised > guarantee { fail Unsound.overpromised(guarantee, promised) }

  Budget { name, limits, children }
}
