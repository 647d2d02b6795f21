// A budget as it's written, and the limits that it comes to.
import ./budget { Broken, Budget, Limits }
import ./mistake { Mistake }
import ./units { Rate, Weight }

pub data Block { name: Text, line: Int, settings: Settings, children: List<Block> }

// Each is none if it isn't written.
pub data Settings { guarantee: Rate? = none, ceiling: Ceiling? = none, weight: Weight? = none }

pub type Ceiling = unlimited | at_most(Rate)

fn Ceiling.rate(self) -> Rate? {
  match self {
    :unlimited => none
    :at_most(rate) => rate
  }
}

fn Settings.applied_to(self, limits: Limits) -> Limits {
  Limits {
    guarantee: @guarantee else limits.guarantee,
    ceiling: if @ceiling is some(ceiling) { ceiling.rate() } else { limits.ceiling },
    weight: @weight else limits.weight,
  }
}

pub fn resolve(top: Block) -> Budget { resolve_block(top.name, top) }

fn resolve_block(path: Str, block: Block) -> Budget {
  var children = List<Budget>()
  for child in block.children { children.push(resolve_block("{path}/{child.name}", child)) }

  Budget(block.name, block.settings.applied_to(Limits {}), children) catch broken {
    fail Mistake { line: block.line, message: explain(path, broken) }
  }
}

fn explain(path: Str, broken: Broken) -> Text {
  match broken {
    :above_ceiling(guarantee, ceiling) =>
      "{path} is guaranteed {guarantee}, which is above its ceiling of {ceiling}"
    :overpromised(guarantee, promised) =>
      "{path} is guaranteed {guarantee}, but its children's guarantees add up to {promised}"
  }
}
