// A budget as it's written, and the limits that it comes to at each level.
import ./budget { Budget, Limits, Unsound }
import ./mistake { Mistake }
import ./units { Percent, Rate, Weight }

// The level at which no override is in force.
pub const normal_name = "normal"

// A position in a plan's `levels`.
pub type Level = Size

pub data Plan {
  levels: List<Text>,  // Normal, and then the emergency levels from mildest to worst.
  top: Block,
}

pub data Block { name: Text, line: Int, sections: List<Section>, children: List<Block> }

// An override, or at level 0 the block's own settings.
pub data Section { level: Level, settings: Settings }

// Each is none if it isn't written.
pub data Settings {
  guarantee: Rate? = none,
  ceiling: Ceiling? = none,
  weight: Weight? = none,
  target: Percent? = none,
}

pub type Ceiling = unlimited | at_most(Rate)

// Whether a level's name picks out one level, and the same holds for the services and sections.
pub spec fn Plan.is_unambiguous(self) -> Bool {
  @levels.size > 0
    and @levels[0] == normal_name
    and @levels.all_distinct(name => name)
    and @top.is_unambiguous()
}

// Whether siblings have different names, and no service has two sections for one level.
pub spec fn Block.is_unambiguous(self) -> Bool {
  @sections.all_distinct(section => section.level)
    and @children.all_distinct(child => child.name)
    and every child in @children { child.is_unambiguous() }
}

// A level's name, and the budget that's in force at it.
pub data Resolved { name: Text, budget: Budget }

// Returns the budget at each level from `mildest` to `worst`. It checks the other levels too, so
// that a mistake in one is found before the emergency that needs it.
pub fn Plan.resolve(self, mildest: Level, worst: Level) -> List<Resolved> {
  require mildest <= worst < @levels.size
  claim terminates
  claim never panics except ["deep recursion"]

  // A plan is accepted exactly if its guarantees can be kept at every level.
  claim succeeds == every level in 0..@levels.size { @top.is_sound_at(level) }
  claim if succeeds {
    result.size == worst - mildest + 1
      and every i, each in result { @resolves_to(each, mildest + i) }
  }

  var answer = List<Resolved>()
  for level, name in @levels {
    invariant answer.size == max(min(level, worst + 1) - mildest, 0)

    budget = @top.resolve(@top.name, level) catch e {
      place = if level == 0 { "" } else { "at level {name}, " }
      fail Mistake { line: e.line, message: "{place}{e.message}" }
    }

    if mildest <= level <= worst { answer.push(Resolved { name, budget }) }
  }

  answer
}

pub spec fn Plan.resolves_to(self, resolved: Resolved, level: Int) -> Bool {
  0 <= level < @levels.size
    and resolved.name == @levels[level]
    and @top.comes_to(resolved.budget, level)
}

// Whether each guarantee in the tree is within its own ceiling, and covers its children's.
pub spec fn Block.is_sound_at(self, level: Level) -> Bool {
  limits = @limits_at(level)
  limits.allows(limits.guarantee)
    and @children.sum(child => child.limits_at(level).guarantee) <= limits.guarantee
    and every child in @children { child.is_sound_at(level) }
}

// Whether the budget has this block's services, with their limits at this level.
pub spec fn Block.comes_to(self, budget: Budget, level: Level) -> Bool {
  budget.name == @name
    and budget.limits == @limits_at(level)
    and budget.children.size == @children.size
    and every i in 0..@children.size { @children[i].comes_to(budget.children[i], level) }
}

fn Block.resolve(self, path: Str, level: Level) -> Budget {
  claim succeeds == @is_sound_at(level)
  claim if succeeds { @comes_to(result, level) }

  var children = List<Budget>()
  for at, child in @children {
    invariant children.size == at
    invariant every i in 0..at {
      @children[i].is_sound_at(level) and @children[i].comes_to(children[i], level)
    }

    children.push(child.resolve("{path}/{child.name}", level))
  }

  Budget(@name, @limits_at(level), children) catch unsound {
    fail Mistake { line: @line, message: explain(path, unsound) }
  }
}

pub fn Block.limits_at(self, level: Level) -> Limits {
  claim never panics
  claim terminates

  // Each setting is the one from the worst level that has it, up to this level, or else the
  // default.
  claim is_latest(result.guarantee, 0, @sections, level, settings => settings.guarantee)
  claim is_latest(result.weight, 1, @sections, level, settings => settings.weight)
  claim is_latest(result.target, 0, @sections, level, settings => settings.target)
  claim is_latest(
    if result.ceiling is some(rate) { Ceiling.at_most(rate) } else { Ceiling.unlimited },
    Ceiling.unlimited,
    @sections,
    level,
    settings => settings.ceiling,
  )

  Limits {
    guarantee: latest(@sections, level, settings => settings.guarantee) else 0,
    ceiling: if latest(@sections, level, settings => settings.ceiling) is some(:at_most(rate)) {
      rate
    } else {
      none
    },
    weight: latest(@sections, level, settings => settings.weight) else 1,
    target: latest(@sections, level, settings => settings.target) else 0,
  }
}

pub spec fn is_latest<T: Exact>(
  value: T,
  default: T,
  sections: [Section],
  level: Level,
  read: fn(Settings) -> T?,
) -> Bool {
  if every section in sections { section.level > level or read(section.settings) is none } {
    return value == default
  }

  any source in sections {
    source.level <= level and read(source.settings) == value and every other in sections {
      if source.level < other.level <= level { read(other.settings) is none }
    }
  }
}

// Returns a setting from the worst level that has it, up to `level`.
fn latest<T: Plain>(sections: [Section], level: Level, read: fn(Settings) -> T?) -> T? {
  in_force =
    sections.filter(section => section.level <= level and read(section.settings) is not none)
  read((try in_force.max_by(section => section.level)).settings)
}

fn explain(path: Str, unsound: Unsound) -> Text {
  match unsound {
    :above_ceiling(guarantee, ceiling) =>
      "{path} is guaranteed {guarantee}, which is above its ceiling of {ceiling}"
    :overpromised(guarantee, promised) =>
      "{path} is guaranteed {guarantee}, but its children's guarantees add up to {promised}"
  }
}
