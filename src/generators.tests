// Draws budgets and nights for generated.tests.
import random { Rng }
import ./cases { Case, LevelOption, View, labels, refusal }
import ./model { Ceiling, Service, Written, level_names }

pub type Small = Int where 0 <= it <= 30
pub type LevelIndex = Int where 0 <= it <= 2

// A service's limits at one level. They're drawn as margins, so that every budget is valid.
pub data Margins { above_children: Small, above_guarantee: Small?, above_one: Small }
pub data Drawn { parent: u8, margins: [Margins; 3], demand: u8 }
pub type DrawnTree = List<Drawn> where 1 <= it.size <= 12

// The first service is the top one, and each other's parent is an earlier one. An override has only
// the settings that differ from the level before it.
pub fn valid_service(tree: [Drawn], at: Int) -> Service {
  var children = List<Service>()
  for child in at + 1..tree.size {
    if Int(tree[child].parent) % child == at { children.push(valid_service(tree, child)) }
  }

  var written = List<Written>(), before = Written {}
  for level, margins in tree[at].margins {
    guarantee = children.sum(child => child.guarantee(level)) + margins.above_children
    ceiling = margins.above_guarantee.map(margin => Ceiling.at_most(guarantee + 5 * margin))
    now = Written { guarantee, ceiling: ceiling else :unlimited, weight: margins.above_one + 1 }
    written.push(Written {
      guarantee: if now.guarantee == before.guarantee { none } else { now.guarantee },
      ceiling: if now.ceiling == before.ceiling { none } else { now.ceiling },
      weight: if now.weight == before.weight { none } else { now.weight },
    })

    before = now
  }

  Service { name: "s{at}", written, forecast: tree[at].demand, children }
}

pub const most = Int.max_value()

// Cousins share these names, one starts another, and some are keywords.
const names: List<Text> = ["a", "A", "ab", "pay-v2.eu", "service", "weight", "7"]

// Draws cases that leave settings out, break rules and reach the largest numbers.
type Drawer {
  rng: Rng,
  scale: Int,        // The largest number to draw.
  slip_chance: F64,  // How often a choice ignores what the rules allow, or misses it by one.
}

// The ends of the range come up often, and so there are ties.
fn Drawer.up_to(edit self, high: Int) -> Int {
  match @rng.below(6) {
    0 => 0
    1 => high
    2 => max(high - 1, 0)
    else => @rng.below(max(high, 1))
  }
}

fn Drawer.slips(edit self) -> Bool { @rng.chance(@slip_chance) }

// Returns a number that's at least `low`, or after a slip one that's just below it.
fn Drawer.at_least(edit self, low: Int) -> Int {
  if low > 0 and @slips() { low - 1 } else { low + @up_to(min(@scale, most - low)) }
}

// `room` is the most that its guarantee or its demand may be, if their totals are to fit an Int.
fn Drawer.service(edit self, name: Str, depth: Int, room: Int) -> Service {
  var children = List<Service>()
  count = if depth == 0 { 0 } else { @rng.below(5) }
  child_room = if @slip_chance > 0.0 { most } else { room / max(count, 1) }
  for child_name in @rng.sample(names, count) {
    children.push(@service(child_name, @rng.below(depth), child_room))
  }

  demand = if @slips() { none } else { some(@up_to(min(@scale.checked_mul(8) else most, room))) }
  var service = Service { name, written: [], forecast: demand, children }
  for level in 0..level_names.size {
    // A setting is often left to its default or to a milder level, unless that breaks a rule.
    service.written.push(Written {})
    promised = Int.of(service.children.sum(child => i128(child.guarantee(level)))) else most
    if @rng.chance(0.3) or (service.guarantee(level) < promised and not @slips()) {
      service.written[level].guarantee = min(@at_least(promised), max(room, promised))
    }

    guarantee = service.guarantee(level)
    if @rng.chance(0.3) or ((service.ceiling(level) else most) < guarantee and not @slips()) {
      ceiling = if @rng.chance(0.3) { Ceiling.unlimited } else { :at_most(@at_least(guarantee)) }
      service.written[level].ceiling = ceiling
    }

    if @rng.chance(0.3) { service.written[level].weight = max(@up_to(@scale), 1) }
    if @rng.chance(0.2) { service.written[level].target = @up_to(100) }
  }

  service
}

fn Drawer.plain_case(edit self) -> Case {
  top = @service("top", 3, most)
  level = @rng.below(level_names.size)
  usable = if refusal(top) is none { top.usable(level) } else { most }
  capacity: Int? = match @rng.below(8) {
    0 => none
    1 => most
    2 | 3 => @up_to(min(top.guarantee(level), usable))
    else => @up_to(usable)
  }

  Case.plain(top, level, capacity)
}

// Returns a case for each scale, with and without slips.
pub fn odd_cases(seed: u64) -> List<Case> {
  var cases = List<Case>(), rng = random.new(seed)
  for scale in [3, 5_000, 1 << 40, most] {
    for slip_chance in [0.0, 0.05] {
      var drawer = Drawer { rng: random.new(rng.next()), scale, slip_chance }
      cases.push(drawer.plain_case())
    }
  }

  cases
}

// Returns the service with new demands, whose total is at most `room`.
fn Drawer.another_time(edit self, service: Service, room: Int) -> Service {
  var children = List<Service>()
  for child in service.children {
    children.push(@another_time(child, room / service.children.size))
  }

  Service { ..service, forecast: @up_to(room), children }
}

fn Drawer.night(edit self) -> Case {
  top = @service("top", 3, most)
  is_plain = @rng.chance(0.15)
  var times = List<Service>()
  for _ in 0..if is_plain { 1 } else { 1 + @rng.below(labels.size) } {
    room = @up_to(@scale.checked_mul(20) else most)
    times.push(@another_time(top, room))
  }

  level: LevelOption = if @rng.chance(0.2) { :named(@rng.below(level_names.size)) } else { :chosen }
  hold = if @rng.chance(0.1) { most } else { @rng.below(4) }
  view: View = if is_plain {
    :plain_tree
  } else if @rng.chance(0.2) {
    :tree_at(@rng.below(times.size))
  } else {
    :schedule
  }

  capacity = if @rng.chance(0.1) { none } else { some(@up_to(times[0].usable(0))) }
  Case { times, level, hold, view, capacity }
}

// Returns a night for each scale.
pub fn nights(seed: u64) -> List<Case> {
  var rng = random.new(seed)
  [3, 5_000, most].map(scale => {
    var drawer = Drawer { rng: random.new(rng.next()), scale, slip_chance: 0.0 }
    drawer.night()
  })
}

// Returns the nights that have times, with --brief in place of any --at.
pub fn brief_nights(seed: u64) -> List<Case> {
  timed = nights(seed).filter(night => night.view is not :plain_tree)
  timed.map(night => Case { ..night, view: :brief })
}

// Its numbers are so small that shortfalls often tie, within a level and from one to another.
fn Drawer.tied_service(edit self, name: Str, depth: Int) -> Service {
  var children = List<Service>(), written = List<Written>()
  for child_name in @rng.sample(names, if depth == 0 { 0 } else { 2 + @rng.below(2) }) {
    children.push(@tied_service(child_name, @rng.below(depth)))
  }

  for _ in level_names {
    is_open = not children.is_empty() or @rng.chance(0.4)
    ceiling = if is_open { Ceiling.unlimited } else { :at_most(@rng.below(2)) }
    written.push(Written { ceiling, target: if @rng.chance(0.7) { 100 } else { 0 } })
  }

  Service { name, written, forecast: 0, children }
}

pub fn tied_night(seed: u64) -> Case {
  var drawer = Drawer { rng: random.new(seed), scale: 3, slip_chance: 0.0 }
  top = drawer.tied_service("top", 2)
  Case {
    times: labels.map(_ => drawer.another_time(top, 9)),
    level: :chosen,
    hold: drawer.rng.below(4),
    view: :schedule,
    capacity: if drawer.rng.chance(0.3) { some(drawer.rng.below(6)) } else { none },
  }
}
