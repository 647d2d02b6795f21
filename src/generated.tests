// Compares the whole command with the model in model.tests, on generated budgets.
import random { Rng }
import server/scenarios { CommandResult }
import ./helpers { refused, run_in_scene, with_tool }
import ./model { Ceiling, Choice, Service, Written, level_names }

fn settings_text(written: Written) -> Text {
  var words = List<Text>()
  if written.guarantee is some(rate) { words.push("guarantee {rate}") }
  if written.ceiling is some(:at_most(rate)) { words.push("ceiling {rate}") }
  if written.ceiling is some(:unlimited) { words.push("ceiling unlimited") }
  if written.weight is some(weight) { words.push("weight {weight}") }
  if written.target is some(percent) { words.push("target {percent}%") }
  words.join(" ")
}

// The worst level comes first and the service's own settings last, since order mustn't matter. A
// comment gives the path, by which `refusal` finds the service's line.
fn service_text(service: Service, path: Str) -> Text {
  var text = "service {service.name} \{  # {path}\n"
  for level in reverse 1..level_names.size {
    settings = settings_text(service.written[level])
    if not settings.is_empty() { text.add("override {level_names[level]} \{ {settings} }\n") }
  }

  for child in service.children { text.add(service_text(child, "{path}/{child.name}")) }
  "{text}{settings_text(service.written[0])}\n}\n"
}

// `times` has the same service at each time.
fn forecast_text(times: [Service], path: Str) -> Text {
  if times[0].children.is_empty() {
    numbers = times.filter_map(service => service.forecast).map(rate => "{rate}")
    return if numbers.is_empty() { "" } else { "{path} {numbers.join(" ")}\n" }
  }

  var text = ""
  for at, child in reverse times[0].children {
    text.add(forecast_text(times.map(service => service.children[at]), "{path}/{child.name}"))
  }

  text
}

fn budget_text(top: Service) -> Text { "levels amber, red\n{service_text(top, top.name)}" }

// Returns why the files should be refused. That doesn't depend on the level or the capacity.
fn refusal(top: Service) -> Text? {
  for level in 0..level_names.size {
    fault = top.unsound_guarantee(top.name, level) else continue
    index = budget_text(top).lines().find_where(line => line.ends_with("# {fault.path}"))
      else panic("each service has a line")
    return "b:{index + 1}: {fault.message}"
  }

  "f: {try top.forecast_refusal(top.name)}"
}

const labels: List<Text> = ["23:30", "0", "a", "A", "midnight.sale", "times:", "-1", "x_y"]

// What the command line says about the level.
type LevelOption = left_out | named(Int) | chosen

// What's to be printed. A plain forecast has one time, and leaves out its "times:" line.
type View = plain_tree | tree_at(Int) | schedule | brief

// One run of the command.
data Case {
  times: List<Service>,  // The whole tree at each time.
  level: LevelOption,
  hold: Int = 0,
  view: View,
  capacity: Int?,
}

fn Case.plain(top: Service, level: Int, capacity: Int?) -> Case {
  option: LevelOption = if level == 0 { :left_out } else { :named(level) }
  Case { times: [top], level: option, view: :plain_tree, capacity }
}

fn Case.options(self) -> Text {
  var words = List<Text>()
  if @level is :named(level) { words.push("-l {level_names[level]}") }
  if @level is :chosen { words.push("--choose") }
  if @level is :chosen and @hold > 0 { words.push("--hold {@hold}") }
  if @view is :tree_at(time) { words.push("--at {labels[time]}") }
  if @view is :brief { words.push("--brief") }
  if @capacity is some(rate) { words.push("-c {rate}") }
  words.join(" ")
}

fn Case.run(self) -> CommandResult {
  heading = if @view is :plain_tree { "" } else { "times: {labels[..@times.size].join(" ")}\n" }
  forecast = heading + forecast_text(@times, @times[0].name)
  run_in_scene(budget_text(@times[0]), forecast, @options())
}

fn Case.expected(self) -> CommandResult {
  // Only plain cases are drawn with mistakes.
  if @view is :plain_tree and refusal(@times[0]) is some(message) { return refused(1, message) }

  given = match @level {
    :left_out => @times.map(_ => Choice { level: 0 })
    :named(level) => @times.map(_ => Choice { level })
    :chosen => model.choices(@times, @capacity, @hold)
  }

  stdout = match @view {
    :plain_tree => model.report(@times[0], given[0].level, @capacity)
    :tree_at(time) => model.report(@times[time], given[time].level, @capacity)
    :schedule => model.schedule(@times, labels, given, @capacity)
    :brief => model.brief(@times, labels, given, @capacity)
  }

  CommandResult { stdout, exit_code: if stdout.contains("short by") { 4 } else { 0 } }
}

fn compare(cases: [Case]) {
  with_tool(() => {
    for case in cases { expect case.run() == case.expected() }
  })
}

// A generator could stop reaching a kind of output without any other test failing. This returns the
// kinds that no case has. In a kind, TIME stands for any label.
fn unreached(kinds: [Text], cases: [Case]) -> List<Text> {
  outputs = cases.map(case => case.expected()).map(result => result.stdout + result.stderr)
  kinds.filter(kind => {
    texts = labels.map(label => kind.replace("TIME", label))
    not outputs.any(output => texts.any(text => output.contains(text)))
  })
}

type Small = Int where 0 <= it <= 30
type LevelIndex = Int where 0 <= it <= 2

// A service's limits at one level. They're drawn as margins, so that every budget is valid.
data Margins { above_children: Small, above_guarantee: Small?, above_one: Small }
data Drawn { parent: u8, margins: [Margins; 3], demand: u8 }
type DrawnTree = List<Drawn> where 1 <= it.size <= 12

// The first service is the top one, and each other's parent is an earlier one. An override has only
// the settings that differ from the level before it.
fn valid_service(tree: [Drawn], at: Int) -> Service {
  var children = List<Service>()
  for child in at + 1..tree.size {
    if Int(tree[child].parent) % child == at { children.push(valid_service(tree, child)) }
  }

  var written = List<Written>(), before = Written {}
  for level, margins in tree[at].margins {
    guarantee = children.sum(child => child.guarantee(level)) + margins.above_children
    ceiling = margins.above_guarantee.map(margin => Ceiling.at_most(guarantee + 5 * margin))
    now = Written { guarantee, ceiling: ceiling else :unlimited, weight: margins.above_one + 1 }
    written.push(Written {
      guarantee: if now.guarantee == before.guarantee { none } else { now.guarantee },
      ceiling: if now.ceiling == before.ceiling { none } else { now.ceiling },
      weight: if now.weight == before.weight { none } else { now.weight },
    })

    before = now
  }

  Service { name: "s{at}", written, forecast: tree[at].demand, children }
}

// The capacity is drawn as a part of what the tree can use, so that it's usually short.
test "the command agrees with a plain model" (tree: DrawnTree, level: LevelIndex, part: Small)
    with scenarios {
  top = valid_service(tree, 0)
  usable = top.usable(level)
  capacities: List<Int?> = [usable * part / 30, usable * (30 - part) / 30, usable + 1, none]
  compare(capacities.map(capacity => Case.plain(top, level, capacity)))
}

const most = Int.max_value()

// Cousins share these names, one starts another, and some are keywords.
const names: List<Text> = ["a", "A", "ab", "pay-v2.eu", "service", "weight", "7"]

// Draws cases that leave settings out, break rules and reach the largest numbers.
type Drawer {
  rng: Rng,
  scale: Int,        // The largest number to draw.
  slip_chance: F64,  // How often a choice ignores what the rules allow, or misses it by one.
}

// The ends of the range come up often, and so there are ties.
fn Drawer.up_to(edit self, high: Int) -> Int {
  match @rng.below(6) {
    0 => 0
    1 => high
    2 => max(high - 1, 0)
    else => @rng.below(max(high, 1))
  }
}

fn Drawer.slips(edit self) -> Bool { @rng.chance(@slip_chance) }

// Returns a number that's at least `low`, or after a slip one that's just below it.
fn Drawer.at_least(edit self, low: Int) -> Int {
  if low > 0 and @slips() { low - 1 } else { low + @up_to(min(@scale, most - low)) }
}

// `room` is the most that its guarantee or its demand may be, if their totals are to fit an Int.
fn Drawer.service(edit self, name: Str, depth: Int, room: Int) -> Service {
  var children = List<Service>()
  count = if depth == 0 { 0 } else { @rng.below(5) }
  child_room = if @slip_chance > 0.0 { most } else { room / max(count, 1) }
  for child_name in @rng.sample(names, count) {
    children.push(@service(child_name, @rng.below(depth), child_room))
  }

  demand = if @slips() { none } else { some(@up_to(min(@scale.checked_mul(8) else most, room))) }
  var service = Service { name, written: [], forecast: demand, children }
  for level in 0..level_names.size {
    // A setting is often left to its default or to a milder level, unless that breaks a rule.
    service.written.push(Written {})
    promised = Int.of(service.children.sum(child => i128(child.guarantee(level)))) else most
    if @rng.chance(0.3) or (service.guarantee(level) < promised and not @slips()) {
      service.written[level].guarantee = min(@at_least(promised), max(room, promised))
    }

    guarantee = service.guarantee(level)
    if @rng.chance(0.3) or ((service.ceiling(level) else most) < guarantee and not @slips()) {
      ceiling = if @rng.chance(0.3) { Ceiling.unlimited } else { :at_most(@at_least(guarantee)) }
      service.written[level].ceiling = ceiling
    }

    if @rng.chance(0.3) { service.written[level].weight = max(@up_to(@scale), 1) }
    if @rng.chance(0.2) { service.written[level].target = @up_to(100) }
  }

  service
}

fn Drawer.plain_case(edit self) -> Case {
  top = @service("top", 3, most)
  level = @rng.below(level_names.size)
  usable = if refusal(top) is none { top.usable(level) } else { most }
  capacity: Int? = match @rng.below(8) {
    0 => none
    1 => most
    2 | 3 => @up_to(min(top.guarantee(level), usable))
    else => @up_to(usable)
  }

  Case.plain(top, level, capacity)
}

// Returns a case for each scale, with and without slips.
fn odd_cases(seed: u64) -> List<Case> {
  var cases = List<Case>(), rng = random.new(seed)
  for scale in [3, 5_000, 1 << 40, most] {
    for slip_chance in [0.0, 0.05] {
      var drawer = Drawer { rng: random.new(rng.next()), scale, slip_chance }
      cases.push(drawer.plain_case())
    }
  }

  cases
}

test "the command agrees with the model on defaults, mistakes and huge numbers" (seed: u64)
    with scenarios {
  compare(odd_cases(seed))
}

test "the odd cases reach each kind of outcome, and the command agrees on those" with scenarios {
  var cases = List<Case>()
  for seed in 0..150 { cases.append(odd_cases(u64(seed))) }
  compare(cases)

  kinds: List<Text> = [
    "capacity unlimited",
    "guarantee not met",
    "at ceiling",
    "  short by ",
    "guarantee not met, short by ",
    "at ceiling, short by ",
    "│  │  └─ ",
    "\n      ├─ ",
    "9,223,372,036,854,775,807 ",
    ": top is guaranteed 0, but",
    "at level amber, ",
    "at level red, ",
    "which is above its ceiling",
    "has no forecast",
    "adds up to more than",
  ]
  expect unreached(kinds, cases) == []

  messages = cases.map(case => case.expected().stderr)
  promises = messages.filter_map(message => message.cut_text("guarantees add up to ").1)
  expect promises.any(promised => promised.trim().to_int() is none)  // It's too large for an Int.
}

// Returns the service with new demands, whose total is at most `room`.
fn Drawer.another_time(edit self, service: Service, room: Int) -> Service {
  var children = List<Service>()
  for child in service.children {
    children.push(@another_time(child, room / service.children.size))
  }

  Service { ..service, forecast: @up_to(room), children }
}

fn Drawer.night(edit self) -> Case {
  top = @service("top", 3, most)
  is_plain = @rng.chance(0.15)
  var times = List<Service>()
  for _ in 0..if is_plain { 1 } else { 1 + @rng.below(labels.size) } {
    room = @up_to(@scale.checked_mul(20) else most)
    times.push(@another_time(top, room))
  }

  level: LevelOption = if @rng.chance(0.2) { :named(@rng.below(level_names.size)) } else { :chosen }
  hold = if @rng.chance(0.1) { most } else { @rng.below(4) }
  view: View = if is_plain {
    :plain_tree
  } else if @rng.chance(0.2) {
    :tree_at(@rng.below(times.size))
  } else {
    :schedule
  }

  capacity = if @rng.chance(0.1) { none } else { some(@up_to(times[0].usable(0))) }
  Case { times, level, hold, view, capacity }
}

// Returns a night for each scale.
fn nights(seed: u64) -> List<Case> {
  var rng = random.new(seed)
  [3, 5_000, most].map(scale => {
    var drawer = Drawer { rng: random.new(rng.next()), scale, slip_chance: 0.0 }
    drawer.night()
  })
}

test "the command agrees with the model on whole nights" (seed: u64) with scenarios {
  compare(nights(seed))
}

test "the nights reach each kind of row, and the command agrees on those" with scenarios {
  var cases = List<Case>()
  for seed in 0..500 { cases.append(nights(u64(seed))) }
  for seed in 0..100 { cases.push(tied_night(u64(seed))) }
  compare(cases)

  kinds: List<Text> = [
    "Schedule, capacity unlimited",
    "Level amber",
    "  held\n",
    "  held, top/",
    "  held, guarantee not met, top",
    "  guarantee not met\n",
    "  top short by ",
  ]
  expect unreached(kinds, cases) == []

  // Some hold runs out, so a longer one would change the schedule.
  expect cases.any(
    night => night.hold > 0 and night.expected() != Case { ..night, hold: most }.expected()
  )
}

// Its numbers are so small that shortfalls often tie, within a level and from one to another.
fn Drawer.tied_service(edit self, name: Str, depth: Int) -> Service {
  var children = List<Service>(), written = List<Written>()
  for child_name in @rng.sample(names, if depth == 0 { 0 } else { 2 + @rng.below(2) }) {
    children.push(@tied_service(child_name, @rng.below(depth)))
  }

  for _ in level_names {
    is_open = not children.is_empty() or @rng.chance(0.4)
    ceiling = if is_open { Ceiling.unlimited } else { :at_most(@rng.below(2)) }
    written.push(Written { ceiling, target: if @rng.chance(0.7) { 100 } else { 0 } })
  }

  Service { name, written, forecast: 0, children }
}

fn tied_night(seed: u64) -> Case {
  var drawer = Drawer { rng: random.new(seed), scale: 3, slip_chance: 0.0 }
  top = drawer.tied_service("top", 2)
  Case {
    times: labels.map(_ => drawer.another_time(top, 9)),
    level: :chosen,
    hold: drawer.rng.below(4),
    view: :schedule,
    capacity: if drawer.rng.chance(0.3) { some(drawer.rng.below(6)) } else { none },
  }
}

test "the command agrees with the model where shortfalls tie" (seed: u64) with scenarios {
  compare([tied_night(seed)])
}

// Reads each service's shortfall off the tree that the command prints for this time.
fn Case.printed_shortfalls(self, time: Int) -> List<Int> {
  Case { ..self, view: :tree_at(time) }.run().stdout.lines()[3..].map(line => {
    digits = line.cut_text("short by ").1 else return 0
    digits.replace(",", "").to_int() else panic("a number ends the mark")
  })
}

fn is_none_worse_off(shortfalls: [Int], than: [Int]) -> Bool {
  every service in 0..than.size { shortfalls[service] <= than[service] }
}

test "no other level would help a service at no cost to any other" (seed: u64) with scenarios {
  night = tied_night(seed)
  with_tool(() => {
    for time in 0..night.times.size {
      chosen = night.printed_shortfalls(time)
      for level in 0..level_names.size {
        other = Case { ..night, level: :named(level) }.printed_shortfalls(time)
        expect other == chosen or not is_none_worse_off(other, chosen)
      }
    }
  })
}

test "holding never adds to any service's shortfall" (seed: u64) with scenarios {
  night = Case { ..tied_night(seed), hold: most }
  with_tool(() => {
    for time in 0..night.times.size {
      unheld = Case { ..night, hold: 0 }.printed_shortfalls(time)
      expect is_none_worse_off(night.printed_shortfalls(time), unheld)
    }
  })
}

// Returns the nights that have times, with --brief in place of any --at.
fn brief_nights(seed: u64) -> List<Case> {
  timed = nights(seed).filter(night => night.view is not :plain_tree)
  timed.map(night => Case { ..night, view: :brief })
}

test "--brief agrees with the model, and exits as the full schedule does" (seed: u64)
    with scenarios {
  with_tool(() => {
    for night in brief_nights(seed) {
      result = night.run()
      expect result == night.expected()
      expect result.exit_code == Case { ..night, view: :schedule }.run().exit_code
    }
  })
}

// Lists the service's path and those below it, in the order of the tree's rows.
fn paths_in(service: Service, path: Str) -> List<Text> {
  var paths: List<Text> = [path]
  for child in service.children { paths.append(paths_in(child, "{path}/{child.name}")) }
  paths
}

fn time_labelled(label: Str) -> Int { labels.find(label) else panic("{label} isn't a label") }

test "the tree of the time that a --brief mark names shows that trouble" (seed: u64)
    with scenarios {
  with_tool(() => {
    for night in brief_nights(seed) {
      for line in night.run().stdout.lines()[3..] {
        for mark in (line.split_text("  ").last() else "").split_text(", ") {
          words = mark.words().list()
          if mark.contains("guarantee not met") {
            ["guarantee", "not", "met", "at", label] = words else panic("{mark} has no time")
            tree = Case { ..night, view: :tree_at(time_labelled(label)) }.run().stdout
            expect tree.contains("guarantee not met")
          } else if mark.contains("short by") {
            [path, "short", "by", amount, "at", label] = words else panic("{mark} has no time")
            service = paths_in(night.times[0], "top").find(path) else panic("{path} isn't a path")
            expect night.printed_shortfalls(time_labelled(label))[service].with_commas() == amount
          }
        }
      }
    }
  })
}

test "the brief nights reach each kind of row, and the command agrees on those" with scenarios {
  var cases = List<Case>()
  for seed in 0..500 { cases.append(brief_nights(u64(seed))) }
  compare(cases)

  kinds: List<Text> = [
    "  held\n",
    "  held, guarantee not met at TIME, top",
    "  guarantee not met at TIME\n",
  ]
  expect unreached(kinds, cases) == []

  // Some night is one stretch whose only shortfalls are away from its peak.
  expect cases.any(night => {
    peak = night.times.find_max_by(top => top.demand()) else panic("a night has a time")
    whole = night.expected()
    at_peak = Case { ..night, view: :tree_at(peak) }.expected()
    night.level is not :chosen and whole.exit_code == 4 and at_peak.exit_code == 0
  })
}
