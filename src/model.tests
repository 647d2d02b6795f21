// A slow, plain model of the whole command, written from README.md. It calls none of the program's
// code. generated.tests compares the two.

pub const level_names: List<Text> = ["normal", "amber", "red"]

pub type Ceiling = unlimited | at_most(Int)

// What a service says for one level. Each setting is none if it isn't written.
pub data Written {
  guarantee: Int? = none,
  ceiling: Ceiling? = none,
  weight: Int? = none,
  target: Int? = none,
}

pub data Service {
  name: Text,
  written: List<Written>,  // One for each level.
  forecast: Int?,          // This counts only if it has no children. None leaves its line out.
  children: List<Service>,
}

// Returns the value that's written last, going from normal up to the level.
fn Service.setting<T: Plain>(self, level: Int, read: fn(Written) -> T?) -> T? {
  @written[..level + 1].filter_map(read).last()
}

pub fn Service.guarantee(self, level: Int) -> Int {
  @setting(level, written => written.guarantee) else 0
}

pub fn Service.ceiling(self, level: Int) -> Int? {
  if @setting(level, written => written.ceiling) is some(:at_most(rate)) { rate } else { none }
}

pub fn Service.weight(self, level: Int) -> Int { @setting(level, written => written.weight) else 1 }

fn Service.shortfall(self, level: Int, admitted: Int) -> Int {
  hundredths = i128(@demand()) * (@setting(level, written => written.target) else 0)
  max(Int((hundredths + 99) / 100) - admitted, 0)
}

pub fn Service.demand(self) -> Int {
  if @children.is_empty() { return @forecast else panic("the forecast was accepted") }
  @children.sum(child => child.demand())
}

pub fn Service.usable(self, level: Int) -> Int {
  wanted = if @children.is_empty() {
    @demand()
  } else {
    @children.sum(child => child.usable(level))
  }

  min(wanted, @ceiling(level) else wanted)
}

// A service's path, and what's wrong with it.
pub data Fault { path: Text, message: Text }

// Returns the first guarantee that can't be kept at this level, looking at children first.
pub fn Service.unsound_guarantee(self, path: Str, level: Int) -> Fault? {
  for child in @children {
    if child.unsound_guarantee("{path}/{child.name}", level) is some(fault) { return fault }
  }

  guarantee = @guarantee(level)
  promised = total(@children.map(child => child.guarantee(level)))
  reason = if @ceiling(level) is some(ceiling) and ceiling < guarantee {
    "which is above its ceiling of {ceiling}"
  } else if promised > guarantee {
    "but its children's guarantees add up to {promised}"
  } else {
    return none
  }

  place = if level == 0 { "" } else { "at level {level_names[level]}, " }
  Fault { path, message: "{place}{path} is guaranteed {guarantee}, {reason}" }
}

// Returns why the forecast is refused, looking at children first.
pub fn Service.forecast_refusal(self, path: Str) -> Text? {
  for child in @children {
    if child.forecast_refusal("{path}/{child.name}") is some(message) { return message }
  }

  if @children.is_empty() and @forecast is none {
    return "{path} has no forecast; write 0 if it gets no traffic"
  }

  if total(@children.map(child => child.demand())) > Int.max_value() {
    return "the demand on {path} adds up to more than 9223372036854775807"
  }

  none
}

// Takes out one taker at a time whose exact share reaches its limit, and starts again without it.
// When none does, it rounds down, and hands out what's left by largest remainder.
fn plain_share(amount: Int, limits: [Int], weights: [Int]) -> List<Int> {
  whole = total(weights)
  if whole == 0 { return List.filled(limits.size, 0) }

  var shares = weights.map(weight => Int(i128(amount) * weight / whole))
  for at, limit in limits {
    if weights[at] > 0 and shares[at] >= limit {
      var others = copy weights
      others[at] = 0
      shares = plain_share(amount - limit, limits, others)
      shares[at] = limit
      return shares
    }
  }

  var remainders = weights.map(weight => i128(amount) * weight % whole)
  while shares.sum() < amount {
    var best = 0
    for at, remainder in remainders {
      if remainder > remainders[best] { best = at }
    }

    shares[best] += 1
    remainders[best] = 0
  }

  shares
}

fn total(numbers: [Int]) -> i128 { numbers.sum(number => i128(number)) }

fn divide(children: [Service], level: Int, admitted: Int) -> List<Int> {
  guarantees = children.map(child => child.guarantee(level))
  usable = children.map(child => child.usable(level))
  assured = List.filled_by(children.size, i => min(guarantees[i], usable[i]))
  if admitted < assured.sum() { return plain_share(admitted, assured, guarantees) }

  room = List.filled_by(children.size, i => usable[i] - assured[i])
  extras = plain_share(admitted - assured.sum(), room, children.map(child => child.weight(level)))
  List.filled_by(children.size, i => assured[i] + extras[i])
}

// One service in a tree that has been divided.
data Row { label: Text, path: Text, numbers: List<Text>, marks: List<Text>, shortfall: Int }

// Returns this service's row and those below it, drawn as if it were the top one.
fn Service.rows(self, level: Int, admitted: Int) -> List<Row> {
  (guarantee, ceiling, demand) = (@guarantee(level), @ceiling(level), @demand())
  shortfall = @shortfall(level, admitted)
  var marks = List<Text>()
  if admitted < guarantee and admitted < @usable(level) { marks.push("guarantee not met") }
  if admitted < demand and ceiling == admitted { marks.push("at ceiling") }
  if shortfall > 0 { marks.push("short by {shortfall.with_commas()}") }

  values: List<Int?> = [guarantee, ceiling, @weight(level), demand, admitted, demand - admitted]
  numbers = values.map(value => value?.with_commas() else "-")
  var rows: List<Row> = [Row { label: @name, path: @name, numbers, marks, shortfall }]
  for at, share in divide(@children, level, admitted) {
    is_last = at + 1 == @children.size
    for index, row in @children[at].rows(level, share) {
      label = "{branch(index == 0, is_last)}{row.label}"
      rows.push(Row { ..row, label, path: "{@name}/{row.path}" })
    }
  }

  rows
}

table branch(is_childs_own_row: Bool, is_last_child: Bool) -> Str {
  true  | false => "├─ "
  true  | true  => "└─ "
  false | false => "│  "
  false | true  => "   "
}

fn Service.tree(self, level: Int, capacity: Int?) -> List<Row> {
  @rows(level, min(@usable(level), capacity else @usable(level)))
}

// A line of any table. Its names are lined up on the left, and its numbers on the right.
data Line { names: List<Text>, numbers: List<Text>, marks: List<Text> = [] }

fn lay_out(lines: [Line]) -> Text {
  var text = ""
  for line in lines {
    var cells = List<Text>()
    for column, name in line.names {
      cells.push(name.pad_end(lines.map(each => each.names[column].char_count()).max() else 0))
    }

    for column, number in line.numbers {
      cells.push(number.pad_start(lines.map(each => each.numbers[column].size).max() else 0))
    }

    if not line.marks.is_empty() { cells.push(line.marks.join(", ")) }
    text.add("{cells.join("  ")}\n")
  }

  text
}

// Returns all that the command should print for one time's tree.
pub fn report(top: Service, level: Int, capacity: Int?) -> Text {
  var supply = "unlimited"
  if capacity is some(rate) {
    supply = "{rate.with_commas()} ({max(rate - top.usable(level), 0).with_commas()} unused)"
  }

  var lines: List<Line> = [
    Line {
      names: ["service"],
      numbers: ["guarantee", "ceiling", "weight", "demand", "admitted", "turned away"],
    },
  ]
  for row in top.tree(level, capacity) {
    lines.push(Line { names: [row.label], numbers: row.numbers, marks: row.marks })
  }

  "Level {level_names[level]}, capacity {supply}\n\n{lay_out(lines)}"
}

fn largest_shortfall(tree: [Row]) -> Int { tree.map(row => row.shortfall).max() else 0 }

// The largest amount that the two have a different number of decides.
fn has_smaller_shortfalls(tree: [Row], other: [Row]) -> Bool {
  (ours, theirs) = (tree.map(row => row.shortfall), other.map(row => row.shortfall))
  uneven = (ours + theirs).filter(amount => times_in(ours, amount) != times_in(theirs, amount))
  amount = uneven.max() else return false
  times_in(ours, amount) < times_in(theirs, amount)
}

fn times_in(amounts: [Int], amount: Int) -> Int { amounts.count(each => each == amount) }

pub data Choice { level: Int, is_held: Bool = false }

// Returns what --choose gives each time. A night has the whole tree for each of its times.
pub fn choices(night: [Service], capacity: Int?, hold: Int) -> List<Choice> {
  var made = List<Choice>()
  for time, top in night {
    trees = List.filled_by(level_names.size, level => top.tree(level, capacity))
    var pick = 0
    for level, tree in trees {
      if has_smaller_shortfalls(tree, trees[pick]) { pick = level }
    }

    previous = made.last()?.level else pick
    has_run_out = time >= hold and made[time - hold..].all(choice => choice.is_held)
    is_harmless = every at, row in trees[previous] { row.shortfall <= trees[pick][at].shortfall }
    is_held = previous > pick and is_harmless and not has_run_out
    made.push(Choice { level: if is_held { previous } else { pick }, is_held })
  }

  made
}

fn misses_guarantee(tree: [Row]) -> Bool { tree.any(row => row.marks.has("guarantee not met")) }

fn shortfall_mark(tree: [Row]) -> Text? {
  largest = largest_shortfall(tree)
  row = try tree.first_where(row => largest > 0 and row.shortfall == largest)
  "{row.path} short by {largest.with_commas()}"
}

// A schedule shows the top service's last three numbers.
fn totals(tree: [Row]) -> List<Text> { copy tree[0].numbers[3..] }

fn lay_out_schedule(headings: List<Text>, lines: List<Line>, capacity: Int?) -> Text {
  top: List<Line> = [Line { names: headings, numbers: ["demand", "admitted", "turned away"] }]
  "Schedule, capacity {capacity?.with_commas() else "unlimited"}\n\n{lay_out(top + lines)}"
}

// Returns all that the command should print for a forecast that has times.
pub fn schedule(night: [Service], labels: [Text], given: [Choice], capacity: Int?) -> Text {
  var lines = List<Line>()
  for time, choice in given {
    tree = night[time].tree(choice.level, capacity)
    var marks = List<Text>()
    if choice.is_held { marks.push("held") }
    if misses_guarantee(tree) { marks.push("guarantee not met") }
    if shortfall_mark(tree) is some(mark) { marks.push(mark) }

    names: List<Text> = [labels[time], level_names[choice.level]]
    lines.push(Line { names, numbers: totals(tree), marks })
  }

  lay_out_schedule(["time", "level"], lines, capacity)
}

// Returns all that the command should print with --brief.
pub fn brief(night: [Service], labels: [Text], given: [Choice], capacity: Int?) -> Text {
  trees = List.filled_by(night.size, time => night[time].tree(given[time].level, capacity))
  var lines = List<Line>()
  for first, choice in given {
    if first > 0 and given[first - 1] == choice { continue }

    var last = first, peak = first, most_short = first, first_missed: Int? = none
    for time in first..given.size {
      if given[time] != choice { break }
      last = time
      if night[time].demand() > night[peak].demand() { peak = time }
      if largest_shortfall(trees[time]) > largest_shortfall(trees[most_short]) { most_short = time }
      if first_missed is none and misses_guarantee(trees[time]) { first_missed = time }
    }

    var marks = List<Text>()
    if choice.is_held { marks.push("held") }
    if first_missed is some(time) { marks.push("guarantee not met at {labels[time]}") }
    if shortfall_mark(trees[most_short]) is some(mark) {
      marks.push("{mark} at {labels[most_short]}")
    }

    names: List<Text> = [labels[first], labels[last], level_names[choice.level], labels[peak]]
    lines.push(Line { names, numbers: totals(trees[peak]), marks })
  }

  lay_out_schedule(["from", "to", "level", "peak"], lines, capacity)
}
