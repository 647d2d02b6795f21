// Compares the whole command with a slow, plain model, on generated budgets. The model calls none
// of the program's code.
import server/scenarios { run_command, write_file }
import ./main

const level_names: List<Text> = ["normal", "amber", "red"]

type Small = Int where 0 <= it <= 30
type LevelIndex = Int where 0 <= it <= 2

// A service's limits at one level. They're drawn as margins, so that every budget is valid.
data Margins { above_children: Small, above_guarantee: Small?, above_one: Small }
data Drawn { parent: u8, margins: [Margins; 3], demand: u8 }
type DrawnTree = List<Drawn> where 1 <= it.size <= 12

// The first service is the top one, and each other's parent is an earlier one.
fn children_of(tree: [Drawn], at: Int) -> List<Int> {
  var children = List<Int>()
  for child in at + 1..tree.size {
    if Int(tree[child].parent) % child == at { children.push(child) }
  }

  children
}

fn guarantee_of(tree: [Drawn], at: Int, level: Int) -> Int {
  children_of(tree, at).sum(child => guarantee_of(tree, child, level))
    + tree[at].margins[level].above_children
}

fn ceiling_of(tree: [Drawn], at: Int, level: Int) -> Int? {
  guarantee_of(tree, at, level) + 5 * (try tree[at].margins[level].above_guarantee)
}

fn weight_of(tree: [Drawn], at: Int, level: Int) -> Int { tree[at].margins[level].above_one + 1 }

fn demand_of(tree: [Drawn], at: Int) -> Int {
  children = children_of(tree, at)
  if children.is_empty() { tree[at].demand } else { children.sum(child => demand_of(tree, child)) }
}

fn usable_of(tree: [Drawn], at: Int, level: Int) -> Int {
  children = children_of(tree, at)
  wanted = if children.is_empty() {
    demand_of(tree, at)
  } else {
    children.sum(child => usable_of(tree, child, level))
  }

  min(wanted, ceiling_of(tree, at, level) else wanted)
}

fn settings_of(tree: [Drawn], at: Int, level: Int) -> List<Text> {
  ceiling = ceiling_of(tree, at, level).map(rate => "{rate}") else "unlimited"
  [
    "guarantee {guarantee_of(tree, at, level)}",
    "ceiling {ceiling}",
    "weight {weight_of(tree, at, level)}",
  ]
}

// An override has only the settings that differ from the level before it.
fn budget_text(tree: [Drawn], at: Int) -> Text {
  var text = "service s{at} \{\n"
  for level in reverse 1..3 {
    before = settings_of(tree, at, level - 1)
    changes = settings_of(tree, at, level).filter(setting => not before.has(setting)).join(" ")
    if not changes.is_empty() { text.add("override {level_names[level]} \{ {changes} }\n") }
  }

  for child in children_of(tree, at) { text.add(budget_text(tree, child)) }
  "{text}{settings_of(tree, at, 0).join(" ")}\n}\n"
}

fn forecast_text(tree: [Drawn], at: Int, path: Str) -> Text {
  children = children_of(tree, at)
  if children.is_empty() { return "{path} {tree[at].demand}\n" }
  children.reversed().map(child => forecast_text(tree, child, "{path}/s{child}")).join("")
}

// Takes out one taker at a time whose exact share is over its limit, and starts again without it.
// When none is, it rounds down, and hands out what's left by largest remainder.
fn plain_share(amount: Int, limits: [Int], weights: [Int]) -> List<Int> {
  whole = weights.sum()
  if whole == 0 { return List.filled(limits.size, 0) }

  for at, limit in limits {
    if amount * weights[at] > limit * whole {
      var others = copy weights
      others[at] = 0
      var shares = plain_share(amount - limit, limits, others)
      shares[at] = limit
      return shares
    }
  }

  var shares = weights.map(weight => amount * weight / whole)
  while shares.sum() < amount {
    var best = 0
    for at in 0..shares.size {
      if amount * weights[at] - shares[at] * whole > amount * weights[best] - shares[best] * whole {
        best = at
      }
    }

    shares[best] += 1
  }

  shares
}

// Returns the cells of this service's row and of those below it.
fn expected_rows(tree: [Drawn], at: Int, level: Int, admitted: Int) -> List<Text> {
  (guarantee, ceiling) = (guarantee_of(tree, at, level), ceiling_of(tree, at, level))
  demand = demand_of(tree, at)
  var row =
    "s{at} {guarantee} {ceiling.map(rate => "{rate}") else "-"} {weight_of(tree, at, level)}"
  row.add(" {demand} {admitted} {demand - admitted}")
  if admitted < guarantee and admitted < usable_of(tree, at, level) {
    row.add(" guarantee not met")
  }

  if admitted < demand and ceiling == admitted { row.add(" at ceiling") }

  children = children_of(tree, at)
  guarantees = children.map(child => guarantee_of(tree, child, level))
  usable = children.map(child => usable_of(tree, child, level))
  assured = List.filled_by(children.size, i => min(guarantees[i], usable[i]))
  shares = if admitted < assured.sum() {
    plain_share(admitted, assured, guarantees)
  } else {
    room = List.filled_by(children.size, i => usable[i] - assured[i])
    weights = children.map(child => weight_of(tree, child, level))
    extras = plain_share(admitted - assured.sum(), room, weights)
    List.filled_by(children.size, i => assured[i] + extras[i])
  }

  var rows: List<Text> = [row]
  for i, child in children { rows.append(expected_rows(tree, child, level, shares[i])) }
  rows
}

// Leaves out a row's branches, padding and commas.
fn cells(row: Str) -> Text {
  row.replace(",", "").words().filter(word => word.is_ascii()).join(" ")
}

// The capacity is drawn as a part of what the tree can use, so that it's usually short.
test "the command agrees with a plain model" (tree: DrawnTree, level: LevelIndex, part: Small)
    with scenarios {
  usable = usable_of(tree, 0, level)
  scenarios.run(main.main, autostart: false, () => {
    write_file("budget", "levels amber, red\n{budget_text(tree, 0)}")
    write_file("forecast", forecast_text(tree, 0, "s0"))
    for capacity in [usable * part / 30, usable * (30 - part) / 30, usable + 1] {
      run = run_command("budget forecast -l {level_names[level]} -c {capacity}")
      expect (run.exit_code, run.stderr) == (0, "")
      expect run.stdout.lines()[3..].map(cells)
        == expected_rows(tree, 0, level, min(capacity, usable))
    }
  })
}
