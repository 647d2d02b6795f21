// Compares the whole command with the model in model.tests, on the cases from generators.tests.
import server/scenarios
import ./cases { Case, labels }
import ./generators {
  DrawnTree, LevelIndex, Small, brief_nights, most, nights, odd_cases, tied_night, valid_service,
}
import ./helpers { with_tool }
import ./model { Service, level_names }

fn compare(cases: [Case]) {
  with_tool(() => {
    for case in cases { expect case.run() == case.expected() }
  })
}

// A generator could stop reaching a kind of output without any other test failing. This returns the
// kinds that no case has. In a kind, TIME stands for any label.
fn unreached(kinds: [Text], cases: [Case]) -> List<Text> {
  outputs = cases.map(case => case.expected()).map(result => result.stdout + result.stderr)
  kinds.filter(kind => {
    texts = labels.map(label => kind.replace("TIME", label))
    not outputs.any(output => texts.any(text => output.contains(text)))
  })
}

// The capacity is drawn as a part of what the tree can use, so that it's usually short.
test "the command agrees with a plain model" (tree: DrawnTree, level: LevelIndex, part: Small)
    with scenarios {
  top = valid_service(tree, 0)
  usable = top.usable(level)
  capacities: List<Int?> = [usable * part / 30, usable * (30 - part) / 30, usable + 1, none]
  compare(capacities.map(capacity => Case.plain(top, level, capacity)))
}

test "the command agrees with the model on defaults, mistakes and huge numbers" (seed: u64)
    with scenarios {
  compare(odd_cases(seed))
}

test "the odd cases reach each kind of outcome, and the command agrees on those" with scenarios {
  var cases = List<Case>()
  for seed in 0..150 { cases.append(odd_cases(u64(seed))) }
  compare(cases)

  kinds: List<Text> = [
    "capacity unlimited",
    "guarantee not met",
    "at ceiling",
    "  short by ",
    "guarantee not met, short by ",
    "at ceiling, short by ",
    "│  │  └─ ",
    "\n      ├─ ",
    "9,223,372,036,854,775,807 ",
    ": top is guaranteed 0, but",
    "at level amber, ",
    "at level red, ",
    "which is above its ceiling",
    "has no forecast",
    "adds up to more than",
  ]
  expect unreached(kinds, cases) == []

  messages = cases.map(case => case.expected().stderr)
  promises = messages.filter_map(message => message.cut_text("guarantees add up to ").1)
  expect promises.any(promised => promised.trim().to_int() is none)  // It's too large for an Int.
}

test "the command agrees with the model on whole nights" (seed: u64) with scenarios {
  compare(nights(seed))
}

test "the nights reach each kind of row, and the command agrees on those" with scenarios {
  var cases = List<Case>()
  for seed in 0..500 { cases.append(nights(u64(seed))) }
  for seed in 0..100 { cases.push(tied_night(u64(seed))) }
  compare(cases)

  kinds: List<Text> = [
    "Schedule, capacity unlimited",
    "Level amber",
    "  held\n",
    "  held, top/",
    "  held, guarantee not met, top",
    "  guarantee not met\n",
    "  top short by ",
  ]
  expect unreached(kinds, cases) == []

  // Some hold runs out, so a longer one would change the schedule.
  expect cases.any(
    night => night.hold > 0 and night.expected() != Case { ..night, hold: most }.expected()
  )
}

test "the command agrees with the model where shortfalls tie" (seed: u64) with scenarios {
  compare([tied_night(seed)])
}

// Reads each service's shortfall off the tree that the command prints for this time.
fn printed_shortfalls(night: Case, time: Int) -> List<Int> {
  Case { ..night, view: :tree_at(time) }.run().stdout.lines()[3..].map(line => {
    digits = line.cut_text("short by ").1 else return 0
    digits.replace(",", "").to_int() else panic("a number ends the mark")
  })
}

fn is_none_worse_off(shortfalls: [Int], than: [Int]) -> Bool {
  every service in 0..than.size { shortfalls[service] <= than[service] }
}

test "no other level would help a service at no cost to any other" (seed: u64) with scenarios {
  night = tied_night(seed)
  with_tool(() => {
    for time in 0..night.times.size {
      chosen = printed_shortfalls(night, time)
      for level in 0..level_names.size {
        other = printed_shortfalls(Case { ..night, level: :named(level) }, time)
        expect other == chosen or not is_none_worse_off(other, chosen)
      }
    }
  })
}

test "holding never adds to any service's shortfall" (seed: u64) with scenarios {
  night = Case { ..tied_night(seed), hold: most }
  with_tool(() => {
    for time in 0..night.times.size {
      unheld = printed_shortfalls(Case { ..night, hold: 0 }, time)
      expect is_none_worse_off(printed_shortfalls(night, time), unheld)
    }
  })
}

test "--brief agrees with the model, and exits as the full schedule does" (seed: u64)
    with scenarios {
  with_tool(() => {
    for night in brief_nights(seed) {
      result = night.run()
      expect result == night.expected()
      expect result.exit_code == Case { ..night, view: :schedule }.run().exit_code
    }
  })
}

// Lists the service's path and those below it, in the order of the tree's rows.
fn paths_in(service: Service, path: Str) -> List<Text> {
  var paths: List<Text> = [path]
  for child in service.children { paths.append(paths_in(child, "{path}/{child.name}")) }
  paths
}

fn time_labelled(label: Str) -> Int { labels.find(label) else panic("{label} isn't a label") }

test "the tree of the time that a --brief mark names shows that trouble" (seed: u64)
    with scenarios {
  with_tool(() => {
    for night in brief_nights(seed) {
      for line in night.run().stdout.lines()[3..] {
        for mark in (line.split_text("  ").last() else "").split_text(", ") {
          words = mark.words().list()
          if mark.contains("guarantee not met") {
            ["guarantee", "not", "met", "at", label] = words else panic("{mark} has no time")
            tree = Case { ..night, view: :tree_at(time_labelled(label)) }.run().stdout
            expect tree.contains("guarantee not met")
          } else if mark.contains("short by") {
            [path, "short", "by", amount, "at", label] = words else panic("{mark} has no time")
            service = paths_in(night.times[0], "top").find(path) else panic("{path} isn't a path")
            expect printed_shortfalls(night, time_labelled(label))[service].with_commas() == amount
          }
        }
      }
    }
  })
}

test "the brief nights reach each kind of row, and the command agrees on those" with scenarios {
  var cases = List<Case>()
  for seed in 0..500 { cases.append(brief_nights(u64(seed))) }
  compare(cases)

  kinds: List<Text> = [
    "  held\n",
    "  held, guarantee not met at TIME, top",
    "  guarantee not met at TIME\n",
  ]
  expect unreached(kinds, cases) == []

  // Some night is one stretch whose only shortfalls are away from its peak.
  expect cases.any(night => {
    peak = night.times.find_max_by(top => top.demand()) else panic("a night has a time")
    whole = night.expected()
    at_peak = Case { ..night, view: :tree_at(peak) }.expected()
    night.level is not :chosen and whole.exit_code == 4 and at_peak.exit_code == 0
  })
}
