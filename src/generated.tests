// Compares the whole command with the model in model.tests, on generated budgets.
import server/scenarios { CommandResult, run_command, write_file }
import ./main
import ./model { Ceiling, Service, Written, level_names }

fn settings_text(written: Written) -> Text {
  var words = List<Text>()
  if written.guarantee is some(rate) { words.push("guarantee {rate}") }
  if written.ceiling is some(:at_most(rate)) { words.push("ceiling {rate}") }
  if written.ceiling is some(:unlimited) { words.push("ceiling unlimited") }
  if written.weight is some(weight) { words.push("weight {weight}") }
  words.join(" ")
}

// The worst level comes first and the service's own settings last, since order mustn't matter.
fn service_text(service: Service) -> Text {
  var text = "service {service.name} \{\n"
  for level in reverse 1..level_names.size {
    settings = settings_text(service.written[level])
    if not settings.is_empty() { text.add("override {level_names[level]} \{ {settings} }\n") }
  }

  for child in service.children { text.add(service_text(child)) }
  "{text}{settings_text(service.written[0])}\n}\n"
}

fn forecast_text(service: Service, path: Str) -> Text {
  if service.children.is_empty() { return "{path} {service.forecast}\n" }
  service.children.reversed().map(child => forecast_text(child, "{path}/{child.name}")).join("")
}

// Runs the command once for each capacity. None leaves the option out, and so does level 0.
fn compare(top: Service, level: Int, capacities: [Int?]) {
  write_file("budget", "levels amber, red\n{service_text(top)}")
  write_file("forecast", forecast_text(top, top.name))
  for capacity in capacities {
    var command = "budget forecast"
    if level > 0 { command.add(" -l {level_names[level]}") }
    if capacity is some(rate) { command.add(" -c {rate}") }
    expect run_command(command) == CommandResult { stdout: model.report(top, level, capacity) }
  }
}

type Small = Int where 0 <= it <= 30
type LevelIndex = Int where 0 <= it <= 2

// A service's limits at one level. They're drawn as margins, so that every budget is valid.
data Margins { above_children: Small, above_guarantee: Small?, above_one: Small }
data Drawn { parent: u8, margins: [Margins; 3], demand: u8 }
type DrawnTree = List<Drawn> where 1 <= it.size <= 12

// The first service is the top one, and each other's parent is an earlier one. An override has only
// the settings that differ from the level before it.
fn valid_service(tree: [Drawn], at: Int) -> Service {
  var children = List<Service>()
  for child in at + 1..tree.size {
    if Int(tree[child].parent) % child == at { children.push(valid_service(tree, child)) }
  }

  var written = List<Written>(), before = Written {}
  for level, margins in tree[at].margins {
    guarantee = children.sum(child => child.guarantee(level)) + margins.above_children
    ceiling = margins.above_guarantee.map(margin => Ceiling.at_most(guarantee + 5 * margin))
    now = Written { guarantee, ceiling: ceiling else :unlimited, weight: margins.above_one + 1 }
    written.push(Written {
      guarantee: if now.guarantee == before.guarantee { none } else { now.guarantee },
      ceiling: if now.ceiling == before.ceiling { none } else { now.ceiling },
      weight: if now.weight == before.weight { none } else { now.weight },
    })

    before = now
  }

  Service { name: "s{at}", written, forecast: tree[at].demand, children }
}

// The capacity is drawn as a part of what the tree can use, so that it's usually short.
test "the command agrees with a plain model" (tree: DrawnTree, level: LevelIndex, part: Small)
    with scenarios {
  top = valid_service(tree, 0)
  usable = top.usable(level)
  scenarios.run(main.main, autostart: false, () => {
    compare(top, level, [usable * part / 30, usable * (30 - part) / 30, usable + 1, none])
  })
}
