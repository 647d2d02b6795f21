// Reads a forecast, which has a line such as "shop/search/query 12_000" for each service that has
// no children.
import ./budget { Budget }
import ./load { Load, Misfit }
import ./mistake { Mistake }
import ./units { Rate, parse_rate }

// Puts the forecast's demand on the budget.
pub fn apply(text: Str, budget: Budget) -> Load {
  claim if succeeds { result.is_on(budget) }

  var leaves = Set<Text>()
  add_leaves(edit leaves, budget.name, budget)
  demands = parse(text, leaves)
  Load.of(budget, demands) catch misfit { fail Mistake { line: none, message: explain(misfit) } }
}

fn add_leaves(edit leaves: Set<Text>, path: Str, budget: Budget) {
  if budget.children.is_empty() { leaves.add(path) }
  for child in budget.children { add_leaves(edit leaves, "{path}/{child.name}", child) }
}

fn parse(text: Str, leaves: Set<Text>) -> Map<Text, Rate> {
  var demands = Map<Text, Rate>()
  for index, whole_line in text.lines() {
    line = index + 1
    words = whole_line.cut('#').0.words().list()
    if words.is_empty() { continue }

    [path, number] = words
      else fail Mistake { line, message: "expected a service's path and its demand" }
    if not leaves.has(path) {
      fail Mistake { line, message: explain_unknown(path, leaves) }
    }

    if demands.has(path) { fail Mistake { line, message: "{path} is forecast twice" } }

    demands[path] = parse_rate(number) else fail Mistake {
      line,
      message: "expected a whole number from 0 to {Int.max_value()}, but found \"{number}\"",
    }
  }

  demands
}

fn explain_unknown(path: Str, leaves: Set<Text>) -> Text {
  (below, ending) = ("{path}/", "/{path}")
  if leaves.any(leaf => leaf.starts_with(below)) {
    return "{path} has children, so forecast those instead"
  }

  for leaf in leaves {
    if leaf.ends_with(ending) { return "write {path} with its whole path, as in {leaf}" }
  }

  "the budget has no service {path}"
}

fn explain(misfit: Misfit) -> Text {
  match misfit {
    :no_demand(path) => "{path} has no forecast; write 0 if it gets no traffic"
    :too_much_demand(path) => "the demand on {path} adds up to more than {Int.max_value()}"
  }
}
