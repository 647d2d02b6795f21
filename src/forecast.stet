// Reads a forecast, which has a line such as "shop/search/query 12_000" for each service that has
// no children.
import ./budget { Budget }
import ./load { Entry, Load, Misfit, entries_of, path_below }
import ./mistake { Mistake }
import ./units { Rate, parse_rate, rate_in }

// Puts the forecast's demand on the budget.
pub fn apply(text: Str, budget: Budget) -> Load {
  claim terminates
  claim never panics except ["deep recursion"]
  spec lines = text.lines()

  // Each service that has no children has the demand on the line that names it.
  claim if succeeds {
    result.is_on(budget) and result.has_demands(budget.name, entries_in(lines))
  }

  // No line is ignored or overruled, and a forecast that's in order is never refused.
  claim succeeds
    == (is_well_formed(lines)
      and has_distinct_paths(entries_in(lines))
      and (every entry in entries_in(lines) { has_leaf(budget, budget.name, entry.path) })
      and load.fits(budget, budget.name, entries_in(lines)))

  var leaves = Set<Text>()
  add_leaves(edit leaves, budget.name, budget)
  demands = parse(text, leaves)
  Load.of(budget, demands) catch misfit { fail Mistake { line: none, message: explain(misfit) } }
}

// The code doesn't call these, so that a slip there can't change what's claimed.
spec fn words_of(line: [u8]) -> List<List<u8>> { line.cut('#').0.word_list() }

spec fn entry_in(line: [u8]) -> Entry? {
  words = words_of(line)
  if words.size != 2 { return none }
  Entry { path: words[0], demand: try rate_in(words[1]) }
}

pub spec fn entries_in(lines: [Str]) -> [Entry] { lines.filter_map(line => entry_in(line)) }

// Whether each line, less its comment, is either blank or a path and a number.
spec fn is_well_formed(lines: [Str]) -> Bool {
  every line in lines { words_of(line).is_empty() or entry_in(line) is not none }
}

spec fn has_distinct_paths(entries: [Entry]) -> Bool {
  every j in 0..entries.size {
    every i in 0..j { entries[i].path != entries[j].path }
  }
}

// Whether `wanted` is the path of a service that has no children, in a budget that's at `path`.
spec fn has_leaf(budget: Budget, path: [u8], wanted: [u8]) -> Bool {
  if budget.children.is_empty() { return path == wanted }
  any child in budget.children { has_leaf(child, path_below(path, child.name), wanted) }
}

fn add_leaves(edit leaves: Set<Text>, path: Str, budget: Budget) {
  claim every wanted: Text {
    leaves.has(wanted) == ((old leaves).has(wanted) or has_leaf(budget, path, wanted))
  }

  if budget.children.is_empty() { leaves.add(path) }
  for child in budget.children { add_leaves(edit leaves, "{path}/{child.name}", child) }
}

fn parse(text: Str, leaves: Set<Text>) -> Map<Text, Rate> {
  spec lines = text.lines()
  claim if succeeds { entries_of(result) == entries_in(lines) }
  claim succeeds
    == (is_well_formed(lines)
      and has_distinct_paths(entries_in(lines))
      and every entry in entries_in(lines) {
        any leaf in leaves { leaf == entry.path }
      })

  var demands = Map<Text, Rate>()
  for index, whole_line in text.lines() {
    invariant entries_of(demands) == entries_in(lines[..index])
    invariant is_well_formed(lines[..index])
    invariant every path, _ in demands { leaves.has(path) }

    line = index + 1
    words = whole_line.cut('#').0.words().list()
    if words.is_empty() { continue }

    [path, number] = words
      else fail Mistake { line, message: "expected a service's path and its demand" }
    if not leaves.has(path) {
      fail Mistake { line, message: explain_unknown(path, leaves) }
    }

    if demands.has(path) { fail Mistake { line, message: "{path} is forecast twice" } }

    demands[path] = parse_rate(number) else fail Mistake {
      line,
      message: "expected a whole number from 0 to {Int.max_value()}, but found \"{number}\"",
    }
  }

  demands
}

fn explain_unknown(path: Str, leaves: Set<Text>) -> Text {
  (below, ending) = ("{path}/", "/{path}")
  if leaves.any(leaf => leaf.starts_with(below)) {
    return "{path} has children, so forecast those instead"
  }

  for leaf in leaves {
    if leaf.ends_with(ending) { return "write {path} with its whole path, as in {leaf}" }
  }

  "the budget has no service {path}"
}

fn explain(misfit: Misfit) -> Text {
  match misfit {
    :no_demand(path) => "{path} has no forecast; write 0 if it gets no traffic"
    :too_much_demand(path) => "the demand on {path} adds up to more than {Int.max_value()}"
  }
}
