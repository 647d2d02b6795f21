// Reads a forecast, which has a line such as "shop/search/query 12_000" for each service that has
// no children. After a first line such as "times: 23:30 00:00", each has a number for each time.
import ./budget { Budget }
import ./load { Demands, Entry, Load, Misfit, entries_of, path_below }
import ./mistake { Mistake }
import ./units { Rate, parse_rate, rate_in }

const times_keyword = "times:"

const label_bytes =
  ascii_set_where(c => c is 'a'..='z' | 'A'..='Z' | '0'..='9' | '_' | '-' | '.' | ':')

pub data Forecast {
  labels: List<Text>,  // One for each time. A plain forecast has one time, and no labels.
  demands: Demands,
}

pub fn Forecast.time_count(self) -> Size { max(@labels.size, 1) }

// The budget gives the paths that may be forecast. They're the same at every level.
pub fn parse(text: Str, budget: Budget) -> Forecast {
  claim terminates
  claim never panics except ["deep recursion"]
  spec lines = text.lines()
  spec body = lines[body_start(lines)..]

  claim if succeeds { result.is_written_in(lines) }

  // No line is ignored or overruled, and a forecast that's in order is never refused.
  claim succeeds
    == ((body_start(lines) == 0 or are_labels(labels_in(lines)))
      and is_well_formed(body, max(labels_in(lines).size, 1))
      and has_distinct_paths(entries_in(body))
      and every entry in entries_in(body) { has_leaf(budget, budget.name, entry.path) })

  var leaves = Set<Text>()
  add_leaves(edit leaves, budget.name, budget)

  all = text.lines()
  var labels = List<Text>(), start = 0
  if all.find_where(line => not split(line).is_empty()) is some(index) {
    words = split(all[index])
    if words[0] == times_keyword {
      labels = parse_labels(words[1..], index + 1)
      start = index + 1
    }
  }

  demands = parse_demands(all[start..], start, labels.size, leaves)
  Forecast { labels, demands }
}

// Puts one time's demand on the budget.
pub fn Forecast.apply(self, time: Size, budget: Budget) -> Load {
  proved require time < @time_count()
  claim terminates
  claim never panics except ["deep recursion"]

  claim if succeeds {
    result.is_on(budget) and result.has_demands(budget.name, entries_of(@demands), time)
  }

  claim succeeds == load.fits(budget, budget.name, entries_of(@demands), time)

  Load.of(budget, @demands, time) catch misfit {
    place = if @labels.is_empty() { "" } else { "at {@labels[time]}, " }
    fail Mistake { line: none, message: explain(misfit, place) }
  }
}

// Whether this has the labels and the demands that these lines give.
pub spec fn Forecast.is_written_in(self, lines: [Str]) -> Bool {
  @labels.map(label => label.bytes) == labels_in(lines)
    and entries_of(@demands) == entries_in(lines[body_start(lines)..])
}

// The code doesn't call these, so that a slip there can't change what's claimed.
spec fn words_of(line: [u8]) -> List<List<u8>> { line.cut('#').0.word_list() }

// The position after the line that gives the times, or 0 in a plain forecast.
spec fn body_start(lines: [Str]) -> Int {
  first = lines.find_where(line => not words_of(line).is_empty()) else return 0
  if words_of(lines[first])[0] == "times:" { first + 1 } else { 0 }
}

spec fn labels_in(lines: [Str]) -> [List<u8>] {
  if body_start(lines) == 0 { [] } else { words_of(lines[body_start(lines) - 1])[1..] }
}

spec fn are_labels(words: [List<u8>]) -> Bool {
  words.size > 0 and words.all_distinct(word => word) and every word in words {
    every byte in word {
      byte.is_letter() or byte.is_digit() or byte is '_' | '-' | '.' | ':'
    }
  }
}

spec fn entry_in(line: [u8]) -> Entry? {
  words = words_of(line)
  if words.is_empty() or any word in words[1..] { rate_in(word) is none } { return none }
  Entry { path: words[0], demands: words[1..].map(word => rate_in(word) else 0) }
}

spec fn entries_in(lines: [Str]) -> [Entry] { lines.filter_map(line => entry_in(line)) }

// Whether each line, less its comment, is either blank or a path and a number for each time.
spec fn is_well_formed(lines: [Str], time_count: Int) -> Bool {
  every line in lines {
    words_of(line).is_empty()
      or (entry_in(line) is some(entry)
        and entry.path != "times:"
        and entry.demands.size == time_count)
  }
}

spec fn has_distinct_paths(entries: [Entry]) -> Bool {
  every j in 0..entries.size {
    every i in 0..j { entries[i].path != entries[j].path }
  }
}

// Whether `wanted` is the path of a service that has no children, in a budget that's at `path`.
spec fn has_leaf(budget: Budget, path: [u8], wanted: [u8]) -> Bool {
  if budget.children.is_empty() { return path == wanted }
  any child in budget.children { has_leaf(child, path_below(path, child.name), wanted) }
}

fn add_leaves(edit leaves: Set<Text>, path: Str, budget: Budget) {
  claim every wanted: Text {
    leaves.has(wanted) == ((old leaves).has(wanted) or has_leaf(budget, path, wanted))
  }

  if budget.children.is_empty() { leaves.add(path) }
  for child in budget.children { add_leaves(edit leaves, "{path}/{child.name}", child) }
}

// Returns a line's words, less its comment.
fn split(line: Str) -> List<Str> { line.cut('#').0.words().list() }

fn parse_labels(words: [Str], line: Int) -> List<Text> {
  claim succeeds == are_labels(words.map(word => word.bytes))
  claim if succeeds {
    result.map(label => label.bytes) == words.map(word => word.bytes)
  }

  if words.is_empty() {
    fail Mistake { line, message: "expected a label after {times_keyword}" }
  }

  var labels = Set<Text>()
  for word in words {
    if not word.bytes.all(byte => label_bytes.has(byte)) {
      fail Mistake {
        line,
        message: "a label has only letters, digits, _, -, . and :, but found \"{word}\"",
      }
    }

    if labels.has(word) {
      fail Mistake { line, message: "the time {word} is listed twice" }
    }

    labels.add(word)
  }

  labels.keys()
}

// `skipped` is the number of lines that come before these.
fn parse_demands(lines: [Str], skipped: Size, label_count: Size, leaves: Set<Text>) -> Demands {
  claim if succeeds { entries_of(result) == entries_in(lines) }
  claim succeeds
    == (is_well_formed(lines, max(label_count, 1))
      and has_distinct_paths(entries_in(lines))
      and every entry in entries_in(lines) {
        any leaf in leaves { leaf == entry.path }
      })

  var demands: Demands = Map()
  for index, whole_line in lines {
    invariant entries_of(demands) == entries_in(lines[..index])
    invariant is_well_formed(lines[..index], max(label_count, 1))
    invariant every path, _ in demands { leaves.has(path) }

    line = skipped + index + 1
    words = split(whole_line)
    if words.is_empty() { continue }

    (path, numbers) = (words[0], words[1..])
    if path == times_keyword {
      fail Mistake { line, message: "only the forecast's first line may give the times" }
    }

    if numbers.size != max(label_count, 1) {
      fail Mistake { line, message: explain_count(numbers.size, label_count) }
    }

    if not leaves.has(path) {
      fail Mistake { line, message: explain_unknown(path, leaves) }
    }

    if demands.has(path) { fail Mistake { line, message: "{path} is forecast twice" } }

    demands[path] = parse_rates(numbers, line)
  }

  demands
}

fn parse_rates(words: [Str], line: Int) -> List<Rate> {
  claim succeeds == every word in words { rate_in(word) is not none }
  claim if succeeds { result == words.map(word => rate_in(word) else 0) }

  words.map(word => parse_rate(word) else fail Mistake {
    line,
    message: "expected a whole number from 0 to {Int.max_value()}, but found \"{word}\"",
  })
}

fn explain_count(found: Size, label_count: Size) -> Text {
  if label_count == 0 { return "expected a service's path and its demand" }
  "expected a service's path and {label_count.with_noun("number", "numbers")}, but found {found}"
}

fn explain_unknown(path: Str, leaves: Set<Text>) -> Text {
  (below, ending) = ("{path}/", "/{path}")
  if leaves.any(leaf => leaf.starts_with(below)) {
    return "{path} has children, so forecast those instead"
  }

  for leaf in leaves {
    if leaf.ends_with(ending) { return "write {path} with its whole path, as in {leaf}" }
  }

  "the budget has no service {path}"
}

// `place` names the time. A missing line is missing at every time, so its message has none.
fn explain(misfit: Misfit, place: Str) -> Text {
  match misfit {
    :no_demand(path) => "{path} has no forecast; write 0 if it gets no traffic"
    :too_much_demand(path) => "{place}the demand on {path} adds up to more than {Int.max_value()}"
  }
}
