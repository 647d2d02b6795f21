// Prints an allocation as a tree, with a row for each service, or a schedule, with one for each
// time or each stretch.
import unicode
import ./allocation { Allocation }
import ./plan { Resolved }
import ./schedule { Row }
import ./stretch { Stretch }
import ./summary { Outcome, list_shortfalls, shortfalls_in }
import ./units { Rate }

pub data Report { text: Text, shows_shortfall: Bool }

const held_mark = "held"
const guarantee_mark = "guarantee not met"

const headings: List<Text> = [
  "service", "guarantee", "ceiling", "weight", "demand", "admitted", "turned away",
]

pub fn tree(top: Allocation, level: Str, capacity: Rate?) -> Report {
  claim terminates
  claim never panics except ["deep recursion"]
  claim result.shows_shortfall == any shortfall in shortfalls_in(top) { shortfall > 0 }

  var rows: List<List<Text>> = [headings]
  add_rows(edit rows, top, "", "")
  table = unicode.format_table(rows, [:left, :right, :right, :right, :right, :right, :right])
  Report {
    text: "Level {level}, {describe_capacity(top, capacity)}\n\n{table}",
    shows_shortfall: list_shortfalls(top).any(shortfall => shortfall > 0),
  }
}

fn describe_capacity(top: Allocation, capacity: Rate?) -> Text {
  rate = capacity else return "capacity unlimited"
  "capacity {rate.with_commas()} ({(rate - top.admitted).with_commas()} unused)"
}

// `branch` goes before this service's name, and `trunk` before the branches of its children.
fn add_rows(edit rows: List<List<Text>>, service: Allocation, branch: Str, trunk: Str) {
  limits = service.limits
  var row: List<Text> = [
    "{branch}{service.name}",
    limits.guarantee.with_commas(),
    limits.ceiling?.with_commas() else "-",
    limits.weight.with_commas(),
    service.demand.with_commas(),
    service.admitted.with_commas(),
    service.turned_away().with_commas(),
  ]

  var marks = List<Text>()
  if remark(service) is some(text) { marks.push(text) }
  if service.shortfall() > 0 { marks.push("short by {service.shortfall().with_commas()}") }
  if not marks.is_empty() { row.push(marks.join(", ")) }
  rows.push(row)

  for at, child in service.children {
    (fork, below) = if at == service.children.size - 1 { ("└─ ", "   ") } else { ("├─ ", "│  ") }
    add_rows(edit rows, child, "{trunk}{fork}", "{trunk}{below}")
  }
}

fn remark(service: Allocation) -> Str? {
  if service.misses_guarantee() { return guarantee_mark }
  if service.turned_away() > 0 and service.limits.ceiling == service.admitted {
    return "at ceiling"
  }

  none
}

pub fn schedule(rows: [Row], labels: [Text], levels: [Resolved], capacity: Rate?) -> Report {
  proved require labels.size == rows.size and every row in rows { row.level < levels.size }
  claim terminates
  claim never panics
  claim result.shows_shortfall == any row in rows { row.outcome.shortfall > 0 }

  var lines: List<List<Text>> = [["time", "level", "demand", "admitted", "turned away"]]
  for time, row in rows {
    names: List<Text> = [labels[time], levels[row.level].name]
    var marks = List<Text>()
    if row.is_held() { marks.push(held_mark) }
    if row.outcome.misses_guarantee { marks.push(guarantee_mark) }
    if row.outcome.shortfall > 0 { marks.push(shortfall_mark(row.outcome)) }
    lines.push(names + numbers_and_marks(row.outcome, marks))
  }

  table = unicode.format_table(lines, [:left, :left, :right, :right, :right])
  Report {
    text: "{schedule_heading(capacity)}\n\n{table}",
    shows_shortfall: rows.any(row => row.outcome.shortfall > 0),
  }
}

pub fn brief(rows: [Row], labels: [Text], levels: [Resolved], capacity: Rate?) -> Report {
  proved require labels.size == rows.size and every row in rows { row.level < levels.size }
  claim terminates
  claim never panics

  // The exit code is as for the full schedule.
  claim result.shows_shortfall == any row in rows { row.outcome.shortfall > 0 }

  // The stretches are those of these rows.
  claim before stretch.split(given) { given == rows }

  stretches = stretch.split(rows)
  var lines: List<List<Text>> = [
    ["from", "to", "level", "peak", "demand", "admitted", "turned away"],
  ]
  for span in stretches { lines.push(stretch_cells(span, rows, labels, levels)) }

  table = unicode.format_table(lines, [:left, :left, :left, :left, :right, :right, :right])
  Report {
    text: "{schedule_heading(capacity)}\n\n{table}",
    shows_shortfall: stretches.any(span => rows[span.most_short].outcome.shortfall > 0),
  }
}

fn stretch_cells(span: Stretch, rows: [Row], labels: [Text], levels: [Resolved]) -> List<Text> {
  proved require labels.size == rows.size and span.level < levels.size
  proved require [span.first, span.last, span.peak, span.most_short].all(time => time < rows.size)
  proved require if span.first_missed is some(time) { time < rows.size }

  // The numbers are the peak's, and the shortfall is the largest of any time.
  claim before numbers_and_marks(shown, _) { shown == rows[span.peak].outcome }
  claim before shortfall_mark(shown) { shown == rows[span.most_short].outcome }

  names: List<Text> = [
    labels[span.first],
    labels[span.last],
    levels[span.level].name,
    labels[span.peak],
  ]
  var marks = List<Text>()
  if span.is_held { marks.push(held_mark) }
  if span.first_missed is some(time) { marks.push("{guarantee_mark} at {labels[time]}") }
  most_short = rows[span.most_short].outcome
  if most_short.shortfall > 0 {
    marks.push("{shortfall_mark(most_short)} at {labels[span.most_short]}")
  }

  names + numbers_and_marks(rows[span.peak].outcome, marks)
}

fn schedule_heading(capacity: Rate?) -> Text {
  "Schedule, capacity {capacity?.with_commas() else "unlimited"}"
}

fn shortfall_mark(outcome: Outcome) -> Text {
  "{outcome.short_path} short by {outcome.shortfall.with_commas()}"
}

// Returns the cells that end a schedule's row.
fn numbers_and_marks(outcome: Outcome, marks: [Text]) -> List<Text> {
  var cells: List<Text> = [
    outcome.demand.with_commas(),
    outcome.admitted.with_commas(),
    (outcome.demand - outcome.admitted).with_commas(),
  ]

  if not marks.is_empty() { cells.push(marks.join(", ")) }
  cells
}
