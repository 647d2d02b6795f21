// Prints an allocation as a tree, with a row for each service.
import unicode
import ./allocation { Allocation }
import ./units { Rate }

const headings: List<Text> = [
  "service", "guarantee", "ceiling", "weight", "demand", "admitted", "turned away",
]

pub fn render(top: Allocation, level: Str, capacity: Rate?) -> Text {
  claim terminates
  claim never panics except ["deep recursion"]

  var rows: List<List<Text>> = [headings]
  add_rows(edit rows, top, "", "")
  table = unicode.format_table(rows, [:left, :right, :right, :right, :right, :right, :right])
  "Level {level}, {describe_capacity(top, capacity)}\n\n{table}"
}

fn describe_capacity(top: Allocation, capacity: Rate?) -> Text {
  rate = capacity else return "capacity unlimited"
  "capacity {rate.with_commas()} ({(rate - top.admitted).with_commas()} unused)"
}

// `branch` goes before this service's name, and `trunk` before the branches of its children.
fn add_rows(edit rows: List<List<Text>>, service: Allocation, branch: Str, trunk: Str) {
  limits = service.limits
  var row: List<Text> = [
    "{branch}{service.name}",
    limits.guarantee.with_commas(),
    limits.ceiling?.with_commas() else "-",
    limits.weight.with_commas(),
    service.demand.with_commas(),
    service.admitted.with_commas(),
    service.turned_away().with_commas(),
  ]

  var marks = List<Text>()
  if remark(service) is some(text) { marks.push(text) }
  if service.shortfall() > 0 { marks.push("short by {service.shortfall().with_commas()}") }
  if not marks.is_empty() { row.push(marks.join(", ")) }
  rows.push(row)

  for at, child in service.children {
    (fork, below) = if at == service.children.size - 1 { ("└─ ", "   ") } else { ("├─ ", "│  ") }
    add_rows(edit rows, child, "{trunk}{fork}", "{trunk}{below}")
  }
}

fn remark(service: Allocation) -> Str? {
  if service.admitted < min(service.limits.guarantee, service.usable) { return "guarantee not met" }
  if service.turned_away() > 0 and service.limits.ceiling == service.admitted {
    return "at ceiling"
  }

  none
}
