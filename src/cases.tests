// A generated run of the command: its files, its options, and the answer that the model gives.
import server/scenarios { CommandResult }
import ./helpers { refused, run_in_scene }
import ./model { Choice, Service, Written, level_names }

pub const labels: List<Text> = ["23:30", "0", "a", "A", "midnight.sale", "times:", "-1", "x_y"]

// What the command line says about the level.
pub type LevelOption = left_out | named(Int) | chosen

// What's to be printed. A plain forecast has one time, and leaves out its "times:" line.
pub type View = plain_tree | tree_at(Int) | schedule | brief

// One run of the command.
pub data Case {
  times: List<Service>,  // The whole tree at each time.
  level: LevelOption,
  hold: Int = 0,
  view: View,
  capacity: Int?,
}

pub fn Case.plain(top: Service, level: Int, capacity: Int?) -> Case {
  option: LevelOption = if level == 0 { :left_out } else { :named(level) }
  Case { times: [top], level: option, view: :plain_tree, capacity }
}

fn Case.options(self) -> Text {
  var words = List<Text>()
  if @level is :named(level) { words.push("-l {level_names[level]}") }
  if @level is :chosen { words.push("--choose") }
  if @level is :chosen and @hold > 0 { words.push("--hold {@hold}") }
  if @view is :tree_at(time) { words.push("--at {labels[time]}") }
  if @view is :brief { words.push("--brief") }
  if @capacity is some(rate) { words.push("-c {rate}") }
  words.join(" ")
}

// Call this inside `with_tool`.
pub fn Case.run(self) -> CommandResult {
  heading = if @view is :plain_tree { "" } else { "times: {labels[..@times.size].join(" ")}\n" }
  forecast = heading + forecast_text(@times, @times[0].name)
  run_in_scene(budget_text(@times[0]), forecast, @options())
}

pub fn Case.expected(self) -> CommandResult {
  // Only plain cases are drawn with mistakes.
  if @view is :plain_tree and refusal(@times[0]) is some(message) { return refused(1, message) }

  given = match @level {
    :left_out => @times.map(_ => Choice { level: 0 })
    :named(level) => @times.map(_ => Choice { level })
    :chosen => model.choices(@times, @capacity, @hold)
  }

  stdout = match @view {
    :plain_tree => model.report(@times[0], given[0].level, @capacity)
    :tree_at(time) => model.report(@times[time], given[time].level, @capacity)
    :schedule => model.schedule(@times, labels, given, @capacity)
    :brief => model.brief(@times, labels, given, @capacity)
  }

  CommandResult { stdout, exit_code: if stdout.contains("short by") { 4 } else { 0 } }
}

fn settings_text(written: Written) -> Text {
  var words = List<Text>()
  if written.guarantee is some(rate) { words.push("guarantee {rate}") }
  if written.ceiling is some(:at_most(rate)) { words.push("ceiling {rate}") }
  if written.ceiling is some(:unlimited) { words.push("ceiling unlimited") }
  if written.weight is some(weight) { words.push("weight {weight}") }
  if written.target is some(percent) { words.push("target {percent}%") }
  words.join(" ")
}

// The worst level comes first and the service's own settings last, since order mustn't matter. A
// comment gives the path, by which `refusal` finds the service's line.
fn service_text(service: Service, path: Str) -> Text {
  var text = "service {service.name} \{  # {path}\n"
  for level in reverse 1..level_names.size {
    settings = settings_text(service.written[level])
    if not settings.is_empty() { text.add("override {level_names[level]} \{ {settings} }\n") }
  }

  for child in service.children { text.add(service_text(child, "{path}/{child.name}")) }
  "{text}{settings_text(service.written[0])}\n}\n"
}

// `times` has the same service at each time.
fn forecast_text(times: [Service], path: Str) -> Text {
  if times[0].children.is_empty() {
    numbers = times.filter_map(service => service.forecast).map(rate => "{rate}")
    return if numbers.is_empty() { "" } else { "{path} {numbers.join(" ")}\n" }
  }

  var text = ""
  for at, child in reverse times[0].children {
    text.add(forecast_text(times.map(service => service.children[at]), "{path}/{child.name}"))
  }

  text
}

fn budget_text(top: Service) -> Text { "levels amber, red\n{service_text(top, top.name)}" }

// Returns why the files should be refused. That doesn't depend on the level or the capacity.
pub fn refusal(top: Service) -> Text? {
  for level in 0..level_names.size {
    fault = top.unsound_guarantee(top.name, level) else continue
    index = budget_text(top).lines().find_where(line => line.ends_with("# {fault.path}"))
      else panic("each service has a line")
    return "b:{index + 1}: {fault.message}"
  }

  "f: {try top.forecast_refusal(top.name)}"
}
