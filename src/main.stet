// budget-tree BUDGET FORECAST [--level NAME | --choose [--hold N]] [--capacity RATE]
//   [--at LABEL | --brief]
must only panic explicitly

import cli
import io
import system
import ./division { divide, is_division }
import ./file_text
import ./flag { Flag }
import ./forecast { Forecast }
import ./mistake { Mistake }
import ./plan { Resolved, normal_name }
import ./plan_file
import ./report { Report }
import ./schedule
import ./units { Rate, parse_rate }

// Shows how a tree of traffic budgets would divide limited capacity under a forecast.
data Options {
  budget: cli.File,  // the tree of services, with their guarantees, ceilings and weights
  forecast: cli.FileOrDash,  // the demand on each service, or - for standard input
  level: Text?,  // the emergency level whose overrides apply (default: normal)
  choose: Flag,  // pick the level whose largest shortfall is smallest
  hold: Number?,  // with --choose, put off a milder level for up to N times in a row (default: 0)
  capacity: Number?,  // the requests per second that there are to divide (default: unlimited)
  at: cli.AnyText?,  // print the tree for this one of the forecast's times
  brief: Flag,  // print the schedule with one row for each stretch of times at one level
}
  where level is none or not choose.is_given(), "--choose can't be given with --level",
    hold is none or choose.is_given(), "--hold needs --choose",
    at is none or not brief.is_given(), "--brief can't be given with --at",
    not choose.is_repeated(), "--choose was given twice",
    not brief.is_repeated(), "--brief was given twice"

Options is cli.Cli {
  budget as "BUDGET",
  forecast as "FORECAST",
  level as "-l --level NAME",
  hold as "--hold N",
  capacity as "-c --capacity RATE",
  at as "--at LABEL"
}

// A number on the command line, which is spelled as in the files.
type Number { value: Rate }

Number is Shown {
  fn text(self) -> Text { "{@value}" }
}

Number is FromText {
  misfit = "must be a whole number from 0 to 9223372036854775807"
  fn read(text: Str) -> Number? { Number { value: try parse_rate(text) } }
}

table Fault      | exit_code: u8 {
  rejected_input | 1
  unreadable     | 2
  unknown_level  | 2
  unknown_time   | 2
  no_times       | 2
  lost_output    | 3
  reader_gone    | 141
}

const shortfall_exit_code: u8 = 4

type Failure { fault: Fault, message: Text }

// Says what went wrong, and returns the exit code. A reader that has gone away needs no message.
fn Failure.report(self) -> u8 {
  if @fault is :reader_gone { return @fault.exit_code }
  io.report(@fault.exit_code, "budget-tree: {system.unquoted_line(@message)}")
}

fn rejection(file: Str, mistake: Mistake) -> Failure {
  place = if mistake.line is some(line) { "{file}:{line}" } else { "{file}" }
  Failure { fault: :rejected_input, message: "{place}: {mistake.message}" }
}

// Reads standard input if there's no path. `name` is for messages.
fn read_text(name: Str, path: Path?) -> Text {
  // The text is that of all the bytes that were read from this path.
  claim if succeeds {
    any io.reader_or_stdin(opened) returned reader {
      opened == path and any io.Reader.read_all(source) returned contents {
        identical(source, reader)
          and any file_text.decode(decoded) returned text { decoded == contents and text == result }
      }
    }
  }

  bytes = io.reader_or_stdin(path).read_all() catch e {
    fail Failure { fault: :unreadable, message: "{e.unquoted()}" }
  }

  file_text.decode(bytes) catch e { fail rejection(name, e) }
}

// Returns the budget at the level that's named, or with no name, at every level.
fn read_budget(file: cli.File, level_name: Text?) -> List<Resolved> {
  // The limits are those of the levels that were asked for, and every level is sound.
  claim if succeeds { result.size > 0 }
  claim if succeeds {
    any plan_file.parse(_) returned plan {
      (every level in 0..plan.levels.size { plan.top.is_sound_at(level) })
        and if level_name is some(name) {
          result.size == 1
            and result[0].name == name
            and any level in 0..plan.levels.size { plan.resolves_to(result[0], level) }
        } else {
          result.size == plan.levels.size
            and every level, resolved in result { plan.resolves_to(resolved, level) }
        }
    }
  }

  // What's parsed is this file's text.
  claim before plan_file.parse(parsed) {
    any read_text(_, path) returned contents { path == file.path() and contents == parsed }
  }

  text = read_text(file.text(), file.path())
  written = plan_file.parse(text) catch e { fail rejection(file.text(), e) }
  var mildest = 0, worst = written.levels.size - 1
  if level_name is some(name) {
    mildest = written.levels.find(name) else fail Failure {
      fault: :unknown_level,
      message: "{file.text()} has no level {name}, only {written.levels.join(", ")}",
    }

    worst = mildest
  }

  written.resolve(mildest, worst) catch e { fail rejection(file.text(), e) }
}

// The report that a command line asks for.
type View = plain_tree | tree_at(Str) | schedule | brief

table view_for(at: Str?, is_brief: Bool, has_times: Bool) -> View {
  some(label) | _     | _     => :tree_at(label)
  none        | true  | _     => :brief
  none        | false | true  => :schedule
  none        | false | false => :plain_tree
}

// `name` is the forecast's, for messages.
fn make_report(options: Options, levels: [Resolved], traffic: Forecast, name: Str) -> Report {
  proved require levels.size > 0
  spec supply = options.capacity?.value
  spec wants_schedule = not traffic.labels.is_empty() and options.at is none

  // The rows are for these levels and this forecast, with the capacity and the hold that were
  // given.
  claim before schedule.make(used, among, rate, hold) {
    identical(used, traffic)
      and among == levels
      and rate == supply
      and hold == (options.hold?.value else 0)
  }

  claim before report.schedule(shown, labels, named, rate) {
    wants_schedule
      and not options.brief.is_given()
      and labels == traffic.labels
      and named == levels
      and rate == supply
      and any schedule.make(_, _, _, _) returned rows { shown == rows }
  }

  claim before report.brief(shown, labels, named, rate) {
    wants_schedule
      and options.brief.is_given()
      and labels == traffic.labels
      and named == levels
      and rate == supply
      and any schedule.make(_, _, _, _) returned rows { shown == rows }
  }

  // --brief never prints a tree.
  claim if options.brief.is_given() { report.tree never called }

  // The tree is of the time that was asked for, at the level that the schedule gives it.
  claim before report.tree(shown, level_name, rate) {
    not wants_schedule and rate == supply and any time in 0..traffic.time_count() {
      (if options.at is some(label) { traffic.labels.get(time) == label.text() })
        and any level, resolved in levels {
          resolved.name == level_name
            and is_division(shown, traffic, time, resolved.budget, supply)
            and (levels.size == 1 or any schedule.make(_, _, _, _) returned rows {
              time < rows.size and rows[time].level == level
            })
        }
    }
  }

  // Every time is checked, even if only one is shown.
  claim if succeeds and not traffic.labels.is_empty() { schedule.make returned _ }

  claim if succeeds {
    (any report.tree(_, _, _) returned made { result == made })
      or (any report.schedule(_, _, _, _) returned made { result == made })
      or any report.brief(_, _, _, _) returned made { result == made }
  }

  capacity = options.capacity?.value
  view = view_for(options.at?.text(), options.brief.is_given(), not traffic.labels.is_empty())

  // With one time and one level there's nothing to schedule, so the tree is divided only once.
  if view is :plain_tree and levels.size == 1 {
    return tree_report(traffic, 0, levels[0], capacity)
  }

  // This also checks every time's demands, and a mistake in those is reported before a wrong --at
  // or --brief. So it comes first, even for a plain forecast that's about to be refused.
  rows = schedule.make(traffic, levels, capacity, options.hold?.value else 0)

  match view {
    :plain_tree => tree_report(traffic, 0, levels[rows[0].level], capacity)
    :tree_at(label) => {
      time = traffic.labels.find(label)
        else fail Failure { fault: :unknown_time, message: "{name} has no time {label}" }
      tree_report(traffic, time, levels[rows[time].level], capacity)
    }
    :schedule => report.schedule(rows, traffic.labels, levels, capacity)
    :brief if traffic.labels.is_empty() => fail Failure {
      fault: :no_times,
      message: "{name} has no times, which --brief needs",
    }
    :brief => report.brief(rows, traffic.labels, levels, capacity)
  }
}

fn tree_report(traffic: Forecast, time: Size, level: Resolved, capacity: Rate?) -> Report {
  proved require time < traffic.time_count()

  report.tree(divide(traffic, time, level.budget, capacity), level.name, capacity)
}

// The help goes through here as a report does, so that losing either is handled alike.
fn print(text: Str) {
  io.with_stdout(add => add(text)) catch e {
    fail Failure {
      fault: if e.reason is :closed { :reader_gone } else { :lost_output },
      message: "the output is incomplete: {e.text()}",
    }
  }
}

// Returns whether the report shows a shortfall.
fn run(options: Options) -> Bool {
  // The report is made with these options, from the budget and the forecast that were read.
  claim before make_report(given, among, used, _) {
    given == options
      and (any read_budget(_, _) returned resolved { among == resolved })
      and any forecast.parse(_, _) returned parsed { identical(used, parsed) }
  }

  // The budget and the forecast come from the files that were named.
  claim before read_budget(file, level_name) {
    file == options.budget
      and if options.choose.is_given() {
        level_name is none
      } else {
        level_name == (options.level else normal_name)
      }
  }

  claim before forecast.parse(parsed, _) {
    any read_text(_, path) returned contents {
      path == options.forecast.path() and contents == parsed
    }
  }

  // That report is all that's printed, and nothing is printed if the input is refused.
  claim if succeeds {
    any make_report returned made { io.printed() == made.text and result == made.shows_shortfall }
  }

  claim if not (make_report returned _) { io.printed() == "" }

  asked: Text? = if options.choose.is_given() { none } else { options.level else normal_name }
  levels = read_budget(options.budget, asked)

  forecast_name = options.forecast.file()?.text() else "standard input"
  forecast_text = read_text(forecast_name, options.forecast.path())
  traffic = forecast.parse(forecast_text, levels[0].budget) catch e {
    fail rejection(forecast_name, e)
  }

  output = make_report(options, levels, traffic, forecast_name) catch Mistake(e) {
    fail rejection(forecast_name, e)
  }

  print(output.text)
  output.shows_shortfall
}

fn main() -> u8 {
  // There's one run, with the options that were read, and it alone prints a report.
  claim before run(given) {
    any cli.read<Options>(_) returned parsed { given == parsed }
  }

  // Only the library reads the arguments, since only it can tell an option from a label or a file.
  claim never uses Env except [cli.read]

  claim cli.read<Options>(_) called
  claim run.calls.size == if cli.read<Options>(_) returned _ { 1 } else { 0 }
  claim never uses Stdout except [print, cli.read, cli.report]
  claim if run called {
    print.calls.size == if make_report returned _ { 1 } else { 0 }
  }

  // Exit codes 0 and 4 mean that the report was written, without a shortfall and with one.
  claim if run called { (result == 0) == (run returned false) }
  claim if run called { (result == 4) == (run returned true) }

  options = cli.read<Options>("budget-tree", reject_repeats: true, prints_help: false) catch e {
    if e.reason is not :help { return cli.report(e) }
    print(flag.help_text(e.help)) catch failure { return failure.report() }
    return 0
  }

  is_short = run(options) catch failure { return failure.report() }
  if is_short { shortfall_exit_code } else { 0 }
}
