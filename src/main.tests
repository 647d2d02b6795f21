// Tests of the command line as a whole: its help, its values, and options that are repeated.
import server/scenarios { run_command, start_command, write_file }
import ./helpers { festival, midnight, night, printed, refused, run_on, with_tool }

test "the help lists each option, and offers to repeat none" with scenarios {
  with_tool(() => {
    expect run_command(each("--help", "-h")) == printed(`
      usage: budget-tree [options] BUDGET FORECAST
      Shows how a tree of traffic budgets would divide limited capacity under a forecast.
        BUDGET               the tree of services, with their guarantees, ceilings and weights
        FORECAST             the demand on each service, or - for standard input
        -l, --level NAME     the emergency level whose overrides apply (default: normal)
        --choose             pick the level whose largest shortfall is smallest
        --hold N             with --choose, put off a milder level for up to N times in a row (default: 0)
        -c, --capacity RATE  the requests per second that there are to divide (default: unlimited)
        --at LABEL           print the tree for this one of the forecast's times
        --brief              print the schedule with one row for each stretch of times at one level
        -h, --help
      `)
  })
}

test "a reader that goes away ends the tool with 141" with scenarios {
  with_tool(() => {
    write_file("b", festival)
    write_file("f", midnight)
    process = start_command("b f")
    process.close_output()
    expect process.wait_for_exit(1m) == 141
  })
}

test "--capacity needs a whole number" with scenarios {
  expect run_on(festival, midnight, "-c -1")
    == refused(2, "--capacity must be a whole number from 0 to 9223372036854775807 (see --help)")
}

test "a level's name has to match exactly" with scenarios {
  name = each("RED", "re", "redder", "rde")
  expect run_on(festival, midnight, "-l {name}")
    == refused(2, "b has no level {name}, only normal, amber, red")
}

test "an option that's given twice is refused" with scenarios {
  expect run_on(festival, midnight, "-c 1 -c 2")
    == refused(2, "--capacity was given twice (see --help)")
  name = each("--choose", "--brief")
  expect run_on(festival, night, "{name} {name}")
    == refused(2, "{name} was given twice (see --help)")
}

test "a repeated flag is refused after options that clash, and before any file" with scenarios {
  with_tool(() => {
    expect run_command("x x --choose --choose -l red")
      == refused(2, "--choose can't be given with --level (see --help)")
    expect run_command("x x --choose --choose --brief --at 1")
      == refused(2, "--brief can't be given with --at (see --help)")
    expect run_command("x x --brief --brief --choose --choose")
      == refused(2, "--choose was given twice (see --help)")
  })
}

test "a file that's named --brief isn't a second use of the flag" with scenarios {
  with_tool(() => {
    write_file("b", festival)
    write_file("--brief", night)
    result = run_command("--brief -- b --brief")
    expect result.stderr == "" and result == run_command("b - --brief", input: night)
  })
}

test "a label that's named --brief isn't the flag" with scenarios {
  expect run_on(`service a {}`, "times: --brief\na 1", "--at --brief").exit_code == 0
}

test "a label or a file that's named --choose isn't a second use of the flag" with scenarios {
  with_tool(() => {
    write_file("b", `service a {}`)
    write_file("f", "times: --choose\na 1")
    write_file("--choose", "a 1")
    expect run_command(each("b f --choose --at --choose", "--choose -- b --choose")) == printed(`
      Level normal, capacity unlimited

      service  guarantee  ceiling  weight  demand  admitted  turned away
      a                0        -       1       1         1            0
      `)
  })
}

test "a label that's named -- doesn't hide a second --choose" with scenarios {
  with_tool(() => {
    write_file("b", `service a {}`)
    expect run_command("b - --at -- --choose --choose", input: "times: --\na 1")
      == refused(2, "--choose was given twice (see --help)")
  })
}

const option_names: List<Text> = [
  "--choose", "--brief", "--hold", "--level", "-l", "--capacity", "-c", "--at", "--help", "-h",
  "--",
]

test "what a label or a file is named doesn't change how the options are read" with scenarios {
  name = each(option_names)
  with_tool(() => {
    write_file("b", `service a {}`)
    for word in [name[..], "x"] { write_file(word, "times: x {name}\na 1 1") }
    for options in ["--choose", "--choose --hold 1 -c 1", "-l normal", "--choose --brief"] {
      usual = run_command("{options} b x")
      expect usual.exit_code == 0 and run_command("{options} -- b {name}") == usual
      expect run_command("--at {name} {options} b x") == run_command("--at x {options} b x")
    }

    for option in ["--choose", "--brief", "--hold 1", "--level normal", "--capacity 1", "--at x"] {
      (given, _) = option.cut(' ')
      twice = refused(2, "{given} was given twice (see --help)")
      expect run_command("{option} {option} -- b {name}") == twice
      if given != "--brief" {
        expect run_command("--at {name} {option} {option} b x") == twice
      }
    }
  })
}
