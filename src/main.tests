// These tests run the real main on a simulated machine.
import server/scenarios { run_command, start_command, write_file }
import ./helpers { fell_short, festival, midnight, night, printed, refused, run_on, with_tool }

test "the tree is printed back with what's admitted and turned away" with scenarios {
  expect run_on(festival, midnight, "--capacity 100_000") == printed(`
    Level normal, capacity 100,000 (0 unused)

    service             guarantee  ceiling  weight   demand  admitted  turned away
    shop                   60,000  120,000       1  131,900   100,000       31,900
    ├─ checkout            30,000   60,000       5   56,000    53,000        3,000
    │  ├─ cart             10,000   30,000       1   18,000    18,000            0
    │  └─ payment          20,000   35,000       3   38,000    35,000        3,000  at ceiling
    ├─ search              20,000   50,000       3   50,000    36,500       13,500
    │  ├─ query            15,000        -       4   36,000    30,600        5,400
    │  └─ suggest           2,000    8,000       1   14,000     5,900        8,100
    └─ recommendations      5,000   30,000       1   25,900    10,500       15,400
       ├─ home-feed         3,000        -       2   25,000     9,600       15,400
       └─ also-bought       1,000        -       1      900       900            0
    `)
}

test "an emergency level brings its overrides, and keeps the milder levels'" with scenarios {
  expect run_on(festival, midnight, "--level red --capacity 80_000") == printed(`
    Level red, capacity 80,000 (0 unused)

    service             guarantee  ceiling  weight   demand  admitted  turned away
    shop                   60,000  120,000       1  131,900    80,000       51,900
    ├─ checkout            40,000   60,000       5   56,000    55,625          375
    │  ├─ cart             10,000   30,000       1   18,000    17,625          375
    │  └─ payment          30,000   45,000       3   38,000    38,000            0
    ├─ search              15,000   50,000       3   50,000    24,375       25,625
    │  ├─ query            15,000        -       4   36,000    24,375       11,625
    │  └─ suggest               0        0       1   14,000         0       14,000  at ceiling
    └─ recommendations          0        0       1   25,900         0       25,900  at ceiling
       ├─ home-feed             0        -       2   25,000         0       25,000
       └─ also-bought           0        -       1      900         0          900
    `)
}

test "a shortage marks the guarantees that are missed, and no others" with scenarios {
  budget = `service a { guarantee 90 service x { guarantee 50 } service y { guarantee 40 } }`
  expect run_on(budget, "a/x 10\na/y 100", "-c 30") == printed(`
    Level normal, capacity 30 (0 unused)

    service  guarantee  ceiling  weight  demand  admitted  turned away
    a               90        -       1     110        30           80  guarantee not met
    ├─ x            50        -       1      10        10            0
    └─ y            40        -       1     100        20           80  guarantee not met
    `)
}

test "what a ceiling further down would strand is shared by the siblings" with scenarios {
  budget = `
    service shop {
      guarantee 40
      service pay { guarantee 30 }
      service search {
        guarantee 10  weight 9
        service query { guarantee 10  ceiling 20 }
      }
      service ads {}
    }
    `
  forecast = "shop/ads 500\nshop/search/query 500\nshop/pay 500\n"
  expect run_on(budget, forecast, "--capacity 91") == printed(`
    Level normal, capacity 91 (0 unused)

    service      guarantee  ceiling  weight  demand  admitted  turned away
    shop                40        -       1   1,500        91        1,409
    ├─ pay              30        -       1     500        51          449
    ├─ search           10        -       9     500        20          480
    │  └─ query         10       20       1     500        20          480  at ceiling
    └─ ads               0        -       1     500        20          480
    `)
}

test "a shortage follows the guarantees, and weights don't count" with scenarios {
  with_tool(() => {
    write_file(
      "b",
      `
        service s {
          guarantee 150
          service a { guarantee 80 }
          service b { guarantee 40 }
          service c { guarantee 20  weight 9 }
          service d { weight 9 }
        }
        `,
    )
    forecast = "s/a 10  # Quiet.\r\ns/b 100\r\n\r\ns/c 100\r\ns/d 100"
    expect run_command("b - --capacity 50", input: forecast) == printed(`
      Level normal, capacity 50 (0 unused)

      service  guarantee  ceiling  weight  demand  admitted  turned away
      s              150        -       1     310        50          260  guarantee not met
      ├─ a            80        -       1      10        10            0
      ├─ b            40        -       1     100        27           73  guarantee not met
      ├─ c            20        -       9     100        13           87  guarantee not met
      └─ d             0        -       9     100         0          100
      `)
  })
}

test "capacity is unlimited unless it's given, and what's unused is shown" with scenarios {
  with_tool(() => {
    write_file("b", "\u{feff}service a \{ ceiling 7 }")
    table = `
      service  guarantee  ceiling  weight  demand  admitted  turned away
      a                0        7       1       7         7            0
      `
    expect run_command("b -", input: "\u{feff}a 7")
      == printed("Level normal, capacity unlimited\n\n{table}")
    expect run_command("b - -c 10", input: "a 7")
      == printed("Level normal, capacity 10 (3 unused)\n\n{table}")
  })
}

test "a mistake in either file exits with 1, and says where it is" with scenarios {
  expect run_on("\nservice a \{ guarantee 1\nservice x \{ guarantee 2 } }", midnight)
    == refused(1, "b:2: a is guaranteed 1, but its children's guarantees add up to 2")
  expect run_on(festival, "")
    == refused(1, "f: shop/checkout/cart has no forecast; write 0 if it gets no traffic")
  with_tool(() => {
    write_file("b", festival)
    expect run_command("b -", input: "x\u{1b} 1")
      == refused(1, `standard input:1: the budget has no service x\x1b`)
    expect run_command("b -", input: [0xff]) == refused(1, "standard input: it isn't UTF-8")
  })
}

test "a budget is rejected for a level that wasn't asked for" with scenarios {
  budget = `
    levels amber, red
    service s {
      guarantee 10
      service a { guarantee 5  override red { guarantee 6 } }
      service b { guarantee 5 }
    }
    `
  forecast = "s/a 1\ns/b 1\n"
  expect run_on(budget, forecast, "--level amber") == refused(
    1,
    "b:2: at level red, s is guaranteed 10, but its children's guarantees add up to 11",
  )
}

test "a budget that can't be parsed exits with 1, and says where" with scenarios {
  expect run_on(midnight, midnight) == refused(1, `b:2: expected "service", but found "shop"`)
  expect run_on([0xff], midnight) == refused(1, "b: it isn't UTF-8")
}

test "a level's name has to match exactly" with scenarios {
  name = each("RED", "re", "redder", "rde")
  expect run_on(festival, midnight, "-l {name}")
    == refused(2, "b has no level {name}, only normal, amber, red")
}

test "CR LF line endings change nothing" with scenarios {
  (budget, forecast) = (festival.replace("\n", "\r\n"), midnight.replace("\n", "\r\n"))
  result = run_on(budget, forecast, "-l red -c 80_000")
  expect result.exit_code == 0 and result == run_on(festival, midnight, "-l red -c 80_000")
}

test "a comment that ends in a lone CR doesn't hide the next line" with scenarios {
  with_tool(() => {
    reason = "a comment ends in a line break that isn't LF or CR LF"
    write_file("b", "service a \{\n# Measured in October.\rceiling 5\n}")
    expect run_command("b -", input: "a 10") == refused(1, "b:2: {reason}")
    write_file("b", `service a {}`)
    expect run_command("b -", input: "a 10  # A guess.\ra 20")
      == refused(1, "standard input:1: {reason}")
  })
}

// Unicode says that each of these ends a line, so an editor may show it that way.
const line_breaks: List<Text> = [
  "\n",
  "\r\n",
  "\r",
  "\u{b}",
  "\u{c}",
  "\u{85}",
  "\u{2028}",
  "\u{2029}",
]

// Each setting has its own line, so the file would still be valid if one were lost.
const budget_lines: List<Text> = [
  `service a {`,
  `guarantee 3`,
  `ceiling 8`,
  `service x {}`,
  `service y {`,
  `weight 3`,
  `} }`,
]

test "whatever ends a line, the next is read or else the file is refused there" with scenarios {
  ending = each("", " ", "#", "  # a # b ") + each(line_breaks)
  with_tool(() => {
    write_file("f", "a/x 10\na/y 10")
    write_file("b", budget_lines.join("\n"))
    plain = run_command("b f")
    expect plain.exit_code == 0

    for line in 1..budget_lines.size {
      write_file("b", budget_lines[..line].join("\n") + ending + budget_lines[line..].join("\n"))
      result = run_command("b f")
      if ending.ends_with("\n") or result.exit_code == 0 {
        expect result == plain
      } else {
        expect result.exit_code == 1 and result.stderr.starts_with("budget-tree: b:{line}: ")
      }
    }

    // The second line is a mistake, which mustn't go unseen.
    write_file("b", `service a {}`)
    expect run_command("b -", input: "a 1{ending}a 2").exit_code == 1
  })
}

test "a file that's missing exits with 2" with scenarios {
  with_tool(() => {
    write_file("b", festival)
    write_file("f", midnight)
    expect run_command(each("x f", "b x")) == refused(2, "x: no such file or folder")
  })
}

test "--capacity needs a whole number" with scenarios {
  expect run_on(festival, midnight, "-c -1")
    == refused(2, "--capacity must be a whole number from 0 to 9223372036854775807 (see --help)")
}

test "an option that's given twice is refused" with scenarios {
  expect run_on(festival, midnight, "-c 1 -c 2")
    == refused(2, "--capacity was given twice (see --help)")
}

test "a repeated flag is refused after options that clash, and before any file" with scenarios {
  with_tool(() => {
    expect run_command("x x --choose --choose -l red")
      == refused(2, "--choose can't be given with --level (see --help)")
    expect run_command("x x --choose --choose --brief --at 1")
      == refused(2, "--brief can't be given with --at (see --help)")
    expect run_command("x x --brief --brief --choose --choose")
      == refused(2, "--choose was given twice (see --help)")
  })
}

test "the help lists each option, and offers to repeat none" with scenarios {
  with_tool(() => {
    expect run_command(each("--help", "-h")) == printed(`
      usage: budget-tree [options] BUDGET FORECAST
      Shows how a tree of traffic budgets would divide limited capacity under a forecast.
        BUDGET               the tree of services, with their guarantees, ceilings and weights
        FORECAST             the demand on each service, or - for standard input
        -l, --level NAME     the emergency level whose overrides apply (default: normal)
        --choose             pick the level whose largest shortfall is smallest
        --hold N             with --choose, put off a milder level for up to N times in a row (default: 0)
        -c, --capacity RATE  the requests per second that there are to divide (default: unlimited)
        --at LABEL           print the tree for this one of the forecast's times
        --brief              print the schedule with one row for each stretch of times at one level
        -h, --help
      `)
  })
}

test "a reader that goes away ends the tool with 141" with scenarios {
  with_tool(() => {
    write_file("b", festival)
    write_file("f", midnight)
    process = start_command("b f")
    process.close_output()
    expect process.wait_for_exit(1m) == 141
  })
}

test "a shortfall is marked after any other mark, and exits with 4" with scenarios {
  budget = `
    levels amber, red
    service shop {
      target 90%
      service checkout { ceiling 1_000  target 50%  override amber { target 95% } }
      service search { target 33% }
      service feed { ceiling 10 }
    }
    `
  forecast = "shop/checkout 2_401\nshop/search 3_000\nshop/feed 99\n"
  expect run_on(budget, forecast, "--level red --capacity 2100") == fell_short(`
    Level red, capacity 2,100 (0 unused)

    service      guarantee  ceiling  weight  demand  admitted  turned away
    shop                 0        -       1   5,500     2,100        3,400  short by 2,850
    ├─ checkout          0    1,000       1   2,401     1,000        1,401  at ceiling, short by 1,281
    ├─ search            0        -       1   3,000     1,090        1,910
    └─ feed              0       10       1      99        10           89  at ceiling
    `)
}

test "the example night has the schedule that README.md shows" with scenarios {
  expect run_on(festival, night, "--choose --hold 2 --capacity 90_000") == fell_short(`
    Schedule, capacity 90,000

    time   level    demand  admitted  turned away
    23:00  normal   49,200    49,200            0
    23:30  normal  103,400    90,000       13,400
    00:00  red     131,900    90,000       41,900
    00:30  red     156,200    90,000       66,200  shop/checkout/cart short by 7,800
    01:00  red     114,800    83,000       31,800
    01:30  red      82,500    57,000       25,500  held
    02:00  red      55,300    37,000       18,300  held
    02:30  normal   34,200    34,200            0
    `)
}

test "a file that's named --brief isn't a second use of the flag" with scenarios {
  with_tool(() => {
    write_file("b", festival)
    write_file("--brief", night)
    result = run_command("--brief -- b --brief")
    expect result.stderr == "" and result == run_command("b - --brief", input: night)
  })
}

test "a label or a file that's named --choose isn't a second use of the flag" with scenarios {
  with_tool(() => {
    write_file("b", `service a {}`)
    write_file("f", "times: --choose\na 1")
    write_file("--choose", "a 1")
    expect run_command(each("b f --choose --at --choose", "--choose -- b --choose")) == printed(`
      Level normal, capacity unlimited

      service  guarantee  ceiling  weight  demand  admitted  turned away
      a                0        -       1       1         1            0
      `)
  })
}

test "a label that's named -- doesn't hide a second --choose" with scenarios {
  with_tool(() => {
    write_file("b", `service a {}`)
    expect run_command("b - --at -- --choose --choose", input: "times: --\na 1")
      == refused(2, "--choose was given twice (see --help)")
  })
}

const option_names: List<Text> = [
  "--choose", "--brief", "--hold", "--level", "-l", "--capacity", "-c", "--at", "--help", "-h",
  "--",
]

test "what a label or a file is named doesn't change how the options are read" with scenarios {
  name = each(option_names)
  with_tool(() => {
    write_file("b", `service a {}`)
    for word in [name[..], "x"] { write_file(word, "times: x {name}\na 1 1") }
    for options in ["--choose", "--choose --hold 1 -c 1", "-l normal", "--choose --brief"] {
      usual = run_command("{options} b x")
      expect usual.exit_code == 0 and run_command("{options} -- b {name}") == usual
      expect run_command("--at {name} {options} b x") == run_command("--at x {options} b x")
    }

    for option in ["--choose", "--brief", "--hold 1", "--level normal", "--capacity 1", "--at x"] {
      (given, _) = option.cut(' ')
      twice = refused(2, "{given} was given twice (see --help)")
      expect run_command("{option} {option} -- b {name}") == twice
      if given != "--brief" {
        expect run_command("--at {name} {option} {option} b x") == twice
      }
    }
  })
}

test "the example night has the stretches that README.md shows" with scenarios {
  expect run_on(festival, night, "--choose --hold 2 --capacity 90_000 --brief") == fell_short(`
    Schedule, capacity 90,000

    from   to     level   peak    demand  admitted  turned away
    23:00  23:30  normal  23:30  103,400    90,000       13,400
    00:00  01:00  red     00:30  156,200    90,000       66,200  shop/checkout/cart short by 7,800 at 00:30
    01:30  02:00  red     01:30   82,500    57,000       25,500  held
    02:30  02:30  normal  02:30   34,200    34,200            0
    `)
}
