// Tests of the tree that the command prints for a plain forecast.
import server/scenarios { run_command, write_file }
import ./helpers { fell_short, festival, midnight, printed, run_on, with_tool }

test "the tree is printed back with what's admitted and turned away" with scenarios {
  expect run_on(festival, midnight, "--capacity 100_000") == printed(`
    Level normal, capacity 100,000 (0 unused)

    service             guarantee  ceiling  weight   demand  admitted  turned away
    shop                   60,000  120,000       1  131,900   100,000       31,900
    ├─ checkout            30,000   60,000       5   56,000    53,000        3,000
    │  ├─ cart             10,000   30,000       1   18,000    18,000            0
    │  └─ payment          20,000   35,000       3   38,000    35,000        3,000  at ceiling
    ├─ search              20,000   50,000       3   50,000    36,500       13,500
    │  ├─ query            15,000        -       4   36,000    30,600        5,400
    │  └─ suggest           2,000    8,000       1   14,000     5,900        8,100
    └─ recommendations      5,000   30,000       1   25,900    10,500       15,400
       ├─ home-feed         3,000        -       2   25,000     9,600       15,400
       └─ also-bought       1,000        -       1      900       900            0
    `)
}

test "the example midnight has the tree that README.md shows" with scenarios {
  expect run_on(festival, midnight, "--level amber --capacity 100_000") == printed(`
    Level amber, capacity 100,000 (1,000 unused)

    service             guarantee  ceiling  weight   demand  admitted  turned away
    shop                   60,000  120,000       1  131,900    99,000       32,900
    ├─ checkout            30,000   60,000       5   56,000    53,000        3,000
    │  ├─ cart             10,000   30,000       1   18,000    18,000            0
    │  └─ payment          20,000   35,000       3   38,000    35,000        3,000  at ceiling
    ├─ search              20,000   50,000       3   50,000    36,000       14,000
    │  ├─ query            15,000        -       4   36,000    36,000            0
    │  └─ suggest               0        0       1   14,000         0       14,000  at ceiling
    └─ recommendations      5,000   10,000       1   25,900    10,000       15,900  at ceiling
       ├─ home-feed         3,000        -       2   25,000     9,100       15,900
       └─ also-bought       1,000        -       1      900       900            0
    `)
}

test "an emergency level brings its overrides, and keeps the milder levels'" with scenarios {
  expect run_on(festival, midnight, "--level red --capacity 80_000") == printed(`
    Level red, capacity 80,000 (0 unused)

    service             guarantee  ceiling  weight   demand  admitted  turned away
    shop                   60,000  120,000       1  131,900    80,000       51,900
    ├─ checkout            40,000   60,000       5   56,000    55,625          375
    │  ├─ cart             10,000   30,000       1   18,000    17,625          375
    │  └─ payment          30,000   45,000       3   38,000    38,000            0
    ├─ search              15,000   50,000       3   50,000    24,375       25,625
    │  ├─ query            15,000        -       4   36,000    24,375       11,625
    │  └─ suggest               0        0       1   14,000         0       14,000  at ceiling
    └─ recommendations          0        0       1   25,900         0       25,900  at ceiling
       ├─ home-feed             0        -       2   25,000         0       25,000
       └─ also-bought           0        -       1      900         0          900
    `)
}

test "capacity is unlimited unless it's given, and what's unused is shown" with scenarios {
  with_tool(() => {
    write_file("b", "\u{feff}service a \{ ceiling 7 }")
    table = `
      service  guarantee  ceiling  weight  demand  admitted  turned away
      a                0        7       1       7         7            0
      `
    expect run_command("b -", input: "\u{feff}a 7")
      == printed("Level normal, capacity unlimited\n\n{table}")
    expect run_command("b - -c 10", input: "a 7")
      == printed("Level normal, capacity 10 (3 unused)\n\n{table}")
  })
}

test "what a ceiling further down would strand is shared by the siblings" with scenarios {
  budget = `
    service shop {
      guarantee 40
      service pay { guarantee 30 }
      service search {
        guarantee 10  weight 9
        service query { guarantee 10  ceiling 20 }
      }
      service ads {}
    }
    `
  forecast = "shop/ads 500\nshop/search/query 500\nshop/pay 500\n"
  expect run_on(budget, forecast, "--capacity 91") == printed(`
    Level normal, capacity 91 (0 unused)

    service      guarantee  ceiling  weight  demand  admitted  turned away
    shop                40        -       1   1,500        91        1,409
    ├─ pay              30        -       1     500        51          449
    ├─ search           10        -       9     500        20          480
    │  └─ query         10       20       1     500        20          480  at ceiling
    └─ ads               0        -       1     500        20          480
    `)
}

test "a shortage marks the guarantees that are missed, and no others" with scenarios {
  budget = `service a { guarantee 90 service x { guarantee 50 } service y { guarantee 40 } }`
  expect run_on(budget, "a/x 10\na/y 100", "-c 30") == printed(`
    Level normal, capacity 30 (0 unused)

    service  guarantee  ceiling  weight  demand  admitted  turned away
    a               90        -       1     110        30           80  guarantee not met
    ├─ x            50        -       1      10        10            0
    └─ y            40        -       1     100        20           80  guarantee not met
    `)
}

test "a shortage follows the guarantees, and weights don't count" with scenarios {
  with_tool(() => {
    write_file(
      "b",
      `
        service s {
          guarantee 150
          service a { guarantee 80 }
          service b { guarantee 40 }
          service c { guarantee 20  weight 9 }
          service d { weight 9 }
        }
        `,
    )
    forecast = "s/a 10  # Quiet.\r\ns/b 100\r\n\r\ns/c 100\r\ns/d 100"
    expect run_command("b - --capacity 50", input: forecast) == printed(`
      Level normal, capacity 50 (0 unused)

      service  guarantee  ceiling  weight  demand  admitted  turned away
      s              150        -       1     310        50          260  guarantee not met
      ├─ a            80        -       1      10        10            0
      ├─ b            40        -       1     100        27           73  guarantee not met
      ├─ c            20        -       9     100        13           87  guarantee not met
      └─ d             0        -       9     100         0          100
      `)
  })
}

test "a shortfall is marked after any other mark, and exits with 4" with scenarios {
  budget = `
    levels amber, red
    service shop {
      target 90%
      service checkout { ceiling 1_000  target 50%  override amber { target 95% } }
      service search { target 33% }
      service feed { ceiling 10 }
    }
    `
  forecast = "shop/checkout 2_401\nshop/search 3_000\nshop/feed 99\n"
  expect run_on(budget, forecast, "--level red --capacity 2100") == fell_short(`
    Level red, capacity 2,100 (0 unused)

    service      guarantee  ceiling  weight  demand  admitted  turned away
    shop                 0        -       1   5,500     2,100        3,400  short by 2,850
    ├─ checkout          0    1,000       1   2,401     1,000        1,401  at ceiling, short by 1,281
    ├─ search            0        -       1   3,000     1,090        1,910
    └─ feed              0       10       1      99        10           89  at ceiling
    `)
}
