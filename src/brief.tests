// Tests of the command with --brief.
import server/scenarios
import ./helpers { fell_short, festival, night, printed, refused, run_on }

const sale = `
  levels amber, red
  service shop {
    guarantee 600
    service pay { guarantee 400  target 100% }
    service search {
      guarantee 200  target 50%
      override red { guarantee 0  ceiling 0  target 0% }
    }
    service ads {
      weight 4
      override amber { ceiling 0 }
    }
  }
  `

const sale_night = `
  times: 23:00 23:20 23:40 00:00 00:20 00:40 01:00 01:20 01:40 02:00
  shop/pay 100 300 200 600 650 950 300 350 200 100
  shop/search 100 300 200 400 400 500 200 250 100 100
  shop/ads 100 500 200 900 1000 800 300 300 100 50
  `

test "the example night has the stretches that README.md shows" with scenarios {
  expect run_on(festival, night, "--choose --hold 2 --capacity 90_000 --brief") == fell_short(`
    Schedule, capacity 90,000

    from   to     level   peak    demand  admitted  turned away
    23:00  23:30  normal  23:30  103,400    90,000       13,400
    00:00  01:00  red     00:30  156,200    90,000       66,200  shop/checkout/cart short by 7,800 at 00:30
    01:30  02:00  red     01:30   82,500    57,000       25,500  held
    02:30  02:30  normal  02:30   34,200    34,200            0
    `)
}

test "each stretch has a row, and a level that comes back starts a new one" with scenarios {
  expect run_on(sale, sale_night, "--choose --capacity 1000 --brief") == printed(`
    Schedule, capacity 1,000

    from   to     level   peak   demand  admitted  turned away
    23:00  23:40  normal  23:20   1,100     1,000          100
    00:00  00:00  amber   00:00   1,900     1,000          900
    00:20  00:40  red     00:40   2,250       950        1,300
    01:00  02:00  normal  01:20     900       900            0
    `)
}

test "held times are a stretch of their own" with scenarios {
  expect run_on(sale, sale_night, "--choose --hold 2 --capacity 1000 --brief") == printed(`
    Schedule, capacity 1,000

    from   to     level   peak   demand  admitted  turned away
    23:00  23:40  normal  23:20   1,100     1,000          100
    00:00  00:00  amber   00:00   1,900     1,000          900
    00:20  00:40  red     00:40   2,250       950        1,300
    01:00  01:20  red     01:20     900       350          550  held
    01:40  02:00  normal  01:40     400       400            0
    `)
}

test "a fixed level is one stretch, whose peak is the first on a tie" with scenarios {
  forecast = `
    times: 9 ten 11 noon
    shop/pay 100 500 200 10
    shop/search 100 300 900 10
    shop/ads 100 400 100 10
    `
  expect run_on(sale, forecast, "--level amber --brief") == printed(`
    Schedule, capacity unlimited

    from  to    level  peak  demand  admitted  turned away
    9     noon  amber  ten    1,200       800          400
    `)
}

test "a stretch is marked as a time is, and a shortfall exits with 4" with scenarios {
  forecast = `
    times: a b c
    shop/pay 100 1700 100
    shop/search 100 300 50
    shop/ads 100 200 0
    `
  expect run_on(sale, forecast, "--capacity 500 --brief") == fell_short(`
    Schedule, capacity 500

    from  to  level   peak  demand  admitted  turned away
    a     c   normal  b      2,200       500        1,700  guarantee not met at b, shop/pay short by 1,367 at b
    `)
}

test "one time with no demand is a stretch too" with scenarios {
  forecast = `
    times: only
    shop/pay 0
    shop/search 0
    shop/ads 0
    `
  expect run_on(sale, forecast, "--choose --capacity 0 --brief") == printed(`
    Schedule, capacity 0

    from  to    level   peak  demand  admitted  turned away
    only  only  normal  only       0         0            0
    `)
}

test "a quieter time's marks show, even if the peak has none" with scenarios {
  forecast = `
    times: a b c d
    shop/pay 0 450 900 0
    shop/search 0 0 0 300
    shop/ads 5000 0 0 0
    `
  expect run_on(sale, forecast, "--capacity 300 --at a").exit_code == 0
  expect run_on(sale, forecast, "--capacity 300 --brief") == fell_short(`
    Schedule, capacity 300

    from  to  level   peak  demand  admitted  turned away
    a     d   normal  a      5,000       300        4,700  guarantee not met at a, shop/pay short by 600 at c
    `)
}

test "of equal shortfalls, a stretch names the earliest time's" with scenarios {
  budget = `service a { service x { target 100% } service y { target 100% } }`
  expect run_on(budget, "times: 1 2\na/x 0 5\na/y 5 1", "-c 0 --brief") == fell_short(`
    Schedule, capacity 0

    from  to  level   peak  demand  admitted  turned away
    1     2   normal  2          6         0            6  a/y short by 5 at 1
    `)
}

test "a shortfall's mark names its time, which needn't be the peak" with scenarios {
  budget = `service s { service a {} service b { ceiling 10 target 100% } }`
  expect run_on(budget, "times: 1 2\ns/a 1000 0\ns/b 0 900", "--brief") == fell_short(`
    Schedule, capacity unlimited

    from  to  level   peak  demand  admitted  turned away
    1     2   normal  1      1,000     1,000            0  s/b short by 890 at 2
    `)
}

test "each mark names the first time that has it" with scenarios {
  budget = `
    service s {
      guarantee 100
      service a { ceiling 50 }
      service b { guarantee 100  target 100% }
    }
    `
  forecast = "times: 23:30 00:00 00:30 01:00\ns/a 1000 0 0 0\ns/b 0 90 300 300"
  expect run_on(budget, forecast, "--capacity 80 --brief") == fell_short(`
    Schedule, capacity 80

    from   to     level   peak   demand  admitted  turned away
    23:30  01:00  normal  23:30   1,000        50          950  guarantee not met at 00:00, s/b short by 220 at 00:30
    `)
}

test "a held stretch can have all three marks" with scenarios {
  budget = `
    levels red
    service s {
      guarantee 100
      service pay { guarantee 100  target 100% }
      service feed { ceiling 0  target 100%  override red { ceiling unlimited } }
    }
    `
  forecast = "times: 1 2 3 4\ns/pay 0 90 300 50\ns/feed 10 0 0 0\n"
  expect run_on(budget, forecast, "--choose --hold 2 --capacity 80 --brief") == fell_short(`
    Schedule, capacity 80

    from  to  level   peak  demand  admitted  turned away
    1     1   red     1         10        10            0
    2     3   red     3        300        80          220  held, guarantee not met at 2, s/pay short by 220 at 3
    4     4   normal  4         50        50            0
    `)
}

test "--brief is refused with --at" with scenarios {
  expect run_on(sale, sale_night, "--brief --at 23:00")
    == refused(2, "--brief can't be given with --at (see --help)")
}

test "a plain forecast is refused, once both files have passed their checks" with scenarios {
  options = each("--brief", "--brief --choose")
  start = "shop/pay 1\nshop/search 1\n"
  expect run_on(sale, "{start}shop/ads 1\n", options)
    == refused(2, "f has no times, which --brief needs")
  expect run_on(sale, start, options)
    == refused(1, "f: shop/ads has no forecast; write 0 if it gets no traffic")
  expect run_on(sale, "{start}shop/ads {Int.max_value()}\n", options)
    == refused(1, "f: the demand on shop adds up to more than 9223372036854775807")
  expect run_on(`service a { guarantee 2 ceiling 1 }`, "a 1", options)
    == refused(1, "b:1: a is guaranteed 2, which is above its ceiling of 1")
}
