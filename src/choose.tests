// Tests of the command with --choose and --hold.
import server/scenarios
import ./helpers { fell_short, festival, night, printed, refused, run_on, shop, shop_night }

test "the example night has the schedule that README.md shows" with scenarios {
  expect run_on(festival, night, "--choose --hold 2 --capacity 90_000") == fell_short(`
    Schedule, capacity 90,000

    time   level    demand  admitted  turned away
    23:00  normal   49,200    49,200            0
    23:30  normal  103,400    90,000       13,400
    00:00  red     131,900    90,000       41,900
    00:30  red     156,200    90,000       66,200  shop/checkout/cart short by 7,800
    01:00  red     114,800    83,000       31,800
    01:30  red      82,500    57,000       25,500  held
    02:00  red      55,300    37,000       18,300  held
    02:30  normal   34,200    34,200            0
    `)
}

test "--choose gives each time the mildest level that does best" with scenarios {
  expect run_on(shop, shop_night, "--choose --capacity 1000") == fell_short(`
    Schedule, capacity 1,000

    time   level   demand  admitted  turned away
    23:30  normal     700       700            0
    00:00  amber    1,800     1,000          800
    00:30  red      2,250       950        1,300
    01:00  red      2,600     1,000        1,600  shop/checkout short by 300
    01:30  normal     700       700            0
    `)
}

test "--choose picks the level of a plain forecast too" with scenarios {
  forecast = "shop/checkout 400\nshop/search 3000\nshop/feed 800\n"
  expect run_on(shop, forecast, "--choose --capacity 1800") == fell_short(`
    Level amber, capacity 1,800 (0 unused)

    service      guarantee  ceiling  weight  demand  admitted  turned away
    shop               400        -       1   4,200     1,800        2,400
    ├─ checkout        400        -       1     400       400            0
    ├─ search            0        -       1   3,000     1,300        1,700  short by 200
    └─ feed              0      100       2     800       100          700  at ceiling
    `)
}

test "a shortfall that no level can mend doesn't hide one that a level can" with scenarios {
  budget = `
    levels red
    service s {
      service a { ceiling 0  target 100% }
      service pay { ceiling 0  target 100%  override red { ceiling unlimited } }
    }
    `

  // At time 3 the two are equal, and each counts.
  expect run_on(budget, "times: 1 2 3\ns/a 1000 1000 900\ns/pay 900 0 900", "--choose")
    == fell_short(`
      Schedule, capacity unlimited

      time  level   demand  admitted  turned away
      1     red      1,900       900        1,000  s/a short by 1,000
      2     normal   1,000         0        1,000  s/a short by 1,000
      3     red      1,800       900          900  s/a short by 900
      `)
}

test "the third largest shortfall breaks a tie, in a plain forecast too" with scenarios {
  budget = `
    levels amber, red, black
    service s {
      service a { ceiling 0  target 100% }
      service b { ceiling 500  target 100%  override amber { ceiling 700 } }
      service c { target 100%  override amber { ceiling 700 }  override red { ceiling 750 } }
    }
    `
  expect run_on(budget, "s/a 1000\ns/b 1000\ns/c 1000", "--choose") == fell_short(`
    Level red, capacity unlimited

    service  guarantee  ceiling  weight  demand  admitted  turned away
    s                0        -       1   3,000     1,450        1,550
    ├─ a             0        0       1   1,000         0        1,000  at ceiling, short by 1,000
    ├─ b             0      700       1   1,000       700          300  at ceiling, short by 300
    └─ c             0      750       1   1,000       750          250  at ceiling, short by 250
    `)
}

test "a parent's shortfall breaks a tie too" with scenarios {
  budget = `
    levels red
    service s {
      service a { ceiling 0  target 100% }
      service group { target 100%  service x { ceiling 0  override red { ceiling 1 } } }
    }
    `
  expect run_on(budget, "times: 1\ns/a 9\ns/group/x 5", "--choose") == fell_short(`
    Schedule, capacity unlimited

    time  level  demand  admitted  turned away
    1     red        14         1           13  s/a short by 9
    `)
}

test "--choose with --level is refused, even for the default level" with scenarios {
  expect run_on(shop, shop_night, "--choose --level {each("normal", "red")}")
    == refused(2, "--choose can't be given with --level (see --help)")
}

test "--hold puts off a milder level, for a while and if it costs nothing" with scenarios {
  forecast = `
    times: 1 2 3 4 5 6 7 8 9 10
    shop/checkout 600 200 600 200 200 200 850 600 100 200
    shop/search 400 200 400 200 200 200 600 400 1200 200
    shop/feed 800 300 800 300 300 300 800 800 0 300
    `
  expect run_on(shop, forecast, "--choose --hold 2 --capacity 1000") == printed(`
    Schedule, capacity 1,000

    time  level   demand  admitted  turned away
    1     amber    1,800     1,000          800
    2     amber      700       500          200  held
    3     amber    1,800     1,000          800
    4     amber      700       500          200  held
    5     amber      700       500          200  held
    6     normal     700       700            0
    7     red      2,250       950        1,300
    8     red      1,800       700        1,100  held
    9     normal   1,300     1,000          300
    10    normal     700       700            0
    `)
}

test "--at shows the level that was held" with scenarios {
  forecast = `
    times: 00:30 01:00 01:30
    shop/checkout 850 1200 200
    shop/search 600 600 200
    shop/feed 800 800 300
    `
  expect run_on(shop, forecast, "--choose --hold 1 --at 01:30 --capacity 1000") == printed(`
    Level red, capacity 1,000 (700 unused)

    service      guarantee  ceiling  weight  demand  admitted  turned away
    shop               400        -       1     700       300          400
    ├─ checkout        400        -       1     200       200            0
    ├─ search            0      100       1     200       100          100  at ceiling
    └─ feed              0        0       2     300         0          300  at ceiling
    `)
}

// Red serves pay at the cost of b.
const trade = `
  levels red
  service s {
    service a { ceiling 0  target 100% }
    service b { target 100%  override red { ceiling 0 } }
    service pay { ceiling 0  target 100%  override red { ceiling unlimited } }
  }
  `

test "a hold ends where it would make a service miss its target" with scenarios {
  forecast = "times: 1 2\ns/a 0 900\ns/b 0 900\ns/pay 1 0"
  expect run_on(trade, forecast, "--choose --hold 1") == fell_short(`
    Schedule, capacity unlimited

    time  level   demand  admitted  turned away
    1     red          1         1            0
    2     normal   1,800       900          900  s/a short by 900
    `)
}

test "a hold ends where it would move a shortfall from one service to another" with scenarios {
  forecast = `
    times: 1 2 3 4 5
    s/a 0 900 900 900 0
    s/b 0 0 50 50 0
    s/pay 1 0 50 60 0
    `
  expect run_on(trade, forecast, "--choose --hold 5") == fell_short(`
    Schedule, capacity unlimited

    time  level   demand  admitted  turned away
    1     red          1         1            0
    2     red        900         0          900  held, s/a short by 900
    3     normal   1,000        50          950  s/a short by 900
    4     red      1,010        60          950  s/a short by 900
    5     red          0         0            0  held
    `)
}

test "--hold is accepted with a plain forecast, even of the largest demand" with scenarios {
  budget = `service a { target 99% }`
  expect run_on(budget, "a {Int.max_value()}\n", "--choose --hold 3 --capacity 1") == fell_short(`
    Level normal, capacity 1 (0 unused)

    service  guarantee  ceiling  weight                     demand  admitted                turned away
    a                0        -       1  9,223,372,036,854,775,807         1  9,223,372,036,854,775,806  short by 9,131,138,316,486,228,048
    `)
}

test "--hold needs --choose, and a whole number" with scenarios {
  expect run_on(shop, shop_night, "--hold {each(0, 2)}")
    == refused(2, "--hold needs --choose (see --help)")
  expect run_on(shop, shop_night, "--choose --hold {each("-1", "1.5", "x")}")
    == refused(2, "--hold must be a whole number from 0 to 9223372036854775807 (see --help)")
}
