// These tests run the real main on forecasts that have times.
import server/scenarios
import ./helpers { fell_short, printed, refused, run_on, shop, shop_night }

test "--at prints the tree that a plain forecast of those numbers would" with scenarios {
  options = "-c 1000 -l {each("normal", "red")}"
  short = run_on(shop, "shop/checkout 1200\nshop/search 600\nshop/feed 800", options)
  expect short.exit_code == 4 and run_on(shop, shop_night, "{options} --at 01:00") == short

  // The shortfall at 01:00 isn't shown, so it doesn't count.
  quiet = run_on(shop, "shop/checkout 200\nshop/search 200\nshop/feed 300", options)
  expect quiet.exit_code == 0 and run_on(shop, shop_night, "{options} --at 23:30") == quiet
}

test "--at needs one of the forecast's labels" with scenarios {
  expect run_on(shop, shop_night, "--at 0:00") == refused(2, "f has no time 0:00")
  expect run_on(`service a {}`, "a 1", "--at 1") == refused(2, "f has no time 1")
  expect run_on(`service a {}`, "times: -eve\na 1", "--at -eve").exit_code == 0
}

test "with --at, the whole forecast is still checked, and before the label" with scenarios {
  options = "--at {each("23:30", "noon")}"
  start = "times: 23:30 00:00\nshop/checkout 200 600\nshop/search 200"
  expect run_on(shop, "{start}\nshop/feed 300 800\n", options)
    == refused(1, "f:3: expected a service's path and 2 numbers, but found 1")
  expect run_on(shop, "{start} {Int.max_value()}\nshop/feed 300 800\n", options)
    == refused(1, "f: at 00:00, the demand on shop adds up to more than 9223372036854775807")
}

test "--at is refused for a plain forecast, once its demands have been checked" with scenarios {
  budget = `service s { service a {} service b {} }`
  expect run_on(budget, "s/a 1\n", "--at noon")
    == refused(1, "f: s/b has no forecast; write 0 if it gets no traffic")
  expect run_on(budget, "s/a 1\ns/b 1\n", "--at noon") == refused(2, "f has no time noon")
}

test "a forecast with times prints a schedule" with scenarios {
  forecast = `
    # Requests per second.

    times: evening 00:00 late tie
    shop/checkout 100 400 100 350
    shop/search 50 200 500 100
    shop/feed 50 0 400 0
    `
  expect run_on(shop, forecast, "--capacity 300") == fell_short(`
    Schedule, capacity 300

    time     level   demand  admitted  turned away
    evening  normal     200       200            0
    00:00    normal     600       300          300  guarantee not met, shop/checkout short by 100
    late     normal   1,000       300          700  guarantee not met, shop/search short by 183
    tie      normal     450       300          150  guarantee not met, shop/checkout short by 50
    `)
}

test "one time is a schedule too, at the level that's given" with scenarios {
  expect run_on(shop, "times: 1\nshop/checkout 5\nshop/search 0\nshop/feed 7", "-l red")
    == printed(`
      Schedule, capacity unlimited

      time  level  demand  admitted  turned away
      1     red        12         5            7
      `)
}

test "a tie goes to the service that's written first, so to a parent" with scenarios {
  budget =
    `service a { service y { service z { target 100% } target 100% } service b { target 100% } }`
  expect run_on(budget, "times: tie more\na/b 1000 1001\na/y/z 1000 1000", "-c 0") == fell_short(`
    Schedule, capacity 0

    time  level   demand  admitted  turned away
    tie   normal   2,000         0        2,000  a/y short by 1,000
    more  normal   2,001         0        2,001  a/b short by 1,001
    `)
}

test "--choose gives each time the mildest level that does best" with scenarios {
  expect run_on(shop, shop_night, "--choose --capacity 1000") == fell_short(`
    Schedule, capacity 1,000

    time   level   demand  admitted  turned away
    23:30  normal     700       700            0
    00:00  amber    1,800     1,000          800
    00:30  red      2,250       950        1,300
    01:00  red      2,600     1,000        1,600  shop/checkout short by 300
    01:30  normal     700       700            0
    `)
}

test "--choose picks the level of a plain forecast too" with scenarios {
  forecast = "shop/checkout 400\nshop/search 3000\nshop/feed 800\n"
  expect run_on(shop, forecast, "--choose --capacity 1800") == fell_short(`
    Level amber, capacity 1,800 (0 unused)

    service      guarantee  ceiling  weight  demand  admitted  turned away
    shop               400        -       1   4,200     1,800        2,400
    ├─ checkout        400        -       1     400       400            0
    ├─ search            0        -       1   3,000     1,300        1,700  short by 200
    └─ feed              0      100       2     800       100          700  at ceiling
    `)
}

test "--hold is accepted with a plain forecast, even of the largest demand" with scenarios {
  budget = `service a { target 99% }`
  expect run_on(budget, "a {Int.max_value()}\n", "--choose --hold 3 --capacity 1") == fell_short(`
    Level normal, capacity 1 (0 unused)

    service  guarantee  ceiling  weight                     demand  admitted                turned away
    a                0        -       1  9,223,372,036,854,775,807         1  9,223,372,036,854,775,806  short by 9,131,138,316,486,228,048
    `)
}

test "--choose with --level is refused, even for the default level" with scenarios {
  expect run_on(shop, shop_night, "--choose --level {each("normal", "red")}")
    == refused(2, "--choose can't be given with --level (see --help)")
}

test "--hold puts off a milder level, for a while and if it costs nothing" with scenarios {
  forecast = `
    times: 1 2 3 4 5 6 7 8 9 10
    shop/checkout 600 200 600 200 200 200 850 600 100 200
    shop/search 400 200 400 200 200 200 600 400 1200 200
    shop/feed 800 300 800 300 300 300 800 800 0 300
    `
  expect run_on(shop, forecast, "--choose --hold 2 --capacity 1000") == printed(`
    Schedule, capacity 1,000

    time  level   demand  admitted  turned away
    1     amber    1,800     1,000          800
    2     amber      700       500          200  held
    3     amber    1,800     1,000          800
    4     amber      700       500          200  held
    5     amber      700       500          200  held
    6     normal     700       700            0
    7     red      2,250       950        1,300
    8     red      1,800       700        1,100  held
    9     normal   1,300     1,000          300
    10    normal     700       700            0
    `)
}

test "--at shows the level that was held" with scenarios {
  forecast = `
    times: 00:30 01:00 01:30
    shop/checkout 850 1200 200
    shop/search 600 600 200
    shop/feed 800 800 300
    `
  expect run_on(shop, forecast, "--choose --hold 1 --at 01:30 --capacity 1000") == printed(`
    Level red, capacity 1,000 (700 unused)

    service      guarantee  ceiling  weight  demand  admitted  turned away
    shop               400        -       1     700       300          400
    ├─ checkout        400        -       1     200       200            0
    ├─ search            0      100       1     200       100          100  at ceiling
    └─ feed              0        0       2     300         0          300  at ceiling
    `)
}

test "--hold needs --choose, and a whole number" with scenarios {
  expect run_on(shop, shop_night, "--hold {each(0, 2)}")
    == refused(2, "--hold needs --choose (see --help)")
  expect run_on(shop, shop_night, "--choose --hold {each("-1", "1.5", "x")}")
    == refused(2, "--hold must be a whole number from 0 to 9223372036854775807 (see --help)")
  expect run_on(shop, shop_night, "--choose --choose")
    == refused(2, "--choose was given twice (see --help)")
}
