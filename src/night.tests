// Tests of the command on forecasts that have times: the schedule at one level, and --at.
import server/scenarios
import ./helpers { fell_short, printed, refused, run_on, shop, shop_night }

test "a forecast with times prints a schedule" with scenarios {
  forecast = `
    # Requests per second.

    times: evening 00:00 late tie
    shop/checkout 100 400 100 350
    shop/search 50 200 500 100
    shop/feed 50 0 400 0
    `
  expect run_on(shop, forecast, "--capacity 300") == fell_short(`
    Schedule, capacity 300

    time     level   demand  admitted  turned away
    evening  normal     200       200            0
    00:00    normal     600       300          300  guarantee not met, shop/checkout short by 100
    late     normal   1,000       300          700  guarantee not met, shop/search short by 183
    tie      normal     450       300          150  guarantee not met, shop/checkout short by 50
    `)
}

test "one time is a schedule too, at the level that's given" with scenarios {
  expect run_on(shop, "times: 1\nshop/checkout 5\nshop/search 0\nshop/feed 7", "-l red")
    == printed(`
      Schedule, capacity unlimited

      time  level  demand  admitted  turned away
      1     red        12         5            7
      `)
}

test "a tie goes to the service that's written first, so to a parent" with scenarios {
  budget =
    `service a { service y { service z { target 100% } target 100% } service b { target 100% } }`
  expect run_on(budget, "times: tie more\na/b 1000 1001\na/y/z 1000 1000", "-c 0") == fell_short(`
    Schedule, capacity 0

    time  level   demand  admitted  turned away
    tie   normal   2,000         0        2,000  a/y short by 1,000
    more  normal   2,001         0        2,001  a/b short by 1,001
    `)
}

test "--at prints the tree that a plain forecast of those numbers would" with scenarios {
  options = "-c 1000 -l {each("normal", "red")}"
  short = run_on(shop, "shop/checkout 1200\nshop/search 600\nshop/feed 800", options)
  expect short.exit_code == 4 and run_on(shop, shop_night, "{options} --at 01:00") == short

  // The shortfall at 01:00 isn't shown, so it doesn't count.
  quiet = run_on(shop, "shop/checkout 200\nshop/search 200\nshop/feed 300", options)
  expect quiet.exit_code == 0 and run_on(shop, shop_night, "{options} --at 23:30") == quiet
}

test "--at needs one of the forecast's labels" with scenarios {
  expect run_on(shop, shop_night, "--at 0:00") == refused(2, "f has no time 0:00")
  expect run_on(`service a {}`, "a 1", "--at 1") == refused(2, "f has no time 1")
  expect run_on(`service a {}`, "times: -eve\na 1", "--at -eve").exit_code == 0
}

test "with --at, the whole forecast is still checked, and before the label" with scenarios {
  options = "--at {each("23:30", "noon")}"
  start = "times: 23:30 00:00\nshop/checkout 200 600\nshop/search 200"
  expect run_on(shop, "{start}\nshop/feed 300 800\n", options)
    == refused(1, "f:3: expected a service's path and 2 numbers, but found 1")
  expect run_on(shop, "{start} {Int.max_value()}\nshop/feed 300 800\n", options)
    == refused(1, "f: at 00:00, the demand on shop adds up to more than 9223372036854775807")
}

test "--at is refused for a plain forecast, once its demands have been checked" with scenarios {
  budget = `service s { service a {} service b {} }`
  expect run_on(budget, "s/a 1\n", "--at noon")
    == refused(1, "f: s/b has no forecast; write 0 if it gets no traffic")
  expect run_on(budget, "s/a 1\ns/b 1\n", "--at noon") == refused(2, "f has no time noon")
}
