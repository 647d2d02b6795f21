// These tests run the real main with --choose, where several services can fall short at once.
import server/scenarios
import ./helpers { fell_short, run_on }

test "a shortfall that no level can mend doesn't hide one that a level can" with scenarios {
  budget = `
    levels red
    service s {
      service a { ceiling 0  target 100% }
      service pay { ceiling 0  target 100%  override red { ceiling unlimited } }
    }
    `

  // At time 3 the two are equal, and each counts.
  expect run_on(budget, "times: 1 2 3\ns/a 1000 1000 900\ns/pay 900 0 900", "--choose")
    == fell_short(`
      Schedule, capacity unlimited

      time  level   demand  admitted  turned away
      1     red      1,900       900        1,000  s/a short by 1,000
      2     normal   1,000         0        1,000  s/a short by 1,000
      3     red      1,800       900          900  s/a short by 900
      `)
}

test "the third largest shortfall breaks a tie, in a plain forecast too" with scenarios {
  budget = `
    levels amber, red, black
    service s {
      service a { ceiling 0  target 100% }
      service b { ceiling 500  target 100%  override amber { ceiling 700 } }
      service c { target 100%  override amber { ceiling 700 }  override red { ceiling 750 } }
    }
    `
  expect run_on(budget, "s/a 1000\ns/b 1000\ns/c 1000", "--choose") == fell_short(`
    Level red, capacity unlimited

    service  guarantee  ceiling  weight  demand  admitted  turned away
    s                0        -       1   3,000     1,450        1,550
    ├─ a             0        0       1   1,000         0        1,000  at ceiling, short by 1,000
    ├─ b             0      700       1   1,000       700          300  at ceiling, short by 300
    └─ c             0      750       1   1,000       750          250  at ceiling, short by 250
    `)
}

test "a parent's shortfall breaks a tie too" with scenarios {
  budget = `
    levels red
    service s {
      service a { ceiling 0  target 100% }
      service group { target 100%  service x { ceiling 0  override red { ceiling 1 } } }
    }
    `
  expect run_on(budget, "times: 1\ns/a 9\ns/group/x 5", "--choose") == fell_short(`
    Schedule, capacity unlimited

    time  level  demand  admitted  turned away
    1     red        14         1           13  s/a short by 9
    `)
}

// Red serves pay at the cost of b.
const trade = `
  levels red
  service s {
    service a { ceiling 0  target 100% }
    service b { target 100%  override red { ceiling 0 } }
    service pay { ceiling 0  target 100%  override red { ceiling unlimited } }
  }
  `

test "a hold ends where it would make a service miss its target" with scenarios {
  forecast = "times: 1 2\ns/a 0 900\ns/b 0 900\ns/pay 1 0"
  expect run_on(trade, forecast, "--choose --hold 1") == fell_short(`
    Schedule, capacity unlimited

    time  level   demand  admitted  turned away
    1     red          1         1            0
    2     normal   1,800       900          900  s/a short by 900
    `)
}

test "a hold ends where it would move a shortfall from one service to another" with scenarios {
  forecast = `
    times: 1 2 3 4 5
    s/a 0 900 900 900 0
    s/b 0 0 50 50 0
    s/pay 1 0 50 60 0
    `
  expect run_on(trade, forecast, "--choose --hold 5") == fell_short(`
    Schedule, capacity unlimited

    time  level   demand  admitted  turned away
    1     red          1         1            0
    2     red        900         0          900  held, s/a short by 900
    3     normal   1,000        50          950  s/a short by 900
    4     red      1,010        60          950  s/a short by 900
    5     red          0         0            0  held
    `)
}
