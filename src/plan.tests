import ./plan_file

fn budget_of(text: Str, level: Level = 0) -> Budget {
  plan_file.parse(text).resolve(level, level)[0].budget
}

test "a block has no guarantee, no ceiling and a weight of 1 unless it says so" {
  expect budget_of(`service a {}`).limits == Limits { guarantee: 0, ceiling: none, weight: 1 }
  expect budget_of(`service a { guarantee 2 ceiling 3 weight 4 }`).limits
    == Limits { guarantee: 2, ceiling: 3, weight: 4 }
}

test "a guarantee that can't be kept is rejected with the service's path" {
  expect budget_of(`service a { service b { service c { guarantee 1 } } }`) fails Mistake {
    line: 1,
    message: "a/b is guaranteed 0, but its children's guarantees add up to 1",
  }

  expect budget_of(`service a { guarantee 3 ceiling 2 }`) fails Mistake {
    line: 1,
    message: "a is guaranteed 3, which is above its ceiling of 2",
  }
}

test "each setting stays in force until a worse level changes it" {
  text = `
    levels amber, red, black
    service a {
      override black { ceiling unlimited }
      override amber { ceiling 50  weight 2 }
      guarantee 10
      ceiling 90
    }
    `
  expect budget_of(text, 0).limits == Limits { guarantee: 10, ceiling: 90, weight: 1 }
  expect budget_of(text, each(1, 2)).limits == Limits { guarantee: 10, ceiling: 50, weight: 2 }
  expect budget_of(text, 3).limits == Limits { guarantee: 10, ceiling: none, weight: 2 }
}

test "an override that makes a guarantee unsound is rejected, whichever level is asked for" {
  text = `
    levels amber, red
    service a {
      guarantee 10
      service b { override amber { guarantee 11 }  override red { guarantee 10 } }
    }
    `
  expect budget_of(text, each(0, 1, 2)) fails Mistake {
    line: 2,
    message: "at level amber, a is guaranteed 10, but its children's guarantees add up to 11",
  }
}

test "a target carries on to worse levels, but not to children" {
  text = `
    levels amber, red, black
    service a { override amber { target 90% }  override black { target 0% }  service b {} }
    `
  expect [0, 1, 2, 3].map(level => budget_of(text, Level(level)).limits.target) == [0, 90, 90, 0]
  expect budget_of(text, each(0, 1, 2, 3)).children[0].limits.target == 0
}
