import ./plan_file

fn budget_of(text: Str) -> Budget { resolve(plan_file.parse(text)) }

test "a block has no guarantee, no ceiling and a weight of 1 unless it says so" {
  expect budget_of(`service a {}`).limits == Limits { guarantee: 0, ceiling: none, weight: 1 }
  expect budget_of(`service a { guarantee 2 ceiling 3 weight 4 }`).limits
    == Limits { guarantee: 2, ceiling: 3, weight: 4 }
}

test "a guarantee that can't be kept is rejected with the service's path" {
  expect budget_of(`service a { service b { service c { guarantee 1 } } }`) fails Mistake {
    line: 1,
    message: "a/b is guaranteed 0, but its children's guarantees add up to 1",
  }

  expect budget_of(`service a { guarantee 3 ceiling 2 }`) fails Mistake {
    line: 1,
    message: "a is guaranteed 3, which is above its ceiling of 2",
  }
}
