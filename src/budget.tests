fn parent(guarantee: Rate, promises: [Rate]) -> Budget {
  children = promises.map(promise => Budget("child", Limits { guarantee: promise }, []))
  Budget("parent", Limits { guarantee }, children)
}

test "children may be promised all of their parent's guarantee, and no more" {
  expect parent(100, [60, 40]).children.size == 2
  expect parent(100, [60, 41]) fails :overpromised(100, 101)
  expect parent(0, [1]) fails :overpromised(0, 1)
}

test "promises that overflow an Int are rejected too" {
  most = Int.max_value()
  expect parent(most, [most, most, 2]) fails :overpromised(_, _)
}

test "a guarantee may reach its ceiling, and no further" {
  expect Budget("a", Limits { guarantee: 5, ceiling: 5 }, []).limits.guarantee == 5
  expect Budget("a", Limits { guarantee: 6, ceiling: 5 }, []) fails :above_ceiling(6, 5)
}
