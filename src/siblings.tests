fn sibling(guarantee: Rate, usable: Rate, weight: Weight = 1) -> Sibling {
  Sibling { guarantee, weight, usable }
}

test "guarantees come first, and the rest goes by weight" {
  expect divide(100, [sibling(60, 999), sibling(0, 999, weight: 3)]) == [70, 30]
  expect divide(60, [sibling(60, 999), sibling(0, 999, weight: 3)]) == [60, 0]
}

test "a guarantee that isn't used is spare" {
  expect divide(100, [sibling(80, 10), sibling(20, 999), sibling(0, 999)]) == [10, 55, 35]
}

test "in a shortage, guarantees are cut in proportion and weights don't count" {
  expect divide(50, [sibling(80, 999), sibling(20, 999, 9), sibling(0, 999, 9)]) == [40, 10, 0]
}

test "in a shortage, a sibling that uses less than its part isn't cut" {
  expect divide(30, [sibling(80, 10), sibling(40, 999)]) == [10, 20]
}

test "guarantees may add up to more than an Int holds" {
  most = Int.max_value()
  expect divide(10, [sibling(most, most), sibling(most, most)]) == [5, 5]
}
