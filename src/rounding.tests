import decimal

fn split_by(amount: Rate, weights: [Rate]) -> List<Rate> {
  split(amount, weights, weights.sum(weight => i128(weight)))
}

test "the largest remainders are rounded up, wherever they stand" {
  expect split_by(1, [1, 3, 2]) == [0, 1, 0]
  expect split_by(2, [2, 3, 4]) == [0, 1, 1]
}

test "a tie goes to the earlier share, even if it's the smaller" {
  expect split_by(2, [1, 3]) == [1, 1]
  expect split_by(2, [3, 1]) == [2, 0]
  expect split_by(30, List.filled(100, 1)) == List.filled_by(100, at => Rate(Int(at < 30)))
}

test "a weight of 0 gets nothing" { expect split_by(1, [0, 1, 1]) == [0, 1, 0] }

test "it agrees with the library's largest remainder method" (amount: Rate, weights: List<Rate>) {
  if decimal.split_by_weights(amount, weights.map(weight => Int(weight))) is some(expected) {
    expect split_by(amount, weights).map(share => Int(share)) == expected
  }
}
