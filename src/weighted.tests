fn share_among(amount: Rate, bids: [(Rate, Weight)]) -> List<Rate> {
  share(amount, bids.map(((limit, weight)) => Bid { limit, weight }))
}

test "shares follow the weights" {
  expect share_among(60, [(99, 1), (99, 2), (99, 3)]) == [10, 20, 30]
}

test "what one bid can't take passes to the others, again and again" {
  expect share_among(90, [(99, 1), (35, 1), (10, 1)]) == [45, 35, 10]
}

test "the largest remainder is rounded up, and the earlier of two that tie" {
  expect share_among(10, [(99, 1), (99, 2)]) == [3, 7]
  expect share_among(11, [(99, 1), (99, 1), (99, 1)]) == [4, 4, 3]
}

test "rounding up never passes a limit" {
  expect share_among(10, [(3, 1), (99, 1), (99, 1)]) == [3, 4, 3]
}

test "nothing to share, nobody to share with, and enough for everyone" {
  expect share_among(0, [(5, 1), (0, 9)]) == [0, 0]
  expect share_among(0, []) == []
  expect share_among(12, [(5, 1), (0, 9), (7, 100)]) == [5, 0, 7]
}

test "the largest numbers don't overflow" {
  most = Int.max_value()
  expect share_among(most, [(most, most), (most, most), (1, most)]) == [most / 2, most / 2, 1]
}
