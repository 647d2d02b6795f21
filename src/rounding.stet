// Rounds fractions to whole numbers by largest remainder, which keeps their total.
part proofs/rounding

import ./units { Rate }

// Whether the shares are the fractions `numerators[i] / denominator`, rounded by largest remainder.
pub spec fn is_rounded(shares: [Rate], numerators: [Int], denominator: Int) -> Bool {
  denominator > 0
    and shares.size == numerators.size
    and shares.sum() * denominator == numerators.sum()
    and (every i, n in numerators {
      n >= 0 and n / denominator <= shares[i] <= n / denominator + 1
    })
    and every up, a in numerators {
      every down, b in numerators {
        if shares[up] > a / denominator and shares[down] == b / denominator {
          goes_first(a % denominator, up, b % denominator, down)
        }
      }
    }
}

// The larger remainder is rounded up first, or of two that tie, the earlier.
spec fn goes_first(remainder: Int, at: Int, other_remainder: Int, other_at: Int) -> Bool {
  remainder > other_remainder or (remainder == other_remainder and at < other_at)
}

// Splits the amount in proportion to the weights, which add up to `whole`. The library's
// decimal.split_by_weights does the same, but its claims don't say who is rounded up.
pub fn split(amount: Rate, weights: [Rate], whole: i128) -> List<Rate> {
  proved require whole == weights.sum() and whole > 0
  claim result.size == weights.size and result.sum() == amount
  claim is_rounded(result, weights.map(weight => amount * weight), whole)

  // So each share is less than one from its exact value, and one that's whole isn't changed.
  claim every i, weight in weights {
    (result[i] - 1) * whole < amount * weight < (result[i] + 1) * whole
  }

  spec numerators = weights.map(weight => amount * weight)
  var shares = List<Rate>(), remainders = List<i128>()
  for at, weight in weights {
    invariant shares.size == at and remainders.size == at
    invariant every i in 0..at {
      shares[i] == numerators[i] / whole and remainders[i] == numerators[i] % whole
    }

    invariant shares.sum() * whole + remainders.sum() == amount * weights[..at].sum()
    invariant 0 <= remainders.sum() <= at * whole

    numerator = i128(amount) * weight
    shares.push(Rate(numerator / whole))
    remainders.push(numerator % whole)
  }

  round_up_largest(edit shares, remainders, amount - shares.sum())
  proof sum_scaled(weights, amount, weight => weight, weight => amount * weight)
  prove is_rounded(shares, numerators, whole)
  prove every i in 0..shares.size {
    (shares[i] - 1) * whole < numerators[i] < (shares[i] + 1) * whole
  } by {
    is_within_one(shares, numerators, whole, i)
  }

  shares
}

// Adds one to the `count` shares that have the largest remainders.
fn round_up_largest(edit shares: List<Rate>, remainders: [i128], count: Size) {
  proved require count <= shares.size == remainders.size
  proved require shares.sum() + count <= Int.max_value()
  claim shares.size == old shares.size and shares.sum() == (old shares).sum() + count
  claim every i in 0..shares.size { (old shares)[i] <= shares[i] <= (old shares)[i] + 1 }
  claim every up in 0..shares.size {
    every down in 0..shares.size {
      if shares[up] > (old shares)[up] and shares[down] == (old shares)[down] {
        goes_first(remainders[up], up, remainders[down], down)
      }
    }
  }

  // The sort is stable, which is what gives a tie to the earlier share.
  var order = List.filled_by(shares.size, at => at)
  order.sort_with((a, b) => remainders[a] > remainders[b])

  for rank in 0..count {
    invariant every i, at in order {
      shares[at] == (old shares)[at] + if i < rank { 1 } else { 0 }
    }

    shares[order[rank]] += 1
  }
}
