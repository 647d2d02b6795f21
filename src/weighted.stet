// Shares a whole number by weight, when each taker has a limit.
part proofs/weighted

import ./rounding
import ./units { Rate, Weight }

pub data Bid { limit: Rate, weight: Weight }

// Whether one share is no further ahead of another, for their weights, than rounding explains.
pub spec fn is_not_ahead(share: Int, weight: Int, other_share: Int, other_weight: Int) -> Bool {
  (share - 1) * other_weight < (other_share + 1) * weight
}

// So many requests for so much weight.
pub spec data Pace { requests: Int, weight: Int }

// Whether there's one pace at which each bid is due its weight's worth, or its limit if that's
// less, and the shares are those dues rounded by largest remainder.
pub spec fn is_shared(shares: [Rate], bids: [Bid]) -> Bool {
  opaque

  any pace: Pace { is_shared_at(pace, shares, bids) }
}

spec fn is_shared_at(pace: Pace, shares: [Rate], bids: [Bid]) -> Bool {
  rounding.is_rounded(shares, dues_at(pace, bids), pace.weight)
}

spec fn dues_at(pace: Pace, bids: [Bid]) -> [Int] { bids.map(bid => due_at(pace, bid)) }

// This is a numerator, over `pace.weight`.
spec fn due_at(pace: Pace, bid: Bid) -> Int {
  min(bid.weight * pace.requests, bid.limit * pace.weight)
}

// Returns each bid's share of the amount. What one bid can't take passes to the others. Fractions
// are rounded by largest remainder, and a tie goes to the earlier bid.
pub fn share(amount: Rate, bids: [Bid]) -> List<Rate> {
  proved require amount <= bids.sum(bid => bid.limit)
  claim result.size == bids.size and result.sum() == amount
  claim is_shared(result, bids)
  claim every i in 0..bids.size { result[i] <= bids[i].limit }

  // Nobody gets ahead of a bid that still has room.
  claim every i in 0..bids.size {
    every j in 0..bids.size {
      if result[j] < bids[j].limit {
        is_not_ahead(result[i], bids[i].weight, result[j], bids[j].weight)
      }
    }
  }

  pool = fill_small_bids(amount, bids)
  if pool.total_weight == 0 {
    proof full_shares_are_shared(pool.filled, bids)
    return pool.filled
  }

  parts = rounding.split(pool.rest, pool.weights, pool.total_weight)

  var shares = List<Rate>()
  for at, part in parts {
    invariant every i in 0..at { shares[i] == pool.filled[i] + parts[i] }

    shares.push(pool.filled[at] + part)
  }

  spec pace = Pace { requests: pool.rest, weight: pool.total_weight }
  proof rounding.ignores_whole_parts(
    parts,
    pool.weights.map(weight => pool.rest * weight),
    pool.filled,
    shares,
    dues_at(pace, bids),
    pace.weight,
  )

  // Every share is measured against the same rate per weight, which is why none gets ahead.
  prove every i in 0..bids.size {
    is_rounded_share(shares[i], bids[i], pool.rest, pool.total_weight)
  }

  shares
}

// A sharing that's under way. A bid is either filled to its limit, or still open.
data Pool {
  filled: List<Rate>,   // Each filled bid's limit, and 0 for an open one.
  weights: List<Rate>,  // Each open bid's weight, and 0 for a filled one.
  total_weight: i128,
  rest: Rate,  // What's left for the open bids.
}

// Fills every bid whose exact share would reach its limit. Filling one raises the others' shares,
// so this repeats until a pass fills none. A pass does at least as much as a step of Newton's
// method, so the number of passes grows only with the logarithm of the amount and the weights.
fn fill_small_bids(amount: Rate, bids: [Bid]) -> Pool {
  claim is_consistent(result, amount, bids)
  claim every i in 0..bids.size { result.weights[i] == 0 or not is_filled_by(bids[i], result) }

  var pool = Pool {
    filled: List.filled(bids.size, 0),
    weights: bids.map(bid => Rate(bid.weight)),
    total_weight: bids.sum(bid => i128(bid.weight)),
    rest: amount,
  }

  loop {
    decreases pool.total_weight

    weight_before = pool.total_weight
    for at, bid in bids {
      invariant is_consistent(pool, amount, bids) and pool.total_weight <= weight_before
      invariant if pool.total_weight == weight_before {
        every i in 0..at { pool.weights[i] == 0 or not is_filled_by(bids[i], pool) }
      }

      if pool.weights[at] == 0 { continue }
      prove pool.total_weight >= bid.weight
      if bid.limit <= i128(pool.rest) * bid.weight / pool.total_weight {
        spec before = pool
        pool.filled[at] = bid.limit
        pool.weights[at] = 0
        pool.total_weight -= bid.weight
        pool.rest -= bid.limit
        prove every i in 0..bids.size {
          if pool.weights[i] == 0 { is_filled_by(bids[i], pool) }
        } by {
          filling_raises_shares(bid, bids[i], before.rest, before.total_weight)
        }
      }
    }

    if pool.total_weight == weight_before { return pool }
  }
}

// Whether a bid's exact share of what's left would reach its limit.
spec fn is_filled_by(bid: Bid, pool: Pool) -> Bool {
  bid.limit * pool.total_weight <= pool.rest * bid.weight
}

spec fn is_consistent(pool: Pool, amount: Int, bids: [Bid]) -> Bool {
  pool.filled.size == bids.size
    and pool.weights.size == bids.size
    and pool.filled.sum() + pool.rest == amount
    and pool.weights.sum() == pool.total_weight
    and every i in 0..bids.size {
      if pool.weights[i] == 0 {
        pool.filled[i] == bids[i].limit and is_filled_by(bids[i], pool)
      } else {
        pool.filled[i] == 0 and pool.weights[i] == bids[i].weight
      }
    }
}

// Whether a share is what the bid is due of `rest`, to within one, or else is its limit.
spec fn is_rounded_share(share: Int, bid: Bid, rest: Int, whole: Int) -> Bool {
  share <= bid.limit
    and (share - 1) * whole < rest * bid.weight
    and (share == bid.limit or rest * bid.weight < (share + 1) * whole)
}

// A bid that was filled earlier stays rightly filled, since each later one takes at most its share.
proof fn filling_raises_shares(filled: Bid, other: Bid, rest: Int, whole: Int) {
  require whole >= filled.weight, filled.limit * whole <= rest * filled.weight
  claim if other.limit * whole <= rest * other.weight {
    other.limit * (whole - filled.weight) <= (rest - filled.limit) * other.weight
  }

  if other.limit * whole <= rest * other.weight {
    mul_monotonic(other.limit * whole, rest * other.weight, whole - filled.weight)
  }
}
