// Lemmas about `is_shared`.
part of weighted

// It leaves no choice: there's only one way to share an amount.
pub proof fn has_one_sharing(a: [Rate], b: [Rate], bids: [Bid]) {
  require is_shared(a, bids), is_shared(b, bids), a.sum() == b.sum()
  claim a == b

  prove every a_pace: Pace {
    if is_shared_at(a_pace, a, bids) { a == b }
  } by {
    prove every b_pace: Pace {
      if is_shared_at(b_pace, b, bids) { a == b }
    } by {
      if a_pace.requests * b_pace.weight <= b_pace.requests * a_pace.weight {
        paces_agree(a_pace, a, b_pace, b, bids)
      } else {
        paces_agree(b_pace, b, a_pace, a, bids)
      }
    }
  }
}

// No bid is due less at the faster pace, and the totals are equal, so each is due the same at both.
proof fn paces_agree(slow: Pace, a: [Rate], fast: Pace, b: [Rate], bids: [Bid]) {
  require is_shared_at(slow, a, bids), is_shared_at(fast, b, bids), a.sum() == b.sum()
  require slow.requests * fast.weight <= fast.requests * slow.weight
  claim a == b

  (slow_dues, fast_dues) = (dues_at(slow, bids), dues_at(fast, bids))
  lower = slow_dues.map(due => due * fast.weight)
  upper = fast_dues.map(due => due * slow.weight)
  prove every i in 0..bids.size { lower[i] <= upper[i] } by { due_grows(bids[i], slow, fast) }

  rounding.equal_if_totals_are(lower, upper)
  rounding.has_one_answer(a, slow_dues, slow.weight, b, fast_dues, fast.weight)
}

proof fn due_grows(bid: Bid, slow: Pace, fast: Pace) {
  require slow.weight > 0,
    fast.weight > 0,
    slow.requests * fast.weight <= fast.requests * slow.weight
  claim due_at(slow, bid) * fast.weight <= due_at(fast, bid) * slow.weight

  mul_monotonic(slow.requests * fast.weight, fast.requests * slow.weight, bid.weight)
}

proof fn full_shares_are_shared(shares: [Rate], bids: [Bid]) {
  require shares.size == bids.size, every i, bid in bids { shares[i] == bid.limit }
  claim is_shared(shares, bids)

  pace = Pace { requests: shares.sum(), weight: 1 }
  prove every i in 0..bids.size { dues_at(pace, bids)[i] == shares[i] } by {
    mul_monotonic(1, bids[i].weight, pace.requests)
  }

  prove is_shared_at(pace, shares, bids)
}
