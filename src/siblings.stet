// Divides what a service is admitted among its children: guarantees first, and then by weight.
import ./units { Rate, Weight }
import ./weighted { Bid, is_not_ahead, is_shared }

pub data Sibling {
  guarantee: Rate,
  weight: Weight,
  usable: Rate,  // The most that it could admit, given its demand and ceilings.
}

// The part of its guarantee that a sibling can use. The rest is spare capacity.
pub fn Sibling.assured(self) -> Rate {
  claim result == if @usable < @guarantee { @usable } else { @guarantee }

  min(@guarantee, @usable)
}

pub fn divide(amount: Rate, siblings: [Sibling]) -> List<Rate> {
  proved require amount <= siblings.sum(sibling => sibling.usable)
  claim result.size == siblings.size and result.sum() == amount
  claim every i in 0..siblings.size { result[i] <= siblings[i].usable }
  claim is_divided(result, siblings)
  claim is_fair(result, siblings)

  if amount >= siblings.sum(sibling => i128(sibling.assured())) {
    divide_plenty(amount, siblings)
  } else {
    divide_shortage(amount, siblings)
  }
}

// Whether the shares are exactly those that README.md describes. The code doesn't call these.
pub spec fn is_divided(shares: [Rate], siblings: [Sibling]) -> Bool {
  opaque

  shares.size == siblings.size
    and if shares.sum() >= siblings.sum(sibling => sibling.assured()) {
      is_guarantees_and_spare(shares, siblings)
    } else {
      is_shared(shares, siblings.map(bid_in_shortage))
    }
}

spec fn is_guarantees_and_spare(shares: [Rate], siblings: [Sibling]) -> Bool {
  shares.size == siblings.size
    and (every i, sibling in siblings { shares[i] >= sibling.assured() })
    and is_shared(above_assured(shares, siblings), siblings.map(bid_for_spare))
}

spec fn above_assured(shares: [Rate], siblings: [Sibling]) -> [Rate] {
  require shares.size == siblings.size

  range_list(0, shares.size).map(i => Rate(max(shares[i] - siblings[i].assured(), 0)))
}

spec fn bid_for_spare(sibling: Sibling) -> Bid {
  Bid { limit: max(sibling.usable - sibling.guarantee, 0), weight: sibling.weight }
}

spec fn bid_in_shortage(sibling: Sibling) -> Bid {
  if sibling.guarantee == 0 { return Bid { limit: 0, weight: 1 } }
  Bid { limit: min(sibling.usable, sibling.guarantee), weight: sibling.guarantee }
}

// There's only one such way to divide an amount.
pub proof fn has_one_division(a: [Rate], b: [Rate], siblings: [Sibling]) {
  require is_divided(a, siblings), is_divided(b, siblings), a.sum() == b.sum()
  claim a == b

  if a.sum() >= siblings.sum(sibling => sibling.assured()) {
    (a_extras, b_extras) = (above_assured(a, siblings), above_assured(b, siblings))

    // Both hand out the same guarantees, so both have the same amount left to share.
    prove every i, sibling in siblings {
      a[i] == a_extras[i] + sibling.assured() and b[i] == b_extras[i] + sibling.assured()
    }

    prove a.sum() == a_extras.sum() + siblings.sum(sibling => sibling.assured())
    prove b.sum() == b_extras.sum() + siblings.sum(sibling => sibling.assured())
    weighted.has_one_sharing(a_extras, b_extras, siblings.map(bid_for_spare))
  } else {
    weighted.has_one_sharing(a, b, siblings.map(bid_in_shortage))
  }
}

// What a sibling may expect of the rule, whatever its details.
pub spec fn is_fair(shares: [Rate], siblings: [Sibling]) -> Bool {
  shares.size == siblings.size
    and if shares.sum() >= siblings.sum(sibling => sibling.assured()) {
      shares_spare_by_weight(shares, siblings)
    } else {
      cuts_guarantees_evenly(shares, siblings)
    }
}

// Everyone has what they're assured. Beyond that, nobody is ahead of a sibling that could use more.
pub spec fn shares_spare_by_weight(shares: [Rate], siblings: [Sibling]) -> Bool {
  require shares.size == siblings.size

  (every i, sibling in siblings { shares[i] >= sibling.assured() }) and every i, a in siblings {
    every j, b in siblings {
      if shares[j] < b.usable {
        is_not_ahead(shares[i] - a.assured(), a.weight, shares[j] - b.assured(), b.weight)
      }
    }
  }
}

// Nobody has more than they're assured, or a larger part of their guarantee than one who is short.
pub spec fn cuts_guarantees_evenly(shares: [Rate], siblings: [Sibling]) -> Bool {
  require shares.size == siblings.size

  (every i, sibling in siblings { shares[i] <= sibling.assured() }) and every i, a in siblings {
    every j, b in siblings {
      if shares[j] < b.assured() { is_not_ahead(shares[i], a.guarantee, shares[j], b.guarantee) }
    }
  }
}

fn divide_plenty(amount: Rate, siblings: [Sibling]) -> List<Rate> {
  proved require siblings.sum(sibling => sibling.assured()) <= amount
  proved require amount <= siblings.sum(sibling => sibling.usable)
  claim result.size == siblings.size and result.sum() == amount
  claim every i in 0..siblings.size { result[i] <= siblings[i].usable }
  claim is_guarantees_and_spare(result, siblings) and shares_spare_by_weight(result, siblings)

  spare = amount - siblings.sum(sibling => sibling.assured())
  bids = siblings.map(sibling => Bid {
    limit: sibling.usable - sibling.assured(),
    weight: sibling.weight,
  })

  extras = weighted.share(spare, bids)

  var shares = List<Rate>()
  for at, sibling in siblings {
    invariant every i in 0..at { shares[i] == siblings[i].assured() + extras[i] }

    shares.push(sibling.assured() + extras[at])
  }

  prove bids == siblings.map(bid_for_spare) and extras == above_assured(shares, siblings)
  shares
}

fn divide_shortage(amount: Rate, siblings: [Sibling]) -> List<Rate> {
  proved require amount <= siblings.sum(sibling => sibling.assured())
  claim result.size == siblings.size and result.sum() == amount
  claim is_shared(result, siblings.map(bid_in_shortage))
  claim cuts_guarantees_evenly(result, siblings)

  // A weight can't be 0. A sibling with no guarantee has a limit of 0, so any weight will do for
  // it.
  bids =
    siblings.map(sibling => Bid { limit: sibling.assured(), weight: max(sibling.guarantee, 1) })
  weighted.share(amount, bids)
}
