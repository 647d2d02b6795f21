// Divides what a service is admitted among its children: guarantees first, and then by weight.
import ./units { Rate, Weight }
import ./weighted { Bid, is_not_ahead }

pub data Sibling {
  guarantee: Rate,
  weight: Weight,
  usable: Rate,  // The most that it could admit, given its demand and ceilings.
}

// The part of its guarantee that a sibling can use. The rest is spare capacity.
pub fn Sibling.assured(self) -> Rate {
  claim result == if @usable < @guarantee { @usable } else { @guarantee }

  min(@guarantee, @usable)
}

pub fn divide(amount: Rate, siblings: [Sibling]) -> List<Rate> {
  proved require amount <= siblings.sum(sibling => sibling.usable)
  claim result.size == siblings.size and result.sum() == amount
  claim every i in 0..siblings.size { result[i] <= siblings[i].usable }
  claim is_fair(result, siblings)

  if amount >= siblings.sum(sibling => i128(sibling.assured())) {
    divide_plenty(amount, siblings)
  } else {
    divide_shortage(amount, siblings)
  }
}

pub spec fn is_fair(shares: [Rate], siblings: [Sibling]) -> Bool {
  shares.size == siblings.size
    and if shares.sum() >= siblings.sum(sibling => sibling.assured()) {
      shares_spare_by_weight(shares, siblings)
    } else {
      cuts_guarantees_evenly(shares, siblings)
    }
}

// Everyone has what they're assured. Beyond that, nobody is ahead of a sibling that could use more.
pub spec fn shares_spare_by_weight(shares: [Rate], siblings: [Sibling]) -> Bool {
  require shares.size == siblings.size

  (every i, sibling in siblings { shares[i] >= sibling.assured() }) and every i, a in siblings {
    every j, b in siblings {
      if shares[j] < b.usable {
        is_not_ahead(shares[i] - a.assured(), a.weight, shares[j] - b.assured(), b.weight)
      }
    }
  }
}

// Nobody has more than they're assured, or a larger part of their guarantee than one who is short.
pub spec fn cuts_guarantees_evenly(shares: [Rate], siblings: [Sibling]) -> Bool {
  require shares.size == siblings.size

  (every i, sibling in siblings { shares[i] <= sibling.assured() }) and every i, a in siblings {
    every j, b in siblings {
      if shares[j] < b.assured() { is_not_ahead(shares[i], a.guarantee, shares[j], b.guarantee) }
    }
  }
}

fn divide_plenty(amount: Rate, siblings: [Sibling]) -> List<Rate> {
  proved require siblings.sum(sibling => sibling.assured()) <= amount
  proved require amount <= siblings.sum(sibling => sibling.usable)
  claim result.size == siblings.size and result.sum() == amount
  claim every i in 0..siblings.size { result[i] <= siblings[i].usable }
  claim shares_spare_by_weight(result, siblings)

  spare = amount - siblings.sum(sibling => sibling.assured())
  bids = siblings.map(sibling => Bid {
    limit: sibling.usable - sibling.assured(),
    weight: sibling.weight,
  })

  extras = weighted.share(spare, bids)

  var shares = List<Rate>()
  for at, sibling in siblings {
    invariant every i in 0..at { shares[i] == siblings[i].assured() + extras[i] }

    shares.push(sibling.assured() + extras[at])
  }

  shares
}

fn divide_shortage(amount: Rate, siblings: [Sibling]) -> List<Rate> {
  proved require amount <= siblings.sum(sibling => sibling.assured())
  claim result.size == siblings.size and result.sum() == amount
  claim cuts_guarantees_evenly(result, siblings)

  // A weight can't be 0. A sibling with no guarantee has a limit of 0, so any weight will do for
  // it.
  bids =
    siblings.map(sibling => Bid { limit: sibling.assured(), weight: max(sibling.guarantee, 1) })
  weighted.share(amount, bids)
}
