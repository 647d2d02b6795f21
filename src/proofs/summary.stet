// Comparing ranked shortfalls never passes up a free gain.
part of summary

// A level that's better than another for some service, and worse for none, is chosen before it.
pub proof fn a_free_gain_ranks_better(a: Trial, b: Trial) {
  require a.is_no_worse_for_any(b)
  claim a.shortfalls == b.shortfalls or a.ranked < b.ranked

  prove every rank in 0..a.ranked.size { a.ranked[rank] <= b.ranked[rank] } by {
    is_no_larger_at(a, b, rank)
  }

  // So unless the two are the same, their totals differ, and some rank is smaller.
  prove a.ranked.sum() == a.shortfalls.sum() and b.ranked.sum() == b.shortfalls.sum()
  prove a.shortfalls == b.shortfalls or a.shortfalls.sum() < b.shortfalls.sum()
}

// More than `rank` of a's shortfalls reach this amount, so as many of b's do.
proof fn is_no_larger_at(a: Trial, b: Trial, rank: Size) {
  require a.is_no_worse_for_any(b), rank < a.ranked.size, rank < b.ranked.size
  claim a.ranked[rank] <= b.ranked[rank]

  amount = a.ranked[rank]
  prove a.ranked.count(each => each >= amount) > rank
  prove b.shortfalls.count(each => each >= amount) > rank
  if b.ranked[rank] < amount { prove b.ranked[rank..].count(each => each >= amount) == 0 }
}
