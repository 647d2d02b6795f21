// Lemmas about rounding by largest remainder.
part of rounding

// If a fraction with no remainder were rounded up, none would be rounded down to make up for it.
proof fn is_within_one(shares: [Rate], numerators: [Int], denominator: Int, at: Int) {
  require is_rounded(shares, numerators, denominator), 0 <= at < shares.size
  claim (shares[at] - 1) * denominator < numerators[at] < (shares[at] + 1) * denominator

  if numerators[at] % denominator == 0 and shares[at] > numerators[at] / denominator {
    scaled = shares.map(share => share * denominator)
    sum_scaled(shares, denominator, share => share, share => share * denominator)
    prove every i in 0..shares.size { numerators[i] <= scaled[i] }
    equal_if_totals_are(numerators, scaled)
  }
}

pub proof fn equal_if_totals_are(lower: [Int], upper: [Int]) {
  require lower.size == upper.size, lower.sum() == upper.sum()
  require every i in 0..lower.size { lower[i] <= upper[i] }
  claim every i in 0..lower.size { lower[i] == upper[i] }
}

// Adding whole numbers to the fractions doesn't change which ones are rounded up.
pub proof fn ignores_whole_parts(
  shares: [Rate],
  numerators: [Int],
  wholes: [Rate],
  larger_shares: [Rate],
  larger_numerators: [Int],
  denominator: Int,
) {
  require is_rounded(shares, numerators, denominator)
  require wholes.size == shares.size,
    larger_shares.size == shares.size,
    larger_numerators.size == shares.size
  require every i, whole in wholes {
    larger_shares[i] == shares[i] + whole
      and larger_numerators[i] == numerators[i] + whole * denominator
  }

  claim is_rounded(larger_shares, larger_numerators, denominator)

  prove every i, n in larger_numerators {
    n >= 0
      and n / denominator == numerators[i] / denominator + wholes[i]
      and n % denominator == numerators[i] % denominator
  }

  scaled = wholes.map(whole => whole * denominator)
  sum_scaled(wholes, denominator, whole => whole, whole => whole * denominator)
  prove larger_numerators.sum() == numerators.sum() + scaled.sum()
  prove larger_shares.sum() == shares.sum() + wholes.sum()
}

// The same fractions are rounded in just one way, even if they're written over other denominators.
pub proof fn has_one_answer(
  a: [Rate],
  a_numerators: [Int],
  a_denominator: Int,
  b: [Rate],
  b_numerators: [Int],
  b_denominator: Int,
) {
  require is_rounded(a, a_numerators, a_denominator), is_rounded(b, b_numerators, b_denominator)
  require a.size == b.size, a.sum() == b.sum()
  require every i in 0..a.size {
    a_numerators[i] * b_denominator == b_numerators[i] * a_denominator
  }

  claim a == b

  prove every i in 0..a.size {
    a_numerators[i] / a_denominator == b_numerators[i] / b_denominator
      and (a_numerators[i] % a_denominator) * b_denominator
        == (b_numerators[i] % b_denominator) * a_denominator
  } by {
    same_fraction(a_numerators[i], a_denominator, b_numerators[i], b_denominator)
  }

  prove every i in 0..a.size {
    every j in 0..a.size { not (a[i] > b[i] and a[j] < b[j]) }
  } by {
    same_order(
      a_numerators[i] % a_denominator,
      a_numerators[j] % a_denominator,
      a_denominator,
      b_numerators[i] % b_denominator,
      b_numerators[j] % b_denominator,
      b_denominator,
    )
  }

  if any i in 0..a.size { a[i] > b[i] } {
    equal_if_totals_are(b.map(share => Int(share)), a.map(share => Int(share)))
  } else {
    equal_if_totals_are(a.map(share => Int(share)), b.map(share => Int(share)))
  }
}

proof fn same_fraction(a_numerator: Int, a_denominator: Int, b_numerator: Int, b_denominator: Int) {
  require a_numerator >= 0,
    b_numerator >= 0,
    a_denominator > 0,
    b_denominator > 0,
    a_numerator * b_denominator == b_numerator * a_denominator
  claim a_numerator / a_denominator == b_numerator / b_denominator
  claim (a_numerator % a_denominator) * b_denominator
    == (b_numerator % b_denominator) * a_denominator
}

proof fn same_order(
  a: Int,
  other_a: Int,
  a_denominator: Int,
  b: Int,
  other_b: Int,
  b_denominator: Int,
) {
  require a_denominator > 0,
    b_denominator > 0,
    a * b_denominator == b * a_denominator,
    other_a * b_denominator == other_b * a_denominator
  claim (a < other_a) == (b < other_b) and (a == other_a) == (b == other_b)
}
