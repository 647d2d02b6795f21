// Lemmas about rounding by largest remainder.
part of rounding

// If a fraction with no remainder were rounded up, none would be rounded down to make up for it.
proof fn is_within_one(shares: [Rate], numerators: [Int], denominator: Int, at: Int) {
  require is_rounded(shares, numerators, denominator), 0 <= at < shares.size
  claim (shares[at] - 1) * denominator < numerators[at] < (shares[at] + 1) * denominator

  if numerators[at] % denominator == 0 and shares[at] > numerators[at] / denominator {
    sum_scaled(shares, denominator, share => share, share => share * denominator)
  }
}

pub proof fn equal_if_totals_are(lower: [Int], upper: [Int]) {
  require lower.size == upper.size, lower.sum() == upper.sum()
  require every i in 0..lower.size { lower[i] <= upper[i] }
  claim every i in 0..lower.size { lower[i] == upper[i] }
}

// Adding whole numbers to the fractions doesn't change which ones are rounded up.
pub proof fn ignores_whole_parts(
  shares: [Rate],
  numerators: [Int],
  wholes: [Rate],
  larger_shares: [Rate],
  larger_numerators: [Int],
  denominator: Int,
) {
  require is_rounded(shares, numerators, denominator)
  require wholes.size == shares.size,
    larger_shares.size == shares.size,
    larger_numerators.size == shares.size
  require every i, whole in wholes {
    larger_shares[i] == shares[i] + whole
      and larger_numerators[i] == numerators[i] + whole * denominator
  }

  claim is_rounded(larger_shares, larger_numerators, denominator)

  prove every i, n in larger_numerators {
    n >= 0
      and n / denominator == numerators[i] / denominator + wholes[i]
      and n % denominator == numerators[i] % denominator
  }
}

// The same fractions are rounded in just one way, even if they're written over other denominators.
pub proof fn has_one_answer(
  a: [Rate],
  a_numerators: [Int],
  a_denominator: Int,
  b: [Rate],
  b_numerators: [Int],
  b_denominator: Int,
) {
  require is_rounded(a, a_numerators, a_denominator), is_rounded(b, b_numerators, b_denominator)
  require a.size == b.size, a.sum() == b.sum()
  require every i in 0..a.size {
    a_numerators[i] * b_denominator == b_numerators[i] * a_denominator
  }

  claim a == b

  prove every i in 0..a.size {
    a_numerators[i] / a_denominator == b_numerators[i] / b_denominator
      and (a_numerators[i] % a_denominator) * b_denominator
        == (b_numerators[i] % b_denominator) * a_denominator
  } by {
    same_fraction(a_numerators[i], a_denominator, b_numerators[i], b_denominator)
  }

  // Both put the remainders in one order, so they can't each round up a share that the other
  // doesn't.
  prove every i in 0..a.size {
    every j in 0..a.size { not (a[i] > b[i] and a[j] < b[j]) }
  }
}

proof fn same_fraction(a_numerator: Int, a_denominator: Int, b_numerator: Int, b_denominator: Int) {
  require a_numerator >= 0,
    b_numerator >= 0,
    a_denominator > 0,
    b_denominator > 0,
    a_numerator * b_denominator == b_numerator * a_denominator
  claim a_numerator / a_denominator == b_numerator / b_denominator
  claim (a_numerator % a_denominator) * b_denominator
    == (b_numerator % b_denominator) * a_denominator
}
