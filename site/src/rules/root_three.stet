// Compares multiples of √3 with whole numbers, exactly.

// Whether roots * √3 < limit. Squaring both sides keeps their order if it keeps their signs too.
pub spec fn is_below(roots: Int, limit: Int) -> Bool {
  opaque
  3 * roots * roots.abs() < limit * limit.abs()
}

// Returns roots * √3, rounded down.
pub fn rounded_down(roots: Int) -> Int {
  require -1_000_000_000 <= roots <= 1_000_000_000
  claim never panics
  claim not is_below(roots, result) and is_below(roots, result + 1)
  claim result.abs() <= 2 * roots.abs()

  // Most of the floor hasn't been turned, and has no √3 in it.
  if roots == 0 { return 0 }
  if roots > 0 { (3 * roots * roots).isqrt() } else { -(3 * roots * roots - 1).isqrt() - 1 }
}

pub proof fn stays_below(roots: Int, limit: Int, higher: Int) {
  about is_below(roots, limit), is_below(roots, higher)
  claim if is_below(roots, limit) and limit <= higher { is_below(roots, higher) }
}

pub proof fn has_no_roots(limit: Int) {
  about is_below(0, limit)
  claim is_below(0, limit) == (0 < limit)
}

// (whole + roots * √3)² is never negative.
pub proof fn squares(whole: Int, roots: Int) {
  claim not is_below(2 * whole * roots, -whole * whole - 3 * roots * roots)
}

pub proof fn scales(roots: Int, limit: Int, factor: Int) {
  require factor > 0
  claim is_below(factor * roots, factor * limit) == is_below(roots, limit)
}

// Orders two fractions by which side of √3 they're on.
proof fn separates(low_roots: Int, low: Int, high_roots: Int, high: Int) {
  claim if low_roots > 0 and high_roots > 0 and not is_below(low_roots, low) {
    (not is_below(high_roots, high) or low * high_roots < high * low_roots)
      and (is_below(-high_roots, -high) or low * high_roots <= high * low_roots)
  }
}

// Two comparisons can be added. Whatever the signs, a sum that came out the other way would put two
// of these fractions in the wrong order.
pub proof fn adds(roots: Int, limit: Int, more_roots: Int, more: Int) {
  require not is_below(roots, limit) and not is_below(more_roots, more)
  claim not is_below(roots + more_roots, limit + more)

  (sum_roots, sum) = (roots + more_roots, limit + more)
  separates(roots, limit, sum_roots, sum)
  separates(more_roots, more, sum_roots, sum)
  separates(roots, limit, -more_roots, -more)
  separates(more_roots, more, -roots, -limit)
  separates(-sum_roots, -sum, -roots, -limit)
  separates(-sum_roots, -sum, -more_roots, -more)
}
