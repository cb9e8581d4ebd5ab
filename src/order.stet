// What "smaller" means for vectors.

// The spec's order: shorter, or as long with a lexicographically smaller list of absolute values.
pub spec fn is_smaller(a: [Int], b: [Int]) -> Bool {
  a.size < b.size or (a.size == b.size and any at in 0..a.size { is_smaller_at(a, b, at) })
}

// Whether `at` is the first place where the absolute values differ, and a's is the smaller.
pub spec fn is_smaller_at(a: [Int], b: [Int], at: Int) -> Bool {
  0 <= at < min(a.size, b.size)
    and magnitude(a[at]) < magnitude(b[at])
    and every i in 0..at { magnitude(a[i]) == magnitude(b[i]) }
}

// Unlike `abs`, this has a value for the lowest Int.
pub spec fn magnitude(n: Int) -> Int {
  if n < 0 { -n } else { n }
}

// `is_smaller`, for code that has to test it as it runs.
pub fn comes_before(a: [Int], b: [Int]) -> Bool {
  claim result == is_smaller(a, b)

  if a.size != b.size { return a.size < b.size }
  for at in 0..a.size {
    (left, right) = (i128(a[at]).abs(), i128(b[at]).abs())
    if left != right { return left < right }
  }

  false
}
