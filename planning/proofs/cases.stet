// The terms and lemmas that only the proofs in cases.stet need.

part of cases

spec fn has_same_fixtures(a: [Pick], b: [Pick]) -> Bool {
  a.size == b.size and every at in 0..a.size { a[at].fixture == b[at].fixture }
}

// Whether an odometer shows `a` before `b`.
spec fn precedes(a: [Pick], b: [Pick]) -> Bool {
  at = first_difference(a, b, 0)
  at < a.size and at < b.size and a[at].variant < b[at].variant
}

spec fn first_difference(a: [Pick], b: [Pick], start: Int) -> Int {
  require 0 <= start <= a.size, start <= b.size
  decreases a.size - start
  claim start <= result <= a.size and result <= b.size
  claim every at in start..result { a[at] == b[at] }
  claim result == a.size or result == b.size or a[result] != b[result]

  if start == a.size or start == b.size or a[start] != b[start] { return start }
  first_difference(a, b, start + 1)
}
