part of pair

pub proof fn different_slopes_are_independent(a: Pair, b: Pair) {
  require a.first != 0, b.first != 0, a.slope() != b.slope()
  claim determinant(a, b) != 0

  (m, n) = (field.divide(a.second, a.first), field.divide(b.second, b.first))
  if determinant(a, b) == 0 {
    field.commutes(a.first, b.second)
    field.reorders(n, b.first, a.first)
    field.cancels(times(m, a.first), times(n, a.first), b.first)
    field.cancels(m, n, a.first)
  }
}
