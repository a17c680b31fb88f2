// The linear algebra of two equations in two unknowns.

part of pair

pub proof fn different_slopes_are_independent(a: Pair, b: Pair) {
  require a.first != 0, b.first != 0, a.slope() != b.slope()
  claim determinant(a, b) != 0

  (m, n) = (field.divide(a.second, a.first), field.divide(b.second, b.first))
  if determinant(a, b) == 0 {
    field.commutes(a.first, b.second)
    field.reorders(n, b.first, a.first)
    field.cancels(times(m, a.first), times(n, a.first), b.first)
    field.cancels(m, n, a.first)
  }
}

pub proof fn no_difference(a: Pair, b: Pair) {
  require a.minus(b) == zero
  claim a == b
}

pub proof fn moves_last(a: Pair, b: Pair, x: Pair) {
  claim a.plus(x).plus(b) == a.plus(b).plus(x) and a.plus(b.plus(x)) == a.plus(b).plus(x)
}

pub proof fn regroups(a: Pair, b: Pair, c: Pair, d: Pair) {
  claim a.plus(b).plus(c.plus(d)) == a.plus(c).plus(b.plus(d))
}

pub proof fn scaled_by_zero_and_one(a: Pair) { claim a.scaled(0) == zero and a.scaled(1) == a }

pub proof fn sum_scaled(a: Pair, b: Pair, x: u8) {
  claim a.plus(b).scaled(x) == a.scaled(x).plus(b.scaled(x))

  field.distributes(a.first, b.first, x)
  field.distributes(a.second, b.second, x)
}

pub proof fn scaled_by_sum(a: Pair, x: u8, y: u8) {
  claim a.scaled(x ^ y) == a.scaled(x).plus(a.scaled(y))

  field.distributes_right(a.first, x, y)
}

pub proof fn scaled_twice(a: Pair, x: u8, y: u8) {
  claim a.scaled(x).scaled(y) == a.scaled(times(x, y))

  field.associates(a.first, x, y)
}

pub proof fn simple_mixes(a: Pair, b: Pair) {
  claim mix(a, b, zero) == zero
  claim mix(a, b, Pair { first: 1, second: 0 }) == a
    and mix(a, b, Pair { first: 0, second: 1 }) == b
}

pub proof fn mixes_add(a: Pair, b: Pair, u: Pair, v: Pair) {
  claim mix(a, b, u.plus(v)) == mix(a, b, u).plus(mix(a, b, v))

  scaled_by_sum(a, u.first, v.first)
  regroups(a.scaled(u.first), a.scaled(v.first), b.scaled(u.second), b.scaled(v.second))
}

pub proof fn mixes_scale(a: Pair, b: Pair, u: Pair, x: u8) {
  claim mix(a, b, u.scaled(x)) == mix(a, b, u).scaled(x)

  sum_scaled(a.scaled(u.first), b.scaled(u.second), x)
  scaled_twice(a, u.first, x)
}

proof fn determinants_balance(a: Pair, b: Pair, c: Pair) {
  claim a.scaled(determinant(c, b)).plus(b.scaled(determinant(a, c))) == c.scaled(determinant(a, b))

  first_numbers_balance(a, b, c)
  first_numbers_balance(a.swapped(), b.swapped(), c.swapped())
}

spec fn Pair.swapped(self) -> Pair { Pair { first: @second, second: @first } }

proof fn first_numbers_balance(a: Pair, b: Pair, c: Pair) {
  claim times(a.first, determinant(c, b)) ^ times(b.first, determinant(a, c))
    == times(c.first, determinant(a, b))

  x = times(a.first, times(c.first, b.second))
  y = times(a.first, times(c.second, b.first))
  z = times(b.first, times(a.second, c.first))
  field.in_any_order(a.first, c.first, b.second)
  field.in_any_order(a.first, c.second, b.first)
  field.in_any_order(b.first, a.second, c.first)
  field.distributes_right(a.first, times(c.first, b.second), times(c.second, b.first))
  field.distributes_right(b.first, times(a.first, c.second), times(a.second, c.first))
  field.distributes_right(c.first, times(a.first, b.second), times(a.second, b.first))
  middle_cancels(x, y, z)
}

proof fn middle_cancels(x: u8, y: u8, z: u8) { claim (x ^ y) ^ (y ^ z) == x ^ z }

pub proof fn cramers_rule(a: Pair, b: Pair, goal: Pair, amounts: Pair) {
  spec whole = determinant(a, b)

  require whole != 0
  require amounts.scaled(whole)
    == Pair { first: determinant(goal, b), second: determinant(a, goal) }

  claim mix(a, b, amounts) == goal

  determinants_balance(a, b, goal)
  mixes_scale(a, b, amounts, whole)
  field.cancels(mix(a, b, amounts).first, goal.first, whole)
  field.cancels(mix(a, b, amounts).second, goal.second, whole)
}

pub proof fn only_zero_mixes_to_zero(a: Pair, b: Pair, amounts: Pair) {
  require determinant(a, b) != 0, mix(a, b, amounts) == zero
  claim amounts == zero

  unfold mix(a, b, amounts)
  field.commutes(a.first, b.second)
  multiples_never_meet(a, b, amounts.first, amounts.second)
  multiples_never_meet(b, a, amounts.second, amounts.first)
}

proof fn multiples_never_meet(a: Pair, b: Pair, x: u8, y: u8) {
  require determinant(a, b) != 0, a.scaled(x) == b.scaled(y)
  claim x == 0

  field.reorders(a.second, b.first, x)
  field.reorders(b.first, b.second, y)
  field.reorders(b.second, b.first, y)
  field.commutes(b.first, b.second)
  if x != 0 {
    field.cancels(times(a.first, b.second), times(a.second, b.first), x)
  }
}
