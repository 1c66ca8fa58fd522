import big

test "a half, a third and a sixth are exactly one" {
  most = zero().plus(1, 2).plus(1, 3)
  expect most.whole == 0 and not most.is_whole()
  expect most.fraction_times(6).whole == 5 and most.fraction_times(6).is_whole()
  expect most.plus(1, 6).whole == 1 and most.plus(1, 6).is_whole()
}

test "thirty unlike fractions, and then what each lacks, come to exactly thirty" {
  var sum = zero()
  for divisor in 29_971..=30_000 { sum = sum.plus(1, divisor) }
  for divisor in 29_971..=30_000 {
    expect not sum.is_whole()
    sum = sum.plus(divisor - 1, divisor)
  }

  expect sum.whole == 30 and sum.is_whole()
}

test "a sum agrees with one that's kept over a common denominator" (
  fractions: List<(u32, Base)>,
  factor: Base,
) {
  var sum = zero(), top = big.Integer.from_int(0), bottom = big.Integer.from_int(1)
  for (amount, divisor) in fractions {
    sum = sum.plus(amount, divisor)
    top = top.mul_int(divisor).add(bottom.mul_int(amount))
    bottom = bottom.mul_int(divisor)
  }

  expected = top.mul_int(factor).div_rem_floor(bottom) else panic("no divisor is 0")
  expect expected.quotient.to_int() == sum.whole * factor + sum.fraction_times(factor).whole
  expect expected.remainder.is_zero() == sum.fraction_times(factor).is_whole()
}
