// A sum of fractions, with nothing rounded. Thirty tempos have a common denominator of some 450
// bits, so this keeps a small digit for each fraction that's added, in that fraction's own base.

pub type Base = Int where 1 <= it <= 100_000

data Digit { count: Int, base: Base } where 0 <= count < base

// The last digit counts parts of a whole, and each other digit counts parts of the next one's part,
// as seconds do of a minute and minutes of an hour.
pub type Exact { pub readonly whole: Int = 0, digits: List<Digit> = [] }

// The digits stand for `top / bottom`.
spec fn top(digits: [Digit]) -> Int {
  claim 0 <= result < bottom(digits)
  claim (result == 0) == digits.all(digit => digit.count == 0)

  last = digits.last() else return 0
  last.count * bottom(digits[..digits.size - 1]) + top(digits[..digits.size - 1])
}

spec fn bottom(digits: [Digit]) -> Int {
  claim result > 0

  last = digits.last() else return 1
  last.base * bottom(digits[..digits.size - 1])
}

// Its value is `whole + remainder / denominator`.
pub spec fn Exact.remainder(self) -> Int {
  claim 0 <= result < @denominator()

  top(@digits)
}

pub spec fn Exact.denominator(self) -> Int {
  claim result > 0

  bottom(@digits)
}

pub spec fn Exact.numerator(self) -> Int { @whole * @denominator() + @remainder() }

pub fn zero() -> Exact {
  claim result.whole == 0 and result.remainder() == 0

  Exact {}
}

pub fn Exact.is_whole(self) -> Bool {
  claim result == (@remainder() == 0)

  @digits.all(digit => digit.count == 0)
}

// Multiplies what's left over after `whole`.
pub fn Exact.fraction_times(self, factor: Base) -> Exact {
  claim result.denominator() == @denominator() and result.numerator() == @remainder() * factor
  claim 0 <= result.whole < factor

  var carry = 0, digits = List<Digit>()
  for i, digit in @digits {
    invariant 0 <= carry < factor and digits.size == i and bottom(digits) == bottom(@digits[..i])
    invariant carry * bottom(digits) + top(digits) == top(@digits[..i]) * factor

    product = digit.count * factor + carry
    digits.push(Digit { count: product % digit.base, base: digit.base })
    carry = product / digit.base
  }

  Exact { whole: carry, digits }
}

pub fn Exact.plus(self, amount: Int, divisor: Base) -> Exact {
  require amount >= 0
  claim result.denominator() == @denominator() * divisor
  claim result.numerator() == @numerator() * divisor + amount * @denominator()

  var sum = @fraction_times(divisor)
  parts = sum.whole + amount
  sum.digits.push(Digit { count: parts % divisor, base: divisor })
  sum.whole = @whole + parts / divisor
  sum
}

pub fn Exact.to_float(self) -> F64 {
  var fraction = 0.0
  for digit in @digits { fraction = (F64(digit.count) + fraction) / F64(digit.base) }
  F64(@whole) + fraction
}
