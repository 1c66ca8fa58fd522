// A sum of fractions, with nothing rounded. Thirty tempos have a common denominator of some 450
// bits, so this keeps a small digit for each fraction that's added, in that fraction's own base.

pub type Base = Int where 1 <= it <= 100_000

data Digit { count: Int, base: Base } where 0 <= count < base

// The last digit counts parts of a whole, and each other digit counts parts of the next one's part,
// as seconds do of a minute and minutes of an hour.
pub type Exact { pub readonly whole: Int = 0, digits: List<Digit> = [] }

pub fn zero() -> Exact { Exact {} }

pub fn Exact.is_whole(self) -> Bool { @digits.all(digit => digit.count == 0) }

// Multiplies what's left over after `whole`.
pub fn Exact.fraction_times(self, factor: Base) -> Exact {
  var carry = 0, digits = List<Digit>()
  for digit in @digits {
    product = digit.count * factor + carry
    digits.push(Digit { count: product % digit.base, base: digit.base })
    carry = product / digit.base
  }

  Exact { whole: carry, digits }
}

pub fn Exact.plus(self, amount: Int, divisor: Base) -> Exact {
  require amount >= 0

  var sum = @fraction_times(divisor)
  parts = sum.whole + amount
  sum.digits.push(Digit { count: parts % divisor, base: divisor })
  sum.whole = @whole + parts / divisor
  sum
}

pub fn Exact.to_float(self) -> F64 {
  var fraction = 0.0
  for digit in @digits { fraction = (F64(digit.count) + fraction) / F64(digit.base) }
  F64(@whole) + fraction
}
