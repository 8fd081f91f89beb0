// Rounds a number to so many significant digits.

// A float can hold any decimal of up to 15 digits, and print it back unchanged.
pub type Digits = Int where 1 <= it <= 15

// Returns the nearest number with that many digits, as typing it would give. A tie goes away from
// zero, and a 0 is never negative. Returns none if the number or the answer isn't finite.
//
// This works on the digits that the number prints as, so 2.675 is a tie. Scaling the float by a
// power of ten would round it again, and could leave a tail of 9s.
pub fn rounded(number: F64, digits: Digits) -> F64? {
  claim if result is some(nearest) { nearest.is_finite() }

  (whole, exponent) = try number.decimal_digits()
  (kept, dropped) = shortened(whole.abs(), digits)
  nearest = F64.from_decimal(if whole < 0 { -kept } else { kept }, exponent + dropped)
  if nearest.is_finite() { nearest } else { none }
}

// Returns the leading digits, rounded half up, and how many were dropped after them.
fn shortened(whole: Int, digits: Digits) -> (Int, Int) {
  proved require 0 <= whole < 100_000_000_000_000_000

  spec unit = Int(10).power(result.1)

  // A carry can make it a 1 and that many 0s, which is still one significant digit.
  claim 0 <= result.0 <= Int(10).power(digits)

  // It's the nearest multiple of the unit, and the larger one in a tie.
  claim -unit <= 2 * (whole - result.0 * unit) < unit

  // No digit is dropped that there was room for.
  claim 0 <= result.1 <= 17
  claim result.1 == 0 or 10 * whole >= Int(10).power(digits) * unit

  var kept = whole, dropped = 0, next_digit = 0
  while kept >= Int(10).pow(digits) {
    spec place = Int(10).power(dropped)

    invariant 0 <= whole - kept * place < place
    invariant (next_digit >= 5) == (2 * (whole - kept * place) >= place)
    decreases kept

    next_digit = kept % 10
    kept /= 10
    dropped += 1
  }

  (if next_digit >= 5 { kept + 1 } else { kept }, dropped)
}
