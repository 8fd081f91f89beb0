// Rounds a number to so many significant digits.

// A float can hold any decimal of up to 15 digits, and print it back unchanged.
pub type Digits = Int where 1 <= it <= 15

// Returns the nearest number with that many digits, as typing it would give. A tie goes away from
// zero, and a 0 is never negative. Returns none if the number or the answer isn't finite.
//
// This works on the digits that the number prints as, so 2.675 is a tie. Scaling the float by a
// power of ten would round it again, and could leave a tail of 9s.
pub fn rounded(number: F64, digits: Digits) -> F64? {
  (whole, exponent) = try number.decimal_digits()
  (kept, dropped) = shortened(whole.abs(), digits)
  nearest = F64.from_decimal(if whole < 0 { -kept } else { kept }, exponent + dropped)
  if nearest.is_finite() { nearest } else { none }
}

// Returns the leading digits, rounded half up, and how many were dropped after them.
fn shortened(whole: Int, digits: Digits) -> (Int, Int) {
  var kept = whole, dropped = 0, next_digit = 0
  while kept >= Int(10).pow(digits) {
    next_digit = kept % 10
    kept /= 10
    dropped += 1
  }

  (if next_digit >= 5 { kept + 1 } else { kept }, dropped)
}
