// Rounds a number to so many significant digits, and steps from one such number to the next.

// A float can hold any decimal of up to 15 digits, and print it back unchanged.
pub const max_digits = 15

pub type Digits = Int where 1 <= it <= max_digits

// Returns the nearest number with that many digits, as typing it would give. A tie goes away from
// zero, and with up to 10 digits, so does a number that's within 1e-12 of its own size from one. A
// 0 is never negative. Returns none if the number or the answer isn't finite.
//
// This works on the digits that the number prints as, so 2.675 is a tie. Scaling the float by a
// power of ten would round it again, and could leave a tail of 9s.
pub fn rounded(number: F64, digits: Digits) -> F64? {
  claim if result is some(nearest) { nearest.is_finite() }

  (whole, exponent) = try number.decimal_digits()
  (kept, dropped) = shortened(whole.abs(), digits)
  nearest = F64.from_decimal(if whole < 0 { -kept } else { kept }, exponent + dropped)
  if nearest.is_finite() { nearest } else { none }
}

// The number is at least the tie, or with up to 10 digits, is within 1e-12 of its own size from it.
spec fn reaches_tie(whole: Int, digits: Digits, twice_the_tie: Int) -> Bool {
  twice_the_gap = twice_the_tie - 2 * whole
  twice_the_gap <= 0 or (digits <= 10 and twice_the_gap * 1_000_000_000_000 <= 2 * whole)
}

// Returns the leading digits, rounded half up, and how many were dropped after them.
fn shortened(whole: Int, digits: Digits) -> (Int, Int) {
  proved require 0 <= whole < 100_000_000_000_000_000

  spec unit = Int(10).power(result.1)

  // A carry can make it a 1 and that many 0s, which is still one significant digit.
  claim 0 <= result.0 <= Int(10).power(digits)

  // It's the multiple of the unit that's between the last tie reached and the next one.
  claim reaches_tie(whole, digits, (2 * result.0 - 1) * unit)
  claim not reaches_tie(whole, digits, (2 * result.0 + 1) * unit)

  // No digit is dropped that there was room for.
  claim 0 <= result.1 <= 17
  claim result.1 == 0 or 10 * whole >= Int(10).power(digits) * unit

  var kept = whole, dropped = 0, place = 1
  while kept >= Int(10).pow(digits) {
    invariant place == Int(10).power(dropped)
    invariant 0 <= whole - kept * place < place
    decreases kept

    kept /= 10
    place *= 10
    dropped += 1
  }

  // A computed tie can come out a hair too small. With more than 10 digits, allowing for that would
  // sway too many numbers that aren't ties.
  slack = if digits <= 10 { whole / 1_000_000_000_000 } else { 0 }
  (if 2 * (whole - kept * place + slack) >= place { kept + 1 } else { kept }, dropped)
}

pub type Step = down | up

// Returns the next number with that many digits, given a positive one that has no more. Returns
// none if the number or the answer isn't finite.
pub fn stepped(number: F64, digits: Digits, step: Step) -> F64? {
  claim if result is some(next) { next.is_finite() }

  // The step down from a power of ten is a place further to the right, as from 1.0 to 0.99.
  (whole, exponent) = try number.decimal_digits()
  (least, change) = match step {
    :down => (Int(10).pow(digits - 1) + 1, -1)
    :up => (Int(10).pow(digits - 1), 1)
  }

  var padded = whole, zeros = 0
  while 0 < padded < least {
    decreases least - padded

    padded *= 10
    zeros += 1
  }

  next = F64.from_decimal(padded + change, exponent - zeros)
  if next.is_finite() { next } else { none }
}
