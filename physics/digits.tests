import random
import /tests/helpers { printed_digits }

test "a number goes to the nearest, and a tie goes away from zero" {
  expect rounded(123.99999999999997, 15) == 124.0
  expect rounded(123.99999999999949, 15) == 123.999999999999
  expect rounded(0.30000000000000004, 15) == 0.3
  expect rounded(1234.56, 4) == 1235.0
  expect rounded(1234.56, 1) == 1000.0
  expect rounded(0.5, 15) == 0.5
  expect rounded(9.96, 2) == 10.0
  expect rounded(-999.5, 3) == -1000.0
  expect rounded(1.449, 2) == 1.4
  expect rounded(12.5, 2) == 13.0
  expect rounded(-0.125, 2) == -0.13
  expect rounded(12.499999999999998, 2) == 13.0
  expect rounded(1.0000000004999998, 10) == 1.000000001
  expect rounded(1.0000000000499998, 11) == 1.0
  expect rounded(2.675, 3) == 2.68
  expect rounded(9.99999999999999e22, 3) == 1e23
  expect rounded(3.8833333333333334e-28, 3) == 3.88e-28
  expect rounded(1.7976931348623157e308, 6) == 1.79769e308
  expect rounded(2.2250738585072014e-308, 1) == 2e-308
  expect rounded(5e-324, 1) == 5e-324
}

test "a 0 is never negative" {
  expect rounded(each(0.0, -0.0), each(1, 15)) is some(zero) and zero.bits() == 0
}

test "a number that isn't finite, or that rounds up past the largest float, has no answer" {
  number = each(F64.nan(), F64.infinity(), -F64.infinity(), 1.5e308, F64.min_value())
  expect rounded(number, 1) is none
}

// This moves the point to the front, so that a tiny number's tie is a float of its own.
fn is_near_a_tie(number: F64, digits: Digits) -> Bool {
  figures = number.abs().without_exponent().replace(".", "").trim_chars("0").pad_end(digits, '0')
  size = "0.{figures}".to_float() else return false
  tie = "0.{figures.first_bytes(digits)}5".to_float() else return false
  digits <= 10 and (size - tie).abs() <= 1e-12 * size
}

// Rounds as a person would, on the printed number, and types the answer back in.
fn by_hand(number: F64, digits: Digits) -> F64? {
  var text = "0" + number.abs().without_exponent()
  if not text.contains(".") { text.add(".") }
  var written = text.into_bytes(), seen = 0, carries = false, last = 0
  for index, byte in copy written {
    if byte == '.' or (byte == '0' and seen == 0) { continue }
    seen += 1
    if seen <= digits { last = index } else { written[index] = '0' }
    if seen == digits + 1 { carries = byte >= '5' or is_near_a_tie(number, digits) }
  }

  for index in reverse 0..=last {
    if not carries or written[index] == '.' { continue }
    carries = written[index] == '9'
    written[index] = if carries { '0' } else { written[index] + 1 }
  }

  typed = try concat([written, "0"]).to_float()
  if typed.is_finite() { typed.copysign(number) } else { none }
}

fn expect_rounded_as_by_hand(number: F64) {
  for digits in 1..=15 {
    answer = rounded(number, digits)
    expect answer == by_hand(number, digits)
    if answer is some(nearest) { expect printed_digits(nearest) <= digits }
  }
}

test "any float is rounded as it would be by hand, and prints no longer than asked" (seed: u32) {
  var rng = random.new(seed)
  size = (1.0 + rng.float()).ldexp(rng.below(2098) - 1074)
  expect_rounded_as_by_hand(each(size, -size))
}

test "so is a tie of any length, and the float on each side of it" (seed: u32) {
  var rng = random.new(seed)
  tie = F64.from_decimal(10 * rng.below(Int(10).pow(1 + rng.below(15))) + 5, rng.below(610) - 320)
  expect_rounded_as_by_hand(tie.nextafter(each(0.0, tie, F64.infinity())))
}

test "so is a number that's just near enough to a tie, or just too far" (seed: u32) {
  var rng = random.new(seed)
  tie = F64.from_decimal(10 * rng.below(Int(10).pow(1 + rng.below(12))) + 5, rng.below(590) - 300)
  expect_rounded_as_by_hand(tie * each(1.0, -1.0) * (1.0 - each(0.99e-12, 1.01e-12)))
}

test "so is each power of ten, and the float on each side of it" {
  for exponent in -323..=308 {
    power = F64.from_decimal(1, exponent)
    for toward in [0.0, power, F64.infinity()] {
      expect_rounded_as_by_hand(power.nextafter(toward))
    }
  }
}

test "a step is one in the last digit, on each side of a power of ten" {
  expect stepped(0.167, 3, :down) == 0.166
  expect stepped(0.5, 3, :up) == 0.501
  expect stepped(0.1, 1, :down) == 0.09
  expect stepped(1.0, 15, :down) == 0.999999999999999
  expect stepped(1.0, 15, :up) == 1.00000000000001
  expect stepped(999.0, 3, :up) == 1000.0
  expect stepped(1.7e308, 2, :down) == 1.6e308
  expect stepped(1.7e308, 2, :up) is none
}
