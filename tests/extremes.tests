// Tries the rules that must always hold on every kind of part, with ordinary and extreme numbers
// alike.

import mass { DataSheet, Part, Properties, Subassembly, Vec3, measure }
import random { Rng }
import ./helpers {
  as_sheet, group, is_close, is_close_matrix, numbers_on, printed_digits, random_part, regrouped,
}

fn extreme(edit rng: Rng) -> F64 {
  if rng.below(8) == 0 { 0.0 } else { (1.0 + rng.float()).ldexp(rng.below(2100) - 1075) }
}

fn extreme_part(edit rng: Rng) -> Part {
  var part = random_part(edit rng)
  if rng.below(4) == 0 { part.at *= extreme(edit rng) }
  if rng.below(4) > 0 { return part }

  factor = extreme(edit rng)
  if edit part.shape is :data_sheet(sheet) {
    sheet = match rng.below(4) {
      0 => DataSheet { ..sheet, mass: factor }
      1 => DataSheet { ..sheet, volume: factor }
      2 => DataSheet { ..sheet, center: sheet.center * factor }
      else => DataSheet { ..sheet, xx: factor, yy: factor, zz: 0.0, xy: 0.0, xz: 0.0, yz: 0.0 }
    }
  } else if part.mass is none {
    part.density = factor
  } else {
    part.mass = factor
  }

  part
}

fn extreme_parts(edit rng: Rng) -> List<Part> {
  var parts = List<Part>()
  scale = if rng.below(4) == 0 { extreme(edit rng) } else { 1.0 }
  for _ in 0..=rng.below(5) {
    var part = extreme_part(edit rng)
    part.at *= scale
    part.is_cavity = part.shape is :sphere(_) and rng.below(2) == 0
    if rng.below(4) > 0 {
      parts.push(part)
    } else {
      use = group(parts, part.turn, part.at) catch _ { continue }
      parts = [Part { ..use, mass: part.mass }]
    }
  }

  parts
}

// Unlike `is_same_body`, this squares nothing that could leave the range of floats.
fn expect_same_totals(actual: Properties, expected: Properties, tolerance: F64) {
  most = expected.principal_moments[2]
  length = expected.center.max_abs_component() + expected.equivalent_box.size.x
  expect is_close(actual.volume, expected.volume, tolerance)
  expect is_close(actual.mass, expected.mass, tolerance)
  expect (actual.center - expected.center).max_abs_component() <= tolerance * length
  expect is_close_matrix(actual.inertia / most, expected.inertia / most, tolerance)
}

test "any mix of parts is either refused or has the numbers of a real body" (seed: u32) {
  var rng = random.new(seed)
  for _ in 0..50 {
    parts = extreme_parts(edit rng)
    body = measure(parts) catch problem {
      expect problem is not :cavity_outside_material or parts.any(part => part.is_cavity)
      expect Subassembly.new(parts) fails same and same == problem
      continue
    }

    ([least, middle, most], inertia) = (body.principal_moments, body.inertia)
    expect body.volume >= 0.0 and body.mass > 0.0 and 0.0 <= least <= middle <= most and most > 0.0
    expect [body.volume, body.mass, most].all(F64.is_finite)
    expect most - middle <= least + 1e-15 * most
    expect [body.center, inertia.x, inertia.y, inertia.z].all(Vec3.is_finite)
  }
}

test "any result is accepted as a data sheet, and gives the same totals" (seed: u32) {
  var rng = random.new(seed)
  for _ in 0..50 {
    body = measure(extreme_parts(edit rng)) catch _ { continue }
    expect_same_totals(measure([as_sheet(body)]), body, 1e-14)
  }
}

// Only a body within a rounding of the ends of the range may be out of it afterward.
fn is_near_the_limits(body: Properties) -> Bool {
  (most, side) = (body.principal_moments[2], body.equivalent_box.size.x)
  sizes = [body.mass, body.volume, most, body.center.max_abs_component()]
  sizes.any(size => size > 5e307 or 0.0 < size < 1e-307) or not (1e-146 < side < 1e154)
}

// This is README.md's rule for how many digits a slender part needs.
fn is_too_slender(body: Properties, digits: Int) -> Bool {
  size = body.equivalent_box.size
  size.x > 1e6 * size.z or F64(digits) < 1.0 + 2.0 * (size.x / size.z).log10()
}

test "any rounded sheet is accepted as a part, and gives the same totals to its digits" (
  seed: u32,
) {
  var rng = random.new(seed)
  for _ in 0..50 {
    body = measure(extreme_parts(edit rng)) catch _ { continue }
    digits = 1 + rng.below(15)
    sheet = body.to_data_sheet(digits) catch problem {
      expect match problem {
        :bad_digits => false
        :too_few_digits => digits < 15 and is_too_slender(body, digits)
        :out_of_range => is_near_the_limits(body)
      }

      continue
    }

    expect numbers_on(sheet).all(number => number.is_finite() and number.bits() != 1 << 63)
    expect numbers_on(sheet).all(number => printed_digits(number) <= digits)

    // That's half a unit in the last digit, a step if the entries may have moved, and the dust.
    units = if is_too_slender(body, digits) { 1.5 } else { 0.5 }
    tolerance = units * F64.from_decimal(1, 1 - digits) + 3e-12
    expect_same_totals(measure([Part { shape: :data_sheet(sheet) }]), body, tolerance)
  }
}

test "any assembly that can be measured can be grouped, and gives the same totals" (seed: u32) {
  var rng = random.new(seed)
  for _ in 0..50 {
    parts = extreme_parts(edit rng)
    body = measure(parts) catch _ { continue }
    expect_same_totals(measure([group(parts)]), body, 1e-14)
    expect_same_totals(measure(regrouped(parts, edit rng)), body, 1e-12)
  }
}
