// Turning a result into a data sheet.

import mass { DataSheet, Part, Properties, Vec3, measure }
import math { pi, tau }
import vectors { vec3 }
import ./helpers { group, numbers_on, turn_about }

const up = vec3(0.0, 0.0, 1.0)

const hollow_brick: List<Part> = [
  Part { shape: :box(3.0, 2.0, 1.0), mass: 12.0 },
  Part { shape: :box(1.0, 1.0, 1.0), mass: 2.0, is_cavity: true },
]

fn plain_sheet(weight: F64, volume: F64, xx: F64, yy: F64, zz: F64) -> DataSheet {
  DataSheet { mass: weight, center: Vec3.zero(), xx, yy, zz, xy: 0.0, xz: 0.0, yz: 0.0, volume }
}

// Comparing bits tells -0 from 0.
fn expect_sheet(body: Properties, digits: Int, expected: DataSheet) {
  sheet = body.to_data_sheet(digits)
  expect sheet == expected
  expect numbers_on(sheet).map(F64.bits) == numbers_on(expected).map(F64.bits)
}

fn measured(sheet: DataSheet) -> Properties { measure([Part { shape: :data_sheet(sheet) }]) }

test "a hollow brick's sheet has 3 digits, or 1" {
  expect_sheet(measure(hollow_brick), 3, plain_sheet(10.0, 5.0, 4.67, 9.67, 12.7))
  expect_sheet(measure(hollow_brick), 1, plain_sheet(10.0, 5.0, 5.0, 10.0, 10.0))
}

test "large and small numbers on one sheet each keep their own digits" {
  ball = Part { shape: :sphere(0.05), density: 7850.0, at: vec3(0.123456, -2.34567, 1234.56) }
  expect_sheet(measure([ball]), 4, DataSheet {
    ..plain_sheet(4.11, 0.0005236, 0.00411, 0.00411, 0.00411),
    center: vec3(0.1235, -2.346, 1235.0),
  })
}

test "a turned brick's sheet is in the assembly's axes, with the signs of its tensor" {
  brick = Part { shape: :box(3.0, 2.0, 1.0), density: 2.0, turn: turn_about(up, pi / 6.0) }
  expected = DataSheet { ..plain_sheet(12.0, 6.0, 6.25, 8.75, 13.0), xy: -2.165 }
  expect_sheet(measure([brick]), 4, expected)
}

test "a rotor's dust is exactly 0" {
  blade = Part { shape: :box(2.0, 2.0, 2.0), density: 1.0, at: vec3(3.0, 0.0, 0.0) }
  rotor = [0.0, 1.0, 2.0].map(third => group([blade], turn_about(up, tau * third / 3.0)))
  expect_sheet(measure(rotor), 6, plain_sheet(24.0, 24.0, 124.0, 124.0, 232.0))
}

test "a tie on a sheet goes away from zero" {
  ball = Part { shape: :sphere(1.0), mass: 12.5, at: vec3(-0.125, 0.0, 0.0) }
  expected = DataSheet { ..plain_sheet(13.0, 4.2, 5.0, 5.0, 5.0), center: vec3(-0.13, 0.0, 0.0) }
  expect_sheet(measure([ball]), 2, expected)
}

test "a tiny cube isn't dust" {
  speck = Part { shape: :box(1e-6, 1e-6, 1e-6), density: 2330.0 }
  expect_sheet(measure([speck]), 3, plain_sheet(2.33e-15, 1e-18, 3.88e-28, 3.88e-28, 3.88e-28))
}

test "only 1 to 15 digits may be asked for" {
  body = measure(hollow_brick)
  expect body.to_data_sheet(each(0, 16, -1, Int.min_value(), Int.max_value())) fails :bad_digits
  expect body.to_data_sheet(each(1..=15)).mass == 10.0
}

test "a sheet comes back with each number in its own place" {
  sheet = DataSheet {
    mass: 2.1,
    center: vec3(1.2, -3.4, 5.6),
    xx: 31.0,
    yy: 42.0,
    zz: 53.0,
    xy: -1.5,
    xz: 2.5,
    yz: -3.5,
    volume: each(0.0, 0.7),
  }

  expect_sheet(measured(sheet), each(2..=14), sheet)
}

test "a coordinate is dust only if it's below 1e-12 of the longest side, before rounding" {
  (unit, sign) = (each(1.0, 1e-30, 1e30), each(1.0, -1.0))
  along = each(vec3(sign, 0.0, 0.0), vec3(0.0, sign, 0.0), vec3(0.0, 0.0, sign))
  bar = Part { shape: :box(unit, 4.0 * unit, 2.0 * unit), density: 1.0 }
  dusty = measure([Part { ..bar, at: along * unit * 3.999e-12 }]).to_data_sheet(2)
  expect dusty.center == Vec3.zero()

  shifted = measure([Part { ..bar, at: along * unit * 4.001e-12 }]).to_data_sheet(2)
  expect (shifted.center / unit - along * 4e-12).length() < 1e-26
}

// The largest principal moment is 50, which is more than any entry.
test "an entry is dust only if it's below 1e-12 of the largest moment, before rounding" {
  (size, expected) =
    each((4.999e-11, 0.0), (-4.999e-11, 0.0), (5.001e-11, 5e-11), (-5.001e-11, -5e-11))
  base = plain_sheet(1.0, 1.0, 40.0, 40.0, 40.0)
  (given, tidy) = each(
    (DataSheet { ..base, yz: 10.0, xy: size }, DataSheet { ..base, yz: 10.0, xy: expected }),
    (DataSheet { ..base, xy: 10.0, xz: size }, DataSheet { ..base, xy: 10.0, xz: expected }),
    (DataSheet { ..base, xz: 10.0, yz: size }, DataSheet { ..base, xz: 10.0, yz: expected }),
  )

  expect_sheet(measured(given), 2, tidy)
}

test "a number that's just at the limit isn't dust" {
  var body = measure(hollow_brick)
  body.center.x = 1e-12 * body.equivalent_box.size.x
  body.inertia.x.y = 1e-12 * body.principal_moments[2]
  sheet = body.to_data_sheet(3)
  expect sheet.center.x > 0.0 and sheet.xy > 0.0
}

test "a thin wire's small moment isn't dust, since it's on the diagonal" {
  wire = measure([Part { shape: :cylinder(1e-9, 1.0), mass: 12.0 }])
  expect_sheet(wire, 3, plain_sheet(12.0, 3.14e-18, 1.0, 1.0, 6e-18))
}

test "a number that rounds up past the largest float is refused" {
  heavy = measure([Part { shape: :box(1.0, 1.0, 1.0), mass: 1.7e308 }])
  expect heavy.to_data_sheet(1) fails :out_of_range
  expect heavy.to_data_sheet(2).mass == 1.7e308
}

test "so is a mass that rounds down to less than a part may have" {
  light = measure([Part { shape: :box(100.0, 100.0, 100.0), mass: 2.3e-308 }])
  expect light.to_data_sheet(1) fails :out_of_range
  expect light.to_data_sheet(2).mass == 2.3e-308
}

test "only the tensor moves on a disc's sheet" {
  disc = measure([Part { shape: :cylinder(1.0, 0.001), mass: 10.0 / 3.0 }])
  expect_sheet(disc, 1, plain_sheet(3.0, 0.003, 0.8, 0.8, 1.0))
  expect_sheet(disc, 2, plain_sheet(3.3, 0.0031, 0.83, 0.83, 1.6))
  expect_sheet(disc, 3, plain_sheet(3.33, 0.00314, 0.833, 0.833, 1.66))
}

// To 1 digit, the diagonal is 1, 2 and 3, as a plate's could be. With -2 for xy, it can't.
test "two entries move if one won't do" {
  sheet = DataSheet { ..plain_sheet(1.0, 0.0, 1.4, 2.0, 3.4), xy: -1.6 }
  expect_sheet(measured(sheet), 1, DataSheet { ..plain_sheet(1.0, 0.0, 2.0, 2.0, 4.0), xy: -2.0 })
  expect_sheet(measured(sheet), 2, sheet)
}

// The rod is a millionth of a radian from z toward both x and y, so its xy is just dust.
test "dust stays at 15 digits if the sheet couldn't be real without it" {
  end = vec3(0.99e-6, 0.99e-6, 1.0)
  rod = measure([end, -end].map(at => Part { shape: :point, mass: 0.5, at }))
  expect rod.to_data_sheet(14) fails :too_few_digits
  expect rod.to_data_sheet(15).xy == -9.801e-13
}
