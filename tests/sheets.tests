import mass { DataSheet, Mat3, Part, Quat, Vec3, measure }
import math { pi }
import random
import vectors { vec3 }
import ./helpers {
  as_sheet, diagonal, has_moments, is_along, is_close, is_close_matrix, is_same_body, random_mix,
  random_turn, turn_about,
}

const up = vec3(0.0, 0.0, 1.0)
const block = Part { shape: :box(10.0, 10.0, 10.0), density: 1.0 }

const motor = DataSheet {
  mass: 2.0,
  center: vec3(1.0, 0.0, 0.0),
  xx: 3.0,
  yy: 4.0,
  zz: 5.0,
  xy: -1.0,
  xz: 0.0,
  yz: 0.0,
  volume: 0.5,
}

fn bought(sheet: DataSheet) -> Part { Part { shape: :data_sheet(sheet) } }

fn with_tensor(tensor: Mat3, center: Vec3 = Vec3.zero()) -> Part {
  Mat3 { x, y, z } = tensor
  bought(DataSheet { mass: 10.0, center, xx: x.x, yy: y.y, zz: z.z, xy: x.y, xz: x.z, yz: y.z })
}

fn turned(tensor: Mat3, turn: Quat) -> Mat3 {
  rotation = Mat3.from_quat(turn)
  rotation.times(tensor).times(rotation.transpose())
}

test "a data-sheet part is turned and placed like any other" {
  body = measure([
    Part { ..bought(motor), turn: turn_about(up, pi / 2.0), at: up * 3.0 },
    Part { shape: :box(1.0, 1.0, 1.0), density: 6.0 },
  ])

  expect body.volume == 1.5 and body.mass == 8.0
  expect (body.center - vec3(0.0, 0.25, 0.75)).length() < 1e-15
  expected = Mat3 { x: vec3(20.0, 1.0, 0.0), y: vec3(1.0, 17.5, -4.5), z: vec3(0.0, -4.5, 7.5) }
  expect is_close_matrix(body.inertia, expected)
}

test "a disc's rounded sheet is mended" {
  disc = measure([with_tensor(diagonal(0.833, 0.833, 1.67))])
  expect disc.volume == 0.0 and has_moments(disc, 0.835, 0.835, 1.67)
  expect disc.spin_axes == :only_one(up)
}

test "mending a strip's sheet leaves its small moment small" {
  [least, middle, most] =
    measure([with_tensor(diagonal(3.37e-5, 0.0833, 0.0834))]).principal_moments
  expect is_close(least, 3.372681e-5, 1e-7) and is_close(middle, 0.08336627, 1e-7)
  expect is_close(most, 0.0834)
}

test "a negative moment is raised to 0, and the others stay" {
  expect has_moments(measure([with_tensor(diagonal(-0.001, 1.0, 1.0))]), 0.0, 1.0, 1.0)
}

test "a sheet that no body has is refused, even if the totals would look real" {
  skewed = Mat3 { x: vec3(2.0, 1.5, 0.0), y: vec3(1.5, 2.0, 0.0), z: vec3(0.0, 0.0, 2.0) }
  part = with_tensor(
    each(diagonal(1.0, 1.0, 2.1), skewed, diagonal(-1.0, -1.0, -1.0), diagonal(0.0, 0.0, -1e-9))
  )

  expect measure([part]) fails :bad_data_sheet(0)
  expect measure([block, part]) fails :bad_data_sheet(1)
}

test "an excess of just 1% is mended and any more is refused, in any axes and units" (seed: u32) {
  var rng = random.new(seed)
  (turn, unit) = (each(Quat.identity(), random_turn(edit rng)), each(1.0, 0.01, 1e-280, 1e306))
  body = measure([with_tensor(turned(diagonal(49.0, 50.0, 100.0), turn) * unit)])
  mended = diagonal(49.0 / 0.99, 50.0 / 0.99, 100.0)
  expect is_close_matrix(body.inertia / unit, turned(mended, turn))

  too_much = turned(diagonal(49.0, 50.0 - 1e-10, 100.0), turn) * unit
  expect measure([with_tensor(too_much)]) fails :bad_data_sheet(0)
}

// A rod's least moment can be rounded to below 0, and then both of the others are in excess.
test "a negative moment becomes 0, and then the two smaller ones are scaled alike" (seed: u32) {
  var rng = random.new(seed)
  least = each(rng.float(), 0.02 * (rng.float() - 0.7))
  given = [least, 1.0, 1.0 + least + 0.03 * (rng.float() - 0.3)]
  [a, b, c] = given.sorted() else panic("there are three")
  is_refused = c - a - b > 0.01 * c
  factor = max(c / (max(a, 0.0) + b), 1.0)
  expected = diagonal(max(a, 0.0) * factor, b * factor, c)

  turn = random_turn(edit rng)
  parts = [with_tensor(turned(diagonal(a, b, c), turn))]
  if is_refused {
    expect measure(parts) fails :bad_data_sheet(0)
  } else {
    expect is_close_matrix(measure(parts).inertia, turned(expected, turn))
  }
}

// A turned sheet's own entries are rounded to a fraction of its largest moment.
test "mending changes no positive moment by more than 1.1% of itself" (seed: u32) {
  var rng = random.new(seed)
  (turn, noise, orders) = each((Quat.identity(), 0.0, 100.0), (random_turn(edit rng), 1e-14, 12.0))
  least = each(0.49, -0.005) * F64(10.0).pow(-orders * rng.float().powi(4))
  excess = (0.01 + min(least, 0.0)) * each(1.0, F64(1e-18).pow(rng.float()))
  given = [least, 1.0 - max(least, 0.0) - excess, 1.0]

  var mixed = copy given
  rng.shuffle(edit mixed)
  body = measure([with_tensor(turned(diagonal(mixed[0], mixed[1], mixed[2]), turn))])
  for i, moment in given {
    if moment > 0.0 {
      expect (body.principal_moments[i] - moment).abs() <= 0.011 * moment + noise
    }
  }
}

test "mending keeps a disc's or a rod's symmetry, with no tolerance" (seed: u32) {
  var rng = random.new(seed)
  tensor = each(diagonal(0.833, 0.833, 1.67), diagonal(1.0, 1.0, each(-0.004, 0.0, 1e-12)))
  turn = random_turn(edit rng)
  body = measure([with_tensor(turned(tensor, turn))], symmetry_tolerance: 0.0)
  expect body.spin_axes is :only_one(axis) and is_along(axis, turn.rotate(up))
}

test "any result comes back from its own data sheet" (seed: u32) {
  var rng = random.new(seed)
  body = measure(random_mix(edit rng))
  expect is_same_body(measure([as_sheet(body)]), body, 1e-14)
}

test "a thin wire's sheet keeps its small inertia" {
  wire = measure([Part { shape: :cylinder(1e-9, 1.0), density: 1.0 }])
  expect is_close(measure([as_sheet(wire)]).inertia.z.z, wire.inertia.z.z)
}

test "the widest body comes back from its own data sheet" {
  ends = [-1.3e154, 1.3e154].map(z => Part { shape: :point, mass: 1e-300, at: up * z })
  expect is_close_matrix(measure([as_sheet(measure(ends))]).inertia, diagonal(3.38e8, 3.38e8, 0.0))
}

test "a sheet with no inertia is a point, wherever its turn takes it" {
  speck = with_tensor(diagonal(0.0, 0.0, 0.0), vec3(0.7, 0.0, 0.0))
  expect measure([speck]) fails :all_at_one_point

  swung = Part { ..speck, turn: Quat { parts: [each(1.0, 0.1, 0.3, 0.7); 4] } }
  expect measure([
    swung,
    Part { shape: :point, mass: 1.0, at: vec3(0.0, 0.7, 0.0) },
  ]) fails :all_at_one_point
  expect has_moments(measure([swung, speck]), 0.0, 4.9, 4.9)
}

test "a sheet's numbers have to be finite, and its volume can't be negative" {
  bad = each(F64.nan(), F64.infinity(), -F64.infinity())
  sheet = each(
    DataSheet { ..motor, xx: bad },
    DataSheet { ..motor, yy: bad },
    DataSheet { ..motor, zz: bad },
    DataSheet { ..motor, xy: bad },
    DataSheet { ..motor, xz: bad },
    DataSheet { ..motor, yz: bad },
    DataSheet { ..motor, center: vec3(0.0, bad, 0.0) },
    DataSheet { ..motor, volume: bad },
    DataSheet { ..motor, volume: -1e-9 },
  )

  expect measure([block, bought(sheet)]) fails :bad_data_sheet(1)
}

test "a sheet needs one mass that's more than 0, and can't have a density or be a cavity" {
  bad = each(0.0, -2.0, F64.nan(), F64.infinity())
  expect measure([block, bought(DataSheet { ..motor, mass: bad })]) fails :bad_mass(1)
  expect measure([block, Part { ..bought(motor), mass: 3.0 }]) fails :bad_mass(1)
  expect measure([block, Part { ..bought(motor), density: 3.0 }]) fails :unused_density(1)
  expect measure([block, Part { ..bought(motor), is_cavity: true }]) fails :bad_cavity(1)
}

test "a sheet whose own mass, volume or spread leaves the range of floats is refused" {
  sheet = each(
    DataSheet { ..motor, mass: 1e-320 },
    DataSheet { ..motor, volume: 1e-320 },
    DataSheet { ..motor, mass: 1e300, xx: 1e-300, yy: 1e-300, zz: 1e-300, xy: 0.0 },
    DataSheet { ..motor, mass: 1e-300, xx: 1e300, yy: 1e300, zz: 1e300 },
  )

  expect measure([block, bought(sheet)]) fails :out_of_range
}
