import mass { Mesh, Part, Properties, Shape, measure }
import math { tau }
import random { Rng }
import sim
import tasks
import vectors { vec3 }
import ./helpers {
  is_along, is_close, moved, moves_like, random_assembly, random_point, random_solid, random_turn,
  stand_in, turn_about,
}
import ./shapes { top }

const up = vec3(0.0, 0.0, 1.0)

fn solid(shape: Shape) -> Properties { measure([Part { shape, density: 1.0 }]) }

test "a brick's axes run from its longest side to its shortest" {
  brick = solid(:box(1.0, 3.0, 2.0))
  expect brick.spin_axes == :determined([vec3(0.0, 1.0, 0.0), up, vec3(1.0, 0.0, 0.0)])
  for index, moment in [2.5, 5.0, 6.5] { expect is_close(brick.principal_moments[index], moment) }
  expect (brick.equivalent_box.size - vec3(3.0, 2.0, 1.0)).length() < 1e-14
}

test "spinning about a principal axis gives momentum along that axis" (seed: u32) {
  var rng = random.new(seed)
  body = measure(random_assembly(edit rng) + [random_solid(edit rng), random_solid(edit rng)])
  :determined(axes) = body.spin_axes else panic("three random parts have no symmetry")
  [least, middle, most] = body.principal_moments
  expect 0.0 < least < middle < most
  expect is_close(axes[0].cross(axes[1]).dot(axes[2]), 1.0)
  for index, axis in axes {
    expect is_close(axis.length(), 1.0)
    expect (body.inertia.apply(axis) - axis * body.principal_moments[index]).length() < 1e-13 * most
  }
}

test "the largest component of each of the first two axes is positive" (seed: u32) {
  var rng = random.new(seed)
  for _ in 0..20 {
    body = measure([Part { shape: :box(3.0, 2.0, 1.0), density: 1.0, turn: random_turn(edit rng) }])
    :determined(axes) = body.spin_axes else panic("a brick has no symmetry")
    for axis in axes[..2] {
      expect max(axis.x, max(axis.y, axis.z)) >= -min(axis.x, min(axis.y, axis.z))
    }
  }
}

test "the equivalent box moves like the assembly" (seed: u32) {
  var rng = random.new(seed)
  body = measure(random_assembly(edit rng))
  expect moves_like(measure([stand_in(body)]), body)
}

test "a sphere and a cube have no determined axis, however they're turned" (seed: u32) {
  var rng = random.new(seed)
  shape = each(Shape.sphere(0.7), :box(0.3, 0.3, 0.3), :cylinder(1.0, F64(3.0).sqrt()))
  part = Part { shape, density: 2.0, at: random_point(edit rng), turn: random_turn(edit rng) }
  expect measure([part], symmetry_tolerance: 0.0).spin_axes == :undetermined
}

test "a rod and a disk have only their own axis" (seed: u32) {
  var rng = random.new(seed)
  turn = random_turn(edit rng)
  shape =
    each(Shape.cylinder(0.1, 5.0), :cylinder(5.0, 0.1), :cylinder(1e-9, 1.0), :box(2.0, 2.0, 1e-9))
  body = measure([Part { shape, density: 2.0, turn }], symmetry_tolerance: 0.0)
  expect body.spin_axes is :only_one(axis) and is_along(axis, turn.rotate(up))
  expect body.equivalent_box.size.is_finite() and body.principal_moments[0] >= 0.0
}

test "a propeller with three or more blades has only its shaft" (seed: u32) {
  var rng = random.new(seed)
  count = 3 + rng.below(6)
  blade = Part {
    shape: :box(4.0, 1.0, 0.1),
    density: 1.0,
    at: vec3(3.0, 0.0, 0.0),
    turn: turn_about(vec3(1.0, 0.0, 0.0), 0.4),
  }

  var blades = List<Part>()
  for index in 0..count {
    blades.append(
      moved([blade], turn_about(up, tau * F64(index) / F64(count)), vec3(0.0, 0.0, 0.0))
    )
  }

  turn = random_turn(edit rng)
  body = measure(moved(blades, turn, random_point(edit rng)))
  expect body.spin_axes is :only_one(axis) and is_along(axis, turn.rotate(up))
}

test "any assembly that's repeated about an axis is symmetric, even with no tolerance" (seed: u32) {
  var rng = random.new(seed), wheel = List<Part>()
  (spoke, count) = (random_assembly(edit rng), 3 + rng.below(6))
  for index in 0..count {
    wheel.append(moved(spoke, turn_about(up, tau * F64(index) / F64(count)), vec3(0.0, 0.0, 0.0)))
  }

  (vertices, triangles) = top(u32(count))
  wheel.push(Part { shape: :mesh(Mesh.new(vertices, triangles)), density: 9.0 })

  turn = random_turn(edit rng)
  body = measure(moved(wheel, turn, random_point(edit rng)), symmetry_tolerance: 0.0)
  expect body.spin_axes is :only_one(axis) and is_along(axis, turn.rotate(up))
}

test "the tolerance decides how nearly equal two sides have to be" {
  expect solid(:box(1.0, 1.0 + 0.9e-6, 5.0)).spin_axes == :only_one(up)
  expect solid(:box(1.0, 1.0 + 1.1e-6, 5.0)).spin_axes is :determined(_)

  nearly_square = [Part { shape: :box(1.0, 1.01, 5.0), density: 1.0 }]
  expect measure(nearly_square, symmetry_tolerance: 0.011).spin_axes == :only_one(up)
  expect measure(nearly_square, symmetry_tolerance: 0.009).spin_axes is :determined(_)
}

test "no axis is determined if each side is close to the next" {
  expect solid(:box(1.0, 1.0 + 0.8e-6, 1.0 + 1.6e-6)).spin_axes == :undetermined
}

test "a thin ribbon isn't mistaken for a round wire" {
  expect solid(:box(1.0, 2e-5, 1e-5)).spin_axes is :determined(_)
}

test "the axes don't depend on the unit of length" {
  unit = each(1e-50, 1.0, 1e50)
  turn = turn_about(vec3(1.0, 2.0, 3.0), 1.0)
  brick = measure([Part { shape: :box(3.0 * unit, 2.0 * unit, unit), density: 1.0, turn }])
  expect brick.spin_axes is :determined(axes) and is_along(axes[2], turn.rotate(up))
}

test "with no tolerance, sides that differ by more than rounding are told apart" (seed: u32) {
  var rng = random.new(seed)
  part = Part { shape: :box(1.0, 1.0 + 1e-12, 2.0), density: 1.0, turn: random_turn(edit rng) }
  expect measure([part], symmetry_tolerance: 0.0).spin_axes is :determined(_)
}

test "a tolerance that's negative, or 1 or more, panics" {
  sim.allow_panics(1)
  tolerance = each(-1e-9, 1.0, F64.nan())
  parts = [Part { shape: :sphere(1.0), density: 1.0 }]
  expect tasks.isolated(() => measure(parts, tolerance)) fails tasks.StopReport { .. }
}

// A top that was turned at random, moved this far from the origin and then rounded to 32 bits. It's
// at least 1.5 thick, and reaches 2 from its own origin.
fn rounded_top(edit rng: Rng, sides: u32, distance: F64) -> Part {
  (vertices, triangles) = top(sides)
  (turn, at) = (random_turn(edit rng), random_turn(edit rng).rotate(up * distance))
  rounded = vertices.map(vertex => (turn.rotate(vertex) + at).to_f32().to_f64())
  Part { shape: :mesh(Mesh.new(rounded, triangles)), density: 1.0 }
}

test "the default tolerance sees a 32-bit top's symmetry five thicknesses away" (seed: u32) {
  var rng = random.new(seed)
  part = rounded_top(edit rng, each(u32(3), 6), 8.0)
  expect measure([part]).spin_axes is :only_one(_)
}

test "a 32-bit top that's far away needs the tolerance that README.md gives" {
  var rng = random.new(1), missed = 0
  distance = each(100.0, 10_000.0)
  for _ in 0..100 {
    parts = [rounded_top(edit rng, 6, distance)]
    if measure(parts).spin_axes is :determined(_) { missed += 1 }
    expect measure(parts, symmetry_tolerance: 2e-7 * distance / 2.0).spin_axes is :only_one(_)
  }

  expect missed > 50
}
