import mass { Mesh, Part, Properties, measure, no_density }
import random
import vectors { vec3 }
import ./helpers {
  has_moments, is_close, is_same_body, random_assembly, random_point, random_solid, random_turn,
}
import ./shapes { top }

const brick = Part { shape: :box(3.0, 2.0, 1.0), mass: 12.0 }
const hole = Part { shape: :box(1.0, 1.0, 1.0), mass: 2.0, is_cavity: true }

test "a weighed box has the mass that it was given" {
  body = measure([brick])
  expect body.volume == 6.0 and body.mass == 12.0 and has_moments(body, 5.0, 10.0, 13.0)
}

test "a weighed cavity takes away its mass" {
  body = measure([brick, hole])
  expect body.volume == 5.0 and body.mass == 10.0
  expect has_moments(body, 14.0 / 3.0, 29.0 / 3.0, 38.0 / 3.0)
}

test "any weighed shape acts as if its density were its mass over its volume" (seed: u32) {
  var rng = random.new(seed)
  (vertices, triangles) = top(5)
  mesh = Part { ..random_solid(edit rng), shape: :mesh(Mesh.new(vertices, triangles)) }
  parts = random_assembly(edit rng) + [mesh, Part { ..mesh, shape: :sphere(0.3), is_cavity: true }]
  weighed = parts.map(part => {
    alone = measure([Part { ..part, is_cavity: false }])
    Part { ..part, density: no_density, mass: alone.mass }
  })

  expect is_same_body(measure(weighed), measure(parts))
}

test "a weighed shape's density needn't be in the range of floats" {
  (side, weight) = each((1e-100, 6e200), (1e100, 6e-200))
  cube = measure([Part { shape: :box(side, side, side), mass: weight }])
  expect cube.mass == weight and has_moments(cube, 1.0, 1.0, 1.0)
}

test "rounding doesn't give a thin weighed shell an axis" (seed: u32) {
  var rng = random.new(seed)
  (at, turn, inner) = (random_point(edit rng), random_turn(edit rng), 1.0 - 1e-11)
  cube = Part { shape: :box(1.0, 1.0, 1.0), mass: 1.0, at, turn }
  hollow = Part { ..cube, shape: :box(inner, inner, inner), mass: 1.0 - 3e-11, is_cavity: true }
  shell = measure([cube, hollow], symmetry_tolerance: 0.0)
  expect is_close(shell.mass, 3e-11, 1e-4) and shell.spin_axes == :undetermined
}

test "a shape that's weighed at 0 adds only its volume" {
  ghost = Part { ..brick, mass: each(0.0, -0.0), at: vec3(1e200, 0.0, 0.0) }
  expect measure([ghost, brick]) == Properties { ..measure([brick]), volume: 12.0 }
  expect measure([ghost]) fails :no_mass
}

test "a bad mass is refused, and its part is named" {
  bad = each(-2.0, F64.nan(), F64.infinity())
  expect measure([brick, Part { ..each(brick, hole), mass: bad }]) fails :bad_mass(1)
}

test "a cavity that's weighed at 0 is refused" {
  expect measure([brick, Part { ..hole, mass: 0.0 }]) fails :bad_mass(1)
}

test "a mass that has underflowed is refused" {
  expect measure([brick, Part { ..brick, mass: 1e-320 }]) fails :out_of_range
}

test "a solid needs a density or a mass, and can't have both" {
  expect measure([brick, Part { shape: :sphere(1.0) }]) fails :bad_density(1)

  density = each(2.0, 0.0, F64.nan())
  expect measure([brick, Part { ..brick, density }]) fails :unused_density(1)
}
