import mass { Mat3, Mesh, Part, Properties, Quat, Shape, measure }
import math { pi }
import random
import vectors { vec3 }
import ./helpers {
  diagonal, is_close, is_close_matrix, is_same_body, moved, random_assembly, random_point,
  random_size, random_turn, turn_about,
}
import ./shapes { box_triangles, box_vertices }

test "a box has its textbook inertia" {
  box = measure([Part { shape: :box(1.0, 2.0, 3.0), density: 2.0, at: vec3(4.0, 5.0, 6.0) }])
  expect box.volume == 6.0 and box.mass == 12.0 and box.center == vec3(4.0, 5.0, 6.0)
  expect is_close_matrix(box.inertia, diagonal(13.0, 10.0, 5.0))
}

test "a cylinder has its textbook inertia, and stands along z" {
  cylinder = measure([Part { shape: :cylinder(2.0, 6.0), density: 0.5 }])
  expect is_close(cylinder.volume, 24.0 * pi) and is_close(cylinder.mass, 12.0 * pi)
  expect is_close_matrix(cylinder.inertia, diagonal(48.0, 48.0, 24.0) * pi)
}

test "a sphere has its textbook inertia" {
  sphere = measure([Part { shape: :sphere(3.0), density: 1.0 }])
  expect is_close(sphere.volume, 36.0 * pi)
  expect is_close_matrix(sphere.inertia, diagonal(129.6, 129.6, 129.6) * pi)
}

test "mixed densities pull the center toward the heavier part" {
  pair = measure([
    Part { shape: :box(1.0, 1.0, 1.0), density: 3.0 },
    Part { shape: :box(1.0, 1.0, 1.0), density: 9.0, at: vec3(4.0, 4.0, 0.0) },
  ])

  expect pair.volume == 2.0 and pair.mass == 12.0 and pair.center == vec3(3.0, 3.0, 0.0)
  expected = Mat3 { x: vec3(38.0, -36.0, 0.0), y: vec3(-36.0, 38.0, 0.0), z: vec3(0.0, 0.0, 74.0) }
  expect is_close_matrix(pair.inertia, expected)
}

test "a turn is counterclockwise, and needn't have a length of 1" {
  eighth = turn_about(vec3(0.0, 0.0, 1.0), pi / 4.0).parts
  turn = Quat { parts: [0.0, 0.0, 5.0 * eighth[2], 5.0 * eighth[3]] }
  bar = measure([Part { shape: :box(3.0, 1.0, 1.0), density: 4.0, turn }])
  expected = Mat3 { x: vec3(6.0, -4.0, 0.0), y: vec3(-4.0, 6.0, 0.0), z: vec3(0.0, 0.0, 10.0) }
  expect is_close_matrix(bar.inertia, expected)
}

test "a turn is normalized even if its squared length underflows or overflows" {
  length = each(5e-324, 1e-200, 1e-160, 1e160, F64.max_value())
  turn = Quat { parts: [0.0, 0.0, length, each(length, -length)] }
  bar = measure([Part { shape: :box(3.0, 1.0, 1.0), density: 4.0, turn }])
  expect is_close_matrix(bar.inertia, diagonal(10.0, 2.0, 10.0))
}

test "cutting a box in two changes nothing" (seed: u32) {
  var rng = random.new(seed)
  (left, right, density) = (random_size(edit rng), random_size(edit rng), random_size(edit rng))
  (turn, shift) = (random_turn(edit rng), random_point(edit rng))
  whole = [Part { shape: :box(left + right, 2.0, 3.0), density }]
  halves = [
    Part { shape: :box(left, 2.0, 3.0), density, at: vec3(-right / 2.0, 0.0, 0.0) },
    Part { shape: :box(right, 2.0, 3.0), density, at: vec3(left / 2.0, 0.0, 0.0) },
  ]

  expect is_same_body(measure(moved(halves, turn, shift)), measure(moved(whole, turn, shift)))
}

test "a box is the same as a shuffled pile of its cells, as boxes and as meshes" (seed: u32) {
  var rng = random.new(seed), cells = List<Part>()
  size = vec3(random_size(edit rng), random_size(edit rng), random_size(edit rng))
  mesh = Mesh.new(box_vertices(size), box_triangles)
  for index in 0..60 {
    place = vec3(F64(index % 3) - 1.0, F64(index / 3 % 4) - 1.5, F64(index / 12) - 2.0)
    shape: Shape = if rng.below(2) == 0 { :box(size.x, size.y, size.z) } else { :mesh(mesh) }
    cells.push(Part { shape, density: 2.0, at: place * size })
  }

  rng.shuffle(edit cells)
  whole = [Part { shape: :box(3.0 * size.x, 4.0 * size.y, 5.0 * size.z), density: 2.0 }]
  (turn, shift) = (random_turn(edit rng), random_point(edit rng))
  expect is_same_body(measure(moved(cells, turn, shift)), measure(moved(whole, turn, shift)), 1e-13)
}

test "a hundred thousand cells are as accurate as one block" {
  cells = List.filled_by(100_000, i => Part {
    shape: :box(0.1, 0.1, 0.1),
    density: 2.0,
    at: vec3(F64(i % 50), F64(i / 50 % 50), F64(i / 2_500)) * 0.1,
  })

  block = Part { shape: :box(5.0, 5.0, 4.0), density: 2.0, at: vec3(2.45, 2.45, 1.95) }
  body = measure(cells, symmetry_tolerance: 0.0)
  expect is_same_body(body, measure([block]), 1e-14) and body.spin_axes is :only_one(_)
}

test "moving an assembly moves its center and turns its inertia" (seed: u32) {
  var rng = random.new(seed)
  (parts, turn, shift) = (random_assembly(edit rng), random_turn(edit rng), random_point(edit rng))
  (before, after) = (measure(parts), measure(moved(parts, turn, shift)))
  rotation = Mat3.from_quat(turn)
  expect after.volume == before.volume and after.mass == before.mass
  expect (after.center - turn.rotate(before.center) - shift).length() < 1e-12
  expect is_close_matrix(after.inertia, rotation.times(before.inertia).times(rotation.transpose()))
  expect after.inertia == after.inertia.transpose()
}

test "an assembly loses no digits far from the origin" {
  parts = [
    Part { shape: :box(0.1, 0.2, 0.3), density: 3.0 },
    Part { shape: :sphere(0.1), density: 7.0, at: vec3(1.0, 2.0, 0.5) },
  ]

  expect measure(moved(parts, Quat.identity(), vec3(1e15, -1e15, 1e15))).inertia
    == measure(parts).inertia
}

test "a thin wire keeps its small inertia" {
  wire = measure([Part { shape: :cylinder(1e-9, 1.0), density: 1.0 }])
  expect is_close(wire.inertia.z.z, wire.mass * 1e-18 / 2.0)
}

const ball = Part { shape: :sphere(1.0), density: 1.0 }

test "a massless part adds only its volume" {
  both = measure([Part { ..ball, density: 0.0, at: vec3(9.0, 0.0, 0.0) }, ball])
  alone = measure([ball])
  expect both.volume == 2.0 * alone.volume and both.center == alone.center
  expect both.mass == alone.mass and both.inertia == alone.inertia
}

test "a massless part adds only its volume, even if its distance can't be squared" {
  both = measure([ball, Part { ..ball, density: 0.0, at: vec3(1e160, 0.0, 0.0) }])
  expect both.volume == 2.0 * measure([ball]).volume and both.inertia == measure([ball]).inertia
}

test "no massless part changes how a body moves, at any length or distance" (seed: u32) {
  var rng = random.new(seed)
  parts = random_assembly(edit rng)
  (length, distance) =
    (random_size(edit rng).ldexp(rng.below(1000)), F64(1.0).ldexp(rng.below(1021)))
  ghost = Part {
    shape: :box(length, 1.0, 1.0 / length),
    density: each(0.0, -0.0),
    at: random_point(edit rng) * distance,
    turn: random_turn(edit rng),
  }

  var all = copy parts
  all.insert(rng.below(parts.size + 1), ghost)
  (alone, both) = (measure(parts), measure(all))
  expect is_close(both.volume, alone.volume + 1.0)
  expect Properties { ..both, volume: alone.volume } == alone
}

test "a bad size is refused, and its part is named" {
  bad = each(0.0, -1.0, F64.nan(), F64.infinity())
  shape = each(
    Shape.box(bad, 1.0, 1.0),
    :box(1.0, bad, 1.0),
    :box(1.0, 1.0, bad),
    :cylinder(bad, 1.0),
    :cylinder(1.0, bad),
    :sphere(bad),
  )
  expect measure([ball, Part { ..ball, shape }]) fails :bad_size(1)
}

test "a bad density is refused" {
  density = each(-1.0, F64.nan(), F64.infinity())
  expect measure([Part { ..ball, density }, ball]) fails :bad_density(0)
}

test "a bad placement is refused" {
  bad = each(F64.nan(), F64.infinity())
  expect measure([Part { ..ball, at: vec3(0.0, bad, 0.0) }]) fails :bad_placement(0)
  expect measure([
    Part { ..ball, turn: Quat { parts: [0.0, bad, 0.0, 1.0] } },
  ]) fails :bad_placement(0)
  expect measure([Part { ..ball, turn: Quat { parts: [0.0; 4] } }]) fails :bad_placement(0)
}

test "an assembly without mass has no center, and is refused" {
  expect measure([]) fails :no_mass
  expect measure([Part { ..ball, density: 0.0 }]) fails :no_mass
}

test "totals that would overflow or underflow are refused" {
  expect measure([
    Part { ..ball, shape: :sphere(each(1e-200, 1e-70, 1e70, 1e200)) },
  ]) fails :out_of_range
  expect measure([ball, Part { ..ball, at: vec3(1e200, 0.0, 0.0) }]) fails :out_of_range
}
