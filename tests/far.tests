// Tries assemblies of meshes whose vertices are far from their origin. Every input here is exact,
// so any lost digit was lost by the package.

import mass { IntegerVertex, Mesh, Part, Quat, Vec3, measure }
import random { Rng }
import vectors { vec3 }
import ./exact_model { Model, random_placement, random_sizes }
import ./helpers {
  diagonal, group, has_moments, is_close_matrix, is_same_body, random_point, random_turn, regrouped,
  turn_about,
}
import ./shapes { after, box_triangles, box_vertices }

fn integer_box(low: IntegerVertex, size: [Int; 3]) -> List<IntegerVertex> {
  List.filled_by(8, i => [
    low[0] + i % 2 * size[0],
    low[1] + i / 2 % 2 * size[1],
    low[2] + i / 4 * size[2],
  ])
}

test "integer meshes stay side by side where floats can't tell them apart" {
  parts = [1 << 60, (1 << 60) + 10].map(x => {
    cube = Mesh.from_integers(integer_box([x, 0, 0], [10, 10, 10]), box_triangles)
    Part { shape: :mesh(cube), density: 0.003 }
  })

  expect is_close_matrix(measure(parts).inertia, diagonal(100.0, 250.0, 250.0))
}

test "a far mesh that's placed back at the origin is the right distance from its neighbor" {
  (far, unit) = (vec3(1e15, 0.0, 0.0), Part { shape: :box(1.0, 1.0, 1.0), density: 1.0 })
  mesh = Mesh.new(box_vertices(vec3(1.0, 1.0, 1.0), far), box_triangles)
  neighbor = Part { ..unit, at: vec3(1.3, 0.0, 0.0) }
  expect is_same_body(
    measure([Part { shape: :mesh(mesh), density: 1.0, at: -far }, neighbor]),
    measure([unit, neighbor]),
  )
}

test "two far halves of a cube are still a cube when they're turned together" {
  distance = each(1e7, 1e11, 1e15)
  halves = [0.0, 1.0].map(x => {
    vertices = box_vertices(vec3(1.0, 2.0, 2.0), vec3(distance + x, distance, distance))
    turn = turn_about(vec3(1.0, 2.0, 3.0), 1.0)
    Part { shape: :mesh(Mesh.new(vertices, box_triangles)), density: 3.0, turn }
  })

  cube = measure(halves)
  expect cube.spin_axes == :undetermined
  expect is_close_matrix(cube.inertia, diagonal(16.0, 16.0, 16.0))
}

// Each coordinate is less than 2^bits from 0.
fn random_vertex(edit rng: Rng, bits: Int) -> IntegerVertex {
  var vertex = [0, 0, 0]
  for edit coordinate in vertex { coordinate = rng.below(1 << bits) - rng.below(1 << bits) }
  vertex
}

fn to_float(vertex: IntegerVertex) -> Vec3 { vec3(F64(vertex[0]), F64(vertex[1]), F64(vertex[2])) }

// Adds a lopsided block within about 100 of `near`. It's a float mesh half the time, if floats can
// hold its vertices.
fn add_block(edit model: Model, edit rng: Rng, near: IntegerVertex, like: Part) {
  shift = random_vertex(edit rng, 6)
  low = [near[0] + shift[0], near[1] + shift[1], near[2] + shift[2]]
  var vertices = integer_box(low, [10 + rng.below(30), 10 + rng.below(30), 10 + rng.below(30)])
  vertices[7][rng.below(3)] += 3
  if near.all(coordinate => coordinate.abs() < 1 << 52) and rng.below(2) == 0 {
    model.add_mesh(vertices.map(to_float), box_triangles, like)
  } else {
    model.add_integer_mesh(vertices, box_triangles, like)
  }
}

test "meshes that are placed together have the right totals at any distance" (seed: u32) {
  var rng = random.new(seed), model = Model.new()
  (near, bits) = (random_vertex(edit rng, rng.below(63)), rng.below(200))
  var placement = random_placement(edit rng)
  placement.at *= F64(1.0).ldexp(bits)
  if rng.below(4) == 0 { placement.turn = Quat.identity() }
  for _ in 0..3 { add_block(edit model, edit rng, near, placement) }
  model.expect_match(measure(model.parts))
}

test "meshes from any distance have the right totals when they're brought together" (seed: u32) {
  var rng = random.new(seed), model = Model.new()
  model.add_box(random_sizes(edit rng) * 10.0, random_placement(edit rng))
  for _ in 0..2 {
    near = random_vertex(edit rng, rng.below(63))
    var placement = random_placement(edit rng)
    placement.at -= placement.turn.rotate(to_float(near))

    // The turn's length makes no difference, however large or small it is.
    length = (1.0 + rng.float()).ldexp(each(0, -900, 900))
    for edit part in placement.turn.parts { part *= length }
    add_block(edit model, edit rng, near, placement)
  }

  model.expect_match(measure(model.parts))
}

test "a pile of unit cubes keeps its symmetry at any distance, with no tolerance" (seed: u32) {
  var rng = random.new(seed)
  [x, y, z] = random_vertex(edit rng, each(rng.below(62), 62))
  turn = random_turn(edit rng)
  cells = List.filled_by(8, i => {
    vertices = integer_box([x + i % 2, y + i / 2 % 2, z + i / 4], [1, 1, 1])
    Part { shape: :mesh(Mesh.from_integers(vertices, box_triangles)), density: 1.0, turn }
  })

  expect measure(cells, symmetry_tolerance: 0.0).spin_axes == :undetermined
  expect measure(cells[..4], symmetry_tolerance: 0.0).spin_axes is :only_one(_)
  expect measure(cells[..3], symmetry_tolerance: 0.0).spin_axes is :determined(_)
}

test "a small shell isn't lost when an integer mesh is wider than floats can count" {
  cubes =
    integer_box([0, 0, 0], [10, 10, 10]) + integer_box([1 << 60, 1 << 60, 1 << 60], [10, 10, 10])
  expect Mesh.from_integers(cubes, box_triangles + after(8, box_triangles)) fails :too_thin
}

// Shells that are far apart lose digits, about as many as the distance has more than their sizes.
// That's the only loss allowed, and it's the only reason for a refusal.
test "an integer mesh of two shells is right or refused, however wide it is" (seed: u32) {
  var rng = random.new(seed), model = Model.new()
  bits = each(1 + rng.below(61), 54 + rng.below(8))
  sides = List.filled_by(2, _ => 1 + rng.below(1 << rng.below(bits)))
  var vertices = List<IntegerVertex>()
  for side in sides {
    vertices.append(integer_box(random_vertex(edit rng, bits), [side; 3]))
  }

  loss = F64(1 << bits) / F64(min(sides[0], sides[1]))
  model.add_integer_mesh(vertices, box_triangles + after(8, box_triangles)) catch problem {
    expect problem is :too_thin and loss > 1e10
    return
  }

  model.expect_match(measure(model.parts), min(1e-12 + 1e-14 * loss, 1e-3))
}

// A cube with a side of 1, tilted so that its terms are rounded.
fn tilted_cube(center: Vec3) -> List<Vec3> {
  tilt = turn_about(vec3(1.0, 2.0, 3.0), 1.0)
  box_vertices(vec3(1.0, 1.0, 1.0)).map(vertex => tilt.rotate(vertex) + center)
}

test "a collapsed triangle that comes first doesn't change a far mesh" {
  distance = each(1e10, 1e11, 1e13)
  vertices = tilted_cube(vec3(distance, distance / 3.0, distance / 7.0)) + [Vec3.zero()]
  padded = Mesh.new(vertices, [[u32(8), 8, 8]] + box_triangles)
  expect is_same_body(
    measure([Part { shape: :mesh(padded), density: 1.0 }]),
    measure([Part { shape: :mesh(Mesh.new(vertices, box_triangles)), density: 1.0 }]),
  )
}

test "collapsed triangles never change a mesh, wherever they are and come in the list" (seed: u32) {
  var rng = random.new(seed), model = Model.new()
  var vertices = tilted_cube(random_point(edit rng)), triangles = box_triangles
  model.add_mesh(vertices, triangles)

  vertices.push(random_point(edit rng) * F64(1.0).ldexp(each(rng.below(60), rng.below(1021))))
  triangles.extend([[8, 8, 8], [8, 8, 0], [1, 8, 8], [8, 2, 8], [8, 3, 3]])
  rng.shuffle(edit triangles)
  model.expect_match(measure([Part { shape: :mesh(Mesh.new(vertices, triangles)), density: 1.0 }]))
}

test "a mesh that starts at a far speck is as accurate as one that doesn't" (seed: u32) {
  var rng = random.new(seed), model = Model.new()
  distance = F64(1.0).ldexp(each(rng.below(38), 37))
  speck = box_vertices(vec3(1.0, 1.0, 1.0) / distance.powi(2))
  vertices = speck + tilted_cube(random_point(edit rng) * distance)
  (first, second) = (box_triangles, after(8, box_triangles))
  model.add_mesh(vertices, each(first + second, second + first))
  model.expect_match(measure(model.parts))
}

test "far integer meshes stay side by side in subassemblies of their own" {
  cubes = [1 << 60, (1 << 60) + 2].map(x => {
    cube = Mesh.from_integers(integer_box([x, 0, 0], [2, 2, 2]), box_triangles)
    Part { shape: :mesh(cube), density: 1.0 }
  })

  body = measure(each(cubes, cubes.map(cube => group([cube]))))
  expect body.mass == 16.0 and has_moments(body, 32.0 / 3.0, 80.0 / 3.0, 80.0 / 3.0)
  expect body.spin_axes == :only_one(vec3(1.0, 0.0, 0.0))
}

test "grouping loses no digits of far meshes that are placed at any distance" (seed: u32) {
  var rng = random.new(seed), model = Model.new()
  near = random_vertex(edit rng, rng.below(63))
  var placement = random_placement(edit rng)
  placement.at *= F64(1.0).ldexp(rng.below(200))
  for _ in 0..3 { add_block(edit model, edit rng, near, placement) }
  model.expect_match(measure(regrouped(model.parts, edit rng)))
}

test "far meshes lose no digits when it's their subassemblies that are placed" (seed: u32) {
  var rng = random.new(seed), model = Model.new()
  near = random_vertex(edit rng, rng.below(63))
  var placement = random_placement(edit rng)
  placement.at *= F64(1.0).ldexp(rng.below(200))
  for _ in 0..3 { add_block(edit model, edit rng, near, placement) }
  placed = model.parts.map(part => {
    group([Part { shape: part.shape, density: part.density }], part.turn, part.at)
  })

  model.expect_match(measure(regrouped(placed, edit rng)))
}

test "far unit cubes keep their symmetry in subassemblies, with no tolerance" (seed: u32) {
  var rng = random.new(seed)
  [x, y, z] = random_vertex(edit rng, each(rng.below(62), 62))
  var cells = List.filled_by(8, i => {
    vertices = integer_box([x + i % 2, y + i / 2 % 2, z + i / 4], [1, 1, 1])
    Part { shape: :mesh(Mesh.from_integers(vertices, box_triangles)), density: 1.0 }
  })

  // Each level takes the cubes back toward the origin, so their rounding has to be remembered.
  for _ in 0..3 {
    turn = random_turn(edit rng)
    at = -turn.rotate(measure(cells).center)
    cells = cells.map(cell => group([cell], turn, at))
    expect measure(regrouped(cells, edit rng), 0.0).spin_axes == :undetermined
    expect measure(regrouped(cells[..4], edit rng), 0.0).spin_axes is :only_one(_)
    expect measure(regrouped(cells[..3], edit rng), 0.0).spin_axes is :determined(_)
  }
}

test "halves of a cube are right or refused, however far they are from their uses' origins" (
  seed: u32,
) {
  var rng = random.new(seed)
  distance = (1.0 + rng.float()).ldexp(each(rng.below(1000), 60 + rng.below(50)))
  turn = each(Quat.identity(), random_turn(edit rng))
  halves = [0.0, 1.0].map(x => {
    group([Part { shape: :box(1.0, 2.0, 2.0), density: 3.0, at: vec3(x, distance, 0.0) }], turn)
  })

  cube = measure(halves, symmetry_tolerance: 0.0) catch problem {
    expect problem is :out_of_range and distance > 1e23 and turn != Quat.identity()
    return
  }

  tolerance = if turn == Quat.identity() { 1e-14 } else { min(1e-14 + 1e-31 * distance, 1e-7) }
  expect is_close_matrix(cube.inertia, diagonal(16.0, 16.0, 16.0), tolerance)
  expect cube.spin_axes == :undetermined
}
