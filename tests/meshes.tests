import mass { Edge, Mat3, Mesh, MeshProblem, Part, Properties, Triangle, Vec3, measure }
import math { pi }
import random
import vectors { vec3 }
import ./helpers {
  diagonal, is_along, is_close, is_close_matrix, is_same_body, random_point, random_size,
  random_turn,
}
import ./shapes { after, box_triangles, box_vertices, flipped, tetrahedron_triangles, torus }

fn solid(vertices: [Vec3], triangles: [Triangle]) -> Properties {
  measure([Part { shape: :mesh(Mesh.new(vertices, triangles)), density: 1.0 }])
}

fn cube(side: F64, center: Vec3 = Vec3.zero()) -> List<Vec3> {
  box_vertices(vec3(side, side, side), center)
}

test "a tetrahedron has its textbook inertia" {
  corners = [vec3(0.0, 0.0, 0.0), vec3(1.0, 0.0, 0.0), vec3(0.0, 1.0, 0.0), vec3(0.0, 0.0, 1.0)]
  body = solid(corners, tetrahedron_triangles)
  expect body.volume == 1.0 / 6.0 and body.center == vec3(0.25, 0.25, 0.25)
  expected = Mat3 { x: vec3(6.0, 1.0, 1.0), y: vec3(1.0, 6.0, 1.0), z: vec3(1.0, 1.0, 6.0) } / 480.0
  expect is_close_matrix(body.inertia, expected)
  expect body.spin_axes is :only_one(axis) and is_along(axis, vec3(1.0, 1.0, 1.0))
}

test "a mesh of a box is that box, whether its vertices or its part are moved" (seed: u32) {
  var rng = random.new(seed)
  size = vec3(random_size(edit rng), random_size(edit rng), random_size(edit rng))
  (center, at, turn) = (random_point(edit rng), random_point(edit rng), random_turn(edit rng))
  vertices = box_vertices(size, center)
  box = Part {
    shape: :box(size.x, size.y, size.z),
    density: 1.0,
    at: at + turn.rotate(center),
    turn,
  }

  placed = Part { shape: :mesh(Mesh.new(vertices, box_triangles)), density: 1.0, at, turn }
  expect is_same_body(measure([placed]), measure([box]))
  expect is_same_body(
    solid(vertices.map(vertex => at + turn.rotate(vertex)), box_triangles),
    measure([box]),
  )
}

test "a fine torus comes close to the smooth one" {
  (vertices, triangles) = torus(3.0, 1.0, 200)
  ring = solid(vertices, triangles)
  expect is_close(ring.volume, 6.0 * pi * pi, 1e-3) and ring.center.length() < 1e-14
  expect is_close_matrix(ring.inertia / ring.mass, diagonal(5.125, 5.125, 9.75), 1e-3)
  expect ring.spin_axes is :only_one(axis) and is_along(axis, vec3(0.0, 0.0, 1.0))
}

test "a hollow can be an inward shell or a mesh that's marked as a cavity" {
  at = vec3(0.5, 0.25, 0.0)
  block = Part { shape: :box(4.0, 4.0, 4.0), density: 1.0 }
  expected =
    measure([block, Part { shape: :box(1.0, 1.0, 1.0), density: 1.0, at, is_cavity: true }])
  hollow = Part {
    shape: :mesh(Mesh.new(cube(1.0, at), box_triangles)),
    density: 1.0,
    is_cavity: true,
  }

  expect is_same_body(measure([block, hollow]), expected)
  expect is_same_body(
    solid(cube(4.0) + cube(1.0, at), box_triangles + after(8, flipped(box_triangles))),
    expected,
  )
}

test "a mesh far from its origin loses no digits, even beside another part" {
  results = [Vec3.zero(), vec3(1e15, -1e15, 1e15)].map(at => {
    corners = [at, at + vec3(1.0, 0.0, 0.0), at + vec3(0.0, 1.25, 0.0), at + vec3(0.0, 0.0, 3.0)]
    wedge = Part { shape: :mesh(Mesh.new(corners, tetrahedron_triangles)), density: 1.0 }
    measure([wedge, Part { shape: :sphere(0.5), density: 1.0, at }])
  })

  expect results[0].volume == results[1].volume and results[0].inertia == results[1].inertia
}

test "a far mesh that's placed back at the origin keeps its center's digits" {
  far = vec3(1e15, -1e15, 1e15)
  corners = [far, far + vec3(1.0, 0.0, 0.0), far + vec3(0.0, 1.25, 0.0), far + vec3(0.0, 0.0, 3.0)]
  wedge = Part { shape: :mesh(Mesh.new(corners, tetrahedron_triangles)), density: 1.0, at: -far }
  expect measure([wedge]).center == vec3(0.25, 0.3125, 0.75)
}

test "a slanted spike keeps its volume, whichever corner each triangle starts at" {
  tip = vec3(1e9 / 3.0, 1e9 / 7.0, 6e8)
  corners = [vec3(0.0, 0.0, 0.0), vec3(1.0, 0.0, 0.0), vec3(0.0, 1.0, 0.0), tip]
  triangles = tetrahedron_triangles[..2] + [each([u32(1), 2, 3], [2, 3, 1], [3, 1, 2]), [2, 0, 3]]
  expect is_close(solid(corners, triangles).volume, 1e8, 1e-14)
}

test "a mesh that starts at the tip of a long spike loses no digits" {
  spike = [
    vec3(1e4 / 3.0, 0.0, 0.0),
    vec3(0.5, 1e-6, 0.0),
    vec3(0.5, 0.0, 0.0),
    vec3(0.5, 0.0, 1e-6),
  ]

  apart = measure([
    Part { shape: :mesh(Mesh.new(spike, tetrahedron_triangles)), density: 1.0 },
    Part { shape: :box(1.0, 1.0, 1.0), density: 1.0 },
  ])

  together = solid(spike + cube(1.0), tetrahedron_triangles + after(4, box_triangles))
  expect is_same_body(together, apart, 1e-14)
}

test "a mesh with a short spike is the same whether or not it starts at the tip" (seed: u32) {
  var rng = random.new(seed)
  turn = random_turn(edit rng)
  spike = [vec3(50.0, 0.0, 0.0), vec3(0.5, 1e-4, 0.0), vec3(0.5, 0.0, 0.0), vec3(0.5, 0.0, 1e-4)]
  vertices = (spike + cube(1.0)).map(vertex => turn.rotate(vertex))
  (spike_triangles, cube_triangles) = (tetrahedron_triangles, after(4, box_triangles))
  expect is_same_body(
    solid(vertices, spike_triangles + cube_triangles),
    solid(vertices, cube_triangles + spike_triangles),
    1e-14,
  )
}

test "a flat fin so long that its rounding would swamp the inertia is refused" {
  fin: List<Triangle> = [[8, 0, 1], [8, 1, 0]]
  vertices = cube(1.0) + [vec3(1e6 / 3.0, 1e6 / 7.0, 1e6)]
  expect Mesh.new(vertices, fin + box_triangles) fails :too_thin
}

test "a needle keeps its volume, however it's turned" (seed: u32) {
  var rng = random.new(seed)
  turn = random_turn(edit rng)
  needle =
    solid(box_vertices(vec3(1.0, 1e-7, 1e-7)).map(vertex => turn.rotate(vertex)), box_triangles)
  expect is_close(needle.volume, 1e-14, 1e-7) and needle.spin_axes is :only_one(_)
}

test "a cube is still symmetric after its vertices were rounded to 32 bits" (seed: u32) {
  var rng = random.new(seed)
  turn = random_turn(edit rng)
  vertices = cube(1.0).map(vertex => turn.rotate(vertex).to_f32().to_f64())
  expect solid(vertices, box_triangles).spin_axes == :undetermined
}

test "an open mesh is refused, and its edges are listed" {
  rim = [Edge { from: 0, to: 3 }, Edge { from: 2, to: 0 }, Edge { from: 3, to: 2 }]
  expect Mesh.new(cube(1.0), box_triangles[1..]) fails :unmatched_edges(found) and found == rim
  expect "{MeshProblem.unmatched_edges(rim)}"
    == "the mesh has unmatched edges: 0 to 3, 2 to 0, 3 to 2"
}

test "a bad vertex or triangle is named" {
  var vertices = cube(1.0)
  expect Mesh.new(vertices, box_triangles + [[0, 1, 8]]) fails :bad_triangle(12)
  vertices[5].y = each(F64.nan(), F64.infinity())
  expect Mesh.new(vertices, box_triangles) fails :bad_vertex(5)
}

test "an empty or flat mesh is refused, however it's turned" (seed: u32) {
  var rng = random.new(seed)
  turn = random_turn(edit rng)
  expect Mesh.new([], []) fails :too_thin
  expect Mesh.new(
    box_vertices(vec3(1.0, 2.0, 0.0)).map(vertex => turn.rotate(vertex)),
    box_triangles,
  ) fails :too_thin
}

test "an inside-out mesh is refused" {
  expect Mesh.new(cube(1.0), flipped(box_triangles)) fails :inside_out
  vertices = cube(2.0) + cube(1.0, vec3(9.0, 0.0, 0.0))
  expect Mesh.new(vertices, box_triangles + after(8, flipped(box_triangles))) fails :inside_out
}

test "a tangle of triangles at any scale is refused, or can be measured" (seed: u32) {
  var rng = random.new(seed)
  for _ in 0..50 {
    var vertices = List<Vec3>()
    (scale, stretch) = (rng.below(600) - 300, rng.below(80))
    for _ in 0..8 {
      vertices.push(random_point(edit rng).map(x => x.ldexp(scale)))
    }

    vertices[rng.below(8)] *= F64(1.0).ldexp(stretch)

    mesh = Mesh.new(vertices, box_triangles) catch _ { continue }
    body = measure([Part { shape: :mesh(mesh), density: 1.0, turn: random_turn(edit rng) }])
    expect body.volume > 0.0 and body.principal_moments[0] >= 0.0
    expect body.center.is_finite() and body.equivalent_box.size.is_finite()
  }
}

test "a mesh whose sums would overflow or underflow is refused" {
  expect Mesh.new(cube(each(1e-70, 1e70, 1e200, 1.7e308)), box_triangles) fails :out_of_range
}
