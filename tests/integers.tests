import big { Integer }
import mass { IntegerVertex, Mesh, Part, Properties, Triangle, Vec3, measure, six_times_volume }
import random { Rng }
import vectors { vec3 }
import ./helpers { is_same_body, random_point, random_turn }
import ./shapes { after, box_triangles, flipped, tetrahedron_triangles }

fn cube(low: Int, high: Int) -> List<IntegerVertex> {
  ends = [low, high]
  List.filled_by(8, i => [ends[i % 2], ends[i / 2 % 2], ends[i / 4]])
}

fn wedge(at: Int) -> List<IntegerVertex> {
  [[at, at, at], [at + 7, at, at], [at + 1, at + 5, at], [at + 2, at + 3, at + 11]]
}

fn shifted(vertices: [IntegerVertex], shift: IntegerVertex) -> List<IntegerVertex> {
  vertices.map(([x, y, z]) => [x + shift[0], y + shift[1], z + shift[2]])
}

fn to_floats(vertices: [IntegerVertex]) -> List<Vec3> {
  vertices.map(([x, y, z]) => vec3(F64(x), F64(y), F64(z)))
}

fn random_vertex(edit rng: Rng, limit: Int) -> IntegerVertex {
  require 0 < limit <= 1 << 61

  [rng.below(2 * limit) - limit, rng.below(2 * limit) - limit, rng.below(2 * limit) - limit]
}

// A cube whose corners have each been moved by up to an eighth of its side.
fn random_block(edit rng: Rng, side: Int) -> List<IntegerVertex> {
  var vertices = List<IntegerVertex>()
  for corner in cube(0, side) {
    vertices.append(shifted([corner], random_vertex(edit rng, side / 8)))
  }

  vertices
}

fn solid(mesh: Mesh) -> Properties { measure([Part { shape: :mesh(mesh), density: 1.0 }]) }

test "six times the volume is exact, and has a sign" {
  expect six_times_volume(wedge(0), tetrahedron_triangles).to_int() == 385
  expect six_times_volume(wedge(0), flipped(tetrahedron_triangles)).to_int() == -385
  expect six_times_volume([], []).is_zero()
}

test "a sliver that floats can't see still has its exact volume" {
  n = 1 << 60
  sliver: List<IntegerVertex> = [[0, 0, 0], [n + 1, n, 0], [n + 2, n + 1, 0], [n, n, 1]]
  expect six_times_volume(sliver, tetrahedron_triangles).to_int() == 1
  expect Mesh.from_integers(sliver, tetrahedron_triangles) fails :too_thin
  expect Mesh.from_integers(sliver, flipped(tetrahedron_triangles)) fails :inside_out
}

test "the largest cube doesn't overflow" {
  vertices = cube(Int.min_value(), Int.max_value())
  side = Integer.from_int(2).pow(64).sub_int(1)
  expect six_times_volume(vertices, box_triangles) == side.pow(3).mul_int(6)
  expect solid(Mesh.from_integers(vertices, box_triangles)).volume == F64(1.0).ldexp(192)
}

test "a total can outgrow 128 bits though no triangle does" {
  side = each((1 << 40) - 1, 1 << 40, (1 << 40) + 1)
  var triangles = List<Triangle>()
  for _ in 0..100 { triangles.extend(box_triangles) }
  expected = Integer.from_int(side).pow(3).mul_int(600)
  expect six_times_volume(cube(0, side), triangles) == expected
  expect six_times_volume(cube(0, side), flipped(triangles)) == expected.neg()
}

// The rule of Sarrus, about the origin and all in big integers.
fn plain_six_times_volume(vertices: [IntegerVertex], triangles: [Triangle]) -> Integer {
  var total = Integer.from_int(0)
  for [a, b, c] in triangles {
    for i in 0..3 {
      (j, k, first) = ((i + 1) % 3, (i + 2) % 3, Integer.from_int(vertices[a][i]))
      total = total.add(first.mul_int(vertices[b][j]).mul_int(vertices[c][k]))
      total = total.sub(first.mul_int(vertices[b][k]).mul_int(vertices[c][j]))
    }
  }

  total
}

test "it agrees with the plain sum for any vertices" (vertices: [IntegerVertex; 8]) {
  expect six_times_volume(vertices, box_triangles)
    == plain_six_times_volume(vertices, box_triangles)
}

test "shifting a mesh changes neither its volume nor its inertia" {
  at = each(-12_345, 1 << 53, Int.min_value(), Int.max_value() - 11)
  expect six_times_volume(wedge(at), tetrahedron_triangles).to_int() == 385

  home = solid(Mesh.from_integers(wedge(0), tetrahedron_triangles))
  away = solid(Mesh.from_integers(wedge(at), tetrahedron_triangles))
  expect away.volume == 385.0 / 6.0 and away.inertia == home.inertia
  expect away.center == vec3(F64(at), F64(at), F64(at)) + vec3(2.5, 2.0, 2.75)
}

test "an integer mesh is the same body as its float twin" {
  twin = solid(Mesh.new(to_floats(wedge(-4)), tetrahedron_triangles))
  expect is_same_body(solid(Mesh.from_integers(wedge(-4), tetrahedron_triangles)), twin)
}

test "a tetrahedron's center is the mean of its corners" {
  body = solid(Mesh.from_integers(shifted(wedge(0), [100, -2_000, 30_000]), tetrahedron_triangles))
  expect body.center == vec3(102.5, -1_998.0, 30_002.75)
}

test "any integer block is its float twin, wherever it sits and however it's placed" (seed: u32) {
  var rng = random.new(seed)
  vertices = shifted(random_block(edit rng, 100), random_vertex(edit rng, 1_000))
  var triangles = box_triangles
  rng.shuffle(edit triangles)

  part = Part {
    shape: :mesh(Mesh.from_integers(vertices, triangles)),
    density: 1.0,
    at: random_point(edit rng),
    turn: random_turn(edit rng),
  }

  twin = Part { ..part, shape: :mesh(Mesh.new(to_floats(vertices), triangles)) }
  expect is_same_body(measure([part]), measure([twin]))
}

// Such a mesh is summed a second time, about a point that isn't its first vertex.
test "an integer mesh that starts at the tip of a long spike has the right center" {
  spike: List<IntegerVertex> = [[5_000, 0, 0], [1_000, 1, 0], [1_000, 0, 0], [1_000, 0, 1]]
  vertices = shifted(spike + cube(0, 1_000), [7, -80, 900])
  triangles = tetrahedron_triangles + after(4, box_triangles)

  (spike_volume, cube_volume) = (4_000.0 / 6.0, 1e9)
  moment = vec3(2_000.0, 0.25, 0.25) * spike_volume + vec3(500.0, 500.0, 500.0) * cube_volume
  center = moment / (spike_volume + cube_volume) + vec3(7.0, -80.0, 900.0)
  body = solid(Mesh.from_integers(vertices, triangles))
  expect (body.center - center).length() < 1e-11
  expect is_same_body(body, solid(Mesh.new(to_floats(vertices), triangles)))
}

test "a slab that floats can only roughly measure still has its exact volume" {
  (n, k) = (1_000_000_000_001, 1_000_000_007)
  slab: List<IntegerVertex> = [[0, 0, 0], [n, n - k, 0], [n + k, n, 0], [n, n, 6]]
  expect solid(Mesh.from_integers(slab, tetrahedron_triangles)).volume == F64(k * k)
  expect solid(Mesh.new(to_floats(slab), tetrahedron_triangles)).volume != F64(k * k)
}

test "a block of any size has its exact volume, and no shift changes its inertia" (seed: u32) {
  var rng = random.new(seed)
  vertices = random_block(edit rng, 8 << rng.below(58))
  exact = plain_six_times_volume(vertices, box_triangles).divide_to_float(Integer.from_int(6))
  home = solid(Mesh.from_integers(vertices, box_triangles))
  away =
    solid(Mesh.from_integers(shifted(vertices, random_vertex(edit rng, 1 << 61)), box_triangles))
  expect home.volume == exact and away.volume == exact and away.inertia == home.inertia
}

test "a bad integer mesh is refused as a float one is" {
  expect six_times_volume(cube(0, 1), box_triangles[1..]) fails :unmatched_edges(found)
    and found.size == 3
  expect Mesh.from_integers(cube(0, 1), box_triangles[1..]) fails :unmatched_edges(_)
  expect Mesh.from_integers(wedge(0), box_triangles) fails :bad_triangle(2)
  expect Mesh.from_integers(cube(0, 1), flipped(box_triangles)) fails :inside_out
  expect Mesh.from_integers(cube(3, 3), box_triangles) fails :too_thin
  expect Mesh.from_integers([], []) fails :too_thin
}
