import big { Integer }
import mass { IntegerVertex, Mesh, Part, Properties, Triangle, measure, six_times_volume }
import vectors { vec3 }
import ./helpers { is_same_body }
import ./shapes { box_triangles, flipped, tetrahedron_triangles }

fn cube(low: Int, high: Int) -> List<IntegerVertex> {
  ends = [low, high]
  List.filled_by(8, i => [ends[i % 2], ends[i / 2 % 2], ends[i / 4]])
}

fn wedge(at: Int) -> List<IntegerVertex> {
  [[at, at, at], [at + 7, at, at], [at + 1, at + 5, at], [at + 2, at + 3, at + 11]]
}

fn solid(mesh: Mesh) -> Properties { measure([Part { shape: :mesh(mesh), density: 1.0 }]) }

test "six times the volume is exact, and has a sign" {
  expect six_times_volume(wedge(0), tetrahedron_triangles).to_int() == 385
  expect six_times_volume(wedge(0), flipped(tetrahedron_triangles)).to_int() == -385
  expect six_times_volume([], []).is_zero()
}

test "a sliver that floats can't see still has its exact volume" {
  n = 1 << 60
  sliver: List<IntegerVertex> = [[0, 0, 0], [n + 1, n, 0], [n + 2, n + 1, 0], [n, n, 1]]
  expect six_times_volume(sliver, tetrahedron_triangles).to_int() == 1
  expect Mesh.from_integers(sliver, tetrahedron_triangles) fails :too_thin
}

test "the largest cube doesn't overflow" {
  vertices = cube(Int.min_value(), Int.max_value())
  side = Integer.from_int(2).pow(64).sub_int(1)
  expect six_times_volume(vertices, box_triangles) == side.pow(3).mul_int(6)
  expect solid(Mesh.from_integers(vertices, box_triangles)).volume == F64(1.0).ldexp(192)
}

test "a total can outgrow 128 bits though no triangle does" {
  side = each((1 << 40) - 1, 1 << 40, (1 << 40) + 1)
  var triangles = List<Triangle>()
  for _ in 0..100 { triangles.extend(box_triangles) }
  expected = Integer.from_int(side).pow(3).mul_int(600)
  expect six_times_volume(cube(0, side), triangles) == expected
  expect six_times_volume(cube(0, side), flipped(triangles)) == expected.neg()
}

// The rule of Sarrus, about the origin and all in big integers.
fn plain_six_times_volume(vertices: [IntegerVertex], triangles: [Triangle]) -> Integer {
  var total = Integer.from_int(0)
  for [a, b, c] in triangles {
    for i in 0..3 {
      (j, k, first) = ((i + 1) % 3, (i + 2) % 3, Integer.from_int(vertices[a][i]))
      total = total.add(first.mul_int(vertices[b][j]).mul_int(vertices[c][k]))
      total = total.sub(first.mul_int(vertices[b][k]).mul_int(vertices[c][j]))
    }
  }

  total
}

test "it agrees with the plain sum for any vertices" (vertices: [IntegerVertex; 8]) {
  expect six_times_volume(vertices, box_triangles)
    == plain_six_times_volume(vertices, box_triangles)
}

test "shifting a mesh changes neither its volume nor its inertia" {
  at = each(-12_345, 1 << 53, Int.min_value(), Int.max_value() - 11)
  expect six_times_volume(wedge(at), tetrahedron_triangles).to_int() == 385

  home = solid(Mesh.from_integers(wedge(0), tetrahedron_triangles))
  away = solid(Mesh.from_integers(wedge(at), tetrahedron_triangles))
  expect away.volume == 385.0 / 6.0 and away.inertia == home.inertia
  expect away.center == vec3(F64(at), F64(at), F64(at)) + vec3(2.5, 2.0, 2.75)
}

test "an integer mesh is the same body as its float twin" {
  floats = wedge(-4).map(([x, y, z]) => vec3(F64(x), F64(y), F64(z)))
  twin = solid(Mesh.new(floats, tetrahedron_triangles))
  expect is_same_body(solid(Mesh.from_integers(wedge(-4), tetrahedron_triangles)), twin)
}

test "a bad integer mesh is refused as a float one is" {
  expect six_times_volume(cube(0, 1), box_triangles[1..]) fails :unmatched_edges(found)
    and found.size == 3
  expect Mesh.from_integers(cube(0, 1), box_triangles[1..]) fails :unmatched_edges(_)
  expect Mesh.from_integers(wedge(0), box_triangles) fails :bad_triangle(2)
  expect Mesh.from_integers(cube(0, 1), flipped(box_triangles)) fails :inside_out
  expect Mesh.from_integers(cube(3, 3), box_triangles) fails :too_thin
  expect Mesh.from_integers([], []) fails :too_thin
}
