import mass {
  IntegerVertex, Mesh, Part, Triangle, Vec3, measure, six_times_volume, weld, weld_integers,
}
import vectors { vec3 }
import ./shapes { box_triangles, box_vertices, tetrahedron_triangles }

// Triangles that share no vertices, as in an STL file.
fn separate(count: Size) -> List<Triangle> {
  List.filled_by(count, i => [u32(3 * i), u32(3 * i + 1), u32(3 * i + 2)])
}

fn box_corners() -> List<Vec3> {
  vertices = box_vertices(vec3(1.0, 2.0, 3.0), vec3(0.5, 0.0, 0.0))
  box_triangles.flat_map(triangle => triangle.map(index => vertices[index]))
}

test "separate triangles are refused until they're welded" {
  var corners = box_corners()
  corners[0].x = each(0.0, -0.0)
  expect Mesh.new(corners, separate(12)) fails :unmatched_edges(found) and found.size == 36
  mesh = Mesh.new(corners, weld(corners, separate(12)))
  expect measure([Part { shape: :mesh(mesh), density: 1.0 }]).volume == 6.0
}

test "-0 and 0 are the same position on each axis" {
  (zero, negative) =
    (Vec3.zero(), each(vec3(-0.0, 0.0, 0.0), vec3(0.0, -0.0, 0.0), vec3(0.0, 0.0, -0.0)))
  expect weld([zero, negative, zero], [[0, 1, 2]]) == [[0, 0, 0]]
}

test "neighboring floats are different positions on each axis" {
  step = each(vec3(1.0, 0.0, 0.0), vec3(0.0, 1.0, 0.0), vec3(0.0, 0.0, 1.0)) * F64.epsilon()
  one = vec3(1.0, 1.0, 1.0)
  expect weld([one, one + step, one], [[0, 1, 2]]) == [[0, 1, 0]]
}

test "welding doesn't close even the smallest crack" {
  var corners = box_corners()
  corners[0].y = corners[0].y.nextafter(0.0)
  expect Mesh.new(corners, weld(corners, separate(12))) fails :unmatched_edges(found)
    and found.size == 4
}

test "integer vertices are welded exactly, even where floats would merge them" {
  n = 1 << 60
  vertices: List<IntegerVertex> = [[n, n, n], [n + 1, n, n], [n, n + 2, n], [n, n, n + 3]]
  corners = tetrahedron_triangles.flat_map(triangle => triangle.map(index => vertices[index]))
  expect six_times_volume(corners, weld_integers(corners, separate(4))).to_int() == 6
}

test "welding refuses a bad vertex or triangle" {
  expect weld(box_corners(), separate(13)) fails :bad_triangle(12)
  expect weld([vec3(F64.nan(), 0.0, 0.0)], []) fails :bad_vertex(0)
}
