// Meshes that share one list of vertices, as the bodies in an OBJ file do.

import mass { IntegerVertex, Mesh, Part, Triangle, Vec3, measure, six_times_volume }
import vectors { vec3 }
import ./shapes { after, box_triangles }

// The vertices of a row of separate unit cubes.
fn cubes(count: Size) -> List<IntegerVertex> {
  List.filled_by(8 * count, i => [i / 8 * 2 + i % 2, i / 2 % 2, i / 4 % 2])
}

fn cube_triangles(index: Int) -> List<Triangle> { after(u32(8 * index), box_triangles) }

fn as_floats(vertices: [IntegerVertex]) -> List<Vec3> {
  vertices.map(([x, y, z]) => vec3(F64(x), F64(y), F64(z)))
}

test "50,000 cubes are made from one list of vertices" {
  integers = cubes(50_000)
  floats = as_floats(integers)
  var from_floats = List<Part>(), from_integers = List<Part>()
  for index in 0..50_000 {
    triangles = cube_triangles(index)
    from_floats.push(Part { shape: :mesh(Mesh.new(floats, triangles)), density: 1.0 })
    from_integers.push(Part { shape: :mesh(Mesh.from_integers(integers, triangles)), density: 1.0 })
    expect six_times_volume(integers, triangles).to_int() == 6
  }

  expect measure(from_floats).mass == 50_000.0 and measure(from_integers).mass == 50_000.0
}

test "a vertex that isn't finite only spoils the mesh that uses it" {
  var floats = as_floats(cubes(each(2, 50_000)))
  floats[9].x = F64.nan()
  expect Mesh.new(floats, cube_triangles(0)) succeeds
  expect Mesh.new(floats, cube_triangles(1)) fails :bad_vertex(9)
}
