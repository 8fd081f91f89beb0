// Tries assemblies of meshes whose vertices are far from their origin. Every input here is exact,
// so any lost digit was lost by the package.

import mass { IntegerVertex, Mesh, Part, measure }
import vectors { vec3 }
import ./helpers { diagonal, is_close_matrix, is_same_body, turn_about }
import ./shapes { box_triangles, box_vertices }

fn integer_box(low: IntegerVertex, size: [Int; 3]) -> List<IntegerVertex> {
  List.filled_by(8, i => [
    low[0] + i % 2 * size[0],
    low[1] + i / 2 % 2 * size[1],
    low[2] + i / 4 * size[2],
  ])
}

test "integer meshes stay side by side where floats can't tell them apart" {
  parts = [1 << 60, (1 << 60) + 10].map(x => {
    cube = Mesh.from_integers(integer_box([x, 0, 0], [10, 10, 10]), box_triangles)
    Part { shape: :mesh(cube), density: 0.003 }
  })

  expect is_close_matrix(measure(parts).inertia, diagonal(100.0, 250.0, 250.0))
}

test "a far mesh that's placed back at the origin is the right distance from its neighbor" {
  (far, unit) = (vec3(1e15, 0.0, 0.0), Part { shape: :box(1.0, 1.0, 1.0), density: 1.0 })
  mesh = Mesh.new(box_vertices(vec3(1.0, 1.0, 1.0), far), box_triangles)
  neighbor = Part { ..unit, at: vec3(1.3, 0.0, 0.0) }
  expect is_same_body(
    measure([Part { shape: :mesh(mesh), density: 1.0, at: -far }, neighbor]),
    measure([unit, neighbor]),
  )
}

test "two far halves of a cube are still a cube when they're turned together" {
  distance = each(1e7, 1e11, 1e15)
  halves = [0.0, 1.0].map(x => {
    vertices = box_vertices(vec3(1.0, 2.0, 2.0), vec3(distance + x, distance, distance))
    turn = turn_about(vec3(1.0, 2.0, 3.0), 1.0)
    Part { shape: :mesh(Mesh.new(vertices, box_triangles)), density: 3.0, turn }
  })

  cube = measure(halves)
  expect cube.spin_axes == :undetermined
  expect is_close_matrix(cube.inertia, diagonal(16.0, 16.0, 16.0))
}
