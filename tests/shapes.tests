// Meshes whose properties are known.

import mass { Triangle, Vec3 }
import math { tau }
import vectors { vec3 }

// Corner i of a box is at the high end of x, y and z if bit 0, 1 and 2 of i is set.
pub const box_triangles: List<Triangle> = [
  [0, 2, 3],
  [0, 3, 1],
  [4, 5, 7],
  [4, 7, 6],
  [0, 1, 5],
  [0, 5, 4],
  [2, 6, 7],
  [2, 7, 3],
  [0, 4, 6],
  [0, 6, 2],
  [1, 3, 7],
  [1, 7, 5],
]

pub const tetrahedron_triangles: List<Triangle> = [[0, 2, 1], [0, 1, 3], [1, 2, 3], [2, 0, 3]]

pub fn box_vertices(size: Vec3, center: Vec3 = Vec3.zero()) -> List<Vec3> {
  List.filled_by(8, i => center + size * (vec3(F64(i % 2), F64(i / 2 % 2), F64(i / 4)) - 0.5))
}

pub fn flipped(triangles: [Triangle]) -> List<Triangle> { triangles.map(([a, b, c]) => [a, c, b]) }

// Renumbers triangles whose vertices come after `count` others.
pub fn after(count: u32, triangles: [Triangle]) -> List<Triangle> {
  triangles.map(([a, b, c]) => [a + count, b + count, c + count])
}

// A spinning top along z: a regular polygon of radius 1, with a point above it and one below.
pub fn top(sides: u32) -> (List<Vec3>, List<Triangle>) {
  var vertices: List<Vec3> = [vec3(0.0, 0.0, 2.0), vec3(0.0, 0.0, -1.0)]
  var triangles = List<Triangle>()
  for i in 0..sides {
    angle = tau * F64(i) / F64(sides)
    vertices.push(vec3(angle.cos(), angle.sin(), 0.0))

    (here, next) = (2 + i, 2 + (i + 1) % sides)
    triangles.extend([[0, here, next], [1, next, here]])
  }

  (vertices, triangles)
}

// A torus about z, with `steps` steps in each of its two directions.
pub fn torus(radius: F64, tube_radius: F64, steps: u32) -> (List<Vec3>, List<Triangle>) {
  var vertices = List<Vec3>(), triangles = List<Triangle>()
  for i in 0..steps {
    for j in 0..steps {
      (around, across) = (tau * F64(i) / F64(steps), tau * F64(j) / F64(steps))
      reach = radius + tube_radius * across.cos()
      vertices.push(vec3(reach * around.cos(), reach * around.sin(), tube_radius * across.sin()))

      (ring, next_ring, next_j) = (i * steps, (i + 1) % steps * steps, (j + 1) % steps)
      triangles.push([ring + j, next_ring + j, next_ring + next_j])
      triangles.push([ring + j, next_ring + next_j, ring + next_j])
    }
  }

  (vertices, triangles)
}
