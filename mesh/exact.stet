// Finds six times the volume of a closed mesh with integer vertices, with no rounding and no
// overflow.

part proofs/apex

import big { Integer }
import ./edges { Edge, Triangle, are_within, is_closed, opposite, sides }

pub type IntegerVertex = [Int; 3]

// Six times the signed volume of the tetrahedron that joins a triangle to the origin.
pub spec fn determinant(a: IntegerVertex, b: IntegerVertex, c: IntegerVertex) -> Int {
  a[0] * b[1] * c[2]
    + a[1] * b[2] * c[0]
    + a[2] * b[0] * c[1]
    - a[2] * b[1] * c[0]
    - a[1] * b[0] * c[2]
    - a[0] * b[2] * c[1]
}

// The textbook definition of six times a mesh's volume, in numbers that never overflow.
pub spec fn determinant_sum(vertices: [IntegerVertex], triangles: [Triangle]) -> Int {
  triangles.sum(
    t => determinant(corner(vertices, t[0]), corner(vertices, t[1]), corner(vertices, t[2]))
  )
}

// Whether one shift, of any length, takes each vertex to its place in `moved`.
pub spec fn is_shifted(moved: [IntegerVertex], vertices: [IntegerVertex]) -> Bool {
  moved.size == vertices.size and every i in 0..vertices.size {
    every axis in 0..3 {
      moved[i][axis] - vertices[i][axis] == moved[0][axis] - vertices[0][axis]
    }
  }
}

// A spec function needs a value for every input. The claims only use indexes that are in range.
pub spec fn corner(vertices: [IntegerVertex], index: u32) -> IntegerVertex {
  vertices.get(index) else [0, 0, 0]
}

// A coordinate that's so near the apex that a determinant of them fits in an i128.
type Near = Int where -(1 << 40) <= it <= 1 << 40
type NearDeterminant = i128 where -(1 << 123) <= it <= 1 << 123

type NearVertex { x: Near, y: Near, z: Near }

// A running total that's at most this large has room in an i128 for one more determinant.
const spill_limit: i128 = 1 << 126

// Returns six times the signed volume of the tetrahedra that join each triangle to the apex. For a
// closed mesh, that doesn't depend on the apex, but one near the mesh avoids big integers.
pub fn six_times_volume(
  vertices: [IntegerVertex],
  triangles: [Triangle],
  apex: IntegerVertex,
) -> Integer {
  proved require are_within(triangles, vertices.size)

  claim if is_closed(triangles) { result.value() == determinant_sum(vertices, triangles) } by {
    apex_is_irrelevant(vertices, triangles, apex)
  }

  var total = Integer.from_int(0), recent: i128 = 0
  for index, triangle in triangles {
    invariant -spill_limit <= recent <= spill_limit
    invariant total.value() + recent == sum_about(apex, vertices, triangles[..index])

    (a, b, c) = (vertices[triangle[0]], vertices[triangle[1]], vertices[triangle[2]])
    if near_determinant(apex, a, b, c) is some(term) {
      recent += term
    } else {
      total = total.add(big_determinant(apex, a, b, c))
    }

    if recent.abs() > spill_limit {
      total = total.add(Integer.from_i128(recent))
      recent = 0
    }
  }

  total.add(Integer.from_i128(recent))
}

inline fn near_arm(apex: IntegerVertex, vertex: IntegerVertex) -> NearVertex? {
  NearVertex {
    x: try Near.of(try vertex[0].checked_sub(apex[0])),
    y: try Near.of(try vertex[1].checked_sub(apex[1])),
    z: try Near.of(try vertex[2].checked_sub(apex[2])),
  }
}

// Returns none if a vertex is too far from the apex.
inline fn near_determinant(
  apex: IntegerVertex,
  a: IntegerVertex,
  b: IntegerVertex,
  c: IntegerVertex,
) -> NearDeterminant? {
  claim if result is some(term) { term == determinant_about(apex, a, b, c) }

  (u, v, w) = (try near_arm(apex, a), try near_arm(apex, b), try near_arm(apex, c))
  u.x * (i128(v.y) * w.z - i128(v.z) * w.y)
    + u.y * (i128(v.z) * w.x - i128(v.x) * w.z)
    + u.z * (i128(v.x) * w.y - i128(v.y) * w.x)
}

type BigVertex { x: Integer, y: Integer, z: Integer }

fn big_arm(apex: IntegerVertex, vertex: IntegerVertex) -> BigVertex {
  BigVertex {
    x: Integer.from_i128(i128(vertex[0]) - apex[0]),
    y: Integer.from_i128(i128(vertex[1]) - apex[1]),
    z: Integer.from_i128(i128(vertex[2]) - apex[2]),
  }
}

fn big_determinant(
  apex: IntegerVertex,
  a: IntegerVertex,
  b: IntegerVertex,
  c: IntegerVertex,
) -> Integer {
  claim result.value() == determinant_about(apex, a, b, c)

  (u, v, w) = (big_arm(apex, a), big_arm(apex, b), big_arm(apex, c))
  along_x = u.x.mul(v.y.mul(w.z).sub(v.z.mul(w.y)))
  along_y = u.y.mul(v.z.mul(w.x).sub(v.x.mul(w.z)))
  along_z = u.z.mul(v.x.mul(w.y).sub(v.y.mul(w.x)))
  along_x.add(along_y).add(along_z)
}
