// Finds six times the volume of a closed mesh with integer vertices, with no rounding and no
// overflow.

import big { Integer }
import ./edges { Triangle }

pub type IntegerVertex = [Int; 3]

// A coordinate that's so near the apex that a determinant of them is under 2^123.
type Near = Int where -(1 << 40) <= it <= 1 << 40

type NearVertex { x: Near, y: Near, z: Near }

// A running total that's at most this large has room in an i128 for one more determinant.
const spill_limit: i128 = 1 << 126

// Returns six times the signed volume of the tetrahedra that join each triangle to the apex. For a
// closed mesh, that doesn't depend on the apex, but one near the mesh avoids big integers.
pub fn six_times_volume(
  vertices: [IntegerVertex],
  triangles: [Triangle],
  apex: IntegerVertex,
) -> Integer {
  var total = Integer.from_int(0), recent: i128 = 0
  for triangle in triangles {
    (a, b, c) = (vertices[triangle[0]], vertices[triangle[1]], vertices[triangle[2]])
    if near_arm(apex, a) is some(u)
        and near_arm(apex, b) is some(v)
        and near_arm(apex, c) is some(w) {
      recent += near_determinant(u, v, w)
    } else {
      total = total.add(big_determinant(big_arm(apex, a), big_arm(apex, b), big_arm(apex, c)))
    }

    if recent.abs() > spill_limit {
      total = total.add(Integer.from_i128(recent))
      recent = 0
    }
  }

  total.add(Integer.from_i128(recent))
}

inline fn near_arm(apex: IntegerVertex, vertex: IntegerVertex) -> NearVertex? {
  NearVertex {
    x: try Near.of(try vertex[0].checked_sub(apex[0])),
    y: try Near.of(try vertex[1].checked_sub(apex[1])),
    z: try Near.of(try vertex[2].checked_sub(apex[2])),
  }
}

inline fn near_determinant(u: NearVertex, v: NearVertex, w: NearVertex) -> i128 {
  u.x * (i128(v.y) * w.z - i128(v.z) * w.y)
    + u.y * (i128(v.z) * w.x - i128(v.x) * w.z)
    + u.z * (i128(v.x) * w.y - i128(v.y) * w.x)
}

type BigVertex { x: Integer, y: Integer, z: Integer }

fn big_arm(apex: IntegerVertex, vertex: IntegerVertex) -> BigVertex {
  BigVertex {
    x: Integer.from_i128(i128(vertex[0]) - apex[0]),
    y: Integer.from_i128(i128(vertex[1]) - apex[1]),
    z: Integer.from_i128(i128(vertex[2]) - apex[2]),
  }
}

fn big_determinant(u: BigVertex, v: BigVertex, w: BigVertex) -> Integer {
  along_x = u.x.mul(v.y.mul(w.z).sub(v.z.mul(w.y)))
  along_y = u.y.mul(v.z.mul(w.x).sub(v.x.mul(w.z)))
  along_z = u.z.mul(v.x.mul(w.y).sub(v.y.mul(w.x)))
  along_x.add(along_y).add(along_z)
}
