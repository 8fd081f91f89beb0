// Finds a closed mesh's moments in floats. Each triangle makes a tetrahedron with one shared apex,
// whose volume counts as negative if the triangle faces the apex. What's outside the mesh cancels.

import math { ExactSum }
import vectors { vec3 }
import ./edges { Triangle, are_within }
import ../physics/moments { Mat3, Moments, Vec3, diagonal_sum, is_significant, outer_square }
import ../physics/position { Position }
import ../physics/sums { SymmetricSum, VectorSum }

// Integrals about the apex: 6 times that of 1, 24 times that of r, and 120 times that of r times r
// transposed. The gross ones are the first and the trace of the last, as if nothing had cancelled.
data Integrals { volume: F64, first: Vec3, second: Mat3, gross_volume: F64, gross_second: F64 }

Integrals is vector

// This many triangles are added plainly, which is fast, and then their subtotal is added exactly.
const batch_size = 64

// An area can underflow, and then lose all its digits however small it is. So for its rounding, it
// counts as at least this. That's far enough above the smallest normal float to keep the gross
// totals away from subnormal numbers, which are slow.
const least_area = 1e-290

// From n sizes away, the center is found to within about 1e-16 n² sizes. The volume is only
// significant if n is less than about 1e13, and three steps take that to 1e10, 1e4 and 0.
const max_retries = 3

// Vertices are read as Positions, and only the offsets between them are rounded to floats. So a
// triangle keeps its shape, however far it is from the apex.
//
// If the volume is 0 or less, the other moments mean nothing.
pub fn moments_of<V: Equal + Plain>(
  vertices: [V],
  triangles: [Triangle],
  locate: fn(V) -> Position,
) -> Moments {
  proved require not triangles.is_empty(), are_within(triangles, vertices.size)

  // An apex on the mesh keeps the terms small, wherever the mesh sits. If all the triangles are
  // collapsed, any apex will find that there's no volume.
  start =
    triangles.find_where(([a, b, c]) => not is_collapsed(vertices[a], vertices[b], vertices[c]))
  apex = locate(vertices[triangles[start else 0][0]])
  var found = moments_about(apex, vertices, triangles, locate)

  // If that was far from the bulk, as the tip of a spike is, shifting to the center has lost
  // digits. The center has lost some too, so it can take several tries to get near.
  for _ in 0..max_retries {
    is_far = found.offset.length_squared() > 16.0 * diagonal_sum(found.covariance)
    if not (is_far and is_significant(found.volume, found.gross_volume)) { break }
    found = moments_about(found.anchor.plus(Position.of(found.offset)), vertices, triangles, locate)
  }

  found
}

// Such a triangle adds nothing, however far away it is.
inline fn is_collapsed<V: Equal + Plain>(a: V, b: V, c: V) -> Bool { a == b or b == c or c == a }

fn moments_about<V: Equal + Plain>(
  apex: Position,
  vertices: [V],
  triangles: [Triangle],
  locate: fn(V) -> Position,
) -> Moments {
  proved require are_within(triangles, vertices.size)

  total = integrate(apex, vertices, triangles, locate)
  offset = total.first / total.volume / 4.0
  Moments {
    volume: total.volume / 6.0,
    anchor: apex,
    offset,
    covariance: total.second / total.volume / 20.0 - outer_square(offset),
    gross_volume: total.gross_volume / 6.0,
    gross_spread: total.gross_second / total.gross_volume / 20.0,
  }
}

fn integrate<V: Equal + Plain>(
  apex: Position,
  vertices: [V],
  triangles: [Triangle],
  locate: fn(V) -> Position,
) -> Integrals {
  proved require are_within(triangles, vertices.size)

  var volume = ExactSum.new(), first = VectorSum.new(), second = SymmetricSum.new()
  var gross_volume = 0.0, gross_second = 0.0
  for batch in triangles.chunks(batch_size) {
    var subtotal = Integrals {
      volume: 0.0,
      first: Vec3.zero(),
      second: outer_square(Vec3.zero()),
      gross_volume: 0.0,
      gross_second: 0.0,
    }

    for [a, b, c] in batch {
      if is_collapsed(vertices[a], vertices[b], vertices[c]) { continue }
      subtotal += tetrahedron(apex, locate(vertices[a]), locate(vertices[b]), locate(vertices[c]))
    }

    volume.add(subtotal.volume)
    first.add(subtotal.first)
    second.add(subtotal.second)
    gross_volume += subtotal.gross_volume
    gross_second += subtotal.gross_second
  }

  Integrals {
    volume: volume.value(),
    first: first.value(),
    second: second.value(),
    gross_volume,
    gross_second,
  }
}

inline fn tetrahedron(apex: Position, p: Position, q: Position, r: Position) -> Integrals {
  (a, b, c) = widest_first(p, q, r)
  (side, other_side) = (b.offset_from(a), c.offset_from(a))
  (arm_a, arm_b, arm_c) = (a.offset_from(apex), b.offset_from(apex), c.offset_from(apex))
  volume = arm_a.dot(side.cross(other_side))
  gross_volume = arm_a.abs().dot(gross_cross(side.abs(), other_side.abs()))
    + arm_a.max_abs_component() * least_area

  arms = arm_a + arm_b + arm_c
  squares = outer_square(arm_a) + outer_square(arm_b) + outer_square(arm_c) + outer_square(arms)
  Integrals {
    volume,
    first: arms * volume,
    second: squares * volume,
    gross_volume,
    gross_second: diagonal_sum(squares) * gross_volume,
  }
}

// Rotates a triangle to start at its widest corner. The two sides that meet there are the shortest,
// so their cross product cancels least. At the tip of a long sliver, it would lose most of its
// digits.
inline fn widest_first(a: Position, b: Position, c: Position) -> (Position, Position, Position) {
  ab = b.offset_from(a).length_squared()
  bc = c.offset_from(b).length_squared()
  ca = a.offset_from(c).length_squared()
  if bc >= max(ab, ca) { (a, b, c) } else if ca >= ab { (b, c, a) } else { (c, a, b) }
}

// The cross product, with its terms added and not subtracted.
inline fn gross_cross(u: Vec3, v: Vec3) -> Vec3 {
  vec3(u.y * v.z + u.z * v.y, u.z * v.x + u.x * v.z, u.x * v.y + u.y * v.x)
}
