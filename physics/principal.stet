// Finds the directions in which a body is most and least spread out, by Jacobi's method. They are
// the eigenvectors of its covariance, and so of its inertia too.

import vectors { vec3 }
import ./moments { Mat3, Vec3, diagonal_sum }

// The variances are in descending order, and each goes with the axis at the same position. The axes
// are perpendicular unit vectors that make a right-handed frame.
pub data Principal { variances: [F64; 3], axes: [Vec3; 3] }

// A covariance as it's seen from `axes`.
type Frame { matrix: [[F64; 3]; 3], axes: [Vec3; 3] }

// Each sweep roughly squares the error, so about five are enough for any finite matrix.
const max_sweeps = 50

pub fn of(covariance: Mat3) -> Principal {
  Mat3 { x, y, z } = covariance
  var frame = Frame {
    matrix: [[x.x, x.y, x.z], [y.x, y.y, y.z], [z.x, z.y, z.z]],
    axes: [vec3(1.0, 0.0, 0.0), vec3(0.0, 1.0, 0.0), vec3(0.0, 0.0, 1.0)],
  }

  negligible = diagonal_sum(covariance).abs() * F64.epsilon() * F64.epsilon()
  for _ in 0..max_sweeps {
    var is_diagonal = true
    for first in 0..3 {
      second = (first + 1) % 3
      if frame.matrix[first][second].abs() > negligible {
        frame.decouple(first, second)
        is_diagonal = false
      }
    }

    if is_diagonal { return frame.sorted() }
  }

  panic("Jacobi's method converges for every finite symmetric matrix")
}

// Turns two of the axes in their plane, by the smallest angle that makes their shared element 0.
fn Frame.decouple(edit self, p: vectors.Axis, q: vectors.Axis) {
  require p != q

  shared = @matrix[p][q]
  cotangent = (@matrix[q][q] - @matrix[p][p]) / shared / 2.0  // This is of twice the angle.
  tangent = F64(1.0).copysign(cotangent) / (cotangent.abs() + cotangent.hypot(1.0))
  cosine = 1.0 / tangent.hypot(1.0)
  sine = tangent * cosine

  r = 3 - p - q
  (with_p, with_q) = (@matrix[r][p], @matrix[r][q])
  @matrix[p][p] -= tangent * shared
  @matrix[q][q] += tangent * shared
  @set_pair(p, q, 0.0)
  @set_pair(r, p, cosine * with_p - sine * with_q)
  @set_pair(r, q, sine * with_p + cosine * with_q)

  (axis_p, axis_q) = (@axes[p], @axes[q])
  @axes[p] = axis_p * cosine - axis_q * sine
  @axes[q] = axis_p * sine + axis_q * cosine
}

fn Frame.set_pair(edit self, row: vectors.Axis, column: vectors.Axis, value: F64) {
  @matrix[row][column] = value
  @matrix[column][row] = value
}

fn Frame.sorted(self) -> Principal {
  var pairs = [(@matrix[0][0], @axes[0]), (@matrix[1][1], @axes[1]), (@matrix[2][2], @axes[2])]
  pairs.sort_by(((variance, _)) => -variance)
  (first, second) = (pointing_forward(pairs[0].1), pointing_forward(pairs[1].1))
  Principal {
    variances: [pairs[0].0, pairs[1].0, pairs[2].0],
    axes: [first, second, first.cross(second)],
  }
}

// An axis could point either way, so choose the way that makes its largest component positive.
fn pointing_forward(axis: Vec3) -> Vec3 {
  if axis.component(axis.dominant_axis()) < 0.0 { -axis } else { axis }
}
