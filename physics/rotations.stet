// Makes quaternions of length 1.

import ./moments { Quat, Vec3 }
import ./principal { is_right_handed_frame }

pub spec fn has_length_one(turn: Quat) -> Bool {
  [x, y, z, w] = turn.parts
  (x * x + y * y + z * z + w * w - 1.0).abs() <= 1e-14
}

// Returns none if the quaternion is 0 or isn't finite.
pub fn normalized(turn: Quat) -> Quat? {
  // `normalize` squares the parts, and would lose their digits if the squares left the range of
  // floats.
  [x, y, z, w] = turn.parts
  largest = max(max(x.abs(), y.abs()), max(z.abs(), w.abs()))
  if 1e-100 < largest < 1e100 { return turn.normalize() }

  Quat { parts: [x / largest, y / largest, z / largest, w / largest] }.normalize()
}

// Returns the rotation that takes x, y and z to these axes. `Quat.from_mat3` gives the same one,
// but it may return none, and the prover can't see that it never does for a frame.
pub fn onto(axes: [Vec3; 3]) -> Quat {
  proved require is_right_handed_frame(axes)

  claim has_length_one(result)

  // Each of these is four times the product of two of the quaternion's parts.
  [x, y, z] = axes
  prove z.x.abs() <= 3.0 and z.y.abs() <= 3.0 and z.z.abs() <= 3.0
  (xx, yy) = (1.0 + x.x - y.y - z.z, 1.0 - x.x + y.y - z.z)
  (zz, ww) = (1.0 - x.x - y.y + z.z, 1.0 + x.x + y.y + z.z)
  (xy, yz, zx) = (x.y + y.x, y.z + z.y, z.x + x.z)
  (xw, yw, zw) = (y.z - z.y, z.x - x.z, x.y - y.x)

  // So each of these is a multiple of it. The one with the largest square has the most digits, and
  // since the squares add up to 4, it's never short.
  largest = max(max(xx, yy), max(zz, ww))
  prove largest >= 0.9
  if ww == largest { return with_length_one(xw, yw, zw, ww) }
  if xx == largest { return with_length_one(xx, xy, zx, xw) }
  if yy == largest { return with_length_one(xy, yy, yz, yw) }
  with_length_one(zx, yz, zz, zw)
}

fn with_length_one(x: F64, y: F64, z: F64, w: F64) -> Quat {
  proved require x.abs() <= 10.0, y.abs() <= 10.0, z.abs() <= 10.0, w.abs() <= 10.0
  proved require x >= 0.9 or y >= 0.9 or z >= 0.9 or w >= 0.9

  claim has_length_one(result)

  prove x * x + y * y + z * z + w * w >= 0.5
  length = (x * x + y * y + z * z + w * w).sqrt()
  Quat { parts: [x / length, y / length, z / length, w / length] }
}
