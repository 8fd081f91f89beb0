// Makes quaternions of length 1.

import ./moments { Quat, Vec3 }
import ./principal { is_right_handed_frame }

pub spec fn has_direction(turn: Quat) -> Bool {
  [x, y, z, w] = turn.parts
  x.is_finite()
    and y.is_finite()
    and z.is_finite()
    and w.is_finite()
    and (x != 0.0 or y != 0.0 or z != 0.0 or w != 0.0)
}

pub spec fn has_length_one(turn: Quat) -> Bool {
  [x, y, z, w] = turn.parts
  (x * x + y * y + z * z + w * w - 1.0).abs() <= 1e-14
}

// Returns none if the quaternion is 0 or isn't finite.
pub fn normalized(turn: Quat) -> Quat? {
  claim (result is not none) == has_direction(turn)

  // `normalize` squares the parts, and would lose their digits if the squares left the range of
  // floats.
  [x, y, z, w] = turn.parts
  if 1e-50 < x * x + y * y + z * z + w * w < 1e50 { return turn.normalize() }
  if not turn.parts.all(F64.is_finite) { return none }

  largest = max(max(x.abs(), y.abs()), max(z.abs(), w.abs()))
  if largest == 0.0 { return none }

  proof fraction_of(x, largest)
  proof fraction_of(y, largest)
  proof fraction_of(z, largest)
  proof fraction_of(w, largest)
  with_length_one(x / largest, y / largest, z / largest, w / largest)
}

proof fn fraction_of(part: F64, largest: F64) {
  require part.abs() <= largest, largest > 0.0, largest.is_finite()

  claim (part / largest).abs() <= 1.0
  claim if part.abs() == largest { (part / largest).abs() == 1.0 }

  prove largest / largest == 1.0
  prove (-largest) / largest == -1.0
}

// Returns the rotation that takes x, y and z to these axes. `Quat.from_mat3` gives the same one,
// but it may return none, and the prover can't see that it never does for a frame.
pub fn onto(axes: [Vec3; 3]) -> Quat {
  proved require is_right_handed_frame(axes)

  claim has_length_one(result)

  // Each of these is four times the product of two of the quaternion's parts.
  [x, y, z] = axes
  prove z.x.abs() <= 3.0 and z.y.abs() <= 3.0 and z.z.abs() <= 3.0
  (xx, yy) = (1.0 + x.x - y.y - z.z, 1.0 - x.x + y.y - z.z)
  (zz, ww) = (1.0 - x.x - y.y + z.z, 1.0 + x.x + y.y + z.z)
  (xy, yz, zx) = (x.y + y.x, y.z + z.y, z.x + x.z)
  (xw, yw, zw) = (y.z - z.y, z.x - x.z, x.y - y.x)

  // So each of these is a multiple of it. The one with the largest square has the most digits, and
  // since the squares add up to 4, it's never short.
  largest = max(max(xx, yy), max(zz, ww))
  prove largest >= 0.9
  if ww == largest { return with_length_one(xw, yw, zw, ww) }
  if xx == largest { return with_length_one(xx, xy, zx, xw) }
  if yy == largest { return with_length_one(xy, yy, yz, yw) }
  with_length_one(zx, yz, zz, zw)
}

fn with_length_one(x: F64, y: F64, z: F64, w: F64) -> Quat {
  proved require x.abs() <= 10.0, y.abs() <= 10.0, z.abs() <= 10.0, w.abs() <= 10.0
  proved require x.abs() >= 0.9 or y.abs() >= 0.9 or z.abs() >= 0.9 or w.abs() >= 0.9

  claim has_length_one(result)

  prove x * x + y * y + z * z + w * w >= 0.5
  length = (x * x + y * y + z * z + w * w).sqrt()
  Quat { parts: [x / length, y / length, z / length, w / length] }
}
