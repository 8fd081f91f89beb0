// Makes quaternions of length 1.

import ./moments { Quat }

// Returns none if the quaternion is 0 or isn't finite.
pub fn normalized(turn: Quat) -> Quat? {
  // `normalize` squares the parts, and would lose their digits if the squares left the range of
  // floats.
  [x, y, z, w] = turn.parts
  largest = max(max(x.abs(), y.abs()), max(z.abs(), w.abs()))
  if 1e-100 < largest < 1e100 { return turn.normalize() }

  Quat { parts: [x / largest, y / largest, z / largest, w / largest] }.normalize()
}
