// What the claims on `measure` mean by the numbers of a real body. A NaN fails each comparison.

part of mass

spec fn has_real_totals(body: Properties) -> Bool {
  0.0 < body.volume < F64.infinity()
    and 0.0 < body.mass < F64.infinity()
    and body.center.is_finite()
}

spec fn has_real_inertia(inertia: Mat3) -> Bool {
  Mat3 { x, y, z } = inertia
  x.is_finite()
    and y.is_finite()
    and z.is_finite()
    and x.y == y.x
    and y.z == z.y
    and z.x == x.z
    and x.x >= 0.0
    and y.y >= 0.0
    and z.z >= 0.0
}

spec fn has_real_moments(principal_moments: [F64; 3]) -> Bool {
  [least, middle, most] = principal_moments
  0.0 <= least <= middle <= most and 0.0 < most < F64.infinity()
}

spec fn is_real_box(box: EquivalentBox) -> Bool {
  0.0 <= box.size.z <= box.size.y <= box.size.x
    and 0.0 < box.size.x < F64.infinity()
    and has_length_one(box.turn)
}
