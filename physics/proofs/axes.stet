// Why the axes stay perpendicular unit vectors, in spite of rounding.
//
// The axes are a matrix's columns. A step mixes their errors, so a bound on those would double each
// time. But it leaves the products of the matrix's rows alone, so those only drift by a fixed
// amount a step. At the end, the columns are as good as the rows.

part of principal

spec fn row_product(a: Vec3, b: Vec3) -> F64 { a.x * b.x + a.y * b.y + a.z * b.z }

spec fn rows_of(m: Mat3) -> Mat3 {
  Mat3 { x: vec3(m.x.x, m.y.x, m.z.x), y: vec3(m.x.y, m.y.y, m.z.y), z: vec3(m.x.z, m.y.z, m.z.z) }
}

spec fn is_near(a: Vec3, b: Vec3, product: F64, error: F64) -> Bool {
  (row_product(a, b) - product).abs() <= error
}

spec fn has_unit_rows(m: Mat3, error: F64) -> Bool {
  rows = rows_of(m)
  is_bounded(rows.x)
    and is_bounded(rows.y)
    and is_bounded(rows.z)
    and is_near(rows.x, rows.x, 1.0, error)
    and is_near(rows.y, rows.y, 1.0, error)
    and is_near(rows.z, rows.z, 1.0, error)
    and is_near(rows.x, rows.y, 0.0, error)
    and is_near(rows.y, rows.z, 0.0, error)
    and is_near(rows.z, rows.x, 0.0, error)
}

// What a step does to a row.
spec fn stepped(row: Vec3, angle: Angle) -> Vec3 {
  vec3(row.x * angle.sine + row.y * angle.cosine, row.z, row.x * angle.cosine - row.y * angle.sine)
}

proof fn product_is_kept(a: Vec3, b: Vec3, angle: Angle, product: F64, error: F64) {
  require is_bounded(a), is_bounded(b), angle.is_small()
  require 0.0 <= product <= 1.0, 0.0 <= error <= 1e-10, is_near(a, b, product, error)

  claim is_near(stepped(a, angle), stepped(b, angle), product, error + 5e-14)

  prove (row_product(stepped(a, angle), stepped(b, angle)) - row_product(a, b)).abs() <= 3e-14
}

proof fn row_stays_bounded(row: Vec3, angle: Angle) {
  require is_bounded(row),
    angle.is_small(),
    is_near(stepped(row, angle), stepped(row, angle), 1.0, 1e-9)

  claim is_bounded(stepped(row, angle))
}

proof fn step_keeps_rows(frame: Frame, error: F64) {
  require 0.0 <= error <= 1e-10, has_unit_rows(frame.axes, error)

  claim has_unit_rows(frame.decoupled().axes, error + 5e-14)

  spec (rows, angle) = (rows_of(frame.axes), frame.decoupling_angle())
  product_is_kept(rows.x, rows.x, angle, 1.0, error)
  product_is_kept(rows.y, rows.y, angle, 1.0, error)
  product_is_kept(rows.z, rows.z, angle, 1.0, error)
  product_is_kept(rows.x, rows.y, angle, 0.0, error)
  product_is_kept(rows.y, rows.z, angle, 0.0, error)
  product_is_kept(rows.z, rows.x, angle, 0.0, error)
  row_stays_bounded(rows.x, angle)
  row_stays_bounded(rows.y, angle)
  row_stays_bounded(rows.z, angle)
}

proof fn sweep_keeps_rows(frame: Frame, sweep: Int) {
  require 0 <= sweep < max_sweeps, has_unit_rows(frame.axes, F64(sweep) * 2e-13)

  claim has_unit_rows(frame.decoupled().decoupled().decoupled().axes, F64(sweep + 1) * 2e-13)

  spec error = F64(sweep) * 2e-13
  step_keeps_rows(frame, error)
  step_keeps_rows(frame.decoupled(), error + 5e-14)
  step_keeps_rows(frame.decoupled().decoupled(), error + 5e-14 + 5e-14)
  prove error + 5e-14 + 5e-14 + 5e-14 <= F64(sweep + 1) * 2e-13
}

// The sum of the squares of the errors in the columns' products.
spec fn skew(m: Mat3) -> F64 {
  (xx, yy, zz) = (m.x.dot(m.x) - 1.0, m.y.dot(m.y) - 1.0, m.z.dot(m.z) - 1.0)
  (xy, yz, zx) = (m.x.dot(m.y), m.y.dot(m.z), m.z.dot(m.x))
  xx * xx + yy * yy + zz * zz + 2.0 * (xy * xy + yz * yz + zx * zx)
}

proof fn columns_follow_rows(m: Mat3) {
  require has_unit_rows(m, 1e-10)

  claim are_orthonormal(m.x, m.y, 9e-7) and are_orthonormal(m.y, m.x, 9e-7)
  claim are_orthonormal(m.y, m.z, 9e-7) and are_orthonormal(m.z, m.y, 9e-7)
  claim are_orthonormal(m.z, m.x, 9e-7) and are_orthonormal(m.x, m.z, 9e-7)

  // Without rounding, a matrix and its transpose would have the same skew.
  prove (skew(m) - skew(rows_of(m))).abs() <= 5e-13
  prove skew(rows_of(m)) <= 1e-18
  prove skew(m) <= 6e-13
}

proof fn signs_are_irrelevant(a: Vec3, b: Vec3) {
  require are_orthonormal(a, b, 9e-7)

  claim are_orthonormal(a, b, 1e-6) and are_orthonormal(a, -b, 1e-6)
  claim are_orthonormal(-a, b, 1e-6) and are_orthonormal(-a, -b, 1e-6)
}

pub proof fn axes_are_units(axes: [Vec3; 3]) {
  require is_right_handed_frame(axes)

  claim is_unit(axes[0]) and is_unit(axes[2])

  // The third axis is the cross product of the other two.
  cross_is_unit(axes[0], axes[1])
}

proof fn cross_is_unit(a: Vec3, b: Vec3) {
  require are_orthonormal(a, b, 1e-6)

  claim is_unit(a.cross(b))

  // This is Lagrange's identity.
  prove (a.cross(b).dot(a.cross(b)) - (a.dot(a) * b.dot(b) - a.dot(b) * a.dot(b))).abs() <= 1e-12
  prove (a.dot(a) * b.dot(b) - a.dot(b) * a.dot(b) - 1.0).abs() <= 3e-6
}
