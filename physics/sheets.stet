// Checks a data sheet, and mends what its rounding has made impossible.

import vectors { vec3 }
import ./body { Piece }
import ./moments { Mat3, Vec3, diagonal_sum, is_in_range, map_elements, outer_square, rounding }
import ./principal { Principal }

// The six entries are those of the inertia tensor about `center`, in the part's own axes. They have
// the signs of the tensor that `measure` returns, so `xy` is minus the integral of x times y. Many
// sheets print the integral itself, and then `xy`, `xz` and `yz` have to be negated.
pub data DataSheet {
  mass: F64,
  center: Vec3,
  xx: F64,
  yy: F64,
  zz: F64,
  xy: F64,
  xz: F64,
  yz: F64,
  volume: F64 = 0.0,
}

// A sheet's xx, yy, zz, xy, xz and yz.
pub type Entries = [F64; 6]

pub fn entries_of(sheet: DataSheet) -> Entries {
  [sheet.xx, sheet.yy, sheet.zz, sheet.xy, sheet.xz, sheet.yz]
}

pub fn with_entries(sheet: DataSheet, entries: Entries) -> DataSheet {
  [xx, yy, zz, xy, xz, yz] = entries
  DataSheet { ..sheet, xx, yy, zz, xy, xz, yz }
}

pub type Problem = unreal | out_of_range

// A principal moment may exceed the sum of the other two by these fractions of the largest, on a
// sheet that we take and on one that we give.
const max_excess = 0.01
const max_real_excess = 1e-12

// The mass is left out, since a bad one has a refusal of its own.
pub spec fn has_real_numbers(sheet: DataSheet) -> Bool {
  sheet.center.is_finite()
    and vec3(sheet.xx, sheet.yy, sheet.zz).is_finite()
    and vec3(sheet.xy, sheet.xz, sheet.yz).is_finite()
    and 0.0 <= sheet.volume <= F64.max_value()
}

// Returns the part in its own axes.
pub fn to_piece(sheet: DataSheet) -> Piece fails Problem {
  claim if succeeds {
    has_real_numbers(sheet) and identical(result.shape.volume, sheet.volume)
  }

  (DataSheet { mass, center, volume, .. }, tensor) = (sheet, tensor_of(entries_of(sheet)))
  if not (moments.is_finite(tensor) and center.is_finite()) { fail :unreal }
  if not (volume >= 0.0 and volume.is_finite()) { fail :unreal }

  ((scaled, exponent), (mass_fraction, mass_exponent)) = (rescaled(tensor), mass.frexp())
  real = mended(scaled) else fail :unreal
  covariance = map_elements(real / mass_fraction, entry => entry.ldexp(exponent - mass_exponent))

  if not (is_in_range(mass) and (volume == 0.0 or is_in_range(volume))) { fail :out_of_range }
  is_point = entries_of(sheet).all(entry => entry == 0.0)
  if not (is_point or is_in_range(diagonal_sum(covariance))) { fail :out_of_range }

  Piece.with_mass(moments.of_covariance(volume, covariance), center, mass)
}

// Whether a real body could have this inertia, with no mending.
pub fn is_real(entries: Entries) -> Bool {
  (scaled, _) = rescaled(tensor_of(entries))
  principal.of(second_moments(scaled)) is some(found) and not has_excess(found, max_real_excess)
}

fn tensor_of(entries: Entries) -> Mat3 {
  [xx, yy, zz, xy, xz, yz] = entries
  Mat3 { x: vec3(xx, xy, xz), y: vec3(xy, yy, yz), z: vec3(xz, yz, zz) }
}

// Divides the tensor by a power of two that's near its largest entry, and returns the exponent too.
// That's exact, and keeps each verdict the same in any units.
fn rescaled(tensor: Mat3) -> (Mat3, Int) {
  largest = tensor.x.abs().max(tensor.y.abs()).max(tensor.z.abs()).max_abs_component()
  (_, exponent) = largest.frexp()
  (map_elements(tensor, entry => entry.ldexp(-exponent)), exponent)
}

// Returns the mass times the covariance of a body with this inertia tensor.
fn second_moments(tensor: Mat3) -> Mat3 {
  var second = -tensor
  second.x.x = slack(tensor.x.x, tensor.y.y, tensor.z.z) / 2.0
  second.y.y = slack(tensor.y.y, tensor.z.z, tensor.x.x) / 2.0
  second.z.z = slack(tensor.z.z, tensor.x.x, tensor.y.y) / 2.0
  second
}

// Returns a + b - moment. The large terms cancel first, which saves a thin wire's small moment.
fn slack(moment: F64, a: F64, b: F64) -> F64 { (max(a, b) - moment) + min(a, b) }

// Whether a moment exceeds the sum of the other two by more than this fraction of the largest. Its
// excess is -2 times the second moment along its axis.
fn has_excess(second: Principal, fraction: F64) -> Bool {
  [long, middle, short] = second.variances
  -2.0 * short > fraction * (long + middle)
}

// Returns the second moments of the tensor once it's a real body's, or none if an excess is too
// large. A negative moment is raised to 0, and then the two smaller ones are scaled by one factor
// until they add up to the largest. The axes are kept.
fn mended(tensor: Mat3) -> Mat3? {
  second = second_moments(tensor)
  found = try principal.of(second)
  ([long, middle, short], [first_axis, second_axis, _]) = (found.variances, found.axes)

  // Our own rounding mustn't refuse a sheet that's exactly at the limit.
  if has_excess(found, max_excess + rounding) { return none }
  if short >= 0.0 { return second }

  // The least moment is also middle + short, but those may cancel and leave none of its digits.
  (least, between) = (max(first_axis.dot(tensor.apply(first_axis)), 0.0), long + short)
  factor = (long + middle) / (least + between)

  // The body is now flat, so its spread along each of these axes is its moment about the other.
  outer_square(first_axis) * (between * factor) + outer_square(second_axis) * (least * factor)
}
