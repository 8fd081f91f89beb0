// Checks a data sheet, and mends what its rounding has made impossible.

import vectors { vec3 }
import ./body { Piece }
import ./moments { Mat3, Vec3, diagonal_sum, is_in_range, map_elements, outer_square, rounding }
import ./principal

// The six entries are those of the inertia tensor about `center`, in the part's own axes. They have
// the signs of the tensor that `measure` returns, so `xy` is minus the integral of x times y. Many
// sheets print the integral itself, and then `xy`, `xz` and `yz` have to be negated.
pub data DataSheet {
  mass: F64,
  center: Vec3,
  xx: F64,
  yy: F64,
  zz: F64,
  xy: F64,
  xz: F64,
  yz: F64,
  volume: F64 = 0.0,
}

pub type Problem = unreal | out_of_range

// A principal moment may exceed the sum of the other two by this fraction of the largest.
const max_excess = 0.01

// The mass is left out, since a bad one has a refusal of its own.
pub spec fn has_real_numbers(sheet: DataSheet) -> Bool {
  sheet.center.is_finite()
    and vec3(sheet.xx, sheet.yy, sheet.zz).is_finite()
    and vec3(sheet.xy, sheet.xz, sheet.yz).is_finite()
    and 0.0 <= sheet.volume <= F64.max_value()
}

// Returns the part in its own axes.
pub fn to_piece(sheet: DataSheet) -> Piece fails Problem {
  claim if succeeds {
    has_real_numbers(sheet) and identical(result.shape.volume, sheet.volume)
  }

  DataSheet { mass, center, xx, yy, zz, xy, xz, yz, volume } = sheet
  tensor = Mat3 { x: vec3(xx, xy, xz), y: vec3(xy, yy, yz), z: vec3(xz, yz, zz) }
  if not (moments.is_finite(tensor) and center.is_finite()) { fail :unreal }
  if not (volume >= 0.0 and volume.is_finite()) { fail :unreal }

  // Scaling by a power of two is exact, and keeps the verdict the same in any units.
  largest = tensor.x.abs().max(tensor.y.abs()).max(tensor.z.abs()).max_abs_component()
  ((_, exponent), (mass_fraction, mass_exponent)) = (largest.frexp(), mass.frexp())
  scaled = map_elements(tensor, entry => entry.ldexp(-exponent))
  real = mended(second_moments(scaled)) else fail :unreal
  covariance = map_elements(real / mass_fraction, entry => entry.ldexp(exponent - mass_exponent))

  if not (is_in_range(mass) and (volume == 0.0 or is_in_range(volume))) { fail :out_of_range }
  if not (largest == 0.0 or is_in_range(diagonal_sum(covariance))) { fail :out_of_range }

  Piece.with_mass(moments.of_covariance(volume, covariance), center, mass)
}

// Returns the mass times the covariance of a body with this inertia tensor.
fn second_moments(tensor: Mat3) -> Mat3 {
  var second = -tensor
  second.x.x = slack(tensor.x.x, tensor.y.y, tensor.z.z) / 2.0
  second.y.y = slack(tensor.y.y, tensor.z.z, tensor.x.x) / 2.0
  second.z.z = slack(tensor.z.z, tensor.x.x, tensor.y.y) / 2.0
  second
}

// Returns a + b - moment. The large terms cancel first, which saves a thin wire's small moment.
fn slack(moment: F64, a: F64, b: F64) -> F64 { (max(a, b) - moment) + min(a, b) }

// A moment's excess over the other two is -2 times the second moment along its axis. So raising
// that to 0 adds half of the excess to each of those two, and keeps the axes. Returns none if an
// excess is too large.
fn mended(second: Mat3) -> Mat3? {
  found = try principal.of(second)
  [long, middle, short] = found.variances

  // Our own rounding mustn't refuse a sheet that's exactly at the limit.
  if -2.0 * short > (max_excess + rounding) * (long + middle) { return none }

  var real = second
  for index, amount in found.variances {
    if amount < 0.0 { real -= outer_square(found.axes[index]) * amount }
  }

  real
}
