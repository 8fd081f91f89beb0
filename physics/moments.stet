// How a shape's volume is spread, and the formulas for the simple solids.
//
// The spread is kept as a covariance: the mean of r times r transposed, where r runs from the
// center to a point of the shape. Inertia follows from it by additions alone. Going the other way
// takes a subtraction, which would lose the thickness of a thin plate or rod.

import math { pi }
import vectors { vec3 }
import extra/space
import ./position { Position }

pub type Vec3 = vectors.Vec3<F64>
pub type Mat3 = space.Mat3<F64>
pub type Quat = space.Quat<F64>

// A generous estimate of the rounding error in a total, as a fraction of the terms that went into
// it.
pub const rounding: F64 = 64.0 * F64.epsilon()

// The center is at anchor + offset. Keeping those apart saves the digits of a mesh whose vertices
// are far from its origin.
//
// `gross_volume` and `gross_spread` are what the volume and the covariance's trace would have been
// if none of their terms had cancelled. Their rounding errors are in proportion to these.
pub data Moments {
  volume: F64,
  anchor: Position,
  offset: Vec3,
  covariance: Mat3,
  gross_volume: F64,
  gross_spread: F64,
}

// Whether a total stands well clear of the rounding in the terms that went into it.
pub fn is_significant(total: F64, gross: F64) -> Bool { total.abs() > 16.0 * rounding * gross }

// Returns a * b * c, with all its digits even if a * b alone would leave the range of floats.
fn product(a: F64, b: F64, c: F64) -> F64 {
  if is_in_range(a * b) { return a * b * c }

  ((x, i), (y, j), (z, k)) = (a.frexp(), b.frexp(), c.frexp())
  (x * y * z).ldexp(i + j + k)
}

pub fn of_box(size: Vec3) -> Moments {
  centered(product(size.x, size.y, size.z), size * size / 12.0)
}

const root_of_12: F64 = F64(12.0).sqrt()

// Returns the size of the box that has these variances along its sides.
pub fn box_size(variances: Vec3) -> Vec3 {
  claim if 0.0 <= variances.z <= variances.y <= variances.x {
    0.0 <= result.z <= result.y <= result.x
  }

  claim if variances.x > 0.0 and variances.x.is_finite() { result.x > 0.0 and result.x.is_finite() }

  roots = variances.map(F64.sqrt)
  prove if variances.x > 0.0 and variances.x.is_finite() { roots.x <= F64.max_value().sqrt() }
  prove if variances.x > 0.0 and variances.x.is_finite() { 0.0 < roots.x <= 1e160 }
  prove if 0.0 < roots.x <= 1e160 { roots.x * 1.0 <= roots.x * root_of_12 <= 1e160 * root_of_12 }
  prove if 0.0 <= variances.z <= variances.y <= variances.x { 0.0 <= roots.z <= roots.y <= roots.x }
  roots * root_of_12
}

pub fn of_cylinder(radius: F64, height: F64) -> Moments {
  across = radius * radius / 4.0
  centered(product(pi * radius, radius, height), vec3(across, across, height * height / 12.0))
}

pub fn of_sphere(radius: F64) -> Moments {
  variance = radius * radius / 5.0
  centered(4.0 / 3.0 * pi * radius * radius * radius, vec3(variance, variance, variance))
}

fn centered(volume: F64, variances: Vec3) -> Moments {
  of_covariance(volume, Mat3.from_scale(variances))
}

// The center is at the origin.
pub fn of_covariance(volume: F64, covariance: Mat3) -> Moments {
  Moments {
    volume,
    anchor: Position.of(Vec3.zero()),
    offset: Vec3.zero(),
    covariance,
    gross_volume: volume,
    gross_spread: diagonal_sum(covariance),
  }
}

// Rotates the shape about the origin. `unit` is the same turn, with a length of 1.
pub fn Moments.turned(self, turn: Quat, unit: Quat) -> Moments {
  rotation = Mat3.from_quat(unit)
  covariance = rotation.times(@covariance).times(rotation.transpose())

  // Rounding leaves the product slightly asymmetric. Halving first would cost a subnormal number a
  // bit, so that's only done if the sum overflows.
  var symmetric = (covariance + covariance.transpose()) / 2.0
  if not is_finite(symmetric) { symmetric = covariance / 2.0 + covariance.transpose() / 2.0 }

  // The matrix is much faster, and will do if the anchor is within a few sizes of the origin.
  is_near = @anchor.rounded.length_squared() <= 16.0 * @gross_spread
  Moments {
    ..self,
    anchor: if is_near {
      Position.of(rotation.apply(@anchor.rounded))
    } else {
      @anchor.turned(turn)
    },
    offset: rotation.apply(@offset),
    covariance: symmetric,
  }
}

// Returns the inertia tensor, about its center, of a body with this mass and covariance.
pub fn inertia(mass: F64, covariance: Mat3) -> Mat3 {
  var tensor = -covariance
  tensor.x.x = covariance.y.y + covariance.z.z
  tensor.y.y = covariance.x.x + covariance.z.z
  tensor.z.z = covariance.x.x + covariance.y.y
  tensor * mass
}

// Returns v times v transposed.
pub fn outer_square(v: Vec3) -> Mat3 { Mat3 { x: v * v.x, y: v * v.y, z: v * v.z } }

pub inline fn map_elements(matrix: Mat3, f: fn(F64) -> F64) -> Mat3 {
  Mat3 { x: matrix.x.map(f), y: matrix.y.map(f), z: matrix.z.map(f) }
}

// Returns the sum of the diagonal. For a covariance, that's the mean squared distance from the
// center.
pub fn diagonal_sum(matrix: Mat3) -> F64 { matrix.x.x + matrix.y.y + matrix.z.z }

pub fn is_finite(matrix: Mat3) -> Bool {
  matrix.x.is_finite() and matrix.y.is_finite() and matrix.z.is_finite()
}

pub spec fn is_symmetric(m: Mat3) -> Bool {
  identical(m.x.y, m.y.x) and identical(m.y.z, m.z.y) and identical(m.z.x, m.x.z)
}

// Whether a positive amount has escaped both overflow and underflow, with all of its digits.
pub fn is_in_range(amount: F64) -> Bool { F64.smallest_normal() <= amount <= F64.max_value() }
