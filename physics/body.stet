// Adds up the pieces of an assembly.

import math { ExactSum }
import ./moments { Mat3, Moments, Vec3, diagonal_sum, outer_square, rounding }
import ./sums { SymmetricSum, VectorSum }

// A shape that has been turned into the assembly's axes, and has its own origin at `at`.
pub data Piece { shape: Moments, at: Vec3, density: F64, is_cavity: Bool }

// The center and the covariance are those of the mass, and not of the volume. Each noise is how far
// rounding may have moved that total. It's large where cavities nearly cancel the solids.
pub data Body {
  volume: F64,
  mass: F64,
  center: Vec3,
  covariance: Mat3,
  volume_noise: F64,
  variance_noise: F64,
}

fn Piece.volume(self) -> F64 {
  if @is_cavity { -@shape.volume } else { @shape.volume }
}

fn Piece.mass(self) -> F64 { @density * @volume() }

// Subtracting the origins first keeps all the digits of an assembly that sits far away.
fn Piece.offset_from(self, other: Piece) -> Vec3 {
  (@at - other.at) + (@shape.center - other.shape.center)
}

// Returns none if the pieces leave no more mass than rounding could explain, and so have no center.
pub fn combine(pieces: [Piece]) -> Body? {
  var volume = ExactSum.new(), total_mass = ExactSum.new(), volume_noise = 0.0, mass_noise = 0.0
  for piece in pieces {
    volume.add(piece.volume())
    total_mass.add(piece.mass())
    volume_noise += rounding * piece.shape.volume
    mass_noise += rounding * piece.shape.volume * piece.density
  }

  mass = total_mass.value()
  if mass <= mass_noise { return none }

  heaviest = try pieces.max_by(piece => piece.mass())
  var mean_offset = VectorSum.new()
  for piece in pieces {
    mean_offset.add(piece.offset_from(heaviest) * (piece.mass() / mass))
  }

  center_offset = mean_offset.value()

  // This is the parallel axis theorem, which shifts each piece's spread to the common center.
  var covariance = SymmetricSum.new(), gross_spread = 0.0
  for piece in pieces {
    arm = piece.offset_from(heaviest) - center_offset
    shifted = piece.shape.covariance + outer_square(arm)
    share = piece.mass() / mass
    covariance.add(shifted * share)
    gross_spread += diagonal_sum(shifted) * share.abs()
  }

  Body {
    volume: volume.value(),
    mass,
    center: heaviest.at + (heaviest.shape.center + center_offset),
    covariance: covariance.value(),
    volume_noise,
    variance_noise: rounding * gross_spread,
  }
}
