// Adds up the pieces of an assembly.

import math { ExactSum }
import ./moments { Mat3, Moments, Vec3, outer_square }
import ./sums { SymmetricSum, VectorSum }

// A shape that has been turned into the assembly's axes, and has its own origin at `at`.
pub data Piece { shape: Moments, at: Vec3, density: F64 }

// The center and the covariance are those of the mass, and not of the volume.
pub data Body { volume: F64, mass: F64, center: Vec3, covariance: Mat3 }

fn Piece.mass(self) -> F64 { @density * @shape.volume }

// Subtracting the origins first keeps all the digits of an assembly that sits far away.
fn Piece.offset_from(self, other: Piece) -> Vec3 {
  (@at - other.at) + (@shape.center - other.shape.center)
}

// Returns none if the pieces have no mass, and so no center of mass.
pub fn combine(pieces: [Piece]) -> Body? {
  var volume = ExactSum.new(), total_mass = ExactSum.new()
  for piece in pieces {
    volume.add(piece.shape.volume)
    total_mass.add(piece.mass())
  }

  mass = total_mass.value()
  if mass == 0.0 { return none }

  heaviest = try pieces.max_by(piece => piece.mass())
  var mean_offset = VectorSum.new()
  for piece in pieces {
    mean_offset.add(piece.offset_from(heaviest) * (piece.mass() / mass))
  }

  center_offset = mean_offset.value()

  // This is the parallel axis theorem, which shifts each piece's spread to the common center.
  var covariance = SymmetricSum.new()
  for piece in pieces {
    arm = piece.offset_from(heaviest) - center_offset
    covariance.add((piece.shape.covariance + outer_square(arm)) * (piece.mass() / mass))
  }

  Body {
    volume: volume.value(),
    mass,
    center: heaviest.at + (heaviest.shape.center + center_offset),
    covariance: covariance.value(),
  }
}
