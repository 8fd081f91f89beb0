// Adds up the pieces of an assembly.

import math { ExactSum }
import ./moments {
  Mat3, Moments, Quat, Vec3, is_in_range, is_symmetric, map_elements, outer_square, rounding,
}
import ./position { Position }
import ./sums { SymmetricSum, VectorSum }

// A shape that has been turned into the assembly's axes, and has its own origin at `at`. A cavity's
// mass is negative. Each noise is how far rounding may have moved that amount. `variance_noise` is
// only what the piece has on top of the noise that follows from `mass_noise` and its gross spread.
pub data Piece {
  shape: Moments,
  at: Vec3,
  mass: F64,
  volume_noise: F64,
  mass_noise: F64,
  center_noise: F64 = 0.0,
  variance_noise: F64 = 0.0,
}

// The center and the covariance are those of the mass, and not of the volume. Each noise is how far
// rounding may have moved that total. It's large where cavities nearly cancel the solids.
//
// `center_terms` add up to the center, and keep the digits that it has lost if it's far away.
pub data Body {
  volume: F64,
  mass: F64,
  center: Vec3,
  covariance: Mat3,
  volume_noise: F64,
  mass_noise: F64,
  noise: Noise,
  center_terms: (Vec3, Position, Position),
}

// A negative density makes a cavity.
pub inline fn Piece.uniform(shape: Moments, at: Vec3, density: F64) -> Piece {
  volume_noise = rounding * shape.gross_volume
  mass_noise = volume_noise * density.abs()
  Piece { shape, at, mass: density * shape.volume, volume_noise, mass_noise }
}

pub fn Piece.with_mass(shape: Moments, at: Vec3, mass: F64) -> Piece {
  Piece { shape, at, mass, volume_noise: rounding * shape.volume, mass_noise: rounding * mass }
}

// A mass of 1, with no volume and no inertia of its own.
pub fn Piece.point(at: Vec3) -> Piece {
  Piece.with_mass(moments.of_covariance(0.0, outer_square(Vec3.zero())), at, 1.0)
}

// Rotates the piece about the assembly's origin, and then shifts it. `unit` is the same turn, with
// a length of 1. The digits that don't fit in the new `at` go into the anchor.
pub fn Piece.moved(self, turn: Quat, unit: Quat, shift: Vec3) -> Piece {
  turned = @shape.turned(turn, unit)
  (at, rest) = Position.of(@at).turned(turn).split_sum(shift)

  // A turn of 0 degrees rounds nothing, however far away the piece is.
  [x, y, z, _] = turn.parts
  lever = if x == 0.0 and y == 0.0 and z == 0.0 { Vec3.zero() } else { @at }
  noise = position_noise(lever) + position_noise(rest.rounded) + @anchor_noise()
  Piece {
    ..self,
    shape: Moments { ..turned, anchor: turned.anchor.plus(rest) },
    at,
    center_noise: @center_noise + noise,
  }
}

// Scales every mass in the piece by one factor, so that it adds or takes away this much. The factor
// is never worked out, since it could leave the range of floats.
pub fn Piece.weighed(self, mass: F64) -> Piece {
  Piece { ..self, mass: mass.copysign(@mass), mass_noise: @mass_noise / @mass.abs() * mass }
}

fn Piece.volume(self) -> F64 {
  if @mass < 0.0 { -@shape.volume } else { @shape.volume }
}

// How far rounding may have moved a Position. It only matters past about 1e16 times a piece's size.
fn position_noise(near: Vec3) -> F64 { rounding * F64.epsilon() * near.length() }

fn Piece.anchor_noise(self) -> F64 { position_noise(@shape.anchor.rounded) }

// The large terms cancel before anything is rounded to a float, which keeps all the digits of an
// assembly that sits far away.
fn Piece.offset_from(self, other: Piece) -> Vec3 {
  between_anchors = Position.sum(@at, -other.at).plus(@shape.anchor.minus(other.shape.anchor))
  between_anchors.rounded + (@shape.offset - other.shape.offset)
}

// Whether the pieces that have mass are all points, and in one place to within rounding. Their
// totals can't say, since a spread of 0 may have underflowed, or been left by cavities.
pub fn is_one_point(pieces: [Piece]) -> Bool {
  first = pieces.first_where(piece => piece.mass != 0.0) else return false
  pieces.all(piece => piece.mass == 0.0 or piece.is_point_at(first))
}

fn Piece.is_point_at(self, other: Piece) -> Bool {
  (gap, noise) = (@offset_from(other).abs(), @center_noise + other.center_noise)
  @shape.gross_spread == 0.0 and gap.x + gap.y + gap.z <= noise
}

// Returns amount * part / whole. The share comes first so that nothing overflows, unless it's so
// small that it has underflowed. Such a piece can still have most of the inertia, if it's far away.
inline fn share_of(amount: F64, part: F64, whole: F64) -> F64 {
  share = part / whole
  if is_in_range(share.abs()) { amount * share } else { amount * part / whole }
}

// Returns none if the pieces leave no more mass than rounding could explain, and so have no center.
pub fn combine(pieces: [Piece]) -> Body? {
  claim if result is some(whole) { is_symmetric(whole.covariance) }

  var volume = ExactSum.new(), total_mass = ExactSum.new(), volume_noise = 0.0, mass_noise = 0.0
  for piece in pieces {
    volume.add(piece.volume())
    total_mass.add(piece.mass)
    volume_noise += piece.volume_noise
    mass_noise += piece.mass_noise
  }

  mass = total_mass.value()
  if mass <= mass_noise { return none }

  // Massless pieces are left out from here on. Their terms could overflow, and 0 times an infinity
  // isn't 0.
  heaviest = try pieces.max_by(piece => piece.mass)
  offsets = pieces.map(piece => piece.offset_from(heaviest))
  var mean_offset = VectorSum.new()
  for index, piece in pieces {
    if piece.mass == 0.0 { continue }
    mean_offset.add(offsets[index] * (piece.mass / mass))
  }

  center_offset = mean_offset.value()

  // This is the parallel axis theorem, which shifts each piece's spread to the common center.
  var covariance = SymmetricSum.new(), noise = Noise {}, mean_arm = 0.0
  for index, piece in pieces {
    if piece.mass == 0.0 { continue }
    arm = offsets[index] - center_offset
    spread = piece.shape.covariance + outer_square(arm)
    covariance.add(map_elements(spread, element => share_of(element, piece.mass, mass)))
    noise.add(piece, arm, offsets[index], heaviest, mass)
    mean_arm += share_of(arm.length(), piece.mass.abs(), mass)
  }

  // The offsets are rounded in proportion to the heaviest piece's distance. The noise so far covers
  // that, unless it's one of hundreds of pieces, and far from the rest.
  noise.variance = max(noise.variance, 4.0 * F64.epsilon() * center_offset.length() * mean_arm)

  to_center = Position.sum(heaviest.shape.offset, center_offset)
  Body {
    volume: volume.value(),
    mass,
    center: Position.of(heaviest.at).plus(heaviest.shape.anchor).plus(to_center).rounded,
    covariance: covariance.value(),
    volume_noise,
    mass_noise,
    noise,
    center_terms: (heaviest.at, heaviest.shape.anchor, to_center),
  }
}

// Whether rounding in the pieces' positions may have cost the covariance more than half its digits.
pub fn Body.is_misplaced(self) -> Bool { @noise.placement > 1e8 * @noise.spread }

// Returns the whole body, as one piece of a larger assembly. That has all of the body's noise, and
// adds that of one more piece. Multiplying it would make it grow exponentially with the depth.
pub fn Body.to_piece(self) -> Piece {
  (start, anchor, to_center) = @center_terms
  (at, rest) = anchor.split_sum(start)
  shape = moments.of_covariance(@volume, @covariance)
  gross_spread = (@noise.spread + rounding * shape.gross_spread) / (@mass_noise / @mass + rounding)
  Piece {
    shape: Moments { ..shape, anchor: rest.plus(to_center), gross_spread },
    at,
    mass: @mass,
    volume_noise: @volume_noise + rounding * @volume,
    mass_noise: @mass_noise + rounding * @mass,
    center_noise: @noise.center,
    variance_noise: @noise.variance - @noise.spread,
  }
}

// How far rounding may have moved a body's center and its variances. `spread` is the part of
// `variance` that's in proportion to the pieces' `mass_noise`, and `placement` is the part that's
// from their `center_noise`.
pub data Noise { center: F64 = 0.0, variance: F64 = 0.0, spread: F64 = 0.0, placement: F64 = 0.0 }

// `arm` runs to the piece from the center, and `offset` from the heaviest piece. `mass` is the
// body's.
inline fn Noise.add(edit self, piece: Piece, arm: Vec3, offset: Vec3, heaviest: Piece, mass: F64) {
  (distance, weight) = (arm.length(), piece.mass.abs())
  spread = share_of(piece.shape.gross_spread + arm.length_squared(), piece.mass_noise, mass)
  @spread += spread
  @variance += spread

  arm_noise = piece.anchor_noise() + heaviest.anchor_noise()
  @variance += share_of(2.0 * distance * arm_noise + piece.variance_noise, weight, mass)

  // A piece that's out of place takes the center with it, by its share of the mass.
  if piece.center_noise != 0.0 {
    reach = distance + (1.0 - piece.mass / mass).abs() * piece.center_noise
    placement = share_of(2.0 * reach * piece.center_noise, weight, mass)
    @placement += placement
    @variance += placement
  }

  offset_noise = piece.center_noise + piece.anchor_noise() + rounding * offset.max_abs_component()
  @center += share_of(offset_noise, weight, mass) + share_of(distance, piece.mass_noise, mass)
}
