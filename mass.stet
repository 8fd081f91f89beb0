// Computes the volume, center of mass and inertia of an assembly of solids.
//
//     head = mass.Part { shape: :box(0.12, 0.04, 0.04), density: 7850.0, at: vec3(0.0, 0.0, 0.17) }
//     handle = mass.Part { shape: :cylinder(0.015, 0.3), density: 700.0 }
//     hammer = mass.measure([head, handle])
//
// Any consistent units will do. Space is right-handed.

pub module

import ./physics/body { Piece }
import ./physics/moments { Moments, diagonal_sum, is_in_range }

pub type Vec3 = moments.Vec3
pub type Mat3 = moments.Mat3
pub type Quat = moments.Quat

// A box has its full sizes along x, y and z. A cylinder has a radius, and then a full height along
// z. A sphere has a radius. Each is centered on its own origin.
pub type Shape = box(F64, F64, F64) | cylinder(F64, F64) | sphere(F64)

// The shape is rotated about its origin by `turn`, which is normalized first, and then its origin
// is moved to `at`. Where parts overlap, each one counts in full.
pub data Part { shape: Shape, density: F64, at: Vec3 = Vec3.zero(), turn: Quat = Quat.identity() }

// `center` is the center of mass. `inertia` is the tensor about that point, in the assembly's axes,
// so `inertia.apply(angular_velocity)` is the angular momentum.
pub data Properties { volume: F64, mass: F64, center: Vec3, inertia: Mat3 }

// Why an assembly was refused. A number is the position of the part at fault, starting from 0.
pub type Problem = bad_size(Int) | bad_density(Int) | bad_placement(Int) | no_mass | out_of_range

pub Problem is Shown {
  fn text(self) -> Text {
    match self {
      :bad_size(index) => "part {index} needs sizes that are finite and more than 0"
      :bad_density(index) => "part {index} needs a density that's finite and not negative"
      :bad_placement(index) => "part {index} needs a finite position, and a turn that's a rotation"
      :no_mass => "the assembly has no mass"
      :out_of_range => "the assembly is too large or too small for 64-bit floats"
    }
  }
}

// Returns the mass properties of the parts, taken together as one rigid body.
pub fn measure(parts: [Part]) -> Properties fails Problem {
  var pieces = List<Piece>()
  for index, part in parts { pieces.push(part.to_piece(index)) }

  whole = body.combine(pieces) else fail :no_mass
  spread = diagonal_sum(whole.covariance)
  amounts = [whole.volume, whole.mass, spread, whole.mass * spread]
  if not (amounts.all(is_in_range) and whole.center.is_finite()) { fail :out_of_range }

  Properties {
    volume: whole.volume,
    mass: whole.mass,
    center: whole.center,
    inertia: moments.inertia(whole.mass, whole.covariance),
  }
}

fn Part.to_piece(self, index: Int) -> Piece fails Problem {
  shape = @shape.moments() else fail :bad_size(index)
  if not (@density == 0.0 or is_positive(@density)) { fail :bad_density(index) }
  turn = @turn.normalize() else fail :bad_placement(index)
  if not @at.is_finite() { fail :bad_placement(index) }

  has_usable_mass = @density == 0.0 or is_in_range(@density * shape.volume)
  if not (is_in_range(shape.volume) and has_usable_mass) { fail :out_of_range }

  Piece { shape: shape.turned(turn), at: @at, density: @density }
}

// Returns none if a size isn't a positive number.
fn Shape.moments(self) -> Moments? {
  match self {
    :box(x, y, z) if [x, y, z].all(is_positive) => moments.of_box(Vec3 { x, y, z })
    :cylinder(radius, height) if [radius, height].all(is_positive) =>
      moments.of_cylinder(radius, height)
    :sphere(radius) if is_positive(radius) => moments.of_sphere(radius)
    :box(_, _, _) | :cylinder(_, _) | :sphere(_) => none
  }
}

fn is_positive(number: F64) -> Bool { number > 0.0 and number.is_finite() }
