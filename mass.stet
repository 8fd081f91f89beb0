// Computes the volume, center of mass, inertia and spin axes of an assembly of solids, closed
// meshes, point masses, bought-in parts and subassemblies.
//
//     head = mass.Part { shape: :box(0.12, 0.04, 0.04), density: 7850.0, at: vec3(0.0, 0.0, 0.17) }
//     handle = mass.Part { shape: :cylinder(0.015, 0.3), density: 700.0 }
//     hammer = mass.measure([head, handle])
//
// Any consistent units will do. Space is right-handed.

pub module

must not panic

part promises

import big
import ./mesh/exact { determinant_sum }
import ./mesh/edges { are_within, is_closed, lists_unmatched }
import ./mesh/mesh
import ./mesh/weld as welding { is_weld }
import ./physics/body { Body, Piece }
import ./physics/digits as significant { Digits, max_digits, rounded }
import ./physics/moments {
  Moments, diagonal_sum, is_finite, is_in_range, is_symmetric, outer_square, rounding,
}
import ./physics/moves { is_moved_from, made_real }
import ./physics/principal {
  Principal, axes_are_units, is_descending, is_unit, is_right_handed_frame, keeps_signs,
  points_forward,
}
import ./physics/rotations { has_direction, has_length_one }
import ./physics/sheets { entries_of, has_real_numbers, is_real }

pub type Vec3 = moments.Vec3
pub type Mat3 = moments.Mat3
pub type Quat = moments.Quat

// Make a Mesh with `Mesh.new(vertices, triangles)` or `Mesh.from_integers(vertices, triangles)`.
// Both may fail with a MeshProblem.
pub type Mesh = mesh.Mesh
pub type MeshProblem = mesh.Problem
pub type Triangle = edges.Triangle
pub type IntegerVertex = exact.IntegerVertex
pub type Edge = edges.Edge

// A bought-in part's mass, center, inertia and volume. Check the signs of `xy`, `xz` and `yz`,
// since many sheets use the opposite ones.
pub type DataSheet = sheets.DataSheet

// Parts that have been checked and summed by `Subassembly.new(parts)`. It keeps only their totals,
// so it's cheap to copy, and each use costs the same however many parts it holds.
pub type Subassembly { piece: Piece }

// A box has its full sizes along x, y and z. A cylinder has a radius, and then a full height along
// z. A sphere has a radius. Those three are centered on their own origin, and a mesh is wherever
// its vertices put it. Those four are the solids, and only a solid can be a cavity.
//
// A point is at its own origin. It has the part's `mass`, and no volume or inertia of its own. A
// data sheet has its own mass, so its part has neither a `mass` nor a `density`. A subassembly's
// origin is the one that its parts were placed from. If its part has a `mass`, every mass inside is
// scaled by one factor to make that the total.
pub type Shape =
  | box(F64, F64, F64)
  | cylinder(F64, F64)
  | sphere(F64)
  | mesh(Mesh)
  | point
  | data_sheet(DataSheet)
  | subassembly(Subassembly)

// The shape is rotated about its origin by `turn`, which is normalized first, and then its origin
// is moved to `at`. Where parts overlap, each one counts in full.
//
// A solid has a `density`, or if it was weighed, a `mass` in place of that.
//
// A cavity is subtracted. Its density is that of the material it's cut from, or its mass is what it
// takes away. It should lie inside that material. Make a hole that crosses two materials from two
// cavities.
pub data Part {
  shape: Shape,
  density: F64 = no_density,
  mass: F64? = none,
  at: Vec3 = Vec3.zero(),
  turn: Quat = Quat.identity(),
  is_cavity: Bool = false,
}

// The density of a part that wasn't given one. No material has it, so a solid whose density was
// forgotten is refused. The field isn't optional, since callers read it as a number.
pub const no_density: F64 = -F64.infinity()

// `center` is the center of mass. `inertia` is the tensor about that point, in the assembly's axes,
// so `inertia.apply(angular_velocity)` is the angular momentum.
// `principal_moments` are the moments of inertia about the spin axes, with the smallest first.
pub data Properties {
  volume: F64,
  mass: F64,
  center: Vec3,
  inertia: Mat3,
  principal_moments: [F64; 3],
  spin_axes: SpinAxes,
  equivalent_box: EquivalentBox,
}

// The principal axes: the directions through the center about which the body spins without
// wobbling. Each is a unit vector.
//
// - `determined` has all three, in the order of `principal_moments`. They make a right-handed
//   frame.
// - `only_one` means that two moments are equal, as a wheel's are. It has the axis of the other
//   moment, and every direction at right angles to that is a spin axis too.
// - `undetermined` means that all three are equal, as a cube's are, so any direction will do.
pub type SpinAxes = determined([Vec3; 3]) | only_one(Vec3) | undetermined

// A uniform box with the assembly's mass and center, this size and this turn has the same inertia.
// Its sides are in the order of `principal_moments`, so x is the longest. Where the spin axes
// aren't all determined, `turn` is one of the many that would do.
pub data EquivalentBox { size: Vec3, turn: Quat }

// This is loose enough to see the symmetry of a shape whose coordinates were once 32-bit floats,
// but only if they're at most about five times its thickness. Rounding bends a shape that's farther
// from the origin, or more slender, by more than this. So does writing its coordinates with 7
// digits, or rounding its data sheet. README.md says what to pass then.
pub const default_symmetry_tolerance = 1e-6

// Why an assembly was refused. A number is the position of the part at fault, starting from 0.
// `cavity_outside_material` also covers cavities that leave so little that rounding could explain
// the volume or the inertia, since the totals can't tell the two apart.
pub type Problem =
  | bad_size(Int)
  | bad_density(Int)
  | unused_density(Int)
  | bad_mass(Int)
  | bad_data_sheet(Int)
  | bad_placement(Int)
  | bad_cavity(Int)
  | massless_cavity(Int)
  | no_mass
  | all_at_one_point
  | cavity_outside_material
  | out_of_range

pub Problem is Shown {
  fn text(self) -> Text {
    match self {
      :bad_size(index) => "part {index} needs sizes that are finite and more than 0"
      :bad_density(index) => "part {index} needs a density that's finite and not negative"
      :unused_density(index) => "part {index} has a mass, so it can't have a density too"
      :bad_mass(index) =>
        "part {index} needs one finite mass, not negative, and not 0 for a cavity or a data sheet"
      :bad_data_sheet(index) => "part {index} has a data sheet that no real body could have"
      :bad_placement(index) => "part {index} needs a finite position, and a turn that's a rotation"
      :bad_cavity(index) => "part {index} can't be a cavity, since it isn't a solid shape"
      :massless_cavity(index) => "cavity {index} needs the density of the material it's cut from"
      :no_mass => "the assembly has no mass, or its cavities take all of it"
      :all_at_one_point => "the assembly has all its mass at one point, and so has no inertia"
      :cavity_outside_material =>
        "a cavity takes material that isn't there, or leaves too little to measure"
      :out_of_range => "the assembly is too large or too small for 64-bit floats"
    }
  }
}

// Why a result wasn't turned into a data sheet. `too_few_digits` means that rounding left an
// inertia that no real body has, and that no step in the last digits would mend.
pub type SheetProblem = bad_digits | too_few_digits | out_of_range

pub SheetProblem is Shown {
  fn text(self) -> Text {
    match self {
      :bad_digits => "a data sheet needs 1 to 15 significant digits"
      :too_few_digits => "no real body could have the rounded inertia, so it needs more digits"
      :out_of_range => "the rounded data sheet is too large or too small for 64-bit floats"
    }
  }
}

// Returns the mass properties of the parts, taken together as one rigid body.
//
// Two principal moments count as equal if the matching sides of the equivalent box differ by no
// more than `symmetry_tolerance` times the longer one, or by no more than rounding could explain.
pub fn measure(parts: [Part], symmetry_tolerance: F64 = default_symmetry_tolerance) -> Properties
    fails Problem {
  require 0.0 <= symmetry_tolerance < 1.0

  claim if succeeds {
    every part in parts { is_valid(part) }
  }

  claim if fails problem { is_true_of(parts, problem) }
  claim if succeeds { has_real_totals(result) }
  claim if succeeds and result.volume == 0.0 {
    every part in parts { has_no_volume(part.shape) }
  }

  claim if succeeds { has_real_inertia(result.inertia) }
  claim if succeeds { has_real_moments(result.principal_moments) }
  claim if succeeds { is_real_box(result.equivalent_box) }
  claim if succeeds and result.spin_axes is :determined(axes) {
    is_right_handed_frame(axes) and points_forward(axes[0]) and points_forward(axes[1])
  }

  claim if succeeds and result.spin_axes is :only_one(axis) { is_unit(axis) }

  assemble(parts, symmetry_tolerance).properties
}

// Fails just when `measure(parts)` would, with the same problem.
pub fn Subassembly.new(parts: [Part]) -> Subassembly fails Problem {
  claim if succeeds and has_no_volume(:subassembly(result)) {
    every part in parts { has_no_volume(part.shape) }
  }

  Subassembly { piece: assemble(parts, default_symmetry_tolerance).whole.to_piece() }
}

// Returns the totals as a data sheet in the assembly's axes, with the signs of `inertia`. Each
// number is rounded to the nearest with 1 to 15 significant `digits`, and a tie goes away from
// zero. With up to 10 digits, a number within 1e-12 of its own size from a tie counts as that tie.
//
// Dust becomes 0. That's an entry off the diagonal below 1e-12 of the largest principal moment, or
// a coordinate of the center below 1e-12 of the equivalent box's longest side.
//
// The sheet is always a real body's. If the nearest numbers aren't, as few entries of the tensor as
// will do are each moved one step in their last digit. 15 digits are always enough for that.
pub fn Properties.to_data_sheet(self, digits: Int) -> DataSheet fails SheetProblem {
  claim (fails :bad_digits) == (digits < 1 or digits > 15)
  claim if succeeds {
    is_sheet_of(self, digits, 1e-12, result)
      or (digits == 15 and is_unreal_without_dust(self) and is_sheet_of(self, digits, 0.0, result))
  }

  claim if succeeds {
    result.mass > 0.0 and has_real_numbers(result) and is_real(entries_of(result))
  }

  claim if succeeds { measure([Part { shape: :data_sheet(result) }]) succeeds }

  count = Digits.of(digits) else fail :bad_digits
  var real = made_real(@nearest_sheet(count, dust_fraction) else fail :out_of_range, count)

  // Setting an entry to 0 as dust can itself leave an excess of up to 2e-12. With no more digits to
  // ask for, the entry has to stay.
  if real is none and count == max_digits {
    real = made_real(@nearest_sheet(count, 0.0) else fail :out_of_range, count)
  }

  sheet = real else fail :too_few_digits

  // Every sheet has to be accepted as a part, and rounding can take one out of range.
  _ = measure([Part { shape: :data_sheet(sheet) }]) catch _ { fail :out_of_range }

  sheet
}

// Returns exactly six times the volume of a closed mesh, which is a whole number if the vertices
// are. It's negative if the mesh is inside out, and 0 if it's flat or empty. It fails only with
// `bad_triangle` or `unmatched_edges`.
pub fn six_times_volume(vertices: [IntegerVertex], triangles: [Triangle]) -> big.Integer
    fails MeshProblem {
  claim succeeds == (are_within(triangles, vertices.size) and is_closed(triangles))
  claim if succeeds { result.value() == determinant_sum(vertices, triangles) }
  claim if are_within(triangles, vertices.size) and not is_closed(triangles) {
    fails :unmatched_edges(listed) and lists_unmatched(listed, triangles)
  }

  mesh.six_times_volume(vertices, triangles)
}

// Returns the triangles, renumbered so that corners at exactly the same position share one vertex.
// Use it on a mesh that gives each face its own vertices, as an STL file does. The vertices keep
// their numbers.
pub fn weld(vertices: [Vec3], triangles: [Triangle]) -> List<Triangle> fails MeshProblem {
  claim succeeds
    == (vertices.all(vertex => vertex.is_finite()) and are_within(triangles, vertices.size))
  claim if succeeds { is_weld(result, vertices, triangles) }

  welding.floats(vertices, triangles)
}

// Like `weld`, for integer vertices.
pub fn weld_integers(vertices: [IntegerVertex], triangles: [Triangle]) -> List<Triangle>
    fails MeshProblem {
  claim succeeds == are_within(triangles, vertices.size)
  claim if succeeds { is_weld(result, vertices, triangles) }

  welding.by_position(vertices, triangles)
}

const dust_fraction = 1e-12

// An entry is dust below `entry_fraction` of the largest moment. Returns none if a rounded number
// isn't finite.
fn Properties.nearest_sheet(self, digits: Digits, entry_fraction: F64) -> DataSheet? {
  claim if result is some(sheet) { is_nearest_to(self, digits, entry_fraction, sheet) }

  Mat3 { x, y, z } = @inertia
  least_entry = entry_fraction * @principal_moments[2]
  least_offset = dust_fraction * @equivalent_box.size.x
  DataSheet {
    mass: try rounded(@mass, digits),
    center: Vec3 {
      x: try rounded(without_dust(@center.x, least_offset), digits),
      y: try rounded(without_dust(@center.y, least_offset), digits),
      z: try rounded(without_dust(@center.z, least_offset), digits),
    },
    xx: try rounded(x.x, digits),
    yy: try rounded(y.y, digits),
    zz: try rounded(z.z, digits),
    xy: try rounded(without_dust(x.y, least_entry), digits),
    xz: try rounded(without_dust(x.z, least_entry), digits),
    yz: try rounded(without_dust(y.z, least_entry), digits),
    volume: try rounded(@volume, digits),
  }
}

fn without_dust(number: F64, least: F64) -> F64 {
  if number.abs() < least { 0.0 } else { number }
}

data Assembly { properties: Properties, whole: Body }

fn assemble(parts: [Part], symmetry_tolerance: F64) -> Assembly fails Problem {
  proved require 0.0 <= symmetry_tolerance < 1.0

  var pieces = List<Piece>()
  pieces.reserve(parts.size)
  for index, part in parts {
    invariant pieces.size == index
    invariant every i in 0..index {
      if pieces[i].shape.volume == 0.0 { has_no_volume(parts[i].shape) }
    }

    pieces.push(part.to_piece(index))
  }

  whole = body.combine(pieces) else fail :no_mass
  if body.is_one_point(pieces) { fail :all_at_one_point }
  if whole.is_misplaced() { fail :out_of_range }
  if not (is_in_range(whole.noise.variance) and whole.center.is_finite()) { fail :out_of_range }

  found = principal.of(whole.covariance) else fail :out_of_range
  proof axes_are_units(found.axes)
  if not could_be_real(whole, found) { fail :cavity_outside_material }
  check_volume(whole, pieces)

  // The last of these is the noise that the totals would have if they came back as a data sheet.
  spread = diagonal_sum(whole.covariance)
  if not [whole.mass, whole.mass * spread, rounding * spread].all(is_in_range) {
    fail :out_of_range
  }

  // Rounding can make a moment a little more than the mass times the spread, so it may still
  // overflow.
  properties = describe(whole, found, symmetry_tolerance)
  if not (is_in_range(properties.principal_moments[2]) and is_finite(properties.inertia)) {
    fail :out_of_range
  }

  Assembly { properties, whole }
}

// Real matter is spread out with no negative variance in any direction.
fn could_be_real(whole: Body, found: Principal) -> Bool {
  [long, _, short] = found.variances
  long > whole.noise.variance and short >= -whole.noise.variance
}

// An assembly needn't have any volume, but cavities can't take all that there is.
fn check_volume(whole: Body, pieces: [Piece]) fails Problem {
  if whole.volume == 0.0 and pieces.all(piece => piece.shape.volume == 0.0) { return }
  if not (whole.volume > whole.volume_noise) { fail :cavity_outside_material }
  if not is_in_range(whole.volume) { fail :out_of_range }
}

fn describe(whole: Body, found: Principal, symmetry_tolerance: F64) -> Properties {
  proved require is_right_handed_frame(found.axes), is_descending(found.variances)
  proved require is_in_range(whole.mass), found.variances[0] > 0.0
  proved require 0.0 <= symmetry_tolerance < 1.0,
    is_in_range(whole.noise.variance),
    found.variances[2] >= -whole.noise.variance
  proved require is_symmetric(whole.covariance), keeps_signs(found, whole.covariance)

  claim if is_in_range(result.principal_moments[2]) { has_real_moments(result.principal_moments) }
  claim if is_in_range(result.principal_moments[2]) { is_real_box(result.equivalent_box) }
  claim if is_in_range(result.principal_moments[2]) and is_finite(result.inertia) {
    has_real_inertia(result.inertia)
  }

  // A variance across a very thin body can be below 0 by less than the noise. It counts as 0, in
  // the tensor too, so that no moment of inertia is ever negative.
  [first, second, third] = found.variances
  (long, middle, short) = (max(first, 0.0), max(second, 0.0), max(third, 0.0))
  covariance = if third < 0.0 {
    flat_covariance(found.axes, long, middle)
  } else {
    whole.covariance
  }

  prove if not second.is_nan() { 0.0 <= short <= middle <= long and long > 0.0 }
  prove if is_in_range(whole.mass * (long + middle)) { long.is_finite() and middle.is_finite() }

  // Rounding never reverses an order, so the moments are in the opposite one to the variances.
  prove if not second.is_nan() { 0.0 <= middle + short <= long + short <= long + middle }

  Properties {
    volume: whole.volume,
    mass: whole.mass,
    center: whole.center,
    inertia: moments.inertia(whole.mass, covariance),
    principal_moments: [
      whole.mass * (middle + short),
      whole.mass * (long + short),
      whole.mass * (long + middle),
    ],
    spin_axes: spin_axes(found, symmetry_tolerance, whole.noise.variance),
    equivalent_box: EquivalentBox {
      size: moments.box_size(Vec3 { x: long, y: middle, z: short }),
      turn: rotations.onto(found.axes),
    },
  }
}

// Returns the covariance of a body with these variances along the first two axes, and no thickness.
fn flat_covariance(axes: [Vec3; 3], long: F64, middle: F64) -> Mat3 {
  proved require is_right_handed_frame(axes)

  claim if 0.0 <= middle <= long <= F64.max_value() {
    is_symmetric(result) and result.x.x >= 0.0 and result.y.y >= 0.0 and result.z.z >= 0.0
  }

  outer_square(axes[0]) * long + outer_square(axes[1]) * middle
}

// `noise` is how far rounding may have moved a variance.
fn spin_axes(found: Principal, tolerance: F64, noise: F64) -> SpinAxes {
  proved require 0.0 <= tolerance < 1.0, is_in_range(noise), found.variances[2] >= -noise
  proved require is_descending(found.variances)

  // An axis is only named if no other axis's variance is within rounding of its own.
  spec is_first_apart = not (found.variances[0] <= found.variances[1] + noise)
  spec is_last_apart = not (found.variances[1] <= found.variances[2] + noise)

  claim if result is :determined(_) { is_first_apart and is_last_apart }
  claim if result is :only_one(axis) {
    (is_first_apart and identical(axis, found.axes[0]))
      or (is_last_apart and identical(axis, found.axes[2]))
  }

  [long, middle, short] = found.variances
  match (is_tie(long, middle, tolerance, noise), is_tie(middle, short, tolerance, noise)) {
    (false, false) => :determined(found.axes)
    (false, true) => :only_one(found.axes[0])
    (true, false) => :only_one(found.axes[2])
    (true, true) => :undetermined
  }
}

// The tolerance is for the sides of a box, and a variance goes as the square of a side.
fn is_tie(larger: F64, smaller: F64, tolerance: F64, noise: F64) -> Bool {
  proved require 0.0 <= tolerance < 1.0

  claim if 0.0 <= smaller + noise and larger <= smaller + noise { result }

  larger * (1.0 - tolerance) * (1.0 - tolerance) <= smaller + noise
}

fn Part.to_piece(self, index: Int) -> Piece fails Problem {
  claim if succeeds { is_valid(self) }
  claim if succeeds and result.shape.volume == 0.0 { has_no_volume(@shape) }

  if not @shape.has_positive_sizes() { fail :bad_size(index) }
  if @is_cavity and not @shape.is_solid() { fail :bad_cavity(index) }
  @check_amount(index)

  unit = rotations.normalized(@turn) else fail :bad_placement(index)
  if not @at.is_finite() { fail :bad_placement(index) }

  piece = match @shape {
    :box(x, y, z) => @solid_piece(moments.of_box(Vec3 { x, y, z }), unit)
    :cylinder(radius, height) => @solid_piece(moments.of_cylinder(radius, height), unit)
    :sphere(radius) => @solid_piece(moments.of_sphere(radius), unit)
    :mesh(closed) => @solid_piece(mesh.moments_of(closed), unit)
    :point => Piece.point(@at)
    :data_sheet(sheet) => sheet_piece(sheet, index).moved(@turn, unit, @at)
    :subassembly(group) => group.piece.moved(@turn, unit, @at)
  }

  mass = @mass else return piece
  if not (mass == 0.0 or is_in_range(mass)) { fail :out_of_range }

  piece.weighed(mass)
}

// A weighed solid is given a density of 1 here, and is scaled afterward.
inline fn Part.solid_piece(self, shape: Moments, unit: Quat) -> Piece fails Problem {
  density = if @mass is none { @density } else { 1.0 }
  has_usable_mass = density == 0.0 or is_in_range(density * shape.volume)
  if not (is_in_range(shape.volume) and has_usable_mass) { fail :out_of_range }

  Piece.uniform(shape.turned(@turn, unit), @at, if @is_cavity { -density } else { density })
}

fn sheet_piece(sheet: DataSheet, index: Int) -> Piece fails Problem {
  sheets.to_piece(sheet) catch problem {
    match problem {
      :unreal => fail :bad_data_sheet(index)
      :out_of_range => fail :out_of_range
    }
  }
}

// Checks that the part says how much matter it has, and in only one way.
fn Part.check_amount(self, index: Int) fails Problem {
  if not @has_good_mass() { fail :bad_mass(index) }
  if @mass is not none or not @shape.is_solid() {
    if @density != no_density { fail :unused_density(index) }
    return
  }

  if not (@density == 0.0 or is_positive(@density)) { fail :bad_density(index) }

  // Whoever writes this means "empty", and would otherwise get a body with no hole in it.
  if @is_cavity and @density == 0.0 { fail :massless_cavity(index) }
}

fn Part.has_good_mass(self) -> Bool {
  if @shape is :data_sheet(sheet) { return is_positive(sheet.mass) and @mass is none }

  mass = @mass else return @shape is not :point
  is_positive(mass) or (mass == 0.0 and not @is_cavity)
}

fn Shape.is_solid(self) -> Bool {
  match self {
    :box(_, _, _) | :cylinder(_, _) | :sphere(_) | :mesh(_) => true
    :point | :data_sheet(_) | :subassembly(_) => false
  }
}

fn Shape.has_positive_sizes(self) -> Bool {
  match self {
    :box(x, y, z) => [x, y, z].all(is_positive)
    :cylinder(radius, height) => [radius, height].all(is_positive)
    :sphere(radius) => is_positive(radius)
    :mesh(_) | :point | :data_sheet(_) | :subassembly(_) => true
  }
}

fn is_positive(number: F64) -> Bool { number > 0.0 and number.is_finite() }
