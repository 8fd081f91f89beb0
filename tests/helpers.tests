import mass { DataSheet, Mat3, Part, Properties, Quat, Subassembly, Vec3 }
import random { Rng }
import vectors { vec3 }

pub fn is_close(actual: F64, expected: F64, tolerance: F64 = 1e-12) -> Bool {
  (actual - expected).abs() <= tolerance * expected.abs()
}

pub fn is_close_matrix(actual: Mat3, expected: Mat3, tolerance: F64 = 1e-12) -> Bool {
  matrix_size(actual - expected) <= tolerance * matrix_size(expected)
}

fn matrix_size(matrix: Mat3) -> F64 { matrix.x.length() + matrix.y.length() + matrix.z.length() }

// Whether two bodies move in the same way. Their volumes may differ.
pub fn moves_like(actual: Properties, expected: Properties, tolerance: F64 = 1e-12) -> Bool {
  length = expected.center.length() + (matrix_size(expected.inertia) / expected.mass).sqrt()
  is_close(actual.mass, expected.mass, tolerance)
    and (actual.center - expected.center).length() <= tolerance * length
    and is_close_matrix(actual.inertia, expected.inertia, tolerance)
}

pub fn is_same_body(actual: Properties, expected: Properties, tolerance: F64 = 1e-12) -> Bool {
  is_close(actual.volume, expected.volume, tolerance) and moves_like(actual, expected, tolerance)
}

// Each moment only has to be as accurate as the largest.
pub fn has_moments(body: Properties, least: F64, middle: F64, most: F64) -> Bool {
  [x, y, z] = body.principal_moments
  (vec3(x, y, z) - vec3(least, middle, most)).length() <= 1e-12 * most
}

pub fn diagonal(x: F64, y: F64, z: F64) -> Mat3 { Mat3.from_scale(vec3(x, y, z)) }

pub fn turn_about(axis: Vec3, angle: F64) -> Quat {
  Quat.from_axis_angle(axis, angle) else panic("the axis has a length")
}

// Rotates a whole assembly about the origin, and then shifts it.
pub fn moved(parts: [Part], turn: Quat, shift: Vec3) -> List<Part> {
  parts.map(part => Part { ..part, at: turn.rotate(part.at) + shift, turn: turn.times(part.turn) })
}

pub fn group(parts: [Part], turn: Quat = Quat.identity(), at: Vec3 = Vec3.zero()) -> Part {
  Part { shape: :subassembly(Subassembly.new(parts)), turn, at }
}

pub fn random_size(edit rng: Rng) -> F64 { 0.1 + 3.0 * rng.float() }

pub fn random_point(edit rng: Rng) -> Vec3 {
  (vec3(rng.float(), rng.float(), rng.float()) - 0.5) * 10.0
}

pub fn random_turn(edit rng: Rng) -> Quat { turn_about(random_point(edit rng), 7.0 * rng.float()) }

pub fn random_solid(edit rng: Rng) -> Part {
  shape: mass.Shape = match rng.below(3) {
    0 => :box(random_size(edit rng), random_size(edit rng), random_size(edit rng))
    1 => :cylinder(random_size(edit rng), random_size(edit rng))
    else => :sphere(random_size(edit rng))
  }

  Part {
    shape,
    density: random_size(edit rng),
    at: random_point(edit rng),
    turn: random_turn(edit rng),
  }
}

pub fn random_assembly(edit rng: Rng) -> List<Part> {
  var parts = List<Part>()
  for _ in 0..=rng.below(5) { parts.push(random_solid(edit rng)) }
  parts
}

// Any two of the diagonal's entries are so much more than the third that there's nothing to mend.
fn random_sheet(edit rng: Rng) -> DataSheet {
  (on, off) = (random_point(edit rng) + 40.0, random_point(edit rng))
  DataSheet {
    mass: 10.0 * random_size(edit rng),
    center: random_point(edit rng),
    xx: on.x,
    yy: on.y,
    zz: on.z,
    xy: off.x,
    xz: off.y,
    yz: off.z,
    volume: F64(rng.below(3)),
  }
}

pub fn random_part(edit rng: Rng) -> Part {
  solid = random_solid(edit rng)
  weighed = Part { ..solid, density: mass.no_density, mass: 10.0 * random_size(edit rng) }
  match rng.below(4) {
    0 => solid
    1 => weighed
    2 => Part { ..weighed, shape: :data_sheet(random_sheet(edit rng)), mass: none }
    else => Part { ..weighed, shape: :point }
  }
}

// At least one part is a solid, so the assembly has inertia about every axis.
pub fn random_mix(edit rng: Rng) -> List<Part> {
  var parts: List<Part> = [random_solid(edit rng)]
  for _ in 0..rng.below(6) { parts.push(random_part(edit rng)) }
  rng.shuffle(edit parts)
  parts
}

// Returns the same body, with runs of its parts put into subassemblies, up to eight deep. A run
// that can't be measured by itself is left as it is.
pub fn regrouped(parts: [Part], edit rng: Rng) -> List<Part> {
  var grouped = copy parts
  for _ in 0..=rng.below(8) {
    start = rng.below(grouped.size)
    end = start + 1 + rng.below(grouped.size - start)
    use = group(grouped[start..end]) catch _ { continue }
    grouped.remove_range(start, end)
    grouped.insert(start, use)
  }

  grouped
}

// Returns the equivalent box as a part that could stand in for the whole assembly.
pub fn stand_in(body: Properties) -> Part {
  Vec3 { x, y, z } = body.equivalent_box.size
  density = body.mass / (x * y * z)
  Part { shape: :box(x, y, z), density, at: body.center, turn: body.equivalent_box.turn }
}

pub fn as_sheet(body: Properties) -> Part {
  Properties { mass: weight, center, volume, inertia: Mat3 { x, y, z }, .. } = body
  sheet = DataSheet {
    mass: weight,
    center,
    xx: x.x,
    yy: y.y,
    zz: z.z,
    xy: x.y,
    xz: x.z,
    yz: y.z,
    volume,
  }

  Part { shape: :data_sheet(sheet) }
}

pub fn numbers_on(sheet: DataSheet) -> [F64; 11] {
  DataSheet { mass: weight, center, xx, yy, zz, xy, xz, yz, volume } = sheet
  [weight, center.x, center.y, center.z, xx, yy, zz, xy, xz, yz, volume]
}

pub fn entries_on(sheet: DataSheet) -> [F64; 6] {
  [sheet.xx, sheet.yy, sheet.zz, sheet.xy, sheet.xz, sheet.yz]
}

pub fn printed_digits(number: F64) -> Int {
  "{number.abs()}".cut('e').0.replace(".", "").trim_chars("0").size
}

pub fn is_along(axis: Vec3, direction: Vec3) -> Bool {
  is_close(axis.length(), 1.0) and axis.cross(direction).length() <= 1e-9 * direction.length()
}
