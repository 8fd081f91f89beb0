// Tries bodies on both sides of each line between an answer and a refusal. Rounding is allowed
// about 1e-14 of the terms in a total, so the cases are a few times that from their line.

import mass { Mesh, Part, Properties, Quat, Triangle, Vec3, measure }
import random
import vectors { vec3 }
import ./helpers { diagonal, is_close, is_close_matrix, moved, random_turn, turn_about }
import ./shapes { after, box_triangles, box_vertices, flipped }

const cube = Part { shape: :box(2.0, 2.0, 2.0), density: 1.0 }
const directions = [vec3(1.0, 0.0, 0.0), vec3(0.0, 1.0, 0.0), vec3(0.0, 0.0, 1.0)]

// Two cavities of volume 1, on opposite sides of the origin.
fn two_holes(at: Vec3) -> List<Part> {
  hole = Part { shape: :box(1.0, 1.0, 1.0), density: 1.0, at, is_cavity: true }
  [hole, Part { ..hole, at: -at }]
}

// The integral of z squared over the cube is 8/3. Two holes take away 1/6 + 2z², which is all of it
// when they're at this height.
const flattening_height: F64 = F64(1.25).sqrt()

// `overshoot` is how far past that the holes are, as a fraction of it.
fn flattened(overshoot: F64) -> List<Part> {
  [cube] + two_holes(vec3(0.0, 0.0, flattening_height * (1.0 + overshoot)))
}

test "cavities that leave a little thickness are measured" (seed: u32) {
  var rng = random.new(seed)
  body = measure(moved(flattened(-1e-11), random_turn(edit rng), Vec3.zero()))
  expect is_close(body.equivalent_box.size.z, 1e-5, 1e-3)
}

test "cavities that leave less than no thickness are refused" (seed: u32) {
  var rng = random.new(seed)
  parts = moved(flattened(each(6e-14, 1e-12, 1e-9, 1e-3)), random_turn(edit rng), Vec3.zero())
  expect measure(parts) fails :cavity_outside_material
}

test "a thickness that only rounding takes below 0 counts as 0, and the rest is kept" {
  sheet = measure(flattened(1e-14))
  expect sheet.equivalent_box.size.z == 0.0
  expect sheet.principal_moments[0] + sheet.principal_moments[1] == sheet.principal_moments[2]
  expect is_close_matrix(sheet.inertia, diagonal(2.5, 2.5, 5.0))
}

// Six holes take away 1/2 + 2z², and do the same along x and y.
fn collapsed(overshoot: F64) -> List<Part> {
  distance = F64(13.0 / 12.0).sqrt() * (1.0 + overshoot)
  [cube] + directions.flat_map(direction => two_holes(direction * distance))
}

test "cavities that leave all the mass at one point are refused" {
  expect measure(collapsed(each(-2e-14, 0.0, 2e-14))) fails :cavity_outside_material
  expect is_close(measure(collapsed(-1e-12)).equivalent_box.size.x, F64(26e-12).sqrt(), 1e-2)
}

// A cavity that takes all but this fraction of the cube's volume.
fn hollowed(remainder: F64, density: F64) -> List<Part> {
  [cube, Part { shape: :box(2.0, 2.0, 2.0 * (1.0 - remainder)), density, is_cavity: true }]
}

test "a light cavity that leaves mass but no volume is refused" {
  expect measure(hollowed(each(-1e-15, 0.0, 1e-15, 1e-14), 0.5)) fails :cavity_outside_material
  expect is_close(measure(hollowed(1e-13, 0.5)).volume, 8e-13, 1e-2)
}

test "a cavity has to leave more mass than rounding could" {
  expect measure(hollowed(each(-1e-15, 0.0, 1e-15, 1e-14), 1.0)) fails :no_mass
  expect is_close(measure(hollowed(2e-13, 1.0)).mass, 1.6e-12, 1e-2)
}

fn solid(vertices: [Vec3], triangles: [Triangle]) -> Properties {
  measure([Part { shape: :mesh(Mesh.new(vertices, triangles)), density: 1.0 }])
}

// The tilt makes a thin plate's terms cancel, so that its volume is only good to about 1e-16.
fn tilted_plate(thickness: F64) -> List<Vec3> {
  tilt = turn_about(vec3(1.0, 2.0, 3.0), 1.0)
  box_vertices(vec3(1.0, 1.0, thickness)).map(vertex => tilt.rotate(vertex))
}

test "what's left of a mesh has to stand clear of the mesh's own rounding" {
  plate = Part { shape: :mesh(Mesh.new(tilted_plate(1e-8), box_triangles)), density: 1.0 }
  hole = Part { shape: :box(1.0, 1.0, 1e-8 - 1e-15), density: 1.0, is_cavity: true }
  expect measure([plate, hole]) fails :no_mass
  expect measure([plate, Part { ..hole, density: 1e-9 }]) fails :cavity_outside_material
}

test "a thin mesh is measured until rounding could swamp its volume" {
  thickness = each(1e-9, 1e-10, 1e-11, 2e-12)
  expect is_close(solid(tilted_plate(thickness), box_triangles).volume, thickness, 1e-3)
  expect Mesh.new(tilted_plate(5e-14), box_triangles) fails :too_thin
}

test "rounding is counted wherever it comes in a long list of triangles" {
  points = List.filled(each(0, 200), [u32(0), 0, 0])
  expect Mesh.new(tilted_plate(5e-14), box_triangles + points) fails :too_thin

  fin: List<Triangle> = [[8, 0, 1], [8, 1, 0]]
  finned = box_vertices(vec3(1.0, 1.0, 1.0)) + [vec3(1e6 / 3.0, 1e6 / 7.0, 1e6)]
  expect Mesh.new(finned, fin + points + box_triangles) fails :too_thin
}

// The same body as `flattened`, as one mesh with two shells that face inward.
fn flattened_mesh(overshoot: F64) -> Properties {
  (at, unit) = (vec3(0.0, 0.0, flattening_height * (1.0 + overshoot)), vec3(1.0, 1.0, 1.0))
  inward = flipped(box_triangles)
  solid(
    box_vertices(unit * 2.0) + box_vertices(unit, at) + box_vertices(unit, -at),
    box_triangles + after(8, inward) + after(16, inward),
  )
}

test "hollows that leave a mesh less than no thickness are refused" {
  expect is_close(flattened_mesh(-1e-11).equivalent_box.size.z, 1e-5, 1e-2)
  expect flattened_mesh(2e-14).equivalent_box.size.z == 0.0
  expect flattened_mesh(each(1e-12, 1e-9, 1e-3)) fails mass.MeshProblem.inside_out
}

test "totals are refused if they leave the range of floats, though no part does" {
  huge = Part { shape: :box(1e103, 1e103, 1e102), density: 1e-300 }
  expect is_close(measure([huge]).volume, 1e308)
  expect measure([huge, huge]) fails :out_of_range

  faint = Part { shape: :box(1e20, 1.0, 1e-20), density: 1e-305 }
  expect is_close(measure([faint]).mass, 1e-305)
  nearly_all = Part { ..faint, shape: :box(1e20, 0.9999, 1e-20), is_cavity: true }
  expect measure([faint, nearly_all]) fails :out_of_range
}

test "a part whose own volume or mass has underflowed is refused" {
  speck = Part { shape: :box(1e-105, 1e-105, 1e-105), density: 1e300 }
  expect measure([cube, speck]) fails :out_of_range
  expect measure([cube, Part { ..cube, density: 1e-320 }]) fails :out_of_range
}

test "a plate whose largest moment only just overflows is refused" {
  plate = Part {
    shape: :box(15999334110.74291, 1e10, 1.0),
    density: 3.7876591948690886e268,
    turn: Quat {
      parts: [0.43257244207092826, 0.4572181668844163, 0.4327727011134207, 0.16909678226945735],
    },
  }

  expect measure([plate]) fails :out_of_range
}

test "the densest plate that's accepted has finite moments" (seed: u32) {
  var rng = random.new(seed)
  plate = Part {
    shape: :box(1e10 * (1.0 + rng.float()), 1e10, 1.0),
    density: 1.0,
    turn: if rng.below(4) == 0 { Quat.identity() } else { random_turn(edit rng) },
  }

  // Positive floats are in the same order as their bits.
  var accepted = plate.density.bits(), refused = F64.max_value().bits()
  while refused - accepted > 1 {
    middle = accepted + (refused - accepted) / 2
    _ = measure([Part { ..plate, density: F64.from_bits(middle) }]) catch _ {
      refused = middle
      continue
    }

    accepted = middle
  }

  body = measure([Part { ..plate, density: F64.from_bits(accepted) }])
  expect is_close(body.principal_moments[2], F64.max_value())
  expect [body.inertia.x, body.inertia.y, body.inertia.z].all(column => column.is_finite())
}
