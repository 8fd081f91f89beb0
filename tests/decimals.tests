// The symmetry of a part whose numbers were written with only so many digits.

import mass { DataSheet, Mesh, Part, Quat, Shape, SpinAxes, Triangle, Vec3, measure }
import random { Rng }
import vectors { vec3 }
import /physics/digits as significant { Digits, rounded }
import ./helpers { random_turn, turn_about }
import ./shapes { after, box_triangles, box_vertices, flipped, tetrahedron_triangles, top }

const up = vec3(0.0, 0.0, 1.0)

// These are the tolerances that README.md says to pass.
fn tolerance_for_coordinates(vertices: [Vec3], thickness: F64, digits: Digits) -> F64 {
  distance = vertices.map(vertex => vertex.length()).max() else 0.0
  F64.from_decimal(2, 1 - digits) * distance / thickness
}

fn tolerance_for_sheet(sheet: DataSheet, digits: Digits) -> F64 {
  [least, _, most] = measure([Part { shape: :data_sheet(sheet) }]).principal_moments
  F64.from_decimal(4, 1 - min(digits, 12)) * most / least
}

fn written(number: F64, digits: Digits) -> F64 { rounded(number, digits) else panic("it's finite") }

fn written_mesh(vertices: [Vec3], triangles: [Triangle], digits: Digits) -> Part {
  read_back =
    vertices.map(at => vec3(written(at.x, digits), written(at.y, digits), written(at.z, digits)))
  Part { shape: :mesh(Mesh.new(read_back, triangles)), density: 1.0 }
}

test "a cube from a text STL file has no determined axis, at any whole angle" {
  turn = turn_about(up, F64(each(1..=89)).to_radians())
  vertices = box_vertices(vec3(4.0, 4.0, 4.0), vec3(10.0, 10.0, 2.0)).map(at => turn.rotate(at))
  tolerance = tolerance_for_coordinates(vertices, 4.0, 7)
  expect measure([written_mesh(vertices, box_triangles, 7)], tolerance).spin_axes == :undetermined
}

test "a turned cylinder's 4-digit sheet has only one determined axis" {
  turn = Quat { parts: [1.0, 2.0, 3.0, 4.0] }
  sheet = measure([Part { shape: :cylinder(1.0, 3.0), mass: 1.0, turn }]).to_data_sheet(4)
  body = measure([Part { shape: :data_sheet(sheet) }], tolerance_for_sheet(sheet, 4))
  expect body.spin_axes is :only_one(_)
}

fn axis_count(axes: SpinAxes) -> Int {
  match axes {
    :determined(_) => 3
    :only_one(_) => 1
    :undetermined => 0
  }
}

// A loose tolerance may hide an axis that's really there, but it mustn't leave a false one.
fn expect_axes(part: Part, tolerance: F64, count: Int) {
  if tolerance >= 1.0 { return }

  found = axis_count(measure([part], tolerance).spin_axes)
  expect found <= count
  if tolerance < 0.1 { expect found == count }
}

data Symmetric { vertices: List<Vec3>, triangles: List<Triangle>, thickness: F64, axis_count: Int }

fn symmetric_mesh(edit rng: Rng) -> Symmetric {
  (cube, thin) = (box_vertices(vec3(1.0, 1.0, 1.0)), 0.5 * F64(0.01).pow(rng.float()))
  match rng.below(6) {
    0 => Symmetric { vertices: cube, triangles: box_triangles, thickness: 1.0, axis_count: 0 }
    1 => Symmetric {
      vertices: [cube[0], cube[5], cube[3], cube[6]],
      triangles: tetrahedron_triangles,
      thickness: 1.0,
      axis_count: 0,
    }
    2 => Symmetric {
      vertices: cube + cube.map(at => at * (1.0 - thin)),
      triangles: box_triangles + after(8, flipped(box_triangles)),
      thickness: thin / 2.0,
      axis_count: 0,
    }
    3 => {
      (vertices, triangles) = top(3 + u32(rng.below(6)))
      Symmetric { vertices, triangles, thickness: 1.5, axis_count: 1 }
    }
    else => {
      vertices = box_vertices(vec3(thin, [thin, 1.0][rng.below(2)], 1.0))
      Symmetric { vertices, triangles: box_triangles, thickness: thin, axis_count: 1 }
    }
  }
}

// Rounding is coarsest just past a power of ten, so the size is drawn from a whole decade.
test "the tolerance for written coordinates finds just a shape's own axes" (seed: u32) {
  var rng = random.new(seed)
  for digits in 3..=15 {
    (shape, turn) = (symmetric_mesh(edit rng), random_turn(edit rng))
    shift = random_turn(edit rng).rotate(up) * (F64(1000.0).pow(rng.float().powi(2)) - 1.0)
    scale = F64(10.0).pow(rng.float())
    vertices = shape.vertices.map(at => (turn.rotate(at) + shift) * scale)
    tolerance = tolerance_for_coordinates(vertices, shape.thickness * scale, digits)
    if tolerance < 1.0 {
      expect_axes(written_mesh(vertices, shape.triangles, digits), tolerance, shape.axis_count)
    }
  }
}

test "the tolerance for a rounded sheet finds just its body's own axes" (seed: u32) {
  var rng = random.new(seed)
  thin = 0.3 * F64(1e-6).pow(rng.float().powi(2))
  (shape, count) =
    each((Shape.cylinder(thin, 2.0), 1), (:cylinder(1.0, thin), 1), (:sphere(1.0), 0))
  turn = each(random_turn(edit rng), turn_about(vec3(1.0, 1.0, 0.0), F64(1e-7).pow(rng.float())))
  body = measure([Part { shape, mass: F64(10.0).pow(rng.float()), turn }])
  for digits in 1..=15 {
    sheet = body.to_data_sheet(digits) catch :too_few_digits { continue }
    expect_axes(Part { shape: :data_sheet(sheet) }, tolerance_for_sheet(sheet, digits), count)
  }
}
