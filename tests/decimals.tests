// The symmetry of a part whose numbers were written with only so many digits.

import mass { DataSheet, Mesh, Part, Quat, Triangle, Vec3, measure }
import vectors { vec3 }
import /physics/digits as significant { Digits, rounded }
import ./helpers { turn_about }
import ./shapes { box_triangles, box_vertices }

const up = vec3(0.0, 0.0, 1.0)

// These are the tolerances that README.md says to pass.
fn tolerance_for_coordinates(vertices: [Vec3], thickness: F64, _digits: Digits) -> F64 {
  distance = vertices.map(vertex => vertex.length()).max() else 0.0
  max(mass.default_symmetry_tolerance, 2e-7 * distance / thickness)
}

fn tolerance_for_sheet(_sheet: DataSheet, _digits: Digits) -> F64 {
  mass.default_symmetry_tolerance
}

fn written(number: F64, digits: Digits) -> F64 { rounded(number, digits) else panic("it's finite") }

fn written_mesh(vertices: [Vec3], triangles: [Triangle], digits: Digits) -> Part {
  read_back =
    vertices.map(at => vec3(written(at.x, digits), written(at.y, digits), written(at.z, digits)))
  Part { shape: :mesh(Mesh.new(read_back, triangles)), density: 1.0 }
}

test "a cube from a text STL file has no determined axis, at any whole angle" {
  turn = turn_about(up, F64(each(1..=89)).to_radians())
  vertices = box_vertices(vec3(4.0, 4.0, 4.0), vec3(10.0, 10.0, 2.0)).map(at => turn.rotate(at))
  tolerance = tolerance_for_coordinates(vertices, 4.0, 7)
  expect measure([written_mesh(vertices, box_triangles, 7)], tolerance).spin_axes == :undetermined
}

test "a turned cylinder's 4-digit sheet has only one determined axis" {
  turn = Quat { parts: [1.0, 2.0, 3.0, 4.0] }
  sheet = measure([Part { shape: :cylinder(1.0, 3.0), mass: 1.0, turn }]).to_data_sheet(4)
  body = measure([Part { shape: :data_sheet(sheet) }], tolerance_for_sheet(sheet, 4))
  expect body.spin_axes is :only_one(_)
}
