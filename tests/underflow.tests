// Tries bodies whose totals are in the range of floats, though a step on the way to them may not
// be.

import mass { Mesh, Part, measure }
import math { pi }
import vectors { vec3 }
import ./helpers { is_close }
import ./shapes { box_triangles, box_vertices }

test "a wire whose cross section underflows has the right volume" {
  box = measure([Part { shape: :box(3e-162, 1.1e-162, 1e100), density: 1.0 }])
  expect is_close(box.volume, 3.3e-224)

  cylinder = measure([Part { shape: :cylinder(1e-162, 1e100), density: 1.0 }])
  expect is_close(cylinder.volume, pi * 1e-224)
}

test "a mesh whose cross section underflows is refused" {
  expect Mesh.new(box_vertices(vec3(3e-162, 1.1e-162, 1e100)), box_triangles) fails :too_thin
}

test "a far part whose share of the mass underflows still adds its inertia" {
  body = measure([
    Part { shape: :box(1e-10, 1e-10, 1e-10), density: 1e300 },
    Part { shape: :box(1.0, 1.0, 1.0), density: 1e-56, at: vec3(1e154, 0.0, 0.0) },
  ])

  expect is_close(body.inertia.z.z, 1e250 / 6.0 + 1e252)
  expect body.spin_axes is :only_one(_)
}
