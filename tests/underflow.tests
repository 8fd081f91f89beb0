// Tries bodies whose totals are in the range of floats, though a step on the way to them may not
// be.

import mass { Mesh, Part, Vec3, measure }
import math { pi }
import random { Rng }
import vectors { vec3 }
import ./exact_model { Model, number, plain, random_sizes }
import ./helpers { is_close, random_size, random_turn }
import ./shapes { box_triangles, box_vertices }

test "a wire whose cross section underflows has the right volume" {
  box = measure([Part { shape: :box(3e-162, 1.1e-162, 1e100), density: 1.0 }])
  expect is_close(box.volume, 3.3e-224)

  cylinder = measure([Part { shape: :cylinder(1e-162, 1e100), density: 1.0 }])
  expect is_close(cylinder.volume, pi * 1e-224)
}

test "a mesh whose cross section underflows is refused" {
  expect Mesh.new(box_vertices(vec3(3e-162, 1.1e-162, 1e100)), box_triangles) fails :too_thin
}

test "a far part whose share of the mass underflows still adds its inertia" {
  body = measure([
    Part { shape: :box(1e-10, 1e-10, 1e-10), density: 1e300 },
    Part { shape: :box(1.0, 1.0, 1.0), density: 1e-56, at: vec3(1e154, 0.0, 0.0) },
  ])

  expect is_close(body.inertia.z.z, 1e250 / 6.0 + 1e252)
  expect body.spin_axes is :only_one(_)
}

// Returns three sizes in any order, which may differ by a factor of 1e450.
fn extreme_sizes(edit rng: Rng) -> Vec3 {
  long = rng.below(500)
  thin = each(-rng.below(1000), -500 - rng.below(40))
  var exponents = [long, thin, each(thin, -rng.below(1000))]
  rng.shuffle(edit exponents)
  [x, y, z] = exponents
  random_sizes(edit rng) * vec3(F64(1.0).ldexp(x), F64(1.0).ldexp(y), F64(1.0).ldexp(z))
}

// Whether a solid's volume, and its inertia at a density of 1, are well within the range of floats.
fn is_moderate(volume: F64, length: F64) -> Bool {
  volume > 1e-300 and volume * length * length < 1e300
}

test "a box or a cylinder of any proportions is right, unless a total is out of range" (seed: u32) {
  var rng = random.new(seed), model = Model.new()
  size = extreme_sizes(edit rng)
  volume = number(size.x).times(number(size.y)).times(number(size.z)).to_float()
  model.add_box(size)
  _ = model.expect_match(measure(model.parts)) catch problem {
    expect problem is :out_of_range and not is_moderate(volume, size.max_abs_component())
  }

  (radius, height) = (min(size.x, size.y), max(size.x, size.y))
  expected = number(pi).times(number(radius)).times(number(radius)).times(number(height)).to_float()
  cylinder = measure([Part { shape: :cylinder(radius, height), density: 1.0 }]) catch problem {
    expect problem is :out_of_range and not (is_moderate(expected, height) and height > 1.0)
    return
  }

  expect is_close(cylinder.volume, expected)
}

test "a mesh of any proportions is right, unless it's too thin or out of range" (seed: u32) {
  var rng = random.new(seed), model = Model.new()
  size = extreme_sizes(edit rng)
  model.add_mesh(box_vertices(size), box_triangles) catch _ {
    expect size.max_abs_component() > 1e50 or min(size.x, min(size.y, size.z)) < 1e-135
    return
  }

  model.expect_match(measure(model.parts))
}

test "parts of any share of the mass count in full, and keep their symmetry" (seed: u32) {
  var rng = random.new(seed), model = Model.new()
  side = F64(1.0).ldexp(-rng.below(60))
  model.add_box(vec3(side, side, side), Part { ..plain, density: 1e290 })

  // These three are at right angles, and too light to move the center, so no axis is determined.
  density = random_size(edit rng).ldexp(-rng.below(300))
  (reach, turn) = (random_size(edit rng).ldexp(440 + rng.below(68)), random_turn(edit rng))
  for at in [vec3(reach, 0.0, 0.0), vec3(0.0, reach, 0.0), vec3(0.0, 0.0, reach)] {
    model.add_box(vec3(1.0, 1.0, 1.0), Part { ..plain, density, at: turn.rotate(at) })
  }

  body = measure(model.parts, symmetry_tolerance: 0.0)
  model.expect_match(body)
  expect body.spin_axes is :undetermined
}
