import mass { Part, Quat, Vec3, measure }
import math { tau }
import random
import vectors { vec3 }
import ./helpers { has_moments, is_along, is_close, moved, random_point, random_size, random_turn }

fn point(weight: F64, at: Vec3 = Vec3.zero()) -> Part { Part { shape: :point, mass: weight, at } }

const along_x = vec3(1.0, 0.0, 0.0)
const cube = Part { shape: :box(2.0, 2.0, 2.0), density: 1.0 }

test "two point masses make a dumbbell with no volume" {
  body = measure([point(1.0), point(3.0, along_x * 4.0)])
  expect body.volume == 0.0 and body.mass == 4.0 and body.center == along_x * 3.0
  expect has_moments(body, 0.0, 12.0, 12.0) and body.spin_axes == :only_one(along_x)
  expect (body.equivalent_box.size - along_x * 6.0).length() < 1e-14
}

test "mass that's all at one point is refused" (seed: u32) {
  var rng = random.new(seed)
  at = each(along_x * 4.0, random_point(edit rng) * F64(1.0).ldexp(rng.below(2000) - 1000))
  expect measure([point(1.0, at)]) fails :all_at_one_point
  expect measure([point(1.0, at), point(3.0, at)]) fails :all_at_one_point
}

test "massless parts don't spread out a point mass" {
  ghost = each(point(0.0, along_x), Part { ..cube, density: 0.0 })
  expect measure([ghost, point(1.0)]) fails :all_at_one_point
  expect measure([ghost, point(0.0)]) fails :no_mass
}

test "points whose spread underflows aren't said to be in one place" {
  expect measure([point(1.0), point(1.0, along_x * each(1e-150, 5e-324))]) fails :out_of_range
  expect is_close(measure([point(1.0), point(1.0, along_x * 2e-140)]).inertia.z.z, 2e-280)
}

test "a line and a ring of points have only their own axis, with no tolerance" (seed: u32) {
  var rng = random.new(seed), line = List<Part>(), ring = List<Part>()
  (count, up) = (3 + rng.below(6), vec3(0.0, 0.0, 1.0))
  for index in 0..count {
    angle = tau * F64(index) / F64(count)
    line.push(point(random_size(edit rng), up * angle))
    ring.push(point(2.0, vec3(angle.cos(), angle.sin(), 0.0)))
  }

  turn = random_turn(edit rng)
  body = measure(moved(each(line, ring), turn, random_point(edit rng)), symmetry_tolerance: 0.0)
  expect body.spin_axes is :only_one(axis) and is_along(axis, turn.rotate(up))
}

test "cavities can't take all the volume, even if point masses are left" {
  dumbbell: List<Part> = [point(100.0, along_x * -9.0), point(100.0, along_x * 9.0)]
  hole = Part { ..cube, is_cavity: true }
  expect measure(dumbbell + [cube, hole]) fails :cavity_outside_material

  others = [point(100.0, vec3(0.0, 9.0, 0.0)), point(100.0, vec3(0.0, 0.0, 9.0))]
  expect measure(dumbbell + others + [hole]) fails :cavity_outside_material
}

test "a point needs a good mass and placement, and can't have a density or be a cavity" {
  expect measure([cube, Part { shape: :point }]) fails :bad_mass(1)
  expect measure([cube, point(each(-1.0, F64.nan(), F64.infinity()))]) fails :bad_mass(1)
  expect measure([cube, point(1.0, along_x * F64.infinity())]) fails :bad_placement(1)
  expect measure([cube, Part { ..point(1.0), density: 1.0 }]) fails :unused_density(1)
  expect measure([cube, Part { ..point(1.0), is_cavity: true }]) fails :bad_cavity(1)
}

// Each point of a heap is rounded in the same way, so the errors don't average out.
test "three heaps keep their symmetry when the heaviest part is far from them" {
  turn = Quat {
    parts: [-0.13350021222002226, -0.018802208961032418, -0.15728754458354952, -0.9783071085269045],
  }

  var parts = List<Part>()
  for at in [along_x, vec3(0.0, 1.0, 0.0), vec3(0.0, 0.0, 1.0)] {
    parts.grow_by(100_000, point(1.0, turn.rotate(at)))
  }

  parts.push(point(1.01, turn.rotate(vec3(1.0, 1.0, 1.0) * F64(100_000).sqrt() * 1.1)))
  expect measure(parts, symmetry_tolerance: 0.0).spin_axes is :only_one(_)
}
