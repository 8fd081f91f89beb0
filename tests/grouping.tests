// Grouping mustn't change the totals, or name an axis that symmetry leaves free. Nor may it hide an
// axis by making too much of its own rounding.

import mass { Mesh, Part, Vec3, measure }
import math { tau }
import random
import vectors { vec3 }
import ./helpers {
  group, is_along, is_close, is_same_body, moved, random_mix, random_point, random_solid,
  random_turn, regrouped, turn_about,
}
import ./shapes { after, box_triangles, box_vertices, flipped }

const up = vec3(0.0, 0.0, 1.0)
const cube = Part { shape: :box(2.0, 2.0, 2.0), density: 1.0 }

test "any grouping of any parts has the same totals, wherever it's placed" (seed: u32) {
  var rng = random.new(seed)
  block = Part { ..random_solid(edit rng), shape: :box(3.0, 4.0, 5.0) }
  bored = [block, Part { ..block, shape: :cylinder(1.0, 5.0), is_cavity: true }]
  parts = random_mix(edit rng) + bored + random_mix(edit rng)
  (turn, at) = (random_turn(edit rng), random_point(edit rng))
  body = measure([group(regrouped(parts, edit rng), turn, at)])
  expect is_same_body(body, measure(moved(parts, turn, at)), 1e-14)
  expect body.spin_axes is :determined(_)
}

test "a wheel is symmetric however each spoke is grouped, with no tolerance" (seed: u32) {
  var rng = random.new(seed), wheel = List<Part>()
  (spoke, count) = (random_mix(edit rng), 3 + rng.below(6))
  for index in 0..count {
    turn = turn_about(up, tau * F64(index) / F64(count))
    wheel.append(moved(regrouped(spoke, edit rng), turn, Vec3.zero()))
  }

  tilt = random_turn(edit rng)
  body = measure([group(regrouped(wheel, edit rng), tilt)], symmetry_tolerance: 0.0)
  expect body.spin_axes is :only_one(axis) and is_along(axis, tilt.rotate(up))
}

test "a thin shell's rounding is remembered through every level, weighed or not" (seed: u32) {
  var rng = random.new(seed)
  (side, turn) = (2.0 - 1e-11, random_turn(edit rng))
  var shell =
    moved([cube, Part { ..cube, shape: :box(side, side, side), is_cavity: true }], turn, up)
  for _ in 0..5 {
    shell = [group(shell, random_turn(edit rng), random_point(edit rng))]
    if rng.below(2) == 0 { shell[0].mass = F64(1.0).ldexp(rng.below(200) - 100) }
    expect measure(shell, symmetry_tolerance: 0.0).spin_axes == :undetermined
  }
}

// The shells are exactly alike, but each has its triangles in another order, so their masses and
// centers are rounded differently.
test "the rounding in a subassembly's mass doesn't unbalance a wheel" (seed: u32) {
  var rng = random.new(seed), wheel = List<Part>()
  size = vec3(1.1, 1.1, 1.1)
  vertices = box_vertices(size) + box_vertices(size - 1e-9)
  var triangles = box_triangles + after(8, flipped(box_triangles))
  reach = each(1.0, 1e6)
  for at in [vec3(1.0, 0.0, 0.0), vec3(0.0, 1.0, 0.0), up] {
    rng.shuffle(edit triangles)
    shell = Part { shape: :mesh(Mesh.new(vertices, triangles)), density: 1.0 }
    wheel.push(group([group([shell])], at: at * reach))
  }

  expect measure(regrouped(wheel, edit rng), symmetry_tolerance: 0.0).spin_axes is :only_one(_)
}

test "ten thousand turned levels neither invent an axis nor hide one" {
  var rng = random.new(each(1, 2))
  height = each(2.0, 2.0 + 1e-8)
  (turn, inner) = (random_turn(edit rng), Part { ..cube, shape: :box(2.0, 2.0, height) })
  var outer = inner
  for _ in 0..10_000 { outer = group([outer], turn, random_point(edit rng)) }

  (body, alone) = (measure([outer], symmetry_tolerance: 0.0), measure([inner]))
  expect body.mass == alone.mass and body.volume == alone.volume
  for index, moment in alone.principal_moments {
    expect is_close(body.principal_moments[index], moment, 1e-11)
  }

  expect if height == 2.0 {
    body.spin_axes is :undetermined
  } else {
    body.spin_axes is :only_one(_)
  }
}

test "a slab that grows by one cell a level is the same as one block" {
  var slab = cube
  for i in 1..8_000 {
    at = vec3(F64(i % 20), F64(i / 20 % 20), F64(i / 400)) * 2.0
    slab = group([slab, Part { ..cube, at }])
  }

  body = measure([slab], symmetry_tolerance: 0.0)
  block = Part { ..cube, shape: :box(40.0, 40.0, 40.0), at: vec3(19.0, 19.0, 19.0) }
  expect is_same_body(body, measure([block])) and body.spin_axes == :undetermined

  // This changes a variance by less than one part in a hundred million.
  speck = Part { shape: :point, mass: 1e-4, at: block.at + up * 20.0 }
  expect measure([slab, speck], symmetry_tolerance: 0.0).spin_axes is :only_one(_)
}
