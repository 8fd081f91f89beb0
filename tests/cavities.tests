import mass { Mat3, Part, Shape, Vec3, measure }
import math { pi }
import random
import vectors { vec3 }
import ./helpers {
  diagonal, is_close, is_close_matrix, is_same_body, moved, moves_like, random_assembly,
  random_point, random_solid, random_turn, stand_in,
}

fn hole(shape: Shape, density: F64 = 1.0) -> Part { Part { shape, density, is_cavity: true } }

const cube = Part { shape: :box(2.0, 2.0, 2.0), density: 1.0 }

test "a pipe has its textbook inertia" {
  pipe =
    measure([Part { shape: :cylinder(2.0, 6.0), density: 2.0 }, hole(:cylinder(1.0, 6.0), 2.0)])
  expect is_close(pipe.volume, 18.0 * pi) and is_close(pipe.mass, 36.0 * pi)
  expect is_close_matrix(pipe.inertia, diagonal(153.0, 153.0, 90.0) * pi)
  expect pipe.spin_axes == :only_one(vec3(0.0, 0.0, 1.0))
}

test "a cavity pushes the center away from itself" {
  bubble = Part { ..hole(:sphere(1.0)), at: vec3(1.0, 0.0, 0.0) }
  ball = measure([bubble, Part { shape: :sphere(2.0), density: 1.0 }])
  expect is_close(ball.center.x, -1.0 / 7.0)
}

test "an L is the same whether it's cut out or built up" (seed: u32) {
  var rng = random.new(seed)
  (turn, shift) = (random_turn(edit rng), random_point(edit rng))
  cut = [cube, Part { ..hole(:box(1.0, 1.0, 2.0)), at: vec3(0.5, 0.5, 0.0) }]
  built = [
    Part { shape: :box(1.0, 2.0, 2.0), density: 1.0, at: vec3(-0.5, 0.0, 0.0) },
    Part { shape: :box(1.0, 1.0, 2.0), density: 1.0, at: vec3(0.5, -0.5, 0.0) },
  ]

  body = measure(moved(cut, turn, shift))
  expect is_same_body(body, measure(moved(built, turn, shift)))
  expect moves_like(measure([stand_in(body)]), body)
}

test "a cavity undoes the part that it matches, wherever it comes in the list" (seed: u32) {
  var rng = random.new(seed)
  (parts, extra) = (random_assembly(edit rng), random_solid(edit rng))
  var all = parts + [extra, Part { ..extra, is_cavity: true }]
  rng.shuffle(edit all)
  expect is_same_body(measure(all), measure(parts))
}

test "rounding doesn't give a thin shell an axis" (seed: u32) {
  var rng = random.new(seed)
  inner = 2.0 - 1e-11
  shell =
    moved([cube, hole(:box(inner, inner, inner))], random_turn(edit rng), random_point(edit rng))
  expect measure(shell).spin_axes == :undetermined
}

test "cavities that leave no mass are refused" {
  expect measure([hole(:sphere(1.0))]) fails :no_mass
  expect measure([cube, hole(:box(2.0, 2.0, 2.0))]) fails :no_mass
  expect measure([cube, hole(:box(1.0, 1.0, 1.0), 9.0)]) fails :no_mass
}

test "what rounding leaves of a removed solid isn't a body" {
  solid = Part { shape: :box(0.1, 0.2, 0.3), density: 1.0 }
  expect measure([solid, hole(:box(0.3, 0.2, 0.1))]) fails :no_mass
}

test "totals that no real body has are refused" {
  far_away = Part { ..hole(:sphere(0.5)), at: vec3(0.0, 9.0, 0.0) }
  expect measure([cube, far_away]) fails :cavity_outside_material
  expect measure([cube, hole(:cylinder(0.3, 10.0))]) fails :cavity_outside_material
  expect measure([cube, hole(:box(2.1, 2.1, 2.1), 0.01)]) fails :cavity_outside_material
}

test "a stray cavity that's too small to notice can't make a moment negative" {
  stray = Part { ..hole(:sphere(0.5)), at: vec3(0.0, 9.0, 0.0) }
  body = measure([cube, Part { ..cube, at: vec3(1e12, 0.0, 0.0) }, stray])
  expect body.inertia.x.x >= 0.0 and body.principal_moments[0] >= 0.0
}

test "a cavity with a density of 0 is refused" {
  expect measure([cube, hole(:sphere(0.5), 0.0)]) fails :massless_cavity(1)
}

// Parts are drawn from ordinary and extreme numbers alike, so that many assemblies get far in.
test "any assembly is either refused or has the numbers of a real body" (seed: u32) {
  var rng = random.new(seed)
  for _ in 0..50 {
    var parts = random_assembly(edit rng)
    for edit part in parts {
      part.is_cavity = rng.below(5) == 0
      if rng.below(6) == 0 { part.density = extreme(edit rng) }
      if rng.below(6) == 0 { part.at.x = extreme(edit rng) }
      if rng.below(6) == 0 { part.shape = :box(extreme(edit rng), extreme(edit rng), 1.0) }
    }

    body = measure(parts) catch _ { continue }
    [least, middle, most] = body.principal_moments
    inertia = body.inertia
    expect body.volume > 0.0 and body.mass > 0.0 and 0.0 <= least <= middle <= most
    expect [body.volume, body.mass, most].all(F64.is_finite)
      and most - middle <= least + 1e-15 * most
    expect [body.center, inertia.x, inertia.y, inertia.z, body.equivalent_box.size].all(
      v => v.is_finite()
    )
    expect inertia.x.x >= 0.0 and inertia.y.y >= 0.0 and inertia.z.z >= 0.0

    // The box has the same inertia, even if it's too thin to be a part itself.
    (size, rotation) = (body.equivalent_box.size, Mat3.from_quat(body.equivalent_box.turn))
    squares = (size / size.x) * (size / size.x)
    relative = diagonal(squares.y + squares.z, squares.x + squares.z, squares.x + squares.y)
    expect is_close_matrix(
      rotation.times(relative).times(rotation.transpose()) / relative.z.z,
      inertia / most,
    )
    expect is_close(body.mass * (size.x / 12.0 * size.x) * relative.z.z, most)
  }
}

fn extreme(edit rng: random.Rng) -> F64 { (1.0 + rng.float()).ldexp(rng.below(2100) - 1075) }

// Three cavities, all inside the cube, that leave only a smaller cube at one corner.
fn whittled(side: F64) -> List<Part> {
  (rest, edge, middle) = (2.0 - side, side / 2.0 - 1.0, side / 2.0)
  [
    cube,
    Part { ..hole(:box(rest, 2.0, 2.0)), at: vec3(middle, 0.0, 0.0) },
    Part { ..hole(:box(side, rest, 2.0)), at: vec3(edge, middle, 0.0) },
    Part { ..hole(:box(side, side, rest)), at: vec3(edge, edge, middle) },
  ]
}

test "a corner that's too small to measure isn't blamed only on a stray cavity" {
  expect measure(whittled(0.004)) fails problem and "{problem}".contains("too little")
}

test "cavities inside their material leave the right body, or say they left too little" (
  seed: u32,
) {
  var rng = random.new(seed)
  side = F64(2.0).pow(-20.0 * rng.float())
  body = measure(moved(whittled(side), random_turn(edit rng), Vec3.zero())) catch problem {
    expect side < 0.02 and (problem is :no_mass or "{problem}".contains("too little"))
    return
  }

  moment = side.powi(5) / 6.0
  expect is_close_matrix(body.inertia, diagonal(moment, moment, moment), 1e-13 / moment)
  expect body.spin_axes == :undetermined
}
