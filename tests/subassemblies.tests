import mass { Part, Properties, Subassembly, Vec3, measure }
import math { tau }
import vectors { vec3 }
import ./helpers { group, has_moments, is_along, is_close, turn_about }

const directions = [vec3(1.0, 0.0, 0.0), vec3(0.0, 1.0, 0.0), vec3(0.0, 0.0, 1.0)]
const cube = Part { shape: :box(1.0, 1.0, 1.0), density: 6.0 }

fn rotor() -> List<Part> {
  blade = Subassembly.new([
    Part { shape: :box(4.0, 1.0, 0.5), density: 3.0, at: vec3(3.0, 0.0, 0.0) },
    Part { shape: :point, mass: 2.0, at: vec3(5.0, 0.0, 0.0) },
  ])

  List.filled_by(3, i => Part {
    shape: :subassembly(blade),
    turn: turn_about(directions[2], tau * F64(i) / 3.0),
  })
}

test "three uses of a blade make a rotor" {
  body = measure(rotor(), symmetry_tolerance: each(0.0, 1e-6))
  expect body.volume == 6.0 and body.mass == 24.0 and body.center.length() < 1e-14
  expect has_moments(body, 169.125, 169.125, 337.5)
  expect body.spin_axes is :only_one(axis) and is_along(axis, directions[2])
}

test "weighing one blade unbalances the rotor, and leaves the others alone" {
  var blades = rotor()
  blades[0].mass = 10.0
  body = measure(blades)
  expect body.volume == 6.0 and body.mass == 26.0
  expect (body.center - vec3(7.0 / 26.0, 0.0, 0.0)).length() < 1e-14
  for index, moment in [169.28125, 195.271634615, 363.740384615] {
    expect (body.principal_moments[index] - moment).abs() < 5e-10
    expect body.spin_axes is :determined(axes) and is_along(axes[index], directions[index])
  }
}

test "thirty doublings make a cube of a billion cubes" {
  var last = cube
  for step in 0..30 {
    last = group([last, Part { ..last, at: directions[step % 3] * F64(1 << (step / 3)) }])
  }

  body = measure([last], symmetry_tolerance: each(0.0, 1e-6))
  (count, moment) = (F64(1 << 30), F64(1 << 50))
  expect body.volume == count and body.mass == 6.0 * count
  expect body.center == vec3(511.5, 511.5, 511.5)
  expect has_moments(body, moment, moment, moment) and body.spin_axes == :undetermined
}

test "a use that's weighed at 0 adds only its volume" {
  ghost = Part { ..rotor()[1], mass: 0.0, at: vec3(1e300, 0.0, 0.0) }
  expect measure([ghost, cube]) == Properties { ..measure([cube]), volume: 3.0 }
  expect measure([ghost]) fails :no_mass
}

test "the factor that scales a weighed use needn't be in the range of floats" {
  (density, weight) = each((1e-290, 6e290), (1e290, 6e-290))
  body = measure([Part { ..group([Part { ..cube, density }]), mass: weight }])
  expect body.mass == weight and is_close(body.inertia.x.x, weight / 6.0)
}

test "a subassembly of point masses has no volume" {
  ends = [Vec3.zero(), directions[0]].map(at => Part { shape: :point, mass: 2.0, at })
  body = measure([group(ends)])
  expect body.volume == 0.0 and has_moments(body, 0.0, 1.0, 1.0)
}

test "making a subassembly is refused for the reason that measuring is" {
  hole = Part { ..cube, density: 1.0, is_cavity: true }
  parts: List<Part> = each(
    List<Part>(),
    [hole],
    [cube, hole],
    [cube, Part { ..cube, density: -1.0 }],
    [cube, Part { ..cube, at: vec3(1e200, 0.0, 0.0) }],
    [Part { shape: :sphere(1e70), density: 1.0 }],
    [Part { shape: :point, mass: 1.0 }],
  )

  expect measure(parts) fails problem and Subassembly.new(parts) fails same and same == problem
}

test "a use needs a good mass and placement, and can't have a density or be a cavity" {
  use = group([cube])
  bad = each(-1.0, F64.nan(), F64.infinity())
  expect measure([cube, Part { ..use, mass: bad }]) fails :bad_mass(1)
  expect measure([cube, Part { ..use, at: vec3(F64.nan(), 0.0, 0.0) }]) fails :bad_placement(1)
  expect measure([cube, Part { ..use, density: 1.0 }]) fails :unused_density(1)
  expect measure([cube, Part { ..use, is_cavity: true }]) fails :bad_cavity(1)
}
