// Compares the package with a slow model that shares none of its formulas. The model replaces each
// solid by a few point masses, by a quadrature rule that's exact for polynomials of degree 2.

import mass { DataSheet, Mat3, Mesh, Part, Triangle, Vec3, measure }
import math { pi }
import random
import vectors { vec3 }
import ./helpers {
  group, is_close, is_close_matrix, moves_like, random_assembly, random_mix, random_point,
  random_size, random_turn, stand_in,
}
import ./shapes { torus }

// A point gets its mass when its part is placed.
data Point { at: Vec3, volume: F64, mass: F64 = 0.0 }

// The eight points (±x, ±y, ±z), which share a volume equally.
fn eight_points(x: F64, y: F64, z: F64, volume: F64) -> List<Point> {
  signs = [-1.0, 1.0]
  List.filled_by(8, i => Point {
    at: vec3(signs[i % 2] * x, signs[i / 2 % 2] * y, signs[i / 4] * z),
    volume: volume / 8.0,
  })
}

fn solid_points(shape: mass.Shape) -> List<Point> {
  gauss = 0.5 / F64(3.0).sqrt()
  match shape {
    :box(x, y, z) => eight_points(gauss * x, gauss * y, gauss * z, x * y * z)
    :cylinder(r, height) => eight_points(r / 2.0, r / 2.0, gauss * height, pi * r * r * height)
    :sphere(r) => {
      reach = r * F64(0.2).sqrt()
      eight_points(reach, reach, reach, pi * (2.0 * r).powi(3) / 6.0)
    }
    :mesh(_) => panic("a Mesh keeps no vertices")
    :subassembly(_) => panic("a Subassembly keeps no parts")
    :point => [Point { at: Vec3.zero(), volume: 0.0 }]
    :data_sheet(sheet) => sheet_points(sheet)
  }
}

// The corners of a sheared box, whose sides come from Cholesky's method.
fn sheet_points(sheet: DataSheet) -> List<Point> {
  DataSheet { xx, yy, zz, xy, xz, yz, .. } = sheet
  half = (xx + yy + zz) / 2.0
  x = vec3(half - xx, -xy, -xz) / (half - xx).sqrt()
  rest = vec3(-xy, half - yy, -yz) - x * x.y
  y = rest / rest.y.sqrt()
  z = vec3(0.0, 0.0, (half - zz - x.z * x.z - y.z * y.z).sqrt())
  sides = Mat3 { x, y, z } / sheet.mass.sqrt()
  eight_points(1.0, 1.0, 1.0, sheet.volume)
    .map(point => Point { ..point, at: sheet.center + sides.apply(point.at) })
}

fn mesh_points(vertices: [Vec3], triangles: [Triangle]) -> List<Point> {
  var points = List<Point>()
  for [a, b, c] in triangles {
    (x, y, z) = (vertices[a], vertices[b], vertices[c])
    (middle, volume) = ((x + y + z) / 4.0, Mat3 { x, y, z }.determinant() / 6.0)
    for corner in [Vec3.zero(), x, y, z] {
      points.push(Point { at: middle.mix(corner, F64(0.2).sqrt()), volume: volume / 4.0 })
    }
  }

  points
}

fn placed(points: [Point], part: Part) -> List<Point> {
  sign = if part.is_cavity { -1.0 } else { 1.0 }
  volume = points.sum(point => point.volume)
  given = if part.shape is :data_sheet(sheet) { some(sheet.mass) } else { part.mass }
  total = given else (part.density * volume)
  points.map(point => Point {
    at: part.at + part.turn.rotate(point.at),
    volume: sign * point.volume,
    mass: sign * total * if volume == 0.0 { 1.0 / F64(points.size) } else { point.volume / volume },
  })
}

fn expect_same(parts: [Part], points: [Point]) {
  var volume = 0.0, total = 0.0, center = Vec3.zero()
  for point in points {
    volume += point.volume
    total += point.mass
    center += point.at * point.mass
  }

  center /= total

  // Each column of the tensor is the angular momentum of a unit spin about that axis.
  var inertia = Mat3.identity() * 0.0
  for point in points {
    (r, weight) = (point.at - center, point.mass)
    inertia.x += r.cross(vec3(1.0, 0.0, 0.0).cross(r)) * weight
    inertia.y += r.cross(vec3(0.0, 1.0, 0.0).cross(r)) * weight
    inertia.z += r.cross(vec3(0.0, 0.0, 1.0).cross(r)) * weight
  }

  body = measure(parts)
  expect is_close(body.volume, volume) and is_close(body.mass, total)
  expect (body.center - center).length() < 1e-12 and is_close_matrix(body.inertia, inertia)
  expect moves_like(measure([stand_in(body)]), body)
}

test "solids, a lumpy mesh and a cavity agree with point masses" (seed: u32) {
  var rng = random.new(seed)
  var parts = random_assembly(edit rng)
  block = Part {
    shape: :box(3.0, 4.0, 5.0),
    density: random_size(edit rng),
    at: random_point(edit rng),
    turn: random_turn(edit rng),
  }

  bore = Part {
    ..block,
    shape: :cylinder(0.5, 1.0),
    at: block.at + random_point(edit rng) / 20.0,
    turn: random_turn(edit rng),
    is_cavity: true,
  }

  parts.extend([block, bore])
  var points = parts.flat_map(part => placed(solid_points(part.shape), part))

  (smooth, triangles) = torus(3.0, 1.0, 7)
  var vertices = smooth
  for edit vertex in vertices { vertex += random_point(edit rng) / 20.0 + 1.0 }
  ring = Part {
    shape: :mesh(Mesh.new(vertices, triangles)),
    density: random_size(edit rng),
    at: random_point(edit rng),
    turn: random_turn(edit rng),
  }

  parts.push(ring)
  points.append(placed(mesh_points(vertices, triangles), ring))

  expect_same(parts, points)
}

test "any mix of the kinds of part agrees with point masses" (seed: u32) {
  var rng = random.new(seed)
  parts = random_mix(edit rng)
  expect_same(parts, parts.flat_map(part => placed(solid_points(part.shape), part)))
}

// Returns a subassembly's points, as one use of it has them.
fn used(points: [Point], use: Part) -> List<Point> {
  factor = if use.mass is some(weight) { weight / points.sum(point => point.mass) } else { 1.0 }
  points.map(point => Point {
    ..point,
    at: use.at + use.turn.rotate(point.at),
    mass: factor * point.mass,
  })
}

test "nested subassemblies, weighed or not, agree with point masses" (seed: u32) {
  var rng = random.new(seed), parts = List<Part>(), points = List<Point>()
  for _ in 0..3 {
    for part in random_mix(edit rng) {
      parts.push(part)
      points.append(placed(solid_points(part.shape), part))
    }

    plain = group(parts, random_turn(edit rng), random_point(edit rng))
    weighed = Part { ..plain, mass: 50.0 * random_size(edit rng), turn: random_turn(edit rng) }
    parts = [weighed, plain]
    points = used(points, weighed) + used(points, plain)
    expect_same(parts, points)
  }
}
