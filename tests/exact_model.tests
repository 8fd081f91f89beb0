// A slow model in numbers that never overflow, underflow or cancel. It moves each vertex to its
// place, and sums tetrahedra about the origin, however far away that is. So it can judge the bodies
// that a model in floats would get wrong itself.

import big { Integer }
import mass { IntegerVertex, Mat3, Mesh, Part, Properties, Quat, Triangle, Vec3, measure }
import random
import vectors { vec3 }
import ./helpers { is_close, is_close_matrix, random_point, random_size, random_turn }
import ./shapes { box_triangles, box_vertices }

// This is digits * 2^exponent.
pub data Number { digits: Integer, exponent: Int }

pub fn whole(n: Int) -> Number { Number { digits: Integer.from_int(n), exponent: 0 } }

pub fn number(x: F64) -> Number {
  (fraction, exponent) = x.frexp()
  digits = Integer.from_float(fraction.ldexp(53)) else panic("the number is finite")
  Number { digits, exponent: exponent - 53 }
}

fn Number.plus(self, other: Number) -> Number {
  exponent = min(@exponent, other.exponent)
  digits = @digits.shl(@exponent - exponent).add(other.digits.shl(other.exponent - exponent))
  Number { digits, exponent }
}

fn Number.minus(self, other: Number) -> Number { @plus(other.times(whole(-1))) }

pub fn Number.times(self, other: Number) -> Number {
  Number { digits: @digits.mul(other.digits), exponent: @exponent + other.exponent }
}

// Returns the nearest float to the quotient, or an infinity.
pub fn Number.to_float(self, divisor: Number = whole(1)) -> F64 {
  shift = @exponent - divisor.exponent
  (top, bottom) = (@digits.shl(max(shift, 0)), divisor.digits.shl(max(-shift, 0)))
  top.divide_to_float(bottom) else F64.infinity()
}

// This is the model's only rounding, and it keeps at least 200 bits.
fn Number.reciprocal(self) -> Number {
  shift = @digits.magnitude.bit_length() + 200
  division = Integer.from_int(1).shl(shift).div_rem_floor(@digits) else panic("it isn't 0")
  Number { digits: division.quotient, exponent: -shift - @exponent }
}

type Point = List<Number>

fn point(v: Vec3) -> Point { [number(v.x), number(v.y), number(v.z)] }

fn by_axis(component: fn(Int) -> Number) -> Point { List.filled_by(3, i => component(i)) }

fn dot(a: Point, b: Point) -> Number {
  a[0].times(b[0]).plus(a[1].times(b[1])).plus(a[2].times(b[2]))
}

fn cross(a: Point, b: Point) -> Point {
  by_axis(i => a[(i + 1) % 3].times(b[(i + 2) % 3]).minus(a[(i + 2) % 3].times(b[(i + 1) % 3])))
}

// This is q v q* / |q|², written out.
fn turned(v: Point, turn: Quat) -> Point {
  [x, y, z, real] = turn.parts
  (u, w) = (point(vec3(x, y, z)), number(real))
  (along, across) = (dot(u, v), cross(u, v))
  scale = w.times(w).plus(dot(u, u)).reciprocal()
  by_axis(i => {
    twice = u[i].times(along).plus(w.times(across[i])).times(whole(2))
    v[i].times(w.times(w).minus(dot(u, u))).plus(twice).times(scale)
  })
}

// An assembly, and its integrals about the origin: 6 times the volume, and then with the density,
// 6 times that of 1, 24 times that of r, and 120 times that of r times r transposed.
pub type Model {
  pub readonly parts: List<Part>,
  volume: Number,
  mass: Number,
  first: Point,
  second: List<Point>,
}

pub fn Model.new() -> Model {
  zeros = by_axis(_ => whole(0))
  Model { parts: [], volume: whole(0), mass: whole(0), first: zeros, second: [zeros, zeros, zeros] }
}

// The shape in this is a placeholder, which the methods that add a part replace.
pub const plain = Part { shape: :sphere(1.0), density: 1.0 }

pub fn Model.add_box(edit self, size: Vec3, like: Part = plain) {
  corners = box_vertices(vec3(1.0, 1.0, 1.0))
    .map(corner => { by_axis(i => point(corner)[i].times(point(size)[i])) })

  @add(Part { ..like, shape: :box(size.x, size.y, size.z) }, corners, box_triangles)
}

pub fn Model.add_mesh(edit self, vertices: [Vec3], triangles: [Triangle], like: Part = plain) {
  part = Part { ..like, shape: :mesh(Mesh.new(vertices, triangles)) }
  @add(part, vertices.map(point), triangles)
}

pub fn Model.add_integer_mesh(
  edit self,
  vertices: [IntegerVertex],
  triangles: [Triangle],
  like: Part = plain,
) {
  part = Part { ..like, shape: :mesh(Mesh.from_integers(vertices, triangles)) }
  @add(part, vertices.map(vertex => by_axis(i => whole(vertex[i]))), triangles)
}

fn Model.add(edit self, take part: Part, vertices: [Point], triangles: [Triangle]) {
  placed = vertices.map(vertex => {
    (rotated, at) = (turned(vertex, part.turn), point(part.at))
    by_axis(i => rotated[i].plus(at[i]))
  })

  for triangle in triangles {
    (a, b, c) = (placed[triangle[0]], placed[triangle[1]], placed[triangle[2]])
    volume = dot(a, cross(b, c)).times(whole(if part.is_cavity { -1 } else { 1 }))
    weight = volume.times(number(part.density))
    @volume = @volume.plus(volume)
    @mass = @mass.plus(weight)

    rows = List.filled_by(3, i => by_axis(corner => placed[triangle[corner]][i]))
    sums = by_axis(i => a[i].plus(b[i]).plus(c[i]))
    for i in 0..3 {
      @first[i] = @first[i].plus(sums[i].times(weight))
      for j in 0..3 {
        squares = dot(rows[i], rows[j]).plus(sums[i].times(sums[j]))
        @second[i][j] = @second[i][j].plus(squares.times(weight))
      }
    }
  }

  @parts.push(part)
}

// The integral of r[i] * r[j] about the center, by the parallel axis theorem.
fn Model.product(self, i: Int, j: Int) -> F64 {
  about_origin = @second[i][j].times(@mass).times(whole(4))
  about_origin.minus(@first[i].times(@first[j]).times(whole(5))).to_float(@mass.times(whole(480)))
}

// The center may be off by its own rounding, and otherwise only by the tolerance times the body's
// size. So being far away doesn't excuse an error.
pub fn Model.expect_match(self, body: Properties, tolerance: F64 = 1e-12) {
  expect is_close(body.volume, @volume.to_float(whole(6)), tolerance)
  expect is_close(body.mass, @mass.to_float(whole(6)), tolerance)

  spread = @product(0, 0) + @product(1, 1) + @product(2, 2)
  columns = List.filled_by(3, i => vec3(@product(i, 0), @product(i, 1), @product(i, 2)) / spread)
  products = Mat3 { x: columns[0], y: columns[1], z: columns[2] }
  expect is_close_matrix(body.inertia / spread, Mat3.identity() - products, tolerance)

  size = spread.sqrt() / body.mass.sqrt()
  for i in 0..3 {
    center = @first[i].to_float(@mass.times(whole(4)))
    error = (body.center.component(i) - center).abs()
    expect error <= F64.epsilon() * center.abs() + tolerance * size
  }
}

pub fn random_sizes(edit rng: random.Rng) -> Vec3 {
  vec3(random_size(edit rng), random_size(edit rng), random_size(edit rng))
}

pub fn random_placement(edit rng: random.Rng) -> Part {
  density = random_size(edit rng)
  Part { ..plain, density, at: random_point(edit rng), turn: random_turn(edit rng) }
}

test "an ordinary assembly agrees with the exact model" (seed: u32) {
  var rng = random.new(seed), model = Model.new()
  (size, block) = (random_sizes(edit rng), random_placement(edit rng))
  model.add_box(size, block)
  model.add_box(size / 2.0, Part { ..block, is_cavity: true })

  vertices = box_vertices(random_sizes(edit rng), random_point(edit rng))
  model.add_mesh(vertices, box_triangles, random_placement(edit rng))

  integers = List.filled_by(8, i => [i % 2, i / 2 % 2 * 2, i / 4 * 3])
  model.add_integer_mesh(integers, box_triangles, random_placement(edit rng))

  model.expect_match(measure(model.parts))
}
