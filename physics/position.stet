// Points that are kept to about 32 digits. A mesh can be 1e19 times its own size from its origin,
// and in plain floats, it would then be rounded by more than its distance from the next part.

import vectors { vec3 }
import ./moments { Quat, Vec3 }

// The point is at rounded + rest, and `rounded` is the nearest that floats can come to it.
pub type Position { pub readonly rounded: Vec3, rest: Vec3 }

pub inline fn Position.of(point: Vec3) -> Position {
  Position { rounded: point, rest: Vec3.zero() }
}

// This is exact, since each half of an Int fits in a float.
pub fn Position.of_integers(point: [Int; 3]) -> Position {
  [x, y, z] = point
  upper = vec3(F64(x >> 32), F64(y >> 32), F64(z >> 32)) * F64(1 << 32)
  Position.sum(upper, vec3(F64(u32.wrap(x)), F64(u32.wrap(y)), F64(u32.wrap(z))))
}

// Returns exactly a + b, by Knuth's two-sum.
pub inline fn Position.sum(a: Vec3, b: Vec3) -> Position {
  rounded = a + b
  from_b = rounded - a
  Position { rounded, rest: (a - (rounded - from_b)) + (b - from_b) }
}

pub inline fn Position.plus(self, other: Position) -> Position {
  leading = Position.sum(@rounded, other.rounded)
  Position.sum(leading.rounded, leading.rest + (@rest + other.rest))
}

pub inline fn Position.minus(self, other: Position) -> Position {
  @plus(Position { rounded: -other.rounded, rest: -other.rest })
}

// Returns exactly the sum with `shift`, as its leading digits and all that those leave out.
pub fn Position.split_sum(self, shift: Vec3) -> (Vec3, Position) {
  leading = Position.sum(shift, @rounded)
  (leading.rounded, Position.sum(leading.rest, @rest))
}

// Like `minus`, but faster, and only good to a float's digits of the answer.
pub inline fn Position.offset_from(self, other: Position) -> Vec3 {
  (@rounded - other.rounded) + (@rest - other.rest)
}

// Rotates the point about the origin. The turn has to be finite and not 0. It isn't normalized,
// since that would round it, and so move a far point.
pub fn Position.turned(self, turn: Quat) -> Position {
  // Scaling by a power of two is exact, and keeps the squares in range.
  [x, y, z, real] = turn.parts
  (_, exponent) = max(vec3(x, y, z).max_abs_component(), real.abs()).frexp()
  (u, w) = (vec3(x, y, z).map(part => part.ldexp(-exponent)), real.ldexp(-exponent))

  // The point p moves by 2 (w u × p + u × (u × p)) / (u·u + w²).
  across = cross(u, self)
  dividend = across.scaled(w).plus(cross(u, across)).scaled(2.0)
  divisor = u.length_squared() + w * w

  // This is long division, with a float for each of two digits.
  quotient = Position.of(dividend.rounded / divisor)
  var remainder = dividend
  for part in [u.x, u.y, u.z, w] {
    remainder = remainder.minus(quotient.scaled(part).scaled(part))
  }

  @plus(Position.sum(quotient.rounded, remainder.rounded / divisor))
}

fn cross(u: Vec3, p: Position) -> Position {
  (next, last) = (p.cycled(), p.cycled().cycled())
  last.stretched(cycled(u)).minus(next.stretched(cycled(cycled(u))))
}

fn cycled(v: Vec3) -> Vec3 { vec3(v.y, v.z, v.x) }

fn Position.cycled(self) -> Position { Position { rounded: cycled(@rounded), rest: cycled(@rest) } }

fn Position.scaled(self, factor: F64) -> Position { @stretched(vec3(factor, factor, factor)) }

// Multiplies each coordinate by its own factor. `mul_add` finds exactly what a product has lost.
fn Position.stretched(self, factors: Vec3) -> Position {
  product = @rounded * factors
  lost = vec3(
    @rounded.x.mul_add(factors.x, -product.x),
    @rounded.y.mul_add(factors.y, -product.y),
    @rounded.z.mul_add(factors.z, -product.z),
  )

  Position.sum(product, lost + @rest * factors)
}
