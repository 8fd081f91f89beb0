// Finds the directions in which a body is most and least spread out, by Jacobi's method. They are
// the eigenvectors of its covariance, and so of its inertia too.

part proofs/jacobi, proofs/axes

import vectors { vec3 }
import ./moments { Mat3, Vec3, is_finite }

// The variances are in descending order, and each goes with the axis at the same position. The axes
// are perpendicular unit vectors that make a right-handed frame.
pub data Principal { variances: [F64; 3], axes: [Vec3; 3] }

// Both are unit vectors, and they're perpendicular, to within the error.
pub spec fn are_orthonormal(a: Vec3, b: Vec3, error: F64) -> Bool {
  is_bounded(a)
    and is_bounded(b)
    and (a.dot(a) - 1.0).abs() <= error
    and (b.dot(b) - 1.0).abs() <= error
    and a.dot(b).abs() <= error
}

pub spec fn is_bounded(v: Vec3) -> Bool {
  v.x.abs() <= 1.1 and v.y.abs() <= 1.1 and v.z.abs() <= 1.1
}

pub spec fn is_right_handed_frame(axes: [Vec3; 3]) -> Bool {
  are_orthonormal(axes[0], axes[1], 1e-6) and identical(axes[2], axes[0].cross(axes[1]))
}

pub spec fn is_unit(axis: Vec3) -> Bool { (axis.dot(axis) - 1.0).abs() <= 1e-5 }

// No component is farther below 0 than the greatest is above it.
pub spec fn points_forward(axis: Vec3) -> Bool {
  max(axis.x, max(axis.y, axis.z)) >= -min(axis.x, min(axis.y, axis.z))
}

pub spec fn is_descending(variances: [F64; 3]) -> Bool {
  not (variances[0] < variances[1] or variances[1] < variances[2])
}

// If no variance is negative, then nothing on the covariance's diagonal is.
pub spec fn keeps_signs(found: Principal, covariance: Mat3) -> Bool {
  not has_no_negative(found.variances)
    or has_no_negative([covariance.x.x, covariance.y.y, covariance.z.z])
}

spec fn has_no_negative(v: [F64; 3]) -> Bool { v[0] >= 0.0 and v[1] >= 0.0 and v[2] >= 0.0 }

// A covariance as it's seen from `axes`. `variances` is its diagonal. The other elements are kept
// as fractions of `scale`, so that they can't overflow or underflow on their way to 0.
type Frame { axes: Mat3, variances: [F64; 3], xy: F64, yz: F64, zx: F64, scale: F64 }

data Angle { cosine: F64, sine: F64, tangent: F64 }

const negligible: F64 = F64.epsilon() * F64.epsilon()

// Each sweep roughly squares the error, so about five are enough. The proof only shows that each
// takes off three fifths of it, and so needs this many.
const max_sweeps = 90

// Returns none if the covariance isn't finite.
pub fn of(covariance: Mat3) -> Principal? {
  claim never panics
  claim (result is none) == not is_finite(covariance)
  claim if result is some(found) {
    is_descending(found.variances) and keeps_signs(found, covariance)
  }

  claim if result is some(found) {
    is_right_handed_frame(found.axes)
      and points_forward(found.axes[0])
      and points_forward(found.axes[1])
  }

  if not is_finite(covariance) { return none }

  Mat3 { x, y, z } = covariance
  largest = x.abs().max(y.abs()).max(z.abs()).max_abs_component()
  scale = max(largest, F64.smallest_normal())
  prove 0.0 < scale
    and scale.is_finite()
    and x.y.abs() <= scale
    and y.z.abs() <= scale
    and z.x.abs() <= scale
  var frame = Frame {
    axes: Mat3.identity(),
    variances: [x.x, y.y, z.z],
    xy: x.y / scale,
    yz: y.z / scale,
    zx: z.x / scale,
    scale,
  }

  prove frame.xy.abs() <= 1.0 and frame.yz.abs() <= 1.0 and frame.zx.abs() <= 1.0
  for sweep in 0..max_sweeps {
    invariant frame.is_within(limit_after(sweep))
    invariant has_unit_rows(frame.axes, F64(sweep) * 2e-13)
    invariant frame.scale > 0.0
    invariant if has_no_negative(frame.variances) { has_no_negative([x.x, y.y, z.z]) }

    if frame.is_diagonal() { return frame.sorted() }
    proof sweep_shrinks(frame, limit_after(sweep))
    proof sweep_keeps_rows(frame, sweep)
    frame = frame.decoupled().decoupled().decoupled()
  }

  proof last_limit_is_negligible()
  proof within_is_diagonal(frame, limit_after(max_sweeps))

  // This is proved never to happen. It's here so that a change which stops converging can't pass.
  if not frame.is_diagonal() {
    panic("Jacobi's method converges for every finite symmetric matrix")
  }

  frame.sorted()
}

fn Frame.is_diagonal(self) -> Bool {
  @xy.abs() <= negligible and @yz.abs() <= negligible and @zx.abs() <= negligible
}

// Turns x and y in their plane so that their shared element is 0, and then renames y, z and x as
// x, y and z. So three calls take each pair in turn, and bring the names back to where they were.
fn Frame.decoupled(self) -> Frame {
  claim if @scale > 0.0 and has_no_negative(result.variances) { has_no_negative(@variances) }

  Angle { cosine, sine, tangent } = @decoupling_angle()
  (Mat3 { x, y, z }, transfer) = (@axes, tangent * @xy * @scale)
  Frame {
    axes: Mat3 { x: x * sine + y * cosine, y: z, z: x * cosine - y * sine },
    variances: [@variances[1] + transfer, @variances[2], @variances[0] - transfer],
    xy: sine * @zx + cosine * @yz,
    yz: cosine * @zx - sine * @yz,
    zx: 0.0,
    scale: @scale,
  }
}

// Returns the smallest such turn, which is at most 45 degrees, or 0 if it's too small to matter.
fn Frame.decoupling_angle(self) -> Angle {
  claim result.is_small()
  claim if @scale > 0.0 and @variances[1] > @variances[0] { not (result.tangent * @xy < 0.0) }
  claim if @scale > 0.0 and @variances[1] < @variances[0] { not (result.tangent * @xy > 0.0) }

  cotangent = (@variances[1] - @variances[0]) / @scale / @xy / 2.0  // This is of twice the angle.
  if not (@xy.abs() > negligible and cotangent.abs() < 1e25) {
    return Angle { cosine: 1.0, sine: 0.0, tangent: 0.0 }
  }

  proof tangent_is_small(cotangent)
  tangent = (1.0 / (cotangent.abs() + (cotangent * cotangent + 1.0).sqrt())).copysign(cotangent)
  prove tangent.abs() <= 1.0
  proof angle_is_small(tangent)
  cosine = 1.0 / (tangent * tangent + 1.0).sqrt()
  Angle { cosine, sine: tangent * cosine, tangent }
}

fn Frame.sorted(self) -> Principal {
  proved require has_unit_rows(@axes, 1e-10)

  claim is_descending(result.variances)
  claim if has_no_negative(result.variances) { has_no_negative(@variances) }

  claim is_right_handed_frame(result.axes)
  claim points_forward(result.axes[0]) and points_forward(result.axes[1])

  proof columns_follow_rows(@axes)
  var pairs = [(@variances[0], @axes.x), (@variances[1], @axes.y), (@variances[2], @axes.z)]
  if pairs[0].0 < pairs[1].0 { pairs.swap(0, 1) }
  if pairs[1].0 < pairs[2].0 { pairs.swap(1, 2) }
  if pairs[0].0 < pairs[1].0 { pairs.swap(0, 1) }

  (first, second) = (pointing_forward(pairs[0].1), pointing_forward(pairs[1].1))
  proof signs_are_irrelevant(pairs[0].1, pairs[1].1)
  Principal {
    variances: [pairs[0].0, pairs[1].0, pairs[2].0],
    axes: [first, second, first.cross(second)],
  }
}

// An axis could point either way, so choose the way that makes its largest component positive.
fn pointing_forward(axis: Vec3) -> Vec3 {
  claim identical(result, axis) or identical(result, -axis)
  claim if is_bounded(axis) { points_forward(result) }

  if axis.component(axis.dominant_axis()) < 0.0 { -axis } else { axis }
}
