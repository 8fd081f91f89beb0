// Why Jacobi's method ends, in spite of rounding.
//
// A step sets one element to 0, and mixes the other two. The step before had set one of those to 0,
// so what's left to do is multiplied by the sine of an angle that's at most 45 degrees.

part of principal

spec fn Angle.is_small(self) -> Bool {
  0.0 <= @cosine <= 1.0
    and @sine.abs() <= 0.71
    and (@cosine * @cosine + @sine * @sine - 1.0).abs() <= 2e-15
}

// The next step sets xy to 0 whatever it is, so it only needs a loose bound.
spec fn Frame.is_within(self, limit: F64) -> Bool {
  @yz.abs() + 2.0 * @zx.abs() <= limit and @xy.abs() <= 2.0 * limit
}

// The last term allows for underflow.
spec fn limit_after(sweeps: Int) -> F64 {
  claim 1e-50 <= result <= 4.0

  if sweeps <= 0 { 4.0 } else { 0.4 * limit_after(sweeps - 1) + 1e-50 }
}

proof fn mixing_shrinks(cosine: F64, sine: F64, yz: F64, zx: F64, limit: F64) {
  require 0.0 <= cosine <= 1.0, sine.abs() <= 0.71
  require 1e-55 <= limit <= 4.0, yz.abs() + 2.0 * zx.abs() <= limit

  claim (cosine * zx - sine * yz).abs() <= 0.72 * limit
  claim (sine * zx + cosine * yz).abs() <= 2.0 * (0.72 * limit)

  prove yz.abs() <= 4.0 and zx.abs() <= 4.0
}

proof fn step_shrinks(frame: Frame, limit: F64) {
  require 1e-55 <= limit <= 4.0, frame.is_within(limit)

  claim frame.decoupled().is_within(0.72 * limit)

  spec angle = frame.decoupling_angle()
  mixing_shrinks(angle.cosine, angle.sine, frame.yz, frame.zx, limit)
}

proof fn sweep_shrinks(frame: Frame, limit: F64) {
  require 1e-50 <= limit <= 4.0, frame.is_within(limit)

  claim frame.decoupled().decoupled().decoupled().is_within(0.4 * limit + 1e-50)

  // A sweep is three steps, and 0.72 cubed is less than 0.4.
  step_shrinks(frame, limit)
  step_shrinks(frame.decoupled(), 0.72 * limit)
  step_shrinks(frame.decoupled().decoupled(), 0.72 * (0.72 * limit))  // This is the third.
  loosen(
    frame.decoupled().decoupled().decoupled(),
    0.72 * (0.72 * (0.72 * limit)),
    0.4 * limit + 1e-50,
  )
}

proof fn loosen(frame: Frame, limit: F64, looser: F64) {
  require frame.is_within(limit), 0.0 <= limit <= looser <= 4.0

  claim frame.is_within(looser)
}

proof fn last_limit_is_negligible() { claim 2.0 * limit_after(max_sweeps) <= negligible }

proof fn within_is_diagonal(frame: Frame, limit: F64) {
  require frame.is_within(limit), 0.0 <= limit <= 4.0, 2.0 * limit <= negligible

  claim frame.is_diagonal()
}

proof fn tangent_is_small(cotangent: F64) {
  require cotangent.abs() < 1e25

  claim 0.0 < 1.0 / (cotangent.abs() + (cotangent * cotangent + 1.0).sqrt()) <= 1.0
}

proof fn angle_is_small(tangent: F64) {
  require tangent.abs() <= 1.0

  spec cosine = 1.0 / (tangent * tangent + 1.0).sqrt()

  claim Angle { cosine, sine: tangent * cosine, tangent }.is_small()
}
