import random { Rng }

fn symmetric(diagonal: Vec3, xy: F64, yz: F64, zx: F64) -> Mat3 {
  Mat3 { x: vec3(diagonal.x, xy, zx), y: vec3(xy, diagonal.y, yz), z: vec3(zx, yz, diagonal.z) }
}

// Small whole numbers give ties and zeros, and the others differ widely in size.
fn awkward(edit rng: Rng) -> F64 {
  if rng.below(2) == 0 { return F64(rng.below(5) - 2) }
  (rng.float() - 0.5).ldexp(-rng.below(120))
}

test "each axis is an eigenvector, at any scale and with any signs" (seed: u32) {
  var rng = random.new(seed)
  diagonal = vec3(awkward(edit rng), awkward(edit rng), awkward(edit rng))
  matrix = symmetric(diagonal, awkward(edit rng), awkward(edit rng), awkward(edit rng))
  size = matrix.x.length() + matrix.y.length() + matrix.z.length()
  unit = F64(1.0).ldexp(each(-800, 0, 1000))

  found = of(matrix * unit) else panic("the matrix is finite")
  expect found.variances[0] >= found.variances[1] >= found.variances[2]
  for index, axis in found.axes {
    expect (axis.length() - 1.0).abs() < 1e-14
    expect (matrix.apply(axis) - axis * (found.variances[index] / unit)).length() <= 1e-14 * size
  }
}

test "a diagonal matrix keeps its elements exactly, however much they differ" {
  found = of(symmetric(vec3(1e-300, 1e300, 0.1), 0.0, 0.0, 0.0))
  expect found?.variances == [1e300, 0.1, 1e-300]
}

test "any matrix gets an answer, unless it isn't finite" (diagonal: Vec3, others: Vec3) {
  found = of(symmetric(diagonal, others.x, others.y, others.z))
  expect (found is not none) == (diagonal.is_finite() and others.is_finite())
}
