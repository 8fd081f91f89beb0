// Sums of vectors and matrices that are rounded only once, so that their error doesn't grow with
// the number of terms.

import math { ExactSum }
import vectors { vec3 }
import ./moments { Mat3, Vec3 }

pub type VectorSum { x: ExactSum, y: ExactSum, z: ExactSum }

pub fn VectorSum.new() -> VectorSum {
  VectorSum { x: ExactSum.new(), y: ExactSum.new(), z: ExactSum.new() }
}

pub fn VectorSum.add(edit self, term: Vec3) {
  @x.add(term.x)
  @y.add(term.y)
  @z.add(term.z)
}

pub fn VectorSum.value(self) -> Vec3 { vec3(@x.value(), @y.value(), @z.value()) }

// A sum of symmetric matrices. `off_diagonal` holds the xy, yz and zx elements.
pub type SymmetricSum { diagonal: VectorSum, off_diagonal: VectorSum }

pub fn SymmetricSum.new() -> SymmetricSum {
  SymmetricSum { diagonal: VectorSum.new(), off_diagonal: VectorSum.new() }
}

pub fn SymmetricSum.add(edit self, term: Mat3) {
  @diagonal.add(vec3(term.x.x, term.y.y, term.z.z))
  @off_diagonal.add(vec3(term.x.y, term.y.z, term.z.x))
}

pub fn SymmetricSum.value(self) -> Mat3 {
  Vec3 { x: xx, y: yy, z: zz } = @diagonal.value()
  Vec3 { x: xy, y: yz, z: zx } = @off_diagonal.value()
  Mat3 { x: vec3(xx, xy, zx), y: vec3(xy, yy, yz), z: vec3(zx, yz, zz) }
}
