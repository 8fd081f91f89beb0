// Why the apex makes no difference to a closed mesh. Moving it changes each triangle's determinant
// by one term for each side, and the term for a side is minus the term for its opposite.

part of exact

spec data Arm { x: Int, y: Int, z: Int }

spec fn arm(apex: IntegerVertex, vertex: IntegerVertex) -> Arm {
  Arm { x: vertex[0] - apex[0], y: vertex[1] - apex[1], z: vertex[2] - apex[2] }
}

spec fn triple_product(u: Arm, v: Arm, w: Arm) -> Int {
  opaque

  u.x * (v.y * w.z - v.z * w.y) + u.y * (v.z * w.x - v.x * w.z) + u.z * (v.x * w.y - v.y * w.x)
}

spec fn determinant_about(
  apex: IntegerVertex,
  a: IntegerVertex,
  b: IntegerVertex,
  c: IntegerVertex,
) -> Int {
  triple_product(arm(apex, a), arm(apex, b), arm(apex, c))
}

spec fn term_about(apex: IntegerVertex, vertices: [IntegerVertex], t: Triangle) -> Int {
  determinant_about(apex, corner(vertices, t[0]), corner(vertices, t[1]), corner(vertices, t[2]))
}

spec fn sum_about(apex: IntegerVertex, vertices: [IntegerVertex], triangles: [Triangle]) -> Int {
  triangles.sum(t => term_about(apex, vertices, t))
}

spec fn side_term(apex: IntegerVertex, vertices: [IntegerVertex], side: Edge) -> Int {
  determinant(apex, corner(vertices, side.from), corner(vertices, side.to))
}

proof fn one_term_per_side(vertices: [IntegerVertex], triangles: [Triangle], apex: IntegerVertex) {
  claim determinant_sum(vertices, triangles)
    == sum_about(apex, vertices, triangles)
      + sides(triangles).sum(side => side_term(apex, vertices, side))
}

proof fn side_terms_cancel(vertices: [IntegerVertex], all: [Edge], apex: IntegerVertex) {
  require every edge: Edge { all.count_of(edge) <= all.count_of(opposite(edge)) }

  claim all.sum(side => side_term(apex, vertices, side)) == 0

  spec opposites = all.map(side => opposite(side))
  prove every edge: Edge { opposites.count_of(edge) == all.count_of(opposite(edge)) }

  // Reversing every side only reorders them, yet it negates their sum, so that sum is 0.
  prove is_permutation(all, opposites)
  permutation_sum(all, opposites, side => side_term(apex, vertices, side))
  sum_scaled(
    all,
    -1,
    side => side_term(apex, vertices, side),
    side => side_term(apex, vertices, opposite(side)),
  )
}

proof fn apex_is_irrelevant(vertices: [IntegerVertex], triangles: [Triangle], apex: IntegerVertex) {
  require is_closed(triangles)

  claim sum_about(apex, vertices, triangles) == determinant_sum(vertices, triangles)

  one_term_per_side(vertices, triangles, apex)
  side_terms_cancel(vertices, sides(triangles), apex)
}

pub proof fn shift_is_irrelevant(
  moved: [IntegerVertex],
  vertices: [IntegerVertex],
  triangles: [Triangle],
) {
  require are_within(triangles, vertices.size), is_closed(triangles), is_shifted(moved, vertices)

  claim determinant_sum(moved, triangles) == determinant_sum(vertices, triangles)

  spec (moved_apex, apex) = (corner(moved, 0), corner(vertices, 0))
  apex_is_irrelevant(moved, triangles, moved_apex)
  apex_is_irrelevant(vertices, triangles, apex)

  // Seen from the mesh's own first vertex, a triangle looks the same wherever the mesh sits.
  prove every t in triangles {
    term_about(moved_apex, moved, t) == term_about(apex, vertices, t)
  }
}
