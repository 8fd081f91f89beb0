// Why the apex makes no difference to a closed mesh. Moving it changes each triangle's determinant
// by one term for each side, and the term for a side is minus the term for its opposite.

part of exact

spec fn determinant_about(
  apex: IntegerVertex,
  a: IntegerVertex,
  b: IntegerVertex,
  c: IntegerVertex,
) -> Int {
  opaque

  (ux, uy, uz) = (a[0] - apex[0], a[1] - apex[1], a[2] - apex[2])
  (vx, vy, vz) = (b[0] - apex[0], b[1] - apex[1], b[2] - apex[2])
  (wx, wy, wz) = (c[0] - apex[0], c[1] - apex[1], c[2] - apex[2])
  ux * (vy * wz - vz * wy) + uy * (vz * wx - vx * wz) + uz * (vx * wy - vy * wx)
}

spec fn sum_about(apex: IntegerVertex, vertices: [IntegerVertex], triangles: [Triangle]) -> Int {
  triangles.sum(
    t => determinant_about(
      apex,
      corner(vertices, t[0]),
      corner(vertices, t[1]),
      corner(vertices, t[2]),
    )
  )
}

spec fn side_term(apex: IntegerVertex, vertices: [IntegerVertex], side: Edge) -> Int {
  determinant(apex, corner(vertices, side.from), corner(vertices, side.to))
}

proof fn one_term_per_side(vertices: [IntegerVertex], triangles: [Triangle], apex: IntegerVertex) {
  claim determinant_sum(vertices, triangles)
    == sum_about(apex, vertices, triangles)
      + sides(triangles).sum(side => side_term(apex, vertices, side))
}

proof fn side_terms_cancel(vertices: [IntegerVertex], all: [Edge], apex: IntegerVertex) {
  require every edge: Edge { all.count_of(edge) <= all.count_of(opposite(edge)) }

  claim all.sum(side => side_term(apex, vertices, side)) == 0

  spec opposites = all.map(side => opposite(side))
  prove every edge: Edge { opposites.count_of(edge) == all.count_of(opposite(edge)) }
  prove is_permutation(all, opposites)
  permutation_sum(all, opposites, side => side_term(apex, vertices, side))
  sum_scaled(
    all,
    -1,
    side => side_term(apex, vertices, side),
    side => side_term(apex, vertices, opposite(side)),
  )
}

proof fn apex_is_irrelevant(vertices: [IntegerVertex], triangles: [Triangle], apex: IntegerVertex) {
  require is_closed(triangles)

  claim sum_about(apex, vertices, triangles) == determinant_sum(vertices, triangles)

  one_term_per_side(vertices, triangles, apex)
  side_terms_cancel(vertices, sides(triangles), apex)
}
