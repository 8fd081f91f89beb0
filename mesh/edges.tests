const tetrahedron: List<Triangle> = [[0, 2, 1], [0, 1, 3], [1, 2, 3], [2, 0, 3]]

// The longer list of vertices is too long to visit, or even to keep a count for.
fn pairs(triangles: [Triangle]) -> List<(u32, u32)> {
  unmatched(triangles, each(6, 1 << 50)).map(edge => (edge.from, edge.to))
}

test "a closed mesh has no unmatched edges" {
  expect pairs(tetrahedron).is_empty() and pairs([]).is_empty()
}

test "a missing triangle leaves the rim of its hole" {
  expect pairs(tetrahedron[1..]) == [(0, 1), (1, 2), (2, 0)]
}

test "a flipped or repeated triangle has each of its edges listed once" {
  flipped: List<Triangle> = [[0, 1, 2], [0, 1, 3], [1, 2, 3], [2, 0, 3]]
  expect pairs(flipped) == [(0, 1), (1, 2), (2, 0)]
  expect pairs(tetrahedron + tetrahedron[..1]) == [(0, 2), (1, 0), (2, 1)]
}

test "two solids may share an edge" {
  other: List<Triangle> = [[0, 4, 1], [0, 1, 5], [1, 4, 5], [4, 0, 5]]
  expect pairs(tetrahedron + other).is_empty()
}

test "a triangle that has collapsed to a line or a point matches itself" {
  expect pairs([[0, 0, 1], [2, 2, 2]]).is_empty()
}

// With so few vertices, generated triangles often share edges.
type Vertex = u32 where it < 5

test "it agrees with counting every pair of vertices" (drawn: List<(Vertex, Vertex, Vertex)>) {
  var triangles = List<Triangle>(), sides = List<(u32, u32)>(), expected = List<(u32, u32)>()
  for (a, b, c) in drawn {
    triangles.push([a, b, c])
    sides.extend([(a, b), (b, c), (c, a)])
  }

  for a in u32(0)..5 {
    for b in u32(0)..5 {
      if sides.count(side => side == (a, b)) > sides.count(side => side == (b, a)) {
        expected.push((a, b))
      }
    }
  }

  expect pairs(triangles) == expected
}
