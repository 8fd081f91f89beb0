// Finds the edges that keep a mesh from being closed.
//
// A triangle runs along each of its edges in one direction. In a closed surface, just as many
// triangles run along that edge the other way. Usually there's one of each, but there are more
// where two solids touch along an edge, and that does no harm to their volume.

// The positions of three vertices in a list. They go counterclockwise, as seen from outside.
pub type Triangle = [u32; 3]

pub data Edge { from: u32, to: u32 }

// The sides of all the triangles, each in the direction that its triangle runs along it.
pub spec fn sides(triangles: [Triangle]) -> [Edge] {
  triangles.flat_map(([a, b, c]) => [
    Edge { from: a, to: b },
    Edge { from: b, to: c },
    Edge { from: c, to: a },
  ])
}

pub spec fn opposite(edge: Edge) -> Edge { Edge { from: edge.to, to: edge.from } }

pub spec fn is_unmatched(triangles: [Triangle], edge: Edge) -> Bool {
  sides(triangles).count_of(edge) > sides(triangles).count_of(opposite(edge))
}

pub spec fn is_closed(triangles: [Triangle]) -> Bool {
  every edge: Edge { not is_unmatched(triangles, edge) }
}

// One corner of a triangle, as the vertices that come before and after it.
data Corner { previous: u32, next: u32 }

// The corners at vertex v are corners[starts[v]..starts[v + 1]].
data Fans { starts: List<Int>, corners: List<Corner> }

// Returns each edge that more triangles run along forward than backward, ordered by its vertices.
pub fn unmatched(triangles: [Triangle], vertex_count: Size) -> List<Edge> {
  require are_within(triangles, vertex_count)

  fans = group_corners(triangles, vertex_count)
  var found = List<Edge>(), surplus = List.filled(vertex_count, 0)
  for vertex in 0..vertex_count {
    fan = fans.corners[fans.starts[vertex]..fans.starts[vertex + 1]]
    if not fan.is_empty() { add_unmatched(edit found, u32(vertex), fan, edit surplus) }
  }

  found.sort_by(edge => (edge.from, edge.to))
  found
}

pub fn are_within(triangles: [Triangle], vertex_count: Size) -> Bool {
  triangles.all(triangle => triangle.all(vertex => vertex < vertex_count))
}

// This is a counting sort. On a mesh whose triangles are in a natural order, it makes the whole
// check three times as fast as sorting the edges, and seven times as fast as counting them in a
// Map.
fn group_corners(triangles: [Triangle], vertex_count: Size) -> Fans {
  var starts = List.filled(vertex_count + 1, 0)
  for triangle in triangles {
    for vertex in triangle { starts[vertex] += 1 }
  }

  // Each start is at the end of its fan for now, and moves down as the fan is filled.
  for vertex in 0..vertex_count { starts[vertex + 1] += starts[vertex] }

  var fans = Fans {
    starts,
    corners: List.filled(3 * triangles.size, Corner { previous: 0, next: 0 }),
  }

  for [a, b, c] in triangles {
    fans.add(a, Corner { previous: c, next: b })
    fans.add(b, Corner { previous: a, next: c })
    fans.add(c, Corner { previous: b, next: a })
  }

  fans
}

fn Fans.add(edit self, vertex: u32, corner: Corner) {
  @starts[vertex] -= 1
  @corners[@starts[vertex]] = corner
}

// Adds the unmatched edges that leave one vertex. `surplus` is scratch space with a count for each
// vertex, and is all 0 before and after.
fn add_unmatched(edit found: List<Edge>, from: u32, fan: [Corner], edit surplus: [Int]) {
  for corner in fan {
    surplus[corner.next] += 1
    surplus[corner.previous] -= 1
  }

  for corner in fan {
    if surplus[corner.next] > 0 { found.push(Edge { from, to: corner.next }) }
    surplus[corner.next] = 0
  }

  for corner in fan { surplus[corner.previous] = 0 }
}
