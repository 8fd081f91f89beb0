// Finds the edges that keep a mesh from being closed.
//
// A triangle runs along each of its edges in one direction. In a closed surface, just as many
// triangles run along that edge the other way. Usually there's one of each, but there are more
// where two solids touch along an edge, and that does no harm to their volume.

part proofs/fans

// The positions of three vertices in a list. They go counterclockwise, as seen from outside.
pub type Triangle = [u32; 3]

pub data Edge { from: u32, to: u32 }

// The sides of all the triangles, each in the direction that its triangle runs along it.
pub spec fn sides(triangles: [Triangle]) -> [Edge] {
  triangles.flat_map(([a, b, c]) => [
    Edge { from: a, to: b },
    Edge { from: b, to: c },
    Edge { from: c, to: a },
  ])
}

pub fn opposite(edge: Edge) -> Edge { Edge { from: edge.to, to: edge.from } }

pub spec fn is_unmatched(triangles: [Triangle], edge: Edge) -> Bool {
  sides(triangles).count_of(edge) > sides(triangles).count_of(opposite(edge))
}

pub spec fn is_closed(triangles: [Triangle]) -> Bool {
  every edge: Edge { not is_unmatched(triangles, edge) }
}

// The list has every unmatched edge once, in order, and nothing else.
pub spec fn lists_unmatched(listed: [Edge], triangles: [Triangle]) -> Bool {
  is_in_order(listed)
    and every edge: Edge { listed.count_of(edge) == Int(is_unmatched(triangles, edge)) }
}

pub spec fn is_in_order(listed: [Edge]) -> Bool {
  every i in 1..listed.size {
    (listed[i - 1].from, listed[i - 1].to) <= (listed[i].from, listed[i].to)
  }
}

pub spec fn are_within(triangles: [Triangle], vertex_count: Int) -> Bool {
  every triangle in triangles {
    triangle[0] < vertex_count and triangle[1] < vertex_count and triangle[2] < vertex_count
  }
}

// One corner of a triangle, as the vertices that come before and after it.
data Corner { previous: u32, next: u32 }

// The corners at vertex v are corners[starts[v]..starts[v + 1]].
data Fans { starts: List<Int>, corners: List<Corner> }

// The two ways of finding the edges take about the same time on a large mesh with this many.
const max_vertices_per_triangle = 16

// Returns each edge that more triangles run along forward than backward, ordered by its vertices.
pub fn unmatched(triangles: [Triangle], vertex_count: Size) -> List<Edge> {
  proved require are_within(triangles, vertex_count)

  claim lists_unmatched(result, triangles)

  var found = if vertex_count > max_vertices_per_triangle * triangles.size {
    unmatched_by_map(triangles)
  } else {
    unmatched_by_fans(triangles, vertex_count)
  }

  found.sort_by(edge => (edge.from, edge.to))
  found
}

// How many more sides run along the edge than back, if it goes from a lower vertex to a higher.
spec fn upward_surplus(listed: [Edge], edge: Edge) -> Int {
  if edge.from < edge.to { listed.count_of(edge) - listed.count_of(opposite(edge)) } else { 0 }
}

// This takes no time for a vertex that isn't used.
fn unmatched_by_map(triangles: [Triangle]) -> List<Edge> {
  claim every edge: Edge { result.count_of(edge) == Int(is_unmatched(triangles, edge)) }

  var surplus = Map<Edge, Int>()
  surplus.reserve(3 * triangles.size / 2)
  for index, [a, b, c] in triangles {
    invariant every edge: Edge { (surplus.get(edge) else 0).abs() <= 3 * index }
    invariant every edge: Edge {
      (surplus.get(edge) else 0) == upward_surplus(sides(triangles[..index]), edge)
    }

    prove sides(triangles[..index + 1])
      == sides(triangles[..index])
        + [Edge { from: a, to: b }, Edge { from: b, to: c }, Edge { from: c, to: a }]
    add_side(edit surplus, Edge { from: a, to: b })
    add_side(edit surplus, Edge { from: b, to: c })
    add_side(edit surplus, Edge { from: c, to: a })
  }

  var found = List<Edge>()
  for edge, count in surplus {
    invariant every other: Edge {
      found.count_of(other)
        == Int((surplus.get(other) else 0) > 0 and not _rest.has(other))
          + Int((surplus.get(opposite(other)) else 0) < 0 and not _rest.has(opposite(other)))
    }

    if count > 0 { found.push(edge) }
    if count < 0 { found.push(opposite(edge)) }
  }

  found
}

fn add_side(edit surplus: Map<Edge, Int>, side: Edge) {
  proved require every edge: Edge { (surplus.get(edge) else 0).abs() < Int.max_value() }

  claim every edge: Edge {
    (surplus.get(edge) else 0)
      == ((old surplus).get(edge) else 0)
        + if edge.from < edge.to { Int(edge == side) - Int(edge == opposite(side)) } else { 0 }
  }

  if side.from < side.to { surplus.get_or_insert(side, 0) += 1 }
  if side.from > side.to { surplus.get_or_insert(opposite(side), 0) -= 1 }
}

// This is faster for each triangle, but visits every vertex.
fn unmatched_by_fans(triangles: [Triangle], vertex_count: Size) -> List<Edge> {
  proved require are_within(triangles, vertex_count)

  claim every edge: Edge { result.count_of(edge) == Int(is_unmatched(triangles, edge)) }

  fans = group_corners(triangles, vertex_count)
  var found = List<Edge>(), surplus = List.filled(vertex_count, 0)
  for vertex in 0..vertex_count {
    invariant every edge: Edge {
      found.count_of(edge) == Int(edge.from < vertex and is_unmatched(triangles, edge))
    }

    fan = fans.corners[fans.starts[vertex]..fans.starts[vertex + 1]]
    proof fan_is_within(triangles, vertex_count, vertex)
    proof fan_has_the_sides(triangles, vertex)
    if not fan.is_empty() { add_unmatched(edit found, u32(vertex), fan, edit surplus) }
  }

  found
}

// This is a counting sort. On a mesh whose triangles are in a natural order, it makes the whole
// check three times as fast as sorting the edges, and seven times as fast as counting them in a
// Map.
fn group_corners(triangles: [Triangle], vertex_count: Size) -> Fans {
  proved require are_within(triangles, vertex_count)

  claim result.starts.size == vertex_count + 1
  claim every v in 0..vertex_count {
    0 <= result.starts[v] <= result.starts[v + 1] <= result.corners.size
      and result.corners[result.starts[v]..result.starts[v + 1]] == fan_at(triangles, v)
  }

  // Each start is at the end of its fan for now, and moves down as the fan is filled.
  var fans = Fans {
    starts: fan_ends(triangles, vertex_count),
    corners: List.filled(3 * triangles.size, Corner { previous: 0, next: 0 }),
  }

  // For the proof, `filled` lists the corners that each vertex has been given so far.
  spec ends = fans.starts
  spec var filled = range_list(0, vertex_count + 1).map(v => fan_at(triangles[..0], v))
  proof ends_rise(triangles, vertex_count, ends)
  for index, [a, b, c] in triangles {
    invariant holds(fans, ends, filled)
    invariant every v in 0..=vertex_count { filled[v] == fan_at(triangles[..index], v) }

    proof has_room(triangles, index)
    spec with_a = pushed(filled, a, Corner { previous: c, next: b })
    spec with_b = pushed(with_a, b, Corner { previous: a, next: c })
    spec with_c = pushed(with_b, c, Corner { previous: b, next: a })
    prove every v in 0..=vertex_count { with_c[v] == fan_at(triangles[..index + 1], v) }
    prove every v in 0..=vertex_count {
      with_a[v].size <= with_b[v].size <= with_c[v].size <= ends[v] - start_of(ends, v)
    }

    spec first = fans
    fans.add(a, Corner { previous: c, next: b })
    proof add_holds(first, fans, ends, filled, a, Corner { previous: c, next: b })
    spec second = fans
    fans.add(b, Corner { previous: a, next: c })
    proof add_holds(second, fans, ends, with_a, b, Corner { previous: a, next: c })
    spec third = fans
    fans.add(c, Corner { previous: b, next: a })
    proof add_holds(third, fans, ends, with_b, c, Corner { previous: b, next: a })
    spec filled = with_c
  }

  prove every v in 0..=vertex_count { fans.starts[v] == start_of(ends, v) }
  fans
}

// Returns, for each vertex, how many corners are at it or at an earlier one. There's one extra
// item.
fn fan_ends(triangles: [Triangle], vertex_count: Size) -> List<Int> {
  proved require are_within(triangles, vertex_count)

  claim result.size == vertex_count + 1
  claim every v in 0..=vertex_count { result[v] == corners_up_to(triangles, v) }

  var ends = List.filled(vertex_count + 1, 0)
  for index, [a, b, c] in triangles {
    invariant every v in 0..=vertex_count { ends[v] == corner_count(triangles[..index], v) }

    ends[a] += 1
    ends[b] += 1
    ends[c] += 1
  }

  for vertex in 0..vertex_count {
    invariant every v in 0..=vertex_count {
      ends[v] == if v <= vertex { corners_up_to(triangles, v) } else { corner_count(triangles, v) }
    }

    ends[vertex + 1] += ends[vertex]
  }

  ends
}

fn Fans.add(edit self, vertex: u32, corner: Corner) {
  proved require vertex < @starts.size and 0 < @starts[vertex] <= @corners.size

  @starts[vertex] -= 1
  @corners[@starts[vertex]] = corner
}

// Adds the unmatched edges that leave one vertex. `surplus` is scratch space with a count for each
// vertex, and is all 0 before and after.
fn add_unmatched(edit found: List<Edge>, from: u32, fan: [Corner], edit surplus: [Int]) {
  proved require every count in surplus { count == 0 }
  proved require every corner in fan {
    corner.next < surplus.size and corner.previous < surplus.size
  }

  claim every count in surplus { count == 0 }
  claim every edge: Edge {
    found.count_of(edge)
      == (old found).count_of(edge) + Int(edge.from == from and surplus_to(fan, edge.to) > 0)
  }

  for index, corner in fan {
    // Each corner is one side that leaves the vertex, and one that comes back to it.
    invariant every v in 0..surplus.size { surplus[v] == surplus_to(fan[..index], v) }

    surplus[corner.next] += 1
    surplus[corner.previous] -= 1
  }

  for index, corner in fan {
    invariant every v in 0..surplus.size {
      surplus[v] == if leads_to(fan[..index], v) { 0 } else { surplus_to(fan, v) }
    }

    invariant every edge: Edge {
      found.count_of(edge)
        == (old found).count_of(edge) + Int(
          edge.from == from and leads_to(fan[..index], edge.to) and surplus_to(fan, edge.to) > 0
        )
    }

    if surplus[corner.next] > 0 { found.push(Edge { from, to: corner.next }) }
    surplus[corner.next] = 0
  }

  for index, corner in fan {
    invariant every v in 0..surplus.size {
      surplus[v] == 0 or fan[index..].count(later => later.previous == v) > 0
    }

    surplus[corner.previous] = 0
  }
}
