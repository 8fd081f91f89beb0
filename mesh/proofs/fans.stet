// Why grouping the corners by vertex finds exactly the unmatched edges.

part of edges

spec fn corners_at(triangle: Triangle, vertex: Int) -> [Corner] {
  [a, b, c] = triangle
  (if c == vertex { [Corner { previous: b, next: a }] } else { [] })
    + (if b == vertex { [Corner { previous: a, next: c }] } else { [] })
    + (if a == vertex { [Corner { previous: c, next: b }] } else { [] })
}

// The corners at a vertex, with the latest first, as the counting sort leaves them.
spec fn fan_at(triangles: [Triangle], vertex: Int) -> [Corner] {
  claim result.size == corner_count(triangles, vertex)

  last = triangles.last() else return []
  corners_at(last, vertex) + fan_at(triangles[..triangles.size - 1], vertex)
}

spec fn corner_count(triangles: [Triangle], vertex: Int) -> Int {
  triangles.sum(t => Int(t[0] == vertex) + Int(t[1] == vertex) + Int(t[2] == vertex))
}

spec fn corners_up_to(triangles: [Triangle], vertex: Int) -> Int {
  triangles.sum(t => Int(t[0] <= vertex) + Int(t[1] <= vertex) + Int(t[2] <= vertex))
}

// How many more sides leave the fan's vertex for `to` than come back from it.
spec fn surplus_to(fan: [Corner], to: Int) -> Int {
  fan.count(corner => corner.next == to) - fan.count(corner => corner.previous == to)
}

spec fn leads_to(fan: [Corner], to: Int) -> Bool { fan.count(corner => corner.next == to) > 0 }

spec fn start_of(ends: [Int], vertex: Int) -> Int { ends.get(vertex - 1) else 0 }

spec fn is_rising(ends: [Int]) -> Bool {
  every v in 0..ends.size {
    ends[v] >= 0 and every u in 0..v { ends[u] <= ends[v] }
  }
}

// Partway through the sort, each vertex's corners so far are at the end of the room that it has.
spec fn holds(fans: Fans, ends: [Int], filled: [List<Corner>]) -> Bool {
  fans.starts.size == ends.size and filled.size == ends.size and every v in 0..ends.size {
    0 <= start_of(ends, v) <= fans.starts[v] <= ends[v] <= fans.corners.size
      and fans.corners[fans.starts[v]..ends[v]] == filled[v]
  }
}

spec fn pushed(filled: [List<Corner>], vertex: Int, corner: Corner) -> [List<Corner>] {
  fan = filled.get(vertex) else return filled
  filled.with_item_at(vertex, [corner] + fan)
}

proof fn add_holds(
  before: Fans,
  after: Fans,
  ends: [Int],
  filled: [List<Corner>],
  vertex: Int,
  corner: Corner,
) {
  require is_rising(ends), holds(before, ends, filled), 0 <= vertex < ends.size
  require filled[vertex].size < ends[vertex] - start_of(ends, vertex)
  require after.starts == before.starts.with_item_at(vertex, before.starts[vertex] - 1)
  require after.corners == before.corners.with_item_at(before.starts[vertex] - 1, corner)

  claim holds(after, ends, pushed(filled, vertex, corner))
}

proof fn ends_rise(triangles: [Triangle], vertex_count: Int, ends: [Int]) {
  require ends.size == vertex_count + 1
  require every v in 0..=vertex_count { ends[v] == corners_up_to(triangles, v) }

  claim is_rising(ends)

  claim every v in 0..=vertex_count { 0 <= ends[v] <= 3 * triangles.size }

  claim every v in 0..=vertex_count { ends[v] - start_of(ends, v) == corner_count(triangles, v) }
}

proof fn has_room(triangles: [Triangle], index: Int) {
  require 0 <= index < triangles.size

  claim every v: Int {
    corner_count(triangles[..index + 1], v) <= corner_count(triangles, v)
  }
}

proof fn fan_is_within(triangles: [Triangle], vertex_count: Int, vertex: Int) {
  require are_within(triangles, vertex_count)

  claim every corner in fan_at(triangles, vertex) {
    corner.next < vertex_count and corner.previous < vertex_count
  }
}

proof fn fan_has_the_side(triangles: [Triangle], edge: Edge) {
  claim surplus_to(fan_at(triangles, edge.from), edge.to)
    == sides(triangles).count_of(edge) - sides(triangles).count_of(opposite(edge))
}

proof fn fan_has_the_sides(triangles: [Triangle], vertex: Int) {
  claim every edge: Edge {
    if edge.from == vertex {
      is_unmatched(triangles, edge) == (surplus_to(fan_at(triangles, vertex), edge.to) > 0)
    }
  } by {
    fan_has_the_side(triangles, edge)
  }
}
