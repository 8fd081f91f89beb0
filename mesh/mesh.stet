// Checks a triangle mesh, and reduces it to its moments.

import big { Integer }
import ./exact { IntegerVertex, determinant_sum }
import ./edges { Edge, Triangle, are_within, is_closed, lists_unmatched }
import ./tetrahedra
import ../physics/moments { Moments, Vec3, diagonal_sum, is_in_range, is_significant, rounding }
import ../physics/position { Position }
import ../physics/principal

// A closed mesh that has been checked and summed. It keeps no vertices, so it's cheap to copy and
// to use in many parts.
pub type Mesh { moments: Moments }

// Why a mesh was refused. A number is the position of the vertex or triangle at fault.
pub type Problem =
  | bad_vertex(Int)
  | bad_triangle(Int)
  | unmatched_edges(List<Edge>)
  | too_thin
  | inside_out
  | out_of_range

pub Problem is Shown {
  fn text(self) -> Text {
    match self {
      :bad_vertex(index) => "vertex {index} isn't finite"
      :bad_triangle(index) => "triangle {index} names a vertex that doesn't exist"
      :unmatched_edges(found) => {
        listed = found.map(edge => "{edge.from} to {edge.to}").join(", ")
        "the mesh has unmatched edges: {listed}"
      }
      :too_thin => "the mesh is empty, flat or too thin for 64-bit floats"
      :inside_out => "the mesh, or a piece of it, is inside out"
      :out_of_range => "the mesh is too large or too small for 64-bit floats"
    }
  }
}

spec fn is_used(triangles: [Triangle], index: Int) -> Bool {
  any triangle in triangles {
    triangle[0] == index or triangle[1] == index or triangle[2] == index
  }
}

spec fn is_bad_vertex(vertices: [Vec3], triangles: [Triangle], index: Int) -> Bool {
  vertices.get(index) is some(vertex) and not vertex.is_finite() and is_used(triangles, index)
}

// Only the vertices that the triangles use have to be.
spec fn are_finite(vertices: [Vec3], triangles: [Triangle]) -> Bool {
  every index in 0..vertices.size {
    if is_used(triangles, index) { vertices[index].is_finite() }
  }
}

// Triangles go counterclockwise as seen from outside. The mesh may have several shells, and one
// that faces inward is a hollow. Edges are matched by index, so `weld` a mesh that repeats
// vertices. Vertices that no triangle uses are ignored, so many meshes can share one list.
pub fn Mesh.new(vertices: [Vec3], triangles: [Triangle]) -> Mesh fails Problem {
  claim if succeeds {
    are_within(triangles, vertices.size) and is_closed(triangles)
  }

  claim if succeeds { are_finite(vertices, triangles) }
  claim if fails :bad_vertex(index) { is_bad_vertex(vertices, triangles, index) }

  claim if are_finite(vertices, triangles) and are_within(triangles, vertices.size) {
    if is_closed(triangles) {
      never (fails :unmatched_edges(_))
    } else {
      fails :unmatched_edges(listed) and lists_unmatched(listed, triangles)
    }
  }

  if first_bad_vertex(vertices, triangles) is some(index) { fail :bad_vertex(index) }
  check_closed(triangles, vertices.size)
  if triangles.is_empty() { fail :too_thin }

  found = tetrahedra.moments_of(vertices, triangles, Position.of)
  check_solid(found)
  Mesh { moments: found }
}

// Like `new`, for integer vertices. The volume is the exact one, rounded once. Neither it nor the
// inertia changes by a bit if all the vertices are shifted together.
pub fn Mesh.from_integers(vertices: [IntegerVertex], triangles: [Triangle]) -> Mesh fails Problem {
  claim if succeeds {
    are_within(triangles, vertices.size) and is_closed(triangles)
  }

  claim if are_within(triangles, vertices.size) {
    if is_closed(triangles) {
      never (fails :unmatched_edges(_))
    } else {
      fails :unmatched_edges(listed) and lists_unmatched(listed, triangles)
    }
  }

  claim if succeeds {
    six_times_volume(vertices, triangles).divide_to_float(Integer.from_int(6)) is some(rounded)
      and identical(result.moments.volume, rounded)
  }

  exact_volume = six_times_volume(vertices, triangles)
  if exact_volume.is_zero() { fail :too_thin }
  if exact_volume.negative { fail :inside_out }

  // These differences are exact, so all that's summed is the same wherever the mesh sits.
  origin = Position.of_integers(vertices[triangles[0][0]])
  found = if is_short(vertices.size, triangles) {
    tetrahedra.moments_of(vertices.map(vertex => arm_to(vertex, origin)), triangles, arm => arm)
  } else {
    tetrahedra.moments_of(vertices, triangles, vertex => arm_to(vertex, origin))
  }

  check_solid(found)

  // None means that the quotient is too large for a float.
  volume = exact_volume.divide_to_float(Integer.from_int(6)) else fail :out_of_range
  Mesh { moments: Moments { ..found, volume, anchor: origin.plus(found.anchor) } }
}

pub fn six_times_volume(vertices: [IntegerVertex], triangles: [Triangle]) -> Integer fails Problem {
  claim succeeds == (are_within(triangles, vertices.size) and is_closed(triangles))
  claim if succeeds { result.value() == determinant_sum(vertices, triangles) }
  claim if are_within(triangles, vertices.size) and not is_closed(triangles) {
    fails :unmatched_edges(listed) and lists_unmatched(listed, triangles)
  }

  check_closed(triangles, vertices.size)
  if triangles.is_empty() { return Integer.from_int(0) }

  exact.six_times_volume(vertices, triangles, vertices[triangles[0][0]])
}

pub fn moments_of(mesh: Mesh) -> Moments { mesh.moments }

inline fn arm_to(vertex: IntegerVertex, origin: Position) -> Position {
  Position.of_integers(vertex).minus(origin)
}

// Whether it's quicker to go through the whole list of vertices than through every corner.
fn is_short(vertex_count: Size, triangles: [Triangle]) -> Bool {
  vertex_count <= 3 * triangles.size
}

// Of the vertices that are used and aren't finite, returns the first in the list.
fn first_bad_vertex(vertices: [Vec3], triangles: [Triangle]) -> Int? {
  claim (result is none) == are_finite(vertices, triangles)
  claim if result is some(index) { is_bad_vertex(vertices, triangles, index) }

  if is_short(vertices.size, triangles) and vertices.all(vertex => vertex.is_finite()) {
    return none
  }

  var first = vertices.size
  for done, triangle in triangles {
    invariant first == vertices.size or is_bad_vertex(vertices, triangles, first)

    for corner, index in triangle {
      invariant if first == vertices.size { are_finite(vertices, triangles[..done]) }
      invariant if first == vertices.size {
        every c in 0..corner { triangle[c] >= first or vertices[triangle[c]].is_finite() }
      }

      if index < first and not vertices[index].is_finite() { first = index }
    }
  }

  if first < vertices.size { first } else { none }
}

fn check_closed(triangles: [Triangle], vertex_count: Size) fails Problem {
  claim succeeds == (are_within(triangles, vertex_count) and is_closed(triangles))
  claim if are_within(triangles, vertex_count) and not is_closed(triangles) {
    fails :unmatched_edges(listed) and lists_unmatched(listed, triangles)
  }

  stray = triangles.find_where(triangle => triangle.any(vertex => vertex >= vertex_count))
  if stray is some(index) { fail :bad_triangle(index) }

  found = edges.unmatched(triangles, vertex_count)
  if not found.is_empty() { fail :unmatched_edges(found) }
}

// An inside-out mesh is refused, since it could mean either a solid or a cavity.
fn check_solid(found: Moments) fails Problem {
  if not found.gross_volume.is_finite() { fail :out_of_range }
  if not is_significant(found.volume, found.gross_volume) { fail :too_thin }
  if found.volume < 0.0 { fail :inside_out }

  gross_second = found.gross_volume * found.gross_spread
  if not is_in_range(rounding * gross_second) { fail :out_of_range }
  if not is_significant(found.volume * diagonal_sum(found.covariance), gross_second) {
    fail :too_thin
  }

  // This catches a stray shell that faces inward, if it's far enough from the rest.
  spread = principal.of(found.covariance) else fail :out_of_range
  [_, _, least] = spread.variances
  if found.volume * least < -rounding * gross_second { fail :inside_out }
}
