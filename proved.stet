// Laws that compare two calls. This file is only here for its proofs, and users can't import it.

import ./mass { IntegerVertex, Part, Subassembly, Triangle, measure, six_times_volume }
import ./mesh/edges { are_within, is_closed }
import ./mesh/exact { is_shifted, shift_is_irrelevant }

pub proof fn volume_ignores_position(
  moved: [IntegerVertex],
  vertices: [IntegerVertex],
  triangles: [Triangle],
) {
  require are_within(triangles, vertices.size), is_closed(triangles), is_shifted(moved, vertices)

  claim if six_times_volume(moved, triangles) returns there {
    if six_times_volume(vertices, triangles) returns here { there.value() == here.value() }
  }

  shift_is_irrelevant(moved, vertices, triangles)
}

pub proof fn grouping_fails_as_measuring_does(parts: [Part], tolerance: F64) {
  require 0.0 <= tolerance < 1.0

  claim (Subassembly.new(parts) succeeds) == (measure(parts, tolerance) succeeds)
  claim if measure(parts, tolerance) fails problem {
    Subassembly.new(parts) fails same and same == problem
  }
}
