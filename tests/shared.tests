// Meshes that share one list of vertices, as the bodies in an OBJ file do.

import mass {
  Edge, IntegerVertex, Mesh, MeshProblem, Part, Properties, Triangle, Vec3, measure,
  six_times_volume,
}
import random
import vectors { vec3 }
import ./shapes { after, box_triangles }

// The vertices of a row of separate unit cubes.
fn cubes(count: Size) -> List<IntegerVertex> {
  List.filled_by(8 * count, i => [i / 8 * 2 + i % 2, i / 2 % 2, i / 4 % 2])
}

fn cube_triangles(index: Int) -> List<Triangle> { after(u32(8 * index), box_triangles) }

fn as_floats(vertices: [IntegerVertex]) -> List<Vec3> {
  vertices.map(([x, y, z]) => vec3(F64(x), F64(y), F64(z)))
}

test "50,000 cubes are made from one list of vertices" {
  integers = cubes(50_000)
  floats = as_floats(integers)
  var from_floats = List<Part>(), from_integers = List<Part>()
  for index in 0..50_000 {
    triangles = cube_triangles(index)
    from_floats.push(Part { shape: :mesh(Mesh.new(floats, triangles)), density: 1.0 })
    from_integers.push(Part { shape: :mesh(Mesh.from_integers(integers, triangles)), density: 1.0 })
    expect six_times_volume(integers, triangles).to_int() == 6
  }

  expect measure(from_floats).mass == 50_000.0 and measure(from_integers).mass == 50_000.0
}

test "a vertex that isn't finite only spoils the mesh that uses it" {
  var floats = as_floats(cubes(each(2, 50_000)))
  floats[9].x = F64.nan()
  expect Mesh.new(floats, cube_triangles(0)) succeeds
  expect Mesh.new(floats, cube_triangles(1)) fails :bad_vertex(9)

  // The triangles reach this one sooner, but the first in the list is named.
  floats[10].x = F64.nan()
  expect Mesh.new(floats, cube_triangles(1)) fails :bad_vertex(9)
}

type Outcome = measured(Properties) | exact(Text) | refused(MeshProblem)

fn outcomes(integers: [IntegerVertex], floats: [Vec3], triangles: [Triangle]) -> List<Outcome> {
  [
    measured(Mesh.new(floats, triangles)) catch MeshProblem(problem) { :refused(problem) },
    measured(Mesh.from_integers(integers, triangles)) catch MeshProblem(problem) {
      :refused(problem)
    },
    Outcome.exact("{six_times_volume(integers, triangles)}") catch problem { :refused(problem) },
  ]
}

fn measured(mesh: Mesh) -> Outcome {
  :measured(measure([Part { shape: :mesh(mesh), density: 1.0 }]))
}

fn renumbered(outcome: Outcome, places: [u32]) -> Outcome {
  match outcome {
    :refused(:bad_vertex(index)) => :refused(:bad_vertex(places[index]))
    :refused(:unmatched_edges(found)) => :refused(:unmatched_edges(found.map(edge => Edge {
      from: places[edge.from],
      to: places[edge.to],
    })))
    else => outcome
  }
}

test "unused vertices change no answer, and a refusal has the numbers from my list" (seed: u32) {
  var rng = random.new(seed)
  lopsided: List<IntegerVertex> = cubes(2).map(([x, y, z]) => [9 * x, 9 * y + rng.below(3), 9 * z])
  shift = rng.below(2) * (1 << 60)
  integers: List<IntegerVertex> = lopsided.map(([x, y, z]) => [x + shift, y, z])
  var floats = as_floats(lopsided), triangles = cube_triangles(0) + cube_triangles(1)

  // Some meshes have vertices that aren't finite, open edges, or an index that's past the end.
  for _ in 0..rng.below(3) * rng.below(2) { floats[rng.below(16)].y = F64.infinity() }
  for _ in 0..rng.below(4) * rng.below(2) { triangles[rng.below(24)][0] = u32(rng.below(17)) }
  rng.shuffle(edit triangles)

  var all_integers = List<IntegerVertex>(), all_floats = List<Vec3>(), places = List<u32>()
  most_unused = each(2, 20, 2000)
  for index in 0..=16 {
    unused = rng.below(most_unused)
    all_integers.grow_by(unused, [Int.min_value(), Int.max_value(), 0])
    all_floats.grow_by(unused, vec3(F64.nan(), F64.infinity(), 1e308))
    places.push(u32(all_floats.size))
    if index < 16 {
      all_integers.push(integers[index])
      all_floats.push(floats[index])
    }
  }

  scattered: List<Triangle> = triangles.map(([a, b, c]) => [places[a], places[b], places[c]])
  expect outcomes(all_integers, all_floats, scattered)
    == outcomes(integers, floats, triangles).map(outcome => renumbered(outcome, places))
}
