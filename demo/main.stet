// Measures a hammer, and says how it would tumble. Lengths are in meters, and masses in kilograms.

import mass { Mesh, Part, Triangle, Vec3 }
import vectors { vec3 }

const steel = 7850.0
const ash = 700.0

// The peen is a wedge that tapers along x, from a square face to an edge.
const peen_vertices: List<Vec3> = [
  vec3(0.0, -0.015, -0.015),
  vec3(0.0, 0.015, -0.015),
  vec3(0.0, 0.015, 0.015),
  vec3(0.0, -0.015, 0.015),
  vec3(0.05, -0.015, 0.0),
  vec3(0.05, 0.015, 0.0),
]

const peen_triangles: List<Triangle> = [
  [0, 2, 1],
  [0, 3, 2],
  [0, 1, 5],
  [0, 5, 4],
  [3, 4, 5],
  [3, 5, 2],
  [0, 4, 3],
  [1, 2, 5],
]

fn main() {
  peen = Mesh.new(peen_vertices, peen_triangles)
  handle = Part { shape: :cylinder(0.011, 0.3), density: ash, at: vec3(0.0, 0.0, -0.135) }
  head = Part { shape: :box(0.07, 0.03, 0.03), density: steel, at: vec3(-0.015, 0.0, 0.0) }
  report("hammer", [
    handle,
    head,
    Part { shape: :mesh(peen), density: steel, at: vec3(0.02, 0.0, 0.0) },
    // The handle passes through the head, so that much steel is drilled out.
    Part { shape: :cylinder(0.011, 0.03), density: steel, is_cavity: true },
  ])

  report("handle alone", [handle])

  _ = Mesh.new(peen_vertices, peen_triangles[1..]) catch problem {
    Console.print("with a triangle missing, {problem}")
  }
}

fn report(name: Str, parts: [Part]) {
  body = mass.measure(parts)
  Console.print("{name}: {body.mass.to_fixed(3)} kg, centered at {shown(body.center)}")
  Console.print("  tumbles like a box of {shown(body.equivalent_box.size)}")
  Console.print(match body.spin_axes {
    :determined([least, middle, most]) =>
      "  spins steadily about {shown(least)} or {shown(most)}, and flips about {shown(middle)}"
    :only_one(axis) => "  spins about {shown(axis)}, or any axis at right angles to that"
    :undetermined => "  spins the same way about every axis"
  })
}

fn shown(v: Vec3) -> Text {
  "({[v.x, v.y, v.z].map(x => (x.round_to(3) + 0.0).to_fixed(3)).join(", ")})"
}
