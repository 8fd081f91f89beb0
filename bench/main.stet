// Times each call on a cube whose faces are cut into three million triangles, and on a million
// parts, uses of a subassembly or levels of them.

import mass { IntegerVertex, Mesh, Part, Quat, Subassembly, Triangle }
import vectors { vec3 }

const side = 500

// Each face has its own vertices, so the mesh has to be welded.
fn gridded_cube() -> (List<IntegerVertex>, List<Triangle>) {
  var vertices = List<IntegerVertex>(), triangles = List<Triangle>()
  for face in 0..6 {
    (axis, is_high) = (face % 3, face >= 3)
    for row in 0..=side {
      for column in 0..=side {
        var vertex = [0, 0, 0]
        vertex[axis] = if is_high { side } else { 0 }
        vertex[(axis + 1) % 3] = if is_high { column } else { row }
        vertex[(axis + 2) % 3] = if is_high { row } else { column }

        here = u32(vertices.size)
        vertices.push(vertex)
        if row < side and column < side {
          above = here + side + 1
          triangles.extend([[here, here + 1, above + 1], [here, above + 1, above]])
        }
      }
    }
  }

  (vertices, triangles)
}

fn timed<T: Owned, E>(name: Str, work: fn() -> T fails E) -> T fails E {
  start = Clock.monotonic()
  answer = work()
  Console.print("{name}: {(Clock.monotonic() - start).ms()} ms")
  answer
}

fn main() {
  (integers, faces) = gridded_cube()
  floats = integers.map(([x, y, z]) => vec3(F64(x), F64(y), F64(z)) / F64(side))
  triangles = timed("weld", () => mass.weld(floats, faces))
  mesh = timed("Mesh.new", () => Mesh.new(floats, triangles))
  _ = timed("Mesh.from_integers", () => Mesh.from_integers(integers, triangles))
  exact = timed("six_times_volume", () => mass.six_times_volume(integers, triangles))

  huge = integers.map(([x, y, z]) => [x << 50, y << 50, z << 50])
  _ = timed("six_times_volume, past 2^40", () => mass.six_times_volume(huge, triangles))

  parts = List.filled_by(1_000_000, i => Part {
    shape: :mesh(mesh),
    density: 1.0,
    at: vec3(F64(i % 100), F64(i / 100 % 100), F64(i / 10_000)),
  })

  block = timed("measure", () => mass.measure(parts))
  Console.print("six times the cube's volume is {exact}")
  Console.print(
    "the block's box is {block.equivalent_box.size}, and its axes are {block.spin_axes}"
  )

  group = timed("Subassembly.new", () => Subassembly.new(parts))
  turn = Quat { parts: [0.1, 0.2, 0.3, 0.4] }
  copies = parts.map(part => Part { shape: :subassembly(group), at: part.at * 200.0, turn })
  _ = timed("measure, with each part a use of that", () => mass.measure(copies))

  nested = timed("a million levels", () => {
    var outer = copies[1]
    for _ in 0..1_000_000 { outer.shape = :subassembly(Subassembly.new([outer])) }
    mass.measure([outer])
  })

  Console.print(
    "the nested box is {nested.equivalent_box.size}, and its axes are {nested.spin_axes}"
  )
}
