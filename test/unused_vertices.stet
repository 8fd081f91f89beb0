// Checks that a mesh takes about as long in a list of two million vertices as with just its own.
// A pass over the whole list would make even the largest of these meshes several times as slow.

import mass { IntegerVertex, Mesh, Triangle, Vec3 }
import vectors { vec3 }

const long_list = 2_000_000
const triangles_per_run = 60_000
const max_ratio = 4.0

const cube: List<Triangle> = [
  [0, 2, 3],
  [0, 3, 1],
  [4, 5, 7],
  [4, 7, 6],
  [0, 1, 5],
  [0, 5, 4],
  [2, 6, 7],
  [2, 7, 3],
  [0, 4, 6],
  [0, 6, 2],
  [1, 3, 7],
  [1, 7, 5],
]

type Call = new | from_integers | six_times_volume

data Model { integers: List<IntegerVertex>, floats: List<Vec3>, triangles: List<Triangle> }

// A row of unit cubes, whose vertices are `stride` apart in the list.
fn model(count: Int, stride: Int) -> Model {
  var integers = List.filled(8 * count * stride, [0, 0, 0]), triangles = List<Triangle>()
  for i in 0..8 * count {
    integers[i * stride] = [i / 8 * 2 + i % 2, i / 2 % 2, i / 4 % 2]
  }

  for index in 0..count {
    (first, gap) = (u32(8 * index * stride), u32(stride))
    triangles.append(cube.map(([a, b, c]) => [first + a * gap, first + b * gap, first + c * gap]))
  }

  Model { floats: integers.map(([x, y, z]) => vec3(F64(x), F64(y), F64(z))), integers, triangles }
}

// Takes the best of several runs, since other work on the machine can only slow one down.
fn seconds(call: Call, given: Model) -> F64 {
  var best = F64.infinity()
  for _ in 0..7 {
    start = Clock.monotonic()
    for _ in 0..min(triangles_per_run / given.triangles.size, 500) {
      match call {
        :new => _ = Mesh.new(given.floats, given.triangles)
        :from_integers => _ = Mesh.from_integers(given.integers, given.triangles)
        :six_times_volume => _ = mass.six_times_volume(given.integers, given.triangles)
      }
    }

    best = min(best, (Clock.monotonic() - start).float_seconds())
  }

  best
}

fn main() {
  for count in [1, 20, 400] {
    (own, shared) = (model(count, 1), model(count, long_list / (8 * count)))
    for call in Call.all {
      ratio = seconds(call, shared) / seconds(call, own)
      Console.print(
        "{call.name} of {count.with_noun("cube", "cubes")}: {ratio.to_fixed(1)} times as long"
      )
      if ratio > max_ratio { panic("unused vertices aren't free") }
    }
  }
}
