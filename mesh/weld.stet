// Joins triangles that meet at the same position but not at the same vertex. STL files, voxel
// meshers and meshes with sharp shading all repeat vertices like that, which leaves their edges
// unmatched.

import ./edges { Triangle, are_within }
import ./mesh { Problem }
import ../physics/moments { Vec3 }

// No corner has moved, and any two that are at the same position have the same vertex.
pub spec fn is_weld<Position: Equal + Plain>(
  welded: [Triangle],
  positions: [Position],
  triangles: [Triangle],
) -> Bool {
  welded.size == triangles.size
    and are_within(triangles, positions.size)
    and are_within(welded, positions.size)
    and every t in 0..triangles.size {
      every c in 0..3 { positions[welded[t][c]] == positions[triangles[t][c]] }
    }
    and every t in 0..triangles.size {
      every c in 0..3 {
        every u in 0..triangles.size {
          every d in 0..3 {
            if positions[triangles[t][c]] == positions[triangles[u][d]] {
              welded[t][c] == welded[u][d]
            }
          }
        }
      }
    }
}

pub fn floats(vertices: [Vec3], triangles: [Triangle]) -> List<Triangle> fails Problem {
  claim succeeds
    == (vertices.all(vertex => vertex.is_finite()) and are_within(triangles, vertices.size))
  claim if succeeds { is_weld(result, vertices, triangles) }

  if vertices.find_where(vertex => not vertex.is_finite()) is some(index) {
    fail :bad_vertex(index)
  }

  keys = vertices.map(key_of)
  prove every i in 0..vertices.size {
    every j in 0..vertices.size { (keys[i] == keys[j]) == (vertices[i] == vertices[j]) }
  } by {
    keys_match(vertices[i], vertices[j])
  }

  by_position(keys, triangles)
}

// Adding 0 turns -0 into 0, which is the same position with other bits.
fn key_of(v: Vec3) -> [u64; 3] { [(v.x + 0.0).bits(), (v.y + 0.0).bits(), (v.z + 0.0).bits()] }

proof fn keys_match(a: Vec3, b: Vec3) {
  require a.is_finite(), b.is_finite()

  claim (key_of(a) == key_of(b)) == (a == b)

  bits_match(a.x, b.x)
  bits_match(a.y, b.y)
  bits_match(a.z, b.z)
  prove if key_of(a) == key_of(b) {
    key_of(a)[0] == key_of(b)[0] and key_of(a)[1] == key_of(b)[1] and key_of(a)[2] == key_of(b)[2]
  }
}

proof fn bits_match(a: F64, b: F64) {
  require a.is_finite(), b.is_finite()

  claim ((a + 0.0).bits() == (b + 0.0).bits()) == (a == b)
}

pub fn by_position<Position: Key + Plain>(
  positions: [Position],
  triangles: [Triangle],
) -> List<Triangle> fails Problem {
  claim succeeds == are_within(triangles, positions.size)
  claim if succeeds { is_weld(result, positions, triangles) }

  var first_at = Map<Position, u32>(), welded = List<Triangle>()
  welded.reserve(triangles.size)
  for index, [a, b, c] in triangles {
    invariant welded.size == index and are_within(triangles[..index], positions.size)
    invariant every position, vertex in first_at {
      vertex < positions.size and positions[vertex] == position
    }

    invariant every t in 0..index {
      every corner in 0..3 {
        first_at.get(positions[triangles[t][corner]]) == welded[t][corner]
      }
    }

    if max(a, max(b, c)) >= positions.size { fail :bad_triangle(index) }
    first: u32 = first_at.get_or_insert(positions[a], a)
    second: u32 = first_at.get_or_insert(positions[b], b)
    third: u32 = first_at.get_or_insert(positions[c], c)
    welded.push([first, second, third])
  }

  welded
}
