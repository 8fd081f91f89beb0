// Joins triangles that meet at the same position but not at the same vertex. STL files, voxel
// meshers and meshes with sharp shading all repeat vertices like that, which leaves their edges
// unmatched.

import ./edges { Triangle }
import ./mesh { Problem }
import ../physics/moments { Vec3 }

pub fn floats(vertices: [Vec3], triangles: [Triangle]) -> List<Triangle> fails Problem {
  mesh.check_finite(vertices)

  // Adding 0 turns -0 into 0, which is the same position with other bits.
  by_position(
    vertices.map(v => [(v.x + 0.0).bits(), (v.y + 0.0).bits(), (v.z + 0.0).bits()]),
    triangles,
  )
}

pub fn by_position<Position: Key + Plain>(
  positions: [Position],
  triangles: [Triangle],
) -> List<Triangle> fails Problem {
  var first_at = Map<Position, u32>(), welded = copy triangles
  for index, edit triangle in welded {
    for edit vertex in triangle {
      position = positions.get(vertex) else fail :bad_triangle(index)
      vertex = first_at.get_or_insert(position, vertex)
    }
  }

  welded
}
