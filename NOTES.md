# Notes

## Open questions about the spec
- **What does a cavity's density mean?** The spec gives every part one. Here it's the density of the
  material that the cavity is cut from, since the package doesn't intersect shapes to find that out.
- **What if parts overlap, or a cavity sticks out?** The spec only speaks of sums, so each part counts
  in full. Such an assembly is refused only if no real body could have its totals, or if rounding could
  explain them.
- **Is a mesh that's wound inside out a cavity, or a mistake?** It could be either, so it's refused.
- **Should symmetry be seen through the rounding in my own coordinates?** They're taken as exact, with a
  tolerance of one part in a million. So a slender or distant shape from an STL file can be told that
  its axes are determined, and README.md says what to pass. A looser default, or a Mesh that's told its
  precision, would stop that, but would hide the axes of a body that's only nearly symmetric.

## Rules that must always hold
1. A mesh with an unmatched edge is never measured. I'm told every such edge, and no other.
2. With integer vertices, six times my mesh's volume is exact, wherever the mesh sits.
3. The totals are those of the body that I described, however I cut it into parts and wherever I put it.
4. The box that I get back tumbles just as my assembly does.
5. I'm never told that a spin axis is determined when symmetry leaves it free.
6. I never get numbers that no real body has, such as a NaN or a negative mass. I get a refusal.

## Other rules
- A solid may have a density of 0, and then adds only its volume. A cavity may not.
- An assembly with no mass is refused, since it has no center.
- Cavities that leave so little that rounding could explain it are refused, even if they're inside their
  material. That's a corner a few thousandths as wide as the cube that it's cut from.
- An assembly whose mass is spread over more than about 1e154 is refused as out of range.
- A `turn` of any length but 0 is normalized.
- A mesh may have several shells, and one that faces inward is a hollow. A stray inward shell outside
  the rest is refused only if no real body could have the mesh's totals.
- Solids may share an edge, and a triangle may be collapsed to a line or a point.
- Unmatched edges are listed in the direction that has the extra triangle, ordered by their vertices.
- A mesh that's empty, flat, or so thin that rounding would swamp its totals can't be a part. Nor can
  one whose shells are about 1e12 times their size apart, though they can be parts of their own.
  `six_times_volume` still gives its exact volume, which is negative if the mesh is inside out.
- If each side of the equivalent box is within the tolerance of the next, no axis is determined.
- The largest component of each of the first two spin axes is positive, and the third makes a
  right-handed frame.
- A side of the equivalent box can be 0 if the body is thinner than rounding can resolve.
