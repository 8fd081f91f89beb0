# Notes

## Open questions about the spec
- **What does a cavity's density mean?** The spec gives every part one. Here it's the density of the
  material that the cavity is cut from, since the package doesn't intersect shapes to find that out.
- **What if parts overlap, or a cavity sticks out?** The spec only speaks of sums, so each part counts
  in full. Such an assembly is refused only if no real body could have its totals.
- **Is a mesh that's wound inside out a cavity, or a mistake?** It could be either, so it's refused.

## Rules that must always hold
1. A mesh with an unmatched edge is never measured. I'm told every such edge, and no other.
2. With integer vertices, six times my mesh's volume is exact, wherever the mesh sits.
3. The totals are those of the body that I described, however I cut it into parts and wherever I put it.
4. The box that I get back tumbles just as my assembly does.
5. I'm never told that a spin axis is determined when symmetry leaves it free.
6. I never get numbers that no real body has, such as a NaN or a negative mass. I get a refusal.
