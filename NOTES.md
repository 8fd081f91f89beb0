# Notes

## Open questions about the spec
- **May dust stay on a sheet when nothing else makes it real?** Setting an entry to 0 as dust can itself
  leave an excess of up to 2e-12, as it does for a rod that's a millionth of a radian from z toward both x
  and y. A 0 has to stay 0, and steps in the 15th digit are too small to help, yet 15 digits have to be
  enough. So at 15 digits, and only if no moves work, the tensor keeps its dust. With fewer digits, I'm
  refused and told to ask for more.

## Rules that must always hold
1. A mesh with an unmatched edge is never measured. I'm told every such edge, and no other.
2. With integer vertices, six times my mesh's volume is exact, wherever the mesh sits.
3. The totals are those of the body that I described, however I cut it into parts and wherever I put it.
4. The box that I get back tumbles just as my assembly does.
5. I'm never told that a spin axis is determined when symmetry leaves it free. If I rounded my numbers,
   that holds with the tolerance that README.md gives for them.
6. With any mix of parts, I never get numbers that no real body has, such as a NaN or a negative mass.
   I get a refusal.
7. Grouping parts into subassemblies, however deep and wherever placed, changes the totals by no more
   than rounding, and never names a spin axis that symmetry leaves free. A position is kept to 32 digits.
8. Any tensor that I get back is accepted as a data sheet, with its mass, center and volume, and gives
   those same totals to within rounding.
9. Every sheet that I get is a real body's: no principal moment exceeds the sum of the others by more
   than 1e-12 of the largest. Every number on it prints with no more significant digits than I asked for.
10. Mending a sheet never changes a positive principal moment by more than 1.1% of itself, apart from
    rounding.

## Other rules
- A cavity's density is that of the material it's cut from. A weighed cavity's mass is what it takes away.
- Parts that overlap, and cavities that stick out, count in full. Such an assembly is refused only if no
  real body could have its totals, or if rounding could explain them.
- A mesh that's inside out is refused.
- Making a mesh, or asking for its exact volume, ignores the vertices that no triangle uses, and its time
  doesn't grow with them. Of the used ones that aren't finite, the first in my list is named. Welding
  refuses any vertex that isn't finite.
- Coordinates and data sheets are taken as exact, and the default tolerance for symmetry is one part in a
  million.
- A weighed shape acts as if its density were its mass over its volume.
- A solid with both a density and a mass is refused, and so is one with neither. So is any other part
  with a density, and a data sheet's part with a second mass.
- A point mass, a data sheet and a subassembly can't be cavities.
- Every number that's used has to be finite, and no mass or volume negative. A density or a mass of 0 adds
  only the part's volume, but is refused for a cavity or a data sheet.
- A bad mass and a bad data sheet each have their own refusal, which names the part, even if the totals
  would look real. A data sheet's bad mass counts as a bad mass.
- A data sheet's principal moment may exceed the sum of the other two by at most 1% of the largest. To
  mend it, a negative moment is first raised to 0. If the largest still exceeds the sum of the other two,
  those two are scaled by one factor until they add up to it. The axes are kept.
- Making a subassembly is refused just when measuring its parts would be, for the same reason. Each use
  costs the same however many parts it holds. A weighed use scales every mass inside by one factor.
- 32 digits of a position are enough. So beside other parts, a turned use whose contents are more than
  about 1e20 times their size from its own origin keeps fewer than 12 digits. From about 1e24, where
  fewer than half would be left, it's refused as out of range, and not answered wrongly.
- The total volume may be 0 only if no part has any.
- An assembly whose mass is all at one point, with no inertia, has its own refusal. If it's cavities
  that leave it so, they're blamed instead.
- An assembly with no mass is refused, since it has no center.
- Cavities that leave so little that rounding could explain it are refused, even if they're inside their
  material. That's a corner a few thousandths as wide as the cube that it's cut from. Each level
  of subassembly adds its own rounding to that.
- An assembly whose mass is spread over more than about 1e154, or less than about 1e-147, is refused as
  out of range. So is a part whose own mass or volume is above 0 but below about 2e-308.
- A `turn` of any length but 0 is normalized.
- A mesh may have several shells, and one that faces inward is a hollow. A stray inward shell outside
  the rest is refused only if no real body could have the mesh's totals.
- Solids may share an edge, and a triangle may be collapsed to a line or a point.
- Unmatched edges are listed in the direction that has the extra triangle, ordered by their vertices.
- A mesh that's empty, flat, or so thin that rounding would swamp its totals can't be a part. Nor can
  one whose shells are about 1e12 times their size apart, though they can be parts of their own.
  `six_times_volume` still gives its exact volume, which is negative if the mesh is inside out.
- If each side of the equivalent box is within the tolerance of the next, no axis is determined.
- The largest component of each of the first two spin axes is positive, and the third makes a
  right-handed frame.
- A side of the equivalent box can be 0 if the body is thinner than rounding can resolve.
- A result's data sheet has each number rounded to the nearest with 1 to 15 significant digits, and a
  tie goes away from zero. Any other count of digits has its own refusal. The result stays unrounded.
- With up to 10 digits, a number that's within 1e-12 of its own size from a tie counts as that tie. With
  more, a number is rounded just as it prints.
- On that sheet, dust is 0, and a 0 is never negative. Dust is an entry off the diagonal that's less than
  1e-12 times the largest principal moment, or a coordinate of the center that's less than 1e-12 times the
  equivalent box's longest side. That's judged by size, before rounding.
- If the nearest numbers aren't a real body's, as few of the tensor's six entries as will do each move one
  step, to the next number up or down with that many digits. Entries of equal size stay so, and a 0 stays
  0. That's judged after rounding, and the choice among equally few moves depends on the rounded numbers
  alone. Mass, center and volume never move.
- If no moves work, the sheet is refused as too few digits. 15 digits are always enough. A sheet that
  rounding takes past what floats hold is refused as out of range.
