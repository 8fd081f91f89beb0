# Reviews

## 2027-01-07
I called the package from another project, and compared about 44,000 random assemblies with a model
in 120 digits. They had every kind of part, cavities, nested groups, far meshes and extreme units, and
each result was turned into a sheet at all 15 counts of digits. Accepted bodies agreed with it to
3e-15, or to 2e-11 for thin walls, and none of 9,000 rotors got a false axis. I also tried thin tori,
the largest integer cube, a cone of two million triangles, welding three million vertices on a grid,
adding or cutting about a million parts one level at a time, and README.md's examples. Nothing
panicked or was slow.

### Bug: a tie on a sheet can go toward zero, so that equal moments come out unequal
- **Input:** the ticket's case 4 with other numbers. A subassembly holds a 1 × 1 × 1 box of density 10
  at (4, 0, 0). Three uses of it are turned 0°, 120° and 240° about z. Ask for 2 digits.
- **Right answer:** a diagonal of 250, 250 and 490. The moments are exactly 245, 245 and 485, as the
  package's own sheet to 3 digits says, and a tie goes away from zero. Symmetry makes the first two equal.
- **What it did:** 240, 250 and 480, with no warning. Used as a part, that sheet has `:determined` axes,
  where the rotor has `:only_one`.

A lone, unturned box shows it too. A 4 × 3 × 1 box weighed at 6 has a `zz` of 6 × (16 + 9) / 12 = 12.5.
To 2 digits that should be 13, and the sheet has 12. Weighed boxes with whole sides up to 12 gave 1,471
ties at 2 to 4 digits, and 66 of them went toward zero.

It's only the last digit, and NOTES.md does say that a number is rounded as it prints, which for this box
is 12.499999999999998. I count it as a bug because the ticket is there to tidy just such numbers, and a
user can't tell which way a tie will go.

### Named gaps that could hurt, for the owner to decide
1. **A rounded sheet can have a negative moment of inertia.** A 1 × 0.01 × 0.01 box weighed at 1 is
   turned 30° about z. To 3 digits, `xx`, `yy` and `xy` are 0.0208, 0.0625 and -0.0361, so the moment
   about its length is about -3.9e-5, where the rod's is 1.67e-5. That's within the 1% in NOTES.md's open
   question, but no real body has it (rule 6), and the sheet is meant for a robot's model file. Of randomly
   turned round rods, it happens to a third at 3 digits if they're 100 times as long as they're wide, and
   to a third at 4 digits if it's 300 times. README.md's "four digits are enough" only means that the
   sheet isn't refused. Should such a sheet be `:too_few_digits`?
2. **A rounded sheet can lose a turned body's symmetry,** with no tie. A cylinder of radius 1 and height
   3, weighed at 1 and turned by the quaternion [1, 2, 3, 4], is `:only_one`. Its sheet to 4 digits, used
   as a part, is `:determined`. Numbers are taken as exact, but README.md only warns of that for coordinates.
3. **Mending can swamp a slender part's small moment.** A sheet's 0.0001, 1.00 and 1.01 are measured as
   0.00505, 1.00495 and 1.01, so the small one is 50 times what was typed.
4. **A cavity that misses its material is subtracted anyway.** A cube of side 4 with a cavity of side 1
   at (5, 0, 0), both of density 1, has a mass of 63. So has a mesh with such a stray inward shell.
5. **Overlaps within a mesh count in full.** A unit cube whose triangles are all listed twice has a volume
   of 2. A cube of side 4, with a hollow of side 1 that faces outward by mistake, has 65 and not 63.

## 2027-01-07, second review
I looked where the first review didn't, again from another project. These all came out right:
- 1,200 welded voxel meshes, up to the ends of Int, against exact fractions. Half were damaged, and
  their unmatched edges were compared too.
- 3,000 assemblies with a tetrahedron's, a cube's or an icosahedron's symmetry, at a tolerance of 0, and
  5,000 boxes just on each side of a tolerance.
- 20,000 turned data sheets built from known moments, for mending, refusal, the equivalent box and rule 8.
- Thin hollow meshes nested up to 300 deep, against the same parts ungrouped.
- README.md's advice on 32-bit coordinates, and a sheet's printed digits from 1e-150 to 1e307.
- 150 mixed assemblies as JavaScript and as Wasm, which gave the native answers to the last digit.

Nothing panicked, and I found no new wrong answer.

### Bug: meshes that share one list of vertices take minutes
- **Input:** a model with one list of vertices and many bodies, as an OBJ file or a grid of cells has.
  A mesh has one density, so each body is a mesh of its own. I used 50,000 unit cubes, with 400,000
  vertices in all. For each cube, I passed the whole list and that cube's 12 triangles, and then I
  measured them together.
- **Right answer:** about 0.1 s. README.md says that a mesh takes about 75 ns a triangle, and there are
  600,000. Passing each cube just its own 8 vertices gives the same inertia in 0.12 s.
- **What it did:** the right mass, after 290 s with `Mesh.from_integers`, or 84 s with `Mesh.new`. The
  time goes as the square of the model's size.

| Cubes | Own vertices, `new` | Shared, `new` | Shared, `from_integers` |
|-|-|-|-|
| 5,000 | 0.01 s | 0.7 s | 2.7 s |
| 20,000 | 0.04 s | 13 s | 41 s |
| 50,000 | 0.12 s | 84 s | 290 s |

It takes tens of thousands of meshes to hurt, and a caller can get around it by renumbering each body's
vertices. The owner may also want `Mesh.new` to go on refusing a bad vertex that no triangle uses. I
count it because unused vertices are allowed, and nothing says that they cost anything.

### The first review's bug is still there, and the order of the parts shows it too
Three unit cubes of density 1 are at x = 0, 1 and 5, so `yy` and `zz` are exactly 14.5. To 2 digits,
they should be 15. The sheet has 14 if the cubes are listed in that order, and 15 if it's reversed.
Reversing 2,000 random lists of boxes at whole positions changed a sheet at 2 or 3 digits for 105 of them.

### More gaps that could hurt, for the owner to decide
1. **A text STL file can lose its symmetry where README.md says that the default is enough.** That advice
   is for 32-bit floats "as an STL file" has, but a text one often has 7 digits, which is coarser. The
   cube from (8, 8, 0) to (12, 12, 4) is turned 18° about z, and its coordinates are written with `%e`.
   It's `:only_one`, as it is at 20 of the whole angles from 1° to 89°. In 32 bits, it's `:undetermined`
   at all of them. README.md's 2e-7 × distance / thickness is too small for such a file too.
2. **A data sheet with no `volume` can't be drilled.** A sheet has a mass of 10 and a diagonal of 5, 10
   and 13. With a cavity of radius 0.1, height 1 and density 2 at its center, it's refused as
   `:cavity_outside_material`. That follows from NOTES.md, but the message blames the hole, and the
   cure is to give the sheet a volume.
3. **A double-sided face in a mesh costs digits, with no warning.** A 1 × 1.1 × 1.2 box's mesh also has a
   square floor, 0.8 below it, that's listed once each way and so adds nothing. If the floor is 200 wide,
   the inertia keeps 8 digits, and if it's 2,000 wide, 4. At 600 wide, with all the vertices turned by the
   quaternion [1, 2, 3, 4], the mesh is refused as `:too_thin`.
4. **A mirrored copy that faces inward is called too thin.** A mesh has two unit cubes, and one is inside
   out, as mirroring leaves it. It's rightly refused, but as "empty, flat or too thin", and not as "the
   mesh, or a piece of it, is inside out".
