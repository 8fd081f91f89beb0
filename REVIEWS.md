# Reviews

## 2027-01-07
I called the package from another project, and compared about 44,000 random assemblies with a model
in 120 digits. They had every kind of part, cavities, nested groups, far meshes and extreme units, and
each result was turned into a sheet at all 15 counts of digits. Accepted bodies agreed with it to
3e-15, or to 2e-11 for thin walls, and none of 9,000 rotors got a false axis. I also tried thin tori,
the largest integer cube, a cone of two million triangles, welding three million vertices on a grid,
adding or cutting about a million parts one level at a time, and README.md's examples. Nothing
panicked or was slow.

### Bug: a tie on a sheet can go toward zero, so that equal moments come out unequal
- **Input:** the ticket's case 4 with other numbers. A subassembly holds a 1 × 1 × 1 box of density 10
  at (4, 0, 0). Three uses of it are turned 0°, 120° and 240° about z. Ask for 2 digits.
- **Right answer:** a diagonal of 250, 250 and 490. The moments are exactly 245, 245 and 485, as the
  package's own sheet to 3 digits says, and a tie goes away from zero. Symmetry makes the first two equal.
- **What it did:** 240, 250 and 480, with no warning. Used as a part, that sheet has `:determined` axes,
  where the rotor has `:only_one`.

A lone, unturned box shows it too. A 4 × 3 × 1 box weighed at 6 has a `zz` of 6 × (16 + 9) / 12 = 12.5.
To 2 digits that should be 13, and the sheet has 12. Weighed boxes with whole sides up to 12 gave 1,471
ties at 2 to 4 digits, and 66 of them went toward zero.

It's only the last digit, and NOTES.md does say that a number is rounded as it prints, which for this box
is 12.499999999999998. I count it as a bug because the ticket is there to tidy just such numbers, and a
user can't tell which way a tie will go.

### Named gaps that could hurt, for the owner to decide
1. **A rounded sheet can have a negative moment of inertia.** A 1 × 0.01 × 0.01 box weighed at 1 is
   turned 30° about z. To 3 digits, `xx`, `yy` and `xy` are 0.0208, 0.0625 and -0.0361, so the moment
   about its length is about -3.9e-5, where the rod's is 1.67e-5. That's within the 1% in NOTES.md's open
   question, but no real body has it (rule 6), and the sheet is meant for a robot's model file. Of randomly
   turned round rods, it happens to a third at 3 digits if they're 100 times as long as they're wide, and
   to a third at 4 digits if it's 300 times. README.md's "four digits are enough" only means that the
   sheet isn't refused. Should such a sheet be `:too_few_digits`?
2. **A rounded sheet can lose a turned body's symmetry,** with no tie. A cylinder of radius 1 and height
   3, weighed at 1 and turned by the quaternion [1, 2, 3, 4], is `:only_one`. Its sheet to 4 digits, used
   as a part, is `:determined`. Numbers are taken as exact, but README.md only warns of that for coordinates.
3. **Mending can swamp a slender part's small moment.** A sheet's 0.0001, 1.00 and 1.01 are measured as
   0.00505, 1.00495 and 1.01, so the small one is 50 times what was typed.
4. **A cavity that misses its material is subtracted anyway.** A cube of side 4 with a cavity of side 1
   at (5, 0, 0), both of density 1, has a mass of 63. So has a mesh with such a stray inward shell.
5. **Overlaps within a mesh count in full.** A unit cube whose triangles are all listed twice has a volume
   of 2. A cube of side 4, with a hollow of side 1 that faces outward by mistake, has 65 and not 63.
