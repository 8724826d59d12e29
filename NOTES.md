# Notes

## Open questions about the spec
- **Is a mirror image one of the solid's "symmetries"?** We take the stricter reading: only the
  solid's rotations are. If the pieces can also build the mirror image of the answer, and no rotation
  gives that, it's a second way and the cut is rejected. So a design is unique on either reading.
- **How small is "small", and how many is "a few"?** We take up to 125 cubes, which is 5x5x5, and 2 to
  12 pieces. The time that it takes to count the ways grows very quickly beyond that.

## Rules that must always hold
1. The pieces fill the solid exactly: no gap, no overlap, and nothing sticks out.
2. There's only one way to fit them, apart from turning the whole solid.
3. A piece is turned but never mirrored, both when ways are counted and when it's drawn.
4. Every piece slides straight into place without passing through another.
5. I can glue every piece: its cubes are joined face to face.
6. I can follow the order at a table: no piece comes up from below, or is left in the air.
7. The drawings show the very puzzle that was checked.
