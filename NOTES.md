# Notes

## Open questions
- **Should an outline that crosses itself be refused?** It's accepted. So a rectangle whose corners
  are listed in reading order is a bow tie, half of the display goes unchecked, and a mesh with
  cracks there passes. Refusing it would also refuse a traced outline with a tiny loop in it.
- **Should the files say where they end?** They don't, so one that's cut short can't always be told
  from a whole one. An outline that has lost corners checks less, and a bad mesh can pass. A count
  or a last line would catch that, but every existing file would need it.
- **What is the lowest precision that "stays clean"?** Rounding can be lucky, so 3 bits may pass
  where 4 bits fail. The answer given is the lowest that passes along with every finer one. A lucky
  pass below it shows in the table, and is never recommended.
- **What does a triangle flip against?** Against the way that most of the given triangles wind
  (clockwise on a tie), and not against its own given shape. So a triangle that's backward in the
  file already fails, and a mesh that mixes windings on purpose can't pass. A mesh that's
  backward all over does pass, though hardware that culls would draw none of it.
- **Does a triangle that collapses to no area fail a precision?** Not by itself. It hasn't flipped,
  and it covers nothing, so it only matters if it leaves a crack.
- **How does the display's hardware round?** Taken to be to the nearest step, with ties to even.

## Rules that must always hold
1. A sample on an edge shared by two properly adjoining triangles belongs to exactly one of them.
2. A precision passes if every visible sample is covered once and no triangle flips, and only then.
3. The order of the triangles never affects the verdict.
4. The precision that I'm told stays clean passes, so does every finer one, and the next one down
   doesn't, or wasn't tested.
5. The fault map shows what really happens at each sample, and never hides a faulty one.
   The picture of a mesh with a flip never looks clean.
6. Every triangle that flips or doubles a sample is named, and so are those that border a crack.
7. A file that breaks the format is refused, and never gets a verdict. No line is silently lost.
8. A sample on the hub of a closed fan with no flip, which goes around once, has exactly one owner.
9. A check exits with 0 only if every tested precision passes, so a lucky last one isn't enough.

## Other rules
- Each precision is rounded from the given mesh, and never from the precision before it.
- The outline is never rounded, since it stands for the lens and not for the hardware.
- A sample is visible if the outline winds around it at all, in either direction. One that's on the
  outline is visible on its top and left sides.
- An outline with no visible sample is refused, since any mesh would pass. A mesh with no triangles
  is accepted, and is all cracks.
- A flip fails a precision even outside the visible area. A flipped triangle isn't culled, so it
  still covers its samples.
- Every triangle over a doubled sample is named. For a crack, a triangle is named if the crack is
  within a pixel of one of its open edges, on the outer side, or if it collapsed where the crack is.
  A crack that's far from every triangle has nobody named. A flat triangle closes no edge.
- In a shrunken text map, one faulty sample marks its whole block. Flips are listed, and aren't on
  the text map.
- In the picture, a tile has one tint: that of a flip, or else a crack, or else a doubled sample.
- `--down-to` or `--explain` is refused if it's finer than the mesh, `--explain` if it's coarser than
  `--down-to`, and `--map` if it names one of the inputs.
- The spec gives no limits. Those in README.md keep the arithmetic exact and the map in memory.
