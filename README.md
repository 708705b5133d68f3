# Every Pixel Exactly Once

`pixel-once` rasterizes a display's correction mesh with exact integer edge tests, first at the
mesh's own precision and then at each coarser one. It finds cracks (visible samples that no triangle
covers), doubled samples and flipped triangles. It prints a fault map, the triangles responsible,
and the lowest tested precision that stays clean.

## Running it

Build it with `stet release -o out/pixel-once`, and then:

    $ out/pixel-once examples/t-junction.mesh examples/t-junction.outline
    bits      cracked      doubled      flipped    collapsed  result
       2            0            0            0            0  pass
       1            0            0            0            0  pass
       0            2            0            0            0  FAIL

    Fault map at 0 bits (29 visible samples)
    +--------+
    |......  |
    |..C.... |
    |....C...|
    |........|
    +--------+
    One character for each pixel: . clean, C cracked, D doubled

    Triangles responsible at 0 bits
      triangle 0 (0 1 2) has an open edge 2-0 beside 2 cracked samples, the first at (2, 1)
      triangle 1 (0 4 3) has an open edge 0-4 beside 1 cracked sample, at (2, 1)
      triangle 2 (4 2 3) has an open edge 4-2 beside 2 cracked samples, the first at (2, 1)

    Lowest tested precision that stays clean: 1 bit

A precision is a number of bits after the binary point, so 4 bits means sixteenths of a pixel. An
edge is *open* if no triangle shares it from the other side, as at a T-junction or the mesh's border.

| Option | What it does |
|-|-|
| `--down-to BITS` | Stops at this precision, and not at 0. |
| `--explain BITS` | Chooses the precision whose map and triangles are shown. By default that's the finest one that fails, or the coarsest if none does. |
| `--map FILE` | Also saves that map as a PNG, with one pixel for each sample. |

    $ out/pixel-once examples/lens.mesh examples/lens.outline --explain 3 --map faults.png

In the picture, a crack is a yellow pixel on a red tile, a doubled sample is a cyan pixel on a blue
tile, and a flipped triangle has magenta tiles at its corners. A corner that's off the display is
marked at the nearest pixel, and a tile never paints over a faulty sample. The mesh is drawn in gray.

It exits with 0 if every tested precision passes, 1 if any fails, 2 for bad input and 3 if output
couldn't be written. So `--down-to 4` checks in a build that a mesh stays clean down to 4 bits.

The time grows with the area of all the triangles together. So a mesh whose vertices are in the
wrong order, and whose triangles each span the display, can take minutes.

## The files

Both are text, with lines that end in LF or CR LF, and `#` starts a comment. A coordinate is an
integer that counts steps of the file's own precision, from the display's top left corner, with y
growing downward.

| Mesh | |
|-|-|
| `bits N` | The precision, from 0 to 32. It comes first. |
| `vertex X Y` | Vertices are numbered from 0. |
| `triangle A B C` | Three vertices from earlier lines. Triangles are numbered from 0 too. |

| Outline | |
|-|-|
| `display WIDTH HEIGHT` | In pixels, up to 16,384 on a side. |
| `bits N` | The precision of the corners, which follow it. |
| `corner X Y` | Three or more, in order around the visible area. |

Points may lie off the display, up to 1,048,576 pixels from the origin in x and in y.

An outline that's cut short, or whose corners are out of order, may still be accepted, and then the
wrong area is checked. So see that the map's shape and its count of visible samples are as you expect.

Each pixel has one sample, at its center. A sample that's exactly on an edge goes to the triangle
for which that's a top or a left edge, as in Direct3D.

## What's proved

For every mesh and outline, once they've been read:

**Coverage**
- Samples are at the centers of pixels. A triangle covers what's inside it and nothing outside, and
  a tie goes to its top and left edges.
- A sample on an edge shared by two properly adjoining triangles, between the edge's ends, belongs
  to exactly one of them. No sample belongs to both.
- A sample on the hub of a closed fan belongs to exactly one of its triangles, if none is flipped
  and the rim goes around the hub once. Some of them may have collapsed. For a vertex on the mesh's
  border or at a T-junction there's no such promise, and the fault map says what happens.
- The outline is the closed loop through its corners, and a sample is visible if that winds around
  it. A triangle, taken as an outline, winds around just the samples that it covers.
- Rounding takes each corner of each triangle to the nearest step, and a tie to the even one.
- The fault map that's worked out has the true state of every sample: hidden, clean, cracked or
  doubled.

**The verdict**
- The mesh's winding is that of most of its given triangles, and clockwise on a tie.
- A precision passes if every visible sample is covered once and no triangle turns against the
  mesh's winding, and only then.
- The precision that's found to stay clean passes, and so does every finer one. The next one down
  fails or wasn't tested. There's no such precision only if the mesh fails as given.
- The order of the triangles changes neither which precisions pass nor the lowest that stays clean.
- When a check exits with 0 or 1, both of the named files were accepted, the code is 0 exactly if
  every tested precision passes, and the report ends with the right verdict. When it exits with 2
  over a file, it has printed no report. That good files get a verdict at all is only tested.
- An outline that's accepted has a visible sample.

**Who is responsible**
- At a given precision, a triangle is found responsible exactly if it's flipped, covers a doubled
  sample, collapsed where a crack is, or has an open edge with a crack outside it and within a
  pixel. Such an edge is identified by the right corners. src/guilt.stet has the rule. Printing
  these findings is only tested, and so is that the rule leaves no bordered crack unexplained.
- The picture's pixels get the inks for a crack and a doubled sample at just the samples that have
  those faults. The pixel nearest to each corner of a flipped triangle gets the ink for a flip,
  unless it has one of those faults. Writing them as a PNG is only tested.

The proofs are about runs that finish. Overflow and indexes are checked at run time wherever the
compiler hasn't ruled a mistake out.

## What's only tested

- Against a slow model that shares no code, on generated scenes: the whole printed report and the
  exit code, with any `--down-to` and `--explain`. That covers reading good files, the counts in the
  table, the map, and each triangle's line with its vertices and samples. The scenes have about 18
  triangles that wind either way, from 0 to 32 bits, a display of up to 12 by 12, and an outline
  that's a wedge or a lens with a notch.
- On the same scenes: that some triangle is named for each crack that rounding opened or that's next
  to a covered sample, and that a slip on any line of either file is refused at that line.
- With generated comments and line endings: that a file is read in full, or else refused.
- On generated maps: that a shrunken text map hides no fault, and how the picture's tiles are tinted.
- By examples: the messages for bad input, exit code 3, that `--map` spares the inputs, which
  precision the picture shows, and the PNG's encoding.
- A script runs the largest display, and a mesh of half a million triangles.
