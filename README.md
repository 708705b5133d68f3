# Every Pixel Exactly Once

`pixel-once` rasterizes a display's correction mesh with exact integer edge tests, first at the
mesh's own precision and then at each coarser one. It finds cracks (visible samples that no triangle
covers), doubled samples and flipped triangles. It prints a fault map, the triangles responsible,
and the lowest tested precision that stays clean.

## Running it

Build it with `stet release -o out/pixel-once`, and then:

    $ out/pixel-once examples/t-junction.mesh examples/t-junction.outline
    bits      cracked      doubled      flipped    collapsed  result
       2            0            0            0            0  pass
       1            0            0            0            0  pass
       0            2            0            0            0  FAIL

    Fault map at 0 bits (29 visible samples)
    +--------+
    |......  |
    |..C.... |
    |....C...|
    |........|
    +--------+
    One character for each pixel: . clean, C cracked, D doubled

    Triangles responsible at 0 bits
      triangle 0 (0 1 2) has an open edge 2-0 beside 2 cracked samples, the first at (2, 1)
      triangle 1 (0 4 3) has an open edge 0-4 beside 1 cracked sample, at (2, 1)
      triangle 2 (4 2 3) has an open edge 4-2 beside 2 cracked samples, the first at (2, 1)

    Lowest tested precision that stays clean: 1 bit

A precision is a number of bits after the binary point, so 4 bits means sixteenths of a pixel. An
edge is *open* if no triangle shares it from the other side, as at a T-junction or the mesh's border.

| Option | What it does |
|-|-|
| `--down-to BITS` | Stops at this precision, and not at 0. |
| `--explain BITS` | Chooses the precision whose map and triangles are shown. By default that's the finest one that fails, or the coarsest if none does. |
| `--map FILE` | Also saves that map as a PNG, with one pixel for each sample. |

    $ out/pixel-once examples/lens.mesh examples/lens.outline --explain 3 --map faults.png

In the picture, a crack is a yellow pixel on a red tile, a doubled sample is a cyan pixel on a blue
tile, and a flipped triangle has magenta tiles at its corners. The mesh is drawn in gray.

It exits with 0 if every tested precision passes, 1 if any fails, 2 for bad input and 3 if output
couldn't be written. So `--down-to 4` checks in a build that a mesh stays clean down to 4 bits.

## The files

Both are text, and `#` starts a comment. A coordinate is an integer that counts steps of the file's
own precision, from the display's top left corner, with y growing downward.

| Mesh | |
|-|-|
| `bits N` | The precision, from 0 to 32. It comes first. |
| `vertex X Y` | Vertices are numbered from 0. |
| `triangle A B C` | Three vertices from earlier lines. Triangles are numbered from 0 too. |

| Outline | |
|-|-|
| `display WIDTH HEIGHT` | In pixels, up to 16,384 on a side. |
| `bits N` | The precision of the corners, which follow it. |
| `corner X Y` | Three or more, in order around the visible area. |

Points may lie off the display, up to 1,048,576 pixels from the origin in x and in y.

Each pixel has one sample, at its center. A sample that's exactly on an edge goes to the triangle
for which that's a top or a left edge, as in Direct3D.

## What's proved

For every mesh and outline, once they've been read:
- A sample on an edge shared by two properly adjoining triangles belongs to exactly one of them, and
  no sample belongs to both. At the edge's two ends, where other triangles meet, only the second
  part is proved.
- Ties aside, a triangle covers what's inside it and nothing else.
- Rounding takes a coordinate to the nearest step, and a tie to the even one.
- The fault map that's worked out has the true state of every sample: hidden, clean, cracked or
  doubled.
- A precision passes if every visible sample is covered once and no triangle turns against the
  mesh's winding, and only then.
- The precision that's found to stay clean passes, and so does every finer one. The next one down
  fails or wasn't tested. There's no such precision only if the mesh fails as given.
- The order of the triangles changes neither which precisions pass nor the lowest that stays clean.

## What's only tested

- Against a slow model that shares no code, on generated meshes: that samples are at the centers of
  pixels, that ties go to the top and left, that each corner is rounded, which winding a mesh has,
  the counts in the table, that just the triangles that flip or double a sample are named for it,
  and that some triangle is named for each crack that rounding opened or that's next to a covered
  sample.
- By examples: which edges are named for a crack, reading the files and joining the outline's
  corners, the printed report and its map, the PNG, and the exit codes.
- A script runs the largest display, and a mesh of half a million triangles.

Overflow and indexes are checked at run time wherever the compiler hasn't ruled a mistake out.
