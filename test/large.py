#!/usr/bin/env python3
"""Runs the built program on the largest display, a dense mesh, and many long, thin triangles."""
import os
import pathlib
import subprocess


def check(bits, vertices, triangles, side, *options):
    """Returns the report's lines, for a square display that's all visible."""
    lines = [f"bits {bits}"]
    lines += ["vertex %d %d" % vertex for vertex in vertices]
    lines += ["triangle %d %d %d" % triangle for triangle in triangles]
    pathlib.Path("mesh").write_text("\n".join(lines))
    corners = f"corner 0 0\ncorner {side} 0\ncorner {side} {side}\ncorner 0 {side}\n"
    pathlib.Path("outline").write_text(f"display {side} {side}\nbits 0\n{corners}")
    command = [os.environ["PROGRAM"], "mesh", "outline", *options]
    result = subprocess.run(command, capture_output=True, text=True)
    assert result.stderr == "", result.stderr
    assert result.returncode == int("FAIL" in result.stdout)
    return result.stdout.splitlines()


# The largest display, precision and coordinates. Half of the display is left bare.
far = 1 << 52
report = check(32, [(-far, -far), (far, -far), (far, far)], [(0, 1, 2)], 16_384,
               "--down-to", "32", "--map", "map.png")
assert report[1].split() == ["32", f"{16_384 * 16_383 // 2:,}", "0", "0", "0", "FAIL"], report[1]
assert "open edge 2-0 beside 32,765 cracked samples, the first at (0, 1)" in report[-3], report[-3]

# Half a million triangles on a bent grid that overhangs the display, in cells of 8 pixels.
size = 503
vertices = [((x - 1) * 2048 + (x * 37 + y * 101) % 257, (y - 1) * 2048 + (x * 89 + y * 53) % 257)
            for y in range(size) for x in range(size)]
cells = [y * size + x for y in range(size - 1) for x in range(size - 1)]
triangles = [t for i in cells for t in [(i, i + 1, i + size + 1), (i, i + size + 1, i + size)]]
report = check(8, vertices, triangles, 4000)
assert report[-1] == "Lowest tested precision that stays clean: 0 bits", report[-1]

# A fan of 4,000 slivers, with its hub on a sample.
steps = range(0, 4000, 4)
rim = ([(i, 0) for i in steps] + [(4000, i) for i in steps]
       + [(4000 - i, 4000) for i in steps] + [(0, 4000 - i) for i in steps])
fan = [(len(rim), i, (i + 1) % len(rim)) for i in range(len(rim))]
report = check(1, rim + [(2001, 2001)], fan, 2000)
assert report[-1] == "Lowest tested precision that stays clean: 0 bits", report[-1]
