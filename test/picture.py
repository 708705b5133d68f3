#!/usr/bin/env python3
"""Decodes saved maps with zlib, and compares their faulty pixels with the printed report."""
import os
import pathlib
import struct
import subprocess
import zlib

EXAMPLES = pathlib.Path(__file__).resolve().parent.parent / "examples"
CRACKED, DOUBLED = bytes([255, 225, 60]), bytes([80, 240, 255])


def read_png(path):
    """Returns the rows of colors."""
    data, chunks, at = pathlib.Path(path).read_bytes(), {}, 8
    assert data[:8] == b"\x89PNG\r\n\x1a\n"
    while at < len(data):
        end = at + 8 + int.from_bytes(data[at:at + 4], "big")
        assert zlib.crc32(data[at + 4:end]) == int.from_bytes(data[end:end + 4], "big")
        chunks[data[at + 4:at + 8]] = data[at + 8:end]
        at = end + 4
    width, height = struct.unpack(">II", chunks[b"IHDR"][:8])
    palette = [chunks[b"PLTE"][i:i + 3] for i in range(0, len(chunks[b"PLTE"]), 3)]
    lines = zlib.decompress(chunks[b"IDAT"])
    assert len(lines) == (width + 1) * height
    starts = range(0, len(lines), width + 1)
    return [[palette[index] for index in lines[at + 1:at + 1 + width]] for at in starts]


def check(mesh, outline, bits):
    """Returns the report and the picture, for a mesh that fails."""
    command = [os.environ["PROGRAM"], mesh, outline, "--explain", str(bits), "--map", "map.png"]
    result = subprocess.run(command, capture_output=True, text=True)
    assert result.returncode == 1, result
    return result.stdout, read_png("map.png")


report, rows = check(EXAMPLES / "lens.mesh", EXAMPLES / "lens.outline", 4)
assert (len(rows[0]), len(rows)) == (960, 1080)
assert report.splitlines()[5].split() == ["4", "18", "10", "0", "0", "FAIL"], report
assert sum(row.count(CRACKED) for row in rows) == 18
assert sum(row.count(DOUBLED) for row in rows) == 10

# A triangle of cracks has a run of every length, which tries each of the compressor's codes.
pathlib.Path("empty").write_text("bits 0\n")
pathlib.Path("wedge").write_text("display 600 600\nbits 0\ncorner 0 0\ncorner 600 600\ncorner 0 600\n")
_, rows = check("empty", "wedge", 0)
for y, row in enumerate(rows):
    assert [color == CRACKED for color in row] == [x < y for x in range(600)], y
