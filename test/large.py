#!/usr/bin/env python3
# Runs the built program, $PROGRAM, on a million triangles and a 24-megapixel photo, in a scene
# whose answer is known: a panel hides exactly a quarter of a wall.
import os
import struct
import subprocess
import zlib

from photos import filled_png

ACROSS, DOWN = 1024, 512
PHOTO_WIDTH, PHOTO_HEIGHT = 6016, 4000
PAINT, MAGENTA = bytes([200, 210, 220]), bytes([255, 0, 255])


def write_scene():
    with open("wall.obj", "w") as obj:
        for j in range(DOWN + 1):
            for i in range(ACROSS + 1):
                u, v = i / ACROSS, j / DOWN
                obj.write(f"v {4 * u - 2} 0 {2 * v - 1}\nvt {u} {v}\n")
        for j in range(DOWN):
            for i in range(ACROSS):
                first = j * (ACROSS + 1) + i + 1
                corners = (first, first + 1, first + ACROSS + 2, first + ACROSS + 1)
                obj.write("f " + " ".join(f"{corner}/{corner}" for corner in corners) + "\n")

        # The panel is halfway to the camera, so it hides x from 0 to 1.
        obj.write("v 0 -2 -9\nv 0.5 -2 -9\nv 0.5 -2 9\nv 0 -2 9\nf -4 -3 -2 -1\n")

    with open("cameras.csv", "w") as cameras:
        cameras.write("photo,x,y,z,yaw,pitch,roll,focal\nwall.png,0,-4,0,0,0,0,6000\n")

    with open("wall.png", "wb") as png:
        png.write(filled_png(PHOTO_WIDTH, PHOTO_HEIGHT, PAINT))


def survey(width, height):
    """Returns the mapped, seen and unseen counts."""
    arguments = f"wall.obj cameras.csv . -o map.png --width {width} --height {height}".split()
    run = subprocess.run([os.environ["PROGRAM"], *arguments], capture_output=True, text=True)
    assert run.returncode == 1 and "\n1 unseen patch," in run.stdout, run
    return [int(line.split()[1].replace(",", "")) for line in run.stdout.splitlines()[1:4]]


def saved_rows():
    with open("map.png", "rb") as png:
        file = png.read()
    at, compressed = 8, b""
    while at < len(file):
        size, kind = struct.unpack_from(">I4s", file, at)
        if kind == b"IDAT":
            compressed += file[at + 8 : at + 8 + size]
        at += size + 12
    return zlib.decompress(compressed)


write_scene()

assert survey(2048, 2048) == [2048 * 2048, 1536 * 2048, 512 * 2048]
row = (PAINT + b"\xff") * 1024 + (MAGENTA + b"\xff") * 512 + (PAINT + b"\xff") * 512
differences = bytes((byte - left) % 256 for byte, left in zip(row, bytes(4) + row))
assert saved_rows() == (b"\1" + differences) * 2048

# On the widest map, a photo's pixel covers 11 columns. The one on each side of the panel touches
# it, and so may count as obstructed.
mapped, seen, unseen = survey(65536, 256)
assert mapped == seen + unseen == 65536 * 256
assert 16384 * 256 <= unseen <= (16384 + 2 * 11) * 256, unseen
