#!/usr/bin/env python3
# Has the built program, $PROGRAM, plan the whole blade of bench/make_survey.go, and then surveys it
# with the planned photos.
import math
import os
import subprocess

from photos import filled_png

STATIONS, AROUND = 1000, 200
PHOTO_WIDTH, PHOTO_HEIGHT = 5472, 3648


def surface(along, turn):
    blend = min(along / 0.18, 1)
    blend = blend * blend * (3 - 2 * blend)
    chord = 3.2 * (1 - blend) + blend * (5.6 - 4.9 * max(along - 0.18, 0) / 0.82)
    angle = math.tau * turn
    back = (1 + math.cos(angle)) / 2
    thickness = (1 - blend) + blend * (0.42 - 0.24 * along) * (1.25 - 1.1 * back)
    y = chord * (thickness * math.sin(angle) / 2 + blend * 0.16 * back * back * (1 - back))
    z = chord * (back - 0.5 + 0.15 * blend)
    twist = 0.25 * (1 - along) ** 2
    sin, cos = math.sin(twist), math.cos(twist)
    return 80 * along, y * cos - z * sin + 3 * along * along, 100 + y * sin + z * cos


def write_blade(obj):
    for i in range(STATIONS + 1):
        ring = [surface(i / STATIONS, j / AROUND) for j in range(AROUND + 1)]
        arcs = [0]
        for last, point in zip(ring, ring[1:]):
            arcs.append(arcs[-1] + math.dist(last, point))
        for point, arc in zip(ring, arcs):
            obj.write("v %.6f %.6f %.6f\n" % point)
            obj.write("vt %.6f %.6f\n" % (i / STATIONS, 0.5 + (arc - arcs[-1] / 2) / 13))
    for i in range(STATIONS):
        for j in range(AROUND):
            a = i * (AROUND + 1) + j + 1
            b, c, d = a + AROUND + 1, a + AROUND + 2, a + 1
            obj.write(f"f {a}/{a} {b}/{b} {c}/{c}\nf {a}/{a} {c}/{c} {d}/{d}\n")

    # The tower.
    for j in range(65):
        sin, cos = math.sin(math.tau * j / 64), math.cos(math.tau * j / 64)
        for radius, z in ((3, 0), (2, 101)):
            obj.write("v %.6f %.6f %d\n" % (0.5 + radius * cos, -4.5 + radius * sin, z))
        if j > 0:
            obj.write("f -4 -2 -1\nf -4 -1 -3\n")


def survey(cameras, options=""):
    """Returns the report's lines. A run has a minute, since the boat is waiting."""
    arguments = f"blade.obj {cameras} . -o map.png --width 16384 --height 2662 --pixel-size 0.003"
    command = [os.environ["PROGRAM"], *arguments.split(), *options.split()]
    run = subprocess.run(command, capture_output=True, text=True, timeout=60)
    assert run.returncode == (0 if run.stdout.startswith("Every") else 1) and not run.stderr, run
    return run.stdout.replace(",", "").splitlines()


with open("blade.obj", "w") as file:
    write_blade(file)
with open("none.csv", "w") as file:
    file.write("photo,x,y,z,yaw,pitch,roll,focal\n")

# The wider clearance leaves some spots that can't be mended.
photo = filled_png(PHOTO_WIDTH, PHOTO_HEIGHT, bytes([0]))
for clearance, rounding in ((3, ""), (14, ""), (14, "--plan-decimals 0")):
    options = f"--plan plan.csv --plan-camera 5472,3648,5472 --clearance {clearance} {rounding}"
    words = survey("none.csv", options)[-1].split()
    photos, left = int(words[1]), int(words[4])
    assert photos <= 100 and (left == 0) == (clearance == 3), words

    # The earlier plans' photos are still in the folder, and "x" fails if a name is used again.
    with open("plan.csv") as plan:
        for row in plan.readlines()[1:]:
            with open(row.split(",")[0], "xb") as file:
                file.write(photo)
    unseen, coarse = (int(line.split()[1]) for line in survey("plan.csv")[3:5])
    assert unseen + coarse == left, (unseen, coarse, left)
