#!/usr/bin/env python3
# Times the built program, $PROGRAM, on blades of long faces. Each is held to a few times the
# processor time of the same shape when it's finely cut, so the machine's speed doesn't matter.
import os
import resource
import struct
import subprocess
from math import atan2, ceil, cos, degrees, hypot, radians, sin, tau

MOST_SLOWDOWN = 4

SURVEY = "cameras.csv . --width 16384 --height 2662"
PLAN = "none.csv . --pixel-size 0.003 --plan plan.csv --plan-camera 5472,3648,5472 --clearance 3"

# The blade may run along the map's rows, down its columns, or askew.
LAYOUTS = {
    "rows": lambda s, a: (s, a),
    "columns": lambda s, a: (a, s),
    "askew": lambda s, a: (s, 0.05 * s + 0.95 * a),
}

HEADER = "photo,x,y,z,yaw,pitch,roll,focal\n"


def gray_jpeg(width, height):
    one_code = bytes([1] + [0] * 16)
    segments = (
        (0xDB, bytes([0] + [1] * 64)),
        (0xC0, struct.pack(">BHH4B", 8, height, width, 1, 1, 0x11, 0)),
        (0xC4, b"\x00" + one_code + b"\x10" + one_code),
        (0xDA, bytes([1, 1, 0, 0, 63, 0])),
    )
    header = b"".join(
        struct.pack(">BBH", 0xFF, marker, len(body) + 2) + body for marker, body in segments
    )

    # Each block of 64 pixels takes two bits.
    return b"\xff\xd8" + header + bytes(width * height // 256) + b"\xff\xd9"


def write_scene(along, around, slope=0, heading=0, pitch=0, layout="rows"):
    """Writes a blade with this many faces each way, and 164 poses around it.

    It's 80 m long, tapered, and slightly hollow toward its trailing edge.
    """
    up, bearing, turn = radians(slope), radians(heading), radians(pitch)

    def placed(x, y, z):
        x, z = x * cos(up) - z * sin(up), 100 + x * sin(up) + z * cos(up)
        return x * cos(bearing) + y * sin(bearing), y * cos(bearing) - x * sin(bearing), z

    with open("blade.obj", "w") as obj:
        for i in range(along + 1):
            for j in range(around + 1):
                radius, angle = 2.5 * (1 - 0.9 * i / along), tau * j / around
                y, z = 0.3 * radius * sin(angle) * (1.1 - cos(angle)), -radius * cos(angle)
                y, z = y * cos(turn) - z * sin(turn), y * sin(turn) + z * cos(turn)
                obj.write("v %.6f %.6f %.6f\n" % placed(80 * i / along, y, z))
                obj.write("vt %.6f %.6f\n" % LAYOUTS[layout](i / along, j / around))
        for n in (i * (around + 1) + j + 1 for i in range(along) for j in range(around)):
            print("f", *(f"{k}/{k}" for k in (n, n + 1, n + around + 2, n + around + 1)), file=obj)

    with open("cameras.csv", "w") as cameras:
        cameras.write(HEADER)
        for number in range(164):
            y, z = ((-8, 0), (0, 8), (8, 0), (0, -8))[number // 41]
            yaw = heading + degrees(atan2(z * sin(up), -y))
            tilt = degrees(atan2(-z * cos(up), hypot(z * sin(up), y)))
            eye = placed(2 * (number % 41), y, z)
            print(f"{number}.jpg", *eye, yaw, tilt, 0, 5500, sep=",", file=cameras)


def seconds_for(job, limit=600):
    """Returns a run's processor time, and stops it at the limit."""
    before = sum(os.times()[2:4])
    run = subprocess.run(
        [os.environ["PROGRAM"], "blade.obj", *job.split(), "-o", "map.png"],
        capture_output=True,
        text=True,
        preexec_fn=lambda: resource.setrlimit(resource.RLIMIT_CPU, (limit, limit)),
    )
    assert run.returncode >= 0, f"stopped after {limit} s of processor time: {job}"
    assert "Every spot was seen" in run.stdout or "leaving 0 pixels" in run.stdout, run
    return sum(os.times()[2:4]) - before


def check(jobs, fine_cut, long_cuts, **placing):
    write_scene(*fine_cut, **placing)
    limits = [ceil(MOST_SLOWDOWN * seconds_for(job)) for job in jobs]
    for cut in long_cuts:
        print(cut, placing, flush=True)
        write_scene(*cut, **placing)
        for job, limit in zip(jobs, limits):
            print(f"  {seconds_for(job, limit):.1f} s of {limit}", flush=True)


def write_inputs():
    with open("none.csv", "w") as file:
        file.write(HEADER)
    for number in range(164):
        with open(f"{number}.jpg", "wb") as file:
            file.write(gray_jpeg(5472, 3648))


if __name__ == "__main__":
    write_inputs()
    check([SURVEY], (500, 400), [(20, 400), (1, 400)], slope=30)
    check([PLAN, f"{PLAN} --plan-decimals 2"], (200, 1000), [(10, 1000), (1, 1000)], pitch=90)
    check([PLAN], (200, 1000), [(1, 1000)], slope=35, heading=45, pitch=90)
