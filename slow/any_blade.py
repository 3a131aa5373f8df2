#!/usr/bin/env python3
# Does test/long_faces.py's check on blades of any slope, heading, cut and layout. It takes a few
# minutes: PROGRAM=$PWD/tmp/main slow/any_blade.py
import os
import random
import sys
import tempfile

sys.dont_write_bytecode = True
sys.path.append(os.path.join(os.path.dirname(__file__), "..", "test"))
from long_faces import PLAN, check, write_inputs

draw = random.Random(1)
with tempfile.TemporaryDirectory() as folder:
    os.chdir(folder)
    write_inputs()
    for layout in ("rows", "rows", "columns", "askew"):
        slope, heading, pitch = draw.uniform(-90, 90), draw.uniform(-180, 180), draw.uniform(0, 360)
        placing = dict(slope=slope, heading=heading, pitch=pitch, layout=layout)
        cuts = [(1, draw.randint(4, 40)), (draw.randint(2, 30), 400), (1, draw.randint(1000, 4000))]
        jobs = ["cameras.csv .", PLAN + draw.choice(["", " --plan-decimals 1"])]
        for along, around in cuts:
            check(jobs, (max(100, 100_000 // around), around), [(along, around)], **placing)
