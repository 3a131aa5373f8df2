# Reviews
Each describes the program at its commit. Since then, both bugs of speed have been mended, and so
have the gaps about reused names, EXIF orientation and pointed tips.

## 2027-01-07, at 407a47c
One bug, of speed. No wrong answer, lost data or panic was found.

### Bug: planning a blade of a few long faces takes minutes
Save this as `foil.py`. It makes an 80 m tapered blade, slightly hollow toward its trailing edge,
with S faces along it and A around it. Few sections and many points is how a blade is often lofted.

    import sys
    from math import cos, sin, tau
    S, A = map(int, sys.argv[1:])
    for i in range(S + 1):
        for j in range(A + 1):
            s, a = i / S, tau * j / A
            r = 2.5 * (1 - 0.9 * s)
            print(f"v {80 * s:.6f} {r * cos(a):.6f} {100 + 0.3 * r * sin(a) * (1.1 - cos(a)):.6f}")
            print(f"vt {s:.6f} {j / A:.6f}")
    for i in range(S):
        for j in range(A):
            n = i * (A + 1) + j + 1
            print("f", *(f"{k}/{k}" for k in (n, n + 1, n + A + 2, n + A + 1)))

Then:

    python3 foil.py 1 1000 > blade.obj
    echo photo,x,y,z,yaw,pitch,roll,focal > none.csv
    tmp/main blade.obj none.csv . -o map.png --pixel-size 0.003 \
      --plan plan.csv --plan-camera 5472,3648,5472 --clearance 3

**Right:** a plan in seconds, since the boat is waiting. Every row below is the same surface, and
the finest cut shows that seconds will do. README.md gives 2.5 seconds for 400,000 triangles, and
only warns of spots that are hidden or can't be mended. Here every spot is mended.

**Seen,** on four cores:

| S and A | Triangles | Plan | Time |
|-|-|-|-|
| 200 1000 | 400,000 | 39 photos, leaving 0 | 7 s |
| 10 1000 | 20,000 | 39 photos, leaving 0 | 85 s |
| 1 1000 | 2,000 | 47 photos, leaving 0 | 174 s |

A twisted NACA 6412 blade on a map of 16,384 by 2,662 shows it too: 26 s at 20 by 400 faces, against
about 1 s at 400 by 400. Cylinders, cones and test/plan.py's blade took 6 s at most when they were
cut into long faces.

### For the owner to decide
README.md or NOTES.md names each of these gaps, apart from the last two. All were tried, most on a
panel of 4 by 2 m with a front and a back. The first six give "Every spot was seen" and exit 0.
1. **The back has no layout, and vertices of its own.** With only the front shot, half the blade is
   unchecked, and the only sign is "not checked: 2 triangles". An exporter that splits vertices at
   seams could make such a model.
2. **A file is cut short.** A model that has lost its last line loses the back. A camera list whose
   last `1000` is cut to `100` turns 87.5% unseen into none.
3. **A copy of the front's photo** is listed with a pose behind the panel.
4. **A JPEG's second half is zeros,** apart from its end marker (gray, 1,000 by 1,000, quality 98).
   One of the example's photos was refused after the same damage.
5. **The map is coarse.** With a tenth of the layout, the back gets no spot on a map of 16 by 4.
6. **A sheet 2 cm in front of the panel** hides all of it from 5 m, and none from 30 m, at a focal
   length of 1,000.
7. **A planned position can be under the sea.** A face at z = 3 that looks down is shot from
   z = -3.2, and there's no option for a lowest height. A position can also be inside a closed box.
8. **A crumpled scan takes minutes to plan.** With 1.2 million triangles and 5 mm of noise, it took
   386 s, and gave 10,246 photos, which nobody could fly. With 1 mm, and 40 photos already listed,
   it took 20 s and gave 415.
9. **A plan reuses the name of a photo that's in the folder but isn't listed.** If an old
   `plan-1.jpg` is left there, adding the new plan to the list would give it the new pose.

### What else was tried
- About 900 random scenes, against a ray tracer written for this review: tubes among wires and
  clutter, in several units and far from the origin. It checked each spot's photo and pixel, and the
  counts. Each scene was planned, unrounded or at 0, 1, 2, 3 or 6 decimals, and checked for the
  clearance and how its numbers are written. Plans of under 400 photos were then surveyed, to check
  the number that's left, and README.md's tries were made at a fifth of the spots that were left.
- About 2,000 JPEGs from an encoder written for this review, against Go's decoder: seven samplings,
  restarts, several Huffman tables, flat areas, long headers and trailing data, mixed within a run.
- Plans near ±1e12, at headings around 0 and 180, with the root in a hub, near the ground, with a
  long lens, and with a clearance close to the reach. Bad values of the options.
- Inputs from pipes, outputs that lead to inputs through links, full disks, odd photo names, and
  camera lists with a byte-order mark, extra or repeated columns, stray quotes and empty cells.
- The example on a map of 65,536 by 65,536, which took 27 s.

## 2027-01-07, a second review, at 8f97276
One bug, of speed. No wrong answer, lost data or panic was found. The code hasn't changed since the
review above, so its bug is still open too.

### Bug: surveying a sloping blade of long faces takes minutes
This is like the bug above, but it needs no `--plan`, and turns on the blade's slope. Save this as
`tilted.py`. It makes the same hollow shape, with S faces along it and A around it, pointing T
degrees above level. It also lists 164 photos from 8 m away. A rotor that's stopped with one blade
straight down has the other two at 30°.

    import sys
    from math import cos, sin, tau, radians, degrees, atan2, hypot
    S, A, T = map(int, sys.argv[1:])
    c, s = cos(radians(T)), sin(radians(T))
    def at(x, y, z): return x * c - z * s, y, 100 + x * s + z * c
    with open("blade.obj", "w") as f:
        for i in range(S + 1):
            for j in range(A + 1):
                r, a = 2.5 * (1 - 0.9 * i / S), tau * j / A
                p = at(80 * i / S, 0.3 * r * sin(a) * (1.1 - cos(a)), -r * cos(a))
                f.write("v %.6f %.6f %.6f\nvt %.6f %.6f\n" % (*p, i / S, j / A))
        for n in (i * (A + 1) + j + 1 for i in range(S) for j in range(A)):
            print("f", *(f"{k}/{k}" for k in (n, n + 1, n + A + 2, n + A + 1)), file=f)
    with open("cameras.csv", "w") as f:
        print("photo,x,y,z,yaw,pitch,roll,focal", file=f)
        for side, (y, z) in enumerate([(-8, 0), (0, 8), (8, 0), (0, -8)]):
            yaw, pitch = degrees(atan2(z * s, -y)), degrees(atan2(-z * c, hypot(z * s, y)))
            for k in range(41):
                print(f"{side}-{k:02}.jpg", *at(2 * k, y, z), yaw, pitch, 0, 5500, sep=",", file=f)

Then, with the benchmark's photos, which take two minutes to make:

    go run bench/make_survey.go bench-survey
    python3 tilted.py 5 400 30
    tmp/main blade.obj cameras.csv bench-survey/photos -o map.png --width 16384 --height 2662

**Right:** a verdict in seconds, since the boat is waiting. README.md gives 1.5 seconds for these
photos and a map of this size, and warns of no slow survey. Every row below is the same shape, shot
from the same places around it, and the finest cut shows that seconds will do.

**Seen,** on four cores. Each run says "Every spot was seen".

| S, A and T | Triangles | Time |
|-|-|-|
| 500 400 30 | 400,000 | 4 s |
| 20 400 30 | 16,000 | 80 s |
| 5 400 30 | 4,000 | 168 s |
| 1 400 30 | 800 | 204 s |
| 5 100 30 | 1,000 | 41 s |
| 1 400 0 | 800 | 10 s |
| 1 400 90 | 800 | 19 s |

On the default map, the first two rows take 2 s and 64 s. With no hollow, `1 400 30` takes 13 s.
test/plan.py's blade shows it too, at 30°: 1.6 s at 1,000 by 200 faces, 21 s at 20 by 200, and 85 s
at 5 by 400.

### For the owner to decide
README.md or NOTES.md names each of these gaps, and the review above doesn't list them. The first
five give "Every spot was seen" and exit 0.
1. **A slanted photo passes `--pixel-size` with pixels that are much longer than that.** From 3 m,
   at 84° and a focal length of 1,000, a pixel spans 3 by 29 mm, and passes `--pixel-size 0.01`.
   README.md goes by area, but `--help` says "the most that a photo's pixel may span".
2. **Without `--pixel-size`, any distance will do.** A photo from 5 km, in which a panel of 4 by 2 m
   is smaller than one pixel, covers it.
3. **EXIF orientation is ignored, with no warning.** A portrait photo that's stored on its side, and
   listed with a roll of 0 as a viewer shows it, covers that panel. At its true roll, 37.5% is
   unseen.
4. **One spot can stand for a large face.** A triangle of 4 m², a third of the blade, had one spot.
   A photo of just 10 by 10 cm of it was enough.
5. **A wire that's an OBJ line** (`l`), 1 m in front of the panel, hides nothing and isn't reported.
6. **A tip that closes to a point can never be seen,** if its quads keep their full width in the
   layout. Half of each is unseen, "facing (0.00, 0.00, 0.00)", and a plan leaves it, so no survey
   of that model gets exit 0.
7. **A plan leaves little room for the pilot's error.** The benchmark's blade gave 40 photos,
   leaving 0. With each off by up to 10 cm on each axis and 0.5°, three tries left 477 to 2,609 of
   25 million pixels, nearly all coarse.

### What else was tried
- 500 PNG photos made with Python's zlib: each color type, depth and filter, split chunks, masks,
  and thin strips. Each map was read back by zlib and compared pixel for pixel, and the report's
  patches with a flood fill.
- About 3,100 scenes on a grid of whole numbers, where faces, cameras and pixel edges coincide, with
  focal lengths from 1 to 1,000,000. Half had twisted slivers and collapsed quads, and the rest were
  checked by rays for back views and obstructions. Each was planned, and surveyed with its plan.
- Three runs at once with one map, and SIGINT, SIGTERM and SIGKILL around the save. The map was
  always whole. A photo that was cut, emptied, replaced or removed during a run was refused.
- The map or the plan sent to standard output or a pipe, a closed or full standard output, photos
  that are links out of their folder, and a camera list with bare CRs.
- 20,000 small photos (5 s), 4,000 of 20 megapixels (24 s), and a noisy scan with 1,000 (25 s).
- Plans of a sloping blade at pixel sizes down to 0.3 mm, with long lenses and a small camera. All
  took under 20 s, apart from `--max-angle 2`, which gave 14,833 photos in 117 s.
