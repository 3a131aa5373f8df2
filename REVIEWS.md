# Reviews

## 2027-01-07, at 407a47c
One bug, of speed. No wrong answer, lost data or panic was found.

### Bug: planning a blade of a few long faces takes minutes
Save this as `foil.py`. It makes an 80 m tapered blade, slightly hollow toward its trailing edge,
with S faces along it and A around it. Few sections and many points is how a blade is often lofted.

    import sys
    from math import cos, sin, tau
    S, A = map(int, sys.argv[1:])
    for i in range(S + 1):
        for j in range(A + 1):
            s, a = i / S, tau * j / A
            r = 2.5 * (1 - 0.9 * s)
            print(f"v {80 * s:.6f} {r * cos(a):.6f} {100 + 0.3 * r * sin(a) * (1.1 - cos(a)):.6f}")
            print(f"vt {s:.6f} {j / A:.6f}")
    for i in range(S):
        for j in range(A):
            n = i * (A + 1) + j + 1
            print("f", *(f"{k}/{k}" for k in (n, n + 1, n + A + 2, n + A + 1)))

Then:

    python3 foil.py 1 1000 > blade.obj
    echo photo,x,y,z,yaw,pitch,roll,focal > none.csv
    tmp/main blade.obj none.csv . -o map.png --pixel-size 0.003 \
      --plan plan.csv --plan-camera 5472,3648,5472 --clearance 3

**Right:** a plan in seconds, since the boat is waiting. Every row below is the same surface, and
the finest cut shows that seconds will do. README.md gives 2.5 seconds for 400,000 triangles, and
only warns of spots that are hidden or can't be mended. Here every spot is mended.

**Seen,** on four cores:

| S and A | Triangles | Plan | Time |
|-|-|-|-|
| 200 1000 | 400,000 | 39 photos, leaving 0 | 7 s |
| 10 1000 | 20,000 | 39 photos, leaving 0 | 85 s |
| 1 1000 | 2,000 | 47 photos, leaving 0 | 174 s |

A twisted NACA 6412 blade on a map of 16,384 by 2,662 shows it too: 26 s at 20 by 400 faces, against
about 1 s at 400 by 400. Cylinders, cones and test/plan.py's blade took 6 s at most when they were
cut into long faces.

### For the owner to decide
README.md or NOTES.md names each of these gaps, apart from the last two. All were tried, most on a
panel of 4 by 2 m with a front and a back. The first six give "Every spot was seen" and exit 0.
1. **The back has no layout, and vertices of its own.** With only the front shot, half the blade is
   unchecked, and the only sign is "not checked: 2 triangles". An exporter that splits vertices at
   seams could make such a model.
2. **A file is cut short.** A model that has lost its last line loses the back. A camera list whose
   last `1000` is cut to `100` turns 87.5% unseen into none.
3. **A copy of the front's photo** is listed with a pose behind the panel.
4. **A JPEG's second half is zeros,** apart from its end marker (gray, 1,000 by 1,000, quality 98).
   One of the example's photos was refused after the same damage.
5. **The map is coarse.** With a tenth of the layout, the back gets no spot on a map of 16 by 4.
6. **A sheet 2 cm in front of the panel** hides all of it from 5 m, and none from 30 m, at a focal
   length of 1,000.
7. **A planned position can be under the sea.** A face at z = 3 that looks down is shot from
   z = -3.2, and there's no option for a lowest height. A position can also be inside a closed box.
8. **A crumpled scan takes minutes to plan.** With 1.2 million triangles and 5 mm of noise, it took
   386 s, and gave 10,246 photos, which nobody could fly. With 1 mm, and 40 photos already listed,
   it took 20 s and gave 415.
9. **A plan reuses the name of a photo that's in the folder but isn't listed.** If an old
   `plan-1.jpg` is left there, adding the new plan to the list would give it the new pose.

### What else was tried
- About 900 random scenes, against a ray tracer written for this review: tubes among wires and
  clutter, in several units and far from the origin. It checked each spot's photo and pixel, and the
  counts. Each scene was planned, unrounded or at 0, 1, 2, 3 or 6 decimals, and checked for the
  clearance and how its numbers are written. Plans of under 400 photos were then surveyed, to check
  the number that's left, and README.md's tries were made at a fifth of the spots that were left.
- About 2,000 JPEGs from an encoder written for this review, against Go's decoder: seven samplings,
  restarts, several Huffman tables, flat areas, long headers and trailing data, mixed within a run.
- Plans near ±1e12, at headings around 0 and 180, with the root in a hub, near the ground, with a
  long lens, and with a clearance close to the reach. Bad values of the options.
- Inputs from pipes, outputs that lead to inputs through links, full disks, odd photo names, and
  camera lists with a byte-order mark, extra or repeated columns, stray quotes and empty cells.
- The example on a map of 65,536 by 65,536, which took 27 s.
