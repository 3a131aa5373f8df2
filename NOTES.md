# Notes

## Open questions
- **May a triangle with no area on the blade overlap another in the layout?** It's taken that it may
  not, like any other. So a deep overlap is refused, and where it's the earlier one in a slight
  overlap, the pixel is transparent.

## Rules that must always hold
1. A spot never takes its color from a camera that faces its back.
2. A spot never takes its color from a camera whose view of it is obstructed.
3. Among the usable photos of a spot, the most detailed one wins.
4. The seen and unseen pixels add up exactly to the mapped surface.
5. Every unseen spot is marked, and I'm never told that the blade is covered while one is left.
6. Only one photo is in memory at a time.
7. A run never overwrites my model, my camera list or a photo that it lists, and its plan never
   overwrites its map.
8. I get no verdict from a map that leaves out more than 0.1% of the blade, however finely that
   part is cut.
9. No part of a flat face whose outline doesn't cross itself takes its color from a camera behind
   it.
10. With a required pixel size, I get exit 0 only if every spot has a usable view at least that
    fine.
11. If I add the planned photos, taken exactly as the file gives them, just the stated number of
    pixels is left unseen or coarse.
12. No planned position is within the clearance of the model.
13. With `--plan-decimals N`, every coordinate in the plan has exactly N decimals, and every yaw and
    pitch is a whole number in its range: 0 to 359, and -90 to 90.
14. I get no verdict from a JPEG whose EXIF orientation is 2 to 8.
15. No planned photo has the name of anything already in my photo folder.
16. Every mapped spot is on a triangle that has area on the blade.

## Other rules
- A spot is the center of a map pixel, so a gap that's smaller than a pixel can be missed.
- A view over 85° from head-on doesn't count, because a depth buffer can't tell there whether
  something is in the way.
- A spot takes the color of the one photo pixel that it lands in, with no blending.
- Of two equally detailed photos, the one that's listed first wins.
- A spot that shares its photo pixel with something nearer counts as obstructed. This can leave a
  few unseen pixels along a sharp crease that was only shot from the side.
- A photo's pixel that isn't fully opaque shows nothing, so a PNG can mask out a rope or a border.
- An orientation counts if it's one whole number of any size, in any EXIF segment before the JPEG's
  coded data, even if the rest of that segment is damaged.
- A missing, damaged or twice-listed photo stops the run, and no map is saved. That's so even if
  nothing is wanted from it. A link to a listed photo is that photo again, but a copy isn't.
- A JPEG is damaged if its data goes on after its tiles end, apart from up to 8 stray bytes and then
  zeros. Whatever follows its end marker is ignored.
- Each photo's size is looked at before any is stitched. One that has another size by its turn, or
  has gained or lost an alpha channel, stops the run.
- JPEGs that are progressive, 12-bit, CMYK, RGB or in several scans are refused by name. So are PNGs
  that are interlaced, or have a palette, a key color or under 8 bits a sample.
- A photo's name may have folders in it, but no `..`, and can't lead out of the photo folder.
- Pixels outside the layout are transparent. A photo's own pure magenta is saved as (254, 0, 255).
- With `--pixel-size`, a photo's own pure yellow is saved as (254, 255, 0).
- A view's pixel size is compared with the required one to about seven digits, and an equal one
  isn't coarse.
- Unseen pixels that touch at a corner are one patch, and so are coarse ones. A patch that crosses a
  seam of the layout is listed once for each side.
- A folder or a broken link in the photo folder takes up a planned photo's name too. If a name can't
  be looked up there, the plan can't be written.
- `--plan-camera` has a listed photo's limits: whole sides from 1 to 2,147,483,647, and a focal
  length from 1 to 1,000,000.
- A planned position is one that a camera list can hold. Its numbers are only rounded with
  `--plan-decimals`, and it may be exactly the clearance away.
- A plan whose name only leads to the map once that exists, as through a link, is refused after the
  map is saved.
- If the plan can't be written, there's no report, though the map may have been saved.
- A model is refused for a line that could hide a surface: a free-form one, a statement that isn't
  in the OBJ format, a zero byte or a bare CR. Its lines and curves are skipped, and block nothing.
- A face with more than three corners is cut into a fan, from the first corner whose fan turns no
  triangle over, however thin, on the blade or in the layout. One with no area isn't turned over.
- With no such corner, it's cut from the first whose fan only folds back by rounding. Failing that,
  a quad that crosses itself on the blade is cut from its first corner, if that doesn't fold its
  layout by more than rounding. Any other face, such as a U, is refused as too concave.
- "By rounding" is 0.002 if none of the face's numbers has more than three decimals, and otherwise
  0.0002. The layout is judged by its own numbers. On the blade, the allowance is kept between 0.02%
  and 1% of the diagonal of the face's box.
- A face's triangle that's no thicker than rounding, and tips over 5° from the face, is taken to
  face the way that the face does. That's not so in a quad that crosses itself and has no width.
- Faces may overlap in the layout by 1/16 of a pixel, and the earlier one keeps the pixel. An
  overlap is refused if it reaches that far all around a pixel's center, however thin the faces in
  it are. If it's between one face's own triangles, that face is refused as too concave.
- A layout that covers no pixel is refused, and so is one that only covers pixels with triangles
  that have no area on the blade.
- A triangle has no area if its corners are in line, as nearly as floats can tell, which is to about
  16 digits of each coordinate.
- The model's other errors come before a map that leaves out too much of the blade.
- What's blade goes by the layout's area in the file, whatever the map's size. The report's "not
  checked" line goes by the map, and also counts triangles that are too thin to have area there.
- Coordinates are within ±1e12, angles within ±360°, and focal lengths from 1 to 1,000,000 pixels.
