# Notes

## Rules that must always hold
1. A spot never takes its color from a camera that faces its back. On a flat face whose outline
   doesn't cross itself, that's the face's back, however the face is cut.
2. A spot never takes its color from a camera whose view of it is obstructed.
3. Among the usable photos of a spot, the most detailed one wins.
4. The seen and unseen pixels add up exactly to the mapped surface, all of which is on triangles
   that have area on the blade.
5. Every unseen spot is marked. I'm only told that the blade is covered, with exit code 0, if every
   spot has a usable view, and one that's at least as fine as any pixel size that I require.
6. Only one photo is in memory at a time.
7. A run never overwrites my model, my camera list or a photo that it lists, and its plan never
   overwrites its map.
8. I get no verdict from a map that leaves out more than 0.1% of the blade, however finely that
   part is cut.
9. I get no verdict from a JPEG whose EXIF orientation is 2 to 8.
10. If I add the planned photos, taken exactly as the file gives them, just the stated number of
    pixels is left unseen or coarse.
11. No planned position is within the clearance of the model.
12. With `--plan-decimals N`, every coordinate in the plan has exactly N decimals, and every yaw and
    pitch is a whole number in its range: 0 to 359, and -90 to 90.
13. No planned photo has the name of anything already in my photo folder.

## Other rules
These are the ones that neither SPEC.md nor README.md gives.

### The model
- Coordinates are within ±1e12.
- A model is refused for a line that could hide a surface: a free-form one, a statement that isn't
  in the OBJ format, a zero byte or a bare CR.
- A face with more than three corners is cut into a fan, in the first of these ways that works. If
  none does, as for a U, it's refused as too concave.
  1. From the first corner whose fan turns no triangle over, however thin, on the blade or in the
     layout. One with no area isn't turned over.
  2. From the first corner whose fan only folds back by rounding.
  3. For a quad that crosses itself on the blade, from its first corner, if that doesn't fold its
     layout by more than rounding.

  A triangle of the fan that's no thicker than rounding, and tips over 5° from the face, is taken to
  face the way that the face does, except in a quad that crosses itself and has no width.

  "Rounding" is 0.002 if none of the face's numbers has more than three decimals, and otherwise
  0.0002. The layout is judged by its own numbers. On the blade, the allowance is kept between 0.02%
  and 1% of the diagonal of the face's box.
- Faces may overlap in the layout by 1/16 of a pixel, and the earlier one keeps the pixel. An
  overlap is refused if it reaches that far all around a pixel's center, however thin the faces in
  it are. If it's between one face's own triangles, that face is refused as too concave. All of this
  goes for a triangle with no area on the blade too, and a pixel that it keeps is transparent.
- A triangle has no area if its corners are in line, as nearly as floats can tell, which is to about
  16 digits of each coordinate.
- A layout that gives no spot at all is refused.
- The model's other errors come before a map that leaves out too much of the blade.
- What's blade goes by the layout's area in the file, whatever the map's size. The report's "not
  checked" line goes by the map, and also counts triangles that are too thin to have area there.

### The camera list and the photos
- Positions are within ±1e12, angles within ±360°, focal lengths from 1 to 1,000,000 pixels, and a
  photo's sides from 1 to 2,147,483,647. `--plan-camera` and planned positions have the same limits.
- A photo's name may have folders in it, but no `..`, and can't lead out of the photo folder.
- A missing, damaged or twice-listed photo stops the run, and no map is saved. That's so even if
  nothing is wanted from it. A link to a listed photo is that photo again.
- JPEGs that are progressive, 12-bit, CMYK, RGB or in several scans are refused by name. So are PNGs
  that are interlaced, or have a palette, a key color or under 8 bits a sample.
- A JPEG is damaged if its data goes on after its tiles end, apart from up to 8 stray bytes and then
  zeros. Whatever follows its end marker is ignored.
- An orientation counts if it's one whole number of any size, in any EXIF segment before the JPEG's
  coded data, even if the rest of that segment is damaged.
- Each photo's size is looked at before any is stitched. One that has another size by its turn, or
  has gained or lost an alpha channel, stops the run.

### The map and the report
- A spot takes the color of the one photo pixel that it lands in, with no blending. A photo's own
  pure magenta is saved as (254, 0, 255), and with `--pixel-size`, its pure yellow as (254, 255, 0).
- A spot that shares its photo pixel with something nearer counts as obstructed. This can leave a
  few unseen pixels along a sharp crease that was only shot from the side.
- A photo's pixel that isn't fully opaque shows nothing, so a PNG can mask out a rope or a border.
- A view's pixel size is compared with the required one to about seven digits, and an equal one
  isn't coarse.
- Unseen pixels that touch at a corner are one patch, and so are coarse ones. A patch that crosses a
  seam of the layout is listed once for each side.

### The plan
- A planned position may be exactly the clearance away.
- A folder or a broken link in the photo folder takes up a planned photo's name too. If a name can't
  be looked up there, the plan can't be written.
- A plan whose name only leads to the map once that exists, as through a link, is refused after the
  map is saved.
- If the plan can't be written, there's no report, though the map may have been saved.
