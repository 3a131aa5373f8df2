# blademap
Tells you whether the photos of a wind turbine blade missed anything, before the boat leaves. It
flattens the blade's surface into one picture, fills each spot from the photo that saw it in the
most detail, and marks what no photo saw in magenta.

    stet build
    tmp/main example/blade.obj example/cameras.csv example/photos \
      --out tmp/map.png --width 1500 --height 500

In this made-up survey, the tower hides part of the blade, and nothing was shot from below:

    Some spots were missed.
    mapped: 466,148 pixels
    seen:   454,469 pixels (97.49%)
    unseen: 11,679 pixels (2.51%)
    not checked: 16 triangles with no area in the layout

    6 unseen patches, largest first:
      10,007 pixels at (6.88, 0.41, 58.53), facing (0.03, 1.00, -0.01), in columns 396-476 and rows
      338-475 …

Each patch has a position on the model and the way that it faces, so you know where to fly. The exit
code is 0 if every spot was seen, 1 if some weren't or are too coarse, 2 for bad input, and 3 if the
results couldn't be written. Any other code means a bug, and no verdict. `--help` lists the options.

## What it takes
- **The model** is an OBJ file with z up. Its texture coordinates, from 0 to 1, are the flattened
  layout, in which faces may not overlap. A face's corners go counterclockwise as seen from outside.
  Faces with no layout, such as the example's tower, block the view and are reported as not checked.
  Give them vertices of their own, or they count as blade.
  A face is cut into a fan from one of its corners. If none covers it, on the blade and in the
  layout, it's refused as too concave, and has to be exported as triangles.
  A triangle with no area on the blade, as in a quad that closes to a point, has no spots. Its
  pixels are transparent, and are in no count, patch or plan.
  Only faces count, so export free-form surfaces as a mesh, and give a wire faces of its own.
- **The camera list** is a CSV file with the columns `photo,x,y,z,yaw,pitch,roll,focal`. Positions
  are in the model's space. Angles are in degrees: yaw 0 looks along +y and 90 along +x, pitch is
  upward, and roll is clockwise. `focal` is the focal length in pixels.
- **The photos** are baseline JPEG or PNG files, without lens distortion, and with the optical axis
  through their middle. Undistort raw wide-angle photos first.
  A pose is that of the pixels as they're stored. A JPEG whose EXIF orientation is 2 to 8 is shown
  turned or mirrored by a viewer, so it's refused. Reset its tag to 1, and give that pose.

Some bad input may go unnoticed, and still give "Every spot was seen":
- A model or a camera list that's cut short, if what's left still makes sense.
- A copy of a listed photo, which counts as seen from both poses.
- A photo that's listed as a viewer turns it, if it's a PNG, or its EXIF can't be read. Only a
  JPEG's own EXIF orientation is looked at, and not a thumbnail's, or any value but 2 to 8.
- A flipped bit in a JPEG, or other damage that leaves it validly coded, since it has no checksum.

## A map has to cover the blade
A spot is the center of a map pixel, and only spots are checked. So a run is refused, with exit code
2 and no map, if more than 0.1% of the blade's area is left out.
- **The blade** is every triangle with area in the layout, and every triangle that's joined to one
  of those by shared vertex numbers, directly or through others. The rest only blocks the view.
- One of its triangles is **left out** if it has no spot, and its share of the layout's area is
  under a tenth of its share of the blade's area. The layout's area is that of all its triangles.

The message gives the share, and the line of the first such face. Give that part more room in the
layout, or use a larger map. If it isn't blade, give it no layout and vertices of its own.

A model can't say for sure what is blade, so the rule has limits:
- A part of the blade that has no area in the layout, and shares no vertex number with the rest, is
  taken for a tower. It only shows in the report's "not checked" line.
- A tower or a hub that shares a vertex number with the blade is taken for blade.
- A part with at least a tenth of its share of the layout isn't left out, even if it has no spot. So
  a coarse map, or a long and thin strip of the layout, can still miss some of the blade.
- A triangle with one spot counts as mapped, however large it is.
- Up to 0.1% of the blade may go unchecked.

## How a photo is chosen
A photo is usable for a spot if the spot is in its frame, faces it within 85° (`--max-angle`), and
passes its depth buffer. That has the nearest point of the model in any part of each pixel, so even
a wire that's thinner than a pixel blocks the view. Only something very close to the spot goes
unnoticed: within about one photo pixel's width of it in a head-on view, or up to 18 at 85°.

Of the usable photos, the one with the most pixels per unit of the surface's area wins. A photo
counts however distant it is, so use `--pixel-size` to say how much detail is enough.

## Required detail
A view's pixel size is 1 over the square root of its photo pixels per unit of the surface's area.
With `--pixel-size S`, in the model's units, a spot is *coarse* if its winning view's is over S. It
still counts as seen, but it's painted yellow and makes the exit code 1. The report counts the
coarse spots, and lists their patches after the unseen ones.

## Planning the photos that are still needed
    tmp/main example/blade.obj example/cameras.csv example/photos \
      --out tmp/map.png --width 1500 --height 500 --pixel-size 0.02 \
      --plan tmp/plan.csv --plan-camera 1200,800,1000 --clearance 3

This saves a camera list of photos named `plan-1.jpg` and so on, skipping any name that something in
the photo folder already has. The report ends with:

    plan: 2 photos, leaving 0 pixels unseen or coarse

`--plan-camera` is the width, the height and the focal length of the photos to be taken, in pixels.
No position is nearer than `--clearance` to any triangle of the model. A photo *mends* an unseen or
coarse spot if it would be usable there, and fine enough. Each mends a spot that no earlier one
does.

**The plan gives positions, and no safe route between them.** It only knows what's in the model, so
a position may be under the sea if that isn't modeled, or inside a hollow part that has room. The
number that's left holds for photos that are taken exactly as listed, with nothing masked out.

A spot is only left if each of these tries, aimed straight at it, breaks the clearance or doesn't
mend it:
- **Slants:** head-on, and at 25%, 50%, 75% and 95% of `--max-angle`, each from eight sides.
- **Distances,** at each slant: 98% of the furthest that's fine enough, then 70% of that again and
  again down to the clearance, and 0.1% over the clearance. Head-on, also 0.8 × S × FOCAL.

So a spot that can only be seen through a narrow gap may be left. The planner works along the blade,
takes the best tries at the next spot, and shifts and turns them to take in as many more as it can.
That makes a short plan, but not always the shortest.

### Numbers that a pilot can type
Add `--plan-decimals N`, from 0 to 6, and x, y and z have exactly N decimals. Yaw is in whole
degrees from 0 to 359, as on a compass, and pitch from -90 to 90. None has an exponent, and no zero
has a minus sign. At 2, the example's plan is:

    plan-1.jpg,0.72,7.86,51.41,173,28,0,1000

**Use this, and don't shorten a plan by hand,** which can take a position within the clearance, or
leave spots out. Each photo is rounded before it's judged, so the clearance and the number that's
left hold for the numbers in the file. The plan may therefore have other photos than an unrounded
one, and leave other spots. It can leave many more if the last decimal is large beside the room
between the clearance and S × FOCAL, so then try a larger N.

Each try is rounded too. It backs off from its spot along whole degrees, its position is rounded,
and it turns back to the spot, to the nearest degree. Where rounding could take a slant's nearest or
furthest try past its limit, there's one more, 0.87 of the last decimal inside that limit. The
far one is dropped if that brings it in as far as the nearest.

## Speed
On four cores with AVX-512, a whole blade takes 1.5 seconds and 180 MB, with its photos in the file
cache. That's 400,000 triangles, 164 JPEGs of 20 megapixels and a map of 16,384 by 2,662, as made
by `bench/make_survey.go`. The example on a map of 65,536 by 8,192 takes 3 seconds and 1.2 GB. A PNG
photo is decoded whole, which takes about a third of a second for 20 megapixels.

Planning that blade from no photos, at a pixel size of 0.003 and a clearance of 3, takes 2.5 seconds
and 340 MB, and gives 41 photos. Spots that are hidden behind a fine mesh take longest, since each
gets every try: the same blade turned inside out takes four minutes. With `--plan-decimals`, the
blade takes about as long, and 35 to 40 photos. But spots that can't be mended take longer: the
blade in a closed box takes 47 seconds in place of 7.

A smooth blade of long faces also takes seconds to survey or to plan, at any slope and heading. At
1 by 400 or 1 by 1,000 faces, that's one to three times as long as when it's finely cut. These
shapes are still slow:
- **Long faces that are pleated, on a sloping blade,** since they're then in each other's way. A
  survey at 1 by 1,000 faces takes 8 seconds if the model is rounded to millimeters, and 25 if each
  face twists from a round root to a flat tip. More sections along the blade help.
- **Many thousands of long faces around a sloping blade.** A plan takes 7 seconds at 1 by 4,000, and
  20 at 1 by 10,000. If they're pleated too, a survey can take minutes.
- **A crumpled scan,** whose plan can need thousands of photos, and take minutes.

Most of a survey's work is avoided:
1. `layout` cuts the map into *shards*, each some rows and columns of one triangle, and groups those
   that are close on the blade into *regions*. A spot takes three bytes.
2. `forecast` works out from the poses which photos could win each shard. Most are *settled*: one
   photo has a clear view of all of it, and no other comes close. A settled spot skips only the
   depth buffer and the comparison with other photos. A shard that may be coarse isn't settled.
3. Each photo is read in turn. All of a JPEG's coding is checked (`jpeg/skim`), but only the tiles
   with a winning pixel are decoded. A depth buffer is only drawn where something may be in the way.
4. The map is compressed in bands, and each is written when it's ready.

## What's proved
`src/rules.stet` states the first three for a whole survey.
- **A spot's color is from a clear view of its front.** The spot faces that camera, and the view
  passed the tests of angle, frame and depth. The color is from the same pixel whose depth was
  tested, and that pixel is opaque. For a settled spot (see Speed), this rests on a check at run
  time, below.
- **The most detailed usable view wins,** or the first listed of equal ones, so a spot that has a
  usable view isn't marked unseen. The forecast skips photos that it finds can't win, and that it's
  right to skip them is only tested.
- **With a required pixel size, the exit code is 0 only if every spot has a usable view with that
  much detail.** Turning the size into a detail is only tested.
- No photo makes a spot worse: a spot only changes for a usable view with more detail. The map is
  only saved after the survey's last photo.
- The seen and unseen counts add up exactly to the layout's spots, and no photo changes that number.
  A spot counts as seen just if a photo won it.
- In the stitched picture, a spot is magenta just if it's unseen. It's yellow if it's coarse, and
  otherwise has its photo's color, which is never turned into a mark. Nothing outside the layout is
  painted.
- A finished survey has exit code 0, and says "Every spot was seen", just if no spot is unseen or
  coarse. The share that's seen only rounds to 100% if nothing is unseen.
- No map is saved and no verdict is given if over 0.1% of the blade was found to be left out.
  Finding that share is only tested.
- Each photo is given up before the next is loaded, and the reader keeps none of its bytes beside
  the new one. That nothing else keeps a copy is only tested.
- The map and the plan are only saved after the check that they aren't inputs, and the plan only
  after the map. The check itself is only tested.
- The planner only counts a spot as mended by a view that passed the tests of angle, frame and
  depth, with the required detail. That the plan's file gives those same views, and leaves the
  number that's reported, is only tested.
- No file can crash the reading of a model or a PNG, or the reading and checking of a JPEG, short of
  running out of memory. That doesn't cover reading the camera list, laying out the model, decoding
  a checked JPEG's pixels, or the survey and the plan, which are only tested.

These rules share three gaps, all of which are only tested:
- **What goes in.** The proofs start from the faces, poses and pixels as they were read, and the
  spots as they were laid out. They don't say that every part of the blade has spots, or that every
  listed photo is used, with its own pose and your `--max-angle`.
- **The geometry.** They trust the program's own positions, normals, angles, detail and depths, and
  its search for what's in the way.
- **What comes out.** They stop before the picture, the report and the exit code are written out.

## What's checked as it runs
If one of these fails, the program stops with code 101, and gives no map and no verdict.
- At every spot where the forecast chose a photo, that photo faces the spot within the angle, has it
  in its frame, and gives it the detail that was forecast.
- Every search for obstructions was wide, deep and low enough for each spot that relies on it.
- A photo with no alpha channel gives only opaque pixels.
- No pixel of the map is painted by two spots.
- No face is said to overlap itself.
- Each planned position keeps the clearance and fits in a camera list. It's proved that the planner
  gives no position without this check. Finding the triangles near it, and their distances, is only
  tested.
- Each planned photo mends a spot that no earlier one does.
- With `--plan-decimals`, each planned pose is already rounded when it's checked for that: its
  coordinates read back unchanged from N decimals, and its yaw and pitch are whole and in range.
  It's proved that no pose skips this check either.

## What's only tested
- The geometry. A ray tracer that shares none of it checks for back views, obstructions, the choice
  of photo and false gaps. It gets loose triangles, and meshes among clutter at several scales, far
  from the origin, on maps of up to 300 by 100, and at 20°, 50° and 85°. It takes the triangles from
  the model's reader, and so too the normals of slivers.
- The forecast's bounds, at every spot of random scenes.
- Whole surveys, of decoded pictures and of drawn JPEGs, in memory and through the command. They're
  compared, pixel for pixel, with a plain version that decodes every block, draws whole depth
  buffers and offers every photo to every spot. This covers giving each photo its own pose too. Some
  of those in memory are held to a pixel size.
- Plans of random scenes. The plain survey checks the number that's left, that each photo mends a
  new spot, and that no spot is left which the head-on photo would mend. A library's distances check
  the clearance. The whole blade is planned, and then surveyed with the planned photos. All of that
  is done for rounded plans too, as their files give them, and with the head-on photo rounded.
- That the planner's shortcuts skip no try that would work, that plans are short and always the
  same, and their names and their file, including how its numbers are written.
- Reading the model: that a damaged line can't drop a surface, and that a face is cut from the
  first corner that turns nothing over, by exact arithmetic. Flat faces with dents and rounded
  corners are photographed from both sides, to check that no part takes its color from behind.
- Which pixels are mapped, and that faces which overlap are refused. The rasterizer, the depth
  buffer and the patches each have a plain version. Which triangles have area is checked by exact
  arithmetic.
- How much of the blade is left out. It's compared with a plain version, and tried through the
  command on parts of known size, cut coarsely and finely.
- That no photo is used twice under two names.
- The colors that the JPEG and PNG readers give, and which files they refuse. The JPEG reader is
  compared with a plain one, also on damaged files. JPEGs with drawn EXIF go through the command, to
  check that just the turned ones are refused.
- Writing the picture as a PNG, and the rest of the report.
- That a run fits in too little memory to keep a second photo.
- That long faces take at most four times as long as a fine cut. `test/long_faces.py` times a few
  blades, and `slow/any_blade.py`, which the gate doesn't run, draws their slopes, cuts and layouts.
