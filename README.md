# blademap
This command tells you whether the photos of a wind turbine blade missed anything, before the boat
leaves. You give it a model of the blade, the photos, and where each was taken from. It flattens the
blade's surface into one picture, the *map*, and fills each part from the photo that saw it in the
most detail. It marks what no photo saw, and can plan the photos that you still need.

The center of each of the map's pixels stands for one *spot* on the blade, and it's the spots that
are checked. Before you rely on a pass, read [when it can be wrong](#when-a-pass-can-be-wrong).

It's proved that a spot only takes its color from a clear view of its front, that the most detailed
view wins, and that the counts add up. Those proofs trust the program's geometry, its shortcuts and
its reading of your files, which are only tested. [What's proved](#whats-proved) has the details.

## The job, step by step
These commands run as shown, from the project's top folder. First build the program, and copy the
made-up survey in example/, whose unit is the meter:

    stet build
    mkdir -p tmp/job
    cp -R example/blade.obj example/cameras.csv example/photos tmp/job
    cd tmp/job

**1. Survey the photos that you have.** This asks for photo pixels no larger in area than a square
of 2 cm:

    ../main blade.obj cameras.csv photos --out map.png --width 1500 --height 500 --pixel-size 0.02

The tower hides part of this blade, and nothing was shot from below, so the report begins:

    Some spots were missed.
    mapped: 466,148 pixels
    seen:   454,469 pixels (97.49%)
    unseen: 11,679 pixels (2.51%)
    coarse: 10,759 pixels
    not checked: 16 triangles with no area in the layout

    6 unseen patches, largest first:
      10,007 pixels at (6.88, 0.41, 58.53), facing (0.03, 1.00, -0.01), in columns 396-476 and rows 338-475

In map.png, the unseen spots are magenta. The *coarse* ones, which were seen in too little detail,
are yellow, and whatever isn't blade is transparent. The report gives each patch's position on the
model, the way that it faces and its place on the map. The 16 triangles are the tower's.

**2. Plan the photos that are missing.** Give the width, the height and the focal length of your
camera in pixels, and how far it has to stay from the model:

    ../main blade.obj cameras.csv photos --out map.png --width 1500 --height 500 --pixel-size 0.02 \
      --plan plan.csv --plan-camera 720,480,684 --clearance 3 --plan-decimals 2

The report now ends with `plan: 2 photos, leaving 0 pixels unseen or coarse`, and plan.csv has:

    photo,x,y,z,yaw,pitch,roll,focal
    plan-1.jpg,0.01,-1.35,48.14,0,83,0,684
    plan-2.jpg,9.68,8.26,63.17,203,-16,0,684

**3. Fly the plan,** and put each photo in the photo folder under its planned name. **The plan gives
positions, and no safe route between them.** It only knows what's in the model, so a position may be
under the sea if that isn't modeled, or inside a hollow part that has room.

There's nothing to fly in this example, so let an old photo stand in. Never do this on a real job,
since the program can't tell:

    cp photos/back-1.jpg photos/plan-1.jpg
    cp photos/back-1.jpg photos/plan-2.jpg

**4. Add the plan's rows to the camera list.** On a real job, then correct each row to where its
photo was really taken from.

    tail -n +2 plan.csv >> cameras.csv

**5. Survey again.** This time the report begins with `Every spot was seen.`

    ../main blade.obj cameras.csv photos --out map.png --width 1500 --height 500 --pixel-size 0.02

**A plan leaves little room for a pilot's error, so always survey again before you leave.** In a
trial with 40 planned photos, each off by up to 10 cm on each axis and 0.5°, up to 2,609 of 25
million spots were left, nearly all of them coarse. If any are left, go back to step 2.

The exit code is 0 if every spot was seen, 1 if some weren't or are too coarse, 2 for bad input, and
3 if the results couldn't be written. Any other code means a bug, and no verdict. `--help` lists the
options.

## When a pass can be wrong
Each of these can give "Every spot was seen" for a blade that wasn't fully or finely photographed.

**The photos may show less than you need.**
- Without `--pixel-size`, a photo counts however distant it is.
- `--pixel-size` goes by a pixel's area, so a slanted photo can pass with much longer pixels
  than that. At 84° from head-on, pixels of 3 by 29 mm pass `--pixel-size 0.01`. Lower `--max-angle`
  to rule out such views. At 60°, a pixel in the middle of a photo is twice as long as it's wide.

**Part of the blade may not be checked.**
- A gap that's smaller than a pixel of the map can lie between the spots, and a triangle with one
  spot counts as mapped, however large it is. A larger `--width` and `--height` give more spots.
- A part that has at least a tenth of its fair share of the layout is accepted even if it has no
  spot. So a small map, or a long and thin strip of the layout, can miss some of the blade.
- Besides that, up to 0.1% of the blade may be left out.
- A part that has no area in the layout, and shares no vertex number with the rest, is taken for a
  tower. It only shows in the report's "not checked" line.

**Something in the way may go unnoticed.**
- Only the model's faces block a view. Its lines and curves are skipped, so give a wire faces.
- Something very close to a spot doesn't hide it. That's within about one photo pixel's width of the
  spot in a head-on view, or up to 18 at 85°, so more gets by in a distant photo.

**The input may be wrong in a way that doesn't show.**
- Each pose is taken on trust. Even a copy of a listed photo counts as seen from its own pose.
- A model or a camera list that's cut short is accepted, if what's left still makes sense.
- A photo that's listed as a viewer turns it is accepted if it's a PNG, or its EXIF can't be read.
  Only a JPEG's own EXIF orientation is looked at, and not a thumbnail's, or any value but 2 to 8.
- A JPEG has no checksum, so a flipped bit or other damage gets by if it's still validly coded.

## What it takes
**The model** is an OBJ file with z up. Its texture coordinates, from 0 to 1, are the flattened
*layout*, in which faces may not overlap.
- A face's corners go counterclockwise as seen from outside.
- Faces with no layout, such as the example's tower, block the view and are reported as not checked.
  Give them vertices of their own, or they count as blade.
- Export free-form surfaces as a mesh. If a face is refused as too concave, export it as triangles.
- A triangle with no area on the blade, as in a quad that closes to a point, has no spots. Its
  pixels are transparent, and are in no count, patch or plan.

**The camera list** is a CSV file with the columns `photo,x,y,z,yaw,pitch,roll,focal`, and each row
is one photo's *pose*. Positions are in the model's space. Angles are in degrees: yaw 0 looks along
+y and 90 along +x, pitch is upward, and roll is clockwise. `focal` is the focal length in pixels.

**The photos** are baseline JPEG or PNG files, without lens distortion, and with the optical axis
through their middle. Undistort raw wide-angle photos first. A pose is that of the pixels as they're
stored. A JPEG whose EXIF orientation is 2 to 8 is shown turned or mirrored by a viewer, so it's
refused. Reset its tag to 1, and give that pose.

## A map has to cover the blade
A run is refused, with exit code 2 and no map, if more than 0.1% of the blade's area is left out.
- **The blade** is every triangle with area in the layout, and every triangle that's joined to one
  of those by shared vertex numbers, directly or through others. The rest only blocks the view.
- One of its triangles is **left out** if it has no spot, and its share of the layout's area is
  under a tenth of its share of the blade's area. The layout's area is that of all its triangles.

The message gives the share, and the line of the first such face. Give that part more room in the
layout, or use a larger map. If it isn't blade, give it no layout and vertices of its own.

## How a photo is chosen
A photo is *usable* for a spot if the spot is in its frame, faces it within `--max-angle`, and has
nothing in front of it. That angle is 85° unless you lower it. It can't be more, since an
obstruction then couldn't be told from the surface itself. The test for obstructions takes the
nearest point of the model in any part of each pixel, so even a wire that's thinner than a pixel
blocks the view.

Of the usable photos, the one with the most pixels per unit of the surface's area wins. Of two equal
ones, the one that's listed first wins.

A view's pixel size is the square root of the area of surface that one of its pixels covers.
With `--pixel-size S`, in the model's units, a spot is *coarse* if its winning view's is over S. It
still counts as seen, but it's painted yellow and makes the exit code 1. The report counts the
coarse spots, and lists their patches after the unseen ones.

## What a plan promises
A plan is a camera list of photos named `plan-1.jpg` and so on, skipping any name that something in
the photo folder already has. No position is nearer than `--clearance` to any triangle of the model.

A photo *mends* an unseen or coarse spot if it would be usable there, and fine enough. Each planned
photo mends a spot that no earlier one does. The number that's left holds for photos that are taken
exactly as listed, with nothing masked out. A spot that can only be seen through a narrow gap may be
left. The plan is short, but not always the shortest.

With `--plan-decimals N`, from 0 to 6, a pilot can type its numbers. Then x, y and z have exactly N
decimals. Yaw is in whole degrees from 0 to 359, as on a compass, and pitch from -90 to 90. None has
an exponent, and no zero has a minus sign. Without that option, nothing is rounded.

**Use that option, and don't shorten a plan by hand,** which can take a position within the
clearance, or leave spots out. Each photo is rounded before it's judged, so the clearance and the
number that's left hold for the numbers in the file. The plan may therefore have other photos than
an unrounded one, and leave other spots. A camera has to be further off than the clearance, and no
further than the pixel size times the focal length. If the last decimal is large beside that room,
many more spots can be left, so then use a larger N.

## Speed
On four cores with AVX-512, a whole blade takes 1.5 seconds and 180 MB, with its photos in the file
cache. That's 400,000 triangles, 164 JPEGs of 20 megapixels and a map of 16,384 by 2,662, as made
by `bench/make_survey.go`. The example on a map of 65,536 by 8,192 takes 3 seconds and 1.2 GB. A PNG
photo is decoded whole, which takes about a third of a second for 20 megapixels.

Planning that blade from no photos, at a pixel size of 0.003 and a clearance of 3, takes 2.5 seconds
and 340 MB, and gives 41 photos. Spots that are hidden behind a fine mesh take longest: the same
blade turned inside out takes four minutes. With `--plan-decimals`, the blade takes about as long,
and 35 to 40 photos. But spots that can't be mended take longer: the blade in a closed box takes 47
seconds in place of 7.

A smooth blade of long faces also takes seconds to survey or to plan, at any slope and heading. At
1 by 400 or 1 by 1,000 faces, that's one to three times as long as when it's finely cut. These
shapes are still slow:
- **Long faces that are pleated, on a sloping blade,** since they're then in each other's way. A
  survey at 1 by 1,000 faces takes 8 seconds if the model is rounded to millimeters, and 25 if each
  face twists from a round root to a flat tip. More sections along the blade help.
- **Many thousands of long faces around a sloping blade.** A plan takes 7 seconds at 1 by 4,000, and
  20 at 1 by 10,000. If they're pleated too, a survey can take minutes.
- **A crumpled scan,** whose plan can need thousands of photos, and take minutes.

## How it works
You don't need this section to use the program. The names in it are modules in src/, where
main.stet is the command itself. NOTES.md has the rules that a change has to keep.

Most of a survey's work is avoided:
1. `layout` cuts the map into *shards*, each some rows and columns of one triangle, and groups those
   that are close on the blade into *regions*. A spot takes three bytes.
2. `forecast` works out from the poses which photos could win each shard. Most are *settled*: one
   photo has a clear view of all of it, and no other comes close. A settled spot skips only the
   depth buffer and the comparison with other photos. A shard that may be coarse isn't settled.
3. Each photo is read in turn. All of a JPEG's coding is checked (`jpeg/skim`), but only the tiles
   with a winning pixel are decoded. A depth buffer is only drawn where something may be in the way.
4. The map is compressed in bands, and each is written when it's ready.

The planner, `plan`, works along the blade. `scout` makes some *tries* at the next spot, and
`framing` shifts and turns the best of them to take in as many more spots as it can. A spot is only
left if each of these tries, aimed straight at it, breaks the clearance or doesn't mend it:
- **The slants** are head-on, and 25%, 50%, 75% and 95% of `--max-angle`, each from eight sides.
- **The distances** at each slant are 98% of the furthest that's fine enough, then 70% of that again
  and again down to the clearance, and 0.1% over the clearance. Head-on, there's one more at 80% of
  the furthest.

With `--plan-decimals`, `rig` rounds each try too. It backs off from its spot along whole degrees,
its position is rounded, and it turns back to the spot, to the nearest degree. Where rounding could
take a slant's nearest or furthest try past its limit, there's one more, 0.87 of the last decimal
inside that limit. The far one is dropped if that brings it in as far as the nearest.

To check a change, run `stet prove --thorough`, and then `stet test --thorough --scripts`. A
module's tests are beside it, those of the whole command are in src/command/, and the scripts in
test/ run the built program. Tests take their walls and poses from src/fixtures.tests, and their
random surveys from src/scenes.tests. src/plain_survey.tests and src/ray_tracing.tests do the
program's work again in other ways, so never merge them with the code that they check.

## What's proved
`src/rules.stet` states the first three for a whole survey.
- **A spot's color is from a clear view of its front.** The spot faces that camera, and the view
  passed the tests of angle, frame and depth. The color is from the same pixel whose depth was
  tested, and that pixel is opaque. For a settled spot (see How it works), this rests on a check at
  run time, below.
- **The most detailed usable view wins,** or the first listed of equal ones, so a spot that has a
  usable view isn't marked unseen. The forecast skips photos that it finds can't win, and that it's
  right to skip them is only tested.
- **With a required pixel size, the exit code is 0 only if every spot has a usable view with that
  much detail.** Turning the size into a detail is only tested.
- No photo makes a spot worse: a spot only changes for a usable view with more detail. The map is
  only saved after the survey's last photo.
- The seen and unseen counts add up exactly to the layout's spots, and no photo changes that number.
  A spot counts as seen just if a photo won it.
- In the stitched picture, a spot is magenta just if it's unseen. It's yellow if it's coarse, and
  otherwise has its photo's color, which is never turned into a mark. Nothing outside the layout is
  painted.
- A finished survey has exit code 0, and says "Every spot was seen", just if no spot is unseen or
  coarse. The share that's seen only rounds to 100% if nothing is unseen.
- No map is saved and no verdict is given if over 0.1% of the blade was found to be left out.
  Finding that share is only tested.
- Each photo is given up before the next is loaded, and the reader keeps none of its bytes beside
  the new one. That nothing else keeps a copy is only tested.
- The map and the plan are only saved after the check that they aren't inputs, and the plan only
  after the map. The check itself is only tested.
- The planner only counts a spot as mended by a view that passed the tests of angle, frame and
  depth, with the required detail. That the plan's file gives those same views, and leaves the
  number that's reported, is only tested.
- No file can crash the reading of a model or a PNG, or the reading and checking of a JPEG, short of
  running out of memory. That doesn't cover reading the camera list, laying out the model, decoding
  a checked JPEG's pixels, or the survey and the plan, which are only tested.

These rules share three gaps, all of which are only tested:
- **What goes in.** The proofs start from the faces, poses and pixels as they were read, and the
  spots as they were laid out. They don't say that every part of the blade has spots, or that every
  listed photo is used, with its own pose and your `--max-angle`.
- **The geometry.** They trust the program's own positions, normals, angles, detail and depths, and
  its search for what's in the way.
- **What comes out.** They stop before the picture, the report and the exit code are written out.

## What's checked as it runs
If one of these fails, the program stops with code 101, and gives no map and no verdict.
- At every spot where the forecast chose a photo, that photo faces the spot within the angle, has it
  in its frame, and gives it the detail that was forecast.
- Every search for obstructions was wide, deep and low enough for each spot that relies on it.
- A photo with no alpha channel gives only opaque pixels.
- No pixel of the map is painted by two spots.
- No face is said to overlap itself.
- Each planned position keeps the clearance and fits in a camera list. It's proved that the planner
  gives no position without this check. Finding the triangles near it, and their distances, is only
  tested.
- Each planned photo mends a spot that no earlier one does.
- With `--plan-decimals`, each planned pose is already rounded when it's checked for that: its
  coordinates read back unchanged from N decimals, and its yaw and pitch are whole and in range.
  It's proved that no pose skips this check either.

## What's only tested
- **The geometry** is checked by a ray tracer that shares none of it, for back views, obstructions,
  the choice of photo and false gaps. It gets loose triangles, and meshes among clutter at several
  scales, far from the origin, on maps of up to 300 by 100, and at 20°, 50° and 85°. It takes the
  triangles from the model's reader, and so too the normals of slivers.
- **The forecast's bounds** are checked at every spot of random scenes.
- **Whole surveys** are compared, pixel for pixel, with a plain version that decodes every block,
  draws whole depth buffers and offers every photo to every spot. That's done for decoded pictures
  and random JPEGs, in memory and through the command, and it covers giving each photo its own pose.
  Some of those in memory are held to a pixel size.
- **Plans of random scenes** are checked by the plain survey: the number that's left is right, each
  photo mends a new spot, and no spot is left which the head-on photo would mend. A library's
  distances check the clearance. The whole blade is planned, and then surveyed with the planned
  photos. All of that is done for rounded plans too, as their files give them, and with the head-on
  photo rounded.
- **The planner's shortcuts** are tested to skip no try that would work. Other tests check that
  plans are short and always the same, and check their names and how their files are written.
- **Reading the model** is tested to drop no surface for a damaged line, and to cut a face from the
  first corner that turns nothing over, by exact arithmetic. Flat faces with dents and rounded
  corners are photographed from both sides, to check that no part takes its color from behind.
- **The layout** is tested for which pixels are mapped, and for refusing faces that overlap. The
  rasterizer, the depth buffer and the patches each have a plain version. Which triangles have area
  is checked by exact arithmetic.
- **How much of the blade is left out** is compared with a plain version, and tried through the
  command on parts of known size, cut coarsely and finely.
- **The JPEG and PNG readers** are tested for the colors that they give, and which files they
  refuse. The JPEG reader is compared with a plain one, also on damaged files. JPEGs with random
  EXIF go through the command, to check that just the turned ones are refused.
- **The command** is tested for the PNG that it writes and the rest of its report, for using no
  photo twice under two names, and for fitting in too little memory to keep a second photo.
- **Long faces** are tested to take at most four times as long as a fine cut. `test/long_faces.py`
  times a few blades, and `slow/any_blade.py`, which the gate doesn't run, times random slopes, cuts
  and layouts.
