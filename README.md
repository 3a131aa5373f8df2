# blademap
Tells you whether the photos of a wind turbine blade missed anything, before the boat leaves. It
flattens the blade's surface into one picture, fills each spot from the photo that saw it in the
most detail, and marks what no photo saw in magenta.

    stet build
    tmp/main example/blade.obj example/cameras.csv example/photos \
      --out tmp/map.png --width 1500 --height 500

In this made-up survey, the tower hides part of the blade, and nothing was shot from below:

    Some spots were missed.
    mapped: 466,148 pixels
    seen:   454,469 pixels (97.49%)
    unseen: 11,679 pixels (2.51%)
    not checked: 16 triangles with no area in the layout

    6 unseen patches, largest first:
      10,007 pixels at (6.88, 0.41, 58.53), facing (0.03, 1.00, -0.01), in columns 396-476 and rows 338-475
      …

Each patch has a position on the model and the way that it faces, so you know where to fly. The exit
code is 0 if every spot was seen, 1 if some weren't, 2 for bad input, and 3 if the results couldn't
be written. `--help` lists the options.

## What it takes
- **The model** is an OBJ file with z up. Its texture coordinates, from 0 to 1, are the flattened
  layout, in which faces may not overlap. A face's corners go counterclockwise as seen from outside.
  Faces with no layout, such as the example's tower, block the view and are reported as not checked.
- **The camera list** is a CSV file with the columns `photo,x,y,z,yaw,pitch,roll,focal`. Positions
  are in the model's space. Angles are in degrees: yaw 0 looks along +y and 90 along +x, pitch is
  upward, and roll is clockwise. `focal` is the focal length in pixels.
- **The photos** are baseline JPEG or PNG files, without lens distortion.

## How a photo is chosen
A photo is usable for a spot if the spot is in its frame, faces it within 85° (`--max-angle`), and
passes its depth buffer. That has the nearest point of the model in any part of each pixel, so even
a wire that's thinner than a pixel blocks the view. Only something very close to the spot goes
unnoticed: within about one photo pixel's width of it in a head-on view, or up to 18 at 85°.

Of the usable photos, the one with the most pixels per unit of the surface's area wins.

## Speed
On four cores with AVX-512, a whole blade takes 1.5 seconds and 170 MB, with its photos in the file
cache. That's 400,000 triangles, 164 JPEGs of 20 megapixels and a map of 16,384 by 2,662, as made
by `bench/make_survey.go`. The example on a map of 65,536 by 8,192 takes 3 seconds and 1.2 GB. A PNG
photo is decoded whole, which takes about a third of a second for 20 megapixels.

Most of the work is avoided:
1. `layout` cuts the map into *shards*, each some rows of one triangle, and groups those that are
   close on the blade into *regions*. A spot takes three bytes.
2. `forecast` works out from the poses which photos could win each shard. Most are *settled*: one
   photo has a clear view of all of it, and no other comes close.
3. Each photo is read in turn. All of a JPEG is checked for damage (`jpeg/skim`), but only the tiles
   with a winning pixel are decoded. A depth buffer is only drawn where something may be in the way.
4. The map is compressed in bands, and each is written when it's ready.

## What's proved
- A finished survey's exit code is 0 just if no spot has the unseen mark, and a photo's color is
  never turned into that mark. Drawing the spots and writing the PNG are only tested.
- The share that's seen only rounds to 100% if the seen count equals the mapped count.
- The test of one spot's view only passes if its normal points toward the camera, and gives a pixel
  inside the frame. A settled spot skips this test, and the forecast that settles it is only tested.
- The map is only saved after the check that it isn't one of the inputs. The check itself is tested.
- No file can crash the model reader, short of running out of memory.

## What's only tested
- Which photo each spot takes its color from. Random surveys are compared, pixel for pixel, with a
  plain version that draws whole depth buffers and offers every photo to every spot.
- The geometry. A ray tracer checks random scenes for back views, obstructions, the choice of photo
  and false gaps. The rasterizer, the depth buffer and the patches each have a plain version too.
- That the seen and unseen counts add up exactly to the number of mapped pixels.
- The JPEG and PNG readers, also on damaged files. The JPEG reader is compared with a plain one.
  Their indexes are checked at run time.
- That only one photo is in memory at a time was measured by hand, as above.
