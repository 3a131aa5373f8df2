# blademap
Tells you whether the photos of a wind turbine blade missed anything, before the boat leaves. It
flattens the blade's surface into one picture, fills each spot from the photo that saw it in the
most detail, and marks what no photo saw in magenta.

    stet build
    tmp/main example/blade.obj example/cameras.csv example/photos \
      --out tmp/map.png --width 1500 --height 500

In this made-up survey, the tower hides part of the blade, and nothing was shot from below:

    Some spots were missed.
    mapped: 466,148 pixels
    seen:   454,469 pixels (97.49%)
    unseen: 11,679 pixels (2.51%)
    not checked: 16 triangles with no area in the layout

    6 unseen patches, largest first:
      10,007 pixels at (6.88, 0.41, 58.53), facing (0.03, 1.00, -0.01), in columns 396-476 and rows 338-475
      …

Each patch has a position on the model and the way that it faces, so you know where to fly. The exit
code is 0 if every spot was seen, 1 if some weren't, 2 for bad input, and 3 if the results couldn't
be written. `--help` lists the options.

## What it takes
- **The model** is an OBJ file with z up. Its texture coordinates, from 0 to 1, are the flattened
  layout, in which faces may not overlap. A face's corners go counterclockwise as seen from outside.
  Faces with no layout, such as the example's tower, block the view and are reported as not checked.
- **The camera list** is a CSV file with the columns `photo,x,y,z,yaw,pitch,roll,focal`. Positions
  are in the model's space. Angles are in degrees: yaw 0 looks along +y and 90 along +x, pitch is
  upward, and roll is clockwise. `focal` is the focal length in pixels.
- **The photos** are baseline JPEG or PNG files, without lens distortion.

## How a photo is chosen
A photo is usable for a spot if the spot is in its frame, faces it within 85° (`--max-angle`), and
passes its depth buffer. That has the nearest point of the model in any part of each pixel, so even
a wire that's thinner than a pixel blocks the view. Only something very close to the spot goes
unnoticed: within about one photo pixel's width of it in a head-on view, or up to 18 at 85°.

Of the usable photos, the one with the most pixels per unit of the surface's area wins.

On four cores, 30 JPEGs of 20 megapixels and a model of a million triangles take 7 seconds and
620 MB. One such photo takes 600 MB. A map of 65,536 by 8,192 takes 23 seconds and 9 GB.

## What's proved
- A spot takes a photo's color just when its normal points toward that camera, the view passes the
  program's tests of frame, angle and depth, and it's more detailed than what the spot had. The
  color comes from the same pixel whose depth was tested, and no later photo makes a spot worse.
  The positions, normals, depths and detail that go into this are only tested, and so is that every
  spot is offered every photo.
- The seen and unseen counts add up exactly to the number of mapped pixels, which no photo changes.
  Which pixels are mapped is only tested.
- In the stitched picture, a pixel is magenta just if it's unseen. Writing it as a PNG is only tested.
- A finished survey's exit code is 0 just if no spot is unseen, and a gap never rounds to 100% seen.
- The map is only saved after the check that it isn't one of the inputs. The check itself is tested.
- No file can crash the model reader, short of running out of memory.

## What's only tested
- The geometry. A ray tracer checks random scenes for back views, obstructions, the choice of photo
  and false gaps. The rasterizer, the depth buffer and the patches each have a plain version too.
- The JPEG and PNG readers, also on damaged files. Their indexes are checked at run time.
- That only one photo is in memory at a time was measured by hand, as above.
