Some spots were missed.
mapped: 466,148 pixels
seen:   454,469 pixels (97.49%)
unseen: 11,679 pixels (2.51%)
not checked: 16 triangles with no area in the layout

6 unseen patches, largest first:
  10,007 pixels at (6.88, 0.41, 58.53), facing (0.03, 1.00, -0.01), in columns 396-476 and rows 338-475
  1,668 pixels at (2.69, -0.01, 58.58), facing (-0.33, -0.12, -0.94), in columns 125-234 and rows 17-62
  1 pixel at (1.18, -0.11, 58.98), facing (-0.05, -0.13, -0.99), in columns 87-87 and rows 61-61
  1 pixel at (2.02, 0.13, 58.81), facing (-0.30, 0.23, -0.93), in columns 138-138 and rows 452-452
  1 pixel at (2.64, 0.19, 58.61), facing (-0.37, 0.30, -0.88), in columns 176-176 and rows 462-462
  1 pixel at (3.40, 0.32, 58.33), facing (-0.40, 0.41, -0.82), in columns 223-223 and rows 467-467
