// Corners on a grid of half pixels, so that edges often pass exactly through centers.
type Halves = Int where 0 <= it <= 16
data GridPoint { x: Halves, y: Halves }

fn GridPoint.corner(self) -> Corner { Corner { x: @x * pixel / 2, y: @y * pixel / 2 } }

fn covered(corners: [Corner; 3]) -> List<(Int, Int)> {
  var pixels = List<(Int, Int)>()
  outline = Outline.of(corners) else return pixels
  outline.each_row(0, 3, (y, start, end) => {
    for x in start..end { pixels.push((x, y)) }
  })

  outline.each_row(3, 8, (y, start, end) => {
    for x in start..end { pixels.push((x, y)) }
  })

  pixels
}

// Tries one point, which is a hair to the right of the center, and far less than that below it.
fn plainly_covers(points: [GridPoint; 3], x: Int, y: Int) -> Bool {
  (point_x, point_y) = (F64(2 * x + 1) + 1e-4, F64(2 * y + 1) + 1e-8)
  sides = [0, 1, 2].map(i => {
    (a, b) = (points[i], points[(i + 1) % 3])
    F64(b.x - a.x) * (point_y - F64(a.y)) - F64(b.y - a.y) * (point_x - F64(a.x))
  })

  sides.all(side => side > 0.0) or sides.all(side => side < 0.0)
}

test "it covers the pixels that a plain test finds" (a: GridPoint, b: GridPoint, c: GridPoint) {
  var expected = List<(Int, Int)>()
  for y in 0..8 {
    for x in 0..8 {
      if plainly_covers([a, b, c], x, y) { expected.push((x, y)) }
    }
  }

  expect covered([a.corner(), b.corner(), c.corner()]) == expected
}

test "a fan that fills the map covers each pixel once" (hub: GridPoint) {
  rim = [
    Corner(0.0, 0.0, 8, 8),
    Corner(1.0, 0.0, 8, 8),
    Corner(1.0, 1.0, 8, 8),
    Corner(0.0, 1.0, 8, 8),
  ]
  pixels = [0, 1, 2, 3].flat_map(i => covered([hub.corner(), rim[i], rim[(i + 1) % 4]]))
  expect pixels.size == 64 and Set.of(pixels).size == 64
}

test "the largest triangle is counted exactly" {
  side = 65_536
  corners = [
    Corner(0.0, 0.0, side, side),
    Corner(1.0, 0.0, side, side),
    Corner(1.0, 1.0, side, side),
  ]
  outline = Outline.of(corners) else panic("it has an area")
  var count = 0
  outline.each_row(0, side, (_, start, end) => count += end - start)
  expect count == side * (side + 1) / 2
}
