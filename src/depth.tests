import ./plain_survey

// Thirds of a pixel give both exact and inexact edges.
const width = 6
const height = 40
type Across = Int where 0 <= it <= 3 * width
type Down = Int where 0 <= it <= 3 * height
data TestCorner { x: Across, y: Down, nearness: u8 }

fn TestCorner.point(self) -> PhotoPoint {
  PhotoPoint { x: F64(@x) / 3.0, y: F64(@y) / 3.0, nearness: 1.0 + F64(@nearness) }
}

fn keep_where(polygon: [PhotoPoint], margin: fn(PhotoPoint) -> F64) -> List<PhotoPoint> {
  var kept = List<PhotoPoint>()
  for i, p in polygon {
    q = polygon[(i + 1) % polygon.size]
    if margin(p) >= 0.0 { kept.push(p) }
    if (margin(p) >= 0.0) != (margin(q) >= 0.0) {
      t = margin(p) / (margin(p) - margin(q))
      nearness = p.nearness + t * (q.nearness - p.nearness)
      kept.push(PhotoPoint { x: p.x + t * (q.x - p.x), y: p.y + t * (q.y - p.y), nearness })
    }
  }

  kept
}

// Cuts each shape down to one pixel, grown on every side, and takes the nearest corner left.
fn plain_nearness(shapes: [Shape], x: Int, y: Int, growth: F64) -> F64 {
  var nearest = 0.0
  for shape in shapes {
    var polygon = keep_where(shape, p => p.y - F64(y) + growth)
    polygon = keep_where(polygon, p => F64(y + 1) - p.y + growth)
    polygon = keep_where(polygon, p => p.x - F64(x) + growth)
    polygon = keep_where(polygon, p => F64(x + 1) - p.x + growth)
    for corner in polygon { nearest = max(nearest, corner.nearness) }
  }

  nearest
}

fn render(shapes: [Shape], columns: Size, rows: Size, part: Window? = none) -> List<F32> {
  window = part else Window { left: 0, top: 0, right: columns - 1, bottom: rows - 1 }
  var buffer = DepthBuffer { width: columns, height: rows, shapes: [], boxes: [] }
  for shape in shapes { buffer.add(shape, window) }
  buffer.draw(List.filled_by(buffer.shapes.size, index => index), window)
}

type TestShapes = List<[TestCorner; 3]> where it.size <= 3

// A shape that only touches a pixel's border may count or not.
test "each cell has the nearest point in its pixel" (triangles: TestShapes) {
  shapes = triangles.map(([a, b, c]) => [a.point(), b.point(), c.point()])
  cells = render(shapes, width, height)
  for y in 0..height {
    for x in 0..width {
      cell = F64(cells[y * width + x])
      expect cell >= plain_nearness(shapes, x, y, -1e-9) * (1.0 - 1e-6)
      expect cell <= plain_nearness(shapes, x, y, 1e-9) * (1.0 + 1e-6)
    }
  }
}

test "a window has just the whole buffer's cells" (triangles: TestShapes, corners: [u8; 4]) {
  shapes = triangles.map(([a, b, c]) => [a.point(), b.point(), c.point()])
  (xs, ys) = (corners[..2].map(x => x % width).sorted(), corners[2..].map(y => y % height).sorted())
  window = Window { left: xs[0], top: ys[0], right: xs[1], bottom: ys[1] }
  whole = plain_survey.depth_buffer(shapes, width, height)
  for i, cell in render(shapes, width, height, window) {
    expect cell
      == whole[(window.top + i / window.width()) * width + window.left + i % window.width()]
  }
}

test "a search finds each shape that has a cell in its window" (triangles: TestShapes) {
  var buffer = DepthBuffer { width, height, shapes: [], boxes: [] }
  whole = Window { left: 0, top: 0, right: width - 1, bottom: height - 1 }
  for [a, b, c] in triangles { buffer.add([a.point(), b.point(), c.point()], whole) }
  ceiling = Ceiling { per_x: 0.0, per_y: 0.0, at_origin: 0.0 }
  for index, shape in buffer.shapes {
    for at, cell in plain_survey.depth_buffer([shape], width, height) {
      window = Window { left: at % width, top: at / width, right: at % width, bottom: at / width }
      is_found = buffer.suspects(Search { window, depth: 2.0, ceiling }).has(index)
      expect cell == 0.0 or (is_found and buffer.touches(index, window))
    }
  }
}

test "a wire that passes between the pixels' centers is drawn" {
  wire = [
    PhotoPoint { x: 1.1, y: 0.0, nearness: 2.0 },
    PhotoPoint { x: 1.2, y: 0.0, nearness: 2.0 },
    PhotoPoint { x: 1.1, y: 2.0, nearness: 2.0 },
  ]

  expect render([wire], 3, 2) == [0.0, 2.0, 0.0, 0.0, 2.0, 0.0]
}
