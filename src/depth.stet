// A camera's depth buffer, with one cell for each pixel of its photo.
//
// An ordinary depth buffer samples each pixel's center, and so misses a wire that passes between
// two centers. In this one, a cell has the nearest point of the model in any part of the pixel.
// Nearness is linear across a triangle, so that point is on the outline of the triangle's slice in
// the pixel's row. Drawing those outlines is enough, and works for a triangle that's seen edge-on.
import ./camera { PhotoPoint }
import ./frame { Shape }

// Each band of this many rows is drawn by one core.
const band_rows = 32

// Returns the greatest nearness in each pixel, row by row, with 0 where there's nothing.
pub fn render(shapes: [Shape], width: Size, height: Size) -> List<F32> {
  require width > 0, height > 0
  claim result.size == width * height

  var bands = List.filled(height.ceil_div(band_rows), List<Int>())
  for index, [a, b, c] in shapes {
    top = cell_at(min(a.y, min(b.y, c.y)), height)
    bottom = cell_at(max(a.y, max(b.y, c.y)), height)
    for band in top / band_rows..=bottom / band_rows { bands[band].push(index) }
  }

  var cells = List.filled(width * height, F32(0))
  cells.parallel_chunks(band_rows * width, (start, edit band) => {
    first_row = start / width
    for index in bands[first_row / band_rows] {
      draw_shape(edit band, width, first_row, shapes[index])
    }
  })

  cells
}

// A shape may end exactly on the frame's far edge, or a rounding error outside the frame.
inline fn cell_at(position: F64, count: Size) -> Int {
  require count > 0

  position.to_int_clamped(0, count - 1)
}

simd fn draw_shape(edit band: [F32], width: Size, first_row: Int, shape: Shape) {
  require width > 0

  var [a, b, c] = shape
  if a.y > b.y { swap(edit a, edit b) }
  if b.y > c.y { swap(edit b, edit c) }
  if a.y > b.y { swap(edit a, edit b) }

  start = max(a.y.to_int_clamped(), first_row)
  end = min(c.y.to_int_clamped() + 1, first_row + band.size / width)
  for y in start..end {
    edit row = band.chunk(y - first_row, width)
    (top, bottom) = (F64(y), F64(y + 1))

    // The pieces of the triangle's edges that are in this row.
    for (from, to) in [(a, b), (b, c), (a, c)] {
      if from.y > bottom or to.y < top { continue }
      upper = if from.y >= top { from } else { crossing(from, to, top) }
      lower = if to.y <= bottom { to } else { crossing(from, to, bottom) }
      draw_segment(edit row, upper, lower)
    }

    // The lines along which the row's top and bottom cut through the triangle.
    for cut in [top, bottom] {
      if not a.y < cut < c.y { continue }
      short_side = if cut < b.y { crossing(a, b, cut) } else { crossing(b, c, cut) }
      draw_segment(edit row, crossing(a, c, cut), short_side)
    }
  }
}

inline fn crossing(from: PhotoPoint, to: PhotoPoint, y: F64) -> PhotoPoint {
  share = (y - from.y) / (to.y - from.y)
  PhotoPoint {
    x: from.x + (to.x - from.x) * share,
    y,
    nearness: from.nearness + (to.nearness - from.nearness) * share,
  }
}

// Raises each cell that the segment passes through to the segment's greatest nearness there.
inline fn draw_segment(edit row: [F32], one_end: PhotoPoint, other_end: PhotoPoint) {
  require row.size > 0

  (left, right) = if one_end.x <= other_end.x { (one_end, other_end) } else { (other_end, one_end) }
  (first, last) = (cell_at(left.x, row.size), cell_at(right.x, row.size))
  nearest = max(left.nearness, right.nearness)
  if first == last {
    row[first] = larger(row[first], F32(nearest))
    return
  }

  // A cell takes the value at its nearer side, unless the segment ends before that.
  slope = (right.nearness - left.nearness) / (right.x - left.x)
  at_first = left.nearness + slope * (F64(first + Int(slope > 0.0)) - left.x)
  for i, edit cell in row[first..last + 1] {
    nearness = at_first + slope * F64(i32.wrap(i))
    cell = larger(cell, F32(if nearness < nearest { nearness } else { nearest }))
  }
}

// Unlike `max`, this has no rule for NaN, so it's a single instruction.
inline fn larger(a: F32, b: F32) -> F32 {
  if a > b { a } else { b }
}
