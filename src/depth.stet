// A camera's depth buffer, with one cell for each pixel of its photo.
//
// An ordinary depth buffer samples each pixel's center, and so misses a wire that passes between
// two centers. In this one, a cell has the nearest point of the model in any part of the pixel.
// Nearness is linear across a triangle, so that point is on the outline of the triangle's slice in
// the pixel's row. Drawing those outlines is enough, and works for a triangle that's seen edge-on.
//
// The buffer is never drawn whole. A window of it first only lists its shapes. If none rises above
// a surface, then all of that surface's spots pass. Otherwise its cells are drawn, from those that
// do.
import masks
import cpu/simd512
import ./camera { Camera, PhotoPoint }
import ./frame { Frustum, Shape, Window }
import ./tree { Tree }
import ./view { Glimpse }

// A plane of nearness over a photo.
pub data Ceiling { per_x: F64, per_y: F64, at_origin: F64 }

inline fn Ceiling.is_above(self, point: PhotoPoint) -> Bool {
  point.nearness <= @per_x * point.x + @per_y * point.y + @at_origin
}

// Where to look for whatever could hide some spots: in this window, no deeper than this, and above
// the ceiling.
pub data Search { window: Window, depth: F64, ceiling: Ceiling }

// Says whether all that the search leaves out is harmless to this glimpse: it's in another pixel,
// or far enough back to pass the glimpse's depth test.
pub inline fn Search.covers(self, glimpse: Glimpse) -> Bool {
  Ceiling { per_x, per_y, at_origin } = @ceiling
  at_highest_corner = at_origin + larger(per_x, 0.0) + larger(per_y, 0.0)
  @window.has(glimpse.column, glimpse.row)
    & (@depth > 0.0)
    & (1.0 / @depth <= glimpse.clear_up_to)
    & (per_x * F64(glimpse.column) + per_y * F64(glimpse.row) + at_highest_corner
      <= glimpse.clear_up_to)
}

// A straight strip of the photo: the points whose offset is from `low` to `high`. Long shapes that
// lie askew fit one far better than a box.
data Strip {
  origin: (F64, F64) = (0.0, 0.0),
  per_x: F64,
  per_y: F64,
  low: F64 = F64.infinity(),
  high: F64 = -F64.infinity(),
}

inline fn Strip.offset(self, x: F64, y: F64) -> F64 {
  (x - @origin.0) * @per_x + (y - @origin.1) * @per_y
}

inline fn Strip.add(edit self, point: PhotoPoint) {
  at = @offset(point.x, point.y)
  (@low, @high) = (smaller(@low, at), larger(@high, at))
}

// It's empty, and runs the way that the shape does if that's long and thin.
inline fn Strip.along(shape: Shape) -> Strip {
  [a, b, c] = shape
  (to_b, to_c) = ((b.x - a.x).abs() + (b.y - a.y).abs(), (c.x - a.x).abs() + (c.y - a.y).abs())
  far = if to_b > to_c { b } else { c }
  Strip { per_x: a.y - far.y, per_y: far.x - a.x }
}

// It has a triangle's edge from a to b on one side, and its corner c on the other.
inline fn Strip.around(a: PhotoPoint, b: PhotoPoint, c: PhotoPoint) -> Strip {
  var strip = Strip { origin: (a.x, a.y), per_x: a.y - b.y, per_y: b.x - a.x, low: 0.0, high: 0.0 }
  strip.add(c)
  strip
}

// Says whether it misses the window, and a pixel around it.
inline fn Strip.misses(self, window: Window) -> Bool {
  (x, y) = (F64(window.left + window.right + 1) / 2.0, F64(window.top + window.bottom + 1) / 2.0)
  middle = @offset(x, y)
  reach = (F64(window.right + 2) - x) * @per_x.abs() + (F64(window.bottom + 2) - y) * @per_y.abs()
  middle - reach > @high or middle + reach < @low
}

const lanes = 16

// The cells that some shapes may touch, and their greatest nearness, with a shape in each lane.
data Boxes {
  left: [i32; lanes] = [0; lanes],
  top: [i32; lanes] = [0; lanes],
  right: [i32; lanes] = [-1; lanes],
  bottom: [i32; lanes] = [-1; lanes],
  nearest: [F32; lanes] = [0.0; lanes],
  strip: Strip?,  // One that has all of the shapes, unless some reach outside the frame.
}

pub type DepthBuffer { width: Size, height: Size, shapes: List<Shape>, boxes: List<Boxes> }
  where width > 0, height > 0

// It has all that these searches could find.
pub simd fn DepthBuffer.new(tree: Tree, lens: Camera, searches: [Search]) -> DepthBuffer {
  var window = Window.empty(), depth = 0.0
  for search in searches {
    (window, depth) = (window.joined(search.window), larger(search.depth, depth))
  }

  var buffer = DepthBuffer { width: lens.width, height: lens.height, shapes: [], boxes: [] }
  buffer.shapes.reserve(256)
  frustum = Frustum(lens, window, depth)
  tree.each_within(
    box => frustum.may_touch_hull(box),
    triangle => {
      frame.each_shape(lens, triangle, shape => buffer.add(shape, window))
    },
  )

  buffer
}

// A shape is tame if it's inside the frame, as nearly all are. Cutting a vast triangle down to the
// frame can leave a corner well outside, which is drawn at the frame's edge. So only a tame shape
// is drawn where its corners say, and may be ruled out by a strip or a ceiling.
inline fn DepthBuffer.is_tame(self, shape: Shape) -> Bool {
  shape.all(point => {
    (-1e-3 <= point.x <= F64(@width) + 1e-3) & (-1e-3 <= point.y <= F64(@height) + 1e-3)
  })
}

// It's true only if the shape would be drawn in none of the window's cells. A long shape that lies
// askew passes by most of the windows that its box touches.
inline fn DepthBuffer.passes_by(self, shape: Shape, window: Window) -> Bool {
  [a, b, c] = shape
  is_beside = Strip.around(a, b, c).misses(window)
    or Strip.around(b, c, a).misses(window)
    or Strip.around(c, a, b).misses(window)
  is_beside and @is_tame(shape)
}

// It's true only if none of the shape would be drawn above the ceiling.
inline fn DepthBuffer.stays_under(self, shape: Shape, ceiling: Ceiling) -> Bool {
  [a, b, c] = shape
  (ceiling.is_above(a) & ceiling.is_above(b) & ceiling.is_above(c)) and @is_tame(shape)
}

inline fn DepthBuffer.add(edit self, shape: Shape, window: Window) {
  // A point along an edge may round to just outside its ends.
  [a, b, c] = shape
  left = cell_at(least(a.x, b.x, c.x) - 0.5, @width)
  right = cell_at(most(a.x, b.x, c.x) + 0.5, @width)
  (top, bottom) = (cell_at(least(a.y, b.y, c.y), @height), cell_at(most(a.y, b.y, c.y), @height))
  if (right < window.left) | (left > window.right) | (bottom < window.top) | (top > window.bottom) {
    return
  }

  (lane, is_tame) = (@shapes.size % lanes, @is_tame(shape))
  if lane == 0 { @boxes.push(Boxes { strip: Strip.along(shape) }) }
  edit boxes = @boxes[@shapes.size / lanes]
  (boxes.left[lane], boxes.right[lane]) = (i32(left), i32(right))
  (boxes.top[lane], boxes.bottom[lane]) = (i32(top), i32(bottom))
  boxes.nearest[lane] = F32(most(a.nearness, b.nearness, c.nearness))
  if not is_tame { boxes.strip = none }
  if edit boxes.strip is some(strip) {
    for point in shape { strip.add(point) }
  }

  @shapes.push(shape)
}

// Returns the shapes that a search finds. It has to be one that the buffer was made for.
simd fn DepthBuffer.suspects(self, search: Search) -> List<Int> {
  simd512.enable()
  Search { window, depth, ceiling } = search
  var found = List<Int>()
  (left, top, right, bottom) =
    (i32(window.left), i32(window.top), i32(window.right), i32(window.bottom))
  least_nearness = F32(1.0 / depth)
  for group, boxes in @boxes {
    if boxes.strip is some(strip) and strip.misses(window) { continue }
    var touching = u64(masks.bitmask_x16(k => {
      (boxes.right[k] >= left)
        & (boxes.left[k] <= right)
        & (boxes.bottom[k] >= top)
        & (boxes.top[k] <= bottom)
        & (boxes.nearest[k] > least_nearness)
    }))

    while touching != 0 {
      index = group * lanes + masks.first_set_bit(touching)
      touching = masks.clear_first_set_bit(touching)
      shape = @shapes[index]
      if not (@stays_under(shape, ceiling) or @passes_by(shape, window)) { found.push(index) }
    }
  }

  found
}

// A window is drawn if it has no more than this many cells for each glimpse, and otherwise split.
const cells_per_glimpse = 8

// The depth test gives this verdict on a glimpse: a buffer of the model was searched in a way that
// covers the glimpse, and what was found decides it. That the search finds all that it should, and
// how deep a shape is drawn, are only tested.
pub spec fn is_verdict(tree: Tree, lens: Camera, glimpse: Glimpse, is_clear: Bool) -> Bool {
  opaque

  any searches: List<Search> {
    any search in searches {
      DepthBuffer(tree, lens, searches) returns _
        and DepthBuffer(tree, lens, searches).answers(search, glimpse, is_clear)
    }
  }
}

// Every glimpse that the search covers has a clear view.
pub spec fn is_open(tree: Tree, lens: Camera, search: Search) -> Bool {
  opaque

  every glimpse: Glimpse {
    if search.covers(glimpse) { is_verdict(tree, lens, glimpse, true) }
  }
}

// Says which searches find nothing.
pub simd fn find_open(tree: Tree, lens: Camera, searches: [Search]) -> List<Bool> {
  claim result.size == searches.size
  claim every i, search in searches {
    if result[i] { is_open(tree, lens, search) }
  }

  buffer = DepthBuffer(tree, lens, searches)
  var found = List<Bool>()
  for at, search in searches {
    invariant found.size == at

    suspects = buffer.suspects(search)
    prove every glimpse: Glimpse {
      if suspects.is_empty() and search.covers(glimpse) { is_verdict(tree, lens, glimpse, true) }
    } by {
      answer_is_verdict(tree, lens, searches, at, glimpse, true)
    }

    found.push(suspects.is_empty())
  }

  found
}

proof fn answer_is_verdict(
  tree: Tree,
  lens: Camera,
  searches: List<Search>,
  index: Int,
  glimpse: Glimpse,
  is_clear: Bool,
) {
  require 0 <= index < searches.size
  require DepthBuffer(tree, lens, searches) returns _
  require DepthBuffer(tree, lens, searches).answers(searches[index], glimpse, is_clear)
  claim is_verdict(tree, lens, glimpse, is_clear)
}

pub spec fn DepthBuffer.answers(self, search: Search, glimpse: Glimpse, is_clear: Bool) -> Bool {
  search.covers(glimpse)
    and @suspects(search) returns _
    and @decides(@suspects(search), glimpse, is_clear)
}

// Either no suspect touches the glimpse's own pixel, or those that do were drawn, and that pixel's
// cell gives the verdict.
spec fn DepthBuffer.decides(self, suspects: [Int], glimpse: Glimpse, is_clear: Bool) -> Bool {
  opaque

  (is_clear and every suspect in suspects { not @is_over(suspect, glimpse) })
    or any drawn: List<Int> {
      (every suspect in suspects {
        if @is_over(suspect, glimpse) { drawn.has(suspect) }
      }) and any window: Window { @reads(drawn, window, glimpse, is_clear) }
    }
}

spec fn DepthBuffer.is_over(self, shape: Int, glimpse: Glimpse) -> Bool {
  shape >= 0
    and @boxes.get(shape / lanes) is some(boxes)
    and boxes.left[shape % lanes] <= glimpse.column <= boxes.right[shape % lanes]
    and boxes.top[shape % lanes] <= glimpse.row <= boxes.bottom[shape % lanes]
    and not any window: Window {
      window.has(glimpse.column, glimpse.row)
        and @shapes.get(shape) is some(own)
        and @passes_by(own, window) returns _
        and @passes_by(own, window)
    }
}

spec fn DepthBuffer.reads(
  self,
  drawn: [Int],
  window: Window,
  glimpse: Glimpse,
  is_clear: Bool,
) -> Bool {
  at = (glimpse.row - window.top) * (window.right - window.left + 1) + glimpse.column - window.left
  window.has(glimpse.column, glimpse.row)
    and @draw(drawn, window) returns _
    and @draw(drawn, window).get(at) is some(cell)
    and is_clear == (F64(cell) <= glimpse.clear_up_to)
}

// Says whether each glimpse has a clear view.
pub fn DepthBuffer.test(self, search: Search, glimpses: [Glimpse]) -> List<Bool> {
  claim result.size == glimpses.size
  claim every i, glimpse in glimpses { @answers(search, glimpse, result[i]) }

  if not glimpses.all(glimpse => search.covers(glimpse)) { panic("a search covers its glimpses") }

  var is_clear = List.filled(glimpses.size, true)
  suspects = @suspects(search)
  if not suspects.is_empty() { @test_against(suspects, glimpses, edit is_clear) }
  is_clear
}

// Tests a single glimpse, of a spot at this depth.
pub fn has_clear_view(tree: Tree, lens: Camera, glimpse: Glimpse, depth: F64) -> Bool {
  ceiling = Ceiling { per_x: 0.0, per_y: 0.0, at_origin: 0.0 }
  search = Search { window: window_around([glimpse]), depth, ceiling }
  DepthBuffer(tree, lens, [search]).test(search, [glimpse])[0]
}

// Takes the only shapes that could be in the glimpses' way.
fn DepthBuffer.test_against(self, suspects: [Int], glimpses: [Glimpse], edit is_clear: [Bool]) {
  require is_clear.size == glimpses.size
  claim every i, glimpse in glimpses { @decides(suspects, glimpse, is_clear[i]) }

  window = window_around(glimpses)
  touching = suspects.filter(index => @touches(index, window))
  prove every glimpse in glimpses {
    every suspect in suspects {
      if @is_over(suspect, glimpse) { touching.has(suspect) }
    }
  }

  if touching.is_empty() {
    is_clear.fill(true)
  } else if window.area() / cells_per_glimpse > glimpses.size {
    half = glimpses.size / 2
    @test_against(touching, glimpses[..half], edit is_clear[..half])
    @test_against(touching, glimpses[half..], edit is_clear[half..])
  } else {
    cells = @draw(touching, window)
    for i, glimpse in glimpses {
      cell = cells[(glimpse.row - window.top) * window.width() + glimpse.column - window.left]
      is_clear[i] = F64(cell) <= glimpse.clear_up_to
    }
  }
}

pub fn window_around(glimpses: [Glimpse]) -> Window {
  claim every glimpse in glimpses { result.has(glimpse.column, glimpse.row) }

  var window = Window.empty()
  for glimpse in glimpses {
    (x, y) = (Int(glimpse.column), Int(glimpse.row))
    window = window.joined(Window { left: x, top: y, right: x, bottom: y })
  }

  window
}

fn DepthBuffer.touches(self, index: Int, window: Window) -> Bool {
  (boxes, k) = (@boxes[index / lanes], index % lanes)
  boxes.right[k] >= window.left
    and boxes.left[k] <= window.right
    and boxes.bottom[k] >= window.top
    and boxes.top[k] <= window.bottom
    and not @passes_by(@shapes[index], window)
}

// Returns the greatest nearness in each of a window's pixels, row by row, with 0 where there's
// nothing.
fn DepthBuffer.draw(self, shapes: [Int], window: Window) -> List<F32> {
  var cells = List.filled(window.area(), F32(0))
  for index in shapes { draw_shape(edit cells, window, @width, @shapes[index]) }
  cells
}

// A shape may end exactly on the frame's far edge, or a rounding error outside the frame.
inline fn cell_at(position: F64, count: Size) -> Int {
  require count > 0

  position.to_int_clamped(0, count - 1)
}

simd fn draw_shape(edit cells: [F32], window: Window, width: Size, shape: Shape) {
  require width > 0

  var [a, b, c] = shape
  if a.y > b.y { swap(edit a, edit b) }
  if b.y > c.y { swap(edit b, edit c) }
  if a.y > b.y { swap(edit a, edit b) }

  start = max(a.y.to_int_clamped(), window.top)
  for y in start..=min(c.y.to_int_clamped(), window.bottom) {
    edit row = cells.chunk(y - window.top, window.width())
    (top, bottom) = (F64(y), F64(y + 1))

    // The pieces of the triangle's edges that are in this row.
    for (from, to) in [(a, b), (b, c), (a, c)] {
      if from.y > bottom or to.y < top { continue }
      upper = if from.y >= top { from } else { crossing(from, to, top) }
      lower = if to.y <= bottom { to } else { crossing(from, to, bottom) }
      draw_segment(edit row, window.left, width, upper, lower)
    }

    // The lines along which the row's top and bottom cut through the triangle.
    for cut in [top, bottom] {
      if not a.y < cut < c.y { continue }
      short_side = if cut < b.y { crossing(a, b, cut) } else { crossing(b, c, cut) }
      draw_segment(edit row, window.left, width, crossing(a, c, cut), short_side)
    }
  }
}

inline fn crossing(from: PhotoPoint, to: PhotoPoint, y: F64) -> PhotoPoint {
  share = (y - from.y) / (to.y - from.y)
  PhotoPoint {
    x: from.x + (to.x - from.x) * share,
    y,
    nearness: from.nearness + (to.nearness - from.nearness) * share,
  }
}

// Raises each cell that the segment passes through to the segment's greatest nearness there. `row`
// has the cells from `first_column` on, of a photo that's `width` wide.
inline fn draw_segment(
  edit row: [F32],
  first_column: Int,
  width: Size,
  one_end: PhotoPoint,
  other_end: PhotoPoint,
) {
  require width > 0

  (left, right) = if one_end.x <= other_end.x { (one_end, other_end) } else { (other_end, one_end) }
  (first, last) = (cell_at(left.x, width), cell_at(right.x, width))
  (start, end) = (max(first - first_column, 0), min(last + 1 - first_column, row.size))
  if start >= end { return }

  nearest = max(left.nearness, right.nearness)
  if first == last {
    row[start] = larger(row[start], F32(nearest))
    return
  }

  // A cell takes the value at its nearer side, unless the segment ends before that.
  slope = (right.nearness - left.nearness) / (right.x - left.x)
  at_first = left.nearness + slope * (F64(first + Int(slope > 0.0)) - left.x)
  skipped = first_column + start - first
  for i, edit cell in row[start..end] {
    nearness = at_first + slope * F64(i32.wrap(skipped + i))
    cell = larger(cell, F32(if nearness < nearest { nearness } else { nearest }))
  }
}

// Unlike `max` and `min`, these have no rule for NaN, so each choice is a single instruction.
inline fn larger<T: Ordered + Plain>(a: T, b: T) -> T {
  if a > b { a } else { b }
}

inline fn smaller(a: F64, b: F64) -> F64 {
  if a < b { a } else { b }
}

inline fn most(a: F64, b: F64, c: F64) -> F64 { larger(a, larger(b, c)) }

inline fn least(a: F64, b: F64, c: F64) -> F64 { smaller(a, smaller(b, c)) }
