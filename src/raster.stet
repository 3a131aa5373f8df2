// Finds the pixels whose centers lie in a triangle of the flat map. The arithmetic is exact, so
// triangles that share an edge neither leave a crack nor cover a pixel twice.
import ./triple { each_corner }

// With corners placed to 2^-14 of a pixel, this is as large as keeps the products within an Int.
pub const max_side = 65_536
pub type Side = Int where 1 <= it <= max_side

const pixel = 1 << 14

// A distance from the map's left or top, in 2^-14 of a pixel. A nudge can take it just outside.
type Fixed = Int where -pixel <= it <= (max_side + 1) * pixel

// A small distance, in 256ths of a pixel.
pub type Nudge = Int where -16 <= it <= 16

pub data Corner { x: Fixed, y: Fixed }

// Takes a position as fractions of the map's width and height.
pub fn Corner.new(right: F64, down: F64, width: Side, height: Side) -> Corner {
  Corner { x: snap(right, width), y: snap(down, height) }
}

fn snap(fraction: F64, side: Side) -> Fixed {
  (fraction * F64(side * pixel)).round().to_int(0, side * pixel)
    else panic("a layout point is from 0 to 1")
}

// Returns the position as a column and a row, so that a pixel's center is at whole numbers.
pub fn Corner.in_pixels(self) -> (F64, F64) {
  (F64(@x) / F64(pixel) - 0.5, F64(@y) / F64(pixel) - 0.5)
}

// Returns twice the triangle's area in pixels, which is negative if it goes counterclockwise.
pub fn doubled_area(corners: [Corner; 3]) -> F64 {
  [a, b, c] = corners
  F64(inside_by(a, b, c.x, c.y)) / F64(pixel * pixel)
}

// The corners go clockwise on the map, where y grows downward.
pub type Outline { corners: [Corner; 3] }

// Returns none if the triangle has no area.
pub fn Outline.of(corners: [Corner; 3]) -> Outline? {
  [a, b, c] = corners
  area = inside_by(a, b, c.x, c.y)
  if area == 0 { return none }
  Outline { corners: if area > 0 { [a, b, c] } else { [a, c, b] } }
}

// Returns the rows top..bottom that a triangle may have pixels in.
pub inline fn rows_of(corners: [Corner; 3]) -> (Int, Int) {
  [a, b, c] = corners
  (first_center_from(min(a.y, min(b.y, c.y))), first_center_from(max(a.y, max(b.y, c.y))))
}

// Calls visit(y, start, end) for each of the rows from..to in which the triangle covers the columns
// start..end. A center on a left or a top edge is inside, and one on a right or a bottom edge
// isn't.
pub inline fn Outline.each_row<E>(self, from: Int, to: Int, visit: fn(Int, Int, Int) fails E) {
  (highest, lowest) = rows_of(@corners)
  (top, bottom) = (max(highest, from), min(lowest, to))
  if top >= bottom { return }

  var [a, b, c] = @corners
  if a.y > b.y { swap(edit a, edit b) }
  if b.y > c.y { swap(edit b, edit c) }
  if a.y > b.y { swap(edit a, edit b) }

  // One side is a single edge, and the other turns at b.
  turn = first_center_from(b.y)
  var long = Edge(a, c, top), short = if top < turn { Edge(a, b, top) } else { Edge(b, c, top) }
  for y in top..bottom {
    if y == turn and y > top { short = Edge(b, c, y) }
    (start, end) = (min(long.column, short.column), max(long.column, short.column))
    if start < end { visit(y, start, end) }
    long.step_down()
    short.step_down()
  }
}

// `column` is the first whose center isn't left of the edge. It's `excess / height` columns past
// it.
data Edge { column: Int, excess: Int, height: Int, columns_per_row: Int, rest_per_row: Int }

inline fn Edge.new(upper: Corner, lower: Corner, y: Int) -> Edge {
  require upper.y < lower.y

  (height, per_row) = ((lower.y - upper.y) * pixel, (lower.x - upper.x) * pixel)
  at_first_column = inside_by(upper, lower, center(0), center(y))
  (column, columns_per_row) = (at_first_column.ceil_div(height), per_row.floor_div(height))
  Edge {
    column,
    excess: column * height - at_first_column,
    height,
    columns_per_row,
    rest_per_row: per_row - columns_per_row * height,
  }
}

inline fn Edge.step_down(edit self) {
  excess = @excess - @rest_per_row
  carry = excess >> 63
  (@column, @excess) = (@column + @columns_per_row - carry, excess + (@height & carry))
}

pub inline fn Outline.nudged(self, right: Nudge, down: Nudge) -> Outline {
  (dx, dy) = (right * (pixel / 256), down * (pixel / 256))
  Outline {
    corners: each_corner(@corners, corner => Corner { x: corner.x + dx, y: corner.y + dy }),
  }
}

fn center(index: Int) -> Fixed { index * pixel + pixel / 2 }

fn first_center_from(position: Fixed) -> Int { (position - pixel / 2).ceil_div(pixel) }

// Returns twice the area between an edge and a point, which is positive on the edge's right.
fn inside_by(from: Corner, to: Corner, x: Fixed, y: Fixed) -> Int {
  (to.x - from.x) * (y - from.y) - (to.y - from.y) * (x - from.x)
}
