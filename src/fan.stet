// Cuts a face into a fan of triangles, which all have one of its corners, the hub.

must not panic

import ./space { Bounds, Vector, doubled_area }

// The triangle that ends `i` corners after the hub.
pub inline fn triangle<T: Plain>(corners: [T], hub: Size, i: Size) -> [T; 3] {
  require hub < corners.size, 2 <= i < corners.size

  [corners[hub], corners[(hub + i - 1) % corners.size], corners[(hub + i) % corners.size]]
}

// A face's corners, on the blade or in the layout.
pub type Polygon {
  pub readonly points: [Vector],
  front: Vector,  // The way that it faces.
  rounding: F64,  // How far out of line a corner may be, and only by rounding.
}

// Two units of the third decimal, if no number has more than three, and otherwise of the fourth.
fn rounding_of(points: [Vector]) -> F64 {
  is_coarse = points.all(point => [point.x, point.y, point.z].all(has_three_decimals))
  if is_coarse { 2e-3 } else { 2e-4 }
}

fn has_three_decimals(number: F64) -> Bool { (number * 1000.0).round() / 1000.0 == number }

pub fn Polygon.in_layout(points: [Vector]) -> Polygon {
  claim result.points.size == points.size

  Polygon { points, front: front_of(points), rounding: rounding_of(points) }
}

// The model's unit isn't known. So however its numbers are written, a face is allowed from 0.02% to
// 1% of its length.
pub fn Polygon.on_blade(points: [Vector]) -> Polygon {
  claim result.points.size == points.size

  bounds = Bounds.around(points)
  length = (bounds.high - bounds.low).length()
  rounding = min(max(rounding_of(points), 2e-4 * length), 0.01 * length)
  Polygon { points, front: front_of(points), rounding }
}

fn front_of(points: [Vector]) -> Vector {
  var front = space.cube(0.0)
  for i in 2..points.size { front = front + doubled_area(triangle(points, 0, i)) }
  front
}

// Returns none if the face is too concave.
pub fn hub_of(surface: Polygon, flat: Polygon) -> Size? {
  require flat.points.size == surface.points.size
  claim if result is some(hub) { hub < surface.points.size }

  for hub in 0..surface.points.size {
    if not surface.folds(hub, 0.0) and not flat.folds(hub, 0.0) { return hub }
  }

  for hub in 0..surface.points.size {
    if not surface.folds(hub, surface.rounding) and not flat.folds(hub, flat.rounding) {
      return hub
    }
  }

  if surface.is_crossed_quad() and not flat.folds(0, flat.rounding) { 0 } else { none }
}

// If a triangle tips further than this from its face, a camera behind the face could see its front.
const most_tilt = 5
const least_cosine = F64(most_tilt).to_radians().cos()

// A triangle that's no thicker than rounding faces wherever that has sent it. If that's too far
// from the way that its face does, this returns the face's unit normal, to use in place of its own.
pub fn Polygon.normal_of_sliver(self, corners: [Vector; 3]) -> Vector? {
  (own, front_length) = (doubled_area(corners), @front.length())
  is_tipped = own.dot(@front) < least_cosine * own.length() * front_length
  if not is_tipped or thickness(corners) > @rounding { return none }

  // A crossed quad with no width, as along a trailing edge, has no front to go by.
  if @is_crossed_quad() and [2, 3].all(i => thickness(triangle(@points, 0, i)) <= @rounding) {
    return none
  }

  @front / front_length
}

fn Polygon.is_crossed_quad(self) -> Bool {
  claim if result { @points.size == 4 }

  @points.size == 4 and @folds(0, 0.0) and @folds(1, 0.0)
}

// Whether the fan from this corner turns back over itself by more than the allowance. Turned
// triangles add up, so that a deep fold can't pass as many thin ones.
inline fn Polygon.folds(self, hub: Size, allowance: F64) -> Bool {
  require hub < @points.size

  var depth = 0.0
  for i in 2..@points.size {
    corners = triangle(@points, hub, i)
    if doubled_area(corners).dot(@front) <= 0.0 {
      depth += thickness(corners)
      if depth > allowance { return true }
    } else if depth > 0.0 {
      depth = max(depth - thickness(corners), 0.0)
    }
  }

  false
}

// A triangle's height over its longest side.
fn thickness(corners: [Vector; 3]) -> F64 {
  if space.may_be_in_line(corners) { return 0.0 }
  doubled_area(corners).length() / space.longest_edge(corners).length()
}
