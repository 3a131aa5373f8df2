// The part of the model that's inside a photo's frame, or inside a window of it.
import ./camera { Camera, PhotoPoint }
import ./hull { Hull }
import ./space { Bounds, Vector }
import ./triple { each_corner }

// A triangle as it falls in the photo.
pub type Shape = [PhotoPoint; 3]

// Some of a photo's pixels. The bounds are inclusive.
pub data Window { left: Int, top: Int, right: Int, bottom: Int }

pub fn Window.empty() -> Window {
  Window { left: Int.max_value(), top: Int.max_value(), right: -1, bottom: -1 }
}

pub fn Window.whole(lens: Camera) -> Window {
  Window { left: 0, top: 0, right: lens.width - 1, bottom: lens.height - 1 }
}

pub fn Window.joined(self, other: Window) -> Window {
  Window {
    left: min(@left, other.left),
    top: min(@top, other.top),
    right: max(@right, other.right),
    bottom: max(@bottom, other.bottom),
  }
}

pub inline fn Window.has(self, x: Int, y: Int) -> Bool {
  (@left <= x) & (x <= @right) & (@top <= y) & (y <= @bottom)
}

pub fn Window.width(self) -> Int { @right - @left + 1 }

pub fn Window.area(self) -> Int { @width() * (@bottom - @top + 1) }

// What a camera can see through a window and a pixel around it, as far as some depth. Each side is
// a direction in the model's space, square to a plane through the camera, and points inward.
pub type Frustum { eye: Vector, sides: [Vector; 4], forward: Vector, depth: F64 }

pub fn Frustum.new(lens: Camera, window: Window, depth: F64 = F64.infinity()) -> Frustum {
  (middle_x, middle_y) = (F64(lens.width) / 2.0, F64(lens.height) / 2.0)
  (right, down) = (lens.right * lens.focal, lens.down * lens.focal)
  sides = [
    right - lens.forward * (F64(window.left - 1) - middle_x),
    lens.forward * (F64(window.right + 2) - middle_x) - right,
    down - lens.forward * (F64(window.top - 1) - middle_y),
    lens.forward * (F64(window.bottom + 2) - middle_y) - down,
  ]

  Frustum { eye: lens.position, sides, forward: lens.forward, depth }
}

// Is false only if the box is outside, by more than any rounding could change.
pub inline fn Frustum.may_touch(self, bounds: Bounds) -> Bool {
  (low, high) = (bounds.low - @eye, bounds.high - @eye)
  (center, size) = ((low + high) * 0.5, high - low)
  reach = size * 0.5 + space.cube(space.rounding * (space.bulk(center) + space.bulk(size)))
  @sides.all(side => side.dot(center) + side.abs().dot(reach) >= 0.0)
    and @forward.dot(center) - @forward.abs().dot(reach) <= @depth
}

// The same goes for a hull. A long one can be partly inside every side, and yet pass the window by.
// So this looks for a stretch of its length that's inside them all.
pub inline fn Frustum.may_touch_hull(self, box: Hull) -> Bool {
  eye = box.place(@eye)
  reach = box.reach_beside(eye)
  section = space.vector(space.rounding * (space.bulk(eye) + reach.x), reach.y, reach.z)
  var from = -reach.x, to = reach.x
  for plane in 0..=4 {
    (inward, offset) = if plane < 4 { (@sides[plane], 0.0) } else { (-@forward, @depth) }
    side = box.turn(inward)
    at_middle = offset - side.dot(eye) + side.abs().dot(section)
    if side.x > 0.0 {
      from = max(from, -at_middle / side.x)
    } else if side.x < 0.0 {
      to = min(to, -at_middle / side.x)
    } else if at_middle < 0.0 {
      return false
    }

    if from > to { return false }
  }

  true
}

// A camera sees what's within five planes: one just before the lens, and one for each edge.
const plane_count = 5

// Calls `add` with the triangle, whichever way it faces, or its parts once it's cut down to the
// frame.
pub inline fn each_shape(lens: Camera, triangle: [Vector; 3], add: fn(Shape)) {
  corners = each_corner(triangle, corner => lens.place(corner))
  if is_in_frame(lens, corners[0]) & is_in_frame(lens, corners[1]) & is_in_frame(lens, corners[2]) {
    add(each_corner(corners, corner => lens.project(corner)))
  } else if not is_out_of_frame(lens, corners) {
    outline = clipped_outline(lens, corners)
    for i in 2..outline.size { add([outline[0], outline[i - 1], outline[i]]) }
  }
}

inline fn is_in_frame(lens: Camera, point: Vector) -> Bool {
  (point.z >= camera.min_depth)
    & ((lens.focal * point.x).abs() <= F64(lens.width) / 2.0 * point.z)
    & ((lens.focal * point.y).abs() <= F64(lens.height) / 2.0 * point.z)
}

fn is_out_of_frame(lens: Camera, corners: [Vector; 3]) -> Bool {
  [a, b, c] = each_corner(corners, corner => margins(lens, corner))
  for plane in 0..plane_count {
    if a[plane] < 0.0 and b[plane] < 0.0 and c[plane] < 0.0 { return true }
  }

  false
}

fn clipped_outline(lens: Camera, corners: [Vector; 3]) -> List<PhotoPoint> {
  var polygon = corners.list()
  for plane in 0..plane_count {
    if polygon.all(point => margins(lens, point)[plane] >= 0.0) { continue }
    polygon = clip(polygon, lens, plane)
  }

  polygon.map(point => lens.project(point))
}

// Each is positive if the point is on the visible side of that plane.
fn margins(lens: Camera, point: Vector) -> [F64; plane_count] {
  (half_width, half_height) = (F64(lens.width) / 2.0 * point.z, F64(lens.height) / 2.0 * point.z)
  (x, y) = (lens.focal * point.x, lens.focal * point.y)
  [point.z - camera.min_depth, half_width + x, half_width - x, half_height + y, half_height - y]
}

// Keeps the part of a convex polygon that's on a plane's visible side.
fn clip(polygon: [Vector], lens: Camera, plane: Int) -> List<Vector> {
  var kept = List<Vector>()
  for i, from in polygon {
    to = polygon[(i + 1) % polygon.size]
    (from_margin, to_margin) = (margins(lens, from)[plane], margins(lens, to)[plane])
    if from_margin >= 0.0 { kept.push(from) }
    if (from_margin >= 0.0) != (to_margin >= 0.0) {
      crossing = from.mix(to, from_margin / (from_margin - to_margin))

      // On a very long edge, rounding could put the crossing behind the lens.
      kept.push(space.vector(crossing.x, crossing.y, max(crossing.z, camera.min_depth)))
    }
  }

  kept
}
