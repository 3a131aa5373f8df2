// The model's triangles as things that a camera has to keep away from, and to look past.
import ./hull { Hull }
import ./space { Vector }
import ./tree { Tree }

// Returns a triangle that's nearer to the point than the clearance, if there is one.
pub fn intruder(tree: Tree, point: Vector, clearance: F64) -> [Vector; 3]? {
  tree.first_within(
    box => box.distance(point) <= clearance,
    triangle => distance(point, triangle) < clearance,
  )
}

pub fn distance(point: Vector, triangle: [Vector; 3]) -> F64 {
  [a, b, c] = triangle
  to_edges = min(to_edge(point, a, b), min(to_edge(point, b, c), to_edge(point, c, a)))
  normal = space.doubled_area(triangle).normalize() else return to_edges
  is_over_face = [(a, b), (b, c), (c, a)].all(((from, to)) => {
    (to - from).cross(point - from).dot(normal) > 0.0
  })

  if is_over_face { min(normal.dot(point - a).abs(), to_edges) } else { to_edges }
}

inline fn to_edge(point: Vector, from: Vector, to: Vector) -> F64 {
  (edge, offset) = (to - from, point - from)
  (along, whole) = (offset.dot(edge), edge.length_squared())
  if along <= 0.0 { return offset.length() }
  if along >= whole { (point - to).length() } else { (offset - edge * (along / whole)).length() }
}

// The part of a line that's from `near` to `far` away from its origin. The direction has a length
// of 1.
pub data Ray { origin: Vector, direction: Vector, near: F64, far: F64 }

// Returns how far from its origin the ray passes through a triangle. It's none for one that's so
// thin, or so nearly edge-on, that rounding could decide.
pub inline fn Ray.crossing(self, triangle: [Vector; 3]) -> F64? {
  [a, b, c] = triangle
  (one, other, offset) = (b - a, c - a, @origin - a)
  (across, along) = (@direction.cross(other), offset.cross(one))
  area = one.dot(across)
  (u, v, at) = (offset.dot(across) / area, @direction.dot(along) / area, other.dot(along) / area)
  is_crossed = (u >= 0.0) & (v >= 0.0) & (u + v <= 1.0) & (@near < at) & (at < @far)
  if is_crossed and area.abs() > 1e-6 * space.bulk(one) * space.bulk(other) { at } else { none }
}

// Returns a triangle that the ray passes through, if there is one.
pub fn blocker(tree: Tree, ray: Ray) -> [Vector; 3]? {
  half = ray.direction * ((ray.far - ray.near) / 2.0)
  middle = ray.origin + ray.direction * ray.near + half
  tree.first_within(
    box => may_touch(box, middle, half),
    triangle => ray.crossing(triangle) is not none,
  )
}

// Takes the segment `middle ± half`. It misses the box just if they're apart along one of the box's
// axes, or along a direction that's square to both that axis and the segment.
inline fn may_touch(box: Hull, middle: Vector, half: Vector) -> Bool {
  (offset, along) = (box.place(middle), box.turn(half))
  reach = box.reach_beside(offset)
  (gap, turn, span) = (offset.abs() - reach, offset.cross(along).abs(), along.abs())
  (gap.x <= span.x)
    & (gap.y <= span.y)
    & (gap.z <= span.z)
    & (turn.x <= reach.y * span.z + reach.z * span.y)
    & (turn.y <= reach.z * span.x + reach.x * span.z)
    & (turn.z <= reach.x * span.y + reach.y * span.x)
}
