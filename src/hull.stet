// A box that's turned to fit some triangles. Around a long face that slopes, one along the model's
// axes would take in most of the blade.
import ./space { Bounds, Vector }

// In its own space, it's within `reach` of the origin along each axis. That leaves room for
// rounding.
pub type Hull { center: Vector, axes: [Vector; 3], reach: Vector }

// Its x is along the guide's longest edge, and its z is square to the guide.
pub inline fn Hull.new(guide: [Vector; 3], vertices: [Vector], triangles: [[u32; 3]]) -> Hull {
  start = Hull { center: guide[0], axes: axes_of(guide), reach: space.cube(0.0) }
  var bounds = Bounds.empty()
  for corners in triangles {
    for vertex in corners { bounds = bounds.with_point(start.place(vertices[vertex])) }
  }

  ([x, y, z], middle) = (start.axes, (bounds.low + bounds.high) * 0.5)
  center = start.center + x * middle.x + y * middle.y + z * middle.z
  size = bounds.high - bounds.low
  slack = space.rounding * (space.bulk(center) + space.bulk(size))
  Hull { ..start, center, reach: size * 0.5 + space.cube(slack) }
}

fn axes_of(guide: [Vector; 3]) -> [Vector; 3] {
  x = space.longest_edge(guide).normalize_or_zero()

  // A guide with no area, as at a pointed tip, has no normal to go by.
  for other in [space.doubled_area(guide), space.axes[2], space.axes[1]] {
    y = other.cross(x).normalize_or_zero()
    errors = [x.dot(y), x.length() - 1.0, y.length() - 1.0]
    if errors.all(error => error.abs() <= 4.0 * F64.epsilon()) { return [x, y, x.cross(y)] }
  }

  space.axes
}

// Takes a direction from the model's space to the hull's.
pub inline fn Hull.turn(self, direction: Vector) -> Vector {
  space.vector(@axes[0].dot(direction), @axes[1].dot(direction), @axes[2].dot(direction))
}

// Takes a point from the model's space to the hull's.
pub inline fn Hull.place(self, point: Vector) -> Vector { @turn(point - @center) }

// Takes a point in the hull's space, and returns the reach with room for that point's rounding too.
pub inline fn Hull.reach_beside(self, point: Vector) -> Vector {
  @reach + space.cube(space.rounding * space.bulk(point))
}

// Nothing inside it is nearer to the point than this.
pub inline fn Hull.distance(self, point: Vector) -> F64 {
  own = @place(point)
  (own.abs() - @reach_beside(own)).max(space.cube(0.0)).length()
}
