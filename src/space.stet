// Points and directions in three dimensions.
import vectors

pub type Vector = vectors.Vec3<F64>

// This is far beyond any survey, even one in millimeters on a national grid. It keeps products of
// coordinates from overflowing.
pub const max_coordinate = 1e12

pub fn vector(x: F64, y: F64, z: F64) -> Vector { vectors.vec3(x, y, z) }

pub fn cube(side: F64) -> Vector { vectors.vec3(side, side, side) }

pub const axes = [vector(1.0, 0.0, 0.0), vector(0.0, 1.0, 0.0), vector(0.0, 0.0, 1.0)]

pub fn is_coordinate(number: F64) -> Bool { number.abs() <= max_coordinate }

// Adding 0 turns -0 into 0.
pub fn rounded(point: Vector, places: Int) -> Vector {
  require 0 <= places <= 15

  vector(point.x.round_to(places), point.y.round_to(places), point.z.round_to(places)) + cube(0.0)
}

// A few sums and products of vectors are off by far less than this share of their bulk.
pub const rounding = 1e-14

pub inline fn bulk(point: Vector) -> F64 { point.x.abs() + point.y.abs() + point.z.abs() }

// It points the way that the triangle faces.
pub inline fn doubled_area(triangle: [Vector; 3]) -> Vector {
  [a, b, c] = triangle
  (b - a).cross(c - a)
}

pub inline fn longest_edge(triangle: [Vector; 3]) -> Vector {
  [a, b, c] = triangle
  var longest = b - a
  for edge in [c - b, a - c] {
    if edge.length_squared() > longest.length_squared() { longest = edge }
  }

  longest
}

// Decimals that are exactly in line seldom stay so as floats. The next two tests allow for that by
// different amounts, so neither is the other's opposite.

// The way that the triangle faces may be down to that error, which is reckoned from all three axes
// together. Ask this before you take a triangle to be turned over, as `fan` does, or its layout to
// make it blade, as `omission` does.
pub inline fn may_be_in_line(triangle: [Vector; 3]) -> Bool {
  [a, b, c] = triangle
  error = 2.0 * F64.epsilon() * (bulk(a) + bulk(b) + bulk(c))
  bulk(doubled_area(triangle)) <= error * (bulk(b - a) + bulk(c - a))
}

// The triangle has more area than that error could give it. This takes each axis by itself, so that
// being far along one doesn't hide a thickness along another. Ask this, and never `may_be_in_line`,
// to decide whether a triangle gets spots, since one that gets none isn't checked.
pub inline fn has_area(triangle: [Vector; 3]) -> Bool {
  Bounds { low, high } = Bounds.around(triangle)
  (size, area) = (high - low, doubled_area(triangle).abs())
  error = (low.abs().max(high.abs()) + size * 2.0) * F64.epsilon()
  area.normalize() is not none
    and (area.x > error.y * size.z + error.z * size.y
      or area.y > error.z * size.x + error.x * size.z
      or area.z > error.x * size.y + error.y * size.x)
}

// A box whose sides are along the axes.
pub data Bounds { low: Vector, high: Vector }

pub fn Bounds.empty() -> Bounds {
  far = vector(F64.infinity(), F64.infinity(), F64.infinity())
  Bounds { low: far, high: -far }
}

pub inline fn Bounds.around(points: [Vector]) -> Bounds {
  var bounds = Bounds.empty()
  for point in points { bounds = bounds.with_point(point) }
  bounds
}

pub fn Bounds.with_point(self, point: Vector) -> Bounds {
  @joined(Bounds { low: point, high: point })
}

pub fn Bounds.joined(self, other: Bounds) -> Bounds {
  Bounds { low: @low.min(other.low), high: @high.max(other.high) }
}

pub inline fn Bounds.distance(self, point: Vector) -> F64 {
  (point.max(@low).min(@high) - point).length()
}
