// Bounds that hold for all of a shard's spots, so that most needn't be looked at one by one. Each
// bound leaves room for rounding, and so never changes what a spot by itself would give.
import cpu/simd512
import ./camera { Camera }
import ./depth { Ceiling, Search }
import ./frame { Window }
import ./layout { Facet, Shard }
import ./picture { Side }
import ./space { Bounds, Vector }
import ./view { View }

// The parallelogram on the blade that a shard's rectangle of the map covers. Its corners are at
// `center ± across ± down`, and no spot is further outside it than `slack`.
pub data Plate { center: Vector, across: Vector, down: Vector, normal: Vector, slack: F64 }

pub inline fn Plate.new(facet: Facet, shard: Shard) -> Plate {
  (half_width, half_height) = (F64(shard.columns.size() - 1) / 2.0, F64(Int(shard.rows) - 1) / 2.0)
  x = F64(shard.columns.first) + half_width - facet.column
  y = F64(shard.top) + half_height - facet.row
  largest_sum = space.bulk(facet.anchor)
    + space.bulk(facet.per_column) * (x.abs() + half_width)
    + space.bulk(facet.per_row) * (y.abs() + half_height)
  Plate {
    center: facet.anchor + facet.per_column * x + facet.per_row * y,
    across: facet.per_column * half_width,
    down: facet.per_row * half_height,
    normal: facet.normal,
    slack: space.rounding * largest_sum,
  }
}

pub inline fn Plate.bounds(self) -> Bounds {
  reach = @across.abs() + @down.abs() + space.cube(@slack)
  Bounds { low: @center - reach, high: @center + reach }
}

// A detail is rounded to an F32, which changes it by much less than this share.
const detail_rounding = 1e-6

// No spot has more detail in this view. It's negative if the view shows none of them.
pub inline fn Plate.most_detail(self, view: View) -> F32 {
  lens = view.camera
  Extent { center, reach, most_height, .. } = @seen_from(lens)
  (near, far) = (center.z - reach.z, center.z + reach.z)
  least_depth = if near > camera.min_depth { near } else { camera.min_depth }
  may_show = (most_height > 0.99 * view.least_cosine * least_depth)
    & (lens.focal * (center.x.abs() - reach.x) <= (F64(lens.width) / 2.0 + 1.0) * far)
    & (lens.focal * (center.y.abs() - reach.y) <= (F64(lens.height) / 2.0 + 1.0) * far)
  detail = lens.focal * lens.focal * most_height / (least_depth * least_depth * least_depth)
  F32(if may_show { detail * (1.0 + detail_rounding) } else { -1.0 })
}

const lanes = 16

type Row = [F64; lanes]

data Vectors { x: Row = [0.0; lanes], y: Row = [0.0; lanes], z: Row = [0.0; lanes] }

inline fn Vectors.get(self, k: Int) -> Vector { space.vector(@x[k], @y[k], @z[k]) }

inline fn Vectors.set(edit self, k: Int, value: Vector) {
  (@x[k], @y[k], @z[k]) = (value.x, value.y, value.z)
}

// Some plates, with one in each lane.
pub type Stack { center: Vectors, across: Vectors, down: Vectors, normal: Vectors, slack: Row }

inline fn Stack.plate(self, k: Int) -> Plate {
  (center, across, down) = (@center.get(k), @across.get(k), @down.get(k))
  Plate { center, across, down, normal: @normal.get(k), slack: @slack[k] }
}

pub spec fn is_stacked(stacks: [Stack], plates: [Plate]) -> Bool {
  plates.size <= stacks.size * lanes
    and every i, plate in plates { identical(stacks[i / lanes].plate(i % lanes), plate) }
}

pub inline fn stacks_of(plates: [Plate]) -> List<Stack> {
  claim is_stacked(result, plates)

  List.filled_by(plates.size.ceil_div(lanes), i => Stack(plates[i * lanes..].first_items(lanes)))
}

inline fn Stack.new(plates: [Plate]) -> Stack {
  require plates.size <= lanes
  claim every k, plate in plates { identical(result.plate(k), plate) }

  var stack = Stack {
    center: Vectors {},
    across: Vectors {},
    down: Vectors {},
    normal: Vectors {},
    slack: [0.0; lanes],
  }

  for k, plate in plates {
    stack.center.set(k, plate.center)
    stack.across.set(k, plate.across)
    stack.down.set(k, plate.down)
    stack.normal.set(k, plate.normal)
    stack.slack[k] = plate.slack
  }

  stack
}

// Returns `most_detail` for every lane of each stack, or none if the view shows nothing of any.
pub simd fn most_details(stacks: [Stack], view: View) -> List<F32>? {
  claim if result is some(details) { details.size == stacks.size * lanes }
  claim every i in 0..stacks.size * lanes {
    detail = stacks[i / lanes].plate(i % lanes).most_detail(view)
    if result is some(details) { identical(details[i], detail) } else { not detail >= 0.0 }
  }

  simd512.enable()
  var out = List<F32>()
  out.reserve(stacks.size * lanes)
  for done, stack in stacks {
    invariant out.size == done * lanes

    var details = [F32(0); lanes]
    for k in 0..lanes { details[k] = stack.plate(k).most_detail(view) }
    out.extend(details)
  }

  if out.count(detail => detail >= 0.0) > 0 { out } else { none }
}

// A plate in a camera's space. Each spot is within `reach` of the center along each axis. The
// heights bound how far the camera is in front of a spot's plane.
pub data Extent {
  center: Vector,
  reach: Vector,
  normal: Vector,
  least_height: F64,
  most_height: F64,
}

pub inline fn Plate.seen_from(self, lens: Camera) -> Extent {
  offset = @center - lens.position
  slack = @slack + space.rounding * space.bulk(offset)
  height = -@normal.dot(offset)
  tilt = @normal.dot(@across).abs() + @normal.dot(@down).abs() + slack
  Extent {
    center: lens.turn(offset),
    reach: lens.turn(@across).abs() + lens.turn(@down).abs() + space.cube(slack),
    normal: lens.turn(@normal),
    least_height: height - tilt,
    most_height: height + tilt,
  }
}

pub inline fn Extent.most_depth(self) -> F64 { @center.z + @reach.z }

// No spot has less detail in this view. It's none unless every spot is in the frame, and faces the
// camera squarely enough.
pub inline fn Extent.least_detail(self, view: View) -> F32? {
  lens = view.camera
  (furthest, near) = (@center.abs() + @reach, @center.z - @reach.z)
  is_sure = (near > camera.min_depth)
    & (@least_height > 1.0001 * view.least_cosine * furthest.length())
    & (lens.focal * furthest.x < (F64(lens.width) / 2.0 - 0.01) * near)
    & (lens.focal * furthest.y < (F64(lens.height) / 2.0 - 0.01) * near)
  detail = lens.focal * lens.focal * @least_height / (furthest.z * furthest.z * furthest.z)
  if is_sure { F32(detail * (1.0 - detail_rounding)) } else { none }
}

// Whatever could hide a spot is within this search. They all have to be in the frame.
pub inline fn Plate.search(self, lens: Camera) -> Search {
  extent = @seen_from(lens)
  Search { window: extent.window(lens), depth: extent.most_depth(), ceiling: extent.ceiling(lens) }
}

// Returns pixels that include every spot's. They all have to be in the frame.
inline fn Extent.window(self, lens: Camera) -> Window {
  scales = (lens.focal / (@center.z - @reach.z), lens.focal / @most_depth())
  (left, right) = pixel_range(@center.x, @reach.x, scales, lens.width)
  (top, bottom) = pixel_range(@center.y, @reach.y, scales, lens.height)
  Window { left, top, right, bottom }
}

// `scales` has the most and the least pixels that a unit takes, at the plate's depths.
inline fn pixel_range(center: F64, reach: F64, scales: (F64, F64), count: Side) -> (Int, Int) {
  (low, high, middle) = (center - reach, center + reach, F64(count) / 2.0)
  first = middle + low * (if low < 0.0 { scales.0 } else { scales.1 }) - 0.01
  last = middle + high * (if high > 0.0 { scales.0 } else { scales.1 }) + 0.01
  (first.to_int_clamped(0, count - 1), last.to_int_clamped(0, count - 1))
}

// Whatever stays under this hides none of the spots. A spot lets a cell be nearer than its own
// plane by one pixel's width. Half of that is used here, and the rest is for rounding.
pub inline fn Extent.ceiling(self, lens: Camera) -> Ceiling {
  least_nearness = 1.0 / @most_depth()
  slope = @normal * (-1.0 / (lens.focal * @most_height))
  at_middle = slope.z * lens.focal + 0.5 * least_nearness / lens.focal
  Ceiling {
    per_x: slope.x,
    per_y: slope.y,
    at_origin: at_middle - (slope.x * F64(lens.width) + slope.y * F64(lens.height)) / 2.0,
  }
}
