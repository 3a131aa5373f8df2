// Bounds that hold for all of a shard's spots, so that most needn't be looked at one by one. Each
// bound leaves room for rounding, and so never changes what a spot by itself would give.
import ./camera { Camera }
import ./depth { Ceiling }
import ./layout { Facet, Shard }
import ./space { Bounds, Vector }

// The parallelogram on the blade that a shard's rectangle of the map covers. Its corners are at
// `center ± across ± down`, and no spot is further outside it than `slack`.
pub data Plate { center: Vector, across: Vector, down: Vector, normal: Vector, slack: F64 }

pub inline fn Plate.new(facet: Facet, shard: Shard) -> Plate {
  (half_width, half_height) = (F64(shard.columns.size() - 1) / 2.0, F64(Int(shard.rows) - 1) / 2.0)
  x = F64(shard.columns.first) + half_width - facet.column
  y = F64(shard.top) + half_height - facet.row
  largest_sum = space.bulk(facet.anchor)
    + space.bulk(facet.per_column) * (x.abs() + half_width)
    + space.bulk(facet.per_row) * (y.abs() + half_height)
  Plate {
    center: facet.anchor + facet.per_column * x + facet.per_row * y,
    across: facet.per_column * half_width,
    down: facet.per_row * half_height,
    normal: facet.normal,
    slack: space.rounding * largest_sum,
  }
}

// A plate in a camera's space. Each spot is within `reach` of the center along each axis. The
// heights bound how far the camera is in front of a spot's plane.
pub data Extent {
  center: Vector,
  reach: Vector,
  normal: Vector,
  least_height: F64,
  most_height: F64,
}

pub inline fn Plate.seen_from(self, lens: Camera) -> Extent {
  offset = @center - lens.position
  slack = @slack + space.rounding * space.bulk(offset)
  height = -@normal.dot(offset)
  tilt = @normal.dot(@across).abs() + @normal.dot(@down).abs() + slack
  Extent {
    center: lens.turn(offset),
    reach: lens.turn(@across).abs() + lens.turn(@down).abs() + space.cube(slack),
    normal: lens.turn(@normal),
    least_height: height - tilt,
    most_height: height + tilt,
  }
}

pub inline fn Extent.most_depth(self) -> F64 { @center.z + @reach.z }

// Whatever stays under this hides none of the spots. A spot lets a cell be nearer than its own
// plane by one pixel's width. Half of that is used here, and the rest is for rounding.
pub inline fn Extent.ceiling(self, lens: Camera) -> Ceiling {
  least_nearness = 1.0 / @most_depth()
  slope = @normal * (-1.0 / (lens.focal * @most_height))
  at_middle = slope.z * lens.focal + 0.5 * least_nearness / lens.focal
  Ceiling {
    per_x: slope.x,
    per_y: slope.y,
    at_origin: at_middle - (slope.x * F64(lens.width) + slope.y * F64(lens.height)) / 2.0,
    least_nearness,
  }
}
