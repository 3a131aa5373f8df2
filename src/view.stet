// What one photo shows of a spot on the blade.
import ./camera { Camera }
import ./layout { Facet, Run }
import ./space { Vector }

// How far from head-on a camera may look at a spot, in degrees. Nearer to edge-on, one pixel spans
// so much depth that an obstruction couldn't be told from the surface itself.
pub const widest_angle = 85
pub type MaxAngle = Int where 1 <= it <= widest_angle

// The square root of the area of surface that one of a photo's pixels covers, in the model's units.
// In a slanted view, the pixel is longer than this one way, and shorter the other.
pub type PixelSize = F64 where 0.0 < it < F64.infinity(), "has to be a finite number above 0"

// It's rounded as a glimpse's detail is, so that a view of just this size isn't coarse.
pub fn detail_at(size: PixelSize) -> F32 { F32(1.0 / (size * size)) }

pub inline fn is_coarse(detail: F32, required: F32?) -> Bool {
  required is some(least) and not detail >= least
}

pub data View { camera: Camera, least_cosine: F64 }

pub fn View.new(lens: Camera, max_angle: MaxAngle) -> View {
  View { camera: lens, least_cosine: F64(max_angle).to_radians().cos() }
}

// A spot that faces the camera and is inside its frame, though something may be in the way.
pub data Glimpse {
  column: u32,
  row: u32,
  detail: F32,       // How many of the photo's pixels fall on a unit of the surface's area.
  clear_up_to: F64,  // Whatever has a greater nearness than this, in that pixel, is in the way.
}

// Takes a spot and its unit normal, both in the camera's space.
pub inline fn View.glimpse(self, spot: Vector, normal: Vector) -> Glimpse? {
  // The camera is at the origin, so it faces the spot's front just if this product is negative.
  claim if result is some(glimpse) {
    normal.dot(spot) < 0.0 and glimpse.column < @camera.width and glimpse.row < @camera.height
  }

  claim never panics

  if @shows(spot, normal) { @glimpse_if_shown(spot, normal) } else { none }
}

// These two halves of `glimpse` have no branches, so that vectors can do them.
pub inline fn View.shows(self, spot: Vector, normal: Vector) -> Bool {
  // This is how far the camera is in front of the spot's plane.
  height = -normal.dot(spot)
  point = @camera.project(spot)
  (height > 0.0)
    & (spot.z >= camera.min_depth)
    & (height * height >= @least_cosine * @least_cosine * spot.length_squared())
    & (0.0 <= point.x)
    & (point.x < F64(@camera.width))
    & (0.0 <= point.y)
    & (point.y < F64(@camera.height))
}

pub inline fn View.glimpse_if_shown(self, spot: Vector, normal: Vector) -> Glimpse {
  (lens, height) = (@camera, -normal.dot(spot))
  point = lens.project(spot)

  // The depth buffer has the spot's own surface too. So allow for how much nearer its plane can
  // come within one pixel, and for one pixel's width more, since the surface may curve.
  near = point.nearness
  own_rise = (normal.x.abs() + normal.y.abs()) / height
  Glimpse {
    column: u32(point.x.to_int_clamped(0, lens.width - 1)),
    row: u32(point.y.to_int_clamped(0, lens.height - 1)),
    detail: F32(lens.focal * lens.focal * height * near * near * near),
    clear_up_to: near + (own_rise + near) / lens.focal,
  }
}

// A run's spots in a camera's space. The survey and the planner both place spots by this, since any
// other way would round differently.
pub type Stride { origin: Vector, step: Vector, steps_to_first: u16, pub readonly normal: Vector }

pub inline fn Stride.new(facet: Facet, run: Run, y: Int, lens: Camera) -> Stride {
  Stride {
    origin: lens.place(facet.position(run.origin, y)),
    step: lens.turn(facet.per_column),
    steps_to_first: run.columns.first - run.origin,
    normal: lens.turn(facet.normal),
  }
}

// The run's first spot has the index 0.
pub inline fn Stride.spot(self, index: i32) -> Vector {
  @origin + @step * F64(@steps_to_first + index)
}
