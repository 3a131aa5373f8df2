// The parts of scenes that are set up by hand, for the tests of several modules.
import ./camera { Pose }

// The layout of a quad that fills the map.
pub const square_layout = "vt 0 0\nvt 1 0\nvt 1 1\nvt 0 1\n"

// A face of a model's first four vertices and layout points.
pub const first_quad = "f 1/1 2/2 3/3 4/4\n"

// An upright rectangle, and its place in the layout. Each pair goes from left to right, or from
// bottom to top, as seen from the front. So it faces -y if x rises, and +y if x falls.
pub data Wall {
  x: (F64, F64),
  y: F64 = 0.0,
  z: (F64, F64),
  u: (F64, F64) = (0.0, 1.0),
  v: (F64, F64) = (0.0, 1.0),
}

// They go counterclockwise from the bottom left.
pub fn Wall.vertices(self) -> Text {
  corners_of(@x, @z).map(((x, z)) => "v {x} {@y} {z}\n").join("")
}

// Its four vertices, and then their layout points.
pub fn Wall.points(self) -> Text {
  @vertices() + corners_of(@u, @v).map(((u, v)) => "vt {u} {v}\n").join("")
}

// Nine lines, of which the last is its face. They may follow any others.
pub fn Wall.obj(self) -> Text { "{@points()}f -4/-4 -3/-3 -2/-2 -1/-1\n" }

fn corners_of(across: (F64, F64), up: (F64, F64)) -> [(F64, F64); 4] {
  [(across.0, up.0), (across.1, up.0), (across.1, up.1), (across.0, up.1)]
}

// Unless it's turned, the camera is level and looks along +y.
pub fn pose_at(
  x: F64,
  y: F64,
  z: F64,
  focal: F64,
  yaw: F64 = 0.0,
  pitch: F64 = 0.0,
  roll: F64 = 0.0,
) -> Pose {
  Pose { photo: "", x, y, z, yaw, pitch, roll, focal }
}
