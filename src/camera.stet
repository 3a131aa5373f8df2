// Where each photo was taken from, and how a point of the model lands in it.
import csv
import ./picture { Side }
import ./space { Vector }

// One row of the camera list. The model's z is up.
pub data Pose {
  photo: Text,
  x: F64,
  y: F64,
  z: F64,
  yaw: F64,    // In degrees. At 0 the camera looks along +y, and at 90 along +x.
  pitch: F64,  // In degrees above the horizon.
  roll: F64,   // In degrees, clockwise as seen from behind the camera.
  focal: F64,  // The focal length, in pixels.
}

Pose is csv.Csv

const columns: List<Text> = ["photo", "x", "y", "z", "yaw", "pitch", "roll", "focal"]

pub table Problem | message: Str {
  no_header       | "the first line has to name photo, x, y, z, yaw, pitch, roll and focal"
  bad_position    | "x, y and z have to be from -1e12 to 1e12"
  bad_angle       | "yaw, pitch and roll have to be from -360 to 360 degrees"
  bad_focal       | "focal has to be from 1 to 1000000 pixels"
  repeated        | "this photo is listed twice"
}

pub data Error { line: Int, problem: Problem }

Error is Shown {
  fn text(self) -> Text { "line {@line}: {@problem.message}" }
}

pub fn parse_poses(text: Str) -> List<Pose> {
  var reader = csv.named_reader(text, ',')
  reader.rename_columns(name => name.trim().lower_ascii())

  var poses = List<Pose>(), photos = Set<Text>()
  while reader.next() {
    pose = reader.decode<Pose>(csv.RecordOptions { trim_cells: true })
    if pose.problem() is some(problem) { fail Error { line: reader.line, problem } }
    if photos.has(pose.photo) { fail Error { line: reader.line, problem: :repeated } }
    photos.add(pose.photo)
    poses.push(pose)
  }

  // Reading a row finds a missing column, but there may be no rows.
  if not columns.all(name => reader.names.has(name)) { fail Error { line: 1, problem: :no_header } }
  poses
}

pub fn Pose.position(self) -> Vector { space.vector(@x, @y, @z) }

pub fn Pose.problem(self) -> Problem? {
  if not [@x, @y, @z].all(space.is_coordinate) { return :bad_position }
  if not [@yaw, @pitch, @roll].all(angle => angle.abs() <= 360.0) { return :bad_angle }

  if not is_focal_length(@focal) { return :bad_focal }
  none
}

// With a longer lens, the depth buffer's F32s couldn't tell depths apart that differ by a pixel.
pub fn is_focal_length(pixels: F64) -> Bool { 1.0 <= pixels <= 1e6 }

// How many decimals a pilot types for a coordinate.
pub type Decimals = Int where 0 <= it <= 6

// A pilot can type just this pose, with that many decimals, whole degrees and a compass heading.
pub fn Pose.is_rounded(self, places: Decimals) -> Bool {
  [@x, @y, @z].all(part => part.to_fixed(places).to_float() == part)
    and [@yaw, @pitch].all(angle => angle == angle.round())
    and 0.0 <= @yaw <= 359.0
    and -90.0 <= @pitch <= 90.0
    and not [@x, @y, @z, @yaw, @pitch].any(number => number.bits() == (-0.0).bits())
}

// Each number reads back as just the same float, so with decimals the poses have to be rounded
// already. The names have to need no quotes.
pub fn list_text(poses: [Pose], decimals: Decimals? = none) -> Text {
  require if decimals is some(places) { poses.all(pose => pose.is_rounded(places)) }

  var text = "{columns.join(",")}\n"
  for Pose { photo, x, y, z, yaw, pitch, roll, focal } in poses {
    position = [x, y, z].map(part => decimals.map(places => part.to_fixed(places)) else "{part}")
    text.add("{photo},{position.join(",")},{yaw},{pitch},{roll},{focal}\n")
  }

  text
}

// Nothing that's closer to the lens than this is in the photo. It's in the model's units.
pub const min_depth = 1e-6

// A pinhole camera. In its own space, x is to the right, y is down and z is the depth.
pub data Camera {
  position: Vector,
  right: Vector,
  down: Vector,
  forward: Vector,
  focal: F64,
  width: Side,
  height: Side,
}

// A place in a photo, where pixel (i, j) covers x from i to i + 1 and y from j to j + 1. Nearness
// is 1 over the depth, which changes at an even rate across a flat surface.
pub data PhotoPoint { x: F64, y: F64, nearness: F64 }

// The direction in which a camera looks. It takes degrees.
pub fn forward_of(yaw: F64, pitch: F64) -> Vector {
  (around, up) = (yaw.to_radians(), pitch.to_radians())
  space.vector(around.sin() * up.cos(), around.cos() * up.cos(), up.sin())
}

pub fn Camera.new(pose: Pose, width: Side, height: Side) -> Camera {
  (yaw, roll) = (pose.yaw.to_radians(), pose.roll.to_radians())
  forward = forward_of(pose.yaw, pose.pitch)
  level_right = space.vector(yaw.cos(), -yaw.sin(), 0.0)
  level_down = forward.cross(level_right)
  Camera {
    position: pose.position(),
    right: level_right * roll.cos() + level_down * roll.sin(),
    down: level_down * roll.cos() - level_right * roll.sin(),
    forward,
    focal: pose.focal,
    width,
    height,
  }
}

// Takes a direction from the model's space to the camera's.
pub inline fn Camera.turn(self, direction: Vector) -> Vector {
  space.vector(@right.dot(direction), @down.dot(direction), @forward.dot(direction))
}

// Takes a point from the model's space to the camera's.
pub inline fn Camera.place(self, point: Vector) -> Vector { @turn(point - @position) }

// Takes a point in the camera's space, in front of the lens.
pub inline fn Camera.project(self, point: Vector) -> PhotoPoint {
  nearness = 1.0 / point.z
  PhotoPoint {
    x: F64(@width) / 2.0 + @focal * point.x * nearness,
    y: F64(@height) / 2.0 + @focal * point.y * nearness,
    nearness,
  }
}
