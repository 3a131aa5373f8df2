import random
import ./fixtures { pose_at }

const header = "photo,x,y,z,yaw,pitch,roll,focal\n"

test "columns are found by name, and others are ignored" {
  poses =
    parse_poses("Focal, Photo,time,x,y,z,yaw,pitch,roll\r\n900, a.jpg,9:15,1,2,3,4,5,-6.5\r\n")
  expect poses == [
    Pose { photo: "a.jpg", x: 1.0, y: 2.0, z: 3.0, yaw: 4.0, pitch: 5.0, roll: -6.5, focal: 900.0 },
  ]
}

fn problem_with(row: Str) -> Problem? {
  _ = parse_poses("{header}a.jpg,0,0,0,0,0,0,100\n{row}") catch Error(error) {
    expect error.line == 3
    return error.problem
  }

  none
}

test problem_with {
  "b.jpg,0,0,0,0,0,0,100"    => none
  "b.jpg,0,2e12,0,0,0,0,100" => :bad_position
  "b.jpg,0,0,0,0,361,0,100"  => :bad_angle
  "b.jpg,0,0,0,0,0,0,0"      => :bad_focal
  "b.jpg,0,0,0,0,0,0,2e6"    => :bad_focal
  "a.jpg,1,1,1,0,0,0,100"    => :repeated
}

test "a missing column or a word for a number is refused" {
  expect parse_poses("photo,x,y,z\na.jpg,0,0,0") fails csv.RecordError { .. }
  expect parse_poses("{header}a.jpg,0,0,high,0,0,0,100") fails csv.RecordError { .. }
}

test "a list with no rows still needs its header" {
  expect parse_poses(header).is_empty()
  text = each("", "a.jpg,1,2,3,4,5,6,700\n", "photo,x,y,z,yaw,pitch,roll\n")
  expect parse_poses(text) fails Error { line: 1, .. }
}

// Where a camera at (10, 20, 30), with a photo of 200 by 100, sees a point that's this far from it.
fn landing(yaw: F64, pitch: F64, roll: F64, offset: [F64; 3]) -> Text {
  pose = pose_at(10.0, 20.0, 30.0, focal: 100.0, yaw: yaw, pitch: pitch, roll: roll)
  camera = Camera(pose, 200, 100)
  seen =
    camera.project(camera.place(space.vector(10.0 + offset[0], 20.0 + offset[1], 30.0 + offset[2])))
  "{seen.x.to_fixed(1)} {seen.y.to_fixed(1)} {seen.nearness.to_fixed(2)}"
}

test landing {
  0.0, 0.0, 0.0, [0.0, 10.0, 0.0]    => "100.0 50.0 0.10"
  0.0, 0.0, 0.0, [2.0, 10.0, 1.0]    => "120.0 40.0 0.10"
  90.0, 0.0, 0.0, [10.0, -2.0, 1.0]  => "120.0 40.0 0.10"
  180.0, 0.0, 0.0, [-2.0, -5.0, 1.0] => "140.0 30.0 0.20"
  0.0, -90.0, 0.0, [2.0, 1.0, -10.0] => "120.0 40.0 0.10"
  90.0, 90.0, 0.0, [1.0, -2.0, 10.0] => "120.0 60.0 0.10"
  0.0, 0.0, 90.0, [2.0, 10.0, 1.0]   => "90.0 30.0 0.10"
}

test "a list that was written reads back as the same poses" (seed: u64) {
  var rng = random.new(seed)
  [x, y, z] =
    [1e12, 1.0, 1e-200].map(scale => (rng.float() - 0.5) * scale) else panic("there are three")
  (yaw, pitch, focal) = (360.0 * rng.float(), -1e-9 * rng.float(), 1.0 + 9e5 * rng.float())
  poses = [Pose { photo: "plan-1.jpg", x, y, z, yaw, pitch, roll: 0.0, focal }]
  expect parse_poses(list_text(poses)) == poses.list() and list_text([]) == header
}

fn is_rounded(x: F64, yaw: F64, pitch: F64, places: Decimals) -> Bool {
  pose_at(x, 1.0, 1.0, focal: 9.0, yaw: yaw, pitch: pitch).is_rounded(places)
}

test is_rounded {
  3.92, 359.0, 90.0, 2 => true
  0.0, 0.0, -90.0, 0   => true
  3.92, 0.0, 0.0, 1    => false
  -0.0, 0.0, 0.0, 2    => false
  1.0, -0.0, 0.0, 2    => false
  1.0, 0.0, -0.0, 2    => false
  1.0, 360.0, 0.0, 2   => false
  1.0, -1.0, 0.0, 2    => false
  1.0, 0.5, 0.0, 2     => false
  1.0, 0.0, 0.5, 2     => false
  1.0, 0.0, 91.0, 2    => false
  1.0, 0.0, -91.0, 2   => false
}

fn rounded_row(x: F64, y: F64, z: F64, places: Decimals) -> Text {
  pose = Pose { photo: "a.jpg", x, y, z, yaw: 164.0, pitch: -14.0, roll: 0.0, focal: 5472.5 }
  text = list_text([pose], places)
  expect parse_poses(text) == [pose]
  text.trim_prefix(header)
}

test rounded_row {
  3.92, -8.0, 0.0, 2  => "a.jpg,3.92,-8.00,0.00,164,-14,0,5472.5\n"
  4.0, -80.0, 0.0, 0  => "a.jpg,4,-80,0,164,-14,0,5472.5\n"
  1e-6, -1e12, 0.5, 6 => "a.jpg,0.000001,-1000000000000.000000,0.500000,164,-14,0,5472.5\n"
}
