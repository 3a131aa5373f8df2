// Checks whole surveys against the spec's rules by tracing rays, with no depth buffer and none of
// the program's geometry.
import math { tau }
import random
import vectors { vec3 }
import extra/space/shapes
import ./camera { Pose }
import ./coverage { Coverage }
import ./picture { Color, Picture }
import ./space { Vector }
import ./surveys { magenta, pixels_of }

const photo_width = 240
const photo_height = 160

// Each pixel's red and green say where it is. Its blue will be the number of its photo.
const numbered: List<Color> = List.filled_by(photo_width * photo_height, i => {
  Color { red: u8(i % photo_width), green: u8(i / photo_width), blue: 0 }
})

fn survey(obj: Str, poses: [Pose], width: Int, height: Int) -> Coverage {
  photo = Picture { width: photo_width, height: photo_height, pixels: numbered }
  surveys.run(obj, poses, surveys.numbered(photo, poses.size), width, height)
}

fn eye_of(pose: Pose) -> Vector { vec3(pose.x, pose.y, pose.z) }

fn rotated(a: F64, b: F64, degrees: F64) -> (F64, F64) {
  (sin, cos) = (degrees.to_radians().sin(), degrees.to_radians().cos())
  (a * cos - b * sin, a * sin + b * cos)
}

// Undoes the yaw, the pitch and the roll in turn. Returns the place in the photo, and the depth.
fn in_photo(pose: Pose, point: Vector) -> Vector {
  offset = point - eye_of(pose)
  (side, level) = rotated(offset.x, offset.y, pose.yaw)
  (depth, rise) = rotated(level, offset.z, -pose.pitch)
  (right, up) = rotated(side, rise, pose.roll)
  scale = pose.focal / depth
  vec3(F64(photo_width / 2) + right * scale, F64(photo_height / 2) - up * scale, depth)
}

// How close a line of sight comes to a triangle. The distance has one dip, which this narrows in
// on.
fn clearance(eye: Vector, spot: Vector, triangle: [Vector; 3]) -> F64 {
  var low = 0.0, high = 1.0
  for _ in 0..24 {
    (early, late) = (low + (high - low) / 3.0, high - (high - low) / 3.0)
    if distance(eye.mix(spot, early), triangle) < distance(eye.mix(spot, late), triangle) {
      high = late
    } else {
      low = early
    }
  }

  distance(eye.mix(spot, low), triangle)
}

fn distance(point: Vector, triangle: [Vector; 3]) -> F64 {
  (shapes.closest_point_on_triangle(point, triangle[0], triangle[1], triangle[2]) - point).length()
}

// A view that passes within a pixel or so of an obstruction is neither surely bad nor surely good.
data Verdict { is_surely_bad: Bool, is_surely_good: Bool, detail: F64 }

fn judge(pose: Pose, spot: Vector, own: [Vector; 3], others: [[Vector; 3]]) -> Verdict {
  (eye, at) = (eye_of(pose), in_photo(pose, spot))
  normal = (own[1] - own[0]).cross(own[2] - own[0]).normalize_or_zero()
  cosine = normal.dot((eye - spot).normalize_or_zero())
  is_framed = at.z > 0.0 and 0.0 <= at.x < F64(photo_width) and 0.0 <= at.y < F64(photo_height)
  if not is_framed or cosine < F64(85).to_radians().cos() {
    return Verdict { is_surely_bad: true, is_surely_good: false, detail: 0.0 }
  }

  // Detail is measured by photographing a tiny square of the surface.
  across = (own[1] - own[0]).normalize_or_zero() * 1e-6
  (a, b) = (in_photo(pose, spot + across) - at, in_photo(pose, spot + normal.cross(across)) - at)

  // README.md says how close to the spot an obstruction may be and go unnoticed.
  ray = shapes.Ray.new(eye, spot - eye) else panic("the camera isn't on the spot")
  unnoticed = (1.0 + 1.42 / cosine) / pose.focal
  Verdict {
    is_surely_bad: others.any(([p, q, r]) => {
      ray.intersect_triangle(p, q, r) is some(share) and share < 1.0 - unnoticed
    }),
    is_surely_good: others.all(other => clearance(eye, spot, other) > 1.5 * at.z / pose.focal),
    detail: a.xy().cross(b.xy()).abs() / 1e-12,
  }
}

fn random_point(edit rng: random.Rng, reach: F64) -> Vector {
  vec3(rng.float() * 2.0 - 1.0, rng.float() * 2.0 - 1.0, rng.float() * 2.0 - 1.0) * reach
}

// Looks roughly at the origin.
fn random_pose(edit rng: random.Rng, reach: F64) -> Pose {
  eye = random_point(edit rng, reach)
  gaze = random_point(edit rng, 0.5) - eye
  Pose {
    photo: "",
    x: eye.x,
    y: eye.y,
    z: eye.z,
    yaw: gaze.x.atan2(gaze.y).to_degrees(),
    pitch: gaze.z.atan2(gaze.xy().length()).to_degrees(),
    roll: rng.float() * 360.0,
    focal: 60.0 + rng.float() * 300.0,
  }
}

// Four triangles cross each other, and one camera stands among them. Each triangle takes the lower
// left half of its own square of 8 by 8 pixels.
test "each spot comes from the most detailed photo that has a clear view of its front" (seed: u64) {
  var rng = random.new(seed), triangles = List<[Vector; 3]>(), obj = ""
  for i in 0..4 {
    corners = [
      random_point(edit rng, 1.0),
      random_point(edit rng, 1.0),
      random_point(edit rng, 1.0),
    ]
    for corner in corners { obj.add("v {corner.x} {corner.y} {corner.z}\n") }
    (left, right) = (F64(i) / 4.0, F64(i + 1) / 4.0)
    obj.add("vt {left} 0\nvt {right} 0\nvt {left} 1\nf -3/-3 -2/-2 -1/-1\n")
    triangles.push(corners)
  }

  poses = [4.0, 1.0, 3.0, 3.0].map(reach => random_pose(edit rng, reach))
  map = survey(obj, poses, 32, 8)
  for index, spot in pixels_of(map) {
    (owner, x, y) = (index % 32 / 8, index % 8, index / 32)
    expect (spot.alpha == 0) == (x >= y)
    if x >= y { continue }

    [a, b, c] = triangles[owner]
    point = a + (b - a) * ((F64(x) + 0.5) / 8.0) + (c - a) * ((7.5 - F64(y)) / 8.0)
    others = triangles[..owner] + triangles[owner + 1..]
    check_spot(spot, point, poses, poses.map(pose => judge(pose, point, [a, b, c], others)))
  }

  tally = map.tally()
  expect tally.mapped == 4 * 28 and tally.seen + tally.unseen == 4 * 28
}

fn check_spot(spot: Color, point: Vector, poses: [Pose], verdicts: [Verdict]) {
  usable = verdicts.filter(verdict => verdict.is_surely_good)
  if spot == magenta {
    expect usable.is_empty()
    return
  }

  winner = verdicts[spot.blue]
  expect not winner.is_surely_bad
  expect usable.all(verdict => verdict.detail <= winner.detail * 1.001)

  at = in_photo(poses[spot.blue], point)
  expect F64(spot.red) == at.x.floor() and F64(spot.green) == at.y.floor()
}

// A tube along z whose wall has many facets. It faces inward if the radius is negative.
fn tube(radius: F64) -> Text {
  var obj = ""
  for i in 0..=48 {
    angle = tau * F64(i) / 48.0
    (x, y) = (radius.abs() * angle.cos(), radius * angle.sin())
    obj.add("v {x} {y} -0.5\nv {x} {y} 0.5\nvt {F64(i) / 48.0} 0\nvt {F64(i) / 48.0} 1\n")
    if i > 0 { obj.add("f -4/-4 -2/-2 -1/-1 -3/-3\n") }
  }

  obj
}

test "a curved surface never hides itself, whether it bulges or is hollow" (turn: u8, roll: u8) {
  is_hollow = each(false, true)
  poses = [0.0, 120.0, 240.0].map(step => {
    yaw = F64(turn) / 3.0 + step
    back = if is_hollow { 0.5 } else { 4.0 }
    (x, y) = (-back * yaw.to_radians().sin(), -back * yaw.to_radians().cos())
    Pose { photo: "", x, y, z: 0.1, yaw, pitch: 0.0, roll: F64(roll), focal: 50.0 }
  })

  expect survey(tube(if is_hollow { -1.0 } else { 1.0 }), poses, 128, 8).tally().unseen == 0
}
