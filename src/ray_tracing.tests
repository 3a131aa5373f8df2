// Checks whole surveys against the spec's rules by tracing rays, with no depth buffer and none of
// the program's geometry.
import math { tau }
import random { Rng }
import vectors { vec3 }
import extra/space/shapes
import ./camera { Pose }
import ./chance { pick }
import ./coverage { Coverage }
import ./fixtures { pose_at }
import ./model
import ./picture { Color, Picture }
import ./pictures { magenta }
import ./scenes { Placing, Scene, any_point, any_valid_scene }
import ./space { Vector }
import ./surveys { pixels_of }
import ./triple

const photo_width = 240
const photo_height = 160

// Each pixel's red and green say where it is. Its blue will be the number of its photo.
const numbered: List<Color> = List.filled_by(photo_width * photo_height, i => {
  Color { red: u8(i % photo_width), green: u8(i / photo_width), blue: 0 }
})

fn photos_for(poses: [Pose]) -> List<Picture> {
  surveys.numbered(
    Picture { width: photo_width, height: photo_height, pixels: numbered },
    poses.size,
  )
}

fn survey(obj: Str, poses: [Pose], width: Int, height: Int) -> Coverage {
  surveys.run(obj, poses, photos_for(poses), width, height)
}

fn eye_of(pose: Pose) -> Vector { vec3(pose.x, pose.y, pose.z) }

fn rotated(a: F64, b: F64, degrees: F64) -> (F64, F64) {
  (sin, cos) = (degrees.to_radians().sin(), degrees.to_radians().cos())
  (a * cos - b * sin, a * sin + b * cos)
}

// Undoes the yaw, the pitch and the roll in turn. Returns the place in the photo, and the depth.
fn in_photo(pose: Pose, photo: Picture, point: Vector) -> Vector {
  offset = point - eye_of(pose)
  (side, level) = rotated(offset.x, offset.y, pose.yaw)
  (depth, rise) = rotated(level, offset.z, -pose.pitch)
  (right, up) = rotated(side, rise, pose.roll)
  scale = pose.focal / depth
  vec3(F64(photo.width) / 2.0 + right * scale, F64(photo.height) / 2.0 - up * scale, depth)
}

// How close a line of sight comes to a triangle. The distance has one dip, which this narrows in
// on.
fn clearance(eye: Vector, spot: Vector, triangle: [Vector; 3]) -> F64 {
  var low = 0.0, high = 1.0
  for _ in 0..40 {
    (early, late) = (low + (high - low) / 3.0, high - (high - low) / 3.0)
    if distance(eye.mix(spot, early), triangle) < distance(eye.mix(spot, late), triangle) {
      high = late
    } else {
      low = early
    }
  }

  distance(eye.mix(spot, low), triangle)
}

fn distance(point: Vector, triangle: [Vector; 3]) -> F64 {
  (shapes.closest_point_on_triangle(point, triangle[0], triangle[1], triangle[2]) - point).length()
}

// A quick test by the ball around a triangle, which passes over most of a scene.
fn may_be_within(reach: F64, eye: Vector, spot: Vector, triangle: [Vector; 3]) -> Bool {
  [a, b, c] = triangle
  (a - eye).cross(spot - eye).length() / (spot - eye).length()
    <= reach + max((b - a).length(), (c - a).length())
}

// A spot on a triangle. The program may place it as far off as `blur`, by rounding. A sliver may
// have its face's normal.
data Target {
  spot: Vector,
  blur: F64,
  own: [Vector; 3],
  others: List<[Vector; 3]>,
  face_normal: Vector? = none,
}

// A view that passes within a pixel or so of an obstruction is neither surely bad nor surely good.
// `pixels` has the colors of those that the spot may land in.
data Verdict {
  is_hidden: Bool = false,
  is_surely_bad: Bool = true,
  is_surely_good: Bool = false,
  detail: F64 = 0.0,
  pixels: List<Color> = [],
}

fn judge(pose: Pose, photo: Picture, max_angle: Int, target: Target) -> Verdict {
  Target { spot, blur, own, others, face_normal } = target
  (eye, at) = (eye_of(pose), in_photo(pose, photo, spot))
  normal = face_normal else (own[1] - own[0]).cross(own[2] - own[0]).normalize_or_zero()
  cosine = normal.dot((eye - spot).normalize_or_zero())
  (least_cosine, wobble) = (F64(max_angle).to_radians().cos(), blur / (eye - spot).length())
  if at.z <= 0.0 or cosine < least_cosine - wobble { return Verdict {} }

  smear = pose.focal * blur * (eye - spot).length() / (at.z * at.z)
  var pixels = List<Color>()
  for (x, y) in [(-smear, -smear), (smear, -smear), (-smear, smear), (smear, smear)] {
    if 0.0 <= at.x + x < F64(photo.width) and 0.0 <= at.y + y < F64(photo.height) {
      color = photo.pixels[(at.y + y).to_int_clamped() * photo.width + (at.x + x).to_int_clamped()]
      if color.alpha == 255 { pixels.push(color) }
    }
  }

  if pixels.is_empty() { return Verdict {} }

  // Detail is measured by photographing a tiny square of the surface.
  across = normal.cross(own[1] - own[0]).normalize_or_zero() * 1e-6
  a = in_photo(pose, photo, spot + across) - at
  b = in_photo(pose, photo, spot + normal.cross(across)) - at

  // README.md says how close to the spot an obstruction may be and go unnoticed.
  ray = shapes.Ray.new(eye, spot - eye) else panic("the camera isn't on the spot")
  (unnoticed, reach) = ((1.0 + 1.42 / cosine) / pose.focal, 1.5 * at.z / pose.focal + blur)
  near = others.filter(other => may_be_within(reach, eye, spot, other))
  is_hidden = near.any(([p, q, r]) => {
    ray.intersect_triangle(p, q, r) is some(share) and share < 1.0 - unnoticed
  })

  Verdict {
    is_hidden,
    is_surely_bad: is_hidden,
    is_surely_good: pixels.size == 4
      and cosine >= least_cosine + wobble
      and near.all(other => clearance(eye, spot, other) > reach),
    detail: a.xy().cross(b.xy()).abs() / 1e-12,
    pixels,
  }
}

// Takes the spot's color in the map, and a verdict for each photo.
fn check_spot(color: Color, verdicts: [Verdict]) {
  usable = verdicts.filter(verdict => verdict.is_surely_good)
  if color == magenta {
    expect usable.is_empty()
    return
  }

  winner = verdicts[color.blue]
  expect not winner.is_surely_bad
  expect usable.all(verdict => verdict.detail <= winner.detail * 1.001)
  expect winner.pixels.has(color)
}

// Looks roughly at the origin.
fn random_pose(edit rng: Rng, reach: F64) -> Pose {
  eye = any_point(edit rng, reach)
  gaze = any_point(edit rng, 0.5) - eye
  Pose {
    photo: "",
    x: eye.x,
    y: eye.y,
    z: eye.z,
    yaw: gaze.x.atan2(gaze.y).to_degrees(),
    pitch: gaze.z.atan2(gaze.xy().length()).to_degrees(),
    roll: rng.float() * 360.0,
    focal: 60.0 + rng.float() * 300.0,
  }
}

// Four triangles cross each other, and one camera stands among them. Each triangle takes the lower
// left half of its own square of 8 by 8 pixels.
test "each spot comes from the most detailed photo that has a clear view of its front" (seed: u64) {
  var rng = random.new(seed), triangles = List<[Vector; 3]>(), obj = ""
  for i in 0..4 {
    corners = [any_point(edit rng, 1.0), any_point(edit rng, 1.0), any_point(edit rng, 1.0)]
    for corner in corners { obj.add("v {corner.x} {corner.y} {corner.z}\n") }
    (left, right) = (F64(i) / 4.0, F64(i + 1) / 4.0)
    obj.add("vt {left} 0\nvt {right} 0\nvt {left} 1\nf -3/-3 -2/-2 -1/-1\n")
    triangles.push(corners)
  }

  poses = [4.0, 1.0, 3.0, 3.0].map(reach => random_pose(edit rng, reach))
  (map, photos) = (survey(obj, poses, 32, 8), photos_for(poses))
  for index, color in pixels_of(map) {
    (owner, x, y) = (index % 32 / 8, index % 8, index / 32)
    expect (color.alpha == 0) == (x >= y)
    if x >= y { continue }

    [a, b, c] = triangles[owner]
    target = Target {
      spot: a + (b - a) * ((F64(x) + 0.5) / 8.0) + (c - a) * ((7.5 - F64(y)) / 8.0),
      blur: 0.0,
      own: [a, b, c],
      others: triangles[..owner] + triangles[owner + 1..],
    }

    check_spot(color, List.filled_by(poses.size, i => judge(poses[i], photos[i], 85, target)))
  }

  tally = map.tally()
  expect tally.mapped == 4 * 28 and tally.seen + tally.unseen == 4 * 28
}

// A scene may be in kilometers, or on a national grid in meters or millimeters.
const placings: List<(F64, F64)> = [(1.0, 0.0), (1e-3, 0.0), (1.0, 1e7), (1e3, 1e10)]

// A mapped triangle's number in the model, and its corners in the map's pixels, with a z of 0.
data Patch { triangle: Int, corners: [Vector; 3] }

// Returns how much of each corner a place on the map has, and how far it's inside the nearest edge.
fn Patch.shares(self, place: Vector) -> (List<F64>, F64) {
  area = (@corners[1] - @corners[0]).cross(@corners[2] - @corners[0]).z
  var shares = List<F64>(), inset = F64.infinity()
  for i in 0..3 {
    (from, to) = (@corners[(i + 1) % 3], @corners[(i + 2) % 3])
    shares.push((to - from).cross(place - from).z / area)
    inset = min(inset, shares[i] * area.abs() / (to - from).length())
  }

  (shares, inset)
}

// Checks some of the pixels of a random scene's map, and returns the verdicts on each.
fn trace_scene(seed: u64) -> List<List<Verdict>> {
  var rng = random.new(seed)
  (scale, reach) = pick(edit rng, placings)
  origin = any_point(edit rng, reach)
  scene = any_valid_scene(edit rng, Placing { scale, origin }, sharpness: 2) else return []
  Scene { obj, poses, photos, width, height, max_angle, .. } = scene

  // The rays are traced with the scene back at the origin, and at its own size.
  blade = model.parse(obj)
  triangles = blade.triangles.map(triangle => {
    triple.each_corner(triangle.corners, vertex => (blade.vertices[vertex] - origin) / scale)
  })

  cameras = poses.map(pose => {
    eye = (eye_of(pose) - origin) / scale
    Pose { ..pose, x: eye.x, y: eye.y, z: eye.z }
  })

  patches = List.filled_by(triangles.size, i => i).filter_map(triangle => {
    corners = triple.each_corner(try blade.triangles[triangle].flat, index => {
      point = blade.flat_points[index]
      vec3(point.u * F64(width), (1.0 - point.v) * F64(height), 0.0)
    })

    some(Patch { triangle, corners })
  })

  colors = pixels_of(scene.survey())
  var all_verdicts = List<List<Verdict>>()
  for _ in 0..300 {
    (x, y) = (rng.below(width), rng.below(height))
    (color, place) = (colors[y * width + x], vec3(F64(x) + 0.5, F64(y) + 0.5, 0.0))
    owners = patches.filter(patch => patch.shares(place).1 > -1e-3)
    if owners.is_empty() { expect color == picture.transparent }

    // A center that's on an edge may go to either side.
    [owner] = owners else continue
    (shares, inset) = owner.shares(place)
    if inset < 1e-3 { continue }

    // The layout's corners are rounded to a 16,384th of a pixel.
    [a, b, c] = triangles[owner.triangle]
    spot = a * shares[0] + b * shares[1] + c * shares[2]
    var blur = 1e-15 * reach / scale
    for step in [vec3(1e-4, 0.0, 0.0), vec3(0.0, 1e-4, 0.0)] {
      (moved, _) = owner.shares(place + step)
      blur += (a * moved[0] + b * moved[1] + c * moved[2] - spot).length()
    }

    others = triangles[..owner.triangle] + triangles[owner.triangle + 1..]
    face_normal = blade.normals.get(owner.triangle)
    target = Target { spot, blur, own: [a, b, c], others, face_normal }
    verdicts = List.filled_by(poses.size, i => judge(cameras[i], photos[i], max_angle, target))
    expect color.alpha == 255
    check_spot(color, verdicts)
    all_verdicts.push(verdicts)
  }

  all_verdicts
}

test "so does each spot of a tube among clutter, at any place, size and angle" (seed: u64) {
  set_time_limit(120s)
  _ = trace_scene(seed)
}

// A tracer that was never sure would pass any map.
test "the traced scenes have hidden views, and spots that two photos surely see" {
  set_time_limit(120s)
  spots = List.filled_by(30, seed => trace_scene(u64(seed))).flatten()
  expect spots.count(verdicts => verdicts.any(verdict => verdict.is_hidden)) >= 50
  expect spots.count(verdicts => verdicts.count(verdict => verdict.is_surely_good) > 1) >= 50
}

// A tube along z whose wall has many facets. It faces inward if the radius is negative.
fn tube(radius: F64) -> Text {
  var obj = ""
  for i in 0..=48 {
    angle = tau * F64(i) / 48.0
    (x, y) = (radius.abs() * angle.cos(), radius * angle.sin())
    obj.add("v {x} {y} -0.5\nv {x} {y} 0.5\nvt {F64(i) / 48.0} 0\nvt {F64(i) / 48.0} 1\n")
    if i > 0 { obj.add("f -4/-4 -2/-2 -1/-1 -3/-3\n") }
  }

  obj
}

test "a curved surface never hides itself, whether it bulges or is hollow" (turn: u8, roll: u8) {
  is_hollow = each(false, true)
  poses = [0.0, 120.0, 240.0].map(step => {
    yaw = F64(turn) / 3.0 + step
    back = if is_hollow { 0.5 } else { 4.0 }
    (x, y) = (-back * yaw.to_radians().sin(), -back * yaw.to_radians().cos())
    pose_at(x, y, 0.1, focal: 50.0, yaw: yaw, roll: F64(roll))
  })

  expect survey(tube(if is_hollow { -1.0 } else { 1.0 }), poses, 128, 8).tally().unseen == 0
}
