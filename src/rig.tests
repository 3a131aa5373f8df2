import random { Rng }
import vectors { vec3 }
import ./chance { pick }
import ./needs
import ./scenes { Scene }

const small_rig = Rig {
  optics: Optics { width: 9, height: 9, focal: 9.0 },
  max_angle: 85,
  pixel_size: 1.0,
  clearance: 1.0,
}

test "a photo mends a spot by itself just if it does so among all the others" (seed: u64) {
  set_time_limit(120s)
  var rng = random.new(seed)
  scene = scenes.any_valid_scene(edit rng) else return
  pixel_size = scenes.any_pixel_size(edit rng, scene)
  map = Scene { ..scene, poses: [], photos: [], pixel_size }.survey()
  (pose, photo) = (scene.poses[0], scene.photos[0])
  rig = Rig {
    optics: Optics { width: photo.width, height: photo.height, focal: pose.focal },
    max_angle: scene.max_angle,
    pixel_size,
    clearance: 1e-300,
  }

  if not rig.allows(map.layout.tree, pose) { return }

  var left = needs.of(map)
  needs.mend(edit left, map.layout, rig.shot(pose), view.detail_at(pixel_size))
  for index, region in map.layout.regions {
    for _ in 0..100 {
      spot = rng.below(region.spot_count)
      expect rig.mends(map.layout.tree, pose, Site(map.layout, region, spot))
        != left[index].spots.has(u32(spot))
    }
  }
}

test "an aim has its target in the middle of the frame, from any direction" (seed: u64) {
  var rng = random.new(seed)
  direction = each(
    scenes.any_point(edit rng, 1.0).normalize_or_zero(),
    vec3(0.0, 0.0, 1.0),
    vec3(0.0, 0.0, -1.0),
  )
  target = scenes.any_point(edit rng, 9.0)
  lens = Camera(small_rig.pose(Aim.from(target, direction, 5.0)), 9, 9)
  expect (lens.position - target - direction * 5.0).length() < 1e-12
  expect (lens.place(target) - vec3(0.0, 0.0, 5.0)).length() < 1e-12
}

fn rounded_pose(aim: Aim, places: Decimals) -> Pose {
  Rig { ..small_rig, decimals: places }.pose(aim)
}

// The camera is 100 away from a target that's just off the origin.
fn typed(yaw: F64, pitch: F64, places: Decimals) -> Text {
  pose =
    rounded_pose(Aim { target: vec3(-0.001, 0.0, -0.001), yaw, pitch, distance: 100.0 }, places)
  camera.list_text([pose], places).lines()[1]
}

test typed {
  -195.6, 13.5, 2 => ",-26.75,93.27,-24.19,164,14,0,9"
  360.0, -0.4, 2  => ",0.00,-100.00,0.00,0,0,0,9"
  359.6, 0.0, 0   => ",0,-100,0,0,0,0,9"
  -0.4, 0.0, 3    => ",-0.001,-100.000,-0.001,0,0,0,9"
  -0.6, 0.0, 1    => ",1.7,-100.0,0.0,359,0,0,9"
  -90.0, 89.6, 1  => ",0.0,0.0,-100.0,270,90,0,9"
  400.0, -90.0, 6 => ",-0.001000,0.000000,99.999000,40,-90,0,9"
}

fn any_aim(edit rng: Rng, reach: F64) -> Aim {
  Aim {
    target: scenes.any_point(edit rng, reach),
    yaw: 1000.0 * (rng.float() - 0.5),
    pitch: pick(edit rng, [-90.0, 90.0, 180.0 * (rng.float() - 0.5), 180.0 * (rng.float() - 0.5)]),
    distance: 1.0 + 20.0 * rng.float(),
  }
}

test "a rounded pose reads back from a list as just that pose, at any size" (
  seed: u64,
  places: Decimals,
) {
  var rng = random.new(seed)
  for digits in -7..12 {
    pose = rounded_pose(any_aim(edit rng, 9.9 * 10.0.powi(digits)), places)
    expect pose.is_rounded(places)
    expect camera.parse_poses(camera.list_text([pose], places)) == [pose]
  }
}

test "a rounded pose is near its aim, and still looks at the target" (seed: u64, places: Decimals) {
  var rng = random.new(seed)
  aim = any_aim(edit rng, 9.0)
  target = Camera(rounded_pose(aim, places), 9, 9).place(aim.target)
  expect (target.length() - aim.distance).abs() < 0.87 / 10.0.powi(places)

  // Each angle is off by at most half a degree, and only as far as the position was moved.
  off_center = target.xy().length()
  expect target.z > 0.0 and off_center < 0.71.to_radians() * target.length()
  if places == 6 { expect off_center < 1e-6 }
}
