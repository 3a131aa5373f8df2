import random
import vectors { vec3 }
import ./needs
import ./overlap { Overlap }
import ./scenes { Scene }
import ./surveys

test "a photo mends a spot by itself just if it does so among all the others" (seed: u64) {
  set_time_limit(120s)
  var rng = random.new(seed)
  placing = scenes.any_placing(edit rng)
  Scene { obj, poses, photos, width, height, max_angle } = scenes.any_scene(edit rng, placing)
  pixel_size = scenes.any_pixel_size(edit rng, placing)
  map = surveys.run(obj, [], [], width, height, max_angle, pixel_size) catch Overlap(_) { return }
  (pose, photo) = (poses[0], photos[0])
  kit = Rig {
    width: photo.width,
    height: photo.height,
    focal: pose.focal,
    max_angle,
    pixel_size,
    clearance: 1e-300,
  }

  if not kit.allows(map.layout.tree, pose) { return }

  var left = needs.of(map)
  needs.mend(edit left, map.layout, kit.shot(pose), view.detail_at(pixel_size))
  for index, region in map.layout.regions {
    for _ in 0..100 {
      spot = rng.below(region.spot_count)
      expect kit.mends(map.layout.tree, pose, Site(map.layout, region, spot))
        != left[index].spots.has(u32(spot))
    }
  }
}

test "an aim has its target in the middle of the frame, from any direction" (seed: u64) {
  var rng = random.new(seed)
  direction = each(
    scenes.any_point(edit rng, 1.0).normalize_or_zero(),
    vec3(0.0, 0.0, 1.0),
    vec3(0.0, 0.0, -1.0),
  )
  target = scenes.any_point(edit rng, 9.0)
  kit = Rig { width: 9, height: 9, focal: 9.0, max_angle: 85, pixel_size: 1.0, clearance: 1.0 }
  lens = Camera(kit.pose(Aim.from(target, direction, 5.0)), 9, 9)
  expect (lens.position - target - direction * 5.0).length() < 1e-12
  expect (lens.place(target) - vec3(0.0, 0.0, 5.0)).length() < 1e-12
}
