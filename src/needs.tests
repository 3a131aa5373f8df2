import random
import ./scenes { Scene }
import ./surveys
import ./view

test "a photo leaves needed just the spots that a survey with it leaves marked" (seed: u64) {
  set_time_limit(120s)
  var rng = random.new(seed)
  var scene = scenes.any_valid_scene(edit rng) else return
  (size, taken) = (scenes.any_pixel_size(edit rng, scene), rng.below(scene.poses.size))
  scene.pixel_size = size

  // The rest stand for planned photos, which have nothing masked out.
  for edit photo in scene.photos[taken..] {
    for edit color in photo.pixels { color.alpha = 255 }
  }

  before = Scene { ..scene, poses: scene.poses[..taken], photos: scene.photos[..taken] }.survey()
  var left = of(before)
  for i in taken..scene.poses.size {
    shot = Shot(scene.poses[i], surveys.format_of(:decoded(scene.photos[i])), scene.max_angle)
    mend(edit left, before.layout, shot, view.detail_at(size))
  }

  after = scene.survey()
  expect left == of(after) and count(left) == after.tally().unseen + after.tally().coarse
}
