import random
import ./overlap { Overlap }
import ./picture { Color, Picture }
import ./scenes { Scene }
import ./surveys
import ./view

test "a photo leaves needed just the spots that a survey with it leaves marked" (seed: u64) {
  set_time_limit(120s)
  var rng = random.new(seed)
  placing = scenes.any_placing(edit rng)
  Scene { obj, poses, photos: masked, width, height, max_angle } =
    scenes.any_scene(edit rng, placing)
  (size, taken) = (scenes.any_pixel_size(edit rng, placing), rng.below(poses.size))
  photos = masked[..taken] + masked[taken..].map(photo => {
    Picture { ..photo, pixels: photo.pixels.map(color => Color { ..color, alpha: 255 }) }
  })

  before = surveys.run(
    obj,
    poses[..taken],
    photos[..taken],
    width,
    height,
    max_angle,
    size,
  ) catch Overlap(_) {
    return
  }

  var left = of(before)
  for i in taken..poses.size {
    shot = Shot(poses[i], surveys.format_of(:decoded(photos[i])), max_angle)
    mend(edit left, before.layout, shot, view.detail_at(size))
  }

  after = surveys.run(obj, poses, photos, width, height, max_angle, size)
  expect left == of(after) and count(left) == after.tally().unseen + after.tally().coarse
}
