// Compares whole surveys of random scenes with the plain version.
import random
import ./jpeg/jpeg { Division }
import ./jpeg/loading
import ./jpeg/plain
import ./jpeg/writing
import ./model
import ./overlap { Overlap }
import ./photo { Photo }
import ./picture { Color }
import ./plain_survey
import ./scenes { Scene, any_placing, any_scene }
import ./surveys

type Outcome = drawn(List<Color>) | refused(Overlap)

fn outcome(survey: fn() -> List<Color> fails Overlap | model.Error) -> Outcome {
  Outcome.drawn(survey() catch Overlap(overlap) { return :refused(overlap) })
}

test "a survey gives the plain version's picture" (seed: u64) {
  set_time_limit(120s)
  var rng = random.new(seed)
  placing = any_placing(edit rng)
  Scene { obj, poses, photos, width, height, max_angle: angle } = any_scene(edit rng, placing)
  expect outcome(() => surveys.pixels_of(surveys.run(obj, poses, photos, width, height, angle)))
    == outcome(() => plain_survey.picture_of(model.parse(obj), poses, photos, width, height, angle))
}

test "so does one that's held to a pixel size" (seed: u64) {
  set_time_limit(120s)
  var rng = random.new(seed)
  placing = any_placing(edit rng)
  Scene { obj, poses, photos, width, height, max_angle: angle } = any_scene(edit rng, placing)
  size = scenes.any_pixel_size(edit rng, placing)
  expect outcome(
    () => surveys.pixels_of(surveys.run(obj, poses, photos, width, height, angle, size))
  )
    == outcome(
      () => plain_survey.picture_of(model.parse(obj), poses, photos, width, height, angle, size)
    )
}

// The plain side decodes every block of every photo, and the real one only the tiles that win.
test "a survey of JPEGs gives the plain decoder's and the plain survey's picture" (seed: u64) {
  set_time_limit(120s)
  var rng = random.new(seed)
  placing = any_placing(edit rng)
  Scene { obj, poses, photos: sizes, width, height, max_angle } = any_scene(edit rng, placing)
  files = sizes.map(size => {
    style = writing.any_style(edit rng)
    writing.any_jpeg(edit rng, size.width, size.height, style)
  })

  photos = files.map(file => {
    division = Division {
      piece_size: 1 + file.size / (1 + rng.below(3)),
      is_skimmed: rng.below(4) > 0,
    }

    Photo.coded(loading.loaded(file, division))
  })

  pictures = files.map(file => plain.decode(file))
  expect outcome(
    () => surveys.pixels_of(surveys.run_on(obj, poses, photos, width, height, max_angle))
  )
    == outcome(
      () => plain_survey.picture_of(model.parse(obj), poses, pictures, width, height, max_angle)
    )
}
