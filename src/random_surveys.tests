// Compares whole surveys of random scenes with the plain version.
import random
import ./jpeg/jpeg { Division }
import ./jpeg/loading
import ./jpeg/plain
import ./jpeg/writing
import ./model
import ./overlap { Overlap }
import ./photo { Photo }
import ./picture { Color }
import ./scenes { Scene, any_scene }
import ./surveys { pixels_of }

type Outcome = drawn(List<Color>) | refused(Overlap)

fn outcome(survey: fn() -> List<Color> fails Overlap | model.Error) -> Outcome {
  Outcome.drawn(survey() catch Overlap(overlap) { return :refused(overlap) })
}

test "a survey gives the plain version's picture" (seed: u64) {
  set_time_limit(120s)
  var rng = random.new(seed)
  scene = any_scene(edit rng)
  expect outcome(() => pixels_of(scene.survey())) == outcome(() => scene.plain_picture())
}

test "so does one that's held to a pixel size" (seed: u64) {
  set_time_limit(120s)
  var rng = random.new(seed)
  var scene = any_scene(edit rng)
  scene.pixel_size = scenes.any_pixel_size(edit rng, scene)
  expect outcome(() => pixels_of(scene.survey())) == outcome(() => scene.plain_picture())
}

// The plain side decodes every block of every photo, and the real one only the tiles that win.
test "a survey of JPEGs gives the plain decoder's and the plain survey's picture" (seed: u64) {
  set_time_limit(120s)
  var rng = random.new(seed)
  scene = any_scene(edit rng)
  files = scene.photos.map(photo => {
    style = writing.any_style(edit rng)
    writing.any_jpeg(edit rng, photo.width, photo.height, style)
  })

  photos = files.map(file => {
    division = Division {
      piece_size: 1 + file.size / (1 + rng.below(3)),
      is_skimmed: rng.below(4) > 0,
    }

    Photo.coded(loading.loaded(file, division))
  })

  decoded = Scene { ..scene, photos: files.map(file => plain.decode(file)) }
  expect outcome(() => pixels_of(scene.survey_of(photos))) == outcome(() => decoded.plain_picture())
}
