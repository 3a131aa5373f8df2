// Compares whole surveys of random scenes with the plain version.
import random
import ./model
import ./overlap { Overlap }
import ./picture { Color }
import ./plain_survey
import ./scenes { Scene, any_placing, any_scene }
import ./surveys

type Outcome = drawn(List<Color>) | refused(Overlap)

fn outcome(survey: fn() -> List<Color> fails Overlap | model.Error) -> Outcome {
  Outcome.drawn(survey() catch Overlap(overlap) { return :refused(overlap) })
}

test "a survey gives the plain version's picture" (seed: u64) {
  set_time_limit(120s)
  var rng = random.new(seed)
  placing = any_placing(edit rng)
  Scene { obj, poses, photos, width, height, max_angle: angle } = any_scene(edit rng, placing)
  expect outcome(() => surveys.pixels_of(surveys.run(obj, poses, photos, width, height, angle)))
    == outcome(() => plain_survey.picture_of(model.parse(obj), poses, photos, width, height, angle))
}
