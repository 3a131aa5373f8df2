// Checks each of the forecast's bounds at every spot that it's meant to hold for. A whole survey
// would only show a bound that's off if it happened to change a winner.
import random
import ./forecast { Shot }
import ./scenes
import ./surveys
import ./view { Glimpse, Stride }

// Calls `visit` with each shard of a random scene, each shot, the bound on that shot's detail, and
// its glimpse of each spot.
fn each_view(seed: u64, visit: fn(Plate, Shot, F32?, [Glimpse?])) {
  var rng = random.new(seed)
  scene = scenes.any_valid_scene(edit rng) else return
  layout = scene.layout()
  for number, pose in scene.poses {
    shot = Shot(pose, surveys.format_of(:decoded(scene.photos[number])), scene.max_angle)
    for region in layout.regions {
      for shard in region.shards {
        var glimpses = List<Glimpse?>()
        for row, run in region.runs_of(shard) {
          stride = Stride(layout.facet(shard), run, shard.top + row, shot.view.camera)
          for step in 0..run.size() {
            glimpses.push(shot.view.glimpse(stride.spot(i32(step)), stride.normal))
          }
        }

        bound = forecast.bound_on_detail(layout, region, shard, shot)
        visit(forecast.plate_of(layout, shard), shot, bound, glimpses)
      }
    }
  }
}

test "a photo that shows a spot isn't ruled out, and has no more detail than was forecast" (
  seed: u64,
) {
  set_time_limit(120s)
  each_view(seed, (plate, shot, bound, glimpses) => {
    extent = plate.seen_from(shot.view.camera)
    for glimpse in glimpses.filter_map(each => each) {
      expect shot.frustum.may_touch(plate.bounds())
      expect bound is some(most) and 0.0 <= glimpse.detail <= most
      expect is_above(extent.ceiling(shot.view.camera), glimpse)
      expect 1.0 / extent.most_depth() <= glimpse.clear_up_to
    }
  })
}

test "a photo that's sure of a shard shows every spot, in its window and with its floor" (
  seed: u64,
) {
  set_time_limit(120s)
  each_view(seed, (plate, shot, _, glimpses) => {
    extent = plate.seen_from(shot.view.camera)
    floor = extent.least_detail(shot.view) else return
    Window { left, top, right, bottom } = extent.window(shot.view.camera)
    for found in glimpses {
      expect found is some(glimpse)
        and glimpse.detail >= floor
        and left <= glimpse.column <= right
        and top <= glimpse.row <= bottom
    }
  })
}

// Says whether a spot would pass its depth test, with the ceiling itself all over its pixel.
fn is_above(ceiling: Ceiling, glimpse: Glimpse) -> Bool {
  [(0, 0), (0, 1), (1, 0), (1, 1)].all(((right, down)) => {
    (x, y) = (F64(glimpse.column + right), F64(glimpse.row + down))
    ceiling.per_x * x + ceiling.per_y * y + ceiling.at_origin <= glimpse.clear_up_to
  })
}

test "plates side by side have the details that each has alone" (seed: u64) {
  set_time_limit(120s)
  var plates = List<Plate>(), views = List<View>()
  each_view(seed, (plate, shot, _, _) => {
    plates.push(plate)
    views.push(shot.view)
  })

  view = views.last() else return
  alone = plates.map(plate => plate.most_detail(view))
  match most_details(stacks_of(plates), view) {
    some(details) => expect details[..plates.size] == alone
    none => expect alone.all(detail => detail < 0.0)
  }
}
