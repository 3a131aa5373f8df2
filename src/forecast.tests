// random_surveys.tests checks that a forecast changes no map. These check that it saves the work.
import ./fixtures { Wall, pose_at }
import ./model

// A wall of two squares, which faces -y.
const wall = Wall { x: (-2.0, 0.0), z: (-1.0, 1.0), u: (0.0, 0.5) }.obj()
  + Wall { x: (0.0, 2.0), z: (-1.0, 1.0), u: (0.5, 1.0) }.obj()

fn shot_from(distance: F64, may_be_masked: Bool = false) -> Shot {
  pose = pose_at(0.0, -distance, 0.0, focal: 500.0)

  Shot(pose, Format { width: 1000, height: 1000, may_be_masked }, view.widest_angle)
}

// Returns how many of the four shards are settled, and which photos have anything to paint.
fn summary(obj: Str, shots: [Shot]) -> (Int, List<Size>) {
  layout = Layout(model.parse(obj), 40, 20)
  Forecast { outlooks, visits, .. } = Forecast(layout, layout.regions[0], shots, none)
  (outlooks.count(outlook => outlook.is_settled), visits.map(visit => visit.photo))
}

test "a far better photo settles the wall, and the others are passed over" {
  expect summary(wall, [shot_from(20.0), shot_from(5.0), shot_from(-5.0)]) == (4, [1])
}

test "nothing is settled by a tie, or by a photo that may be masked" {
  expect summary(wall, [shot_from(5.0), shot_from(5.0)]) == (0, [0, 1])
  expect summary(wall, [shot_from(5.0, may_be_masked: true), shot_from(20.0)]) == (0, [0, 1])
}

test "a shard that's partly hidden isn't settled" {
  wire = "v 0.5 -2 -9\nv 0.5001 -2 -9\nv 0.5 -2 9\nf -3 -2 -1\n"
  expect summary("{wall}{wire}", [shot_from(5.0)]) == (2, [0])
}

test "one speck in the way is enough" {
  speck = "v 0.5 -2 0.1\nv 0.5001 -2 0.1\nv 0.5 -2 0.1001\nf -3 -2 -1\n"
  expect summary("{wall}{speck}", [shot_from(5.0)]) == (2, [0])
}
