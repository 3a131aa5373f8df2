import ./camera { Pose }
import ./depth { Ceiling }
import ./fixtures { pose_at }
import ./frame { Window }

// The photo is 100 by 40, and looks along +y from the origin.
fn view_of_wall() -> View {
  pose = pose_at(0.0, 0.0, 0.0, focal: 20.0)
  View(Camera(pose, 100, 40), 85)
}

// Spots on a wall that's 2 away, one for each column from 50 on. Each has a detail of 100.
fn pixels_for(count: Size, promise: Promise, facing: F64 = -1.0) -> Pixels? {
  facet = Facet {
    anchor: space.vector(0.05, 2.0, -0.05),
    column: 0.0,
    row: 0.0,
    per_column: space.vector(0.1, 0.0, 0.0),
    per_row: space.vector(0.0, 0.0, -0.1),
    normal: space.vector(0.0, facing, 0.0),
  }

  var spots = Points(), wanted = Pixels {}
  spots.place(facet, 0, [Run(0, u16(count - 1))], count, view_of_wall().camera)
  if spots.add_promised(view_of_wall(), promise, edit wanted) { wanted } else { none }
}

fn promise_of(floor: F32 = 99.0, right: Int = 999, depth: F64 = 2.0, slope: F64 = 0.0) -> Promise {
  window = Window { left: 0, top: 0, right, bottom: 39 }
  ceiling = Ceiling { per_x: slope, per_y: 0.0, at_origin: 0.5 - 50.0 * slope }
  Promise { floor, search: Search { window, depth, ceiling } }
}

test "a promise that's kept gives each spot's pixel, even at the frame's edge" {
  count = each(1, 16, 17, 50)
  expect pixels_for(count, promise_of())
    == Pixels { columns: List.filled_by(count, i => u32(50 + i)), rows: List.filled(count, 20) }
}

test "a promise that's broken in any way is noticed, if only at the last spot" {
  expect pixels_for(17, promise_of(), facing: 1.0) is none
  expect pixels_for(51, promise_of()) is none
  expect pixels_for(17, promise_of(floor: 101.0)) is none
  expect pixels_for(17, promise_of(right: 65)) is none
  expect pixels_for(17, promise_of(depth: 1.9)) is none
  expect pixels_for(16, promise_of(slope: 0.0015)) is not none
  expect pixels_for(17, promise_of(slope: 0.0015)) is none
}
