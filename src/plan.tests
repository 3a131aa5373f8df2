import random
import extra/space/shapes
import ./camera { Decimals }
import ./chance { pick }
import ./fixtures { Wall, first_quad, square_layout }
import ./picture { Picture }
import ./pictures { gray, magenta, yellow }
import ./rig { Aim, Optics }
import ./scenes { Scene }
import ./surveys
import ./tree
import ./triple

fn blank_photo(rig: Rig) -> Picture { pictures.filled(rig.optics.width, rig.optics.height, gray) }

// Which pixels the plain survey marks.
fn marks(scene: Scene) -> List<Bool> {
  scene.plain_picture().map(color => color == magenta or color == yellow)
}

// Which it would mark if this were its only photo.
fn marks_with_only(pose: Pose, rig: Rig, scene: Scene) -> List<Bool> {
  marks(Scene { ..scene, poses: [pose], photos: [blank_photo(rig)] })
}

// Plans a survey, and returns the plan as its file gives it.
fn written_plan(map: Coverage, rig: Rig) -> Plan {
  var found = make(map, rig)
  for number, edit pose in found.poses { pose.photo = "{number}" }
  Plan { ..found, poses: camera.parse_poses(camera.list_text(found.poses, rig.decimals)) }
}

// Checks that a random scene's plan keeps its clearance, wastes no photo, leaves the number that it
// says, and leaves no spot that the head-on photo would mend. Only the plain survey says what a
// photo mends. Returns the plan.
fn checked_plan(seed: u64, decimals: Decimals? = none) -> Plan {
  var rng = random.new(seed)
  drawn = scenes.any_scene(edit rng)
  rig = Rig { ..scenes.any_rig(edit rng, drawn), decimals }
  scene = Scene { ..drawn, width: 12, height: 8, pixel_size: rig.pixel_size }.if_valid()
    else return Plan { poses: [], left: 0 }

  map = scene.survey()
  (found, tree) = (written_plan(map, rig), map.layout.tree)
  var marked = marks(scene)
  for pose in found.poses {
    expect pose.roll == 0.0 and pose.pitch.abs() <= 90.0 and pose.problem() is none
    expect nearest_distance(tree, pose) >= rig.clearance * (1.0 - 1e-9)

    (before, alone) = (marked, marks_with_only(pose, rig, scene))
    marked = List.filled_by(before.size, i => before[i] and alone[i])
    expect marked != before
  }

  photos = scene.photos + List.filled(found.poses.size, blank_photo(rig))
  tally = Scene { ..scene, poses: scene.poses + found.poses, photos }.survey().tally()
  expect found.left == marked.count(is_marked => is_marked)
    and found.left == tally.unseen + tally.coarse

  // At the furthest placings, positions round by more than a pixel, so no photo is quite head-on.
  if space.bulk(scene.placing.origin) > 1e9 * scene.placing.scale { return found }
  for region in map.layout.regions {
    for spot in 0..region.spot_count {
      site = Site(map.layout, region, spot)
      pixel = site.row * scene.width + site.column()
      if not marked[pixel] { continue }
      head_on = rig.pose(
        Aim.from(site.position(), site.facet.normal, 0.8 * rig.pixel_size * rig.optics.focal)
      )
      expect nearest_distance(tree, head_on) < rig.clearance
        or marks_with_only(head_on, rig, scene)[pixel]
    }
  }

  found
}

fn nearest_distance(tree: tree.Tree, pose: Pose) -> F64 {
  List
      .filled_by(tree.triangles.size, index => {
        [a, b, c] = triple.each_corner(tree.corners(index), corner => corner - pose.position())
        shapes.closest_point_on_triangle(space.cube(0.0), a, b, c).length()
      })
      .min()
    else F64.infinity()
}

test "a plan keeps its clearance, wastes no photo, and leaves just what it says and may" (
  seed: u64,
) {
  set_time_limit(120s)
  _ = checked_plan(seed)
}

test "so does a rounded plan" (seed: u64, places: Decimals) {
  set_time_limit(120s)
  _ = checked_plan(seed, places)
}

// Scenes in which nothing could be planned would pass those tests.
test "some of those plans have several photos, and still leave spots" {
  set_time_limit(120s)

  // The tiny scenes have no position with few decimals, so that takes more of them.
  (decimals, count): (Decimals?, Int) = each((none, 20), (6, 20), (2, 40), (0, 40))
  plans = List.filled_by(count, seed => checked_plan(u64(seed), decimals))
  expect plans.count(found => found.poses.size >= 3 and found.left > 0) >= 3
}

// An upright panel that's 40 long and 2 high, turned about its left edge.
fn long_panel(turn: F64) -> Text {
  (x, y) = (40.0 * turn.to_radians().cos(), 40.0 * turn.to_radians().sin())
  "v 0 0 0\nv {x} {y} 0\nv {x} {y} 2\nv 0 0 2\n{square_layout}{first_quad}"
}

const drone = Rig {
  optics: Optics { width: 5472, height: 3648, focal: 5472.0 },
  max_angle: 85,
  pixel_size: 0.002,
  clearance: 3.0,
}

fn plan_for(obj: Str, width: Int, height: Int, rig: Rig) -> Plan {
  written_plan(surveys.run(obj, [], [], width, height, rig.max_angle, rig.pixel_size), rig)
}

test "a long panel takes few photos, and always the same ones" {
  (obj, (width, height)) = (long_panel(each(0.0, 90.0, 217.0)), each((16, 16), (1000, 50)))
  rig = Rig { ..drone, decimals: each(none, 0, 2) }
  found = plan_for(obj, width, height, rig)
  expect found.poses.size <= 8 and found.left == 0
  expect plan_for(obj, width, height, rig) == found
}

test "a panel that fits in the frame with a fifth to spare takes one photo" {
  found = plan_for(long_panel(0.0), 200, 10, Rig { ..drone, pixel_size: 0.009 })
  expect found.poses.size == 1 and found.left == 0
}

test "whole degrees leave no spot, even if the frame is a tenth of a degree wide" {
  rig = Rig { ..drone, optics: Optics { width: 200, height: 200, focal: 1e5 }, decimals: 2 }
  expect plan_for(long_panel(217.4), 8, 2, rig).left == 0
}

const extremes: List<F64> = [-1e12, -1.0, 0.0, 1e-300, 1e-6, 1.0, 1e12]

// The plan's photos are only surveyed if they're small enough to make.
test "a plan is made, and is true, for numbers at the ends of what's allowed" (seed: u64) {
  set_time_limit(120s)
  var rng = random.new(seed), obj = Wall { x: (0.0, 40.0), z: (0.0, 2.0) }.points()
  for _ in 0..3 {
    obj.add("v {List.filled_by(3, _ => "{pick(edit rng, extremes)}").join(" ")}\n")
  }

  obj.add("f 1/1 2/2 3/3\nf 5/1 6/3 7/4")

  sizes = [1e-300, 1e-6, 0.01, 0.01, 1.0, 1e9, F64.max_value()]
  rig = Rig {
    optics: Optics {
      width: pick(edit rng, [1, 2, 50, (1 << 31) - 1]),
      height: pick(edit rng, [1, 2, 50, 50]),
      focal: pick(edit rng, [1.0, 100.0, 1e6]),
    },
    max_angle: pick(edit rng, [1, 85]),
    pixel_size: pick(edit rng, sizes),
    clearance: pick(edit rng, sizes),
    decimals: each(none, 0, 6),
  }

  found = plan_for(obj, 4, 4, rig)
  expect found.poses.all(pose => pose.problem() is none) and found.poses.size + found.left <= 16
  if rig.optics.width > 50 { return }
  photos = List.filled(found.poses.size, blank_photo(rig))
  tally = surveys.run(obj, found.poses, photos, 4, 4, rig.max_angle, rig.pixel_size).tally()
  expect tally.unseen + tally.coarse == found.left
}
