import random
import ./camera { Decimals }
import ./chance { pick }
import ./fixtures { Wall }
import ./layout { Layout }
import ./model
import ./rig { Optics }
import ./scenes { Placing }

const usual = Rig {
  optics: Optics { width: 100, height: 100, focal: 1000.0 },
  max_angle: 80,
  pixel_size: 0.01,
  clearance: 3.0,
}

fn distances_of(approach: Approach) -> Text {
  approach.distances.map(distance => distance.to_fixed(2)).join(" ")
}

test "the tries go from just outside the clearance to nearly as far as is fine enough" {
  ways = approaches(usual)
  expect ways.size == 33 and distances_of(ways[0]) == "3.00 3.36 4.80 6.86 8.00 9.80"
  expect distances_of(ways[17]) == "3.00 3.40 4.85 6.93"
  expect approaches(Rig { ..usual, clearance: 10.5 }).all(way => way.distances.is_empty())
}

test "there's one more try at each end where rounding could spoil it" {
  (places, distances) = each(
    (0, "3.00 3.36 3.87 4.80 6.86 8.00 9.13 9.80"),
    (1, "3.00 3.09 3.36 4.80 6.86 8.00 9.80"),
    (3, "3.00 3.36 4.80 6.86 8.00 9.80"),
  )
  expect distances_of(approaches(Rig { ..usual, decimals: places })[0]) == distances
}

test "the head-on try is kept if rounding could take it outside the clearance" {
  rig = Rig { ..usual, clearance: 8.4 }
  expect distances_of(approaches(rig)[0]) == "8.41 9.80"
  expect distances_of(approaches(Rig { ..rig, decimals: 0 })[0]) == "8.00 8.41 9.13 9.27 9.80"
}

// The wall's one spot is at the origin, and faces -y.
fn aims_at_wall(others: Str, rig: Rig = usual) -> List<Aim> {
  wall = Wall { x: (-1.0, 1.0), z: (-1.0, 1.0) }.obj()
  flat = Layout(model.parse(wall + others), 1, 1)
  ways = approaches(rig)
  var search = Scout(flat.tree, rig, ways)
  search.aims(Site(flat, flat.regions[0], 0))
}

fn screen(y: F64, size: F64) -> Text {
  "v -{size} {y} -{size}\nv {size} {y} -{size}\nv 0 {y} {size}\nf 5 6 7"
}

test "a spot that's hidden from the front is tried from the sides" {
  aims = aims_at_wall(screen(-1.0, 0.5))
  expect not aims.is_empty() and aims.all(aim => aim.yaw != 0.0 or aim.pitch != 0.0)
}

test "a spot in a narrow space is tried from closer, if the clearance leaves room" {
  expect aims_at_wall(screen(-6.1, 999.0)).any(aim => aim.yaw == 0.0 and aim.pitch == 0.0)
  expect aims_at_wall(screen(-3.5, 999.0)).is_empty()
}

test "a whole distance is found if it's between the clearance and the furthest that's fine enough" {
  (clearance, reach) = (10.0 + 0.1 * F64(each(1..10)), 11.0 + 0.1 * F64(each(1..10)))
  rig = Rig { ..usual, max_angle: 1, pixel_size: reach / 1000.0, clearance, decimals: 0 }
  aims = aims_at_wall("", rig)
  expect not aims.is_empty()
  expect aims.all(aim => rig.pose(aim).position() == space.vector(0.0, -11.0, 0.0))
}

// Makes every try in full.
fn plain_aims(tree: Tree, rig: Rig, site: Site) -> List<Aim> {
  normal = site.facet.normal
  level = space.vector(-normal.y, normal.x, 0.0).normalize_or_zero()
  approaches(rig)
    .flat_map(way => {
      direction = level * way.parts.x + normal.cross(level) * way.parts.y + normal * way.parts.z
      way.distances.map(distance => Aim.from(site.position(), direction, distance))
    })
    .filter(aim => rig.mends(tree, rig.pose(aim), site))
}

fn check_shortcuts(seed: u64, decimals: Decimals?) {
  var rng = random.new(seed)
  placing = Placing { scale: pick(edit rng, [1.0, 1e-3, 1e3]), origin: space.cube(0.0) }
  scene = scenes.any_valid_scene(edit rng, placing) else return
  (flat, rig) = (scene.layout(), Rig { ..scenes.any_rig(edit rng, scene), decimals })
  (region, ways) = (flat.regions[rng.below(flat.regions.size)], approaches(rig))
  var search = Scout(flat.tree, rig, ways)
  first = rng.below(region.spot_count)
  for spot in first..min(first + 4, region.spot_count) {
    site = Site(flat, region, spot)
    expect search.aims(site) == plain_aims(flat.tree, rig, site)
  }
}

test "the shortcuts rule out no try that would mend the spot" (seed: u64) {
  set_time_limit(120s)
  check_shortcuts(seed, none)
}

test "nor do they rule out one that would mend it once it's rounded" (seed: u64, places: Decimals) {
  set_time_limit(120s)
  check_shortcuts(seed, places)
}
