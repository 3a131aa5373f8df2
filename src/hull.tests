import random { Rng }
import ./camera { Camera }
import ./chance { pick }
import ./frame { Frustum, Window }
import ./rig { Aim, Optics, Rig }
import ./scenes { any_point }

fn hull_of(corners: [Vector; 3]) -> Hull { Hull(corners, corners, [[0, 1, 2]]) }

// The middle pixel of a photo that's aimed at a point, as deep as that point.
fn frustum_to(point: Vector, direction: Vector, distance: F64) -> Frustum {
  rig = Rig {
    optics: Optics { width: 99, height: 99, focal: 1000.0 },
    max_angle: 85,
    pixel_size: 1.0,
    clearance: 1.0,
  }

  lens = Camera(rig.pose(Aim.from(point, direction, distance)), 99, 99)
  Frustum(lens, Window { left: 49, top: 49, right: 49, bottom: 49 }, lens.place(point).z)
}

fn any_direction(edit rng: Rng) -> Vector {
  if rng.below(3) == 0 {
    pick(edit rng, space.axes)
  } else {
    any_point(edit rng, 1.0).normalize_or_zero()
  }
}

test "a hull has each corner of a triangle, however thin, long or far away that is" (seed: u64) {
  var rng = random.new(seed)
  first = any_point(edit rng, pick(edit rng, [0.0, 1e7, 1e11]))
  along = any_direction(edit rng) * pick(edit rng, [0.0, 1e-160, 1.0, 80.0, 1e11])
  aside = any_direction(edit rng) * pick(edit rng, [0.0, 1e-15, 1e-6, 1.0])
  corners = [first, first + along, first + along * rng.float() + aside]
  box = hull_of(corners)
  for corner in corners {
    direction = any_direction(edit rng)
    expect box.distance(corner) == 0.0
    expect frustum_to(corner, direction, pick(edit rng, [1.0, 1e9])).may_touch_hull(box)
  }
}

// Surveys check that a hull hides nothing. This checks that it saves the work.
test "a long face's hull leaves out what's beside its middle, at any slope" (seed: u64) {
  var rng = random.new(seed)
  along = any_direction(edit rng)
  aside = along.cross(any_point(edit rng, 1.0)).normalize_or_zero()
  box = hull_of([along * -40.0, along * 40.0, along * 40.0 - aside * each(0.0, 0.01)])
  expect box.distance(aside) > 0.9
  expect not frustum_to(aside * 0.1, along.cross(aside), 8.0).may_touch_hull(box)
}
