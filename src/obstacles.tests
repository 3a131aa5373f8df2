import random
import vectors { vec3 }
import extra/space/shapes
import ./model
import ./scenes { Placing, any_point }
import ./tree

fn distance_to(point: Vector, last_corner: Vector = vec3(0.0, 4.0, 0.0)) -> F64 {
  distance(point, [vec3(0.0, 0.0, 0.0), vec3(4.0, 0.0, 0.0), last_corner])
}

test "the nearest part of a triangle may be its face, an edge or a corner" {
  expect distance_to(vec3(1.0, 1.0, -2.0)) == 2.0
  expect distance_to(vec3(2.0, -3.0, 4.0)) == 5.0
  expect distance_to(vec3(7.0, -4.0, 0.0)) == 5.0
}

test "a triangle with no area is still there" {
  expect distance_to(vec3(6.0, 3.0, 4.0), vec3(8.0, 0.0, 0.0)) == 5.0
  expect distance_to(vec3(9.0, 0.0, 0.0), vec3(4.0, 0.0, 0.0)) == 5.0
}

test "a point that's just the clearance away is clear" {
  (floor, _) = tree.arrange(model.parse("v -9 -9 0\nv 9 -9 0\nv 0 9 0\nf 1 2 3"))
  expect intruder(floor, vec3(0.0, 0.0, 2.0), 2.0) is none
  expect intruder(floor, vec3(0.0, 0.0, 2.0), 2.000_001) is not none
  expect intruder(floor, vec3(0.0, 0.0, 0.0), 1e-300) is not none
}

fn any_tree(edit rng: random.Rng) -> Tree {
  scene = scenes.any_scene(edit rng, Placing { scale: 1.0, origin: space.cube(0.0) })
  tree.arrange(model.parse(scene.obj)).0
}

test "there's an intruder just if the library finds a triangle that near" (seed: u64) {
  var rng = random.new(seed)
  clutter = any_tree(edit rng)
  for _ in 0..20 {
    point = any_point(edit rng, 4.0)
    nearest = List
        .filled_by(clutter.triangles.size, index => {
          [a, b, c] = clutter.corners(index)
          (shapes.closest_point_on_triangle(point, a, b, c) - point).length()
        })
        .min()
      else panic("a scene has a tube")

    expect intruder(clutter, point, nearest - 1e-7) is none
    expect intruder(clutter, point, nearest + 1e-7) is not none
  }
}

test "there's a blocker just if the library's ray passes through a triangle" (seed: u64) {
  var rng = random.new(seed)
  clutter = any_tree(edit rng)
  for _ in 0..20 {
    (origin, direction) = (any_point(edit rng, 3.0), any_point(edit rng, 1.0).normalize_or_zero())
    line = shapes.Ray.new(origin, direction) else continue
    is_blocked = List
      .filled_by(clutter.triangles.size, index => clutter.corners(index))
      .any(([a, b, c]) => {
        line.intersect_triangle(a, b, c) is some(at) and 0.5 < at < 3.0
      })

    expect (blocker(clutter, Ray { origin, direction, near: 0.5, far: 3.0 }) is not none)
      == is_blocked
  }
}
