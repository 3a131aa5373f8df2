import math { tau }
import random { Rng }
import ./chance { pick }
import ./fixtures { pose_at }
import ./model
import ./pictures { gray }
import ./scenes { any_point }
import ./surveys
import ./view

expect most_tilt + view.widest_angle <= 90

// Counts the spots that one photo from `eye` gives a color, and those that it doesn't. The camera
// looks at the origin.
fn seen_from(obj: Str, eye: Vector) -> (Int, Int) {
  (yaw, pitch) =
    ((-eye.x).atan2(-eye.y).to_degrees(), (-eye.z).atan2(eye.xy().length()).to_degrees())
  pose = pose_at(eye.x, eye.y, eye.z, focal: 40.0, yaw: yaw, pitch: pitch)
  tally = surveys.run(obj, [pose], [pictures.filled(64, 64, gray)], 16, 16).tally()
  (tally.seen, tally.unseen)
}

// It faces -y, and its second corner is only off the diagonal by rounding.
fn sliver_quad(second_corner: Str, first_flat_point: Str) -> Text {
  "v -1 0 -1\nv {second_corner}\nv 1 0 1\nv -1 0 1\n"
    + "vt {first_flat_point}\nvt 1 0\nvt 1 1\nvt 0 1\nf 1/1 2/2 3/3 4/4"
}

test "a sliver that rounding has turned over or tipped up is only seen from its face's front" {
  obj = each(
    sliver_quad("-0.000001 0 0.000001", "0.7 0.7"),
    sliver_quad("0.000001 0.000004 0", "0 0"),
  )
  expect seen_from(obj, space.vector(2.0, 3.0, -2.0)).0 == 0
  expect seen_from(obj, space.vector(-2.0, 3.0, 2.0)).0 == 0
  expect seen_from(obj, space.vector(0.0, -4.0, 0.0)).1 == 0
}

test "a triangle with no area at all has no spots" {
  obj = sliver_quad("0 0 0", "0 0")
  expect seen_from(obj, space.vector(0.0, 4.0, 0.0)) == (0, 120)
  expect seen_from(obj, space.vector(0.0, -4.0, 0.0)) == (120, 0)
}

// A face around the origin that goes counterclockwise from `across` to `up`. Its sides may have
// more corners along them, in line or slightly dented. Its layout is round, with or without a dent,
// so that even a sliver has spots.
fn any_flat_face(edit rng: Rng, across: Vector, up: Vector) -> Text {
  (sides, most_pieces) = (3 + rng.below(3), 1 + rng.below(4))
  ends = List.filled_by(sides, i => {
    angle = tau * (F64(i) + 0.4 * rng.float()) / F64(sides)
    across * angle.cos() + up * angle.sin()
  })

  var outline = List<Vector>()
  for i, from in ends {
    pieces = 1 + rng.below(most_pieces)
    for step in 0..pieces {
      dent = pick(edit rng, [0.0, 0.0, 0.0, 0.0, 1e-5, 1e-3])
      outline.push(from.mix(ends[(i + 1) % sides], F64(step) / F64(pieces)) * (1.0 - dent))
    }
  }

  (decimals, start) = (pick(edit rng, [6, 9]), rng.below(outline.size))
  dented = rng.below(2 * outline.size)
  var obj = "", face = "f"
  for i in 0..outline.size {
    point = outline[(start + i) % outline.size]
    obj.add("v {[point.x, point.y, point.z].map(part => part.to_fixed(decimals)).join(" ")}\n")
    (angle, radius) = (tau * F64(i) / F64(outline.size), if i == dented { -0.05 } else { 0.5 })
    obj.add("vt {0.5 + radius * angle.cos()} {0.5 + radius * angle.sin()}\n")
    face.add(" {i + 1}/{i + 1}")
  }

  obj + face
}

test "a flat face is seen from its front, and no part of it from behind" (seed: u64) {
  var rng = random.new(seed)
  front = any_point(edit rng, 1.0).normalize_or_zero()
  across = front.cross(any_point(edit rng, 1.0)).normalize_or_zero()
  up = front.cross(across)
  obj = any_flat_face(edit rng, across, up)
  (_, missed) = seen_from(obj, front * 4.0) catch model.Error { problem: :concave_face, .. } {
    return
  }

  expect missed == 0
  for _ in 0..6 {
    (angle, behind) = (tau * rng.float(), pick(edit rng, [0.01, 1.0, 9.0]))
    expect seen_from(obj, (across * angle.cos() + up * angle.sin()) * 4.0 - front * behind).0 == 0
  }
}

test "each half of a crossed quad with no width faces its own way" {
  obj = "v -1 0 0\nv 1 0 0\nv 1 0 0.000002\nv -1 0 -0.000001\nf 1 2 3 4"
  expect model.parse(obj).normals.is_empty()
}

// The ray tracer takes slivers' normals on trust, so it wouldn't notice one too many.
test "a bent quad's triangles face their own ways, if they're thicker than rounding" {
  obj = sliver_quad(each("0.0001 0.001 0", "0.001 0.01 0", "1 1 -1"), "0 0")
  expect model.parse(obj).normals.is_empty()
}
