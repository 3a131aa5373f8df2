import ./camera { Pose }
import ./picture { Color, Picture }
import ./surveys

// Counts the spots that one photo from `eye` gives a color, and those that it doesn't. The camera
// looks at the origin.
fn seen_from(obj: Str, eye: Vector) -> (Int, Int) {
  (yaw, pitch) =
    ((-eye.x).atan2(-eye.y).to_degrees(), (-eye.z).atan2(eye.xy().length()).to_degrees())
  pose = Pose { photo: "", x: eye.x, y: eye.y, z: eye.z, yaw, pitch, roll: 0.0, focal: 40.0 }
  gray = Color { red: 9, green: 9, blue: 9 }
  photo = Picture { width: 64, height: 64, pixels: List.filled(64 * 64, gray) }
  tally = surveys.run(obj, [pose], [photo], 16, 16).tally()
  (tally.seen, tally.unseen)
}

// It faces -y, and its second corner is only off the diagonal by rounding.
fn sliver_quad(second_corner: Str, first_flat_point: Str) -> Text {
  "v -1 0 -1\nv {second_corner}\nv 1 0 1\nv -1 0 1\n"
    + "vt {first_flat_point}\nvt 1 0\nvt 1 1\nvt 0 1\nf 1/1 2/2 3/3 4/4"
}

test "a sliver that rounding has turned over or tipped up is only seen from its face's front" {
  obj = each(
    sliver_quad("-0.000001 0 0.000001", "0.7 0.7"),
    sliver_quad("0.000001 0.000004 0", "0 0"),
  )
  expect seen_from(obj, space.vector(2.0, 3.0, -2.0)).0 == 0
  expect seen_from(obj, space.vector(-2.0, 3.0, 2.0)).0 == 0
  expect seen_from(obj, space.vector(0.0, -4.0, 0.0)).1 == 0
}
