import ./camera { Pose }
import ./fixtures { Wall, first_quad, pose_at, square_layout }
import ./model
import ./picture { Color, Picture }
import ./pictures { gray, magenta, yellow }
import ./space
import ./surveys { pixels_of }
import ./view

// A wall that fills the map. It's 8 wide and 2 tall, stands at y = 0, and faces -y.
const wall_shape = Wall { x: (-4.0, 4.0), z: (-1.0, 1.0) }
const wall = wall_shape.obj()

fn pose(x: F64, y: F64, yaw: F64 = 0.0, focal: F64 = 50.0) -> Pose {
  pose_at(x, y, 0.0, focal, yaw)
}

// Each pose takes the same photo, but with its own number as the blue.
fn survey(
  obj: Str,
  poses: [Pose],
  photo: Picture = pictures.filled(100, 40, gray),
  max_angle: view.MaxAngle = 85,
  pixel_size: view.PixelSize? = none,
) -> Coverage {
  surveys.run(obj, poses, surveys.numbered(photo, poses.size), 8, 2, max_angle, pixel_size)
}

// Shows the top row, with the number of the photo that each spot came from.
fn Coverage.top_row(self) -> Text {
  pixels_of(self)[..8]
    .map(color => if color.alpha == 0 {
      " "
    } else if color == magenta {
      "."
    } else if color == yellow {
      "~"
    } else {
      "{color.blue}"
    })
    .join("")
}

test "a photo covers what's in its frame" {
  expect survey(wall, []).top_row() == "........"
  expect survey(wall, [pose(0.0, -5.0)]).top_row() == "00000000"
  expect survey(wall, [pose(-3.0, -2.0)]).top_row() == "000....."
  expect survey(wall, [pose(-3.0, -2.0)]).tally() == Tally { mapped: 16, seen: 6, unseen: 10 }
}

test "a spot has the color of the pixel that it lands in" {
  pixels = List.filled_by(4000, i => Color { red: u8(i % 100), green: u8(i / 100), blue: 0 })
  spots = pixels_of(survey(wall, [pose(0.0, -6.0)], Picture { width: 100, height: 40, pixels }))
  expect spots[0] == Color { red: 20, green: 15, blue: 0 }
  expect spots[15] == Color { red: 79, green: 24, blue: 0 }
}

test "a camera sees nothing from behind the wall, or with its back to it" {
  expect survey(wall, [pose(0.0, 5.0, 180.0), pose(0.0, -5.0, 180.0), pose(0.0, 5.0)]).top_row()
    == "........"
}

test "a concave face is seen from its front, and not from its back" {
  dart = "v -4 0 -1\nv 0 0 0\nv 4 0 -1\nv 0 0 1\n{square_layout}{first_quad}"
  expect survey(dart, [pose(0.0, 5.0, 180.0)]).tally().seen == 0
  expect survey(dart, [pose(0.0, -5.0)]).tally().unseen == 0
}

test "a panel hides what's behind it, whichever way it faces" {
  panel = "v 0 -1 -9\nv 0 -1 9\nv 1.6 -1 9\nv 1.6 -1 -9\nf {each("5 6 7 8", "8 7 6 5")}"
  expect survey(wall + panel, [pose(0.0, -5.0)]).top_row() == "0000..00"
  expect survey(wall + panel, [pose(0.0, -5.0), pose(-9.0, -5.0, 60.0)]).top_row() == "00001100"
}

test "a wire that's far thinner than a pixel hides the spot behind it" {
  wire = "v 0.249 -2.5 -9\nv 0.251 -2.5 -9\nv 0.25 -2.5 9\nf 5 6 7"
  expect survey(wall + wire, [pose(0.0, -5.0)]).top_row() == "0000.000"
}

test "a panel that reaches behind the camera still hides the wall" {
  panel = "v 0.2 -99 0\nv 0.2 -0.1 99\nv 0.2 -0.1 -99\nf 5 6 7"
  expect survey(wall + panel, [pose(0.0, -5.0)]).top_row() == "0000...."
}

test "the nearer photo wins, in either order" {
  expect survey(wall, [pose(0.0, -5.0), pose(-3.0, -2.0)]).top_row() == "11100000"
  expect survey(wall, [pose(-3.0, -2.0), pose(0.0, -5.0)]).top_row() == "00011111"
}

test "a long lens beats a nearer camera" {
  expect survey(wall, [pose(0.0, -5.0), pose(0.0, -50.0, focal: 550.0)]).top_row() == "11111111"
}

test "a head-on view beats a nearer one from the side" {
  expect survey(wall, [pose(-7.5, -1.0, 80.0)]).top_row() == "00000000"
  expect survey(wall, [pose(-7.5, -1.0, 80.0), pose(0.0, -12.0)]).top_row() == "00111111"
}

test "of two equal photos, the first is kept" {
  expect survey(wall, [pose(0.0, -5.0), pose(0.0, -5.0)]).top_row() == "00000000"
}

test "a view that's too oblique doesn't count" {
  expect survey(wall, [pose(0.0, -5.0)], max_angle: 20).top_row() == "..0000.."
  expect survey(wall, [pose(-9.0, -0.5, 85.0)]).top_row() == "0......."
}

test "a transparent part of a photo shows nothing" {
  pixels = List.filled_by(4000, i => Color { ..gray, alpha: if i % 100 < 50 { 254 } else { 255 } })
  expect survey(wall, [pose(0.0, -5.0)], Picture { width: 100, height: 40, pixels }).top_row()
    == "....0000"
}

test "a spot is coarse if its best view's pixels are too large, and still counts as seen" {
  (far, near) = (pose(0.0, -5.0), pose(-3.0, -2.0))
  expect survey(wall, [far, near], pixel_size: 0.05).top_row() == "111~~~~~"
  expect survey(wall, [near, far], pixel_size: 0.05).top_row() == "000~~~~~"
  expect survey(wall, [near], pixel_size: 0.03).tally()
    == Tally { mapped: 16, seen: 6, unseen: 10, coarse: 6 }
}

test "a view of just the required size isn't coarse, and one that's a millionth over is" {
  (distance, size) = each((5.0, 0.1), (7.0, 0.14), (9.0, 0.18), (15.0, 0.3), (55.0, 1.1))
  expect survey(wall, [pose(0.0, -distance)], pixel_size: size).top_row() == "00000000"
  expect survey(wall, [pose(0.0, -distance)], pixel_size: size * 0.999_999).top_row() == "~~~~~~~~"
}

test "any finite size can be required" {
  expect survey(wall, [pose(0.0, -5.0)], pixel_size: 1e300).top_row() == "00000000"
  expect survey(wall, [pose(0.0, -5.0)], pixel_size: 1e-300).top_row() == "~~~~~~~~"
}

// With twins, no spot is settled.
test "a photo's own yellow is only moved if it could be taken for the mark" {
  poses = List.filled(each(1, 2), pose(0.0, -5.0))
  photo = pictures.filled(100, 40, yellow)
  (free, held) = (survey(wall, poses, photo), survey(wall, poses, photo, pixel_size: 1.0))
  expect pixels_of(free)[0] == yellow and free.tally().coarse == 0
  expect pixels_of(held)[0] == Color { ..yellow, red: 254 } and held.tally().coarse == 0
}

// Numbers at the ends of what the files allow.
table Extreme | value: F64 {
  lowest      | -1e12
  minus_one   | -1.0
  zero        | 0.0
  tiny        | 1e-300
  at_the_lens | 1e-6
  one         | 1.0
  highest     | 1e12
}

test "the counts add up for extreme and degenerate geometry" (
  numbers: [Extreme; 11],
  is_long_lens: Bool,
) {
  var obj = wall_shape.points()
  for corner in numbers[..9].chunks(3) {
    obj.add("v {corner[0].value} {corner[1].value} {corner[2].value}\n")
  }

  obj.add("f 1/1 2/2 3/3\nf 5/1 6/3 7/4")
  camera =
    pose(numbers[9].value, numbers[10].value, each(0.0, 45.0), if is_long_lens { 1e6 } else { 1.0 })
  tally = survey(obj, [camera]).tally()
  vertices = model.parse(obj).vertices
  spots = if space.has_area([vertices[4], vertices[5], vertices[6]]) { 16 } else { 8 }
  expect tally.mapped == spots and tally.seen + tally.unseen == spots
}

test "a vast panel hides the wall" {
  size = each("1e3", "1e6", "1e9", "1e12")
  panel = "v -{size} -1 -{size}\nv {size} -1 -{size}\nv 0 -1 {size}\nf 5 6 7"
  expect survey(wall + panel, [pose(0.0, -5.0, each(0.0, 3.0))]).top_row() == "........"
}
