import ./fixtures { pose_at }
import ./model

// The camera is at the origin and looks along +y. At a depth of 1, it sees from -1 to 1.
fn shapes_of(vertices: Str) -> List<Shape> {
  corners = model.parse(vertices).vertices
  pose = pose_at(0.0, 0.0, 0.0, focal: 5.0)

  var shapes = List<Shape>()
  each_shape(
    Camera(pose, 10, 10),
    [corners[0], corners[1], corners[2]],
    shape => shapes.push(shape),
  )
  shapes
}

// Returns the area of the photo that the triangle covers.
fn area_of(vertices: Str) -> Text {
  var total = 0.0
  for [a, b, c] in shapes_of(vertices) {
    total += ((b.x - a.x) * (c.y - a.y) - (b.y - a.y) * (c.x - a.x)).abs() / 2.0
  }

  total.to_fixed(3)
}

test area_of {
  "v 0 1 0\nv 1 1 0\nv 0 1 1"    => "12.500"
  "v 0 1 0\nv 9 1 0\nv 0 1 9"    => "25.000"
  "v -9 1 -9\nv 9 1 -9\nv 0 1 9" => "100.000"
  "v 2 1 0\nv 3 1 0\nv 2 1 1"    => "0.000"
  "v 0 -1 0\nv 1 -1 0\nv 0 -1 1" => "0.000"
}

test "a floor that passes under the camera fills the photo up to its far edge" {
  expect area_of("v -99 5 -1\nv 99 5 -1\nv 0 -99 -1") == "40.000"
}
