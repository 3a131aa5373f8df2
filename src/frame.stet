// The part of the model that's inside a photo's frame.
import parallel
import ./camera { Camera, PhotoPoint }
import ./space { Vector }
import ./tree { Tree }
import ./triple { each_corner }

// A triangle as it falls in the photo.
pub type Shape = [PhotoPoint; 3]

// A camera sees what's within five planes: one just before the lens, and one for each edge.
const plane_count = 5

pub type Frame {
  pub readonly camera: Camera,
  vertices: List<Vertex>,
  pub readonly may_show: List<Bool>,  // False for each triangle that's surely out of the frame.
}

// `beyond` has a bit for each plane that the point is on the wrong side of.
data Vertex { point: Vector, beyond: u8 }

pub fn Frame.new(blade: Tree, camera: Camera) -> Frame {
  vertices = parallel.map(blade.vertices, position => {
    point = camera.place(position)
    var beyond = u8(0)
    for plane, margin in margins(camera, point) { beyond |= u8(margin < 0.0) << plane }
    Vertex { point, beyond }
  })

  may_show = parallel.map(blade.triangles, triangle => {
    [a, b, c] = triangle
    vertices[a].beyond & vertices[b].beyond & vertices[c].beyond == 0
  })

  Frame { camera, vertices, may_show }
}

// Returns the triangles, whichever way they face, cut down to the frame.
pub fn Frame.shapes(self, blade: Tree) -> List<Shape> {
  var shapes = List<Shape>()
  for index, may_show in @may_show {
    if not may_show { continue }
    corners = each_corner(blade.triangles[index], vertex => @vertices[vertex])
    if corners.all(corner => corner.beyond == 0) {
      shapes.push(each_corner(corners, corner => @camera.project(corner.point)))
      continue
    }

    var polygon = corners.map(corner => corner.point)
    for plane in 0..plane_count { polygon = clip(polygon, @camera, plane) }
    outline = polygon.map(point => @camera.project(point))
    for i in 2..outline.size { shapes.push([outline[0], outline[i - 1], outline[i]]) }
  }

  shapes
}

// Each is positive if the point is on the visible side of that plane.
fn margins(lens: Camera, point: Vector) -> [F64; plane_count] {
  (half_width, half_height) = (F64(lens.width) / 2.0 * point.z, F64(lens.height) / 2.0 * point.z)
  (x, y) = (lens.focal * point.x, lens.focal * point.y)
  [point.z - camera.min_depth, half_width + x, half_width - x, half_height + y, half_height - y]
}

// Keeps the part of a convex polygon that's on a plane's visible side.
fn clip(polygon: [Vector], lens: Camera, plane: Int) -> List<Vector> {
  var kept = List<Vector>()
  for i, from in polygon {
    to = polygon[(i + 1) % polygon.size]
    (from_margin, to_margin) = (margins(lens, from)[plane], margins(lens, to)[plane])
    if from_margin >= 0.0 { kept.push(from) }
    if (from_margin >= 0.0) != (to_margin >= 0.0) {
      crossing = from.mix(to, from_margin / (from_margin - to_margin))

      // On a very long edge, rounding could put the crossing behind the lens.
      kept.push(space.vector(crossing.x, crossing.y, max(crossing.z, camera.min_depth)))
    }
  }

  kept
}
