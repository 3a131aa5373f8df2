// A plain survey, which offers every photo to every spot, against a whole depth buffer. The real
// one has to give just the same picture.
import ./camera { Camera, PhotoPoint, Pose }
import ./model { Model }
import ./omission { Omission }
import ./overlap { Overlap }
import ./picture { Color, Picture }
import ./pictures { magenta, yellow }
import ./raster { Corner, Outline }
import ./space { Vector }
import ./triple { each_corner }

// Spots are placed by stepping along a row from the first pixel of their triangle's run.
data Place { first: Vector, step: Vector, steps: Int, normal: Vector }

pub fn picture_of(
  blade: Model,
  poses: [Pose],
  photos: [Picture],
  width: Int,
  height: Int,
  max_angle: Int,
  pixel_size: F64? = none,
) -> List<Color> {
  places = places_of(blade, width, height)
  var details = List<F32?>.filled(places.size, none)
  var colors = places.map(place => {
    if place is none { picture.transparent } else { magenta }
  })

  least_cosine = F64(max_angle).to_radians().cos()
  for number, photo in photos {
    lens = Camera(poses[number], photo.width, photo.height)
    nearest = depth_buffer(shapes_of(blade, lens), photo.width, photo.height)
    for index in 0..places.size {
      place = places[index] else continue
      spot = lens.place(place.first) + lens.turn(place.step) * F64(place.steps)
      normal = lens.turn(place.normal)
      rise = -normal.dot(spot)
      if not rise > 0.0 or not spot.z >= camera.min_depth { continue }
      if rise * rise < least_cosine * least_cosine * spot.length_squared() { continue }

      PhotoPoint { x, y, nearness } = lens.project(spot)
      if not (0.0 <= x < F64(lens.width) and 0.0 <= y < F64(lens.height)) { continue }
      pixel = y.to_int_clamped() * lens.width + x.to_int_clamped()
      allowance = ((normal.x.abs() + normal.y.abs()) / rise + nearness) / lens.focal
      color = photo.pixels[pixel]
      if not F64(nearest[pixel]) <= nearness + allowance or color.alpha != 255 { continue }

      detail = F32(lens.focal * lens.focal * rise * nearness * nearness * nearness)
      if details[index] is some(earlier) and not detail > earlier { continue }
      details[index] = detail
      colors[index] = if color == magenta { Color { ..color, red: 254 } } else { color }
    }
  }

  for index, edit color in colors {
    (some(largest), some(detail)) = (pixel_size, details[index]) else continue
    if color == yellow { color.red = 254 }
    if 1.0 / F64(detail).sqrt() > largest { color = yellow }
  }

  colors
}

// Takes whether each triangle has a spot, and follows the rule's words.
pub fn omission_of(blade: Model, has_spot: [Bool]) -> Omission? {
  flat_areas = blade.triangles.map(triangle => {
    [a, b, c] = each_corner(triangle.flat else return 0.0, index => blade.flat_points[index])
    (a.u * (b.v - c.v) + b.u * (c.v - a.v) + c.u * (a.v - b.v)).abs() / 2.0
  })

  areas = blade.triangles.map(triangle => {
    [a, b, c] = each_corner(triangle.corners, index => blade.vertices[index])
    (c - b).cross(a - b).length() / 2.0
  })

  all = List.filled_by(areas.size, i => i)
  var members = all.filter(i => flat_areas[i] > 0.0), earlier_size = 0
  while members.size > earlier_size {
    earlier_size = members.size
    vertices = Set.of(members.flat_map(i => blade.triangles[i].corners.list()))
    members = all.filter(i => blade.triangles[i].corners.any(vertex => vertices.has(vertex)))
  }

  (whole, whole_flat) = (members.sum(i => areas[i]), flat_areas.sum())
  missing =
    members.filter(i => not has_spot[i] and flat_areas[i] / whole_flat < areas[i] / whole / 10.0)
  line = try missing.map(i => blade.triangles[i].line).min()
  Omission { share: missing.sum(i => areas[i]) / whole, line }
}

pub fn has_spots(blade: Model, width: Int, height: Int) -> List<Bool> {
  owners = Set.of(owners_of(blade, width, height).filter_map(owner => owner))
  List.filled_by(blade.triangles.size, index => owners.has(index))
}

fn corners_of(blade: Model, width: Int, height: Int) -> List<[Corner; 3]?> {
  blade.triangles.map(triangle => triangle.flat.map(flat => each_corner(flat, index => {
    Corner(blade.flat_points[index].u, 1.0 - blade.flat_points[index].v, width, height)
  })))
}

// Returns each pixel's triangle.
fn owners_of(blade: Model, width: Int, height: Int) -> List<Int?> {
  outlines = corners_of(blade, width, height).map(flat => Outline.of(try flat))
  layers = [(15, 5), (-5, 15), (-15, -5), (5, -15)].map(((right, down)) => {
    var counts = List.filled(width * height, 0)
    for outline in outlines {
      (outline else continue).nudged(right, down).each_row(0, height, (y, start, end) => {
        for x in start..end { counts[y * width + x] += 1 }
      })
    }

    counts
  })

  var owners = List<Int?>.filled(width * height, none)
  for index, triangle in blade.triangles {
    (outlines[index] else continue).each_row(0, height, (y, start, end) => {
      for at in y * width + start..y * width + end {
        if owners[at] is not some(first) {
          owners[at] = index
        } else if layers.all(counts => counts[at] > 1) {
          line = blade.triangles[first].line
          if line == triangle.line { fail model.Error { line, problem: :concave_face } }
          fail Overlap { first_line: line, second_line: triangle.line }
        }
      }
    })
  }

  // A triangle with no area on the blade has no spots.
  for edit owner in owners {
    corners = each_corner(blade.triangles[owner else continue].corners, i => blade.vertices[i])
    if not space.has_area(corners) { owner = none }
  }

  owners
}

fn places_of(blade: Model, width: Int, height: Int) -> List<Place?> {
  (corners, owners) = (corners_of(blade, width, height), owners_of(blade, width, height))
  var steps = 0
  List.filled_by(owners.size, at => {
    owner = try owners[at]
    steps = if at % width > 0 and owners[at - 1] == owner { steps + 1 } else { 0 }
    flat = try corners[owner]
    [a, b, c] = each_corner(blade.triangles[owner].corners, vertex => blade.vertices[vertex])
    [(ax, ay), (bx, by), (cx, cy)] = each_corner(flat, corner => corner.in_pixels())
    step = ((b - a) * (cy - ay) - (c - a) * (by - ay)) / raster.doubled_area(flat)
    per_row = ((c - a) * (bx - ax) - (b - a) * (cx - ax)) / raster.doubled_area(flat)
    first = a + step * (F64(at % width - steps) - ax) + per_row * (F64(at / width) - ay)
    normal = blade.normals.get(owner) else (b - a).cross(c - a).normalize_or_zero()
    some(Place { first, step, steps, normal })
  })
}

type Shape = [PhotoPoint; 3]

fn shapes_of(blade: Model, lens: Camera) -> List<Shape> {
  var shapes = List<Shape>()
  for triangle in blade.triangles {
    var polygon = triangle.corners.map(vertex => lens.place(blade.vertices[vertex]))
    if [0, 1, 2, 3, 4].any(plane => polygon.all(point => margins(lens, point)[plane] < 0.0)) {
      continue
    }

    for plane in 0..5 { polygon = clip(polygon, lens, plane) }
    outline = polygon.map(point => lens.project(point))
    for i in 2..outline.size { shapes.push([outline[0], outline[i - 1], outline[i]]) }
  }

  shapes
}

// Each is positive if the point is on the visible side of that plane.
fn margins(lens: Camera, point: Vector) -> [F64; 5] {
  (half_width, half_height) = (F64(lens.width) / 2.0 * point.z, F64(lens.height) / 2.0 * point.z)
  (x, y) = (lens.focal * point.x, lens.focal * point.y)
  [point.z - camera.min_depth, half_width + x, half_width - x, half_height + y, half_height - y]
}

// Keeps the part of a convex polygon that's on a plane's visible side.
fn clip(polygon: [Vector], lens: Camera, plane: Int) -> List<Vector> {
  var kept = List<Vector>()
  for i, from in polygon {
    to = polygon[(i + 1) % polygon.size]
    (from_margin, to_margin) = (margins(lens, from)[plane], margins(lens, to)[plane])
    if from_margin >= 0.0 { kept.push(from) }
    if (from_margin >= 0.0) != (to_margin >= 0.0) {
      crossing = from.mix(to, from_margin / (from_margin - to_margin))

      // On a very long edge, rounding could put the crossing behind the lens.
      kept.push(space.vector(crossing.x, crossing.y, max(crossing.z, camera.min_depth)))
    }
  }

  kept
}

pub fn depth_buffer(shapes: [Shape], width: Size, height: Size) -> List<F32> {
  var cells = List.filled(width * height, F32(0))
  for shape in shapes { draw_shape(edit cells, width, shape) }
  cells
}

// A shape may end exactly on the frame's far edge, or a rounding error outside the frame.
fn cell_at(position: F64, count: Size) -> Int {
  require count > 0

  position.to_int_clamped(0, count - 1)
}

fn draw_shape(edit cells: [F32], width: Size, shape: Shape) {
  require width > 0

  var [a, b, c] = shape
  if a.y > b.y { swap(edit a, edit b) }
  if b.y > c.y { swap(edit b, edit c) }
  if a.y > b.y { swap(edit a, edit b) }

  start = max(a.y.to_int_clamped(), 0)
  end = min(c.y.to_int_clamped() + 1, cells.size / width)
  for y in start..end {
    edit row = cells.chunk(y, width)
    (top, bottom) = (F64(y), F64(y + 1))

    // The pieces of the triangle's edges that are in this row.
    for (from, to) in [(a, b), (b, c), (a, c)] {
      if from.y > bottom or to.y < top { continue }
      upper = if from.y >= top { from } else { crossing(from, to, top) }
      lower = if to.y <= bottom { to } else { crossing(from, to, bottom) }
      draw_segment(edit row, upper, lower)
    }

    // The lines along which the row's top and bottom cut through the triangle.
    for cut in [top, bottom] {
      if not a.y < cut < c.y { continue }
      short_side = if cut < b.y { crossing(a, b, cut) } else { crossing(b, c, cut) }
      draw_segment(edit row, crossing(a, c, cut), short_side)
    }
  }
}

fn crossing(from: PhotoPoint, to: PhotoPoint, y: F64) -> PhotoPoint {
  share = (y - from.y) / (to.y - from.y)
  PhotoPoint {
    x: from.x + (to.x - from.x) * share,
    y,
    nearness: from.nearness + (to.nearness - from.nearness) * share,
  }
}

// Raises each cell that the segment passes through to the segment's greatest nearness there.
fn draw_segment(edit row: [F32], one_end: PhotoPoint, other_end: PhotoPoint) {
  require row.size > 0

  (left, right) = if one_end.x <= other_end.x { (one_end, other_end) } else { (other_end, one_end) }
  (first, last) = (cell_at(left.x, row.size), cell_at(right.x, row.size))
  nearest = max(left.nearness, right.nearness)
  if first == last {
    row[first] = max(row[first], F32(nearest))
    return
  }

  // A cell takes the value at its nearer side, unless the segment ends before that.
  slope = (right.nearness - left.nearness) / (right.x - left.x)
  at_first = left.nearness + slope * (F64(first + Int(slope > 0.0)) - left.x)
  for i, edit cell in row[first..last + 1] {
    nearness = at_first + slope * F64(i)
    cell = max(cell, F32(if nearness < nearest { nearness } else { nearest }))
  }
}
