// The flat map: which triangle each pixel belongs to, and where on the blade that pixel is.
import ./model { Model, Triangle }
import ./raster { Corner, Outline, Side }
import ./space { Vector }
import ./triple { each_corner }

// The columns start..end of one row, which all belong to one triangle.
pub data Run { triangle: u32, start: u32, end: u32 } where start < end

// Places a triangle's pixels on the blade.
pub data Facet {
  anchor: Vector,  // One corner, which is at this column and row of the map.
  column: F64,
  row: F64,
  per_column: Vector,
  per_row: Vector,
  normal: Vector,  // It has a length of 1, or is zero if the triangle has no area on the blade.
}

pub fn Facet.position(self, x: Int, y: Int) -> Vector {
  @anchor + @per_column * (F64(x) - @column) + @per_row * (F64(y) - @row)
}

pub type Layout {
  pub readonly width: Side,
  pub readonly rows: List<List<Run>>,  // Each row's runs, from left to right.
  facets: List<Facet?>,                // One for each triangle that has an area in the map.
}

// Two triangles can't share a pixel, since seeing one would hide a gap in the other.
pub data Overlap { first_line: Int, second_line: Int }

Overlap is Shown {
  fn text(self) -> Text {
    "the faces on lines {@first_line} and {@second_line} overlap in the layout"
  }
}

// A file's numbers are rounded, so neighbors may overlap slightly. This is in pixels.
const overlap_allowance = 1.0 / 16.0

const nobody = u32.max_value()

pub fn Layout.new(blade: Model, width: Side, height: Side) -> Layout {
  var owners = List.filled(width * height, nobody)
  var facets = List<Facet?>.filled(blade.triangles.size, none)
  for index, triangle in blade.triangles {
    corners = map_corners(blade, triangle, width, height) else continue
    outline = Outline.of(corners) else continue
    facets[index] = facet_of(blade, triangle, corners)
    outline.each_row((y, start, end) => {
      for x in start..end {
        edit owner = owners[y * width + x]
        if owner == nobody {
          owner = u32(index)
        } else {
          refuse_overlap(blade, blade.triangles[owner], triangle, x, y, width, height)
        }
      }
    })
  }

  Layout { width, rows: owners.chunks(width).map(row => runs_in(row)), facets }
}

pub fn Layout.height(self) -> Size { @rows.size }

pub fn Layout.facet(self, run: Run) -> Facet {
  @facets[run.triangle] else panic("a triangle that has pixels has a facet")
}

pub fn Layout.facet_at(self, x: Int, y: Int) -> Facet? {
  run = try @rows[y].get(@rows[y].partition_point(each => each.end <= x))
  if run.start <= x { @facet(run) } else { none }
}

// Returns how many triangles have no layout, or one with no area.
pub fn Layout.unmapped_triangles(self) -> Int { @facets.count(facet => facet is none) }

fn map_corners(blade: Model, triangle: Triangle, width: Side, height: Side) -> [Corner; 3]? {
  each_corner(try triangle.flat, index => {
    point = blade.flat_points[index]
    Corner(point.u, 1.0 - point.v, width, height)
  })
}

// Fails unless the pixel that both triangles cover is on the very rim of one of them.
fn refuse_overlap(
  blade: Model,
  first: Triangle,
  second: Triangle,
  x: Int,
  y: Int,
  width: Side,
  height: Side,
) {
  for triangle in [first, second] {
    corners = map_corners(blade, triangle, width, height) else panic("it covers a pixel")
    outline = Outline.of(corners) else panic("it covers a pixel")
    if outline.inset(x, y) < overlap_allowance { return }
  }

  fail Overlap { first_line: first.line, second_line: second.line }
}

fn facet_of(blade: Model, triangle: Triangle, corners: [Corner; 3]) -> Facet {
  [a, b, c] = each_corner(triangle.corners, vertex => blade.vertices[vertex])
  [(ax, ay), (bx, by), (cx, cy)] = each_corner(corners, corner => corner.in_pixels())
  area = raster.doubled_area(corners)
  Facet {
    anchor: a,
    column: ax,
    row: ay,
    per_column: ((b - a) * (cy - ay) - (c - a) * (by - ay)) / area,
    per_row: ((c - a) * (bx - ax) - (b - a) * (cx - ax)) / area,
    normal: (b - a).cross(c - a).normalize_or_zero(),
  }
}

fn runs_in(owners: [u32]) -> List<Run> {
  var runs = List<Run>(), start = 0
  for x in 1..=owners.size {
    if x < owners.size and owners[x] == owners[start] { continue }
    if owners[start] != nobody {
      runs.push(Run { triangle: owners[start], start: u32(start), end: u32(x) })
    }

    start = x
  }

  runs
}
