// The flat map: which triangle each pixel belongs to, and where on the blade that pixel is.
//
// The pixels are kept by their place on the blade, and not row by row, so that the work for one
// photo is close together, and no room goes to pixels that are outside the layout.
//
// This file describes a layout. cutting.stet cuts the triangles into its shards and regions, and
// numbering.stet has what the proofs need to know about the order of its spots.
part cutting, numbering

import parallel
import ./model { Model }
import ./omission { Omission }
import ./overlap { Loss }
import ./raster { Corner, Outline, Side }
import ./space { Vector }
import ./tree { Tree }
import ./triple { each_corner }

// The map's columns from `first` to `last`.
pub data Columns { first: u16, last: u16 } where first <= last

pub inline fn Columns.size(self) -> Size { Int(@last) - @first + 1 }

inline fn Columns.joined(self, other: Columns) -> Columns {
  Columns { first: min(@first, other.first), last: max(@last, other.last) }
}

// One triangle's spots, side by side in a row. They're placed on the blade by steps from the column
// `origin`. A run that's cut from a longer one keeps its origin, so that the cut moves no spot.
pub data Run { columns: Columns, origin: u16 } where origin <= columns.first

// A run that hasn't been cut.
pub inline fn Run.new(first: u16, last: u16) -> Run {
  Run { columns: Columns { first, last }, origin: first }
}

pub inline fn Run.size(self) -> Size { @columns.size() }

inline fn Run.cut_to(self, kept: Columns) -> Run? {
  (first, last) = (max(@columns.first, kept.first), min(@columns.last, kept.last))
  if first <= last { Run { ..self, columns: Columns { first, last } } } else { none }
}

// Some of one triangle's pixels: a run in each of some rows, from `top` down. Most triangles are
// one shard. Its runs and spots are counted from its region's first.
pub data Shard {
  triangle: u32,     // Its index in the tree.
  points: [u32; 3],  // Its corners' indexes among the layout's points.
  top: u16,
  rows: u16,
  columns: Columns,  // From the leftmost to the rightmost.
  first_run: u16,
  first_spot: u16,
}

// Shards that are close together on the blade. They lie within the rows top..bottom.
pub type Region {
  pub readonly shards: List<Shard>,
  pub readonly runs: List<Run>,
  pub readonly spot_count: Size,
  pub readonly top: Int,
  pub readonly bottom: Int,
}
  claim is_packed(@shards, @runs, @spot_count)
  claim every shard in @shards { @top <= shard.top and shard.top + shard.rows <= @bottom }

pub inline fn Region.runs_of(self, shard: Shard) -> [Run] {
  @runs[shard.first_run..Int(shard.first_run) + shard.rows]
}

pub inline fn Region.spot_count_of(self, shard: Int) -> Size {
  claim result == @start(shard + 1) - @start(shard) and result > 0

  end = if @shards.get(shard + 1) is some(next) { Int(next.first_spot) } else { @spot_count }
  end - @shards[shard].first_spot
}

// Calls visit(y, run, first_spot, shard's index) for each of a region's runs that's in the rows
// top..bottom.
pub inline fn Region.each_run(self, top: Int, bottom: Int, visit: fn(Int, Run, Size, Size)) {
  if @bottom <= top or @top >= bottom { return }
  for index, shard in @shards {
    if (Int(shard.top) + shard.rows <= top) | (shard.top >= bottom) { continue }
    var first_spot: Size = shard.first_spot
    for row, run in @runs_of(shard).first_items(bottom - shard.top) {
      if shard.top + row >= top { visit(shard.top + row, run, first_spot, index) }
      first_spot += run.size()
    }
  }
}

// Places a triangle's pixels on the blade.
pub data Facet {
  anchor: Vector,  // One corner, which is at this column and row of the map.
  column: F64,
  row: F64,
  per_column: Vector,
  per_row: Vector,
  normal: Vector,  // It has a length of 1.
}

pub inline fn Facet.position(self, x: Int, y: Int) -> Vector {
  @anchor + @per_column * (F64(x) - @column) + @per_row * (F64(y) - @row)
}

pub type Layout {
  pub readonly width: Side,
  pub readonly height: Side,
  pub readonly tree: Tree,
  pub readonly regions: List<Region>,
  pub readonly unmapped_triangles: Int,  // Those that have no layout, or one with no area.
  pub readonly omission: Omission?,
  points: List<Corner>,
  normals: Map<u32, Vector>,  // For the tree's triangles that come with one.
}

pub fn Layout.new(blade: Model, width: Side, height: Side) -> Layout {
  // A point outside the square is one that no face uses.
  points = parallel.map(blade.flat_points, point => {
    if point.is_in_square() {
      Corner(point.u, 1.0 - point.v, width, height)
    } else {
      Corner { x: 0, y: 0 }
    }
  })

  (losses, arranged) = parallel.both_complete(
    () => overlap.find_losses(blade, points, width, height),
    () => tree.arrange(blade),
  )

  (triangles, sources) = take arranged
  groups = parallel.map(triangles.groups(region_triangles), ((start, end)) => {
    gather_group(blade, points, losses, sources[start..end], start)
  })

  var regions = List<Region>(), unmapped_triangles = 0
  for (group_regions, unmapped) in take groups {
    unmapped_triangles += unmapped
    regions.append(group_regions)
  }

  var has_spot = List.filled(blade.triangles.size, false)
  for region in regions {
    for shard in region.shards { has_spot[sources[shard.triangle]] = true }
  }

  var normals = Map<u32, Vector>()
  for index, source in sources {
    if blade.normals.get(source) is some(normal) { normals[u32(index)] = normal }
  }

  left_out = omission.find(blade, has_spot)
  Layout {
    width,
    height,
    tree: triangles,
    regions,
    unmapped_triangles,
    omission: left_out,
    points,
    normals,
  }
}

pub fn Layout.spot_count(self) -> Int { @regions.sum(region => region.spot_count) }

pub spec fn Layout.has_corners(self, shard: Shard) -> Bool {
  @tree.triangles.get(shard.triangle) is some(vertices)
    and (every vertex in vertices { vertex < @tree.vertices.size })
    and every point in shard.points { point < @points.size }
}

pub inline fn Layout.facet(self, shard: Shard) -> Facet {
  claim @has_corners(shard)

  [a, b, c] = @tree.corners(shard.triangle)
  corners = each_corner(shard.points, index => @points[index])
  [(ax, ay), (bx, by), (cx, cy)] = each_corner(corners, corner => corner.in_pixels())
  area = raster.doubled_area(corners)
  Facet {
    anchor: a,
    column: ax,
    row: ay,
    per_column: ((b - a) * (cy - ay) - (c - a) * (by - ay)) / area,
    per_row: ((c - a) * (bx - ax) - (b - a) * (cx - ax)) / area,
    normal: @normals.get(shard.triangle) else (b - a).cross(c - a).normalize_or_zero(),
  }
}
