// The flat map: which triangle each pixel belongs to, and where on the blade that pixel is.
//
// The pixels are kept by their place on the blade, and not row by row, so that the work for one
// photo is close together, and no room goes to pixels that are outside the layout.
import parallel
import ./model { Model }
import ./omission { Omission }
import ./overlap { Loss }
import ./raster { Corner, Outline, Side }
import ./space { Vector }
import ./tree { Tree }
import ./triple { each_corner }

// A region is closed when it has this many triangles or spots.
const region_triangles = 128
const region_spots = 1 << 14

// A shard has at most this many rows. It's at most a few times as wide as it's tall, within these
// limits, so that one photo can win all of it even on a long face.
const shard_rows = 64
const shard_widths = [32, 64, 128, 256]

// The columns from `first` to `last` of one row. It may be cut from a longer run, which has
// `skipped` more before it. Spots are placed by steps from there, so that a cut doesn't move them.
pub data Run { first: u16, last: u16, skipped: u16 = 0 } where first <= last

pub inline fn Run.size(self) -> Size { Int(@last) - @first + 1 }

// The column that its spots are placed from.
pub inline fn Run.origin(self) -> Int { Int(@first) - @skipped }

inline fn Run.joined(self, other: Run) -> Run {
  Run { first: min(@first, other.first), last: max(@last, other.last) }
}

inline fn Run.within(self, columns: Run) -> Run? {
  (first, last) = (max(@first, columns.first), min(@last, columns.last))
  if first <= last { Run { first, last, skipped: u16(first - @origin()) } } else { none }
}

// Some of one triangle's pixels: a run in each of some rows, from `top` down. Most triangles are
// one shard. Its runs and spots are counted from its region's first.
pub data Shard {
  triangle: u32,     // Its index in the tree.
  points: [u32; 3],  // Its corners' indexes among the layout's points.
  top: u16,
  rows: u16,
  columns: Run,  // From the leftmost to the rightmost.
  first_run: u16,
  first_spot: u16,
}

// Shards that are close together on the blade. They lie within the rows top..bottom.
pub type Region {
  pub readonly shards: List<Shard>,
  pub readonly runs: List<Run>,
  pub readonly spot_count: Size,
  pub readonly top: Int,
  pub readonly bottom: Int,
}
  claim is_packed(@shards, @runs, @spot_count)
  claim every shard in @shards { @top <= shard.top and shard.top + shard.rows <= @bottom }

pub spec fn spots_in(runs: [Run]) -> Int {
  claim result >= 0

  runs.sum(run => run.last - run.first + 1)
}

// The spots are numbered from 0, shard by shard and run by run, with none left out.
spec fn is_packed(shards: [Shard], runs: [Run], spot_count: Int) -> Bool {
  start_of(shards, 0, spot_count) == 0 and every i, shard in shards {
    shard.first_run + shard.rows <= runs.size
      and shard.first_spot < start_of(shards, i + 1, spot_count)
      and shard.first_spot + spots_in(runs[shard.first_run..shard.first_run + shard.rows])
        == start_of(shards, i + 1, spot_count)
  }
}

spec fn start_of(shards: [Shard], index: Int, spot_count: Int) -> Int {
  if 0 <= index < shards.size { shards[index].first_spot } else { spot_count }
}

// The number of a shard's first spot. Past the last shard, it's the number of spots.
pub spec fn Region.start(self, shard: Int) -> Int { start_of(@shards, shard, @spot_count) }

// The index of the shard that a spot is in.
pub spec fn Region.shard_at(self, spot: Int) -> Int {
  opaque

  claim if 0 <= spot < @spot_count {
    0 <= result < @shards.size and @start(result) <= spot < @start(result + 1)
  }

  range_list(0, @shards.size).find_where(shard => spot < @start(shard + 1)) else 0
}

pub proof fn spots_of_shard(region: Region, shard: Int) {
  require 0 <= shard < region.shards.size
  claim 0 <= region.start(shard) <= region.start(shard + 1) <= region.spot_count
  claim every spot in region.start(shard)..region.start(shard + 1) {
    region.shard_at(spot) == shard
  }

  prove every later in shard + 1..=region.shards.size {
    region.start(shard + 1) <= region.start(later)
  }
}

// Which of some runs has the spot with this number.
pub spec fn row_at(runs: [Run], spot: Int) -> Int {
  opaque

  claim if 0 <= spot < spots_in(runs) {
    0 <= result < runs.size and spots_in(runs[..result]) <= spot < spots_in(runs[..result + 1])
  }

  if runs.size == 0 { return 0 }
  earlier = runs[..runs.size - 1]
  if spot < spots_in(earlier) { row_at(earlier, spot) } else { earlier.size }
}

pub proof fn spots_of_row(runs: [Run], row: Int) {
  require 0 <= row < runs.size
  claim spots_in(runs[..row + 1]) == spots_in(runs[..row]) + runs[row].last - runs[row].first + 1
  claim spots_in(runs[..row + 1]) <= spots_in(runs)
  claim every spot in spots_in(runs[..row])..spots_in(runs[..row + 1]) { row_at(runs, spot) == row }

  if row < runs.size - 1 { spots_of_row(runs[..runs.size - 1], row) }
}

// A spot's column and row in the map.
pub spec fn Region.pixel_of(self, spot: Int) -> (Int, Int)? {
  opaque

  claim (result is not none) == (0 <= spot < @spot_count)
  claim if result is some((_, y)) {
    @shards.get(@shard_at(spot)) is some(own) and own.top <= y < own.top + own.rows
  }

  if not 0 <= spot < @spot_count { return none }
  shard = @shards[@shard_at(spot)]
  (runs, offset) = (@runs[shard.first_run..shard.first_run + shard.rows], spot - shard.first_spot)
  row = row_at(runs, offset)
  (runs[row].first + offset - spots_in(runs[..row]), shard.top + row)
}

pub proof fn pixels_of_run(region: Region, index: Int, row: Int) {
  require 0 <= index < region.shards.size, 0 <= row < region.shards[index].rows

  spec shard = region.shards[index]
  spec runs = region.runs[shard.first_run..shard.first_run + shard.rows]
  spec first = shard.first_spot + spots_in(runs[..row])
  claim spots_in(runs[..row + 1]) == spots_in(runs[..row]) + runs[row].size()
  claim first + runs[row].size() <= region.spot_count
  claim every spot in first..first + runs[row].size() {
    region.pixel_of(spot) is some((x, y))
      and x == runs[row].first + spot - first
      and y == shard.top + row
  }

  spots_of_shard(region, index)
  spots_of_row(runs, row)
}

pub inline fn Region.runs_of(self, shard: Shard) -> [Run] {
  @runs[shard.first_run..Int(shard.first_run) + shard.rows]
}

pub inline fn Region.spot_count_of(self, shard: Int) -> Size {
  claim result == @start(shard + 1) - @start(shard) and result > 0

  end = if @shards.get(shard + 1) is some(next) { Int(next.first_spot) } else { @spot_count }
  end - @shards[shard].first_spot
}

// Places a triangle's pixels on the blade.
pub data Facet {
  anchor: Vector,  // One corner, which is at this column and row of the map.
  column: F64,
  row: F64,
  per_column: Vector,
  per_row: Vector,
  normal: Vector,  // It has a length of 1.
}

pub inline fn Facet.position(self, x: Int, y: Int) -> Vector {
  @anchor + @per_column * (F64(x) - @column) + @per_row * (F64(y) - @row)
}

pub type Layout {
  pub readonly width: Side,
  pub readonly height: Side,
  pub readonly tree: Tree,
  pub readonly regions: List<Region>,
  pub readonly unmapped_triangles: Int,  // Those that have no layout, or one with no area.
  pub readonly omission: Omission?,
  points: List<Corner>,
  normals: Map<u32, Vector>,  // For the tree's triangles that come with one.
}

pub fn Layout.new(blade: Model, width: Side, height: Side) -> Layout {
  // A point outside the square is one that no face uses.
  points = parallel.map(blade.flat_points, point => {
    if point.is_in_square() {
      Corner(point.u, 1.0 - point.v, width, height)
    } else {
      Corner { x: 0, y: 0 }
    }
  })

  (losses, arranged) = parallel.both_complete(
    () => overlap.find_losses(blade, points, width, height),
    () => tree.arrange(blade),
  )

  (triangles, sources) = take arranged
  groups = parallel.map(triangles.groups(region_triangles), ((start, end)) => {
    gather_group(blade, points, losses, sources[start..end], start)
  })

  var regions = List<Region>(), unmapped_triangles = 0
  for (group_regions, unmapped) in take groups {
    unmapped_triangles += unmapped
    regions.append(group_regions)
  }

  var has_spot = List.filled(blade.triangles.size, false)
  for region in regions {
    for shard in region.shards { has_spot[sources[shard.triangle]] = true }
  }

  var normals = Map<u32, Vector>()
  for index, source in sources {
    if blade.normals.get(source) is some(normal) { normals[u32(index)] = normal }
  }

  left_out = omission.find(blade, has_spot)
  Layout {
    width,
    height,
    tree: triangles,
    regions,
    unmapped_triangles,
    omission: left_out,
    points,
    normals,
  }
}

pub fn Layout.spot_count(self) -> Int { @regions.sum(region => region.spot_count) }

pub spec fn Layout.has_corners(self, shard: Shard) -> Bool {
  @tree.triangles.get(shard.triangle) is some(vertices)
    and (every vertex in vertices { vertex < @tree.vertices.size })
    and every point in shard.points { point < @points.size }
}

pub inline fn Layout.facet(self, shard: Shard) -> Facet {
  claim @has_corners(shard)

  [a, b, c] = @tree.corners(shard.triangle)
  corners = each_corner(shard.points, index => @points[index])
  [(ax, ay), (bx, by), (cx, cy)] = each_corner(corners, corner => corner.in_pixels())
  area = raster.doubled_area(corners)
  Facet {
    anchor: a,
    column: ax,
    row: ay,
    per_column: ((b - a) * (cy - ay) - (c - a) * (by - ay)) / area,
    per_row: ((c - a) * (bx - ax) - (b - a) * (cx - ax)) / area,
    normal: @normals.get(shard.triangle) else (b - a).cross(c - a).normalize_or_zero(),
  }
}

// The regions of one group of triangles. The last one is still open.
type Group {
  regions: List<Region> = [],
  shards: List<Shard> = [],
  runs: List<Run> = [],
  spot_count: Size = 0,
}
  claim is_packed(@shards, @runs, @spot_count)

// `sources` has the model's index of each triangle, and `start` is the first one's in the tree.
// Also returns how many of them aren't mapped.
simd fn gather_group(
  blade: Model,
  points: [Corner],
  losses: [Loss],
  sources: [u32],
  start: Int,
) -> (List<Region>, Int) {
  var rows = List<(Int, Run)>(), pieces = List<Piece>(), unmapped = 0
  for offset, source in sources {
    flat = blade.triangles[source].flat else [0; 3]
    outline = if blade.triangles[source].flat is none {
      none
    } else {
      Outline.of(each_corner(flat, index => points[index]))
    }

    covered = outline else {
      unmapped += 1
      continue
    }

    // There's nothing to photograph on a triangle with no area, as at a pointed tip.
    corners = each_corner(blade.triangles[source].corners, index => blade.vertices[index])
    if not space.has_area(corners) { continue }

    first_row = rows.size
    covered.each_row(
      0,
      65_536,
      (y, first, end) => rows.push((y, Run { first: u16(first), last: u16(end - 1) })),
    )
    lost = losses[losses.partition_point(loss => loss.triangle < source)..]
    if lost.first()?.triangle == source {
      own = rows.split_off(first_row)
      rows.append(without(own, source, lost))
    }

    add_pieces(edit pieces, u32(start + offset), flat, rows, first_row)
  }

  (regions_of(pieces, rows), unmapped)
}

// A part of a triangle that's no larger than a shard: these columns of the rows start..end in its
// group's list.
data Piece { triangle: u32, points: [u32; 3], start: Int, end: Int, columns: Run }

// Cuts up a triangle, whose rows are those from `first_row` on.
inline fn add_pieces(
  edit pieces: List<Piece>,
  triangle: u32,
  points: [u32; 3],
  rows: [(Int, Run)],
  first_row: Int,
) {
  for start in first_row..rows.size by shard_rows {
    end = min(start + shard_rows, rows.size)
    var columns = rows[start].1, spots = 0
    for (_, run) in rows[start..end] {
      (columns, spots) = (columns.joined(run), spots + run.size())
    }

    (whole, height) = (Piece { triangle, points, start, end, columns }, spots / columns.size())
    width = shard_widths.last_where(each => each <= 8 * height) else shard_widths[0]
    if columns.size() <= width {
      pieces.push(whole)
      continue
    }

    // Neighbors are cut at the same columns, so that their pieces lie side by side.
    for first in columns.first - columns.first % width..=columns.last by width {
      pieces.push(Piece {
        ..whole,
        columns: Run { first: u16(first), last: u16(first + width - 1) },
      })
    }
  }
}

// A region takes a short stretch of many long triangles, and not the whole length of one.
inline fn regions_of(take pieces: List<Piece>, rows: [(Int, Run)]) -> List<Region> {
  pieces.sort_by_int(piece => {
    (rows[piece.start].0 / shard_rows) << 16 | Int(piece.columns.first / shard_widths[0])
  })

  var group = Group {}, own = List<(Int, Run)>()
  for piece in pieces {
    own.clear()
    for (y, run) in rows[piece.start..piece.end] {
      if run.within(piece.columns) is some(part) { own.push((y, part)) }
    }

    group.add_shards(piece.triangle, piece.points, own)
  }

  group.close_region()
  take group.regions
}

// `losses` begins with this triangle's.
fn without(rows: [(Int, Run)], triangle: u32, losses: [Loss]) -> List<(Int, Run)> {
  var kept = List<(Int, Run)>(), next = 0
  for (y, run) in rows {
    var first = Int(run.first)
    while losses.get(next) is some(loss) and loss.triangle == triangle and loss.y == y {
      if first < loss.x { kept.push((y, Run { first: u16(first), last: loss.x - 1 })) }
      (first, next) = (Int(loss.x) + 1, next + 1)
    }

    if first <= run.last { kept.push((y, Run { first: u16(first), last: run.last })) }
  }

  kept
}

inline fn Group.add_shards(edit self, triangle: u32, points: [u32; 3], rows: [(Int, Run)]) {
  var next = 0
  while rows.get(next) is some((top, first_run)) {
    if @spot_count >= region_spots { @close_region() }
    (runs_before, first_spot) = (@runs.size, u16(@spot_count))
    spec earlier_runs = @runs
    var columns = first_run, count = 0
    while rows.get(next + count) is some((y, run)) and y == top + count {
      invariant @runs.size == runs_before + count and @runs[..runs_before] == earlier_runs
      invariant @spot_count == first_spot + spots_in(@runs[runs_before..])

      columns = columns.joined(run)
      @runs.push(run)
      @spot_count += run.size()
      count += 1
      if @spot_count >= region_spots { break }
    }

    @shards.push(Shard {
      triangle,
      points,
      top: u16(top),
      rows: u16(count),
      columns,
      first_run: u16(runs_before),
      first_spot,
    })

    next += count
  }
}

fn Group.close_region(edit self) {
  if @shards.is_empty() { return }

  var top = Int.max_value(), bottom = 0
  for shard in @shards {
    (top, bottom) = (min(top, shard.top), max(bottom, Int(shard.top) + shard.rows))
  }

  @regions.push(Region {
    shards: @shards.list(),
    runs: @runs.list(),
    spot_count: @spot_count,
    top,
    bottom,
  })

  @shards.clear()
  @runs.clear()
  @spot_count = 0
}

// Calls visit(y, run, first_spot, shard's index) for each of a region's runs that's in the rows
// top..bottom.
pub inline fn Region.each_run(self, top: Int, bottom: Int, visit: fn(Int, Run, Size, Size)) {
  if @bottom <= top or @top >= bottom { return }
  for index, shard in @shards {
    if (Int(shard.top) + shard.rows <= top) | (shard.top >= bottom) { continue }
    var first_spot: Size = shard.first_spot
    for row, run in @runs_of(shard).first_items(bottom - shard.top) {
      if shard.top + row >= top { visit(shard.top + row, run, first_spot, index) }
      first_spot += run.size()
    }
  }
}
