// Cuts triangles into shards, and packs the shards into regions.
part of layout

// Regions are made from groups of up to this many triangles, which are close together on the blade.
const region_triangles = 128

// A region is closed when it has this many spots.
const region_spots = 1 << 14

// A shard is kept short, so that one photo can win all of it even on a long face. It has at most
// `shard_rows`. It may be as wide as the last of `shard_widths` that's within `shard_aspect` times
// its average height, and always as wide as the first.
const shard_rows = 64
const shard_widths = [32, 64, 128, 256]
const shard_aspect = 8

// Returns a group's regions, and how many of its triangles aren't mapped. `sources` has the model's
// index of each triangle, and `start` is the first one's in the tree.
simd fn gather_group(
  blade: Model,
  points: [Corner],
  losses: [Loss],
  sources: [u32],
  start: Int,
) -> (List<Region>, Int) {
  var rows = List<(Int, Run)>(), pieces = List<Piece>(), unmapped = 0
  for offset, source in sources {
    triangle = blade.triangles[source]
    (flat, outline) = on_map(triangle, points) else {
      unmapped += 1
      continue
    }

    // There's nothing to photograph on a triangle with no area, as at a pointed tip.
    corners = each_corner(triangle.corners, index => blade.vertices[index])
    if not space.has_area(corners) { continue }

    first_row = rows.size
    outline.each_row(
      0,
      raster.max_side,
      (y, first, end) => rows.push((y, Run(u16(first), u16(end - 1)))),
    )
    lost = losses[losses.partition_point(loss => loss.triangle < source)..]
    if lost.first()?.triangle == source {
      own = rows.split_off(first_row)
      rows.append(without(own, source, lost))
    }

    add_pieces(edit pieces, u32(start + offset), flat, rows, first_row)
  }

  (regions_of(pieces, rows), unmapped)
}

// Returns the indexes of a triangle's points, and its outline. It's none if the triangle has no
// layout, or no area on the map.
inline fn on_map(triangle: model.Triangle, points: [Corner]) -> ([u32; 3], Outline)? {
  flat = try triangle.flat
  (flat, try Outline.of(each_corner(flat, index => points[index])))
}

// Takes out the pixels that earlier triangles keep. `losses` begins with this triangle's.
fn without(rows: [(Int, Run)], triangle: u32, losses: [Loss]) -> List<(Int, Run)> {
  var kept = List<(Int, Run)>(), next = 0
  for (y, run) in rows {
    var first = Int(run.columns.first)
    while losses.get(next) is some(loss) and loss.triangle == triangle and loss.y == y {
      if first < loss.x { kept.push((y, Run(u16(first), loss.x - 1))) }
      (first, next) = (Int(loss.x) + 1, next + 1)
    }

    if first <= run.columns.last { kept.push((y, Run(u16(first), run.columns.last))) }
  }

  kept
}

// A part of a triangle that's no larger than a shard: these columns of the rows start..end in its
// group's list.
data Piece { triangle: u32, points: [u32; 3], start: Int, end: Int, columns: Columns }

// Numbers the cell where a piece begins, in a grid of the tallest and narrowest shards. The numbers
// go in reading order, since the cell's row is packed above the 16 bits that any column fits in.
inline fn Piece.cell(self, rows: [(Int, Run)]) -> Int {
  (row, column) = (rows[@start].0 / shard_rows, Int(@columns.first / shard_widths[0]))
  row << 16 | column
}

// Cuts up a triangle, whose rows are those from `first_row` on.
inline fn add_pieces(
  edit pieces: List<Piece>,
  triangle: u32,
  points: [u32; 3],
  rows: [(Int, Run)],
  first_row: Int,
) {
  for start in first_row..rows.size by shard_rows {
    end = min(start + shard_rows, rows.size)
    var columns = rows[start].1.columns, spots = 0
    for (_, run) in rows[start..end] {
      (columns, spots) = (columns.joined(run.columns), spots + run.size())
    }

    (whole, height) = (Piece { triangle, points, start, end, columns }, spots / columns.size())
    width = shard_widths.last_where(each => each <= shard_aspect * height) else shard_widths[0]
    if columns.size() <= width {
      pieces.push(whole)
      continue
    }

    // Neighbors are cut at the same columns, so that their pieces lie side by side.
    for first in columns.first - columns.first % width..=columns.last by width {
      pieces.push(Piece {
        ..whole,
        columns: Columns { first: u16(first), last: u16(first + width - 1) },
      })
    }
  }
}

// The pieces are packed cell by cell, so that a region takes a short stretch of many long
// triangles, and not the whole length of one.
inline fn regions_of(take pieces: List<Piece>, rows: [(Int, Run)]) -> List<Region> {
  pieces.sort_by_int(piece => piece.cell(rows))

  var group = Group {}, own = List<(Int, Run)>()
  for piece in pieces {
    own.clear()
    for (y, run) in rows[piece.start..piece.end] {
      if run.cut_to(piece.columns) is some(part) { own.push((y, part)) }
    }

    group.add_shards(piece.triangle, piece.points, own)
  }

  group.close_region()
  take group.regions
}

// The regions of one group of triangles. The last one is still open.
type Group {
  regions: List<Region> = [],
  shards: List<Shard> = [],
  runs: List<Run> = [],
  spot_count: Size = 0,
}
  claim is_packed(@shards, @runs, @spot_count)

inline fn Group.add_shards(edit self, triangle: u32, points: [u32; 3], rows: [(Int, Run)]) {
  var next = 0
  while rows.get(next) is some((top, first_run)) {
    if @spot_count >= region_spots { @close_region() }
    (runs_before, first_spot) = (@runs.size, u16(@spot_count))
    spec earlier_runs = @runs
    var columns = first_run.columns, count = 0
    while rows.get(next + count) is some((y, run)) and y == top + count {
      invariant @runs.size == runs_before + count and @runs[..runs_before] == earlier_runs
      invariant @spot_count == first_spot + spots_in(@runs[runs_before..])

      columns = columns.joined(run.columns)
      @runs.push(run)
      @spot_count += run.size()
      count += 1
      if @spot_count >= region_spots { break }
    }

    @shards.push(Shard {
      triangle,
      points,
      top: u16(top),
      rows: u16(count),
      columns,
      first_run: u16(runs_before),
      first_spot,
    })

    next += count
  }
}

fn Group.close_region(edit self) {
  if @shards.is_empty() { return }

  var top = Int.max_value(), bottom = 0
  for shard in @shards {
    (top, bottom) = (min(top, shard.top), max(bottom, Int(shard.top) + shard.rows))
  }

  @regions.push(Region {
    shards: @shards.list(),
    runs: @runs.list(),
    spot_count: @spot_count,
    top,
    bottom,
  })

  @shards.clear()
  @runs.clear()
  @spot_count = 0
}
