// Cuts triangles into shards, and packs the shards into regions.
part of layout

// A region is closed when it has this many triangles or spots.
const region_triangles = 128
const region_spots = 1 << 14

// A shard has at most this many rows. It's at most a few times as wide as it's tall, within these
// limits, so that one photo can win all of it even on a long face.
const shard_rows = 64
const shard_widths = [32, 64, 128, 256]

// The regions of one group of triangles. The last one is still open.
type Group {
  regions: List<Region> = [],
  shards: List<Shard> = [],
  runs: List<Run> = [],
  spot_count: Size = 0,
}
  claim is_packed(@shards, @runs, @spot_count)

// `sources` has the model's index of each triangle, and `start` is the first one's in the tree.
// Also returns how many of them aren't mapped.
simd fn gather_group(
  blade: Model,
  points: [Corner],
  losses: [Loss],
  sources: [u32],
  start: Int,
) -> (List<Region>, Int) {
  var rows = List<(Int, Run)>(), pieces = List<Piece>(), unmapped = 0
  for offset, source in sources {
    flat = blade.triangles[source].flat else [0; 3]
    outline = if blade.triangles[source].flat is none {
      none
    } else {
      Outline.of(each_corner(flat, index => points[index]))
    }

    covered = outline else {
      unmapped += 1
      continue
    }

    // There's nothing to photograph on a triangle with no area, as at a pointed tip.
    corners = each_corner(blade.triangles[source].corners, index => blade.vertices[index])
    if not space.has_area(corners) { continue }

    first_row = rows.size
    covered.each_row(0, 65_536, (y, first, end) => rows.push((y, Run(u16(first), u16(end - 1)))))
    lost = losses[losses.partition_point(loss => loss.triangle < source)..]
    if lost.first()?.triangle == source {
      own = rows.split_off(first_row)
      rows.append(without(own, source, lost))
    }

    add_pieces(edit pieces, u32(start + offset), flat, rows, first_row)
  }

  (regions_of(pieces, rows), unmapped)
}

// A part of a triangle that's no larger than a shard: these columns of the rows start..end in its
// group's list.
data Piece { triangle: u32, points: [u32; 3], start: Int, end: Int, columns: Columns }

// Cuts up a triangle, whose rows are those from `first_row` on.
inline fn add_pieces(
  edit pieces: List<Piece>,
  triangle: u32,
  points: [u32; 3],
  rows: [(Int, Run)],
  first_row: Int,
) {
  for start in first_row..rows.size by shard_rows {
    end = min(start + shard_rows, rows.size)
    var columns = rows[start].1.columns, spots = 0
    for (_, run) in rows[start..end] {
      (columns, spots) = (columns.joined(run.columns), spots + run.size())
    }

    (whole, height) = (Piece { triangle, points, start, end, columns }, spots / columns.size())
    width = shard_widths.last_where(each => each <= 8 * height) else shard_widths[0]
    if columns.size() <= width {
      pieces.push(whole)
      continue
    }

    // Neighbors are cut at the same columns, so that their pieces lie side by side.
    for first in columns.first - columns.first % width..=columns.last by width {
      pieces.push(Piece {
        ..whole,
        columns: Columns { first: u16(first), last: u16(first + width - 1) },
      })
    }
  }
}

// A region takes a short stretch of many long triangles, and not the whole length of one.
inline fn regions_of(take pieces: List<Piece>, rows: [(Int, Run)]) -> List<Region> {
  pieces.sort_by_int(piece => {
    (rows[piece.start].0 / shard_rows) << 16 | Int(piece.columns.first / shard_widths[0])
  })

  var group = Group {}, own = List<(Int, Run)>()
  for piece in pieces {
    own.clear()
    for (y, run) in rows[piece.start..piece.end] {
      if run.cut_to(piece.columns) is some(part) { own.push((y, part)) }
    }

    group.add_shards(piece.triangle, piece.points, own)
  }

  group.close_region()
  take group.regions
}

// `losses` begins with this triangle's.
fn without(rows: [(Int, Run)], triangle: u32, losses: [Loss]) -> List<(Int, Run)> {
  var kept = List<(Int, Run)>(), next = 0
  for (y, run) in rows {
    var first = Int(run.columns.first)
    while losses.get(next) is some(loss) and loss.triangle == triangle and loss.y == y {
      if first < loss.x { kept.push((y, Run(u16(first), loss.x - 1))) }
      (first, next) = (Int(loss.x) + 1, next + 1)
    }

    if first <= run.columns.last { kept.push((y, Run(u16(first), run.columns.last))) }
  }

  kept
}

inline fn Group.add_shards(edit self, triangle: u32, points: [u32; 3], rows: [(Int, Run)]) {
  var next = 0
  while rows.get(next) is some((top, first_run)) {
    if @spot_count >= region_spots { @close_region() }
    (runs_before, first_spot) = (@runs.size, u16(@spot_count))
    spec earlier_runs = @runs
    var columns = first_run.columns, count = 0
    while rows.get(next + count) is some((y, run)) and y == top + count {
      invariant @runs.size == runs_before + count and @runs[..runs_before] == earlier_runs
      invariant @spot_count == first_spot + spots_in(@runs[runs_before..])

      columns = columns.joined(run.columns)
      @runs.push(run)
      @spot_count += run.size()
      count += 1
      if @spot_count >= region_spots { break }
    }

    @shards.push(Shard {
      triangle,
      points,
      top: u16(top),
      rows: u16(count),
      columns,
      first_run: u16(runs_before),
      first_spot,
    })

    next += count
  }
}

fn Group.close_region(edit self) {
  if @shards.is_empty() { return }

  var top = Int.max_value(), bottom = 0
  for shard in @shards {
    (top, bottom) = (min(top, shard.top), max(bottom, Int(shard.top) + shard.rows))
  }

  @regions.push(Region {
    shards: @shards.list(),
    runs: @runs.list(),
    spot_count: @spot_count,
    top,
    bottom,
  })

  @shards.clear()
  @runs.clear()
  @spot_count = 0
}
