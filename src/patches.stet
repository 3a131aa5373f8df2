// Groups the unseen or the coarse spots into patches, and says where on the blade each one is.
import parallel
import ./canvas { Spot }
import ./coverage { Coverage }
import ./layout { Columns }
import ./space { Vector }

// Pixels with one mark that touch, if only at a corner. The bounds are inclusive.
pub data Patch {
  pixels: Int,
  left: Int,
  top: Int,
  right: Int,
  bottom: Int,
  position: Vector,  // Its spot that's nearest to the middle of the bounds.
  normal: Vector,    // The direction in which that spot faces.
}

// Marked columns of one row, all in one of a region's shards. Following `parent` leads to the
// patch's first gap.
data Gap { y: u16, columns: Columns, shard: u16, region: u32, parent: Int = 0 }

fn Gap.start(self) -> Int { @columns.first }

fn Gap.end(self) -> Int { Int(@columns.last) + 1 }

fn Gap.nearest_column(self, x: Int) -> Int { x.clamp(@columns.first, @columns.last) }

// Returns the largest first, and equal ones from the top down.
pub fn find(map: Coverage, mark: Spot) -> List<Patch> {
  var gaps = linked_gaps(map, mark), groups = Map<Int, List<Gap>>()
  for index in 0..gaps.size {
    groups.get_or_insert(first_gap(edit gaps, index), []).push(gaps[index])
  }

  var patches = groups.map((_, group) => patch_of(map, group))
  patches.sort_by(patch => -patch.pixels)
  patches
}

fn linked_gaps(map: Coverage, mark: Spot) -> List<Gap> {
  var gaps = parallel.filled_by(map.canvases.size, region => gaps_in(map, region, mark)).flatten()
  parallel.sort_by_int(edit gaps, gap => Int(gap.y) << 16 | gap.start())

  // `above` walks along the previous row's gaps.
  var above = 0
  for index in 0..gaps.size {
    gaps[index].parent = index
    (y, start, end) = (Int(gaps[index].y), gaps[index].start(), gaps[index].end())
    while (Int(gaps[above].y), gaps[above].end()) < (y - 1, start) { above += 1 }
    for neighbor in above..index {
      if gaps[neighbor].y == y or gaps[neighbor].start() > end { break }
      join(edit gaps, neighbor, index)
    }

    if index > 0 and gaps[index - 1].y == y and gaps[index - 1].end() == start {
      join(edit gaps, index - 1, index)
    }
  }

  gaps
}

fn gaps_in(map: Coverage, region: Int, mark: Spot) -> List<Gap> {
  spots = map.canvases[region].spots
  var gaps = List<Gap>()
  if canvas.count_marked(spots, mark) == 0 { return gaps }

  map.layout.regions[region].each_run(0, map.layout.height, (y, run, first_spot, shard) => {
    (row, left) = (spots[first_spot..first_spot + run.size()], run.columns.first)
    var end = 0
    while row[end..].find(mark) is some(skipped) {
      start = end + skipped
      end = start + (row[start..].find_where(spot => spot != mark) else row.size - start)
      columns = Columns { first: u16(left + start), last: u16(left + end - 1) }
      gaps.push(Gap { y: u16(y), columns, shard: u16(shard), region: u32(region) })
    }
  })

  gaps
}

fn join(edit gaps: [Gap], one: Int, other: Int) {
  a = first_gap(edit gaps, one)
  b = first_gap(edit gaps, other)
  gaps[max(a, b)].parent = min(a, b)
}

// This shortens the path as it goes, so that later searches are quick.
fn first_gap(edit gaps: [Gap], index: Int) -> Int {
  var at = index
  while gaps[at].parent != at {
    gaps[at].parent = gaps[gaps[at].parent].parent
    at = gaps[at].parent
  }

  at
}

// Takes one patch's gaps, from the top down.
fn patch_of(map: Coverage, gaps: [Gap]) -> Patch {
  require gaps.size > 0

  (top, bottom) = (Int(gaps[0].y), Int(gaps[gaps.size - 1].y))
  var left = gaps[0].start(), right = gaps[0].end() - 1
  for gap in gaps {
    (left, right) = (min(left, gap.start()), max(right, gap.end() - 1))
  }

  // The middle itself may have been seen, as in a ring.
  (middle_x, middle_y) = ((left + right) / 2, (top + bottom) / 2)
  nearest = gaps.min_by(gap => {
    (gap.nearest_column(middle_x) - middle_x).pow(2) + (gap.y - middle_y).pow(2)
  }) else panic("there's a gap")

  (x, y) = (nearest.nearest_column(middle_x), nearest.y)
  facet = map.layout.facet(map.layout.regions[nearest.region].shards[nearest.shard])
  pixels = gaps.sum(gap => gap.columns.size())
  Patch { pixels, left, top, right, bottom, position: facet.position(x, y), normal: facet.normal }
}
