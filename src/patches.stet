// Groups the unseen spots into patches, and says where on the blade each one is.
import ./coverage { Coverage }
import ./space { Vector }

// Unseen pixels that touch, if only at a corner. The bounds are inclusive.
pub data Patch {
  pixels: Int,
  left: Int,
  top: Int,
  right: Int,
  bottom: Int,
  position: Vector,  // The unseen spot that's nearest to the middle of the bounds.
  normal: Vector,    // The direction in which that spot faces.
}

// The unseen columns start..end of one row. Following `parent` leads to the patch's first gap.
data Gap { y: Int, start: Int, end: Int, parent: Int }

// Returns the largest first, and equal ones from the top down.
pub fn find(map: Coverage) -> List<Patch> {
  var gaps = linked_gaps(map), groups = Map<Int, List<Gap>>()
  for index in 0..gaps.size {
    groups.get_or_insert(first_gap(edit gaps, index), []).push(gaps[index])
  }

  var patches = groups.map((_, group) => patch_of(map, group))
  patches.sort_by(patch => -patch.pixels)
  patches
}

fn linked_gaps(map: Coverage) -> List<Gap> {
  var gaps = List<Gap>(), above = 0
  for y in 0..map.layout.height() {
    row = map.spots.chunk(y, map.layout.width)
    row_start = gaps.size
    var end = 0
    while row[end..].find_where(spot => spot is :unseen) is some(skipped) {
      start = end + skipped
      end = start + (row[start..].find_where(spot => spot is not :unseen) else row.size - start)
      gaps.push(Gap { y, start, end, parent: gaps.size })

      // `above` walks along the previous row's gaps.
      while above < row_start and gaps[above].end < start { above += 1 }
      for neighbor in above..row_start {
        if gaps[neighbor].start > end { break }
        join(edit gaps, neighbor, gaps.size - 1)
      }
    }

    above = row_start
  }

  gaps
}

fn join(edit gaps: [Gap], one: Int, other: Int) {
  a = first_gap(edit gaps, one)
  b = first_gap(edit gaps, other)
  gaps[max(a, b)].parent = min(a, b)
}

// This shortens the path as it goes, so that later searches are quick.
fn first_gap(edit gaps: [Gap], index: Int) -> Int {
  var at = index
  while gaps[at].parent != at {
    gaps[at].parent = gaps[gaps[at].parent].parent
    at = gaps[at].parent
  }

  at
}

// Takes one patch's gaps, from the top down.
fn patch_of(map: Coverage, gaps: [Gap]) -> Patch {
  require gaps.size > 0

  (top, bottom) = (gaps[0].y, gaps[gaps.size - 1].y)
  var left = gaps[0].start, right = gaps[0].end - 1
  for gap in gaps {
    (left, right) = (min(left, gap.start), max(right, gap.end - 1))
  }

  // The middle itself may have been seen, as in a ring.
  (middle_x, middle_y) = ((left + right) / 2, (top + bottom) / 2)
  candidates = gaps.map(gap => (middle_x.clamp(gap.start, gap.end - 1), gap.y))
  (x, y) = candidates.min_by(((x, y)) => (x - middle_x).pow(2) + (y - middle_y).pow(2))
    else panic("there's a gap")

  facet = map.layout.facet_at(x, y) else panic("an unseen spot belongs to a triangle")
  pixels = gaps.sum(gap => gap.end - gap.start)
  Patch { pixels, left, top, right, bottom, position: facet.position(x, y), normal: facet.normal }
}
