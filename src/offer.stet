// Finds which of a region's spots a photo should paint, and with which of its pixels.
import cpu/simd512
import ./camera { Camera }
import ./depth { Ceiling, DepthBuffer }
import ./forecast { Outlook }
import ./layout { Layout, Region }
import ./picture { Pixels }
import ./plate { Plate }
import ./view { Glimpse, Stride, View }

// The spots start..end of a region.
pub data Span { start: Size, end: Size }

// Adds the pixel of each spot that's settled on this photo to `wanted`, and returns those spots.
pub simd fn find_settled(
  layout: Layout,
  region: Region,
  outlooks: [Outlook],
  photo: Size,
  lens: Camera,
  edit wanted: Pixels,
) -> List<Span> {
  simd512.enable()
  var spans = List<Span>(), at = wanted.rows.size
  for index, shard in region.shards {
    if not outlooks[index].is_settled or outlooks[index].favorite != photo { continue }
    (start, size) = (Int(shard.first_spot), region.spot_count_of(index))
    if edit spans.last() is some(last) and last.end == start {
      last.end += size
    } else {
      spans.push(Span { start, end: start + size })
    }
  }

  // Each row of lanes is stored whole, and the next run overwrites what wasn't wanted.
  end = at + spans.sum(span => span.end - span.start)
  wanted.columns.grow_to(end + lanes, 0)
  wanted.rows.grow_to(end + lanes, 0)
  for index, shard in region.shards {
    if not outlooks[index].is_settled or outlooks[index].favorite != photo { continue }
    facet = layout.facet(shard)
    for row, run in region.runs_of(shard) {
      stride = Stride(facet, run.first, shard.top + row, lens)
      for first in 0..run.size() by lanes {
        project_row(
          stride,
          first,
          lens,
          edit wanted.columns[at + first..],
          edit wanted.rows[at + first..],
        )
      }

      at += run.size()
    }
  }

  wanted.columns.truncate(end)
  wanted.rows.truncate(end)
  spans
}

const lanes = 16

// This does the same sums as View.glimpse, for spots that are known to be in the frame.
inline fn project_row(
  stride: Stride,
  first: Int,
  lens: Camera,
  edit columns: [u32],
  edit rows: [u32],
) {
  require columns.size >= lanes, rows.size >= lanes

  var xs = [0.0; lanes], ys = [0.0; lanes]
  for k in 0..lanes {
    point = lens.project(stride.first + stride.step * (F64(first) + F64(k)))
    (xs[k], ys[k]) = (point.x, point.y)
  }

  for k in 0..lanes { columns[k] = u32(xs[k].to_int_clamped(0, i32.max_value())) }
  for k in 0..lanes { rows[k] = u32(ys[k].to_int_clamped(0, i32.max_value())) }
}

// A spot that isn't settled, and a clear view of it that beats any that it has had. `contest` is
// its number among the region's unsettled spots.
pub data Offer { spot: u32, contest: u32, glimpse: Glimpse }

// One shard's offers, from start to end, which something may be in the way of.
data Doubt { start: Int, end: Int, ceiling: Ceiling }

// `details` has the best so far of each unsettled spot.
pub simd fn find_contested(
  layout: Layout,
  region: Region,
  outlooks: [Outlook],
  photo: Size,
  view: View,
  details: [F32],
) -> List<Offer> {
  var offers = List<Offer>(), doubts = List<Doubt>(), depth_needed = 0.0, next_contest = 0
  for index, shard in region.shards {
    outlook = outlooks[index]
    if outlook.is_settled { continue }
    var contest = replace(edit next_contest, next_contest + region.spot_count_of(index))
    facet = layout.facet(shard)
    plate = Plate(facet, shard)
    if plate.most_detail(view) < outlook.floor { continue }

    start = offers.size
    var spot = Int(shard.first_spot)
    for row, run in region.runs_of(shard) {
      stride = Stride(facet, run.first, shard.top + row, view.camera)
      for step in 0..run.size() {
        if view.glimpse(stride.spot(step), stride.normal) is some(glimpse)
            and glimpse.detail >= outlook.floor
            and glimpse.detail > details[contest] {
          offers.push(Offer { spot: u32(spot), contest: u32(contest), glimpse })
        }

        (spot, contest) = (spot + 1, contest + 1)
      }
    }

    if offers.size == start or outlook.favorite == photo { continue }
    extent = plate.seen_from(view.camera)
    doubts.push(Doubt { start, end: offers.size, ceiling: extent.ceiling(view.camera) })
    depth_needed = max(depth_needed, extent.most_depth())
  }

  if doubts.is_empty() {
    offers
  } else {
    unobstructed(layout, view.camera, offers, doubts, depth_needed)
  }
}

fn unobstructed(
  layout: Layout,
  lens: Camera,
  take offers: List<Offer>,
  doubts: [Doubt],
  depth_needed: F64,
) -> List<Offer> {
  glimpses = offers.map(offer => offer.glimpse)
  windows = doubts.map(doubt => depth.window_around(glimpses[doubt.start..doubt.end]))
  var whole = windows[0]
  for window in windows { whole = whole.joined(window) }

  buffer = DepthBuffer(layout.tree, lens, whole, depth_needed)
  var is_clear = List.filled(offers.size, true), suspects = List<Int>()
  for i, Doubt { start, end, ceiling } in doubts {
    buffer.find_suspects(windows[i], ceiling, edit suspects)
    if not suspects.is_empty() {
      buffer.test(suspects, glimpses[start..end], edit is_clear[start..end])
    }
  }

  var next = 0
  offers.retain(_ => is_clear[replace(edit next, next + 1)])
  offers
}
