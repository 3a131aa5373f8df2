// Finds the spots of a region that a photo has a better view of than they've had so far.
import ./depth { Ceiling, DepthBuffer }
import ./layout { Layout, Region }
import ./plate { Plate }
import ./view { Glimpse, Stride, View }

pub data Offer { spot: Int, glimpse: Glimpse }

// One shard's glimpses, from start to end, which something may be in the way of.
data Doubt { start: Int, end: Int, ceiling: Ceiling }

pub fn find(layout: Layout, region: Region, view: View, details: [F32]) -> List<Offer> {
  var spots = List<Int>(), glimpses = List<Glimpse>(), doubts = List<Doubt>(), depth_needed = 0.0
  for shard in region.shards {
    facet = layout.facet(shard)
    extent = Plate(facet, shard).seen_from(view.camera)
    if not extent.most_height > 0.0 { continue }

    start = glimpses.size
    var at = Int(shard.first_spot)
    for row, run in region.runs_of(shard) {
      stride = Stride(facet, run.first, shard.top + row, view.camera)
      for index in 0..run.size() {
        if view.glimpse(stride.spot(index), stride.normal) is some(glimpse)
            and glimpse.detail > details[at] {
          spots.push(at)
          glimpses.push(glimpse)
        }

        at += 1
      }
    }

    if glimpses.size == start { continue }
    doubts.push(Doubt { start, end: glimpses.size, ceiling: extent.ceiling(view.camera) })
    depth_needed = max(depth_needed, extent.most_depth())
  }

  if doubts.is_empty() { return [] }
  buffer = DepthBuffer(layout.tree, view.camera, depth.window_around(glimpses), depth_needed)
  var is_clear = List.filled(glimpses.size, false), suspects = List<Int>()
  for Doubt { start, end, ceiling } in doubts {
    buffer.find_suspects(depth.window_around(glimpses[start..end]), ceiling, edit suspects)
    buffer.test(suspects, glimpses[start..end], edit is_clear[start..end])
  }

  var offers = List<Offer>()
  for i, glimpse in glimpses {
    if is_clear[i] { offers.push(Offer { spot: spots[i], glimpse }) }
  }

  offers
}
