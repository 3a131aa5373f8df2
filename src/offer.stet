// Finds which of a region's spots a photo should paint, and with which of its pixels.
import cpu/simd512
import ./camera { Camera }
import ./depth { DepthBuffer, Search }
import ./forecast { Outlook }
import ./layout { Layout, Region }
import ./picture { Pixels }
import ./plate { Plate }
import ./points { Points, Promise }
import ./tree { Tree }
import ./view { Glimpse, View }

// The spots start..end of a region.
pub data Span { start: Size, end: Size }

// Adds the pixel of each spot that's settled on this photo to `wanted`, and returns those spots.
pub simd fn find_settled(
  layout: Layout,
  region: Region,
  outlooks: [Outlook],
  photo: Size,
  view: View,
  edit wanted: Pixels,
) -> List<Span> {
  require wanted.columns.size == wanted.rows.size

  simd512.enable()
  var spans = List<Span>(), spots = Points()
  for index, shard in region.shards {
    if not outlooks[index].is_settled or outlooks[index].favorite != photo { continue }
    (start, size) = (Int(shard.first_spot), region.spot_count_of(index))
    if edit spans.last() is some(last) and last.end == start {
      last.end += size
    } else {
      spans.push(Span { start, end: start + size })
    }

    facet = spots.fill(layout, region, index, view)
    add_favorite(spots, Plate(facet, shard), outlooks[index].floor, view, edit wanted)
  }

  spans
}

// Adds each spot's pixel in its favorite photo to `wanted`. The forecast's bounds aren't proved, so
// they're checked at every spot, before a slip in one could paint what no photo saw.
inline fn add_favorite(spots: Points, plate: Plate, floor: F32, view: View, edit wanted: Pixels) {
  search = plate.search(view.camera)
  is_kept = spots.add_promised(view, Promise { floor, search }, edit wanted)
  if not is_kept { panic("a shard's favorite sees it as the forecast said") }
}

// A spot that isn't settled, and a view of it that beats any that it has had. `contest` is its
// number among the region's unsettled spots.
pub data Offer { spot: u32, contest: u32, glimpse: Glimpse }

// One shard's offers, which something may be in the way of.
data Doubt { offers: List<Offer>, search: Search }

// Returns the offers whose view is clear. `details` has the best so far of each unsettled spot.
pub simd fn find_contested(
  layout: Layout,
  region: Region,
  outlooks: [Outlook],
  photo: Size,
  view: View,
  details: [F32],
) -> List<Offer> {
  simd512.enable()
  var clear = List<Offer>(), doubts = List<Doubt>(), spots = Points(), next_contest = 0
  for index, shard in region.shards {
    outlook = outlooks[index]
    if outlook.is_settled { continue }
    (size, facet) = (region.spot_count_of(index), layout.facet(shard))
    contest = replace(edit next_contest, next_contest + size)
    plate = Plate(facet, shard)
    if outlook.favorite != photo and plate.most_detail(view) < outlook.floor { continue }

    _ = spots.fill(layout, region, index, view)
    offers = better_views(spots, view, outlook.floor, details, shard.first_spot, contest)
    if outlook.favorite == photo {
      var unused = Pixels {}
      add_favorite(spots, plate, outlook.floor, view, edit unused)
      clear.append(offers)
    } else if not offers.is_empty() {
      extent = plate.seen_from(view.camera)
      window = depth.window_around(offers.map(offer => offer.glimpse))
      search = Search { window, depth: extent.most_depth(), ceiling: extent.ceiling(view.camera) }
      doubts.push(Doubt { offers, search })
    }
  }

  if not doubts.is_empty() { clear.append(unobstructed(layout.tree, view.camera, doubts)) }
  clear
}

inline fn better_views(
  spots: Points,
  view: View,
  floor: F32,
  details: [F32],
  first_spot: Size,
  first_contest: Size,
) -> List<Offer> {
  var offers = List<Offer>()
  offers.reserve(spots.count)
  for i in 0..spots.count {
    if spots.look(view, i) is some(glimpse)
        and glimpse.detail >= floor
        and glimpse.detail > details[first_contest + i] {
      offers.push(Offer { spot: u32(first_spot + i), contest: u32(first_contest + i), glimpse })
    }
  }

  offers
}

fn unobstructed(tree: Tree, lens: Camera, doubts: [Doubt]) -> List<Offer> {
  buffer = DepthBuffer(tree, lens, doubts.map(doubt => doubt.search))
  var clear = List<Offer>()
  for doubt in doubts {
    is_clear = buffer.test(doubt.search, doubt.offers.map(offer => offer.glimpse))
    for i, offer in doubt.offers {
      if is_clear[i] { clear.push(offer) }
    }
  }

  clear
}
