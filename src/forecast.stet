// Works out, before any photo is read, which ones could win each shard's spots.
//
// If an opaque photo surely has a clear view of a whole shard, no spot there will end up with less
// detail than that photo's least. Most shards have no other photo that could reach this floor, and
// so are settled. The forecast only saves work, and the map is the same as it would be without one.
import ./camera { Camera, Pose }
import ./depth { DepthBuffer, Search }
import ./frame { Frustum, Window }
import ./layout { Layout, Region }
import ./picture { Format }
import ./plate { Plate, Stack }
import ./space { Bounds }
import ./view { MaxAngle, View }

// How many photos a shard tries, from the best down, to find one that has a clear view.
const max_tries = 3

// A photo that's still to be read.
pub data Shot { view: View, frustum: Frustum, may_be_masked: Bool }

pub fn Shot.new(pose: Pose, format: Format, max_angle: MaxAngle) -> Shot {
  lens = Camera(pose, format.width, format.height)
  Shot {
    view: View(lens, max_angle),
    frustum: Frustum(lens, Window.whole(lens)),
    may_be_masked: format.may_be_masked,
  }
}

// `favorite` is a photo that sees all of a shard's spots, each with at least `floor` of detail. If
// the shard is settled, it wins them all.
pub data Outlook { favorite: u32 = nobody, floor: F32 = 0.0, is_settled: Bool = false }

const nobody = u32.max_value()

// A photo that could win some of a region's spots, and how many.
pub data Visit { photo: Size, spots: Size }

// There's an outlook for each shard, and the visits are in the photos' order.
pub data Forecast { outlooks: List<Outlook>, visits: List<Visit> }

// A photo that has some of the region in its frame, and the most detail that it could give each
// shard.
data Contender { photo: Size, most_details: List<F32> }

pub simd fn Forecast.new(layout: Layout, region: Region, shots: [Shot]) -> Forecast {
  plates = region.shards.map(shard => Plate(layout.facet(shard), shard))
  var bounds = Bounds.empty(), contenders = List<Contender>()
  for each_plate in plates { bounds = bounds.joined(each_plate.bounds()) }
  stacks = plates.chunks(plate.lanes).map(some_plates => Stack(some_plates))
  for photo, shot in shots {
    if not shot.frustum.may_touch(bounds) { continue }
    var most_details = List<F32>()
    most_details.reserve(stacks.size * plate.lanes)
    if plate.most_details(stacks, shot.view, edit most_details) >= 0.0 {
      contenders.push(Contender { photo, most_details })
    }
  }

  var outlooks = find_favorites(layout, plates, contenders, shots)
  for edit outlook in outlooks { outlook.is_settled = outlook.favorite != nobody }

  var visits = List<Visit>()
  for contender in contenders {
    var spots = 0
    for index, edit outlook in outlooks {
      if contender.most_details[index] < outlook.floor { continue }
      spots += region.spot_count_of(index)
      if contender.photo != outlook.favorite { outlook.is_settled = false }
    }

    if spots > 0 { visits.push(Visit { photo: contender.photo, spots }) }
  }

  Forecast { outlooks, visits }
}

// A photo that has all of a shard in its frame and facing it, though something may be in the way.
data Hope { shard: Int, photo: Size, search: Search, floor: F32 }

simd fn find_favorites(
  layout: Layout,
  plates: [Plate],
  contenders: [Contender],
  shots: [Shot],
) -> List<Outlook> {
  var outlooks = List.filled(plates.size, Outlook {})

  // A shard has tried the photos that could give it this much detail, or more.
  var tried = List.filled(plates.size, F32.infinity()), hopes = List<Hope>()
  for _ in 0..max_tries {
    hopes.clear()
    for shard, plate in plates {
      if outlooks[shard].favorite != nobody { continue }
      while best_untried(contenders, shard, edit tried[shard]) is some(photo) {
        extent = plate.seen_from(shots[photo].view.camera)
        floor = extent.least_detail(shots[photo].view) else continue
        if shots[photo].may_be_masked { continue }
        hopes.push(Hope { shard, photo, search: extent.search(shots[photo].view.camera), floor })
        break
      }
    }

    hopes.sort_by_int(hope => hope.photo)
    for group in hopes.chunks_by(hope => hope.photo) {
      confirm(layout, group, shots[group[0].photo].view, edit outlooks)
    }
  }

  outlooks
}

inline fn best_untried(contenders: [Contender], shard: Int, edit tried: F32) -> Size? {
  var best = F32(-1), photo: Size = 0
  for contender in contenders {
    detail = contender.most_details[shard]
    if (detail > best) & (detail < tried) { (best, photo) = (detail, contender.photo) }
  }

  tried = best
  if best >= 0.0 { photo } else { none }
}

// Takes hopes that are all of one photo, and accepts those that its depth buffer has nothing
// against.
simd fn confirm(layout: Layout, hopes: [Hope], view: View, edit outlooks: [Outlook]) {
  buffer = DepthBuffer(layout.tree, view.camera, hopes.map(hope => hope.search))
  for hope in hopes {
    if buffer.suspects(hope.search).is_empty() {
      outlooks[hope.shard] = Outlook { favorite: u32(hope.photo), floor: hope.floor }
    }
  }
}
