// Works out, before any photo is read, which ones could win each shard's spots.
//
// If an opaque photo surely has a clear view of a whole shard, no spot there will end up with less
// detail than that photo's least. Most shards have no other photo that could reach this floor, and
// so are settled. The forecast only saves work, and the map is the same as it would be without one.
import ./camera { Camera, Pose }
import ./depth { Search }
import ./frame { Frustum, Window }
import ./layout { Layout, Region, Shard }
import ./picture { Format }
import ./plate { Plate }
import ./space { Bounds }
import ./view { MaxAngle, View }

// How many photos a shard tries, from the best down, to find one that has a clear view.
const max_tries = 3

// A photo that's still to be read.
pub data Shot { view: View, frustum: Frustum, may_be_masked: Bool }

pub fn Shot.new(pose: Pose, format: Format, max_angle: MaxAngle) -> Shot {
  lens = Camera(pose, format.width, format.height)
  Shot {
    view: View(lens, max_angle),
    frustum: Frustum(lens, Window.whole(lens)),
    may_be_masked: format.may_be_masked,
  }
}

// `favorite` is a photo that sees all of a shard's spots, each with at least `floor` of detail. If
// the shard is settled, it wins them all.
pub data Outlook { favorite: u32 = nobody, floor: F32 = 0.0, is_settled: Bool = false }
  where floor >= 0.0

const nobody = u32.max_value()

// A photo that could win some of a region's spots, and how many.
pub data Visit { photo: Size, spots: Size }

// There's an outlook for each shard, and the visits are in the photos' order.
pub data Forecast { outlooks: List<Outlook>, visits: List<Visit>, required: F32? }

// The forecast only passes over a photo where its bounds say that the photo can't reach the floor.
// It only makes a photo a favorite if it's opaque, and a search found nothing in its way. And it
// settles no shard that may be coarse, since a settled spot is painted without a look at its
// detail.
//
// The bounds are only asked about a photo that isn't let in, since they panic on a region that
// isn't the layout's. So `Forecast.open`, which lets its photo in everywhere, is fair for any
// region.
pub spec fn Forecast.is_fair_to(
  self,
  layout: Layout,
  region: Region,
  photo: Int,
  shot: Shot,
) -> Bool {
  @outlooks.size == region.shards.size and every index, outlook in @outlooks {
    shard = region.shards[index]
    is_let_in = @has_visit(photo) and (outlook.favorite == photo or not outlook.is_settled)
    (outlook.favorite != photo
        or (@has_visit(photo) and is_vouched(layout, plate_of(layout, shard), shot)))
      and not (outlook.is_settled and view.is_coarse(outlook.floor, @required))
      and (is_let_in or not could_reach(layout, region, shard, shot, outlook.floor))
  }
}

pub spec fn Forecast.has_visit(self, photo: Int) -> Bool {
  @visits.any(visit => visit.photo == photo)
}

pub spec fn could_reach(
  layout: Layout,
  region: Region,
  shard: Shard,
  shot: Shot,
  detail: F32,
) -> Bool {
  bound_on_detail(layout, region, shard, shot) is some(most) and most >= detail
}

// The most detail that a shot could give any of a shard's spots, or none if the whole region is out
// of its frame. That no spot has more is only tested.
pub fn bound_on_detail(layout: Layout, region: Region, shard: Shard, shot: Shot) -> F32? {
  if not shot.frustum.may_touch(region_bounds(layout, region)) { return none }
  plate_of(layout, shard).most_detail(shot.view)
}

pub spec fn is_vouched(layout: Layout, own: Plate, shot: Shot) -> Bool {
  lens = shot.view.camera
  not shot.may_be_masked and depth.is_open(layout.tree, lens, own.search(lens))
}

pub inline fn plate_of(layout: Layout, shard: Shard) -> Plate { Plate(layout.facet(shard), shard) }

simd fn plates_of(layout: Layout, region: Region) -> List<Plate> {
  claim result.size == region.shards.size
  claim every i, shard in region.shards { identical(result[i], plate_of(layout, shard)) }

  region.shards.map(shard => plate_of(layout, shard))
}

simd fn bounds_of(plates: [Plate]) -> Bounds {
  var bounds = Bounds.empty()
  for each_plate in plates { bounds = bounds.joined(each_plate.bounds()) }
  bounds
}

pub fn region_bounds(layout: Layout, region: Region) -> Bounds {
  bounds_of(plates_of(layout, region))
}

// For a single photo, which may have any spot that it gives the required detail.
pub fn Forecast.open(region: Region, required: F32) -> Forecast {
  claim result.has_visit(0) and result.outlooks.size == region.shards.size
  claim every outlook in result.outlooks {
    outlook.favorite != 0 and not outlook.is_settled and identical(outlook.floor, required)
  }

  Forecast {
    outlooks: List.filled(region.shards.size, Outlook { floor: required }),
    visits: [Visit { photo: 0, spots: region.spot_count }],
    required,
  }
}

// A photo that has some of the region in its frame, and the most detail that it could give each
// shard.
data Contender { photo: Size, most_details: List<F32> }

pub simd fn Forecast.new(
  layout: Layout,
  region: Region,
  shots: [Shot],
  required: F32?,
) -> Forecast {
  require shots.size < nobody
  claim result.outlooks.size == region.shards.size and identical(result.required, required)
  claim every photo, shot in shots { result.is_fair_to(layout, region, photo, shot) }
  claim every outlook in result.outlooks { outlook.favorite < shots.size or outlook.floor == 0.0 }

  plates = plates_of(layout, region)
  contenders = find_contenders(plates, shots)
  var outlooks = find_favorites(layout, plates, contenders, shots, required)
  visits = settle(region, contenders, edit outlooks)
  Forecast { outlooks, visits, required }
}

fn find_contenders(plates: [Plate], shots: [Shot]) -> List<Contender> {
  claim every contender in result {
    contender.photo < shots.size and contender.most_details.size >= plates.size
  }

  claim every photo, shot in shots { is_listed(result, plates, photo, shot) }

  (bounds, stacks) = (bounds_of(plates), plate.stacks_of(plates))
  var contenders = List<Contender>()
  for photo, shot in shots {
    invariant every contender in contenders {
      contender.photo < shots.size and contender.most_details.size >= plates.size
    }

    invariant every done in 0..photo { is_listed(contenders, plates, done, shots[done]) }

    if not shot.frustum.may_touch(bounds) { continue }
    if plate.most_details(stacks, shot.view) is some(most_details) {
      contenders.push(Contender { photo, most_details })
    }
  }

  contenders
}

// A photo is among the contenders with its own bounds, unless those rule it out for every plate.
spec fn is_listed(contenders: [Contender], plates: [Plate], photo: Int, shot: Shot) -> Bool {
  not shot.frustum.may_touch(bounds_of(plates))
    or (every own in plates { not own.most_detail(shot.view) >= 0.0 })
    or any contender in contenders {
      contender.photo == photo and every i, own in plates {
        identical(contender.most_details.get(i), some(own.most_detail(shot.view)))
      }
    }
}

// Leaves settled only the shards that no other photo could win, and returns the visits.
inline fn settle(region: Region, contenders: [Contender], edit outlooks: [Outlook]) -> List<Visit> {
  claim is_no_more_settled(old outlooks, outlooks)
  claim every contender in contenders { contender.is_let_in(outlooks, result) }

  var visits = List<Visit>()
  for contender in contenders {
    spots = contender.unsettle(region, edit outlooks)
    if spots > 0 { visits.push(Visit { photo: contender.photo, spots }) }
  }

  visits
}

// Unsettles each shard that this photo could take from its favorite. Returns how many spots it
// could win.
inline fn Contender.unsettle(self, region: Region, edit outlooks: [Outlook]) -> Int {
  claim is_no_more_settled(old outlooks, outlooks)
  claim every index, outlook in outlooks {
    if @is_wanted(index, outlook) {
      result > 0 and (outlook.favorite == @photo or not outlook.is_settled)
    }
  }

  var spots = 0
  for index, edit outlook in outlooks {
    invariant spots >= 0 and is_no_more_settled(old outlooks, outlooks)

    if outlook.favorite != @photo {
      if @most_details[index] < outlook.floor { continue }
      outlook.is_settled = false
    }

    spots += region.spot_count_of(index)
  }

  spots
}

spec fn is_no_more_settled(before: [Outlook], after: [Outlook]) -> Bool {
  after.size == before.size and every i, outlook in after {
    outlook.favorite == before[i].favorite
      and identical(outlook.floor, before[i].floor)
      and (before[i].is_settled or not outlook.is_settled)
  }
}

spec fn Contender.is_let_in(self, outlooks: [Outlook], visits: [Visit]) -> Bool {
  every index, outlook in outlooks {
    if @is_wanted(index, outlook) {
      visits.any(visit => visit.photo == @photo)
        and (outlook.favorite == @photo or not outlook.is_settled)
    }
  }
}

spec fn Contender.is_wanted(self, shard: Int, outlook: Outlook) -> Bool {
  @photo == outlook.favorite or (@most_details.get(shard) is some(most) and most >= outlook.floor)
}

// A photo that has all of a shard in its frame and facing it, though something may be in the way.
data Hope { shard: Size, photo: Size, search: Search, floor: F32 }

spec fn Hope.fits(self, plates: [Plate], contenders: [Contender], shots: [Shot]) -> Bool {
  contenders.any(contender => contender.photo == @photo)
    and shots.get(@photo) is some(shot)
    and not shot.may_be_masked
    and plates.get(@shard) is some(own)
    and identical(@search, own.search(shot.view.camera))
}

spec fn is_backed(
  outlook: Outlook,
  layout: Layout,
  own: Plate,
  contenders: [Contender],
  shots: [Shot],
) -> Bool {
  (outlook.favorite == nobody and outlook.floor == 0.0)
    or (contenders.any(contender => contender.photo == outlook.favorite)
      and shots.get(outlook.favorite) is some(shot)
      and is_vouched(layout, own, shot))
}

// Every shard that gets a favorite is taken to be settled, unless it may be coarse.
simd fn find_favorites(
  layout: Layout,
  plates: [Plate],
  contenders: [Contender],
  shots: [Shot],
  required: F32?,
) -> List<Outlook> {
  claim result.size == plates.size
  claim every outlook in result {
    not (outlook.is_settled and view.is_coarse(outlook.floor, required))
  }

  claim every i, outlook in result { is_backed(outlook, layout, plates[i], contenders, shots) }

  var outlooks = List.filled(plates.size, Outlook {})

  // A shard has tried the photos that could give it this much detail, or more.
  var tried = List.filled(plates.size, F32.infinity()), hopes = List<Hope>()
  for _ in 0..max_tries {
    hopes.clear()
    for shard, own in plates {
      invariant every hope in hopes { hope.fits(plates, contenders, shots) }

      if outlooks[shard].favorite != nobody { continue }
      while best_untried(contenders, shard, edit tried[shard]) is some(photo) {
        lens = shots[photo].view.camera
        floor = own.seen_from(lens).least_detail(shots[photo].view) else continue
        if shots[photo].may_be_masked { continue }
        hopes.push(Hope { shard, photo, search: own.search(lens), floor })
        break
      }
    }

    hopes.sort_by_int(hope => hope.photo)
    for group in hopes.chunks_by(hope => hope.photo) {
      lens = shots[group[0].photo].view.camera
      is_open = depth.find_open(layout.tree, lens, group.map(hope => hope.search))
      for i, hope in group {
        invariant every j, outlook in outlooks {
          is_backed(outlook, layout, plates[j], contenders, shots)
        }

        if is_open[i] {
          outlooks[hope.shard] = Outlook {
            favorite: u32(hope.photo),
            floor: hope.floor,
            is_settled: not view.is_coarse(hope.floor, required),
          }
        }
      }
    }
  }

  outlooks
}

inline fn best_untried(contenders: [Contender], shard: Int, edit tried: F32) -> Size? {
  claim if result is some(found) { contenders.any(contender => contender.photo == found) }

  var best = F32(-1), photo: Size = 0
  for contender in contenders {
    detail = contender.most_details[shard]
    if (detail > best) & (detail < tried) { (best, photo) = (detail, contender.photo) }
  }

  tried = best
  if best >= 0.0 { photo } else { none }
}
