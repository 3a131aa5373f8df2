// Finds which of a region's spots a photo should paint, and with which of its pixels.
import cpu/simd512
import ./choice
import ./depth { DepthBuffer, Search }
import ./forecast { Forecast, Outlook, Shot }
import ./layout { Layout, Region, spots_of_shard }
import ./picture { Pixels }
import ./plate { Plate }
import ./points { Points, Promise, block_size }
import ./view { Glimpse }

// One photo's turn at one region.
pub data Turn {
  layout: read Layout,
  region: read Region,
  forecast: read Forecast,
  photo: Size,
  shot: read Shot,
}

pub spec fn Turn.is_forecast_fairly(self) -> Bool {
  @forecast.is_fair_to(@layout, @region, @photo, @shot)
}

pub spec fn Turn.glimpse(self, spot: Int) -> Glimpse? {
  points.glimpse_of(@layout, @region, @shot.view, spot)
}

pub spec fn Turn.outlook(self, spot: Int) -> Outlook { outlook_at(@region, @forecast, spot) }

pub spec fn outlook_at(region: Region, forecast: Forecast, spot: Int) -> Outlook {
  forecast.outlooks.get(region.shard_at(spot)) else Outlook {}
}

pub spec fn Turn.is_verdict(self, glimpse: Glimpse, is_clear: Bool) -> Bool {
  depth.is_verdict(@layout.tree, @shot.view.camera, glimpse, is_clear)
}

// The photo has a clear view of the spot, with at least the floor's detail.
pub spec fn Turn.keeps_promise(self, spot: Int) -> Bool {
  @glimpse(spot) is some(glimpse)
    and glimpse.detail >= @outlook(spot).floor
    and @is_verdict(glimpse, true)
}

// The forecast's bounds leave the photo a chance at this spot.
pub spec fn Turn.has_chance(self, spot: Int) -> Bool {
  opaque

  @region.shards.get(@region.shard_at(spot)) is some(shard)
    and forecast.could_reach(@layout, @region, shard, @shot, @outlook(spot).floor)
}

pub spec fn Turn.is_settled_on_it(self, spot: Int) -> Bool {
  @outlook(spot).is_settled and @outlook(spot).favorite == @photo
}

// The spots start..end of a region. Their pixels are the wanted ones from `first_pixel` on.
pub data Span { start: Size, end: Size, first_pixel: Size }

pub spec fn Turn.are_settled(self, spans: [Span], wanted: Pixels, up_to: Int) -> Bool {
  (every span in spans {
    span.start <= span.end <= up_to and every spot in span.start..span.end {
      @is_settled_on_it(spot)
        and @keeps_promise(spot)
        and @wants(spot, wanted, span.first_pixel + spot - span.start)
    }
  })
    and every spot in 0..up_to {
      if @is_settled_on_it(spot) {
        any span in spans { span.start <= spot < span.end }
      }
    }
}

// This one of the wanted pixels is the spot's.
pub spec fn Turn.wants(self, spot: Int, wanted: Pixels, index: Int) -> Bool {
  @glimpse(spot) is some(glimpse) and wanted.has(index, glimpse.column, glimpse.row)
}

// Adds the pixel of each spot that's settled on this photo to `wanted`, and returns those spots.
pub simd fn Turn.find_settled(self, edit wanted: Pixels) -> List<Span> {
  require wanted.columns.size == wanted.rows.size
  proved require @is_forecast_fairly()
  claim wanted.extends(old wanted) and @are_settled(result, wanted, @region.spot_count)

  simd512.enable()
  var spans = List<Span>(), spots = Points()
  for index, shard in @region.shards {
    invariant wanted.extends(old wanted) and @are_settled(spans, wanted, @region.start(index))
    invariant if spans.last() is some(last) {
      last.first_pixel + last.end - last.start == wanted.rows.size
    }

    proof spots_of_shard(@region, index)
    outlook = @forecast.outlooks[index]
    if not outlook.is_settled or outlook.favorite != @photo { continue }
    (start, first_pixel) = (Int(shard.first_spot), wanted.rows.size)
    spots.fill(@layout, @region, index, @shot.view)
    @add_favorite(index, spots, edit wanted)
    if spans.last() is some(last) and last.end == start {
      spans[spans.size - 1].end += spots.count
    } else {
      spans.push(Span { start, end: start + spots.count, first_pixel })
    }
  }

  spans
}

spec fn Turn.has_points(self, shard: Int, spots: Points) -> Bool {
  0 <= shard < @region.shards.size
    and spots.count == @region.start(shard + 1) - @region.start(shard)
    and every i in 0..spots.count {
      identical(spots.glimpse(@shot.view, i), @glimpse(@region.start(shard) + i))
    }
}

// Adds the pixel of each of a shard's spots to `wanted`. The forecast's bounds aren't proved, so
// they're checked at every spot, before a slip in one could paint what no photo saw.
inline fn Turn.add_favorite(self, shard: Size, spots: Points, edit wanted: Pixels) {
  proved require wanted.columns.size == wanted.rows.size and @has_points(shard, spots)
  proved require @is_forecast_fairly() and @forecast.outlooks[shard].favorite == @photo
  claim wanted.extends(old wanted) and wanted.rows.size == old wanted.rows.size + spots.count
  claim every spot in @region.start(shard)..@region.start(shard + 1) {
    @keeps_promise(spot)
      and @wants(spot, wanted, old wanted.rows.size + spot - @region.start(shard))
  }

  proof spots_of_shard(@region, shard)
  search = forecast.plate_of(@layout, @region.shards[shard]).search(@shot.view.camera)
  promise = Promise { floor: @forecast.outlooks[shard].floor, search }
  is_kept = spots.add_promised(@shot.view, promise, edit wanted)
  if not is_kept { panic("a shard's favorite sees it as the forecast said") }
}

// A spot that isn't settled, and a view of it that beats any that it has had. `contest` is its
// number among the region's unsettled spots.
pub data Offer { spot: u32, contest: u32, glimpse: Glimpse }

pub spec fn contest_at(region: Region, forecast: Forecast, spot: Int) -> Int {
  opaque

  decreases spot

  if spot <= 0 { return 0 }
  contest_at(region, forecast, spot - 1)
    + Int(not outlook_at(region, forecast, spot - 1).is_settled)
}

// The spot isn't settled, and this view of it has the floor's detail, and more than its best so
// far.
pub spec fn Turn.is_better(self, spot: Int, details: [F32]) -> Bool {
  not @outlook(spot).is_settled
    and @glimpse(spot) is some(glimpse)
    and glimpse.detail >= @outlook(spot).floor
    and glimpse.detail > @best_so_far(spot, details)
}

pub spec fn Turn.best_so_far(self, spot: Int, details: [F32]) -> F32 {
  details.get(contest_at(@region, @forecast, spot)) else choice.no_detail
}

pub spec fn Turn.is_offer(self, offer: Offer, details: [F32]) -> Bool {
  offer.spot < @region.spot_count
    and @is_better(offer.spot, details)
    and identical(@glimpse(offer.spot), some(offer.glimpse))
    and offer.contest == contest_at(@region, @forecast, offer.spot)
}

pub spec fn has_spot(offers: [Offer], spot: Int) -> Bool {
  any offer in offers { offer.spot == spot }
}

pub spec fn Turn.is_hidden(self, spot: Int) -> Bool {
  @glimpse(spot) is some(glimpse) and @is_verdict(glimpse, false)
}

// These are the better views that are clear. None is left out unless the forecast gave it no
// chance.
pub spec fn Turn.are_offers(self, offers: [Offer], details: [F32]) -> Bool {
  (every offer in offers {
    @is_offer(offer, details) and @is_verdict(offer.glimpse, true)
  })
    and every spot in 0..@region.spot_count {
      @is_dealt_with(spot, offers, details, @is_hidden(spot))
    }
}

pub spec fn Turn.is_dealt_with(
  self,
  spot: Int,
  offers: [Offer],
  details: [F32],
  is_excused: Bool,
) -> Bool {
  if @outlook(spot).is_settled {
    true
  } else if @outlook(spot).favorite == @photo {
    @keeps_promise(spot) and (has_spot(offers, spot) or not @is_better(spot, details))
  } else {
    has_spot(offers, spot) or is_excused or not @is_better(spot, details) or not @has_chance(spot)
  }
}

// One shard's offers, which something may be in the way of.
type Doubt { offers: List<Offer>, glimpses: List<Glimpse>, search: Search }
  claim @glimpses.size == @offers.size
    and every i, offer in @offers { identical(@glimpses[i], offer.glimpse) }

// `details` has the best so far of each unsettled spot.
pub simd fn Turn.find_contested(self, details: [F32]) -> List<Offer> {
  proved require @is_forecast_fairly()
  claim @are_offers(result, details)

  simd512.enable()
  var clear = List<Offer>(), doubts = List<Doubt>(), spots = Points(), next_contest = 0
  for index, shard in @region.shards {
    invariant next_contest == contest_at(@region, @forecast, @region.start(index))
    invariant every offer in clear {
      @is_offer(offer, details) and @is_verdict(offer.glimpse, true)
    }

    invariant every doubt in doubts {
      every offer in doubt.offers { @is_offer(offer, details) }
    }

    invariant every spot in 0..@region.start(index) {
      @is_dealt_with(spot, clear, details, any doubt in doubts { has_spot(doubt.offers, spot) })
    }

    proof spots_of_shard(@region, index)
    proof contests_of_shard(@region, @forecast, index)
    outlook = @forecast.outlooks[index]
    if outlook.is_settled { continue }
    contest = replace(edit next_contest, next_contest + @region.spot_count_of(index))
    plate = forecast.plate_of(@layout, shard)
    if outlook.favorite != @photo and plate.most_detail(@shot.view) < outlook.floor { continue }

    spots.fill(@layout, @region, index, @shot.view)
    offers = @better_views(index, spots, details, contest)
    if outlook.favorite == @photo {
      var unused = Pixels {}
      @add_favorite(index, spots, edit unused)
      join(edit clear, offers)
    } else if not offers.is_empty() {
      glimpses = offers.map(offer => offer.glimpse)
      doubts.push(Doubt { search: @search_for(plate, glimpses), offers, glimpses })
    }
  }

  if not doubts.is_empty() { join(edit clear, @unobstructed(doubts, details)) }
  clear
}

// No other unsettled spot has this one's number.
pub proof fn contests_differ(region: Region, forecast: Forecast, spot: Int) {
  require spot >= 0, not outlook_at(region, forecast, spot).is_settled
  claim every other in 0..region.spot_count {
    if other != spot and not outlook_at(region, forecast, other).is_settled {
      contest_at(region, forecast, other) != contest_at(region, forecast, spot)
    }
  } by {
    contests_rise(region, forecast, min(other, spot), max(other, spot))
  }
}

proof fn contests_rise(region: Region, forecast: Forecast, earlier: Int, later: Int) {
  decreases later
  claim if 0 <= earlier < later and not outlook_at(region, forecast, earlier).is_settled {
    contest_at(region, forecast, earlier) < contest_at(region, forecast, later)
  }

  if 0 <= earlier < later - 1 { contests_rise(region, forecast, earlier, later - 1) }
}

proof fn contests_of_shard(region: Region, forecast: Forecast, shard: Int) {
  require 0 <= shard < region.shards.size, shard < forecast.outlooks.size

  spec start = region.start(shard)
  claim every spot in start..=region.start(shard + 1) {
    contest_at(region, forecast, spot)
      == contest_at(region, forecast, start)
        + if forecast.outlooks[shard].is_settled { 0 } else { spot - start }
  }

  spots_of_shard(region, shard)
}

inline fn Turn.better_views(
  self,
  shard: Size,
  spots: Points,
  details: [F32],
  first_contest: Size,
) -> List<Offer> {
  spec start = @region.start(shard)
  proved require @has_points(shard, spots)
    and shard < @forecast.outlooks.size
    and not @forecast.outlooks[shard].is_settled
  proved require first_contest == contest_at(@region, @forecast, start)
  claim every offer in result {
    @is_offer(offer, details) and start <= offer.spot < start + spots.count
  }

  claim every spot in start..start + spots.count {
    if @is_better(spot, details) { has_spot(result, spot) }
  }

  proof spots_of_shard(@region, shard)
  proof contests_of_shard(@region, @forecast, shard)
  (first_spot, floor, view) =
    (@region.shards[shard].first_spot, @forecast.outlooks[shard].floor, @shot.view)
  var offers = List<Offer>()
  offers.reserve(spots.count)
  var block = points.Block.empty()
  for i in 0..spots.count {
    invariant i % block_size == 0 or every k in 0..block_size {
      identical(block.get(k), spots.glimpse(view, i - i % block_size + k))
    }

    invariant every spot in start..start + i {
      if @is_better(spot, details) { has_spot(offers, spot) }
    }

    if i % block_size == 0 { block = spots.look(view, i) }
    if block.get(i % block_size) is some(glimpse)
        and glimpse.detail >= floor
        and glimpse.detail > details[first_contest + i] {
      offers.push(Offer { spot: u32(first_spot + i), contest: u32(first_contest + i), glimpse })
    }
  }

  offers
}

fn Turn.search_for(self, plate: Plate, glimpses: [Glimpse]) -> Search {
  extent = plate.seen_from(@shot.view.camera)
  Search {
    window: depth.window_around(glimpses),
    depth: extent.most_depth(),
    ceiling: extent.ceiling(@shot.view.camera),
  }
}

fn Turn.unobstructed(self, take doubts: List<Doubt>, details: [F32]) -> List<Offer> {
  proved require every doubt in doubts {
    every offer in doubt.offers { @is_offer(offer, details) }
  }

  claim every offer in result {
    @is_offer(offer, details) and @is_verdict(offer.glimpse, true)
  }

  claim every doubt in doubts {
    every offer in doubt.offers { has_spot(result, offer.spot) or @is_hidden(offer.spot) }
  }

  (tree, lens, searches) = (@layout.tree, @shot.view.camera, doubts.map(doubt => doubt.search))
  buffer = DepthBuffer(tree, lens, searches)
  var clear = List<Offer>()
  for doubt in take doubts {
    is_clear = buffer.test(doubt.search, doubt.glimpses)
    prove every i, offer in doubt.offers { @is_verdict(offer.glimpse, is_clear[i]) }

    Doubt { offers, .. } = take doubt
    join(edit clear, only_clear(offers, is_clear))
  }

  clear
}

fn only_clear(take offers: List<Offer>, is_clear: [Bool]) -> List<Offer> {
  require is_clear.size == offers.size
  claim every kept in result {
    any i, offer in offers { is_clear[i] and identical(offer, kept) }
  }

  claim every i, offer in offers {
    if is_clear[i] { has_spot(result, offer.spot) }
  }

  var count = is_clear.find(false) else return offers
  for at in count..offers.size {
    invariant count <= at and every i in at..offers.size { identical(offers[i], (old offers)[i]) }

    invariant every i in 0..at {
      if is_clear[i] {
        any k in 0..count { offers[k].spot == (old offers)[i].spot }
      }
    }

    if is_clear[at] {
      offers[count] = offers[at]
      count += 1
    }
  }

  offers.truncate(count)
  offers
}

// A large shard is a whole region, and its offers then needn't be copied.
inline fn join(edit all: List<Offer>, take more: List<Offer>) {
  claim identical(all, old all + more)

  if all.is_empty() { all = more } else { all.append(more) }
}
