// The spots of one of the layout's regions, and how a photo paints them.
import cpu/simd512
import ./choice { Sighting, detail_of, no_detail }
import ./forecast { Forecast }
import ./layout { Region }
import ./offer { Offer, Span, Turn }
import ./photo { Photo }
import ./picture { Color, Pixels }
import ./view { Glimpse }

// One pixel of the layout. It's magenta until a photo has seen it.
pub data Spot { red: u8, green: u8, blue: u8 }

pub const unseen = Spot { red: 255, green: 0, blue: 255 }

// This is only a mark if some detail is required.
pub const coarse = Spot { red: 255, green: 255, blue: 0 }

// A photo's own color is moved by one step if it's a mark's, so that a mark has only one meaning.
pub inline fn Spot.of(color: Color, required: F32?) -> Spot {
  spec own = Spot { red: color.red, green: color.green, blue: color.blue }
  claim not result.is_mark(required)
  claim result == if own.is_mark(required) { Spot { ..own, red: 254 } } else { own }

  is_magenta = (color.green == 0) & (color.blue == 255)
  is_yellow = (color.green == 255) & (color.blue == 0)
  is_mark = (color.red == 255) & (is_magenta | (is_yellow & (required is not none)))
  Spot { red: if is_mark { 254 } else { color.red }, green: color.green, blue: color.blue }
}

pub inline fn Spot.is_mark(self, required: F32?) -> Bool {
  self == unseen or (self == coarse and required is not none)
}

// What a spot shows once a view of this detail has won it.
pub inline fn Spot.seen(color: Color, detail: F32, required: F32?) -> Spot {
  if view.is_coarse(detail, required) { coarse } else { Spot.of(color, required) }
}

// While photos compete for the spots that aren't settled, `details` has the best that each of those
// has had.
pub type Canvas {
  pub readonly spots: List<Spot>,
  pub readonly sightings: ProofOnly<List<Sighting?>>,
  pub readonly required: F32?,
  details: List<F32>,
}
  // A spot has its sighting's color, or a mark if that's coarse or it has none.
  claim @sightings.size == @spots.size and every i, spot in @spots {
    spot
      == if @sightings[i] is some(seen) {
        Spot.seen(seen.color, seen.glimpse.detail, @required)
      } else {
        unseen
      }
  }

pub fn Canvas.new(size: Size, required: F32? = none) -> Canvas {
  claim result.spots.size == size and result.is_blank() and identical(result.required, required)

  sightings: ProofOnly<List<Sighting?>> = proof_only(range_list(0, size).map(_ => none))
  Canvas { spots: List.filled(size, unseen), sightings, required, details: [] }
}

pub spec fn Canvas.is_blank(self) -> Bool {
  @details.is_empty() and every sighting in @sightings { sighting is none }
}

pub spec fn Canvas.sighting(self, spot: Int) -> Sighting? { @sightings.get(spot) else none }

// What a photo's turn does to one spot.
pub spec fn is_fair(
  turn: Turn,
  photo: Photo,
  spot: Int,
  before: Sighting?,
  after: Sighting?,
) -> Bool {
  // The spot only changes for a usable view that's more detailed than what it had.
  (identical(before, after)
      or (is_from(turn, photo, spot, after) and detail_of(after) > detail_of(before)))
    // It ends up with at least a usable view's detail, unless the forecast ruled that view out.
    and (if rival_detail(turn, photo, spot) is some(detail) { detail_of(after) >= detail })
    // The forecast's favorite brings it up to the floor.
    and (if turn.outlook(spot).favorite == turn.photo {
      detail_of(after) >= turn.outlook(spot).floor
    })
}

// The sighting is this photo's usable view of this spot.
pub spec fn is_from(turn: Turn, photo: Photo, spot: Int, sighting: Sighting?) -> Bool {
  sighting is some(seen)
    and seen.photo == turn.photo
    and identical(turn.glimpse(spot), some(seen.glimpse))
    and seen.is_usable(turn.layout.tree, turn.shot.view.camera, photo)
}

// Returns the view's detail, unless it's blocked or the forecast rules it out.
pub spec fn rival_detail(turn: Turn, photo: Photo, spot: Int) -> F32? {
  glimpse = try turn.glimpse(spot)
  if choice.is_blocked(glimpse, turn.layout.tree, turn.shot.view.camera, photo) { return none }
  if turn.has_chance(spot) and glimpse.detail >= turn.outlook(spot).floor {
    glimpse.detail
  } else {
    none
  }
}

// The canvas is as the photos before this one should have left it: a settled spot waits for its
// favorite, and `details` is up to date for as long as any photo is still to come.
pub spec fn Canvas.is_ready(self, region: Region, forecast: Forecast, photo: Int) -> Bool {
  @spots.size == region.spot_count
    and identical(@required, forecast.required)
    and every spot in 0..@spots.size {
      outlook = offer.outlook_at(region, forecast, spot)
      if outlook.is_settled {
        outlook.favorite < photo or @sighting(spot) is none
      } else {
        not forecast.visits.any(visit => visit.photo >= photo)
          or (@details.get(offer.contest_at(region, forecast, spot)) else no_detail)
            == detail_of(@sighting(spot))
      }
    }
}

pub spec fn is_turn_taken(turn: Turn, photo: Photo, before: Canvas, after: Canvas) -> Bool {
  opaque

  after.is_ready(turn.region, turn.forecast, turn.photo + 1)
    and every spot in 0..turn.region.spot_count {
      is_fair(turn, photo, spot, before.sighting(spot), after.sighting(spot))
    }
}

// It's fair to leave a canvas alone if the photo doesn't visit it.
pub proof fn turn_is_passed(turn: Turn, photo: Photo, own: Canvas) {
  require turn.is_forecast_fairly(), not turn.forecast.has_visit(turn.photo)
  require own.is_ready(turn.region, turn.forecast, turn.photo)
  claim is_turn_taken(turn, photo, own, own)
}

// A canvas that's lent to a batch, and its region's index.
pub type Job {
  pub readonly region: Size,
  pub readonly turn: Turn,
  pub readonly canvas: Canvas,
  pub readonly is_done: Bool,
}
  claim @is_done or can_start(@turn, @canvas)

pub inline fn Job.new(region: Size, turn: Turn, take canvas: Canvas) -> Job {
  proved require can_start(turn, canvas)

  Job { region, turn, canvas, is_done: false }
}

pub inline fn Job.into_canvas(take self) -> Canvas { take @canvas }

pub spec fn can_start(turn: Turn, own: Canvas) -> Bool {
  opaque

  turn.is_forecast_fairly()
    and turn.forecast.has_visit(turn.photo)
    and own.is_ready(turn.region, turn.forecast, turn.photo)
}

pub spec fn are_done(before: [Job], after: [Job], photo: Photo) -> Bool {
  after.size == before.size and every i, job in after {
    job.region == before[i].region
      and is_turn_taken(before[i].turn, photo, before[i].canvas, job.canvas)
  }
}

// Paints some canvases from one photo, whose tiles are decoded for them together.
pub fn paint(edit jobs: [Job], photo: Photo) {
  require jobs.all(job => not job.is_done)
  claim are_done(old jobs, jobs, photo)

  var wanted = Pixels {}, all_strokes = List<Strokes>()
  most_spots = jobs.sum(job => job.canvas.spots.size)
  wanted.columns.reserve(most_spots)
  wanted.rows.reserve(most_spots)
  for edit job in jobs { job.make_details() }

  spec ready = jobs
  for at, job in jobs {
    invariant all_strokes.size == at and wanted.columns.size == wanted.rows.size
    invariant every i in 0..at {
      all_strokes[i].fit(jobs[i].turn, jobs[i].canvas.details, wanted)
    }

    spec earlier = wanted
    strokes = Strokes(job, edit wanted)
    prove every i in 0..at {
      all_strokes[i].fit(jobs[i].turn, jobs[i].canvas.details, wanted)
    } by {
      still_fit(all_strokes[i], jobs[i].turn, jobs[i].canvas.details, earlier, wanted)
    }

    all_strokes.push(strokes)
  }

  colors = photo.colors(wanted)
  is_opaque = is_all_opaque(colors)
  for at, edit job in jobs {
    invariant every i in at..jobs.size { identical(jobs[i], ready[i]) }
    invariant every i in 0..at {
      jobs[i].region == ready[i].region
        and is_turn_taken((old jobs)[i].turn, photo, (old jobs)[i].canvas, jobs[i].canvas)
    }

    if not is_opaque and not job.turn.shot.may_be_masked {
      panic("a photo has the format that was forecast")
    }

    job.canvas.apply(job.turn, all_strokes[at], colors, photo, wanted)
    job.is_done = true
  }
}

simd fn is_all_opaque(colors: [Color]) -> Bool {
  claim result == every color in colors { color.alpha == 255 }

  colors.count(color => color.alpha != 255) == 0
}

fn Job.make_details(edit self) {
  claim @region == old @region and identical(@turn, old @turn)
  claim identical(@canvas.sightings, old @canvas.sightings) and @is_done == old @is_done

  if not @canvas.details.is_empty() { return }
  var count = 0
  for index, outlook in @turn.forecast.outlooks {
    if not outlook.is_settled { count += @turn.region.spot_count_of(index) }
  }

  @canvas.details = List.filled(count, no_detail)
}

// What a photo is to paint on one canvas. The offers' pixels are the wanted ones from `first_pixel`
// on.
data Strokes { settled: List<Span>, offers: List<Offer>, first_pixel: Size }

spec fn Strokes.fit(self, turn: Turn, details: [F32], wanted: Pixels) -> Bool {
  opaque

  turn.are_settled(@settled, wanted, turn.region.spot_count)
    and turn.are_offers(@offers, details)
    and every i, found in @offers {
      wanted.has(@first_pixel + i, found.glimpse.column, found.glimpse.row)
    }
}

proof fn still_fit(strokes: Strokes, turn: Turn, details: [F32], earlier: Pixels, later: Pixels) {
  require strokes.fit(turn, details, earlier), later.extends(earlier)
  claim strokes.fit(turn, details, later)
}

fn Strokes.new(job: Job, edit wanted: Pixels) -> Strokes {
  proved require not job.is_done and wanted.columns.size == wanted.rows.size
  claim wanted.extends(old wanted) and result.fit(job.turn, job.canvas.details, wanted)

  settled = job.turn.find_settled(edit wanted)
  (offers, first_pixel) = (job.turn.find_contested(job.canvas.details), wanted.rows.size)
  for found in offers {
    wanted.columns.push(found.glimpse.column)
    wanted.rows.push(found.glimpse.row)
  }

  Strokes { settled, offers, first_pixel }
}

// Takes the photo's colors at the wanted pixels.
simd fn Canvas.apply(
  edit self,
  turn: Turn,
  strokes: Strokes,
  colors: [Color],
  photo: Photo,
  wanted: Pixels,
) {
  proved require turn.is_forecast_fairly() and turn.forecast.has_visit(turn.photo)
  proved require @is_ready(turn.region, turn.forecast, turn.photo)
    and strokes.fit(turn, @details, wanted)
  proved require photo.gives(wanted, colors)
    and (turn.shot.may_be_masked or every color in colors { color.alpha == 255 })
  claim is_turn_taken(turn, photo, old self, self)

  simd512.enable()
  @paint_settled(turn, strokes.settled, colors, photo, wanted)
  @take_offers(turn, strokes.offers, colors[strokes.first_pixel..], photo)

  // These steps take the cases apart, which makes the proof far quicker.
  prove every found in strokes.offers {
    is_from(turn, photo, found.spot, @sighting(found.spot))
      or (turn.shot.may_be_masked
        and choice.is_blocked(found.glimpse, turn.layout.tree, turn.shot.view.camera, photo))
  }

  prove every spot in 0..turn.region.spot_count {
    (if turn.has_chance(spot) and turn.outlook(spot).is_settled { turn.is_settled_on_it(spot) })
      and if turn.outlook(spot).favorite == turn.photo { not turn.shot.may_be_masked }
  }

  prove every spot in 0..turn.region.spot_count {
    is_fair(turn, photo, spot, (old self).sighting(spot), @sighting(spot))
  } by {
    cases turn.outlook(spot).is_settled,
      turn.outlook(spot).favorite == turn.photo,
      offer.has_spot(strokes.offers, spot)
  }

  if not turn.forecast.visits.any(visit => visit.photo > turn.photo) { @details = [] }
}

inline fn Canvas.paint_settled(
  edit self,
  turn: Turn,
  spans: [Span],
  colors: [Color],
  _photo: Photo,
  _wanted: Pixels,
) {
  proved require turn.are_settled(spans, _wanted, @spots.size) and _photo.gives(_wanted, colors)
  proved require (every color in colors { color.alpha == 255 })
    or every spot in 0..@spots.size { not turn.is_settled_on_it(spot) }
  proved require every spot in 0..@spots.size {
    if turn.is_settled_on_it(spot) { not view.is_coarse(turn.outlook(spot).floor, @required) }
  }

  claim @spots.size == old @spots.size and identical(@details, old @details)
  claim every spot in 0..@spots.size {
    if turn.is_settled_on_it(spot) {
      is_from(turn, _photo, spot, @sighting(spot)) and turn.keeps_promise(spot)
    } else {
      identical(@sighting(spot), (old self).sighting(spot))
    }
  }

  for at, span in spans {
    invariant every spot in 0..@spots.size {
      if any done in spans[..at] { done.start <= spot < done.end } {
        is_from(turn, _photo, spot, @sighting(spot))
      } else {
        identical(@sighting(spot), (old self).sighting(spot))
      }
    }

    @paint_span(turn, span.start, colors[span.first_pixel..][..span.end - span.start])
  }
}

// Gives the spots from `start` on these colors.
inline fn Canvas.paint_span(edit self, _turn: Turn, start: Size, colors: [Color]) {
  proved require every spot in start..start + colors.size {
    _turn.glimpse(spot) is some(glimpse) and not view.is_coarse(glimpse.detail, @required)
  }

  claim @spots.size == old @spots.size and identical(@details, old @details)
  claim every spot in 0..@spots.size {
    identical(
      @sighting(spot),
      if start <= spot < start + colors.size {
        sighting_of(_turn, spot, colors[spot - start])
      } else {
        (old self).sighting(spot)
      },
    )
  }

  required = @required
  edit spots = @spots[start..start + colors.size]
  for i in 0..colors.size { spots[i] = Spot.of(colors[i], required) }
  @sightings = proof_only(with_span(@sightings, _turn, start, colors, colors.size))
}

spec fn with_span(
  sightings: [Sighting?],
  turn: Turn,
  start: Int,
  colors: [Color],
  count: Int,
) -> [Sighting?] {
  require start >= 0, 0 <= count <= colors.size, start + count <= sightings.size
  decreases count
  claim result.size == sightings.size and every spot, sighting in result {
    identical(
      sighting,
      if start <= spot < start + count {
        sighting_of(turn, spot, colors[spot - start])
      } else {
        sightings[spot]
      },
    )
  }

  if count == 0 { return sightings }
  (spot, earlier) = (start + count - 1, with_span(sightings, turn, start, colors, count - 1))
  earlier.with_item_at(spot, sighting_of(turn, spot, colors[count - 1]))
}

spec fn sighting_of(turn: Turn, spot: Int, color: Color) -> Sighting? {
  glimpse = turn.glimpse(spot) else Glimpse { column: 0, row: 0, detail: 0.0, clear_up_to: 0.0 }
  Sighting { photo: turn.photo, glimpse, color }
}

// There's a color for each offer, and perhaps more.
inline fn Canvas.take_offers(
  edit self,
  turn: Turn,
  offers: [Offer],
  colors: [Color],
  _photo: Photo,
) {
  proved require @spots.size == turn.region.spot_count and @has_details(turn)
  proved require every i, found in offers {
    turn.is_offer(found, @details)
      and turn.is_verdict(found.glimpse, true)
      and if colors.get(i) is some(color) {
        _photo.has(found.glimpse.column, found.glimpse.row, color)
      }
  }

  claim @spots.size == old @spots.size and @has_details(turn)
  claim @has_only_taken(old self, turn, _photo)
  claim every i, found in offers {
    i < colors.size
      and (colors[i].alpha != 255 or is_from(turn, _photo, found.spot, @sighting(found.spot)))
  }

  for at, found in offers {
    // A pixel that's masked out shows nothing.
    color = colors[at]
    if color.alpha != 255 { continue }
    proof offer.contests_differ(turn.region, turn.forecast, found.spot)
    @spots[found.spot] = Spot.seen(color, found.glimpse.detail, @required)
    @details[found.contest] = found.glimpse.detail
    @sightings = proof_only(
      @sightings.with_item_at(found.spot, Sighting {
        photo: turn.photo,
        glimpse: found.glimpse,
        color,
      })
    )
  }
}

spec fn Canvas.has_details(self, turn: Turn) -> Bool {
  every spot in 0..@spots.size {
    turn.outlook(spot).is_settled or turn.best_so_far(spot, @details) == detail_of(@sighting(spot))
  }
}

spec fn Canvas.has_only_taken(self, before: Canvas, turn: Turn, photo: Photo) -> Bool {
  every spot in 0..@spots.size {
    identical(@sighting(spot), before.sighting(spot))
      or (turn.is_better(spot, before.details) and is_from(turn, photo, spot, @sighting(spot)))
  }
}

pub simd fn count_marked(spots: [Spot], mark: Spot) -> Int {
  claim result == spots.count(spot => spot == mark)

  simd512.enable()
  spots.count(
    spot => (spot.red == mark.red) & (spot.green == mark.green) & (spot.blue == mark.blue)
  )
}
