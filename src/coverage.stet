// The map as it fills in, one photo at a time.
import parallel
import cpu/simd512
import ./forecast { Forecast, Outlook, Shot }
import ./layout { Layout, Region }
import ./offer { Offer, Span, Turn }
import ./photo { Photo }
import ./picture { Color, Pixels }

// One pixel of the layout. It's magenta until a photo has seen it.
pub data Spot { red: u8, green: u8, blue: u8 }

pub const unseen = Spot { red: 255, green: 0, blue: 255 }

// A photo's own pure magenta is moved by one step, so that the mark can only mean a gap.
pub inline fn Spot.of(color: Color) -> Spot {
  claim result != unseen

  is_magenta = (color.red == 255) & (color.green == 0) & (color.blue == 255)
  Spot { red: if is_magenta { 254 } else { color.red }, green: color.green, blue: color.blue }
}

// The spots of one of the layout's regions. While photos compete for those that aren't settled,
// `details` has the best that each of those has had.
pub type Canvas { pub readonly spots: List<Spot>, details: List<F32>, visits_left: Int }

// Any photo has more than this.
const no_detail = F32(-1)

// A region that a photo could win some spots of, and how many.
data Stop { region: Size, spots: Size }

pub type Coverage {
  pub readonly layout: Layout,
  pub readonly canvases: List<Canvas>,  // One for each region.
  pub readonly mapped: Int,             // This is counted once, before any photo is added.
  shots: List<Shot>,
  forecasts: List<Forecast>,  // One for each region.
  routes: List<List<Stop>>,   // One for each shot.
}
  tested claim @mapped == @canvases.sum(canvas => canvas.spots.size)

pub data Tally { mapped: Int, seen: Int, unseen: Int }

pub fn Coverage.new(take layout: Layout, take shots: List<Shot>) -> Coverage {
  forecasts = parallel.map(layout.regions, region => Forecast(layout, region, shots))
  canvases = parallel.filled_by(forecasts.size, index => {
    spots = List.filled(layout.regions[index].spot_count, unseen)
    Canvas { spots, details: [], visits_left: forecasts[index].visits.size }
  })

  var routes = List.filled(shots.size, List<Stop>())
  for region, own in forecasts {
    for visit in own.visits {
      routes[visit.photo].push(Stop { region, spots: visit.spots })
    }
  }

  mapped = layout.spot_count()
  Coverage { layout, canvases, mapped, shots, forecasts, routes }
}

// A core paints a batch of regions at a time, and decodes the photo's tiles for them together. More
// batches are shared out more evenly, but have more tiles in common.
const batches_per_photo = 8
const max_batch_spots = 20_000

// A canvas that's lent to a batch.
data Job { region: Size, canvas: Canvas }

// Gives a photo each spot that it shows better than any earlier one did. Photos have to be added in
// the order of their shots.
pub fn Coverage.add(edit self, number: Size, photo: Photo) {
  route = @routes[number]
  batch_spots = min(route.sum(stop => stop.spots).ceil_div(batches_per_photo), max_batch_spots)
  var batches = List<List<Job>>(), spots = 0
  for stop in route {
    if spots >= batches.size * batch_spots { batches.push([]) }
    blank = Canvas { spots: [], details: [], visits_left: 0 }
    canvas = replace(edit @canvases[stop.region], blank)
    batches[batches.size - 1].push(Job { region: stop.region, canvas })
    spots += stop.spots
  }

  (layout, forecasts, shot) = (@layout, @forecasts, @shots[number])
  batches.parallel_each((_, edit jobs) => paint(edit jobs, layout, forecasts, number, shot, photo))
  for jobs in take batches {
    for job in take jobs { @canvases[job.region] = take job.canvas }
  }
}

// What a photo is to paint on one canvas. The settled spots' colors come first.
data Strokes { settled: List<Span>, offers: List<Offer> }

fn paint(
  edit jobs: [Job],
  layout: Layout,
  forecasts: [Forecast],
  number: Size,
  shot: Shot,
  photo: Photo,
) {
  var wanted = Pixels {}, all_strokes = List<Strokes>()
  most_spots = jobs.sum(job => job.canvas.spots.size)
  wanted.columns.reserve(most_spots)
  wanted.rows.reserve(most_spots)
  for edit job in jobs {
    region = layout.regions[job.region]
    edit canvas = job.canvas
    if canvas.details.is_empty() {
      canvas.details =
        List.filled(unsettled_spots(region, forecasts[job.region].outlooks), no_detail)
    }

    turn = Turn { layout, region, forecast: forecasts[job.region], photo: number, shot }
    settled = turn.find_settled(edit wanted)
    offers = turn.find_contested(canvas.details)
    for found in offers {
      wanted.columns.push(found.glimpse.column)
      wanted.rows.push(found.glimpse.row)
    }

    all_strokes.push(Strokes { settled, offers })
  }

  colors = photo.colors(wanted)
  var used = 0
  for index, edit job in jobs { used += job.canvas.apply(all_strokes[index], colors[used..]) }
}

fn unsettled_spots(region: Region, outlooks: [Outlook]) -> Size {
  var count = 0
  for index, outlook in outlooks {
    if not outlook.is_settled { count += region.spot_count_of(index) }
  }

  count
}

// Returns how many of the colors were this canvas's.
simd fn Canvas.apply(edit self, strokes: Strokes, colors: [Color]) -> Size {
  simd512.enable()
  var used = 0
  for span in strokes.settled {
    edit spots = @spots[span.start..span.end]
    own_colors = colors[used..used + spots.size]
    for i in 0..spots.size { spots[i] = Spot.of(own_colors[i]) }
    used += spots.size
  }

  // A pixel that's masked out shows nothing.
  for i, found in strokes.offers {
    color = colors[used + i]
    if color.alpha != 255 { continue }
    (@spots[found.spot], @details[found.contest]) = (Spot.of(color), found.glimpse.detail)
  }

  @visits_left -= 1
  if @visits_left == 0 { @details = [] }
  used + strokes.offers.size
}

pub fn Coverage.tally(self) -> Tally {
  tested claim result.mapped == @mapped and result.seen + result.unseen == @mapped
  claim (result.unseen == 0) == every canvas in @canvases { not canvas.spots.has(unseen) }

  counts = parallel.map(@canvases, canvas => count_unseen(canvas.spots))
  missed = counts.sum()
  Tally {
    mapped: @mapped,
    seen: @canvases.sum(canvas => canvas.spots.size) - missed,
    unseen: missed,
  }
}

pub simd fn count_unseen(spots: [Spot]) -> Int {
  simd512.enable()
  spots.count(spot => (spot.red & ~spot.green & spot.blue) == 255)
}
