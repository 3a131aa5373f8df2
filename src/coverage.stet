// The map as it fills in, one photo at a time.
part rules

import parallel
import ./canvas { Canvas, Job, Spot, unseen }
import ./choice { Sighting }
import ./forecast { Forecast, Shot }
import ./layout { Layout }
import ./offer { Turn }
import ./photo { Photo }
import ./points

// A region that a photo could win some spots of, and how many.
data Stop { region: Size, spots: Size }

pub type Coverage {
  pub readonly layout: Layout,
  pub readonly canvases: List<Canvas>,  // One for each region.
  pub readonly mapped: Int,             // This is counted once, before any photo is added.
  pub readonly shots: List<Shot>,
  pub readonly added: Size,                     // How many of the shots' photos it has had.
  pub readonly photos: ProofOnly<List<Photo>>,  // Those photos, which only proofs keep.
  forecasts: List<Forecast>,                    // One for each region.
  routes: List<List<Stop>>,                     // One for each shot.
}
  claim @canvases.size == @layout.regions.size and @forecasts.size == @layout.regions.size
  claim @added <= @shots.size and @routes.size == @shots.size and @photos.size == @added
  claim @mapped == @layout.regions.sum(region => region.spot_count)
  claim every photo, route in @routes { is_route(route, @forecasts, photo) }
  claim every index, region in @layout.regions {
    @canvases[index].is_ready(region, @forecasts[index], @added)
      and every photo, shot in @shots { @forecasts[index].is_fair_to(@layout, region, photo, shot) }
  }
  claim every own in @forecasts {
    every outlook in own.outlooks { outlook.favorite < @shots.size or outlook.floor == 0.0 }
  }
  claim every region, own in @canvases {
    has_best(own, @layout, @forecasts, @shots, region, @photos)
  }

pub data Tally { mapped: Int, seen: Int, unseen: Int }

pub fn Coverage.new(take layout: Layout, take shots: List<Shot>) -> Coverage {
  // A new map has nothing seen.
  claim result.added == 0 and identical(result.layout, layout) and identical(result.shots, shots)
  claim every own in result.canvases {
    every spot in own.spots { spot == unseen }
  }

  forecasts = parallel.map(layout.regions, region => Forecast(layout, region, shots))
  canvases = parallel.map(layout.regions, region => Canvas(region.spot_count))
  routes = parallel.filled_by(shots.size, photo => route_of(forecasts, photo))
  mapped = layout.spot_count()
  Coverage { layout, canvases, mapped, shots, added: 0, photos: proof_only([]), forecasts, routes }
}

// The stops are at just the regions that the photo visits, each once.
spec fn is_route(route: [Stop], forecasts: [Forecast], photo: Int) -> Bool {
  (every j, stop in route {
    forecasts.get(stop.region) is some(own)
      and own.has_visit(photo)
      and every i in 0..j { route[i].region < stop.region }
  })
    and every region, own in forecasts {
      if own.has_visit(photo) {
        any stop in route { stop.region == region }
      }
    }
}

fn route_of(forecasts: [Forecast], photo: Size) -> List<Stop> {
  claim is_route(result, forecasts, photo)

  var route = List<Stop>()
  for region, own in forecasts {
    if own.visits.first_where(visit => visit.photo == photo) is some(visit) {
      route.push(Stop { region, spots: visit.spots })
    }
  }

  route
}

pub spec fn Coverage.turn(self, region: Int, photo: Size) -> Turn {
  require 0 <= region < @layout.regions.size, photo < @shots.size

  turn_of(@layout, @forecasts, @shots, region, photo)
}

inline fn turn_of(
  layout: Layout,
  forecasts: [Forecast],
  shots: [Shot],
  region: Size,
  photo: Size,
) -> Turn {
  require region < layout.regions.size, region < forecasts.size, photo < shots.size

  Turn {
    layout,
    region: layout.regions[region],
    forecast: forecasts[region],
    photo,
    shot: shots[photo],
  }
}

// A core paints a batch of regions at a time, and decodes the photo's tiles for them together. More
// batches are shared out more evenly, but have more tiles in common.
const batches_per_photo = 8
const max_batch_spots = 20_000

// Takes the next shot's photo, and gives it each spot that it shows better than any earlier one
// did.
pub fn Coverage.add(edit self, photo: Photo) {
  require @added < @shots.size
  claim @added == old @added + 1 and @mapped == old @mapped
  claim identical(@photos, old @photos + [photo])
  claim identical(@layout, old @layout) and identical(@shots, old @shots)
  claim every region, after in @canvases {
    canvas.is_turn_taken((old self).turn(region, old @added), photo, (old @canvases)[region], after)
  }

  var batches = lend(edit @canvases, @routes[@added], @layout, @forecasts, @shots, @added)
  paint(edit batches, photo)

  // Just the regions that the photo visits were lent. The others are rightly left alone.
  prove every region, own in @forecasts { has_job(batches, region) == own.has_visit(@added) }

  give_back(edit @canvases, batches)
  prove every region, after in @canvases {
    canvas.is_turn_taken((old self).turn(region, @added), photo, (old @canvases)[region], after)
  } by {
    if not @forecasts[region].has_visit(@added) {
      canvas.turn_is_passed((old self).turn(region, @added), photo, after)
    }
  }

  prove every region, after in @canvases {
    has_best(after, @layout, @forecasts, @shots, region, @photos + [photo])
  } by {
    best_is_kept(
      (old @canvases)[region],
      after,
      @layout,
      @forecasts,
      @shots,
      region,
      @photos,
      photo,
    )
  }

  @added += 1
  @photos = proof_only(@photos + [photo])
}

spec fn has_job(batches: [List<Job>], region: Int) -> Bool {
  any jobs in batches {
    any job in jobs { job.region == region }
  }
}

// Moves the canvases on a photo's route into batches.
fn lend(
  edit canvases: [Canvas],
  route: [Stop],
  layout: Layout,
  forecasts: [Forecast],
  shots: [Shot],
  photo: Size,
) -> List<List<Job>> {
  proved require is_route(route, forecasts, photo) and photo < shots.size
  proved require canvases.size == forecasts.size and layout.regions.size == forecasts.size
  proved require every region, own in forecasts {
    if own.has_visit(photo) {
      canvas.can_start(turn_of(layout, forecasts, shots, region, photo), canvases[region])
    }
  }

  claim every jobs in result {
    every job in jobs { is_lent(job, old canvases, layout, forecasts, shots, photo) }
  }

  claim every region, own in forecasts {
    if own.has_visit(photo) {
      has_job(result, region)
    } else {
      identical(canvases[region], (old canvases)[region])
    }
  }

  batch_spots = min(route.sum(stop => stop.spots).ceil_div(batches_per_photo), max_batch_spots)
  var batches = List<List<Job>>(), spots = 0
  for at, stop in route {
    invariant every done in 0..at { has_job(batches, route[done].region) }
    invariant every region in 0..canvases.size {
      identical(canvases[region], (old canvases)[region])
        or any done in 0..at { route[done].region == region }
    }

    turn = turn_of(layout, forecasts, shots, stop.region, photo)
    job = Job(stop.region, turn, replace(edit canvases[stop.region], Canvas(0)))
    add_job(edit batches, job, spots >= batches.size * batch_spots)
    spots += stop.spots
  }

  batches
}

spec fn is_lent(
  job: Job,
  canvases: [Canvas],
  layout: Layout,
  forecasts: [Forecast],
  shots: [Shot],
  photo: Size,
) -> Bool {
  job.region < min(canvases.size, min(layout.regions.size, forecasts.size))
    and photo < shots.size
    and forecasts[job.region].has_visit(photo)
    and identical(job.turn, turn_of(layout, forecasts, shots, job.region, photo))
    and identical(job.canvas, canvases[job.region])
}

inline fn add_job(edit batches: List<List<Job>>, take job: Job, is_new_batch: Bool) {
  claim has_job(batches, job.region)
  claim every region: Int {
    if has_job(old batches, region) { has_job(batches, region) }
  }

  claim every b, jobs in batches {
    every i, each in jobs {
      identical(each, job)
        or (b < old batches.size
          and i < (old batches)[b].size
          and identical(each, (old batches)[b][i]))
    }
  }

  if is_new_batch { batches.push([]) }
  batches[batches.size - 1].push(job)
}

fn paint(edit batches: [List<Job>], photo: Photo) {
  claim every b, jobs in batches { canvas.are_done((old batches)[b], jobs, photo) }

  batches.parallel_each((_, edit jobs) => canvas.paint(edit jobs, photo))
}

fn give_back(edit canvases: [Canvas], take batches: List<List<Job>>) {
  claim every region, own in canvases { is_back(batches, region, (old canvases)[region], own) }

  for jobs in take batches {
    spec before = canvases
    spec all = jobs
    for done, job in take jobs {
      invariant every region, own in canvases {
        (any each in all[..done] { each.region == region and identical(each.canvas, own) })
          or (identical(own, before[region])
            and every each in all[..done] { each.region != region })
      }

      index = job.region
      canvases[index] = job.into_canvas()
    }
  }
}

spec fn is_back(batches: [List<Job>], region: Int, before: Canvas, after: Canvas) -> Bool {
  (any jobs in batches {
    any job in jobs { job.region == region and identical(job.canvas, after) }
  }) or (identical(after, before) and not has_job(batches, region))
}

pub fn Coverage.tally(self) -> Tally {
  claim result.mapped == @mapped and result.seen + result.unseen == @mapped
  claim result.seen == @canvases.sum(own => own.sightings.count(sighting => sighting is not none))
  claim result.unseen == @canvases.sum(own => own.spots.count(spot => spot == unseen))
  claim (result.unseen == 0) == every own in @canvases { not own.spots.has(unseen) }

  counts = parallel.map(@canvases, own => canvas.count_unseen(own.spots))
  missed = counts.sum()
  Tally { mapped: @mapped, seen: @canvases.sum(own => own.spots.size) - missed, unseen: missed }
}
