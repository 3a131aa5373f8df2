// Which regions each photo visits, and how their canvases are shared out among the cores.
import ./canvas { Canvas, Job }
import ./forecast { Forecast, Shot }
import ./layout { Layout }
import ./offer { Turn }
import ./photo { Photo }

// A region that a photo could win some spots of, and how many.
pub data Stop { region: Size, spots: Size }

// The stops are at just the regions that the photo visits, each once.
pub spec fn is_route(route: [Stop], forecasts: [Forecast], photo: Int) -> Bool {
  (every j, stop in route {
    forecasts.get(stop.region) is some(own)
      and own.has_visit(photo)
      and every i in 0..j { route[i].region < stop.region }
  })
    and every region, own in forecasts {
      if own.has_visit(photo) {
        any stop in route { stop.region == region }
      }
    }
}

pub fn route_of(forecasts: [Forecast], photo: Size) -> List<Stop> {
  claim is_route(result, forecasts, photo)

  var route = List<Stop>()
  for region, own in forecasts {
    if own.visits.first_where(visit => visit.photo == photo) is some(visit) {
      route.push(Stop { region, spots: visit.spots })
    }
  }

  route
}

pub inline fn turn_of(
  layout: Layout,
  forecasts: [Forecast],
  shots: [Shot],
  region: Size,
  photo: Size,
) -> Turn {
  require region < layout.regions.size, region < forecasts.size, photo < shots.size

  Turn {
    layout,
    region: layout.regions[region],
    forecast: forecasts[region],
    photo,
    shot: shots[photo],
  }
}

// A core paints a batch of regions at a time, and decodes the photo's tiles for them together. More
// batches are shared out more evenly, but have more tiles in common.
const batches_per_photo = 8
const max_batch_spots = 20_000

pub spec fn has_job(batches: [List<Job>], region: Int) -> Bool {
  any jobs in batches {
    any job in jobs { job.region == region }
  }
}

// Moves the canvases on a photo's route into batches.
pub fn lend(
  edit canvases: [Canvas],
  route: [Stop],
  layout: Layout,
  forecasts: [Forecast],
  shots: [Shot],
  photo: Size,
) -> List<List<Job>> {
  proved require is_route(route, forecasts, photo) and photo < shots.size
  proved require canvases.size == forecasts.size and layout.regions.size == forecasts.size
  proved require every region, own in forecasts {
    if own.has_visit(photo) {
      canvas.can_start(turn_of(layout, forecasts, shots, region, photo), canvases[region])
    }
  }

  claim every jobs in result {
    every job in jobs { is_lent(job, old canvases, layout, forecasts, shots, photo) }
  }

  claim every region, own in forecasts {
    if own.has_visit(photo) {
      has_job(result, region)
    } else {
      identical(canvases[region], (old canvases)[region])
    }
  }

  batch_spots = min(route.sum(stop => stop.spots).ceil_div(batches_per_photo), max_batch_spots)
  var batches = List<List<Job>>(), spots = 0
  for at, stop in route {
    invariant every done in 0..at { has_job(batches, route[done].region) }
    invariant every region in 0..canvases.size {
      identical(canvases[region], (old canvases)[region])
        or any done in 0..at { route[done].region == region }
    }

    turn = turn_of(layout, forecasts, shots, stop.region, photo)
    job = Job(stop.region, turn, replace(edit canvases[stop.region], Canvas(0)))
    add_job(edit batches, job, spots >= batches.size * batch_spots)
    spots += stop.spots
  }

  batches
}

spec fn is_lent(
  job: Job,
  canvases: [Canvas],
  layout: Layout,
  forecasts: [Forecast],
  shots: [Shot],
  photo: Size,
) -> Bool {
  job.region < min(canvases.size, min(layout.regions.size, forecasts.size))
    and photo < shots.size
    and forecasts[job.region].has_visit(photo)
    and identical(job.turn, turn_of(layout, forecasts, shots, job.region, photo))
    and identical(job.canvas, canvases[job.region])
}

inline fn add_job(edit batches: List<List<Job>>, take job: Job, is_new_batch: Bool) {
  claim has_job(batches, job.region)
  claim every region: Int {
    if has_job(old batches, region) { has_job(batches, region) }
  }

  claim every b, jobs in batches {
    every i, each in jobs {
      identical(each, job)
        or (b < old batches.size
          and i < (old batches)[b].size
          and identical(each, (old batches)[b][i]))
    }
  }

  if is_new_batch { batches.push([]) }
  batches[batches.size - 1].push(job)
}

pub fn paint(edit batches: [List<Job>], photo: Photo) {
  claim every b, jobs in batches { canvas.are_done((old batches)[b], jobs, photo) }

  batches.parallel_each((_, edit jobs) => canvas.paint(edit jobs, photo))
}

pub fn give_back(edit canvases: [Canvas], take batches: List<List<Job>>) {
  claim every region, own in canvases { is_back(batches, region, (old canvases)[region], own) }

  for jobs in take batches {
    spec before = canvases
    spec all = jobs
    for done, job in take jobs {
      invariant every region, own in canvases {
        (any each in all[..done] { each.region == region and identical(each.canvas, own) })
          or (identical(own, before[region])
            and every each in all[..done] { each.region != region })
      }

      index = job.region
      canvases[index] = job.into_canvas()
    }
  }
}

spec fn is_back(batches: [List<Job>], region: Int, before: Canvas, after: Canvas) -> Bool {
  (any jobs in batches {
    any job in jobs { job.region == region and identical(job.canvas, after) }
  }) or (identical(after, before) and not has_job(batches, region))
}
