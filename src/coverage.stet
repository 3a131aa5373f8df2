// The map as it fills in, one photo at a time.
part rules

import parallel
import ./canvas { Canvas, Job, Spot, coarse, unseen }
import ./choice { Sighting }
import ./forecast { Forecast, Shot }
import ./layout { Layout }
import ./offer { Turn }
import ./photo { Photo }
import ./points
import ./schedule

pub type Coverage {
  pub readonly layout: Layout,
  pub readonly canvases: List<Canvas>,  // One for each region.
  pub readonly mapped: Int,             // This is counted once, before any photo is added.
  pub readonly required: F32?,          // A spot that's seen with less detail is coarse.
  pub readonly shots: List<Shot>,
  pub readonly added: Size,                     // How many of the shots' photos it has had.
  pub readonly photos: ProofOnly<List<Photo>>,  // Those photos, which only proofs keep.
  forecasts: List<Forecast>,                    // One for each region.
  routes: List<List<schedule.Stop>>,            // One for each shot.
}
  claim @canvases.size == @layout.regions.size and @forecasts.size == @layout.regions.size
  claim @added <= @shots.size and @routes.size == @shots.size and @photos.size == @added
  // Every spot of the layout is counted as mapped, and is on a canvas that's ready for the next
  // photo.
  claim @mapped == @layout.regions.sum(region => region.spot_count)
  claim every photo, route in @routes { schedule.is_route(route, @forecasts, photo) }
  claim every index, region in @layout.regions {
    @canvases[index].is_ready(region, @forecasts[index], @added)
      and every photo, shot in @shots { @forecasts[index].is_fair_to(@layout, region, photo, shot) }
  }
  claim every own in @forecasts { identical(own.required, @required) }
  // A shard with no favorite has no floor.
  claim every own in @forecasts {
    every outlook in own.outlooks { outlook.favorite < @shots.size or outlook.floor == 0.0 }
  }
  // Each spot has the best view of the photos so far. rules.stet says what follows from that.
  claim every region, own in @canvases {
    has_best(own, @layout, @forecasts, @shots, region, @photos)
  }

// The coarse spots are among those that were seen.
pub data Tally { mapped: Int, seen: Int, unseen: Int, coarse: Int = 0 }

pub fn Coverage.new(take layout: Layout, take shots: List<Shot>, required: F32?) -> Coverage {
  // A new map has nothing seen.
  claim result.added == 0 and identical(result.layout, layout) and identical(result.shots, shots)
  claim identical(result.required, required)
  claim every own in result.canvases {
    every spot in own.spots { spot == unseen }
  }

  forecasts = parallel.map(layout.regions, region => Forecast(layout, region, shots, required))
  canvases = parallel.map(layout.regions, region => Canvas(region.spot_count, required))
  routes = parallel.filled_by(shots.size, photo => schedule.route_of(forecasts, photo))
  mapped = layout.spot_count()
  Coverage {
    layout,
    canvases,
    mapped,
    required,
    shots,
    added: 0,
    photos: proof_only([]),
    forecasts,
    routes,
  }
}

pub spec fn Coverage.turn(self, region: Int, photo: Size) -> Turn {
  require 0 <= region < @layout.regions.size, photo < @shots.size

  schedule.turn_of(@layout, @forecasts, @shots, region, photo)
}

// Takes the next shot's photo, and gives it each spot that it shows better than any earlier one
// did.
pub fn Coverage.add(edit self, photo: Photo) {
  require @added < @shots.size
  claim @added == old @added + 1 and @mapped == old @mapped
  claim identical(@photos, old @photos + [photo])
  claim identical(@layout, old @layout) and identical(@shots, old @shots)
  claim identical(@required, old @required)
  claim every region, after in @canvases {
    canvas.is_turn_taken((old self).turn(region, old @added), photo, (old @canvases)[region], after)
  }

  var batches = schedule.lend(edit @canvases, @routes[@added], @layout, @forecasts, @shots, @added)
  schedule.paint(edit batches, photo)

  // Just the regions that the photo visits were lent. The others are rightly left alone.
  prove every region, own in @forecasts {
    schedule.has_job(batches, region) == own.has_visit(@added)
  }

  schedule.give_back(edit @canvases, batches)
  prove every region, after in @canvases {
    canvas.is_turn_taken((old self).turn(region, @added), photo, (old @canvases)[region], after)
  } by {
    if not @forecasts[region].has_visit(@added) {
      canvas.turn_is_passed((old self).turn(region, @added), photo, after)
    }
  }

  prove every region, after in @canvases {
    has_best(after, @layout, @forecasts, @shots, region, @photos + [photo])
  } by {
    best_is_kept(
      (old @canvases)[region],
      after,
      @layout,
      @forecasts,
      @shots,
      region,
      @photos,
      photo,
    )
  }

  @added += 1
  @photos = proof_only(@photos + [photo])
}

pub spec fn Coverage.has_no_mark(self) -> Bool {
  every own in @canvases {
    not own.spots.has(unseen) and (@required is none or not own.spots.has(coarse))
  }
}

pub fn Coverage.tally(self) -> Tally {
  claim result.mapped == @mapped and result.seen + result.unseen == @mapped
  claim result.seen == @canvases.sum(own => own.sightings.count(sighting => sighting is not none))
  claim result.unseen == @canvases.sum(own => own.spots.count(spot => spot == unseen))
  claim (result.unseen == 0) == every own in @canvases { not own.spots.has(unseen) }
  claim (result.unseen == 0 and result.coarse == 0) == @has_no_mark()
  claim result.coarse
    == if @required is none {
      0
    } else {
      @canvases.sum(own => own.spots.count(spot => spot == coarse))
    }

  missed = @count_marked(unseen)
  Tally {
    mapped: @mapped,
    seen: @canvases.sum(own => own.spots.size) - missed,
    unseen: missed,
    coarse: if @required is none { 0 } else { @count_marked(coarse) },
  }
}

fn Coverage.count_marked(self, mark: Spot) -> Int {
  parallel.map(@canvases, own => canvas.count_marked(own.spots, mark)).sum()
}
