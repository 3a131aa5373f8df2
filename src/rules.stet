// The brief's rules about a spot's color, for a whole survey. None of this is built.
part of coverage

import ./schedule

// A spot that isn't unseen was won by a photo that faces its front. Unless it's coarse, its color
// is from the one pixel that it lands in, where the depth test found it clear.
pub proof fn a_color_is_from_a_clear_view_of_the_front(map: Coverage, region: Size, spot: Size) {
  require region < map.canvases.size, spot < map.canvases[region].spots.size

  spec own = map.canvases[region]
  claim own.spots[spot] == unseen
    or (own.sighting(spot) is some(seen)
      and own.spots[spot] == Spot.seen(seen.color, seen.glimpse.detail, map.required)
      and map.shots.get(seen.photo) is some(shot)
      and map.photos.get(seen.photo) is some(photo)
      and points.site_of(map.layout, map.layout.regions[region], shot.view.camera, spot)
        is some((place, normal))
      and normal.dot(place) < 0.0
      and identical(shot.view.glimpse(place, normal), some(seen.glimpse))
      and seen.is_usable(map.layout.tree, shot.view.camera, photo))
}

// If a map has no mark, as it must for exit code 0, each spot has a usable view with the detail
// that was required.
pub proof fn no_mark_means_enough_detail(map: Coverage, region: Size, spot: Size) {
  require map.has_no_mark(), region < map.canvases.size, spot < map.canvases[region].spots.size
  claim map.canvases[region].sighting(spot) is some(seen)
    and (if map.required is some(least) { seen.glimpse.detail >= least })
    and map.shots.get(seen.photo) is some(shot)
    and map.photos.get(seen.photo) is some(photo)
    and identical(
      points.glimpse_of(map.layout, map.layout.regions[region], shot.view, spot),
      some(seen.glimpse),
    )
    and seen.is_usable(map.layout.tree, shot.view.camera, photo)
}

// Once every photo is in, a spot has a more detailed view than any rival's that isn't blocked, or
// an equal one that's listed no later. So it isn't marked. This takes it as given that the rival's
// detail is within the forecast's bound, which is only tested.
pub proof fn the_most_detailed_view_wins(map: Coverage, region: Size, spot: Size, rival: Size) {
  require map.added == map.shots.size, rival < map.shots.size
  require region < map.canvases.size, spot < map.canvases[region].spots.size

  spec turn = map.turn(region, rival)
  claim if turn.glimpse(spot) is some(glimpse)
      and not choice.is_blocked(glimpse, map.layout.tree, turn.shot.view.camera, map.photos[rival])
      and forecast.bound_on_detail(
        map.layout,
        turn.region,
        turn.region.shards[turn.region.shard_at(spot)],
        turn.shot,
      ) is some(bound)
      and 0.0 <= glimpse.detail <= bound {
    beats(map.canvases[region].sighting(spot), glimpse.detail, rival)
      and map.canvases[region].spots[spot] != unseen
  }

  // A view under the floor loses to the favorite's, and any other had its turn.
  spec outlook = turn.outlook(spot)
  if outlook.favorite < map.shots.size {
    prove is_outdone(
      map.turn(region, outlook.favorite),
      map.photos[outlook.favorite],
      spot,
      map.canvases[region].sighting(spot),
    )
  }

  prove is_outdone(turn, map.photos[rival], spot, map.canvases[region].sighting(spot))
}

spec fn beats(sighting: Sighting?, detail: F32, photo: Int) -> Bool {
  sighting is some(seen)
    and (seen.glimpse.detail > detail or (seen.glimpse.detail == detail and seen.photo <= photo))
}

// Each spot's sighting is from one of these photos, and none of them has more to give it.
spec fn has_best(
  own: Canvas,
  layout: Layout,
  forecasts: [Forecast],
  shots: [Shot],
  region: Size,
  photos: [Photo],
) -> Bool {
  opaque

  region < min(layout.regions.size, forecasts.size)
    and photos.size <= shots.size
    and every spot in 0..layout.regions[region].spot_count {
      sighting = own.sighting(spot)
      (if sighting is some(seen) {
        seen.photo < photos.size
          and canvas.is_from(
            schedule.turn_of(layout, forecasts, shots, region, seen.photo),
            photos[seen.photo],
            spot,
            sighting,
          )
      })
        and every number, photo in photos {
          is_outdone(
            schedule.turn_of(layout, forecasts, shots, region, number),
            photo,
            spot,
            sighting,
          )
        }
    }
}

spec fn is_outdone(turn: Turn, photo: Photo, spot: Int, sighting: Sighting?) -> Bool {
  (if canvas.rival_detail(turn, photo, spot) is some(detail) {
    beats(sighting, detail, turn.photo)
  })
    and if turn.outlook(spot).favorite == turn.photo {
      choice.detail_of(sighting) >= turn.outlook(spot).floor
    }
}

proof fn best_is_kept(
  before: Canvas,
  after: Canvas,
  layout: Layout,
  forecasts: [Forecast],
  shots: [Shot],
  region: Size,
  photos: [Photo],
  photo: Photo,
) {
  require has_best(before, layout, forecasts, shots, region, photos), photos.size < shots.size
  require canvas.is_turn_taken(
    schedule.turn_of(layout, forecasts, shots, region, photos.size),
    photo,
    before,
    after,
  )
  claim has_best(after, layout, forecasts, shots, region, photos + [photo])
}
