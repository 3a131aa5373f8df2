// The spots that still need a photo, and which of them a planned photo would mend.
import parallel
import ./choice
import ./coverage { Coverage }
import ./forecast { Forecast, Shot }
import ./layout { Layout, Region }
import ./offer { Turn }
import ./space { Bounds }
import ./points
import ./depth

// The numbers of one region's unseen and coarse spots, in order, and a box around the region.
pub data Need { spots: List<u32>, bounds: Bounds }

// Returns one for each region.
pub fn of(map: Coverage) -> List<Need> {
  parallel.filled_by(map.canvases.size, region => {
    var spots = List<u32>()
    for number, spot in map.canvases[region].spots {
      if spot.is_mark(map.required) { spots.push(u32(number)) }
    }

    Need { spots, bounds: forecast.region_bounds(map.layout, map.layout.regions[region]) }
  })
}

pub fn count(needs: [Need]) -> Int { needs.sum(need => need.spots.size) }

// Takes away each spot for which this shot would be usable, with at least the required detail.
pub fn mend(edit needs: [Need], layout: Layout, shot: Shot, required: F32) {
  needs.parallel_each((region, edit need) => {
    if not need.spots.is_empty() and shot.frustum.may_touch(need.bounds) {
      mend_region(edit need.spots, layout, layout.regions[region], shot, required)
    }
  })
}

// The photo gets a turn just as a real one does, so a later survey can't judge it differently. It
// can beat what the needed spots have had, and no others.
fn mend_region(edit spots: List<u32>, layout: Layout, region: Region, shot: Shot, required: F32) {
  // A spot is only taken away for a clear view that's fine enough.
  claim every spot in old spots {
    spots.has(spot)
      or (points.glimpse_of(layout, region, shot.view, spot) is some(glimpse)
        and glimpse.detail >= required
        and depth.is_verdict(layout.tree, shot.view.camera, glimpse, true))
  }

  var details = List.filled(region.spot_count, F32.infinity())
  for spot in spots { details[spot] = choice.no_detail }

  open = Forecast.open(region, required)
  turn = Turn { layout, region, forecast: open, photo: 0, shot }
  var is_mended = List.filled(region.spot_count, false)
  for found in turn.find_contested(details) { is_mended[found.spot] = true }
  spots.retain(spot => not is_mended[spot])
}
