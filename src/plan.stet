// Plans the photos that a survey still needs.
//
// It works along the blade. Each round takes the first spot that some try would mend, frames a
// photo of it, and takes away all that this photo mends. It ends when every try has failed at every
// spot that's left.
import ./camera { Pose }
import ./coverage { Coverage }
import ./framing
import ./layout { Layout, Region }
import ./needs { Need }
import ./rig { Rig, Site }
import ./scout { Approach, Scout }
import ./space { Bounds, Vector }
import ./view

// The poses have no names yet. `left` is how many spots would still be unseen or coarse.
pub data Plan { poses: List<Pose>, left: Int }

pub fn make(map: Coverage, rig: Rig) -> Plan {
  require map.required == view.detail_at(rig.pixel_size)
  claim every pose in result.poses { rig.allows(map.layout.tree, pose) }
  claim if rig.decimals is some(places) {
    every pose in result.poses { pose.is_rounded(places) }
  }

  (flat, ways) = (map.layout, scout.approaches(rig))
  var left = needs.of(map), leads = List.filled(left.size, Lead.unknown), poses = List<Pose>()
  along = longest_axis(left)
  loop {
    leads.parallel_each((index, edit lead) => {
      lead = next_lead(lead, flat, flat.regions[index], left[index], rig, ways)
    })

    site =
      leads.filter_map(lead => lead.site()).min_by(site => site.position().dot(along)) else break
    var search = Scout(flat.tree, rig, ways)
    pose = rig.pose(framing.best(flat, left, rig, site, search.aims(site)))
    if not rig.allows(flat.tree, pose) { panic("a planned photo keeps the clearance") }
    if rig.decimals is some(places) and not pose.is_rounded(places) {
      panic("a planned photo is judged as it will be written")
    }

    before = needs.count(left)
    needs.mend(edit left, flat, rig.shot(pose), view.detail_at(rig.pixel_size))
    if needs.count(left) == before {
      panic("a planned photo mends the spot that it was framed for")
    }

    poses.push(pose)
  }

  Plan { poses, left: needs.count(left) }
}

fn longest_axis(left: [Need]) -> Vector {
  var bounds = Bounds.empty()
  for need in left { bounds = bounds.joined(need.bounds) }
  size = bounds.high - bounds.low
  space.axes.max_by(axis => axis.dot(size)) else panic("there are three")
}

// The first of a region's needed spots that some try would mend. No other photo changes what a try
// does, so the spots before it are never tried again.
type Lead = unknown | found(spot: u32, site: Site) | exhausted

fn Lead.site(self) -> Site? {
  if self is :found(_, site) { site } else { none }
}

fn next_lead(
  last: Lead,
  layout: Layout,
  region: Region,
  need: Need,
  rig: Rig,
  ways: [Approach],
) -> Lead {
  first = match last {
    :unknown => u32(0)
    :found(spot, _) => spot
    :exhausted => return last
  }

  untried = need.spots[need.spots.partition_point(spot => spot < first)..]
  if last is :found(_, _) and untried.first() == first { return last }

  var search = Scout(layout.tree, rig, ways)
  for spot in untried {
    site = Site(layout, region, spot)
    if not search.aims(site, enough: 1).is_empty() { return :found(spot, site) }
  }

  :exhausted
}
