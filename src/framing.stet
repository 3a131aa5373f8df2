// Frames a photo that mends one given spot, so that it takes in as many others as it can.
//
// It goes by a sample of the spots, and by rays in place of a depth buffer. So it only decides how
// long the plan is, and never what the plan is said to mend.
import parallel
import ./camera { Camera }
import ./layout { Layout }
import ./needs { Need }
import ./obstacles { Ray }
import ./rig { Aim, Optics, Rig, Site }
import ./space { Vector }
import ./tree { Tree }
import ./view { View }

// Takes the tries that mend the site.
pub fn best(layout: Layout, left: [Need], rig: Rig, site: Site, aims: [Aim]) -> Aim {
  furthest = aims.max_by(aim => aim.distance) else panic("some try mends the site")
  Optics { width, height, focal } = rig.optics
  diagonal = furthest.distance * F64(width).hypot(F64(height)) / focal
  judge = Judge { tree: layout.tree, rig, samples: samples_around(layout, left, site, diagonal) }
  var starts = parallel.map(aims, aim => Scored { aim, score: judge.score(aim) })
  starts.sort_by(start => -start.score)
  ends = parallel.map(starts.first_items(climbs), start => judge.climb(start, site))
  (ends.max_by(end => end.score) else panic("some try mends the site")).aim
}

// How many of the best tries are improved on.
const climbs = 4

// A climb moves in steps of these sizes in turn, each for as long as that helps, up to a limit.
const step_sizes = [0.25, 0.1, 0.04, 0.015]
const max_rounds = 8

data Scored { aim: Aim, score: F64 }

// Each aim along the way still mends the site.
fn Judge.climb(self, start: Scored, site: Site) -> Scored {
  var best = start
  for step in step_sizes {
    for _ in 0..max_rounds {
      before = best.score
      for move in Move.all {
        for signed_step in [step, -step] {
          aim = @moved(best.aim, move, signed_step)
          if aim.pitch.abs() > 90.0 or @score_if_clear(aim) <= best.score { continue }
          if not @rig.mends(@tree, @rig.pose(aim), site) { continue }
          score = @score(aim)
          if score > best.score { best = Scored { aim, score } }
        }
      }

      if best.score == before { break }
    }
  }

  best
}

type Move = sideways | downward | back | around | over

// A step is a share of the frame or of the distance, or an angle in radians around the target.
fn Judge.moved(self, aim: Aim, move: Move, step: F64) -> Aim {
  lens = @view_of(aim).camera
  shift = step * aim.distance / lens.focal
  match move {
    :sideways => Aim { ..aim, target: aim.target + lens.right * (shift * F64(lens.width)) }
    :downward => Aim { ..aim, target: aim.target + lens.down * (shift * F64(lens.height)) }
    :back => Aim { ..aim, distance: aim.distance * (1.0 + step) }
    :around => Aim { ..aim, yaw: aim.yaw + step.to_degrees() }
    :over => Aim { ..aim, pitch: aim.pitch + step.to_degrees() }
  }
}

data Sample { position: Vector, normal: Vector }

// Spots near the site count for more, since a scrap that's left there would cost a photo of its
// own.
const circles = [(1.0, 768), (0.3, 384), (0.08, 96)]

fn samples_around(layout: Layout, left: [Need], site: Site, radius: F64) -> List<Sample> {
  circles.flat_map(
    ((share, count)) => samples_within(layout, left, site.position(), share * radius, count)
  )
}

// A region may reach far outside the circle, so this many spots are drawn for each that's wanted.
const draws_per_sample = 16

fn samples_within(
  layout: Layout,
  left: [Need],
  center: Vector,
  radius: F64,
  count: Int,
) -> List<Sample> {
  var regions = List<Int>(), ends = List<Int>(), total = 0
  for region, need in left {
    if need.spots.is_empty() or need.bounds.distance(center) > radius { continue }
    total += need.spots.size
    regions.push(region)
    ends.push(total)
  }

  // Steps of the golden ratio spread evenly, whenever they stop.
  var samples = List<Sample>()
  for draw in 0..min(total, count * draws_per_sample) {
    number = if total <= count {
      draw
    } else {
      (fraction_of(F64(draw) * golden_ratio) * F64(total)).to_int_clamped(0, total - 1)
    }

    at = ends.partition_point(end => end <= number)
    spots = left[regions[at]].spots
    site = Site(layout, layout.regions[regions[at]], spots[spots.size - (ends[at] - number)])
    if (site.position() - center).length() > radius { continue }
    samples.push(Sample { position: site.position(), normal: site.facet.normal })
    if samples.size == count { break }
  }

  samples
}

const golden_ratio = 1.618_033_988_749_895

fn fraction_of(number: F64) -> F64 { number - number.floor() }

type Judge { tree: read Tree, rig: Rig, samples: List<Sample> }

// A sample that's within this share of a limit is worth down to half, since the spots beside it
// may be past that limit.
const margin = 0.05

fn Judge.view_of(self, aim: Aim) -> View { @rig.shot(@rig.pose(aim)).view }

// Adds up the samples that the photo would mend.
fn Judge.score(self, aim: Aim) -> F64 {
  sight = @view_of(aim)
  @samples.sum(sample => {
    worth = @worth(sight, sample)
    if worth > 0.0 and @is_hidden(sight.camera, sample) { 0.0 } else { worth }
  })
}

// This is never less than the score, and is far quicker.
fn Judge.score_if_clear(self, aim: Aim) -> F64 {
  sight = @view_of(aim)
  @samples.sum(sample => @worth(sight, sample))
}

inline fn Judge.worth(self, sight: View, sample: Sample) -> F64 {
  room = @room(sight, sample) else return 0.0
  1.0 + min(room / margin, 1.0)
}

// How far a sample is from the nearest limit of frame, angle and detail, as a share of that limit.
// It's none if the sample is past one.
inline fn Judge.room(self, sight: View, sample: Sample) -> F64? {
  lens = sight.camera
  (spot, normal) = (lens.place(sample.position), lens.turn(sample.normal))
  glimpse = try sight.glimpse(spot, normal)
  size = 1.0 / (F64(glimpse.detail).sqrt() * @rig.pixel_size)
  sideways =
    2.0 * lens.focal / spot.z * max(spot.x.abs() / F64(lens.width), spot.y.abs() / F64(lens.height))
  slant = (1.0 + normal.dot(spot) / spot.length()) / (1.0 - sight.least_cosine)
  if size <= 1.0 { 1.0 - max(size, max(sideways, slant)) } else { none }
}

// The ray starts a few pixels out, to get clear of the sample's own surface.
fn Judge.is_hidden(self, lens: Camera, sample: Sample) -> Bool {
  offset = lens.position - sample.position
  far = offset.length()
  ray = Ray {
    origin: sample.position,
    direction: offset / far,
    near: 2.0 * far / (lens.focal + 2.0),
    far,
  }

  obstacles.blocker(@tree, ray) is not none
}
