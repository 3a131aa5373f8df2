// Tries a spot from several slants and distances, to find where it could be photographed from.
import math { tau }
import ./camera
import ./obstacles { Ray }
import ./rig { Aim, Rig, Site }
import ./space { Vector }
import ./tree { Tree }

// Besides head-on, a spot is tried at these shares of the widest angle, each from several sides.
const slants = [0.25, 0.5, 0.75, 0.95]
const sides = 8

// Each distance is this share of the last.
const distance_step = 0.7

// A direction from a spot, as parts along its level side, its upward side and its normal. The
// distances are from near to far.
pub data Approach {
  parts: Vector,
  distances: List<F64>,
  // The depth test surely notices whatever is further from the spot than this share of the
  // distance.
  blind_share: F64,
}

pub fn approaches(rig: Rig) -> List<Approach> {
  var head_on = Approach(rig, 0.0, 0.0)
  head_on.distances.push_unique(0.8 * rig.reach())
  head_on.distances.sort()

  var all: List<Approach> = [head_on]
  for share in slants {
    slant = (share * F64(rig.max_angle)).to_radians()
    for side in 0..sides { all.push(Approach(rig, slant, tau * F64(side) / F64(sides))) }
  }

  for edit approach in all {
    approach.distances.retain(distance => distance + rig.drift() >= rig.clearance)
  }

  all
}

fn Approach.new(rig: Rig, slant: F64, side: F64) -> Approach {
  // From beyond the limit the view is coarse, or else a camera list can't give the position.
  limit = min(rig.reach() * slant.cos().sqrt(), space.max_coordinate)
  nearest = 1.001 * max(rig.clearance, camera.min_depth)
  var distances = List<F64>(), distance = 0.98 * limit
  while distance > nearest {
    distances.push(distance)
    distance *= distance_step
  }

  if nearest <= limit {
    distances.push(nearest)

    // If rounding could take the nearest or the furthest try past its limit, one more leaves room.
    drift = rig.drift()
    if nearest - drift < rig.clearance { distances.push(rig.clearance + drift) }
    if 0.98 * limit + drift > limit and limit - drift > nearest { distances.push(limit - drift) }
  }

  Approach {
    parts: space.vector(slant.sin() * side.cos(), slant.sin() * side.sin(), slant.cos()),
    distances: distances.sorted(),
    blind_share: blind_share_at(slant.tan(), rig.optics.focal),
  }
}

// Takes the tangent of the slant.
fn blind_share_at(slope: F64, focal: F64) -> F64 {
  // This is a little more than `View.glimpse` allows for, at any roll.
  allowance = 1.2 * (1.42 * slope + 1.0) / focal
  allowance / (1.0 + allowance)
}

pub type Scout { tree: read Tree, rig: Rig, approaches: [Approach], memories: List<Memory> }

pub fn Scout.new(tree: Tree, rig: Rig, ways: [Approach]) -> Scout {
  Scout { tree, rig, approaches: ways, memories: List.filled(ways.size, Memory {}) }
}

// Returns the tries that mend the site, and stops when it has found enough.
pub fn Scout.aims(edit self, site: Site, enough: Int = Int.max_value()) -> List<Aim> {
  (origin, normal) = (site.position(), site.facet.normal)
  var found = List<Aim>()
  level = space.vector(-normal.y, normal.x, 0.0).normalize() else space.vector(1.0, 0.0, 0.0)
  upward = normal.cross(level)
  for index, Approach { parts, distances, blind_share } in @approaches {
    direction = level * parts.x + upward * parts.y + normal * parts.z
    edit memory = @memories[index]
    course = memory.course(@rig, direction)

    // How far along the course something is known to cross it. Only unrounded tries share that
    // line.
    var crossing = F64.infinity()
    for distance in distances {
      var stretch = Stretch(@rig, distance, blind_share)
      if stretch.near < crossing < stretch.far { continue }

      // Rounding takes the camera off the course, so that it has a line of sight of its own.
      var eye = origin + course * distance, toward = course
      if @rig.decimals is some(places) {
        eye = space.rounded(eye, places)
        (toward, stretch) = line_of_sight(@rig, normal, eye - origin) else continue
      }

      ray = Ray { origin, direction: toward, near: stretch.near, far: stretch.far }
      if memory.crossing(ray) is some(at) {
        if @rig.decimals is none { crossing = at }
        continue
      }

      if memory.is_spoiled(@tree, ray, eye, @rig.clearance) { continue }

      aim = Aim.from(origin, direction, distance)
      if not @rig.mends(@tree, @rig.pose(aim), site) { continue }
      found.push(aim)
      if found.size == enough { return found }
    }
  }

  found
}

// The part of the line from a spot to a camera that has to be clear. It goes on past the camera,
// since whatever crosses it just behind the camera is within the clearance.
data Stretch { near: F64, far: F64 }

inline fn Stretch.new(rig: Rig, distance: F64, blind_share: F64) -> Stretch {
  Stretch { near: blind_share * distance, far: distance + rig.clearance }
}

// Takes a camera's offset from a spot. Returns its direction and its stretch, or none if it's
// behind the spot or too far away to mend it.
inline fn line_of_sight(rig: Rig, normal: Vector, offset: Vector) -> (Vector, Stretch)? {
  (distance, height) = (offset.length(), normal.dot(offset))
  if height <= 0.0 { return none }

  // The spot may be a little off the middle of the frame, where the detail is slightly finer.
  if distance > 1.001 * rig.reach() * (height / distance).sqrt() { return none }

  blind_share = blind_share_at(normal.cross(offset).length() / height, rig.optics.focal)
  (offset / distance, Stretch(rig, distance, blind_share))
}

// Whatever spoiled an approach to one spot mostly spoils it for the next too. So the last few such
// triangles are tried before the model is searched, which makes hopeless spots quick to rule out.
const remembered = 4

data Memory {
  blockers: List<[Vector; 3]> = [],
  intruders: List<[Vector; 3]> = [],
  last_course: (Vector, Vector)? = none,  // A direction, and the rig's course for it.
}

// An approach has the same direction at all of a triangle's spots, and rounding that is slow.
inline fn Memory.course(edit self, rig: Rig, direction: Vector) -> Vector {
  if @last_course is some((last, course)) and last == direction { return course }
  course = rig.course(direction)
  @last_course = (direction, course)
  course
}

inline fn Memory.crossing(self, ray: Ray) -> F64? {
  for triangle in @blockers {
    if ray.crossing(triangle) is some(at) { return at }
  }

  none
}

// Says whether something is in the ray's way, or too near to the eye, and remembers what.
fn Memory.is_spoiled(edit self, tree: Tree, ray: Ray, eye: Vector, clearance: F64) -> Bool {
  if @intruders.any(triangle => obstacles.distance(eye, triangle) < clearance) { return true }
  if obstacles.blocker(tree, ray) is some(triangle) {
    remember(edit @blockers, triangle)
  } else if obstacles.intruder(tree, eye, clearance) is some(triangle) {
    remember(edit @intruders, triangle)
  } else {
    return false
  }

  true
}

fn remember(edit triangles: List<[Vector; 3]>, triangle: [Vector; 3]) {
  triangles.insert(0, triangle)
  triangles.truncate(remembered)
}
