// The camera that a plan is for, and what one of its photos would do for one spot.
import ./camera { Camera, Decimals, Pose }
import ./depth
import ./forecast { Shot }
import ./layout { Facet, Layout, Region, Run }
import ./obstacles
import ./picture { Format, Side }
import ./space { Vector }
import ./tree { Tree }
import ./view { MaxAngle, PixelSize, Stride, View }

pub type Clearance = F64 where 0.0 < it < F64.infinity(), "has to be a finite number above 0"

// The size of a photo and its focal length, in pixels.
pub data Optics { width: Side, height: Side, focal: F64 }

Optics is Shown {
  fn text(self) -> Text { "{@width},{@height},{@focal}" }
}

pub Optics is FromText {
  misfit = "must be WIDTH,HEIGHT,FOCAL, with whole sides from 1 to 2147483647 and a focal length from 1 to 1000000"

  fn read(text: Str) -> Optics? {
    [width, height, focal] = text.split(',').map(part => part.trim()) else return none
    length = try focal.to_float()
    if not camera.is_focal_length(length) { return none }
    Optics {
      width: try Side.of(try width.to_int()),
      height: try Side.of(try height.to_int()),
      focal: length,
    }
  }
}

// The camera that will take the planned photos, and the limits that each of them has to keep.
pub data Rig {
  optics: Optics,
  max_angle: MaxAngle,
  pixel_size: PixelSize,
  clearance: Clearance,
  decimals: Decimals? = none,  // With these, every pose is rounded for a pilot to type.
}

// A head-on view from further than this is coarse.
pub fn Rig.reach(self) -> F64 { @pixel_size * @optics.focal }

pub fn Rig.shot(self, pose: Pose) -> Shot {
  Shot(
    pose,
    Format { width: @optics.width, height: @optics.height, may_be_masked: false },
    @max_angle,
  )
}

// A camera that has the target in the middle of its frame. The angles are a pose's.
pub data Aim { target: Vector, yaw: F64, pitch: F64, distance: F64 }

// Takes the direction from the target to the camera. Adding 0 turns -0 into 0.
pub fn Aim.from(target: Vector, direction: Vector, distance: F64) -> Aim {
  gaze = -direction + space.cube(0.0)
  Aim {
    target,
    yaw: gaze.x.atan2(gaze.y).to_degrees(),
    pitch: gaze.z.atan2(gaze.xy().length()).to_degrees(),
    distance,
  }
}

fn Aim.eye(self) -> Vector { @target - camera.forward_of(@yaw, @pitch) * @distance }

// The yaw becomes a compass heading, and neither angle is -0.
fn Aim.in_whole_degrees(self) -> Aim {
  Aim { ..self, yaw: @yaw.round().floor_mod(360.0) + 0.0, pitch: @pitch.round() + 0.0 }
}

// The direction in which a pose backs off from its target, if it's aimed from this one.
pub fn Rig.course(self, direction: Vector) -> Vector {
  if @decimals is none { return direction }
  Aim.from(space.cube(0.0), direction, 1.0).in_whole_degrees().eye()
}

// Rounding moves a position by no more than this, which is half the diagonal of its last decimal.
pub fn Rig.drift(self) -> F64 { @decimals.map(places => 0.87 / 10.0.powi(places)) else 0.0 }

// The pose has no name yet. It's rounded here, before anything judges it, since rounding it later
// could take it within the clearance, or change what its photo mends.
pub fn Rig.pose(self, aim: Aim) -> Pose {
  places = @decimals else return @pose_at(aim.eye(), aim)

  // The camera backs off along whole degrees, so that even a long lens has the target in its frame.
  whole = aim.in_whole_degrees()
  eye = space.rounded(whole.eye(), places)

  // Rounding moved it, so it turns back to the target. Straight up or down, any yaw does that.
  turned = Aim.from(aim.target, eye - aim.target, aim.distance).in_whole_degrees()
  @pose_at(eye, if turned.pitch.abs() == 90.0 { Aim { ..turned, yaw: whole.yaw } } else { turned })
}

fn Rig.pose_at(self, eye: Vector, aim: Aim) -> Pose {
  Aim { yaw, pitch, .. } = aim
  Pose { photo: "", x: eye.x, y: eye.y, z: eye.z, yaw, pitch, roll: 0.0, focal: @optics.focal }
}

// A camera list can hold the pose, and it keeps the clearance.
pub fn Rig.allows(self, tree: Tree, pose: Pose) -> Bool {
  pose.problem() is none and obstacles.intruder(tree, pose.position(), @clearance) is none
}

// One spot, with all that a `Stride` needs to place it just as a survey does.
pub data Site { facet: Facet, run: Run, row: Int, index: i32 }

pub fn Site.new(layout: Layout, region: Region, spot: Int) -> Site {
  shard = region.shards[region.shards.partition_point(shard => shard.first_spot <= spot) - 1]
  runs = region.runs_of(shard)
  var row = 0, index = spot - shard.first_spot
  while index >= runs[row].size() {
    index -= runs[row].size()
    row += 1
  }

  Site { facet: layout.facet(shard), run: runs[row], row: shard.top + row, index: i32(index) }
}

pub fn Site.column(self) -> Int { @run.columns.first + @index }

pub fn Site.position(self) -> Vector { @facet.position(@column(), @row) }

// The pose is allowed, and its photo would be usable at the site, and fine enough.
pub fn Rig.mends(self, tree: Tree, pose: Pose, site: Site) -> Bool {
  sight = View(Camera(pose, @optics.width, @optics.height), @max_angle)
  stride = Stride(site.facet, site.run, site.row, sight.camera)
  spot = stride.spot(site.index)
  sight.glimpse(spot, stride.normal) is some(glimpse)
    and glimpse.detail >= view.detail_at(@pixel_size)
    and @allows(tree, pose)
    and depth.has_clear_view(tree, sight.camera, glimpse, spot.z)
}
