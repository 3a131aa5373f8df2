// Makes up surveys of a tube among clutter, for the tests of several modules.
import math { tau }
import random { Rng }
import vectors { vec3 }
import ./camera { Pose }
import ./chance { pick }
import ./coverage { Coverage }
import ./layout { Layout }
import ./model
import ./overlap { Overlap }
import ./photo { Photo }
import ./picture { Color, Picture }
import ./plain_survey
import ./rig { Optics, Rig }
import ./space { Vector }
import ./surveys
import ./view { MaxAngle, PixelSize }

// There's a photo for each pose. The width and the height are the map's.
pub data Scene {
  obj: Text,
  poses: List<Pose>,
  photos: List<Picture>,
  width: Int,
  height: Int,
  max_angle: MaxAngle,
  pixel_size: PixelSize? = none,
  placing: Placing,
}

pub fn Scene.layout(self) -> Layout { Layout(model.parse(@obj), @width, @height) }

pub fn Scene.survey(self) -> Coverage { @survey_of(@photos.map(photo => Photo.decoded(photo))) }

// Takes photos to use in place of its own.
pub fn Scene.survey_of(self, photos: [Photo]) -> Coverage {
  surveys.run_on(@layout(), @poses, photos, @max_angle, @pixel_size)
}

pub fn Scene.plain_picture(self) -> List<Color> {
  blade = model.parse(@obj)
  plain_survey.picture_of(blade, @poses, @photos, @width, @height, @max_angle, @pixel_size)
}

pub fn any_point(edit rng: Rng, reach: F64) -> Vector {
  vec3(rng.float() * 2.0 - 1.0, rng.float() * 2.0 - 1.0, rng.float() * 2.0 - 1.0) * reach
}

// The scene is scaled, and then moved, perhaps so far that its coordinates round coarsely.
pub data Placing { scale: F64, origin: Vector }

fn Placing.vertex(self, point: Vector) -> Text {
  at = point * @scale + @origin
  "v {at.x} {at.y} {at.z}\n"
}

// A tube that may be rough or fluted, with a layout that may be uneven, or overlap at its seams.
fn any_tube(edit rng: Rng, placing: Placing) -> Text {
  (around, along) = (3 + rng.below(24), 1 + rng.below(10))
  (roughness, flutes) = (pick(edit rng, [0.0, 0.0, 0.005, 0.1]), pick(edit rng, [0.0, 0.3]))
  (jitter, spill) = (pick(edit rng, [0.0, 0.45]), pick(edit rng, [0.0, 0.0, 0.0, 0.0005, 0.002]))
  var obj = ""
  for j in 0..=along {
    for i in 0..=around {
      angle = tau * F64(i) / F64(around)
      radius = 1.0 + flutes * (3.0 * angle).sin()
      point = vec3(radius * angle.cos(), radius * angle.sin(), 3.0 * F64(j) / F64(along) - 1.5)
      obj.add(placing.vertex(point + any_point(edit rng, roughness)))
      u = (F64(i) + 0.5 + jitter * rng.float()) / F64(around + 1)
      v = (F64(j) + 0.5 + jitter * rng.float()) / F64(along + 1)
      obj.add("vt {u} {v}\nvt {min(u + spill, 1.0)} {v}\n")
      if i == 0 or j == 0 { continue }
      (below, spilled) = (around + 2, 2 * around + 4)
      obj.add("f -{below + 1}/-{spilled + 2} -{below}/-{spilled - 1} -1/-1 -2/-4\n")
    }
  }

  obj
}

// Triangles with no layout: wires, shards, and vast ones that reach behind the cameras.
fn any_clutter(edit rng: Rng, placing: Placing) -> Text {
  var obj = ""
  for _ in 0..rng.below(pick(edit rng, [5, 5, 40, 100])) {
    first = any_point(edit rng, 2.0)
    for reach in [0.0, pick(edit rng, [0.001, 0.1, 1.0]), pick(edit rng, [0.1, 2.0, 1e4])] {
      obj.add(placing.vertex(first + any_point(edit rng, reach)))
    }

    obj.add("f -3 -2 -1\n")
  }

  obj
}

fn any_pose(edit rng: Rng, placing: Placing, sharpness: Int) -> Pose {
  distance = pick(edit rng, [1.5, 4.0, 4.0, 4.0, 300.0])
  eye = any_point(edit rng, 1.0).normalize_or_zero() * distance
  (gaze, at) = (any_point(edit rng, 1.0) - eye, eye * placing.scale + placing.origin)
  Pose {
    photo: "",
    x: at.x,
    y: at.y,
    z: at.z,
    yaw: gaze.x.atan2(gaze.y).to_degrees(),
    pitch: gaze.z.atan2(gaze.xy().length()).to_degrees(),
    roll: rng.float() * 360.0,
    focal: F64(sharpness) * distance * pick(edit rng, [1.0, 10.0, 20.0, 20.0, 60.0]),
  }
}

// Each pixel says where it is and in which photo. Some photos have stripes that are masked out.
fn any_photo(edit rng: Rng, number: Int, sharpness: Int) -> Picture {
  (width, height) = (sharpness * (40 + rng.below(80)), sharpness * (40 + rng.below(40)))
  is_masked = rng.below(5) == 0
  pixels = List.filled_by(width * height, i => {
    alpha = if is_masked and i % width % 9 < 3 { u8(0) } else { 255 }
    Color { red: u8(i % width), green: u8(i / width), blue: u8(number), alpha }
  })

  Picture { width, height, pixels }
}

fn any_placing(edit rng: Rng) -> Placing {
  Placing {
    scale: pick(edit rng, [1.0, 1.0, 1e-5, 1e3]),
    origin: any_point(edit rng, pick(edit rng, [0.0, 0.0, 1e7, 9e11])),
  }
}

// Most of a scene's photos have a pixel size of about this.
pub fn any_pixel_size(edit rng: Rng, scene: Scene) -> F64 {
  scene.placing.scale * (0.01 + 0.1 * rng.float())
}

// A camera to plan for. Its clearance may leave it no room.
pub fn any_rig(edit rng: Rng, scene: Scene) -> Rig {
  (pixel_size, focal) = (any_pixel_size(edit rng, scene), pick(edit rng, [20.0, 60.0, 300.0]))
  clearance = pixel_size * focal * pick(edit rng, [0.02, 0.1, 0.3, 0.3, 0.79, 0.9, 2.0])
  Rig {
    optics: Optics { width: 40 + rng.below(80), height: 40 + rng.below(40), focal },
    max_angle: scene.max_angle,
    pixel_size,
    clearance,
  }
}

// It's placed anywhere, unless that's chosen. `sharpness` multiplies the photos' sizes and focal
// lengths.
pub fn any_scene(edit rng: Rng, chosen: Placing? = none, sharpness: Int = 1) -> Scene {
  placing = chosen else any_placing(edit rng)
  obj = any_tube(edit rng, placing) + any_clutter(edit rng, placing)
  var poses = List.filled_by(1 + rng.below(7), _ => any_pose(edit rng, placing, sharpness))
  var photos = List.filled_by(poses.size, number => any_photo(edit rng, number, sharpness))

  // A twin of the first photo ties with it everywhere.
  if rng.below(4) == 0 {
    poses.push(poses[0])
    photos.push(surveys.numbered(photos[0], photos.size + 1)[photos.size])
  }

  (width, height) = pick(edit rng, [(7, 5), (90, 40), (90, 40), (30, 140), (300, 100)])
  Scene { obj, poses, photos, width, height, max_angle: pick(edit rng, [85, 85, 50, 20]), placing }
}

// The same, but it's none if the scene would be refused because its faces overlap in the layout.
pub fn any_valid_scene(edit rng: Rng, chosen: Placing? = none, sharpness: Int = 1) -> Scene? {
  any_scene(edit rng, chosen, sharpness).if_valid()
}

pub fn Scene.if_valid(take self) -> Scene? {
  _ = @layout() catch Overlap(_) { return none }
  self
}
