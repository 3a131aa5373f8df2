// blademap MODEL CAMERAS PHOTOS --out MAP
//
// Reads the survey, a photo at a time, and saves the map.
import cli
import io
import system
import ./camera { Decimals, Pose }
import ./canvas
import ./coverage { Coverage }
import ./forecast { Shot }
import ./jpeg/jpeg
import ./layout { Layout }
import ./map_file
import ./model { Model }
import ./photo { Photo }
import ./photo_file
import ./picture { Format }
import ./plan { Plan }
import ./png
import ./raster { Side }
import ./report
import ./rig { Clearance, Optics, Rig }
import ./view { MaxAngle, PixelSize }

// Stitches inspection photos into a flat map of a blade, and marks what they missed.
//
// Exits with 0 if every spot was seen, 1 if some weren't or are too coarse, 2 if the input is
// wrong, and 3 if the results can't be written.
data Options {
  model: cli.File,  // an OBJ file, with the flattened layout as its texture coordinates
  cameras: cli.File,  // a CSV file with the columns photo, x, y, z, yaw, pitch, roll and focal
  photos: cli.File,  // the folder that has the photos
  out: cli.File,  // where to save the map, as a PNG
  width: Side = 4096,  // the map's width in pixels
  height: Side = 4096,  // the map's height in pixels
  max_angle: MaxAngle = view.widest_angle,  // how far from head-on a view may be
  patches: Size = 20,  // how many of the largest patches of each kind to list
  // a photo's pixel may cover an area of at most SIZE squared, in the model's units
  pixel_size: PixelSize?,
  plan: cli.File?,           // where to save the photos that are still needed, as a camera list
  plan_camera: Optics?,      // the size and the focal length of those photos, in pixels
  clearance: Clearance?,     // how far from the model they have to be taken
  plan_decimals: Decimals?,  // plan in whole degrees, and positions with this many decimals
}
  where plan is none or pixel_size is not none, "--plan needs --pixel-size",
    plan is none or plan_camera is not none, "--plan needs --plan-camera",
    plan is none or clearance is not none, "--plan needs --clearance",
    plan is not none or plan_decimals is none, "--plan-decimals needs --plan",
    plan is not none or plan_camera is none, "--plan-camera needs --plan",
    plan is not none or clearance is none, "--clearance needs --plan"

Options is cli.Cli {
  model as "MODEL"
  cameras as "CAMERAS"
  photos as "PHOTOS"
  out as "-o --out MAP"
  max_angle as "--max-angle DEGREES"
  pixel_size as "--pixel-size SIZE"
  plan as "--plan FILE"
  plan_camera as "--plan-camera WIDTH,HEIGHT,FOCAL"
  clearance as "--clearance DISTANCE"
  plan_decimals as "--plan-decimals N"
}

// Where to save a plan, and the rig that it's for.
data PlanRequest { file: cli.File, rig: Rig }

// It's none unless a plan is wanted, since these options come together or not at all.
fn Options.plan_request(self) -> PlanRequest? {
  rig = Rig {
    optics: try @plan_camera,
    max_angle: @max_angle,
    pixel_size: try @pixel_size,
    clearance: try @clearance,
    decimals: @plan_decimals,
  }

  PlanRequest { file: try @plan, rig }
}

// Each case holds the message for the user.
type Failure = bad_input(Text) | write_failed(Text)

fn bad_file(file: cli.File, message: Str) -> Failure { :bad_input("{file.text()}: {message}") }

fn read_model(file: cli.File) -> Model {
  model.parse(io.read(file.path())) catch model.Error(e) { fail bad_file(file, "{e}") }
}

fn read_layout(options: Options) -> Layout {
  blade = read_model(options.model)
  Layout(blade, options.width, options.height) catch e { fail bad_file(options.model, "{e}") }
}

fn read_poses(file: cli.File) -> List<Pose> {
  text = io.read_text(file.path())
  camera.parse_poses(text) catch e { fail bad_file(file, "{e}") }
}

fn photo_path(options: Options, pose: Pose) -> Path {
  options.photos.path().resolve_inside(pose.photo) catch _ {
    fail bad_file(options.cameras, "\"{pose.photo}\" isn't a name inside the photo folder")
  }
}

fn bad_photo(pose: Pose, error: picture.Error) -> Failure { :bad_input("{pose.photo}: {error}") }

fn read_photo(
  options: Options,
  pose: Pose,
  format: Format,
  edit reader: photo_file.Reader,
) -> Photo {
  reader.read(photo_path(options, pose), format) catch picture.Error(e) { fail bad_photo(pose, e) }
}

fn read_formats(options: Options, poses: [Pose]) -> List<Format> {
  claim if succeeds { result.size == poses.size }

  var formats = List<Format>()
  for pose in poses {
    formats.push(photo_file.format_of(photo_path(options, pose)) catch e {
      // An earlier photo may be damaged further in, and it's the first bad one that's reported.
      var reader = photo_file.Reader()
      for index, format in formats {
        earlier = read_photo(options, poses[index], format, edit reader)
        reader.recycle(earlier)
      }

      match e {
        picture.Error(error) => fail bad_photo(pose, error)
        io.Error(error) => fail error
        Failure(failure) => fail failure
      }
    })
  }

  formats
}

// This is done first, so that nobody waits for hundreds of photos to hear that the last is missing.
fn check_files(options: Options, poses: [Pose]) {
  _ = check_input(options, options.model.path())
  _ = check_input(options, options.cameras.path())
  check_plan_spares(options, options.out.path(), "the map")

  // The listed photos' names, by their device and inode. One file can have several names, through
  // links or on a disk that ignores case.
  var names = Map<(Int, Int), Text>()
  for pose in poses {
    file = check_input(options, photo_path(options, pose))
    if names.get((file.device, file.inode)) is some(earlier) {
      fail bad_file(options.cameras, "\"{pose.photo}\" is the same file as \"{earlier}\"")
    }

    names[(file.device, file.inode)] = pose.photo
  }
}

fn check_input(options: Options, input: Path) -> io.Stat {
  file = io.stat(input) else fail io.error(input, :missing)
  if io.is_same_file(input, options.out.path()) {
    fail bad_file(options.out, "the map would overwrite this input")
  }

  check_plan_spares(options, input, "this input")
  file
}

// Neither file has to exist yet. If the plan's name can't be looked up, it can't be written.
fn check_plan_spares(options: Options, other: Path, what: Str) {
  file = options.plan else return
  path = file.path()
  is_same = (io.is_same_file(path, other)
      or (io.is_within(path, other) and io.is_within(other, path))) catch e {
    fail Failure.write_failed(e.unquoted())
  }

  if is_same { fail bad_file(file, "the plan would overwrite {what}") }
}

spec fn maps_the_blade(flat: Layout) -> Bool {
  if flat.omission is some(left_out) { not left_out.share > 0.001 } else { true }
}

fn survey(options: Options, poses: [Pose]) -> Coverage {
  claim if succeeds {
    result.added == result.shots.size
      and maps_the_blade(result.layout)
      and identical(result.required, options.pixel_size.map(view.detail_at))
  }

  flat = read_layout(options)
  if flat.spot_count() == 0 {
    fail bad_file(options.model, "its layout covers no pixel of the map")
  }

  if flat.omission is some(left_out) and left_out.is_too_large() {
    fail bad_file(options.model, "{left_out}")
  }

  formats = read_formats(options, poses)
  shots = List.filled_by(poses.size, i => Shot(poses[i], formats[i], options.max_angle))
  var map = Coverage(flat, shots, options.pixel_size.map(view.detail_at))
  var reader = photo_file.Reader()
  for index, format in formats {
    // The photo is given up before the next one is read.
    current = read_photo(options, poses[index], format, edit reader)
    map.add(current)
    reader.recycle(current)
  }

  map
}

// Names the planned photos. It skips any name that's in the photo folder, since an old picture
// would otherwise stand in for a shot that was missed.
fn named(options: Options, take poses: List<Pose>) -> List<Pose> {
  var number = 0
  for edit pose in poses {
    loop {
      number += 1
      pose.photo = "plan-{number}.jpg"
      if not io.exists(photo_path(options, pose)) { break }
    }
  }

  poses
}

fn save_plan(options: Options, file: cli.File, poses: [Pose]) {
  // A link, or a name in another case, may only lead to the map now that it's there.
  check_plan_spares(options, options.out.path(), "the map")
  io.save(file.path(), camera.list_text(poses, options.plan_decimals))
}

// Saves the map and any plan, and prints the report. Returns the exit code.
fn publish(options: Options, map: Coverage) -> u8 {
  proved require map.added == map.shots.size, maps_the_blade(map.layout)
  claim if succeeds { (result == 0) == map.has_no_mark() }

  claim before report.text(_, told, _) {
    (told.unseen == 0) == (every own in map.canvases { not own.spots.has(canvas.unseen) })
      and (told.unseen == 0 and told.coarse == 0) == map.has_no_mark()
  }

  // The plan is made first, so that no map is saved if one of its checks fails.
  planned = options.plan_request().map(request => (request.file, plan.make(map, request.rig)))
  tally = map.tally()
  {
    map_file.save(options.out.path(), map)
    var text = report.text(map, tally, options.patches)
    if planned is some((file, found)) {
      save_plan(options, file, named(options, found.poses))
      text.add(report.plan_line(found))
    }

    io.write_stdout(text)
  } catch io.Error(e) {
    fail Failure.write_failed(e.unquoted())
  }

  if tally.unseen == 0 and tally.coarse == 0 { 0 } else { 1 }
}

fn run(options: Options) -> u8 {
  claim before map_file.save(_, _) { check_files returned _ }
  claim before save_plan(_, _, _) { check_files returned _ and map_file.save returned _ }

  // A photo is only read once every earlier one has been given up, and there's no other way to load
  // one.
  claim before photo_file.Reader.read(_, _, _) {
    photo_file.Reader.read.calls.size == photo_file.Reader.recycle.calls.size
  }

  claim never uses png.decode except [photo_file.Reader.read]
  claim never uses jpeg.load except [photo_file.Reader.read]
  claim never uses files except [files.read, map_file.save, save_plan]

  map = {
    poses = read_poses(options.cameras)
    check_files(options, poses)
    survey(options, poses)
  } catch io.Error(e) {
    fail Failure.bad_input(e.unquoted())
  }

  publish(options, map)
}

fn main() -> u8 {
  options = cli.read<Options>("blademap") catch e { return cli.report(e) }
  run(options) catch failure {
    match failure {
      :bad_input(message) => io.report(2, "blademap: {system.unquoted_line(message)}")
      :write_failed(message) => io.report(3, "blademap: {system.unquoted_line(message)}")
    }
  }
}
