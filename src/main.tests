// Runs the real main on a simulated machine. The tests in command/ share these fixtures, and have a
// file for each subject.
import cursor { ByteOrder }
import random { Rng }
import tasks
import server/scenarios {
  CommandResult, check_all_or_nothing, read_file, read_file_bytes, run_command, write_file,
}
import ./chance { pick }
import ./fixtures { Wall }
import ./jpeg/header as jpeg_header
import ./jpeg/plain
import ./jpeg/writing { orientation }
import ./overlap { Overlap }
import ./picture { Color }
import ./pictures { blue, magenta, png_file, sample_jpeg }
import ./plain_survey
import ./png
import ./scenes { Scene }

pub fn with_empty_disk(scene: fn()) { scenarios.run(main, autostart: false, scene) }

pub const header = "photo,x,y,z,yaw,pitch,roll,focal\n"

pub const clear = Color { red: 0, green: 0, blue: 0, alpha: 0 }

pub fn photo_in(color: Color) -> List<u8> { png_file(pictures.filled(8, 8, color)) }

// A wall that's 4 wide and faces -y. It takes the top row of a map of 4 by 2.
pub const wall = Wall { x: (-2.0, 2.0), z: (-0.5, 0.5), v: (0.5, 1.0) }

pub const left_camera = "left.png,-1,-1,0,0,0,0,4\n"
pub const right_camera = "day 2/right.png,1,-1,0,0,0,0,4\n"
pub const wall_command = "blade.obj cameras.csv photos -o map.png --width 4 --height 2"

// The disk has the wall, these rows of the camera list, a blue photo for the left camera and a
// magenta one for the right.
pub fn with_wall(cameras: Str, scene: fn()) {
  with_empty_disk(() => {
    write_file("blade.obj", wall.obj())
    write_file("cameras.csv", header + cameras)
    write_file("photos/left.png", photo_in(blue))
    write_file("photos/day 2/right.png", photo_in(magenta))
    scene()
  })
}

// A front with an area of 6 that faces -y, and a layout that leaves the map's top 16th free.
pub const front = Wall { x: (0.0, 4.0), z: (0.0, 1.5), v: (0.0, 0.9375) }

pub const far_camera = "far.png,2,-8,0.75,0,0,0,1000\n"
pub const near_camera = "near.png,1,-2,0.75,0,0,0,1000\n"
pub const panel_command = "blade.obj cameras.csv photos -o map.png --width 16 --height 16"

// It's blue, and 1,000 pixels square.
pub const large_photo: [u8] = embed "../test/data/blue.png"

// The same, with the front in place of the wall, and photos for the far camera and the near one.
pub fn with_panel(cameras: Str, scene: fn()) {
  with_wall(cameras, () => {
    write_file("blade.obj", front.obj())
    write_file("photos/far.png", large_photo)
    write_file("photos/near.png", large_photo)
    scene()
  })
}

// The options for a plan, apart from the pixel size.
pub fn plan_options(
  file: Str = "plan.csv",
  optics: Str = "1000,1000,1000",
  clearance: F64 = 2.0,
) -> Text {
  "--plan {file} --plan-camera {optics} --clearance {clearance}"
}

pub fn plan_command(options: Str = plan_options()) -> Text {
  "{panel_command} --pixel-size 0.01 {options}"
}

// Surveys a model with no photos. It checks that a map is saved just if the run isn't refused.
pub fn run_on_model(obj: Str, width: Int, height: Int) -> CommandResult {
  write_file("blade.obj", obj)
  result = run_command("blade.obj cameras.csv . -o map.png --width {width} --height {height}")
  expect (read_file_bytes("map.png") is none) == (result.exit_code == 2)
  result
}

pub fn saved_map() -> List<Color> {
  png.decode(read_file_bytes("map.png") else panic("no map was saved")).pixels
}

pub fn refusal(message: Str) -> CommandResult {
  CommandResult { exit_code: 2, stderr: "blademap: {message}\n" }
}

// The refusal of a map that leaves out too much of the blade.
pub fn left_out(percent: Str, line: Int) -> CommandResult {
  refusal(
    "blade.obj: the map leaves out {percent}% of the blade, starting with the face on line {line}. "
      + "Give that part more room in the layout, or use a larger map. If it isn't blade, give it "
      + "no layout and vertices of its own"
  )
}

// The report on a map with nothing seen. `rest` follows the counts.
pub fn all_missed(pixels: Str, rest: Str) -> CommandResult {
  counts = "mapped: {pixels}\nseen:   0 pixels (0.00%)\nunseen: {pixels} (100.00%)"
  CommandResult { exit_code: 1, stdout: "Some spots were missed.\n{counts}\n{rest}\n" }
}

// The report's counts for a map of this many pixels, with none unseen.
pub fn all_seen(count: Int) -> Text {
  "mapped: {count} pixels\nseen:   {count} pixels (100.00%)\nunseen: 0 pixels (0.00%)\n"
}

// The report on the front with no photos, when it's held to a pixel size.
pub const unseen_panel = """
  Some spots were missed.
  mapped: 240 pixels
  seen:   0 pixels (0.00%)
  unseen: 240 pixels (100.00%)
  coarse: 0 pixels

  1 unseen patch, largest first:
    240 pixels at (1.88, 0.00, 0.75), facing (0.00, -1.00, 0.00), in columns 0-15 and rows 1-15

  """

test "bad input is refused by name, and no map is saved" with scenarios {
  (file, contents, message) = each(
    (
      "blade.obj",
      "v 1",
      "blade.obj: line 1: a vertex needs three numbers, each from -1e12 to 1e12",
    ),
    ("blade.obj", "", "blade.obj: its layout covers no pixel of the map"),
    (
      "blade.obj",
      "{wall.obj()}f 1/1 2/2 3/3",
      "blade.obj: the faces on lines 9 and 10 overlap in the layout",
    ),
    (
      "cameras.csv",
      header + left_camera + left_camera,
      "cameras.csv: line 3: this photo is listed twice",
    ),
    ("cameras.csv", "{header}lost.png,0,0,0,0,0,0,4", "photos/lost.png: no such file or folder"),
    (
      "cameras.csv",
      "{header}../blade.obj,0,0,0,0,0,0,4",
      `cameras.csv: "../blade.obj" isn't a name inside the photo folder`,
    ),
    (
      "photos/left.png",
      "GIF89a",
      "left.png: a photo that's neither a JPEG nor a PNG can't be read",
    ),
  )

  with_wall(left_camera, () => {
    write_file(file, contents)
    expect run_command(wall_command) == refusal(message)
    expect read_file_bytes("map.png") is none
  })
}

test "a plan's option that's missing, bad or alone is refused by name" with scenarios {
  (size, file) = ("--pixel-size 0.01", "--plan plan.csv")
  (optics, clearance) = ("--plan-camera 1000,1000,1000", "--clearance 2")
  complete = "{size} {file} {optics} {clearance}"
  (options, name) = each(
    ("{file} {optics} {clearance}", "--pixel-size"),
    ("{size} {file} {clearance}", "--plan-camera"),
    ("{size} {file} {optics}", "--clearance"),
    ("{size} {clearance}", "--clearance"),
    ("{size} --plan-camera 9,9,9", "--plan-camera"),
    ("{size} {file} {optics} --clearance 0", "--clearance"),
    ("{size} {file} {optics} --clearance inf", "--clearance"),
    ("{size} {file} {optics} --clearance nan", "--clearance"),
    ("{size} {file} --plan-camera 9,9 {clearance}", "--plan-camera"),
    ("{size} {file} --plan-camera 9,9,9,9 {clearance}", "--plan-camera"),
    ("{size} {file} --plan-camera 0,9,9 {clearance}", "--plan-camera"),
    ("{size} {file} --plan-camera 9,9.5,9 {clearance}", "--plan-camera"),
    ("{size} {file} --plan-camera 9,2147483648,9 {clearance}", "--plan-camera"),
    ("{size} {file} --plan-camera 9,9,0.5 {clearance}", "--plan-camera"),
    ("{size} {file} --plan-camera 9,9,2e6 {clearance}", "--plan-camera"),
    ("{size} {file} --plan-camera 9,9,nan {clearance}", "--plan-camera"),
    ("{size} --plan-decimals 2", "--plan-decimals"),
    ("{size} --plan-decimals 2 {optics} {clearance}", "--plan-decimals"),
    ("{complete} --plan-decimals 7", "--plan-decimals"),
    ("{complete} --plan-decimals -1", "--plan-decimals"),
    ("{complete} --plan-decimals 1.5", "--plan-decimals"),
    ("{complete} --plan-decimals two", "--plan-decimals"),
    ("{complete} --plan-decimals", "--plan-decimals"),
  )

  with_panel("", () => {
    result = run_command("{panel_command} {options}")
    expect result.exit_code == 2 and result.stdout == "" and result.stderr.lines()[0].contains(name)
    expect read_file("plan.csv") is none and read_file_bytes("map.png") is none
  })
}

test "a plan never overwrites an input or the map, even one that isn't there yet" with scenarios {
  (name, victim) = each(
    ("blade.obj", "this input"),
    ("./cameras.csv", "this input"),
    ("photos/far.png", "this input"),
    ("map.png", "the map"),
    ("photos/../map.png", "the map"),
  )

  with_panel(far_camera, () => {
    expect run_command(plan_command(plan_options(file: name)))
      == refusal("{name}: the plan would overwrite {victim}")
    expect read_file_bytes("map.png") is none
  })
}

test "a refused run saves no plan" with scenarios {
  with_panel(far_camera, () => {
    write_file(each("blade.obj", "photos/far.png"), "v 1")
    expect run_command(plan_command()).exit_code == 2 and read_file("plan.csv") is none
  })
}

test "a plan that can't be saved exits with 3, and gives no verdict" with scenarios {
  (name, reason) = each(
    ("nowhere/plan.csv", "no such file or folder"),
    ("blade.obj/plan.csv", "it isn't a folder"),
    ("photos", "it's a folder"),
  )
  with_panel("", () => {
    expect run_command(plan_command(plan_options(file: name)))
      == CommandResult { exit_code: 3, stderr: "blademap: {name}: {reason}\n" }
  })
}

test "a photo that's cut short is refused" with scenarios {
  with_wall(left_camera, () => {
    write_file("photos/left.png", each(photo_in(blue)[..40].list(), jpeg_header.signature.list()))
    expect run_command(wall_command) == refusal("left.png: the photo is damaged: it's cut short")
  })
}

test "a JPEG is read, however long its header is" with scenarios {
  comment = concat([[0xff, 0xfe, 0xff, 0xff], List.filled(0xfffd, u8(0))])
  with_wall(left_camera, () => {
    write_file("photos/left.png", sample_jpeg)
    expect run_command(wall_command).exit_code == 0
    expected = saved_map()
    write_file("photos/left.png", concat([
      sample_jpeg[..2],
      comment.repeat(each(1, 3)),
      sample_jpeg[2..],
    ]))
    expect run_command(wall_command).exit_code == 0 and saved_map() == expected
  })
}

// A JPEG that's stored as 1,200 by 800, in front of a panel of 4 by 2.
fn with_tagged_photo(exif: [u8], yaw: Int, scene: fn()) {
  var rng = random.new(1)
  file =
    writing.any_jpeg(edit rng, 1200, 800, writing.Style { density: 0, rarity: 9, max_level: 9 })
  with_wall("portrait.jpg,2,-3.5,1,{yaw},0,0,1000", () => {
    write_file("blade.obj", Wall { ..front, z: (0.0, 2.0) }.obj())
    write_file("photos/portrait.jpg", writing.with_segment(file, 0xe1, exif))
    scene()
  })
}

fn turned(photo: Str, value: Int) -> CommandResult {
  refusal(
    "{photo}: its EXIF orientation is {value}, so a viewer shows it turned or mirrored. Reset the "
      + "tag to 1, and give the pose of the pixels as stored"
  )
}

test "a turned JPEG is refused and nothing is saved, even if it faces away" with scenarios {
  (value, yaw) = each((6, 0), (3, 0), (8, 0), (6, 180))
  with_tagged_photo(writing.exif(:little, [orientation(value)], []), yaw, () => {
    for name in ["map.png", "plan.csv"] { write_file(name, "earlier") }
    expect run_command(plan_command()) == turned("portrait.jpg", value)
    expect read_file("map.png") == "earlier" and read_file("plan.csv") == "earlier"
  })
}

test "any other orientation, or a thumbnail's, is ignored" with scenarios {
  with_tagged_photo(writing.exif(:big, [orientation(each(1, 0, 9))], [orientation(6)]), 0, () => {
    expect run_command(panel_command)
      == CommandResult { stdout: "Every spot was seen.\n{all_seen(240)}" }
  })
}

// Tags that aren't the orientation, though their values could be one.
fn any_other_tags(edit rng: Rng) -> List<writing.Tag> {
  List.filled_by(rng.below(4), _ => {
    writing.Tag { id: pick(edit rng, [0x100, 0x111, 0x113, 0x1201]), value: rng.below(10) }
  })
}

// Segments that give no orientation, though some look as if they do.
fn with_any_decoys(edit rng: Rng, take file: List<u8>) -> List<u8> {
  exif = writing.exif(pick(edit rng, ByteOrder.all), [orientation(6)], [])
  decoys: List<(u8, List<u8>)> = [
    (0xfe, exif),
    (0xe1, concat(["http:/", exif[6..]])),
    (0xe1, exif[..rng.below(26)].list()),
    (0xe1, exif.replace([42], [43])),
    (0xe1, exif.replace([8], [0xff])),
    (0xe1, writing.exif(:big, [], []) + writing.with_segment(sample_jpeg, 0xe1, exif)),
  ]

  for _ in 0..rng.below(3) {
    (marker, contents) = pick(edit rng, decoys)
    file = writing.with_segment(file, marker, contents)
  }

  file
}

test "there's no verdict just if a JPEG's own orientation is 2 to 8, however that's stored" (
  seed: u64,
) with scenarios {
  var rng = random.new(seed)
  (order, size) = (pick(edit rng, ByteOrder.all), pick(edit rng, [2, 2, 1, 4]))
  value = rng.below(11) << pick(edit rng, [0, 0, 0, 8 * (size - 1)])
  own = if rng.below(5) == 0 { [] } else { [writing.Tag { ..orientation(value), size }].list() }
  tags = any_other_tags(edit rng) + own + any_other_tags(edit rng)
  exif = writing.exif(order, tags, [orientation(rng.below(9))], pick(edit rng, [0, 2, 60_000]))
  tagged = writing.with_segment(with_any_decoys(edit rng, sample_jpeg), 0xe1, exif)
  (file, name) =
    (with_any_decoys(edit rng, tagged), pick(edit rng, ["left.png", "day 2/right.png"]))
  with_wall(left_camera + right_camera, () => {
    write_file("photos/{name}", file)
    result = run_command(wall_command)
    if not own.is_empty() and 2 <= value <= 8 {
      expect result == turned(name, value) and read_file_bytes("map.png") is none
    } else {
      picture = saved_map()
      write_file("photos/{name}", sample_jpeg)
      expect run_command(wall_command) == result and saved_map() == picture
    }
  })
}

// Runs the command on a scene, whose photos are these files as the plain decoder reads them.
fn check_against_plain_survey(scene: Scene, files: [List<u8>]) {
  expected = scene.plain_picture() catch Overlap(_) { return }
  blade = model.parse(scene.obj)
  has_spots = plain_survey.has_spots(blade, scene.width, scene.height)
  omitted = plain_survey.omission_of(blade, has_spots)
  (mapped, unseen) =
    (expected.count(color => color != clear), expected.count(color => color == magenta))

  var cameras: Text = header
  for i, Pose { x, y, z, yaw, pitch, roll, focal, .. } in scene.poses {
    cameras.add("{i},{x},{y},{z},{yaw},{pitch},{roll},{focal}\n")
    write_file("photos/{i}", files[i])
  }

  write_file("blade.obj", scene.obj)
  write_file("cameras.csv", cameras)
  options = "--width {scene.width} --height {scene.height} --max-angle {scene.max_angle}"
  result = run_command("blade.obj cameras.csv photos -o map.png {options}")
  if mapped == 0 {
    expect result == refusal("blade.obj: its layout covers no pixel of the map")
    return
  }

  if omitted is some(part) and part.share > 0.001 {
    expect result == left_out((100.0 * part.share).to_fixed(2), part.line)
    return
  }

  expect result.exit_code == Int(unseen > 0)
  expect saved_map() == expected
  for (label, count) in [("mapped:", mapped), ("seen:  ", mapped - unseen), ("unseen:", unseen)] {
    expect result.stdout.contains("\n{label} {count.with_commas()} pixel")
  }
}

// Each photo is read over what the last one left behind, whatever its kind, size and codes.
test "a random mix of JPEGs and PNGs gives the plain map, and its counts" (seed: u64)
    with scenarios {
  set_time_limit(120s)
  var rng = random.new(seed)
  var scene = scenes.any_scene(edit rng)
  files = scene.photos.map(photo => {
    if rng.below(4) == 0 { return png_file(photo) }
    style = writing.any_style(edit rng)
    writing.any_jpeg(edit rng, photo.width, photo.height, style)
  })

  scene.photos = files.map(file => {
    if file.starts_with(png.signature) { png.decode(file) } else { plain.decode(file) }
  })

  is_also_finned = rng.below(4) == 0
  with_empty_disk(() => {
    check_against_plain_survey(scene, files)
    if is_also_finned {
      // It has the tube's vertices and no layout, so it's left out. That's over 0.1% of the blade
      // unless the tube is finely cut.
      fin = "f 1 2 3\n"
      check_against_plain_survey(Scene { ..scene, obj: scene.obj + fin }, files)
    }
  })
}

test "the first bad photo is named, even if nothing is wanted from it" with scenarios {
  with_wall("left.png,0,-1,0,180,0,0,4\n{right_camera}", () => {
    write_file("photos/left.png", concat([sample_jpeg[..sample_jpeg.size - 9], [0xff, 0xd9]]))
    if each(false, true) { write_file("photos/day 2/right.png", "GIF89a") }
    expect run_command(wall_command) == refusal("left.png: the photo is damaged: it's cut short")
  })
}

test "a photo's name may be spelled in any way that stays in the folder" with scenarios {
  name = each("./day 2/right.png", "day 2//right.png", "day 2/./right.png")
  with_wall("{left_camera}{name},1,-1,0,0,0,0,4\n", () => {
    expect run_command(wall_command).exit_code == 0
    write_file("cameras.csv", "{header}{right_camera}{name},-1,-1,0,0,0,0,4\n")
    expect run_command(wall_command)
      == refusal("cameras.csv: \"{name}\" is the same file as \"day 2/right.png\"")
  })
}

test "the map never overwrites an input" with scenarios {
  input = each("blade.obj", "./cameras.csv", "photos/../photos/left.png")
  with_wall(left_camera, () => {
    expect run_command("blade.obj cameras.csv photos -o {input}")
      == refusal("{input}: the map would overwrite this input")
  })
}

test "options out of range are refused" with scenarios {
  option = each(
    "--width 0",
    "--height 65537",
    "--max-angle 86",
    "--pixel-size 0",
    "--pixel-size -1",
    "--pixel-size inf",
    "--pixel-size nan",
    "--pixel-size 1e999",
  )
  with_wall(left_camera, () => {
    result = run_command("blade.obj cameras.csv photos -o map.png {option}")
    expect result.exit_code == 2 and result.stderr.contains(option.cut(' ').0)
  })
}

test "a map that can't be saved exits with 3, and gives no verdict" with scenarios {
  with_wall(left_camera, () => {
    expect run_command("blade.obj cameras.csv photos -o nowhere/map.png --width 4 --height 2")
      == CommandResult {
        exit_code: 3,
        stderr: "blademap: nowhere/map.png: no such file or folder\n",
      }
  })
}

test "whatever fails, the map is the old one or the new one" with scenarios {
  with_wall(left_camera + right_camera, () => {
    write_file("map.png", photo_in(blue))
    check_all_or_nothing(wall_command)
  })
}

// This is room to read one of the following test's photos, but not while another is kept.
const memory_limit = 3 << 20

fn main_in_little_memory() -> u8 {
  tasks.isolated(limits: tasks.Limits { memory: memory_limit }, () => main()) catch _ { 102 }
}

test "only one photo is in memory at a time" with scenarios {
  set_time_limit(120s)

  // Each takes over 2 MB to read, and then holds at least 1 MB. A JPEG may go on after its last
  // block.
  file = if each(false, true) {
    png_file(pictures.filled(512, 512, blue))
  } else {
    concat([sample_jpeg[..sample_jpeg.size - 2], List.filled(3 << 19, u8(0)), [0xff, 0xd9]])
  }

  scenarios.run(main_in_little_memory, autostart: false, () => {
    var cameras: Text = header
    for i in 0..3 {
      cameras.add("{i},0,-1,0,0,0,0,4\n")
      write_file("photos/{i}", file)
    }

    write_file("blade.obj", wall.obj())
    write_file("cameras.csv", cameras)
    expect run_command(wall_command).exit_code == 0
  })
}
