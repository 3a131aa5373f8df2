// These tests run the real main on a simulated machine.
import cursor { ByteOrder }
import file_details
import random { Rng }
import tasks
import server/scenarios {
  CommandResult, check_all_or_nothing, read_file, read_file_bytes, run_command, write_file,
}
import ./chance { pick }
import ./fixtures { Wall, first_quad, square_layout }
import ./jpeg/header as jpeg_header
import ./jpeg/plain
import ./jpeg/writing { orientation }
import ./overlap { Overlap }
import ./picture { Color }
import ./pictures { blue, magenta, png_file, sample_jpeg, yellow }
import ./plain_survey
import ./png
import ./scenes { Scene }

// A wall that's 4 wide and faces -y. It takes the top row of a map of 4 by 2.
const wall = Wall { x: (-2.0, 2.0), z: (-0.5, 0.5), v: (0.5, 1.0) }

const header = "photo,x,y,z,yaw,pitch,roll,focal\n"
const left_camera = "left.png,-1,-1,0,0,0,0,4\n"
const right_camera = "day 2/right.png,1,-1,0,0,0,0,4\n"
const command = "blade.obj cameras.csv photos -o map.png --width 4 --height 2"

const clear = Color { red: 0, green: 0, blue: 0, alpha: 0 }

fn photo_in(color: Color) -> List<u8> { png_file(pictures.filled(8, 8, color)) }

fn with_survey(cameras: Str, scene: fn()) {
  scenarios.run(main, autostart: false, () => {
    write_file("blade.obj", wall.obj())
    write_file("cameras.csv", header + cameras)
    write_file("photos/left.png", photo_in(blue))
    write_file("photos/day 2/right.png", photo_in(magenta))
    scene()
  })
}

fn saved_map() -> List<Color> {
  png.decode(read_file_bytes("map.png") else panic("no map was saved")).pixels
}

fn refusal(message: Str) -> CommandResult {
  CommandResult { exit_code: 2, stderr: "blademap: {message}\n" }
}

test "a full survey exits with 0, and a photo's own magenta isn't the mark" with scenarios {
  with_survey(left_camera + right_camera, () => {
    stdout = """
      Every spot was seen.
      mapped: 4 pixels
      seen:   4 pixels (100.00%)
      unseen: 0 pixels (0.00%)

      """
    expect run_command(command) == CommandResult { stdout }
    almost = Color { ..magenta, red: 254 }
    expect saved_map() == [blue, blue, almost, almost, clear, clear, clear, clear]
  })
}

test "a survey with a gap marks it, and exits with 1" with scenarios {
  with_survey(left_camera, () => {
    stdout = """
      Some spots were missed.
      mapped: 4 pixels
      seen:   2 pixels (50.00%)
      unseen: 2 pixels (50.00%)

      1 unseen patch, largest first:
        2 pixels at (0.50, 0.00, 0.00), facing (0.00, -1.00, 0.00), in columns 2-3 and rows 0-0

      """
    expect run_command(command) == CommandResult { exit_code: 1, stdout }
    expect saved_map() == [blue, blue, magenta, magenta, clear, clear, clear, clear]
  })
}

test "with no photos, or only oblique ones, nothing is seen" with scenarios {
  with_survey(each("", left_camera), () => {
    result = run_command("{command} --max-angle 20")
    expect result.exit_code == 1 and result.stdout.contains("unseen: 4 pixels (100.00%)")
  })
}

test "patches that aren't listed are still counted" with scenarios {
  with_survey("left.png,-0.5,-0.25,0,0,0,0,4", () => {
    expect run_command("{command} --patches 1").stdout.ends_with("""
      2 unseen patches, largest first:
        2 pixels at (0.50, 0.00, 0.00), facing (0.00, -1.00, 0.00), in columns 2-3 and rows 0-0
        and 1 more, with 1 pixel in all

      """)
  })
}

test "the report counts the triangles that weren't checked" with scenarios {
  with_survey(left_camera + right_camera, () => {
    write_file("blade.obj", "{wall.obj()}v -2 0 -0.5\nv 2 0 -0.5\nv 0 9 0\nf 5 6 7")
    expect run_command(command).stdout.contains("not checked: 1 triangle with no area")
  })
}

test "bad input is refused by name, and no map is saved" with scenarios {
  (file, contents, message) = each(
    (
      "blade.obj",
      "v 1",
      "blade.obj: line 1: a vertex needs three numbers, each from -1e12 to 1e12",
    ),
    ("blade.obj", "", "blade.obj: its layout covers no pixel of the map"),
    (
      "blade.obj",
      "{wall.obj()}f 1/1 2/2 3/3",
      "blade.obj: the faces on lines 9 and 10 overlap in the layout",
    ),
    (
      "cameras.csv",
      header + left_camera + left_camera,
      "cameras.csv: line 3: this photo is listed twice",
    ),
    ("cameras.csv", "{header}lost.png,0,0,0,0,0,0,4", "photos/lost.png: no such file or folder"),
    (
      "cameras.csv",
      "{header}../blade.obj,0,0,0,0,0,0,4",
      `cameras.csv: "../blade.obj" isn't a name inside the photo folder`,
    ),
    (
      "photos/left.png",
      "GIF89a",
      "left.png: a photo that's neither a JPEG nor a PNG can't be read",
    ),
  )

  with_survey(left_camera, () => {
    write_file(file, contents)
    expect run_command(command) == refusal(message)
    expect read_file_bytes("map.png") is none
  })
}

test "a finely cut back that shares the front's layout is refused" with scenarios {
  var obj = wall.obj()
  for i in 0..=20 {
    (z, v) = (F64(i) / 20.0 - 0.5, 0.5 + F64(i) / 40.0)
    obj.add("v 2 0.1 {z}\nv -2 0.1 {z}\nvt 1 {v}\nvt 0 {v}\n")
    if i > 0 { obj.add("f -4/-4 -3/-3 -1/-1 -2/-2\n") }
  }

  with_survey(left_camera + right_camera, () => {
    write_file("blade.obj", obj)
    expect run_command(command)
      == refusal("blade.obj: the faces on lines 9 and 63 overlap in the layout")
  })
}

// Surveys a model with no photos. It checks that a map is saved just if the run isn't refused.
fn run_on_model(obj: Str, width: Int, height: Int) -> CommandResult {
  write_file("blade.obj", obj)
  result = run_command("blade.obj cameras.csv . -o map.png --width {width} --height {height}")
  expect (read_file_bytes("map.png") is none) == (result.exit_code == 2)
  result
}

// The report on a map with nothing seen. `rest` follows the counts.
fn all_missed(pixels: Str, rest: Str) -> CommandResult {
  counts = "mapped: {pixels}\nseen:   0 pixels (0.00%)\nunseen: {pixels} (100.00%)"
  CommandResult { exit_code: 1, stdout: "Some spots were missed.\n{counts}\n{rest}\n" }
}

fn left_out(percent: Str, line: Int) -> CommandResult {
  refusal(
    "blade.obj: the map leaves out {percent}% of the blade, starting with the face on line {line}. "
      + "Give that part more room in the layout, or use a larger map. If it isn't blade, give it "
      + "no layout and vertices of its own"
  )
}

// A front with an area of 6 that faces -y, and a layout that leaves the map's top 16th free.
const front = Wall { x: (0.0, 4.0), z: (0.0, 1.5), v: (0.0, 0.9375) }

test "a back that has lost its layout is refused" with scenarios {
  back = "v 0 0.3 1.1\nv 4 0.3 1.1\nv 0 0.6 0.7\nv 4 0.6 0.7\n"
  with_survey("", () => {
    expect run_on_model("{front.points()}{back}{first_quad}f 5 6 8 7\nf 4 3 6 5\n", 16, 16)
      == left_out("40.00", 14)
  })
}

test "a back that lies between two rows is refused, until the map is larger" with scenarios {
  back = "v 0 0.2 0.5\nv 2 0.2 0.5\nv 2 0.2 1.5\nv 0 0.2 1.5\n"
  obj =
    "{front.points()}{back}vt 0 0.98\nvt 1 0.98\nvt 1 1\nvt 0 1\n{first_quad}f 6/5 5/6 8/7 7/8\n"
  with_survey("", () => {
    expect run_on_model(obj, 16, 16) == left_out("25.00", 18)
    expect run_on_model(obj, 16, 64) == all_missed(
      "976 pixels",
      """

        2 unseen patches, largest first:
          960 pixels at (1.88, 0.00, 0.76), facing (0.00, -1.00, 0.00), in columns 0-15 and rows 4-63
          16 pixels at (1.06, 0.20, 1.11), facing (0.00, 1.00, 0.00), in columns 0-15 and rows 0-0
        """,
    )
  })
}

test "a scrap of the blade may be left out, and so may a tower that touches it" with scenarios {
  others = "v 4 0.004 0\nv 0 0 0\nv 0 0 1.5\nv 0 9 0\n"
  with_survey("", () => {
    expect run_on_model("{front.points()}{others}{first_quad}f 2 5 3\nf 6 7 8\n", 16, 16)
      == all_missed(
        "240 pixels",
        """
          not checked: 2 triangles with no area in the layout

          1 unseen patch, largest first:
            240 pixels at (1.88, 0.00, 0.75), facing (0.00, -1.00, 0.00), in columns 0-15 and rows 1-15
          """,
      )
  })
}

test "a mesh that's finer than the map isn't left out" with scenarios {
  var obj = ""
  for j in 0..4 {
    for i in 0..4 {
      obj.add("v {i} 0 {j}\nvt {F64(3 * i) / 10.0} {F64(32 * j) / 100.0}\n")
      if i > 0 and j > 0 { obj.add("f -6/-6 -5/-5 -1/-1 -2/-2\n") }
    }
  }

  with_survey("", () => {
    expect run_on_model(obj, 1, 1) == all_missed(
      "1 pixel",
      """

        1 unseen patch, largest first:
          1 pixel at (1.67, 0.00, 1.56), facing (0.00, -1.00, 0.00), in columns 0-0 and rows 0-0
        """,
    )
  })
}

test "the model's other errors come before what's left out" with scenarios {
  (rest, message) = each(
    ("{first_quad}f 1/1 2/2 3/3", "the faces on lines 11 and 12 overlap in the layout"),
    ("vt 0.01 0\nvt 0 0.01\nf 1/1 2/5 3/6", "its layout covers no pixel of the map"),
    ("{first_quad}f 1 2", "line 12: a face needs at least three corners"),
  )

  with_survey("", () => {
    expect run_on_model("{front.points()}v 0 9 0\nf 1 2 5\n{rest}", 16, 16)
      == refusal("blade.obj: {message}")
  })
}

// A sheet that's 4 wide goes back from the front's top edge, in strips that come in any order. It
// has no spots, in one of several ways. Returns its points and its faces.
fn any_unmapped_sheet(edit rng: Rng, depth: F64) -> (Text, Text) {
  strips = pick(edit rng, [1, 7, 600])
  height: F64? = pick(edit rng, [none, 0.0, 1e-9, 1e-6 * depth, 1e-3 * min(depth, 1.0)])

  // With area in the layout, it's blade even if it shares no vertex.
  first = if (height else 0.0) > 0.0 and rng.below(2) == 0 { 5 } else { 3 }
  var points = "", faces = List<Text>()
  for i in 0..=strips {
    share = F64(i) / F64(strips)
    (y, v) = (depth * share, 0.98 + (height else 0.0) * share)
    points.add("v 4 {y} 1.5\nv 0 {y} 1.5\nvt 1 {v}\nvt 0 {v}\n")
    if i == 0 { continue }

    near = if i == 1 { first } else { 3 + 2 * i }
    corners = [(near + 1, 4), (near, 3), (5 + 2 * i, 5), (6 + 2 * i, 6)].map(((vertex, flat)) => {
      if height is none { "{vertex}" } else { "{vertex}/{flat + 2 * i}" }
    })

    faces.push("f {corners.join(" ")}\n")
  }

  rng.shuffle(edit faces)
  (points, faces.join(""))
}

test "there's no verdict just if over 0.1% has no spots, however that's cut" (seed: u64)
    with scenarios {
  var rng = random.new(seed)
  share = pick(edit rng, [0.000_99, 0.001_01, 0.002 * rng.float(), 0.9 * rng.float()])
  (points, faces) = any_unmapped_sheet(edit rng, 1.5 * share / (1.0 - share))
  tower = "v 0 9 0\nv 99 9 0\nv 0 9 99\nf -3 -2 -1\n"
  before = "{front.points()}{points}{tower}"
  with_survey("", () => {
    result = run_on_model("{before}{faces}{first_quad}", 16, 16)
    if share > 0.001 {
      expect result == left_out((100.0 * share).to_fixed(2), before.count("\n") + 1)
    } else {
      expect result.exit_code == 1
    }
  })
}

const panel_command = "blade.obj cameras.csv photos -o map.png --width 16 --height 16"
const far_camera = "far.png,2,-8,0.75,0,0,0,1000\n"
const near_camera = "near.png,1,-2,0.75,0,0,0,1000\n"

// It's blue, and 1,000 pixels square.
const large_photo: [u8] = embed "../test/data/blue.png"

fn with_panel(cameras: Str, scene: fn()) {
  with_survey(cameras, () => {
    write_file("blade.obj", front.obj())
    write_file("photos/far.png", large_photo)
    write_file("photos/near.png", large_photo)
    scene()
  })
}

// The report's counts for a map of this many pixels, with none unseen.
fn all_seen(count: Int) -> Text {
  "mapped: {count} pixels\nseen:   {count} pixels (100.00%)\nunseen: 0 pixels (0.00%)\n"
}

test "a survey that's fine enough exits with 0, and has no coarse pixels" with scenarios {
  with_panel(far_camera, () => {
    expect run_command("{panel_command} --pixel-size {each("0.01", "0.008")}")
      == CommandResult { stdout: "Every spot was seen.\n{all_seen(240)}coarse: 0 pixels\n" }
    expect saved_map()[16..].all(color => color == blue)
  })
}

test "a survey that's too coarse is yellow, and exits with 1" with scenarios {
  with_panel(far_camera, () => {
    stdout = """
      Some spots are too coarse.
      {all_seen(240)}coarse: 240 pixels

      1 coarse patch, largest first:
        240 pixels at (1.88, 0.00, 0.75), facing (0.00, -1.00, 0.00), in columns 0-15 and rows 1-15

      """
    expect run_command("{panel_command} --pixel-size 0.005")
      == CommandResult { exit_code: 1, stdout }
    expect saved_map() == List.filled(16, clear) + List.filled(240, yellow)
  })
}

test "a closer photo leaves coarse only what it doesn't show" with scenarios {
  with_panel(far_camera + near_camera, () => {
    result = run_command("{panel_command} --pixel-size 0.005")
    expect result.exit_code == 1 and result.stdout.ends_with("""
      coarse: 120 pixels

      1 coarse patch, largest first:
        120 pixels at (2.88, 0.00, 0.75), facing (0.00, -1.00, 0.00), in columns 8-15 and rows 1-15

      """)
    expect saved_map()[16..] == (List.filled(8, blue) + List.filled(8, yellow)).repeat(15)
  })
}

test "coarse patches follow the unseen ones, and each list has its own limit" with scenarios {
  with_survey("left.png,-1.5,-0.25,0,0,0,0,4\nday 2/right.png,0.5,-0.25,0,0,0,0,4", () => {
    stdout = """
      Some spots were missed.
      mapped: 4 pixels
      seen:   2 pixels (50.00%)
      unseen: 2 pixels (50.00%)
      coarse: 2 pixels

      2 unseen patches, largest first:
        1 pixel at (-0.50, 0.00, 0.00), facing (0.00, -1.00, 0.00), in columns 1-1 and rows 0-0
        and 1 more, with 1 pixel in all

      2 coarse patches, largest first:
        1 pixel at (-1.50, 0.00, 0.00), facing (0.00, -1.00, 0.00), in columns 0-0 and rows 0-0
        and 1 more, with 1 pixel in all

      """
    expect run_command("{command} --pixel-size 0.05 --patches 1")
      == CommandResult { exit_code: 1, stdout }
    expect saved_map()[..4] == [yellow, magenta, yellow, magenta]
  })
}

const unseen_panel = """
  Some spots were missed.
  mapped: 240 pixels
  seen:   0 pixels (0.00%)
  unseen: 240 pixels (100.00%)
  coarse: 0 pixels

  1 unseen patch, largest first:
    240 pixels at (1.88, 0.00, 0.75), facing (0.00, -1.00, 0.00), in columns 0-15 and rows 1-15

  """

test "an unseen spot isn't coarse" with scenarios {
  with_panel("", () => {
    expect run_command("{panel_command} --pixel-size 0.01")
      == CommandResult { exit_code: 1, stdout: unseen_panel }
  })
}

fn plan_options(
  file: Str = "plan.csv",
  optics: Str = "1000,1000,1000",
  clearance: F64 = 2.0,
) -> Text {
  "--plan {file} --plan-camera {optics} --clearance {clearance}"
}

fn plan_command(options: Str = plan_options()) -> Text {
  "{panel_command} --pixel-size 0.01 {options}"
}

fn saved_plan() -> List<Pose> {
  camera.parse_poses(read_file("plan.csv") else panic("no plan was saved"))
}

test "a plan follows the report, and is a camera list" with scenarios {
  decimals = each("", " --plan-decimals 2")
  with_panel("", () => {
    stdout = "{unseen_panel}\nplan: 1 photo, leaving 0 pixels unseen or coarse\n"
    expect run_command(plan_command() + decimals) == CommandResult { exit_code: 1, stdout }
    expect run_command("blade.obj plan.csv photos -o map.png")
      == refusal("photos/plan-1.jpg: no such file or folder")
  })
}

test "planning changes nothing else, and its photo brings the exit code to 0" with scenarios {
  options = plan_options() + each("", " --plan-decimals 0")
  with_panel(far_camera + near_camera, () => {
    held = "{panel_command} --pixel-size 0.005"
    (report, picture) = (run_command(held).stdout, saved_map())
    stdout = "{report}\nplan: 1 photo, leaving 0 pixels unseen or coarse\n"
    expect run_command("{held} {options}") == CommandResult { exit_code: 1, stdout }
    expect saved_map() == picture

    rows = (read_file("plan.csv") else "").trim_prefix(header)
    write_file("cameras.csv", header + far_camera + near_camera + rows)
    write_file("photos/plan-1.jpg", large_photo)
    result = run_command("{held} {options}")
    expect result.exit_code == 0 and read_file("plan.csv") == header
    expect result.stdout.ends_with(
      "coarse: 0 pixels\n\nplan: 0 photos, leaving 0 pixels unseen or coarse\n"
    )
  })
}

test "nothing is planned if the clearance keeps the camera too far away" with scenarios {
  decimals = each("", " --plan-decimals 0")
  with_panel("", () => {
    stdout = "{unseen_panel}\nplan: 0 photos, leaving 240 pixels unseen or coarse\n"
    expect run_command(plan_command(plan_options(clearance: 20.0)) + decimals)
      == CommandResult { exit_code: 1, stdout }
    expect read_file("plan.csv") == header
  })
}

// Two panels that share the map, and get 112 pixels each.
const first_panel = Wall { x: (0.0, 4.0), z: (0.0, 1.4), v: (0.0, 0.4375) }
const second_panel = Wall { ..first_panel, v: (0.5625, 1.0) }

const two_sides = first_panel.obj() + Wall { ..second_panel, x: (4.0, 0.0), y: 0.3 }.obj()
const both_missed = "Some spots were missed.\nmapped: 224 pixels\nseen:   0 pixels (0.00%)\nunseen: 224 pixels (100.00%)\ncoarse: 0 pixels"

test "a front and a back take a photo each" with scenarios {
  with_panel("", () => {
    write_file("blade.obj", two_sides)
    stdout = """
      {both_missed}

      2 unseen patches, largest first:
        112 pixels at (2.13, 0.30, 0.70), facing (0.00, 1.00, 0.00), in columns 0-15 and rows 0-6
        112 pixels at (1.88, 0.00, 0.70), facing (0.00, -1.00, 0.00), in columns 0-15 and rows 9-15

      plan: 2 photos, leaving 0 pixels unseen or coarse

      """
    expect run_command(plan_command() + each("", " --plan-decimals 1"))
      == CommandResult { exit_code: 1, stdout }
  })
}

test "a panel in a closed box is left" with scenarios {
  panels = first_panel.obj() + Wall { ..second_panel, x: (30.0, 34.0) }.obj()
  corners = ["-1", "2.4"].map(z => "v 29 -0.5 {z}\nv 35 -0.5 {z}\nv 35 0.5 {z}\nv 29 0.5 {z}\n")
  sides = "f 9 10 14 13\nf 10 11 15 14\nf 11 12 16 15\nf 12 9 13 16\nf 13 14 15 16\nf 12 11 10 9\n"
  with_panel("", () => {
    write_file("blade.obj", panels + corners.join("") + sides)
    stdout = """
      {both_missed}
      not checked: 12 triangles with no area in the layout

      2 unseen patches, largest first:
        112 pixels at (31.88, 0.00, 0.70), facing (0.00, -1.00, 0.00), in columns 0-15 and rows 0-6
        112 pixels at (1.88, 0.00, 0.70), facing (0.00, -1.00, 0.00), in columns 0-15 and rows 9-15

      plan: 1 photo, leaving 112 pixels unseen or coarse

      """
    expect run_command(plan_command() + each("", " --plan-decimals 6"))
      == CommandResult { exit_code: 1, stdout }
  })
}

fn is_digits(text: Str) -> Bool {
  not text.is_empty() and text.bytes.all(byte => byte.is_digit())
}

fn has_decimals(number: Str, places: Int) -> Bool {
  (whole, fraction) = number.trim_prefix("-").cut('.')
  is_digits(whole)
    and (if fraction is some(part) { is_digits(part) and part.size == places } else { places == 0 })
    and not (number.starts_with("-") and number.to_float() == 0.0)
}

test "a rounded plan has just the decimals asked for, whole degrees and compass headings"
    with scenarios {
  places = each(0..=6)
  with_panel("", () => {
    write_file("blade.obj", two_sides)
    expect run_command("{plan_command()} --plan-decimals {places}").exit_code == 1
    lines = (read_file("plan.csv") else "").lines()
    expect lines.size == 3 and lines[0] == header.trim()
    for index, line in lines[1..] {
      [name, x, y, z, yaw, pitch, roll, focal] =
        line.split(',').list() else panic("there are eight columns")
      expect name == "plan-{index + 1}.jpg" and roll == "0" and focal == "1000"
      expect [x, y, z].all(part => has_decimals(part, places))
      expect has_decimals(yaw, 0) and yaw.to_int() is some(heading) and 0 <= heading <= 359
      expect has_decimals(pitch, 0) and pitch.to_int() is some(tilt) and -90 <= tilt <= 90
    }
  })
}

// A head-on view is coarse from over 2.45 away. So with a clearance of 2.1, no position in front of
// the panel is in whole numbers, though some beside it are.
test "a plan isn't rounded into the clearance, or said to mend what it no longer does"
    with scenarios {
  (clearance, places, is_complete) = each((2.1, 0, false), (2.0, 0, true), (2.1, 1, true))
  with_panel("", () => {
    held = "{panel_command} --pixel-size 0.00245 --max-angle 40"
    options = plan_options(clearance: clearance)
    report = run_command("{held} {options} --plan-decimals {places}").stdout
    for Pose { photo, x, y, z, .. } in saved_plan() {
      expect y.hypot(x - x.clamp(0.0, 4.0)).hypot(z - z.clamp(0.0, 1.5)) >= clearance
      write_file("photos/{photo}", large_photo)
    }

    write_file("cameras.csv", read_file("plan.csv") else panic("no plan was saved"))
    expect run_command(held).exit_code == Int(not is_complete)
    left = saved_map().count(color => color == magenta or color == yellow)
    expect report.ends_with("leaving {left} pixels unseen or coarse\n")
  })
}

test "a planned photo doesn't take a listed one's name, however that's spelled" with scenarios {
  with_panel(
    "{each("plan-1.jpg", "./plan-1.jpg")},0,9,0,0,0,0,4\nday 2/plan-2.jpg,0,9,0,0,0,0,4",
    () => {
      write_file("blade.obj", two_sides)
      for name in ["plan-1.jpg", "day 2/plan-2.jpg", "plan-3.jpg"] {
        write_file("photos/{name}", photo_in(blue))
      }

      expect run_command(plan_command()).exit_code == 1
      expect saved_plan().map(pose => pose.photo) == ["plan-2.jpg", "plan-4.jpg"]
    },
  )
}

test "a planned photo doesn't take the name of an old one that isn't listed" with scenarios {
  with_panel("", () => {
    for name in ["photos/plan-1.jpg", "photos/plan-2.jpg", "photos/plan-4.jpg", "plan-3.jpg"] {
      write_file(name, "old\n")
    }

    stdout = "{unseen_panel}\nplan: 1 photo, leaving 0 pixels unseen or coarse\n"
    expect run_command(plan_command()) == CommandResult { exit_code: 1, stdout }
    expect run_command("blade.obj plan.csv photos -o map.png")
      == refusal("photos/plan-3.jpg: no such file or folder")

    expect run_command(plan_command(plan_options(optics: "100,100,1000"))).exit_code == 1
    expect saved_plan()[..3].map(pose => pose.photo) == ["plan-3.jpg", "plan-5.jpg", "plan-6.jpg"]
  })
}

type Entry = nothing | file | folder | link | link_to_outside | broken_link | link_to_itself

test "a plan takes the lowest numbers that nothing in the photo folder has" (entries: [Entry; 5])
    with scenarios {
  with_panel("", () => {
    var free = List<Text>()
    for index, entry in entries {
      name = "plan-{index + 1}.jpg"
      match entry {
        :nothing => free.push(name)
        :file => write_file("photos/{name}", "")
        :folder => write_file("photos/{name}/plan-6.jpg", "")
        :link => file_details.make_symlink("far.png", "photos/{name}")
        :link_to_outside => file_details.make_symlink("../blade.obj", "photos/{name}")
        :broken_link => file_details.make_symlink("lost.jpg", "photos/{name}")
        :link_to_itself =>
          file_details.make_symlink_below(io.Folder.open_to_edit("photos"), name, name)
      }
    }

    write_file("blade.obj", two_sides)
    expect run_command(plan_command()).exit_code == 1
    expect saved_plan().map(pose => pose.photo) == (free + ["plan-6.jpg", "plan-7.jpg"])[..2]
  })
}

test "a plan's option that's missing, bad or alone is refused by name" with scenarios {
  (size, file) = ("--pixel-size 0.01", "--plan plan.csv")
  (optics, clearance) = ("--plan-camera 1000,1000,1000", "--clearance 2")
  complete = "{size} {file} {optics} {clearance}"
  (options, name) = each(
    ("{file} {optics} {clearance}", "--pixel-size"),
    ("{size} {file} {clearance}", "--plan-camera"),
    ("{size} {file} {optics}", "--clearance"),
    ("{size} {clearance}", "--clearance"),
    ("{size} --plan-camera 9,9,9", "--plan-camera"),
    ("{size} {file} {optics} --clearance 0", "--clearance"),
    ("{size} {file} {optics} --clearance inf", "--clearance"),
    ("{size} {file} {optics} --clearance nan", "--clearance"),
    ("{size} {file} --plan-camera 9,9 {clearance}", "--plan-camera"),
    ("{size} {file} --plan-camera 9,9,9,9 {clearance}", "--plan-camera"),
    ("{size} {file} --plan-camera 0,9,9 {clearance}", "--plan-camera"),
    ("{size} {file} --plan-camera 9,9.5,9 {clearance}", "--plan-camera"),
    ("{size} {file} --plan-camera 9,2147483648,9 {clearance}", "--plan-camera"),
    ("{size} {file} --plan-camera 9,9,0.5 {clearance}", "--plan-camera"),
    ("{size} {file} --plan-camera 9,9,2e6 {clearance}", "--plan-camera"),
    ("{size} {file} --plan-camera 9,9,nan {clearance}", "--plan-camera"),
    ("{size} --plan-decimals 2", "--plan-decimals"),
    ("{size} --plan-decimals 2 {optics} {clearance}", "--plan-decimals"),
    ("{complete} --plan-decimals 7", "--plan-decimals"),
    ("{complete} --plan-decimals -1", "--plan-decimals"),
    ("{complete} --plan-decimals 1.5", "--plan-decimals"),
    ("{complete} --plan-decimals two", "--plan-decimals"),
    ("{complete} --plan-decimals", "--plan-decimals"),
  )

  with_panel("", () => {
    result = run_command("{panel_command} {options}")
    expect result.exit_code == 2 and result.stdout == "" and result.stderr.lines()[0].contains(name)
    expect read_file("plan.csv") is none and read_file_bytes("map.png") is none
  })
}

test "a plan never overwrites an input or the map, even one that isn't there yet" with scenarios {
  (name, victim) = each(
    ("blade.obj", "this input"),
    ("./cameras.csv", "this input"),
    ("photos/far.png", "this input"),
    ("map.png", "the map"),
    ("photos/../map.png", "the map"),
  )

  with_panel(far_camera, () => {
    expect run_command(plan_command(plan_options(file: name)))
      == refusal("{name}: the plan would overwrite {victim}")
    expect read_file_bytes("map.png") is none
  })
}

test "a refused run saves no plan" with scenarios {
  with_panel(far_camera, () => {
    write_file(each("blade.obj", "photos/far.png"), "v 1")
    expect run_command(plan_command()).exit_code == 2 and read_file("plan.csv") is none
  })
}

test "a plan that can't be saved exits with 3, and gives no verdict" with scenarios {
  (name, reason) = each(
    ("nowhere/plan.csv", "no such file or folder"),
    ("blade.obj/plan.csv", "it isn't a folder"),
    ("photos", "it's a folder"),
  )
  with_panel("", () => {
    expect run_command(plan_command(plan_options(file: name)))
      == CommandResult { exit_code: 3, stderr: "blademap: {name}: {reason}\n" }
  })
}

// The front's points, with its right side closed down to this height.
fn tapered(tip_height: F64) -> Text {
  "v 0 0 0\nv 4 0 0.75\nv 4 0 {0.75 + tip_height}\nv 0 0 1.5\n"
    + "vt 0 0\nvt 1 0\nvt 1 0.9375\nvt 0 0.9375\n"
}

// Its second corner is on a straight side, but off that side in the layout.
const straight_side = """
  v 0 0 0
  v 2 0 0
  v 4 0 0
  v 4 0 1.5
  v 0 0 1.5
  vt 0 0.2
  vt 0.5 0
  vt 1 0.2
  vt 1 1
  vt 0 1
  f 1/1 2/2 3/3 4/4 5/5
  """

test "a triangle with no area is in no count, patch or plan, though a thin one is" with scenarios {
  (obj, count, z, place) = each(
    (tapered(0.0) + first_quad, 120, "0.40", "0-14 and rows 1-15"),
    ("{straight_side}", 208, "0.74", "0-15 and rows 0-12"),
    (tapered(0.001) + first_quad, 240, "0.40", "0-15 and rows 1-15"),
  )

  with_panel("", () => {
    write_file("blade.obj", obj)
    expect run_command(plan_command()) == all_missed(
      "{count} pixels",
      """
        coarse: 0 pixels

        1 unseen patch, largest first:
          {count} pixels at (1.88, 0.00, {z}), facing (0.00, -1.00, 0.00), in columns {place}

        plan: 1 photo, leaving 0 pixels unseen or coarse
        """,
    )
  })
}

test "a face with such a triangle passes, and that part is transparent" with scenarios {
  (obj, count) = each((tapered(0.0) + first_quad, 120), ("{straight_side}", 208))
  with_panel(far_camera, () => {
    write_file("blade.obj", obj)
    expect run_command(panel_command)
      == CommandResult { stdout: "Every spot was seen.\n{all_seen(count)}" }
    expect saved_map().filter(color => color != clear) == List.filled(count, blue)
  })
}

test "a whole face with no area has no spots either" with scenarios {
  with_survey("", () => {
    expect run_on_model("{tapered(0.0)}f 1/1 2/2 4/4\nf 2/2 2/3 4/4\n", 16, 16) == all_missed(
      "120 pixels",
      """

        1 unseen patch, largest first:
          120 pixels at (1.88, 0.00, 1.10), facing (0.00, -1.00, 0.00), in columns 0-14 and rows 1-15
        """,
    )
  })
}

test "a model with no area covers no pixel" with scenarios {
  with_survey("", () => {
    expect run_on_model("{front.points()}v 2 0 0\nf 1/1 5/2 2/3\n", 16, 16)
      == refusal("blade.obj: its layout covers no pixel of the map")
  })
}

test "what's joined to a face that only has area in the layout is still blade" with scenarios {
  back = "v 0 0.3 0\nv 4 0.3 0\nv 0 0.3 1\nvt 0 0.95\nvt 1 0.95\nvt 1 1\n"
  with_survey("", () => {
    expect run_on_model("{front.points()}{back}{first_quad}f 5/5 6/6 6/7\nf 6 5 7\n", 16, 16)
      == left_out("25.00", 17)
  })
}

test "a quad with a slight dent is seen from its front, and not from its back" with scenarios {
  obj = "v -1 0 -1\nv -0.0009 0 0.0009\nv 1 0 1\nv -1 0 1\n{square_layout}{first_quad}"
  with_survey("", () => {
    expect run_on_model(obj, 9, 9) == all_missed(
      "81 pixels",
      """

        1 unseen patch, largest first:
          81 pixels at (-0.50, 0.00, 0.50), facing (0.00, -1.00, 0.00), in columns 0-8 and rows 0-8
        """,
    )

    for (pose, seen) in [("0,4,0,180", 0), ("0,-4,0,0", 81)] {
      write_file("cameras.csv", "{header}photos/left.png,{pose},0,0,8")
      expect run_on_model(obj, 9, 9).stdout.contains("\nseen:   {seen} pixels")
    }
  })
}

test "a square whose layout is dented is mapped" with scenarios {
  obj = "v -1 0 -1\nv 1 0 -1\nv 1 0 1\nv -1 0 1\nvt 0 0\nvt 0.31 0.72\nvt 1 1\nvt 0 1\n{first_quad}"
  with_survey("", () => {
    expect run_on_model(obj, 9, 9) == all_missed(
      "24 pixels",
      """

        1 unseen patch, largest first:
          24 pixels at (0.79, 0.00, -0.85), facing (0.00, -1.00, 0.00), in columns 0-7 and rows 0-7
        """,
    )
  })
}

test "a face whose own triangles overlap in the layout is too concave" with scenarios {
  (obj, height) = each(
    // This goes around twice, so no triangle is turned over.
    ("{wall.points()}f 1/1 2/2 3/3 1/1 2/2 3/3", 16),
    // This crosses itself, on the blade and in the layout.
    ("{wall.points()}f 1/1 2/2 4/4 3/3", 16),
    // This only folds by rounding, but the map is so large that it matters.
    ("{wall.vertices()}vt 0 0.5\nvt 1 0.5\nvt 0 0.5001\nvt 1 0.5001\n{first_quad}", 65_536),
  )

  with_survey("", () => {
    expect run_on_model(obj, 16, height)
      == refusal("blade.obj: line 9: this face is too concave, and has to be cut into triangles")
  })
}

const airfoil_cap: [u8] = embed "../test/data/cap.obj"

test "a cambered airfoil's cap is mapped" with scenarios {
  with_survey("", () => {
    expect run_on_model(airfoil_cap.utf8_lossy(), 400, 400) == all_missed(
      "15,957 pixels",
      """

        3 unseen patches, largest first:
          15,955 pixels at (0.49, 0.00, 0.04), facing (0.00, -1.00, 0.00), in columns 0-391 and rows 150-221
          1 pixel at (0.98, 0.00, 0.01), facing (0.00, -1.00, 0.00), in columns 393-393 and rows 197-197
          1 pixel at (0.99, 0.00, 0.00), facing (0.00, -1.00, 0.00), in columns 396-396 and rows 198-198
        """,
    )
  })
}

// Each has a panel that hides the wall, but in a form that the reader can't use.
test "a model isn't surveyed without a part that couldn't be read" with scenarios {
  corners = "v -9 -0.5 -9\nv 9 -0.5 -9\nv 9 -0.5 9\nv -9 -0.5 9\n"
  (panel, line) = each(
    ("{corners}{"\u{0}".repeat(10)}", 14),
    ("{corners}surf 0 1 0 1 5 6 8 7\n", 14),
    ("{corners}f 5 6 7 8\n".replace("\n", "\r"), 10),
  )

  with_survey(left_camera + right_camera, () => {
    write_file("blade.obj", wall.obj() + panel)
    result = run_command(command)
    expect result.exit_code == 2 and result.stderr.starts_with("blademap: blade.obj: line {line}: ")
  })
}

test "a photo that's cut short is refused" with scenarios {
  with_survey(left_camera, () => {
    write_file("photos/left.png", each(photo_in(blue)[..40].list(), jpeg_header.signature.list()))
    expect run_command(command) == refusal("left.png: the photo is damaged: it's cut short")
  })
}

test "a JPEG is read, however long its header is" with scenarios {
  comment = concat([[0xff, 0xfe, 0xff, 0xff], List.filled(0xfffd, u8(0))])
  with_survey(left_camera, () => {
    write_file("photos/left.png", sample_jpeg)
    expect run_command(command).exit_code == 0
    expected = saved_map()
    write_file("photos/left.png", concat([
      sample_jpeg[..2],
      comment.repeat(each(1, 3)),
      sample_jpeg[2..],
    ]))
    expect run_command(command).exit_code == 0 and saved_map() == expected
  })
}

// A JPEG that's stored as 1,200 by 800, in front of a panel of 4 by 2.
fn with_tagged_photo(exif: [u8], yaw: Int, scene: fn()) {
  var rng = random.new(1)
  file =
    writing.any_jpeg(edit rng, 1200, 800, writing.Style { density: 0, rarity: 9, max_level: 9 })
  with_survey("portrait.jpg,2,-3.5,1,{yaw},0,0,1000", () => {
    write_file("blade.obj", Wall { ..front, z: (0.0, 2.0) }.obj())
    write_file("photos/portrait.jpg", writing.with_segment(file, 0xe1, exif))
    scene()
  })
}

fn turned(photo: Str, value: Int) -> CommandResult {
  refusal(
    "{photo}: its EXIF orientation is {value}, so a viewer shows it turned or mirrored. Reset the "
      + "tag to 1, and give the pose of the pixels as stored"
  )
}

test "a turned JPEG is refused and nothing is saved, even if it faces away" with scenarios {
  (value, yaw) = each((6, 0), (3, 0), (8, 0), (6, 180))
  with_tagged_photo(writing.exif(:little, [orientation(value)], []), yaw, () => {
    for name in ["map.png", "plan.csv"] { write_file(name, "earlier") }
    expect run_command(plan_command()) == turned("portrait.jpg", value)
    expect read_file("map.png") == "earlier" and read_file("plan.csv") == "earlier"
  })
}

test "any other orientation, or a thumbnail's, is ignored" with scenarios {
  with_tagged_photo(writing.exif(:big, [orientation(each(1, 0, 9))], [orientation(6)]), 0, () => {
    expect run_command(panel_command)
      == CommandResult { stdout: "Every spot was seen.\n{all_seen(240)}" }
  })
}

// Tags that aren't the orientation, though their values could be one.
fn any_other_tags(edit rng: Rng) -> List<writing.Tag> {
  List.filled_by(rng.below(4), _ => {
    writing.Tag { id: pick(edit rng, [0x100, 0x111, 0x113, 0x1201]), value: rng.below(10) }
  })
}

// Segments that give no orientation, though some look as if they do.
fn with_any_decoys(edit rng: Rng, take file: List<u8>) -> List<u8> {
  exif = writing.exif(pick(edit rng, ByteOrder.all), [orientation(6)], [])
  decoys: List<(u8, List<u8>)> = [
    (0xfe, exif),
    (0xe1, concat(["http:/", exif[6..]])),
    (0xe1, exif[..rng.below(26)].list()),
    (0xe1, exif.replace([42], [43])),
    (0xe1, exif.replace([8], [0xff])),
    (0xe1, writing.exif(:big, [], []) + writing.with_segment(sample_jpeg, 0xe1, exif)),
  ]

  for _ in 0..rng.below(3) {
    (marker, contents) = pick(edit rng, decoys)
    file = writing.with_segment(file, marker, contents)
  }

  file
}

test "there's no verdict just if a JPEG's own orientation is 2 to 8, however that's stored" (
  seed: u64,
) with scenarios {
  var rng = random.new(seed)
  (order, size) = (pick(edit rng, ByteOrder.all), pick(edit rng, [2, 2, 1, 4]))
  value = rng.below(11) << pick(edit rng, [0, 0, 0, 8 * (size - 1)])
  own = if rng.below(5) == 0 { [] } else { [writing.Tag { ..orientation(value), size }].list() }
  tags = any_other_tags(edit rng) + own + any_other_tags(edit rng)
  exif = writing.exif(order, tags, [orientation(rng.below(9))], pick(edit rng, [0, 2, 60_000]))
  tagged = writing.with_segment(with_any_decoys(edit rng, sample_jpeg), 0xe1, exif)
  (file, name) =
    (with_any_decoys(edit rng, tagged), pick(edit rng, ["left.png", "day 2/right.png"]))
  with_survey(left_camera + right_camera, () => {
    write_file("photos/{name}", file)
    result = run_command(command)
    if not own.is_empty() and 2 <= value <= 8 {
      expect result == turned(name, value) and read_file_bytes("map.png") is none
    } else {
      picture = saved_map()
      write_file("photos/{name}", sample_jpeg)
      expect run_command(command) == result and saved_map() == picture
    }
  })
}

// Runs the command on a scene, whose photos are these files as the plain decoder reads them.
fn check_against_plain_survey(scene: Scene, files: [List<u8>]) {
  expected = scene.plain_picture() catch Overlap(_) { return }
  blade = model.parse(scene.obj)
  has_spots = plain_survey.has_spots(blade, scene.width, scene.height)
  omitted = plain_survey.omission_of(blade, has_spots)
  (mapped, unseen) =
    (expected.count(color => color != clear), expected.count(color => color == magenta))

  var cameras: Text = header
  for i, Pose { x, y, z, yaw, pitch, roll, focal, .. } in scene.poses {
    cameras.add("{i},{x},{y},{z},{yaw},{pitch},{roll},{focal}\n")
    write_file("photos/{i}", files[i])
  }

  write_file("blade.obj", scene.obj)
  write_file("cameras.csv", cameras)
  options = "--width {scene.width} --height {scene.height} --max-angle {scene.max_angle}"
  result = run_command("blade.obj cameras.csv photos -o map.png {options}")
  if mapped == 0 {
    expect result == refusal("blade.obj: its layout covers no pixel of the map")
    return
  }

  if omitted is some(part) and part.share > 0.001 {
    expect result == left_out((100.0 * part.share).to_fixed(2), part.line)
    return
  }

  expect result.exit_code == Int(unseen > 0)
  expect saved_map() == expected
  for (label, count) in [("mapped:", mapped), ("seen:  ", mapped - unseen), ("unseen:", unseen)] {
    expect result.stdout.contains("\n{label} {count.with_commas()} pixel")
  }
}

// Each photo is read over what the last one left behind, whatever its kind, size and codes.
test "a random mix of JPEGs and PNGs gives the plain map, and its counts" (seed: u64)
    with scenarios {
  set_time_limit(120s)
  var rng = random.new(seed)
  var scene = scenes.any_scene(edit rng)
  files = scene.photos.map(photo => {
    if rng.below(4) == 0 { return png_file(photo) }
    style = writing.any_style(edit rng)
    writing.any_jpeg(edit rng, photo.width, photo.height, style)
  })

  scene.photos = files.map(file => {
    if file.starts_with(png.signature) { png.decode(file) } else { plain.decode(file) }
  })

  is_also_finned = rng.below(4) == 0
  scenarios.run(main, autostart: false, () => {
    check_against_plain_survey(scene, files)
    if is_also_finned {
      // It has the tube's vertices and no layout, so it's left out. That's over 0.1% of the blade
      // unless the tube is finely cut.
      fin = "f 1 2 3\n"
      check_against_plain_survey(Scene { ..scene, obj: scene.obj + fin }, files)
    }
  })
}

test "the first bad photo is named, even if nothing is wanted from it" with scenarios {
  with_survey("left.png,0,-1,0,180,0,0,4\n{right_camera}", () => {
    write_file("photos/left.png", concat([sample_jpeg[..sample_jpeg.size - 9], [0xff, 0xd9]]))
    if each(false, true) { write_file("photos/day 2/right.png", "GIF89a") }
    expect run_command(command) == refusal("left.png: the photo is damaged: it's cut short")
  })
}

test "a photo's name may be spelled in any way that stays in the folder" with scenarios {
  name = each("./day 2/right.png", "day 2//right.png", "day 2/./right.png")
  with_survey("{left_camera}{name},1,-1,0,0,0,0,4\n", () => {
    expect run_command(command).exit_code == 0
    write_file("cameras.csv", "{header}{right_camera}{name},-1,-1,0,0,0,0,4\n")
    expect run_command(command)
      == refusal("cameras.csv: \"{name}\" is the same file as \"day 2/right.png\"")
  })
}

test "the map never overwrites an input" with scenarios {
  input = each("blade.obj", "./cameras.csv", "photos/../photos/left.png")
  with_survey(left_camera, () => {
    expect run_command("blade.obj cameras.csv photos -o {input}")
      == refusal("{input}: the map would overwrite this input")
  })
}

test "options out of range are refused" with scenarios {
  option = each(
    "--width 0",
    "--height 65537",
    "--max-angle 86",
    "--pixel-size 0",
    "--pixel-size -1",
    "--pixel-size inf",
    "--pixel-size nan",
    "--pixel-size 1e999",
  )
  with_survey(left_camera, () => {
    result = run_command("blade.obj cameras.csv photos -o map.png {option}")
    expect result.exit_code == 2 and result.stderr.contains(option.cut(' ').0)
  })
}

test "a map that can't be saved exits with 3, and gives no verdict" with scenarios {
  with_survey(left_camera, () => {
    expect run_command("blade.obj cameras.csv photos -o nowhere/map.png --width 4 --height 2")
      == CommandResult {
        exit_code: 3,
        stderr: "blademap: nowhere/map.png: no such file or folder\n",
      }
  })
}

test "whatever fails, the map is the old one or the new one" with scenarios {
  with_survey(left_camera + right_camera, () => {
    write_file("map.png", photo_in(blue))
    check_all_or_nothing(command)
  })
}

// This is room to read one of the next test's photos, but not while another is kept.
const memory_limit = 3 << 20

fn main_in_little_memory() -> u8 {
  tasks.isolated(limits: tasks.Limits { memory: memory_limit }, () => main()) catch _ { 102 }
}

test "only one photo is in memory at a time" with scenarios {
  set_time_limit(120s)

  // Each takes over 2 MB to read, and then holds at least 1 MB. A JPEG may go on after its last
  // block.
  file = if each(false, true) {
    png_file(pictures.filled(512, 512, blue))
  } else {
    concat([sample_jpeg[..sample_jpeg.size - 2], List.filled(3 << 19, u8(0)), [0xff, 0xd9]])
  }

  scenarios.run(main_in_little_memory, autostart: false, () => {
    var cameras: Text = header
    for i in 0..3 {
      cameras.add("{i},0,-1,0,0,0,0,4\n")
      write_file("photos/{i}", file)
    }

    write_file("blade.obj", wall.obj())
    write_file("cameras.csv", cameras)
    expect run_command(command).exit_code == 0
  })
}
