// Runs the real main on a simulated machine. The tests in command/ share these fixtures, and have a
// file for each subject.
import tasks
import server/scenarios { CommandResult, read_file_bytes, run_command, write_file }
import ./fixtures { Wall }
import ./picture { Color }
import ./pictures { blue, magenta, png_file, sample_jpeg }
import ./png

pub fn with_empty_disk(scene: fn()) { scenarios.run(main, autostart: false, scene) }

pub const header = "photo,x,y,z,yaw,pitch,roll,focal\n"

pub const clear = Color { red: 0, green: 0, blue: 0, alpha: 0 }

pub fn photo_in(color: Color) -> List<u8> { png_file(pictures.filled(8, 8, color)) }

// A wall that's 4 wide and faces -y. It takes the top row of a map of 4 by 2.
pub const wall = Wall { x: (-2.0, 2.0), z: (-0.5, 0.5), v: (0.5, 1.0) }

pub const left_camera = "left.png,-1,-1,0,0,0,0,4\n"
pub const right_camera = "day 2/right.png,1,-1,0,0,0,0,4\n"
pub const wall_command = "blade.obj cameras.csv photos -o map.png --width 4 --height 2"

// The disk has the wall, these rows of the camera list, a blue photo for the left camera and a
// magenta one for the right.
pub fn with_wall(cameras: Str, scene: fn()) {
  with_empty_disk(() => {
    write_file("blade.obj", wall.obj())
    write_file("cameras.csv", header + cameras)
    write_file("photos/left.png", photo_in(blue))
    write_file("photos/day 2/right.png", photo_in(magenta))
    scene()
  })
}

// A front with an area of 6 that faces -y, and a layout that leaves the map's top 16th free.
pub const front = Wall { x: (0.0, 4.0), z: (0.0, 1.5), v: (0.0, 0.9375) }

pub const far_camera = "far.png,2,-8,0.75,0,0,0,1000\n"
pub const near_camera = "near.png,1,-2,0.75,0,0,0,1000\n"
pub const panel_command = "blade.obj cameras.csv photos -o map.png --width 16 --height 16"

// It's blue, and 1,000 pixels square.
pub const large_photo: [u8] = embed "../test/data/blue.png"

// The disk has the front in place of the wall, and photos for the far camera and the near one too.
pub fn with_panel(cameras: Str, scene: fn()) {
  with_wall(cameras, () => {
    write_file("blade.obj", front.obj())
    write_file("photos/far.png", large_photo)
    write_file("photos/near.png", large_photo)
    scene()
  })
}

// Two panels that share the map, and get 112 pixels each.
pub const first_panel = Wall { x: (0.0, 4.0), z: (0.0, 1.4), v: (0.0, 0.4375) }
pub const second_panel = Wall { ..first_panel, v: (0.5625, 1.0) }

pub const two_sides = first_panel.obj() + Wall { ..second_panel, x: (4.0, 0.0), y: 0.3 }.obj()

// The options for a plan, apart from the pixel size.
pub fn plan_options(
  file: Str = "plan.csv",
  optics: Str = "1000,1000,1000",
  clearance: F64 = 2.0,
) -> Text {
  "--plan {file} --plan-camera {optics} --clearance {clearance}"
}

pub fn plan_command(options: Str = plan_options()) -> Text {
  "{panel_command} --pixel-size 0.01 {options}"
}

// Surveys a model with no photos. It checks that a map is saved just if the run isn't refused.
pub fn run_on_model(obj: Str, width: Int, height: Int) -> CommandResult {
  write_file("blade.obj", obj)
  result = run_command("blade.obj cameras.csv . -o map.png --width {width} --height {height}")
  expect (read_file_bytes("map.png") is none) == (result.exit_code == 2)
  result
}

pub fn saved_map() -> List<Color> {
  png.decode(read_file_bytes("map.png") else panic("no map was saved")).pixels
}

pub fn refusal(message: Str) -> CommandResult {
  CommandResult { exit_code: 2, stderr: "blademap: {message}\n" }
}

// The refusal of a map that leaves out too much of the blade.
pub fn left_out(percent: Str, line: Int) -> CommandResult {
  refusal(
    "blade.obj: the map leaves out {percent}% of the blade, starting with the face on line {line}. "
      + "Give that part more room in the layout, or use a larger map. If it isn't blade, give it "
      + "no layout and vertices of its own"
  )
}

// The report on a map with nothing seen. `rest` follows the counts.
pub fn all_missed(pixels: Str, rest: Str) -> CommandResult {
  counts = "mapped: {pixels}\nseen:   0 pixels (0.00%)\nunseen: {pixels} (100.00%)"
  CommandResult { exit_code: 1, stdout: "Some spots were missed.\n{counts}\n{rest}\n" }
}

// The report's counts for a map of this many pixels, with none unseen.
pub fn all_seen(count: Int) -> Text {
  "mapped: {count} pixels\nseen:   {count} pixels (100.00%)\nunseen: 0 pixels (0.00%)\n"
}

// The report on the front with no photos, when it's held to a pixel size.
pub const unseen_panel = """
  Some spots were missed.
  mapped: 240 pixels
  seen:   0 pixels (0.00%)
  unseen: 240 pixels (100.00%)
  coarse: 0 pixels

  1 unseen patch, largest first:
    240 pixels at (1.88, 0.00, 0.75), facing (0.00, -1.00, 0.00), in columns 0-15 and rows 1-15

  """

// This is room to read one of the following test's photos, but not while another is kept.
const memory_limit = 3 << 20

fn main_in_little_memory() -> u8 {
  tasks.isolated(limits: tasks.Limits { memory: memory_limit }, () => main()) catch _ { 102 }
}

test "only one photo is in memory at a time" with scenarios {
  set_time_limit(120s)

  // Each takes over 2 MB to read, and then holds at least 1 MB. A JPEG may go on after its last
  // block.
  file = if each(false, true) {
    png_file(pictures.filled(512, 512, blue))
  } else {
    concat([sample_jpeg[..sample_jpeg.size - 2], List.filled(3 << 19, u8(0)), [0xff, 0xd9]])
  }

  scenarios.run(main_in_little_memory, autostart: false, () => {
    var cameras: Text = header
    for i in 0..3 {
      cameras.add("{i},0,-1,0,0,0,0,4\n")
      write_file("photos/{i}", file)
    }

    write_file("blade.obj", wall.obj())
    write_file("cameras.csv", cameras)
    expect run_command(wall_command).exit_code == 0
  })
}
