// What a plan mends, how it's rounded, and how its photos are named.
import file_details
import io
import server/scenarios { CommandResult, read_file, run_command, write_file }
import ../camera { Pose }
import ../fixtures { Wall }
import ../main {
  far_camera, first_panel, header, large_photo, near_camera, panel_command, photo_in, plan_command,
  plan_options, refusal, saved_map, second_panel, two_sides, unseen_panel, with_panel,
}
import ../pictures { blue, magenta, yellow }

const both_missed = "Some spots were missed.\nmapped: 224 pixels\nseen:   0 pixels (0.00%)\nunseen: 224 pixels (100.00%)\ncoarse: 0 pixels"

type Entry = nothing | file | folder | link | link_to_outside | broken_link | link_to_itself

fn saved_plan() -> List<Pose> {
  camera.parse_poses(read_file("plan.csv") else panic("no plan was saved"))
}

fn is_digits(text: Str) -> Bool {
  not text.is_empty() and text.bytes.all(byte => byte.is_digit())
}

fn has_decimals(number: Str, places: Int) -> Bool {
  (whole, fraction) = number.trim_prefix("-").cut('.')
  is_digits(whole)
    and (if fraction is some(part) { is_digits(part) and part.size == places } else { places == 0 })
    and not (number.starts_with("-") and number.to_float() == 0.0)
}

test "a plan follows the report, and is a camera list" with scenarios {
  decimals = each("", " --plan-decimals 2")
  with_panel("", () => {
    stdout = "{unseen_panel}\nplan: 1 photo, leaving 0 pixels unseen or coarse\n"
    expect run_command(plan_command() + decimals) == CommandResult { exit_code: 1, stdout }
    expect run_command("blade.obj plan.csv photos -o map.png")
      == refusal("photos/plan-1.jpg: no such file or folder")
  })
}

test "planning changes nothing else, and its photo brings the exit code to 0" with scenarios {
  options = plan_options() + each("", " --plan-decimals 0")
  with_panel(far_camera + near_camera, () => {
    held = "{panel_command} --pixel-size 0.005"
    (report, picture) = (run_command(held).stdout, saved_map())
    stdout = "{report}\nplan: 1 photo, leaving 0 pixels unseen or coarse\n"
    expect run_command("{held} {options}") == CommandResult { exit_code: 1, stdout }
    expect saved_map() == picture

    rows = (read_file("plan.csv") else "").trim_prefix(header)
    write_file("cameras.csv", header + far_camera + near_camera + rows)
    write_file("photos/plan-1.jpg", large_photo)
    result = run_command("{held} {options}")
    expect result.exit_code == 0 and read_file("plan.csv") == header
    expect result.stdout.ends_with(
      "coarse: 0 pixels\n\nplan: 0 photos, leaving 0 pixels unseen or coarse\n"
    )
  })
}

test "nothing is planned if the clearance keeps the camera too far away" with scenarios {
  decimals = each("", " --plan-decimals 0")
  with_panel("", () => {
    stdout = "{unseen_panel}\nplan: 0 photos, leaving 240 pixels unseen or coarse\n"
    expect run_command(plan_command(plan_options(clearance: 20.0)) + decimals)
      == CommandResult { exit_code: 1, stdout }
    expect read_file("plan.csv") == header
  })
}

test "a front and a back take a photo each" with scenarios {
  with_panel("", () => {
    write_file("blade.obj", two_sides)
    stdout = """
      {both_missed}

      2 unseen patches, largest first:
        112 pixels at (2.13, 0.30, 0.70), facing (0.00, 1.00, 0.00), in columns 0-15 and rows 0-6
        112 pixels at (1.88, 0.00, 0.70), facing (0.00, -1.00, 0.00), in columns 0-15 and rows 9-15

      plan: 2 photos, leaving 0 pixels unseen or coarse

      """
    expect run_command(plan_command() + each("", " --plan-decimals 1"))
      == CommandResult { exit_code: 1, stdout }
  })
}

test "a panel in a closed box is left" with scenarios {
  panels = first_panel.obj() + Wall { ..second_panel, x: (30.0, 34.0) }.obj()
  corners = ["-1", "2.4"].map(z => "v 29 -0.5 {z}\nv 35 -0.5 {z}\nv 35 0.5 {z}\nv 29 0.5 {z}\n")
  sides = "f 9 10 14 13\nf 10 11 15 14\nf 11 12 16 15\nf 12 9 13 16\nf 13 14 15 16\nf 12 11 10 9\n"
  with_panel("", () => {
    write_file("blade.obj", panels + corners.join("") + sides)
    stdout = """
      {both_missed}
      not checked: 12 triangles with no area in the layout

      2 unseen patches, largest first:
        112 pixels at (31.88, 0.00, 0.70), facing (0.00, -1.00, 0.00), in columns 0-15 and rows 0-6
        112 pixels at (1.88, 0.00, 0.70), facing (0.00, -1.00, 0.00), in columns 0-15 and rows 9-15

      plan: 1 photo, leaving 112 pixels unseen or coarse

      """
    expect run_command(plan_command() + each("", " --plan-decimals 6"))
      == CommandResult { exit_code: 1, stdout }
  })
}

test "a rounded plan has just the decimals asked for, whole degrees and compass headings"
    with scenarios {
  places = each(0..=6)
  with_panel("", () => {
    write_file("blade.obj", two_sides)
    expect run_command("{plan_command()} --plan-decimals {places}").exit_code == 1
    lines = (read_file("plan.csv") else "").lines()
    expect lines.size == 3 and lines[0] == header.trim()
    for index, line in lines[1..] {
      [name, x, y, z, yaw, pitch, roll, focal] =
        line.split(',').list() else panic("there are eight columns")
      expect name == "plan-{index + 1}.jpg" and roll == "0" and focal == "1000"
      expect [x, y, z].all(part => has_decimals(part, places))
      expect has_decimals(yaw, 0) and yaw.to_int() is some(heading) and 0 <= heading <= 359
      expect has_decimals(pitch, 0) and pitch.to_int() is some(tilt) and -90 <= tilt <= 90
    }
  })
}

// A head-on view is coarse from over 2.45 away. So with a clearance of 2.1, no position in front of
// the panel is in whole numbers, though some beside it are.
test "a plan isn't rounded into the clearance, or said to mend what it no longer does"
    with scenarios {
  (clearance, places, is_complete) = each((2.1, 0, false), (2.0, 0, true), (2.1, 1, true))
  with_panel("", () => {
    held = "{panel_command} --pixel-size 0.00245 --max-angle 40"
    options = plan_options(clearance: clearance)
    report = run_command("{held} {options} --plan-decimals {places}").stdout
    for Pose { photo, x, y, z, .. } in saved_plan() {
      expect y.hypot(x - x.clamp(0.0, 4.0)).hypot(z - z.clamp(0.0, 1.5)) >= clearance
      write_file("photos/{photo}", large_photo)
    }

    write_file("cameras.csv", read_file("plan.csv") else panic("no plan was saved"))
    expect run_command(held).exit_code == Int(not is_complete)
    left = saved_map().count(color => color == magenta or color == yellow)
    expect report.ends_with("leaving {left} pixels unseen or coarse\n")
  })
}

test "a planned photo doesn't take a listed one's name, however that's spelled" with scenarios {
  with_panel(
    "{each("plan-1.jpg", "./plan-1.jpg")},0,9,0,0,0,0,4\nday 2/plan-2.jpg,0,9,0,0,0,0,4",
    () => {
      write_file("blade.obj", two_sides)
      for name in ["plan-1.jpg", "day 2/plan-2.jpg", "plan-3.jpg"] {
        write_file("photos/{name}", photo_in(blue))
      }

      expect run_command(plan_command()).exit_code == 1
      expect saved_plan().map(pose => pose.photo) == ["plan-2.jpg", "plan-4.jpg"]
    },
  )
}

test "a planned photo doesn't take the name of an old one that isn't listed" with scenarios {
  with_panel("", () => {
    for name in ["photos/plan-1.jpg", "photos/plan-2.jpg", "photos/plan-4.jpg", "plan-3.jpg"] {
      write_file(name, "old\n")
    }

    stdout = "{unseen_panel}\nplan: 1 photo, leaving 0 pixels unseen or coarse\n"
    expect run_command(plan_command()) == CommandResult { exit_code: 1, stdout }
    expect run_command("blade.obj plan.csv photos -o map.png")
      == refusal("photos/plan-3.jpg: no such file or folder")

    expect run_command(plan_command(plan_options(optics: "100,100,1000"))).exit_code == 1
    expect saved_plan()[..3].map(pose => pose.photo) == ["plan-3.jpg", "plan-5.jpg", "plan-6.jpg"]
  })
}

test "a plan takes the lowest numbers that nothing in the photo folder has" (entries: [Entry; 5])
    with scenarios {
  with_panel("", () => {
    var free = List<Text>()
    for index, entry in entries {
      name = "plan-{index + 1}.jpg"
      match entry {
        :nothing => free.push(name)
        :file => write_file("photos/{name}", "")
        :folder => write_file("photos/{name}/plan-6.jpg", "")
        :link => file_details.make_symlink("far.png", "photos/{name}")
        :link_to_outside => file_details.make_symlink("../blade.obj", "photos/{name}")
        :broken_link => file_details.make_symlink("lost.jpg", "photos/{name}")
        :link_to_itself =>
          file_details.make_symlink_below(io.Folder.open_to_edit("photos"), name, name)
      }
    }

    write_file("blade.obj", two_sides)
    expect run_command(plan_command()).exit_code == 1
    expect saved_plan().map(pose => pose.photo) == (free + ["plan-6.jpg", "plan-7.jpg"])[..2]
  })
}
