// Bad input, bad options, and results that mustn't or can't be saved.
import server/scenarios {
  CommandResult, check_all_or_nothing, read_file, read_file_bytes, run_command, write_file,
}
import ../main {
  far_camera, header, left_camera, panel_command, photo_in, plan_command, plan_options, refusal,
  right_camera, wall, wall_command, with_panel, with_wall,
}
import ../pictures { blue }

test "bad input is refused by name, and no map is saved" with scenarios {
  (file, contents, message) = each(
    (
      "blade.obj",
      "v 1",
      "blade.obj: line 1: a vertex needs three numbers, each from -1e12 to 1e12",
    ),
    ("blade.obj", "", "blade.obj: its layout covers no pixel of the map"),
    (
      "blade.obj",
      "{wall.obj()}f 1/1 2/2 3/3",
      "blade.obj: the faces on lines 9 and 10 overlap in the layout",
    ),
    (
      "cameras.csv",
      header + left_camera + left_camera,
      "cameras.csv: line 3: this photo is listed twice",
    ),
    ("cameras.csv", "{header}lost.png,0,0,0,0,0,0,4", "photos/lost.png: no such file or folder"),
    (
      "cameras.csv",
      "{header}../blade.obj,0,0,0,0,0,0,4",
      `cameras.csv: "../blade.obj" isn't a name inside the photo folder`,
    ),
    (
      "photos/left.png",
      "GIF89a",
      "left.png: a photo that's neither a JPEG nor a PNG can't be read",
    ),
  )

  with_wall(left_camera, () => {
    write_file(file, contents)
    expect run_command(wall_command) == refusal(message)
    expect read_file_bytes("map.png") is none
  })
}

test "options out of range are refused" with scenarios {
  option = each(
    "--width 0",
    "--height 65537",
    "--max-angle 86",
    "--pixel-size 0",
    "--pixel-size -1",
    "--pixel-size inf",
    "--pixel-size nan",
    "--pixel-size 1e999",
  )
  with_wall(left_camera, () => {
    result = run_command("blade.obj cameras.csv photos -o map.png {option}")
    expect result.exit_code == 2 and result.stderr.contains(option.cut(' ').0)
  })
}

test "a plan's option that's missing, bad or alone is refused by name" with scenarios {
  (size, file) = ("--pixel-size 0.01", "--plan plan.csv")
  (optics, clearance) = ("--plan-camera 1000,1000,1000", "--clearance 2")
  complete = "{size} {file} {optics} {clearance}"
  (options, name) = each(
    ("{file} {optics} {clearance}", "--pixel-size"),
    ("{size} {file} {clearance}", "--plan-camera"),
    ("{size} {file} {optics}", "--clearance"),
    ("{size} {clearance}", "--clearance"),
    ("{size} --plan-camera 9,9,9", "--plan-camera"),
    ("{size} {file} {optics} --clearance 0", "--clearance"),
    ("{size} {file} {optics} --clearance inf", "--clearance"),
    ("{size} {file} {optics} --clearance nan", "--clearance"),
    ("{size} {file} --plan-camera 9,9 {clearance}", "--plan-camera"),
    ("{size} {file} --plan-camera 9,9,9,9 {clearance}", "--plan-camera"),
    ("{size} {file} --plan-camera 0,9,9 {clearance}", "--plan-camera"),
    ("{size} {file} --plan-camera 9,9.5,9 {clearance}", "--plan-camera"),
    ("{size} {file} --plan-camera 9,2147483648,9 {clearance}", "--plan-camera"),
    ("{size} {file} --plan-camera 9,9,0.5 {clearance}", "--plan-camera"),
    ("{size} {file} --plan-camera 9,9,2e6 {clearance}", "--plan-camera"),
    ("{size} {file} --plan-camera 9,9,nan {clearance}", "--plan-camera"),
    ("{size} --plan-decimals 2", "--plan-decimals"),
    ("{size} --plan-decimals 2 {optics} {clearance}", "--plan-decimals"),
    ("{complete} --plan-decimals 7", "--plan-decimals"),
    ("{complete} --plan-decimals -1", "--plan-decimals"),
    ("{complete} --plan-decimals 1.5", "--plan-decimals"),
    ("{complete} --plan-decimals two", "--plan-decimals"),
    ("{complete} --plan-decimals", "--plan-decimals"),
  )

  with_panel("", () => {
    result = run_command("{panel_command} {options}")
    expect result.exit_code == 2 and result.stdout == "" and result.stderr.lines()[0].contains(name)
    expect read_file("plan.csv") is none and read_file_bytes("map.png") is none
  })
}

test "a refused run saves no plan" with scenarios {
  with_panel(far_camera, () => {
    write_file(each("blade.obj", "photos/far.png"), "v 1")
    expect run_command(plan_command()).exit_code == 2 and read_file("plan.csv") is none
  })
}

test "the map never overwrites an input" with scenarios {
  input = each("blade.obj", "./blade.obj", "./cameras.csv", "photos/../photos/left.png")
  with_wall(left_camera, () => {
    expect run_command("blade.obj cameras.csv photos -o {input}")
      == refusal("{input}: the map would overwrite this input")
  })
}

test "a plan never overwrites an input or the map, even one that isn't there yet" with scenarios {
  (name, victim) = each(
    ("blade.obj", "this input"),
    ("./cameras.csv", "this input"),
    ("photos/far.png", "this input"),
    ("map.png", "the map"),
    ("photos/../map.png", "the map"),
  )

  with_panel(far_camera, () => {
    expect run_command(plan_command(plan_options(file: name)))
      == refusal("{name}: the plan would overwrite {victim}")
    expect read_file_bytes("map.png") is none
  })
}

test "a map that can't be saved exits with 3, and gives no verdict" with scenarios {
  with_wall(left_camera, () => {
    expect run_command("blade.obj cameras.csv photos -o nowhere/map.png --width 4 --height 2")
      == CommandResult {
        exit_code: 3,
        stderr: "blademap: nowhere/map.png: no such file or folder\n",
      }
  })
}

test "a plan that can't be saved exits with 3, and gives no verdict" with scenarios {
  (name, reason) = each(
    ("nowhere/plan.csv", "no such file or folder"),
    ("blade.obj/plan.csv", "it isn't a folder"),
    ("photos", "it's a folder"),
  )
  with_panel("", () => {
    expect run_command(plan_command(plan_options(file: name)))
      == CommandResult { exit_code: 3, stderr: "blademap: {name}: {reason}\n" }
  })
}

test "whatever fails, the map is the old one or the new one" with scenarios {
  with_wall(left_camera + right_camera, () => {
    write_file("map.png", photo_in(blue))
    check_all_or_nothing(wall_command)
  })
}
