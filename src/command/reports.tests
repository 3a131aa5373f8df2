// The report, the map and the exit code, for spots that are seen, unseen or coarse.
import server/scenarios { CommandResult, run_command, write_file }
import ../main {
  all_missed, all_seen, clear, far_camera, left_camera, near_camera, panel_command, right_camera,
  saved_map, two_sides, unseen_panel, wall, wall_command, with_panel, with_wall,
}
import ../picture { Color }
import ../pictures { blue, magenta, yellow }

test "a full survey exits with 0, and a photo's own magenta isn't the mark" with scenarios {
  with_wall(left_camera + right_camera, () => {
    stdout = """
      Every spot was seen.
      mapped: 4 pixels
      seen:   4 pixels (100.00%)
      unseen: 0 pixels (0.00%)

      """
    expect run_command(wall_command) == CommandResult { stdout }
    almost = Color { ..magenta, red: 254 }
    expect saved_map() == [blue, blue, almost, almost, clear, clear, clear, clear]
  })
}

test "a survey with a gap marks it, and exits with 1" with scenarios {
  with_wall(left_camera, () => {
    stdout = """
      Some spots were missed.
      mapped: 4 pixels
      seen:   2 pixels (50.00%)
      unseen: 2 pixels (50.00%)

      1 unseen patch, largest first:
        2 pixels at (0.50, 0.00, 0.00), facing (0.00, -1.00, 0.00), in columns 2-3 and rows 0-0

      """
    expect run_command(wall_command) == CommandResult { exit_code: 1, stdout }
    expect saved_map() == [blue, blue, magenta, magenta, clear, clear, clear, clear]
  })
}

test "with no photos, or only oblique ones, nothing is seen" with scenarios {
  with_wall(each("", left_camera), () => {
    result = run_command("{wall_command} --max-angle 20")
    expect result.exit_code == 1 and result.stdout.contains("unseen: 4 pixels (100.00%)")
  })
}

test "patches that aren't listed are still counted" with scenarios {
  with_wall("left.png,-0.5,-0.25,0,0,0,0,4", () => {
    expect run_command("{wall_command} --patches 1").stdout.ends_with("""
      2 unseen patches, largest first:
        2 pixels at (0.50, 0.00, 0.00), facing (0.00, -1.00, 0.00), in columns 2-3 and rows 0-0
        and 1 more, with 1 pixel in all

      """)
  })
}

test "of two equal patches, the higher one on the map is listed first" with scenarios {
  with_panel("", () => {
    write_file("blade.obj", two_sides)
    expect run_command("{panel_command} --patches 1") == all_missed(
      "224 pixels",
      """

        2 unseen patches, largest first:
          112 pixels at (2.13, 0.30, 0.70), facing (0.00, 1.00, 0.00), in columns 0-15 and rows 0-6
          and 1 more, with 112 pixels in all
        """,
    )
  })
}

test "the report counts the triangles that weren't checked" with scenarios {
  with_wall(left_camera + right_camera, () => {
    write_file("blade.obj", "{wall.obj()}v -2 0 -0.5\nv 2 0 -0.5\nv 0 9 0\nf 5 6 7")
    expect run_command(wall_command).stdout.contains("not checked: 1 triangle with no area")
  })
}

test "a survey that's fine enough exits with 0, and has no coarse pixels" with scenarios {
  with_panel(far_camera, () => {
    expect run_command("{panel_command} --pixel-size {each("0.01", "0.008")}")
      == CommandResult { stdout: "Every spot was seen.\n{all_seen(240)}coarse: 0 pixels\n" }
    expect saved_map()[16..].all(color => color == blue)
  })
}

test "a survey that's too coarse is yellow, and exits with 1" with scenarios {
  with_panel(far_camera, () => {
    stdout = """
      Some spots are too coarse.
      {all_seen(240)}coarse: 240 pixels

      1 coarse patch, largest first:
        240 pixels at (1.88, 0.00, 0.75), facing (0.00, -1.00, 0.00), in columns 0-15 and rows 1-15

      """
    expect run_command("{panel_command} --pixel-size 0.005")
      == CommandResult { exit_code: 1, stdout }
    expect saved_map() == List.filled(16, clear) + List.filled(240, yellow)
  })
}

test "a closer photo leaves coarse only what it doesn't show" with scenarios {
  with_panel(far_camera + near_camera, () => {
    result = run_command("{panel_command} --pixel-size 0.005")
    expect result.exit_code == 1 and result.stdout.ends_with("""
      coarse: 120 pixels

      1 coarse patch, largest first:
        120 pixels at (2.88, 0.00, 0.75), facing (0.00, -1.00, 0.00), in columns 8-15 and rows 1-15

      """)
    expect saved_map()[16..] == (List.filled(8, blue) + List.filled(8, yellow)).repeat(15)
  })
}

test "coarse patches follow the unseen ones, and each list has its own limit" with scenarios {
  with_wall("left.png,-1.5,-0.25,0,0,0,0,4\nday 2/right.png,0.5,-0.25,0,0,0,0,4", () => {
    stdout = """
      Some spots were missed.
      mapped: 4 pixels
      seen:   2 pixels (50.00%)
      unseen: 2 pixels (50.00%)
      coarse: 2 pixels

      2 unseen patches, largest first:
        1 pixel at (-0.50, 0.00, 0.00), facing (0.00, -1.00, 0.00), in columns 1-1 and rows 0-0
        and 1 more, with 1 pixel in all

      2 coarse patches, largest first:
        1 pixel at (-1.50, 0.00, 0.00), facing (0.00, -1.00, 0.00), in columns 0-0 and rows 0-0
        and 1 more, with 1 pixel in all

      """
    expect run_command("{wall_command} --pixel-size 0.05 --patches 1")
      == CommandResult { exit_code: 1, stdout }
    expect saved_map()[..4] == [yellow, magenta, yellow, magenta]
  })
}

test "an unseen spot isn't coarse" with scenarios {
  with_panel("", () => {
    expect run_command("{panel_command} --pixel-size 0.01")
      == CommandResult { exit_code: 1, stdout: unseen_panel }
  })
}
