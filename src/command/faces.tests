// Faces that overlap, are dented, have no area or can't be read.
import server/scenarios { CommandResult, run_command, write_file }
import ../fixtures { first_quad, square_layout }
import ../main {
  all_missed, all_seen, clear, far_camera, front, header, left_camera, panel_command, plan_command,
  refusal, right_camera, run_on_model, saved_map, wall, wall_command, with_panel, with_wall,
}
import ../pictures { blue, magenta }

const airfoil_cap: [u8] = embed "../../test/data/cap.obj"

// Its second corner is on a straight side, but off that side in the layout.
const straight_side = """
  v 0 0 0
  v 2 0 0
  v 4 0 0
  v 4 0 1.5
  v 0 0 1.5
  vt 0 0.2
  vt 0.5 0
  vt 1 0.2
  vt 1 1
  vt 0 1
  f 1/1 2/2 3/3 4/4 5/5
  """

// The front's points, with its right side closed down to this height.
fn tapered(tip_height: F64) -> Text {
  "v 0 0 0\nv 4 0 0.75\nv 4 0 {0.75 + tip_height}\nv 0 0 1.5\n"
    + "vt 0 0\nvt 1 0\nvt 1 0.9375\nvt 0 0.9375\n"
}

test "a finely cut back that shares the front's layout is refused" with scenarios {
  var obj = wall.obj()
  for i in 0..=20 {
    (z, v) = (F64(i) / 20.0 - 0.5, 0.5 + F64(i) / 40.0)
    obj.add("v 2 0.1 {z}\nv -2 0.1 {z}\nvt 1 {v}\nvt 0 {v}\n")
    if i > 0 { obj.add("f -4/-4 -3/-3 -1/-1 -2/-2\n") }
  }

  with_wall(left_camera + right_camera, () => {
    write_file("blade.obj", obj)
    expect run_command(wall_command)
      == refusal("blade.obj: the faces on lines 9 and 63 overlap in the layout")
  })
}

test "a quad with a slight dent is seen from its front, and not from its back" with scenarios {
  obj = "v -1 0 -1\nv -0.0009 0 0.0009\nv 1 0 1\nv -1 0 1\n{square_layout}{first_quad}"
  with_wall("", () => {
    expect run_on_model(obj, 9, 9) == all_missed(
      "81 pixels",
      """

        1 unseen patch, largest first:
          81 pixels at (-0.50, 0.00, 0.50), facing (0.00, -1.00, 0.00), in columns 0-8 and rows 0-8
        """,
    )

    for (pose, seen) in [("0,4,0,180", 0), ("0,-4,0,0", 81)] {
      write_file("cameras.csv", "{header}photos/left.png,{pose},0,0,8")
      expect run_on_model(obj, 9, 9).stdout.contains("\nseen:   {seen} pixels")
    }
  })
}

test "a square whose layout is dented is mapped" with scenarios {
  obj = "v -1 0 -1\nv 1 0 -1\nv 1 0 1\nv -1 0 1\nvt 0 0\nvt 0.31 0.72\nvt 1 1\nvt 0 1\n{first_quad}"
  with_wall("", () => {
    expect run_on_model(obj, 9, 9) == all_missed(
      "24 pixels",
      """

        1 unseen patch, largest first:
          24 pixels at (0.79, 0.00, -0.85), facing (0.00, -1.00, 0.00), in columns 0-7 and rows 0-7
        """,
    )
  })
}

test "a face whose own triangles overlap in the layout is too concave" with scenarios {
  (obj, height) = each(
    // This goes around twice, so no triangle is turned over.
    ("{wall.points()}f 1/1 2/2 3/3 1/1 2/2 3/3", 16),
    // This crosses itself, on the blade and in the layout.
    ("{wall.points()}f 1/1 2/2 4/4 3/3", 16),
    // This only folds by rounding, but the map is so large that it matters.
    ("{wall.vertices()}vt 0 0.5\nvt 1 0.5\nvt 0 0.5001\nvt 1 0.5001\n{first_quad}", 65_536),
  )

  with_wall("", () => {
    expect run_on_model(obj, 16, height)
      == refusal("blade.obj: line 9: this face is too concave, and has to be cut into triangles")
  })
}

test "a U is too concave, even if it has no layout" with scenarios {
  outline = [(0, 3), (0, 0), (3, 0), (3, 3), (2, 3), (2, 1), (1, 1), (1, 3)]
  vertices = outline.map(((x, z)) => "v {x} 9 {z}\n").join("")
  with_wall("", () => {
    expect run_on_model("{front.obj()}{vertices}f 5 6 7 8 9 10 11 12\n", 16, 16)
      == refusal("blade.obj: line 18: this face is too concave, and has to be cut into triangles")
  })
}

test "a cambered airfoil's cap is mapped" with scenarios {
  with_wall("", () => {
    expect run_on_model(airfoil_cap.utf8_lossy(), 400, 400) == all_missed(
      "15,957 pixels",
      """

        3 unseen patches, largest first:
          15,955 pixels at (0.49, 0.00, 0.04), facing (0.00, -1.00, 0.00), in columns 0-391 and rows 150-221
          1 pixel at (0.98, 0.00, 0.01), facing (0.00, -1.00, 0.00), in columns 393-393 and rows 197-197
          1 pixel at (0.99, 0.00, 0.00), facing (0.00, -1.00, 0.00), in columns 396-396 and rows 198-198
        """,
    )
  })
}

test "a triangle with no area is in no count, patch or plan, though a thin one is" with scenarios {
  (obj, count, z, place) = each(
    (tapered(0.0) + first_quad, 120, "0.40", "0-14 and rows 1-15"),
    ("{straight_side}", 208, "0.74", "0-15 and rows 0-12"),
    (tapered(0.001) + first_quad, 240, "0.40", "0-15 and rows 1-15"),
  )

  with_panel("", () => {
    write_file("blade.obj", obj)
    expect run_command(plan_command()) == all_missed(
      "{count} pixels",
      """
        coarse: 0 pixels

        1 unseen patch, largest first:
          {count} pixels at (1.88, 0.00, {z}), facing (0.00, -1.00, 0.00), in columns {place}

        plan: 1 photo, leaving 0 pixels unseen or coarse
        """,
    )
  })
}

test "a face with such a triangle passes, and that part is transparent" with scenarios {
  (obj, count) = each((tapered(0.0) + first_quad, 120), ("{straight_side}", 208))
  with_panel(far_camera, () => {
    write_file("blade.obj", obj)
    expect run_command(panel_command)
      == CommandResult { stdout: "Every spot was seen.\n{all_seen(count)}" }
    expect saved_map().filter(color => color != clear) == List.filled(count, blue)
  })
}

test "a whole face with no area has no spots either" with scenarios {
  with_wall("", () => {
    expect run_on_model("{tapered(0.0)}f 1/1 2/2 4/4\nf 2/2 2/3 4/4\n", 16, 16) == all_missed(
      "120 pixels",
      """

        1 unseen patch, largest first:
          120 pixels at (1.88, 0.00, 1.10), facing (0.00, -1.00, 0.00), in columns 0-14 and rows 1-15
        """,
    )
  })
}

test "a model with no area covers no pixel" with scenarios {
  with_wall("", () => {
    expect run_on_model("{front.points()}v 2 0 0\nf 1/1 5/2 2/3\n", 16, 16)
      == refusal("blade.obj: its layout covers no pixel of the map")
  })
}

// Each has a panel that hides the wall, but in a form that the reader can't use.
test "a triangle with no area may not overlap another in the layout" with scenarios {
  with_wall("", () => {
    expect run_on_model("{front.obj()}f 1/1 2/2 2/3\n", 16, 16)
      == refusal("blade.obj: the faces on lines 9 and 10 overlap in the layout")
  })
}

// Both faces reach just past the centers of column 2.
test "a pixel that such a triangle keeps in a slight overlap is transparent" with scenarios {
  points = "vt 0 0\nvt 0.502 0\nvt 0.502 1\nvt 0.498 0\nvt 1 0\nvt 1 1\nvt 0.498 1\n"
  faces = "f 1/1 1/2 4/3\nf 1/4 2/5 3/6 4/7\n"
  with_wall("", () => {
    expect run_on_model(front.vertices() + points + faces, 5, 3) == all_missed(
      "6 pixels",
      """

        1 unseen patch, largest first:
          6 pixels at (1.61, 0.00, 0.75), facing (0.00, -1.00, 0.00), in columns 3-4 and rows 0-2
        """,
    )
    expect saved_map() == [clear, clear, clear, magenta, magenta].repeat(3)
  })
}

test "a model isn't surveyed without a part that couldn't be read" with scenarios {
  corners = "v -9 -0.5 -9\nv 9 -0.5 -9\nv 9 -0.5 9\nv -9 -0.5 9\n"
  (panel, line) = each(
    ("{corners}{"\u{0}".repeat(10)}", 14),
    ("{corners}surf 0 1 0 1 5 6 8 7\n", 14),
    ("{corners}f 5 6 7 8\n".replace("\n", "\r"), 10),
  )

  with_wall(left_camera + right_camera, () => {
    write_file("blade.obj", wall.obj() + panel)
    result = run_command(wall_command)
    expect result.exit_code == 2 and result.stderr.starts_with("blademap: blade.obj: line {line}: ")
  })
}
