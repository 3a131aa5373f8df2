// A map that leaves out too much of the blade is refused.
import random { Rng }
import server/scenarios
import ../chance { pick }
import ../fixtures { first_quad }
import ../main { all_missed, front, left_out, refusal, run_on_model, with_wall }

// A sheet that's 4 wide goes back from the front's top edge, in strips that come in any order. It
// has no spots, in one of several ways. Returns its points and its faces.
fn any_unmapped_sheet(edit rng: Rng, depth: F64) -> (Text, Text) {
  strips = pick(edit rng, [1, 7, 600])
  height: F64? = pick(edit rng, [none, 0.0, 1e-9, 1e-6 * depth, 1e-3 * min(depth, 1.0)])

  // With area in the layout, it's blade even if it shares no vertex.
  first = if (height else 0.0) > 0.0 and rng.below(2) == 0 { 5 } else { 3 }
  var points = "", faces = List<Text>()
  for i in 0..=strips {
    share = F64(i) / F64(strips)
    (y, v) = (depth * share, 0.98 + (height else 0.0) * share)
    points.add("v 4 {y} 1.5\nv 0 {y} 1.5\nvt 1 {v}\nvt 0 {v}\n")
    if i == 0 { continue }

    near = if i == 1 { first } else { 3 + 2 * i }
    corners = [(near + 1, 4), (near, 3), (5 + 2 * i, 5), (6 + 2 * i, 6)].map(((vertex, flat)) => {
      if height is none { "{vertex}" } else { "{vertex}/{flat + 2 * i}" }
    })

    faces.push("f {corners.join(" ")}\n")
  }

  rng.shuffle(edit faces)
  (points, faces.join(""))
}

test "a back that has lost its layout is refused" with scenarios {
  back = "v 0 0.3 1.1\nv 4 0.3 1.1\nv 0 0.6 0.7\nv 4 0.6 0.7\n"
  with_wall("", () => {
    expect run_on_model("{front.points()}{back}{first_quad}f 5 6 8 7\nf 4 3 6 5\n", 16, 16)
      == left_out("40.00", 14)
  })
}

test "a back that lies between two rows is refused, until the map is larger" with scenarios {
  back = "v 0 0.2 0.5\nv 2 0.2 0.5\nv 2 0.2 1.5\nv 0 0.2 1.5\n"
  obj =
    "{front.points()}{back}vt 0 0.98\nvt 1 0.98\nvt 1 1\nvt 0 1\n{first_quad}f 6/5 5/6 8/7 7/8\n"
  with_wall("", () => {
    expect run_on_model(obj, 16, 16) == left_out("25.00", 18)
    expect run_on_model(obj, 16, 64) == all_missed(
      "976 pixels",
      """

        2 unseen patches, largest first:
          960 pixels at (1.88, 0.00, 0.76), facing (0.00, -1.00, 0.00), in columns 0-15 and rows 4-63
          16 pixels at (1.06, 0.20, 1.11), facing (0.00, 1.00, 0.00), in columns 0-15 and rows 0-0
        """,
    )
  })
}

test "a scrap of the blade may be left out, and so may a tower that touches it" with scenarios {
  others = "v 4 0.004 0\nv 0 0 0\nv 0 0 1.5\nv 0 9 0\n"
  with_wall("", () => {
    expect run_on_model("{front.points()}{others}{first_quad}f 2 5 3\nf 6 7 8\n", 16, 16)
      == all_missed(
        "240 pixels",
        """
          not checked: 2 triangles with no area in the layout

          1 unseen patch, largest first:
            240 pixels at (1.88, 0.00, 0.75), facing (0.00, -1.00, 0.00), in columns 0-15 and rows 1-15
          """,
      )
  })
}

test "a mesh that's finer than the map isn't left out" with scenarios {
  var obj = ""
  for j in 0..4 {
    for i in 0..4 {
      obj.add("v {i} 0 {j}\nvt {F64(3 * i) / 10.0} {F64(32 * j) / 100.0}\n")
      if i > 0 and j > 0 { obj.add("f -6/-6 -5/-5 -1/-1 -2/-2\n") }
    }
  }

  with_wall("", () => {
    expect run_on_model(obj, 1, 1) == all_missed(
      "1 pixel",
      """

        1 unseen patch, largest first:
          1 pixel at (1.67, 0.00, 1.56), facing (0.00, -1.00, 0.00), in columns 0-0 and rows 0-0
        """,
    )
  })
}

test "what's joined to a face that only has area in the layout is still blade" with scenarios {
  back = "v 0 0.3 0\nv 4 0.3 0\nv 0 0.3 1\nvt 0 0.95\nvt 1 0.95\nvt 1 1\n"
  with_wall("", () => {
    expect run_on_model("{front.points()}{back}{first_quad}f 5/5 6/6 6/7\nf 6 5 7\n", 16, 16)
      == left_out("25.00", 17)
  })
}

test "the model's other errors come before what's left out" with scenarios {
  (rest, message) = each(
    ("{first_quad}f 1/1 2/2 3/3", "the faces on lines 11 and 12 overlap in the layout"),
    ("vt 0.01 0\nvt 0 0.01\nf 1/1 2/5 3/6", "its layout covers no pixel of the map"),
    ("{first_quad}f 1 2", "line 12: a face needs at least three corners"),
  )

  with_wall("", () => {
    expect run_on_model("{front.points()}v 0 9 0\nf 1 2 5\n{rest}", 16, 16)
      == refusal("blade.obj: {message}")
  })
}

test "there's no verdict just if over 0.1% has no spots, however that's cut" (seed: u64)
    with scenarios {
  var rng = random.new(seed)
  share = pick(edit rng, [0.000_99, 0.001_01, 0.002 * rng.float(), 0.9 * rng.float()])
  (points, faces) = any_unmapped_sheet(edit rng, 1.5 * share / (1.0 - share))
  tower = "v 0 9 0\nv 99 9 0\nv 0 9 99\nf -3 -2 -1\n"
  before = "{front.points()}{points}{tower}"
  with_wall("", () => {
    result = run_on_model("{before}{faces}{first_quad}", 16, 16)
    if share > 0.001 {
      expect result == left_out((100.0 * share).to_fixed(2), before.count("\n") + 1)
    } else {
      expect result.exit_code == 1
    }
  })
}
