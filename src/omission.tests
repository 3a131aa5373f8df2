import random { Rng }
import ./chance { pick }
import ./layout { Layout }
import ./plain_survey

// Takes a first triangle with a spot, and then others with none.
fn omission_in(obj: Str) -> Omission? {
  blade = model.parse(obj)
  find(blade, List.filled_by(blade.triangles.size, index => index == 0))
}

// Two triangles with a corner in common. Their areas are in the ratio of their widths.
fn pair(widths: (Int, Int), second_face: Str) -> Text {
  vertices = "v 0 0 0\nv {widths.0} 0 0\nv 0 0 1\nv -{widths.1} 0 0\nv 0 0 -1\n"
  "{vertices}vt 0 0\nvt 0.59375 0\nvt 0 1\nvt 0.03125 0\nvt 0.03124 0\nf 1/1 2/2 3/3\n{second_face}"
}

test "just 0.1% may be left out" {
  expect omission_in(pair((999, 1), "f 1 4 5"))?.is_too_large() == false
  expect omission_in(pair((998, 1), "f 1 4 5"))?.is_too_large() == true
}

test "a triangle with just a tenth of its share of the layout isn't left out" {
  expect omission_in(pair((1, 1), "f 1/1 4/4 5/3")) is none
  expect omission_in(pair((1, 1), "f 1/1 4/5 5/3")) == Omission { share: 0.5, line: 12 }
}

test "a tower isn't blade if its layout is a point or a line" {
  points = each("vt 0 0\nvt 0 0\nvt 0 0", "vt 0.1 0.7\nvt 0.2 0.8\nvt 0.3 0.9")
  tower = "v 0 9 0\nv 9 9 0\nv 0 9 9\n{points}\nf -3/-3 -2/-2 -1/-1"
  expect omission_in(pair((1, 1), tower)) is none
}

test "a triangle that loses its only pixel to an earlier one has no spot" {
  vertices = "v 0 0 0\nv 1 0 0\nv 0 0 1\n"
  points = "vt 0 0\nvt 0.501 0\nvt 0.501 1\nvt 0 1\nvt 0.499 0\nvt 0.502 0\nvt 0.5 1\n"
  blade = model.parse("{vertices}{points}f 1/1 2/2 3/3 1/4\nf 1/5 3/6 2/7")
  expect Layout(blade, 1, 1).omission == Omission { share: 0.5, line: 12 }
}

// Triangles among a few points, so that some are joined and some have no area. The points are on a
// grid, where the areas in the layout are exact.
fn any_triangles(edit rng: Rng) -> Text {
  var obj = ""
  for _ in 0..24 {
    obj.add("v {rng.below(99)} {rng.below(9)} {rng.below(3)}\n")
    obj.add("vt {F64(rng.below(65)) / 64.0} {F64(rng.below(5)) / pick(edit rng, [4.0, 256.0])}\n")
  }

  for _ in 0..rng.below(14) {
    has_layout = rng.below(3) == 0
    corners = List.filled_by(3, _ => {
      if has_layout { "{1 + rng.below(24)}/{1 + rng.below(24)}" } else { "{1 + rng.below(24)}" }
    })

    obj.add("f {corners.join(" ")}\n")
  }

  obj
}

test "it finds what a plain reading of the rule does" (seed: u64) {
  var rng = random.new(seed)
  blade = model.parse(any_triangles(edit rng))
  has_spot = List.filled_by(blade.triangles.size, _ => rng.below(3) == 0)
  (found, expected) = (find(blade, has_spot), plain_survey.omission_of(blade, has_spot))
  expect found?.line == expected?.line
  expect ((found?.share else 0.0) - (expected?.share else 0.0)).abs() < 1e-12
}
