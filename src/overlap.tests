import random { Rng }
import ./chance { pick }
import ./layout { Layout }
import ./model

const side = 80

// A band of the layout, from `near` to `far` pixels past the map's middle in one direction, and 20
// pixels long in the other. It's cut into this many strips.
fn sheet(angle: F64, near: F64, far: F64, strips: Int) -> Text {
  var obj = ""
  for i in 0..=strips {
    across = near + (far - near) * F64(i) / F64(strips)
    for along in [-10.0, 10.0] {
      u = 0.5 + (across * angle.cos() - along * angle.sin()) / F64(side)
      v = 0.5 + (across * angle.sin() + along * angle.cos()) / F64(side)
      obj.add("v {across} {along} 0\nvt {u} {v}\n")
    }

    if i > 0 { obj.add("f -4/-4 -2/-2 -1/-1 -3/-3\n") }
  }

  obj
}

// Lays out two sheets that overlap by this many pixels, at any angle, and each cut in any way.
fn two_sheets(edit rng: Rng, depth: F64) -> Layout {
  angle = pick(edit rng, [0.0, 45.0, 90.0, 360.0 * rng.float()]).to_radians()
  seam = pick(edit rng, [0.5, -16.0, 30.0 * rng.float() - 15.0])
  first = sheet(angle, seam - 4.0, seam + depth / 2.0, pick(edit rng, [1, 7, 100, 400]))
  second = sheet(angle, seam - depth / 2.0, seam + 4.0, pick(edit rng, [1, 7, 100, 400]))
  Layout(model.parse(first + second), side, side)
}

test "sheets that share whole pixels are refused, however finely they're cut" (seed: u64) {
  var rng = random.new(seed)
  depth = 2.0 + 4.0 * rng.float()
  expect two_sheets(edit rng, depth) fails Overlap { .. }
}

test "sheets that overlap by up to 1/16 of a pixel are accepted" (seed: u64) {
  var rng = random.new(seed)
  depth = pick(edit rng, [1.0, rng.float()]) / 16.0
  expect two_sheets(edit rng, depth).spot_count() > 100
}
