import math { tau }
import random { Rng }
import sim
import ./chance { pick }
import ./scenes
import ./triple { each_corner }

const square = """
  v 0 0 0
  v 2 0 0
  v 2 1 0
  v 0 1 0
  vt 0 0
  vt 1 0
  vt 1 1
  vt 0 1

  """

test "it reads a triangle and its layout" {
  model = parse("{square}f 1/1 2/2 3/3")
  expect model.vertices[2] == space.vector(2.0, 1.0, 0.0)
  flat = [FlatPoint { u: 0.0, v: 0.0 }, FlatPoint { u: 1.0, v: 0.0 }, FlatPoint { u: 1.0, v: 1.0 }]
  expect model.flat_points[..3] == flat
  expect model.triangles == [Triangle { corners: [0, 1, 2], flat: [0, 1, 2], line: 9 }]
}

test "every way to write a face gives the same triangle" {
  face = each("f 1/1/9 2/2/9 3/3/9", "f -4/-4 -3/-3 -2/-2", "\tf  1/1 2/2\t3/3 # tip\r\n")
  expect parse("{square}{face}") == parse("{square}f 1/1 2/2 3/3")
}

test "a quad becomes two triangles that face the same way" {
  model = parse("{square}f 1/1 2/2 3/3 4/4")
  expect model.triangles.map(triangle => triangle.corners) == [[0, 1, 2], [0, 2, 3]]
}

// The corners go counterclockwise around the origin of a tilted plane, at any distance from it.
test "a face's triangles all face its way and cover just its area, unless it's refused" (
  seed: u64,
) {
  var rng = random.new(seed), obj = "", face = "f", outline = List<Vector>()
  (count, is_convex) = (4 + rng.below(2) * rng.below(9), rng.below(4) == 0)
  (across, up) = (scenes.any_point(edit rng, 1.0), scenes.any_point(edit rng, 1.0))
  for i in 0..count {
    angle = tau * (F64(i) + 0.9 * rng.float()) / F64(count)
    radius = if is_convex { 1.0 } else { 0.05 + rng.float() }
    point = (across * angle.cos() + up * angle.sin()) * radius
    outline.push(point)
    obj.add("v {point.x} {point.y} {point.z}\n")
    face.add(" {i + 1}")
  }

  model = parse(obj + face) catch _ {
    expect count > 4 and not is_convex
    return
  }

  front = across.cross(up)
  area = List.filled_by(count, i => outline[i].cross(outline[(i + 1) % count]).dot(front)).sum()
  parts = surfaces_of(model).map(([a, b, c]) => (b - a).cross(c - a).dot(front))
  expect (parts.sum() - area).abs() <= 1e-9 * area
  for i, [a, b, c] in surfaces_of(model) {
    longest = max((b - a).length(), max((c - b).length(), (a - c).length()))
    expect parts[i] >= 0.0 or (count > 4 and -parts[i] / front.length() / longest <= 1e-3)
  }
}

// An outline in ten-millionths, so that its areas are exact. It goes around the middle of the unit
// square. One corner may be between its neighbors, or off their line by any amount.
fn any_outline(edit rng: Rng, count: Int) -> List<(Int, Int)> {
  (is_convex, turn) = (rng.below(2) == 0, pick(edit rng, [tau, -tau]))
  var outline = List.filled_by(count, i => {
    angle = turn * (F64(i) + 0.9 * rng.float()) / F64(count)
    radius = if is_convex { 2e6 } else { 1e5 + 2e6 * rng.float() }
    (x, y) = ((radius * angle.cos()).to_int_clamped(), (radius * angle.sin()).to_int_clamped())
    (5_000_000 + 2 * x, 5_000_000 + 2 * y)
  })

  at = rng.below(count)
  ((ax, ay), (bx, by)) = (outline[(at + count - 1) % count], outline[(at + 1) % count])
  offset = pick(edit rng, [-1, 0, 1]) * Int(10).pow(rng.below(6))
  if rng.below(4) > 0 { outline[at] = ((ax + bx) / 2 + offset, (ay + by) / 2) }
  outline
}

fn plain_fan(count: Int, hub: Int) -> List<[u32; 3]> {
  List.filled_by(count - 2, i => each_corner([0, i + 1, i + 2], step => u32((hub + step) % count)))
}

// Returns twice the area of the largest triangle that the fan turns over, or else 0.
fn worst_fold(outline: [(Int, Int)], fan: [[u32; 3]]) -> Int {
  areas = fan.map(corners => {
    [(ax, ay), (bx, by), (cx, cy)] = each_corner(corners, index => outline[index])
    (bx - ax) * (cy - ay) - (by - ay) * (cx - ax)
  })

  areas.filter(area => area.sign() != areas.sum().sign()).map(area => area.abs()).max() else 0
}

test "a face is cut from the first corner that turns nothing over, on the blade or in the layout" (
  seed: u64,
) {
  var rng = random.new(seed), obj = "", face = "f"
  count = 4 + rng.below(2) * rng.below(9)
  (surface, flat) = (any_outline(edit rng, count), any_outline(edit rng, count))
  (across, up) = (rng.below(5) - 2, rng.below(5) - 2)
  for i, (x, z) in surface {
    obj.add("v {x}e-7 {across * x + up * z}e-7 {z}e-7\nvt {flat[i].0}e-7 {flat[i].1}e-7\n")
    face.add(" {i + 1}/{i + 1}")
  }

  fans = List.filled_by(count, hub => plain_fan(count, hub))
  proper = fans.filter(fan => worst_fold(surface, fan) == 0 and worst_fold(flat, fan) == 0)
  model = parse(obj + face) catch error {
    expect proper.is_empty() and error == Error { line: 2 * count + 1, problem: :concave_face }
    return
  }

  found = model.triangles.map(triangle => triangle.corners)
  expect model.triangles.all(triangle => triangle.flat == triangle.corners)
  if proper.first() is some(first) {
    expect found == first
  } else {
    // Only rounding excuses a fold. This is a sliver that's 1 long and 0.001 thick.
    sliver = 10_000_000 * 10_000
    is_crossed_quad = count == 4 and fans.all(fan => worst_fold(surface, fan) > 0)
    expect worst_fold(flat, found) < sliver
    expect is_crossed_quad or worst_fold(surface, found) < sliver
  }
}

test "a U has no fan, and is refused" {
  outline = ["0 3", "0 0", "3 0", "3 3", "2 3", "2 1", "1 1", "1 3"].map(point => "v {point} 0\n")
  expect parse("{outline.join("")}f 1 2 3 4 5 6 7 8") fails Error {
    line: 9,
    problem: :concave_face,
  }
}

test "a quad that crosses itself or has no area is still read" {
  face = each("f 1 2 4 3", "f 1 2 2 1", "f 1 1 1 1")
  expect parse("{square}{face}").triangles.size == 2
}

// A face with these corners in the plane z = 0, and these in the layout. Returns its first
// triangle, or none if it's too concave.
fn first_cut(corners: Str, flat: Str) -> [u32; 3]? {
  var obj = "", face = "f"
  for point in flat.split_text(", ") { obj.add("vt {point}\n") }
  for i, point in corners.split_text(", ").list() {
    obj.add("v {point} 0\n")
    face.add(if flat.is_empty() { " {i + 1}" } else { " {i + 1}/{i + 1}" })
  }

  model = parse(obj.replace("vt \n", "") + face) catch Error { problem: :concave_face, .. } {
    return none
  }

  model.triangles[0].corners
}

const unit_square = "0 0, 1 0, 1 1, 0 1"
const crossed = "0 0, 1 0, 0 1, 0.9 1"

test first_cut {
  // The layout may be mirrored, and a triangle with no area isn't turned over.
  unit_square, "0 0, 0.72 0.31, 1 1, 1 0"               => [1, 2, 3]
  "0.1 0.7, 0.2 0.8, 0.3 0.9, 0 1", unit_square         => [0, 1, 2]
  "0.1 0.7, 0.2 0.8, 0.3 0.9, 1 0", unit_square         => [0, 1, 2]
  // The blade's dent calls for one diagonal, and the layout's for the other.
  "0 0, 1 1.0018, 2 2, 0 2", "0.7 0.7, 1 0, 1 1, 0 1"   => none
  "0 0, 1 1.000001, 2 2, 0 2", "0.7 0.7, 1 0, 1 1, 0 1" => [0, 1, 2]
  // A quad may cross itself on the blade, but in the layout only by rounding.
  crossed, unit_square                                  => [0, 1, 2]
  crossed, crossed                                      => none
  unit_square, crossed                                  => none
  unit_square, "0 0, 1 0, 0 1, 1 1"                     => none
  unit_square, "0 0.5, 1 0.5, 1 0.5001, 0 0.4999"       => [0, 1, 2]
  // No other face may cross itself, even if its halves are equal.
  "0 0, 1 0, 2 0, 0 1, 1 1, 2 1", ""                    => none
  // This has no width, apart from rounding.
  "0 0, 1 1e-6, 2 -1e-6, 3 0, 2 1e-6, 1 -1e-6", ""      => [0, 1, 2]
  // A notch is more than rounding, though it has little area.
  "0 0, 1 0, 1 1, 0.51 1, 0.51 0.99, 0.49 0.99, 0.49 1, 0 1", "" => none
}

// Cuts each side into pieces, and gives the outline as a face.
fn finely_cut(outline: [Vector], pieces: Int, decimals: u8 = 6) -> Text {
  var obj = "", face = "f"
  for i in 0..outline.size * pieces {
    (from, to) = (outline[i / pieces], outline[(i / pieces + 1) % outline.size])
    point = from.mix(to, F64(i % pieces) / F64(pieces))
    obj.add("v {[point.x, point.y, point.z].map(part => part.to_fixed(decimals)).join(" ")}\n")
    face.add(" {i + 1}")
  }

  obj + face
}

test "a convex face is taken, however many rounded corners its sides have" (seed: u64) {
  var rng = random.new(seed)
  (size, decimals) = pick(edit rng, [(0.01, 6), (1.0, 6), (1e4, 6), (1.0, 4), (1.0, 3)])
  pieces = pick(edit rng, [2, 3, 40])
  outline = List.filled_by(3, _ => scenes.any_point(edit rng, size))
  expect parse(finely_cut(outline, pieces, u8(decimals))).triangles.size == 3 * pieces - 2
}

test "a U is refused, at any size and however finely it's cut" {
  (size, pieces) = each((1e-3, 1), (1e6, 1), (1.0, 500))
  outline = [(0, 30), (0, 0), (30, 0), (30, 30), (16, 30), (16, 29), (14, 29), (14, 30)].map(
    ((x, y)) => space.vector(F64(x), F64(y), 0.0) * size / 30.0
  )
  expect parse(finely_cut(outline, pieces)) fails Error { problem: :concave_face, .. }
}

test "a sliver's normal goes with its triangle, in whichever piece of the file it is" {
  model = parse("{square}f 1 2 3 4\nv 1 0.500001 1e-5\nf 1 2 4\nf 1 5 3 2", each(1, 999))
  expect model.normals.keys() == [3] and model.triangles[3].corners == [0, 4, 2]
}

test "a face may have no layout" {
  model = parse("{square}{each("f 1 2 3", "f 1//1 2//1 3//1")}")
  expect model.triangles == [Triangle { corners: [0, 1, 2], flat: none, line: 9 }]
}

test "it skips a byte-order mark, colors and other statements" {
  model = parse("\u{feff}v 1 2 3 0.5 0.5 0.5\nmtllib a.mtl\no blade\nvn 0 0 1\n")
  expect model == Model { vertices: [space.vector(1.0, 2.0, 3.0)], flat_points: [], triangles: [] }
}

fn problem_with(last_line: Str) -> Problem? {
  _ = parse("{square}{last_line}") catch error {
    expect error.line == 9
    return error.problem
  }

  none
}

test problem_with {
  "v 1 2"           => :bad_vertex
  "v 1 2 nan"       => :bad_vertex
  "v 1 2 1e13"      => :bad_vertex
  "vt 0.5"          => :bad_flat_point
  "f 1/1 2/2"       => :short_face
  "f 0 1 2"         => :bad_index
  "f 1 2 5"         => :bad_index
  "f 1 2 -5"        => :bad_index
  "f 1/1 2/2 3/5"   => :bad_index
  "f 1/1 2/2 3"     => :partly_flat
  "f 1/1 2/2 3/3 4" => :partly_flat
  "# a\rf 1 2 3"    => :not_text
  "v 1 2 3 \u{0}"   => :not_text
  "surf 0 1 0 1 1"  => :unknown_line
}

test "a layout point has to be inside the square, if a face uses it" {
  stray = "{square}vt {each("1.01 0", "-0.01 0", "0 1.01", "0 -0.01")}\n"
  expect parse("{stray}f 1/1 2/2 3/3").triangles.size == 1
  expect parse("{stray}f 1/1 2/2 3/5") fails Error { line: 10, problem: :outside_layout }
}

fn surfaces_of(model: Model) -> List<[Vector; 3]> {
  model.triangles.map(triangle => each_corner(triangle.corners, vertex => model.vertices[vertex]))
}

// Each kind of damage leaves a trace, unlike a file that's cut short or has a digit changed.
test "a file with damaged lines is refused, or has all of its surfaces" (seed: u64) {
  var rng = random.new(seed), file = copy square.bytes
  for i in 0..4 {
    file.extend("# part {i}\nv {i} 5 5\nvn 0 0 1\ng part\nf 1 2 -1\n")
  }

  expected = surfaces_of(parse(file))
  starts = List.filled_by(file.size, at => at).filter(at => at == 0 or file[at - 1] == '\n')
  (line, at) = (starts[rng.below(starts.size)], rng.below(file.size))
  match rng.below(4) {
    0 => file[at..at + 1 + rng.below(file.size - at)].fill(0)
    1 => file = concat([file[..at], file[at..].replace("\n", "\r")])
    2 => file = concat([file[..line], "\u{feff}", file[line..]])
    else => if file[line] != '#' { file[line] = u8(0x80 + rng.below(0x80)) }
  }

  expect surfaces_of(parse(file) catch _ { return }) == expected
}

test "what the format has besides surfaces is skipped" {
  line = each(
    "",
    "#v",
    "vn 0 0 1",
    "vp 0.5",
    "o blade",
    "g",
    "s off",
    "usemtl paint",
    "l 1 2\r\r",
    "p 1",
    "cstype bspline",
    "curv 0 1 1 2",
    "end",
  )

  expect parse("{square}{line}\nf 1 2 3").triangles.size == 1
}

// Reads a line at a time, and splits each into words.
fn plain_parse(file: [u8]) -> Model {
  var model = Model { vertices: [], flat_points: [], triangles: [] }, line = 0
  for text in file.split('\n') {
    line += 1
    words = text.cut('#').0.words().list()
    numbers = words.map(word => word.to_float())
    {
      if words.first() == "v" {
        [_, some(x), some(y), some(z), ..] = numbers else fail Problem.bad_vertex
        if not [x, y, z].all(space.is_coordinate) { fail Problem.bad_vertex }
        model.vertices.push(space.vector(x, y, z))
      } else if words.first() == "vt" {
        [_, some(u), some(v), ..] = numbers else fail Problem.bad_flat_point
        model.flat_points.push(FlatPoint { u, v })
      } else if words.first() == "f" {
        known = Counts { vertices: model.vertices.size, flat_points: model.flat_points.size }
        corners = words[1..].map(word => parse_corner(word, known, model.flat_points))
        var faces = Faces {}
        faces.add(corners, model, line)
        model.append(faces)
      } else if words.first() is some(keyword) and keyword != "vn" {
        fail Problem.unknown_line
      }
    } catch problem {
      fail Error { line, problem }
    }
  }

  model
}

// Most lines are valid, so that a problem often comes late.
fn any_line() -> Text {
  keyword = sim.one_of(["v", "vt", "f", "f", " v", "\u{c}f", "vn", "#v", "fo", ""])
  usual = if keyword.ends_with("f") {
    sim.one_of([
      ["1", "2", "-1", "+3"],
      ["1/1", "02/4", "-2/-1", "4/3/9"],
      ["1//7", "2/", "3", "4"],
    ])
  } else {
    ["0", "0.25", "1.000000", "1e-1"]
  }

  odd = [
    "", "#", "1#", "-0.0", "5/5", "6", "0", "x", "1.5", "1e13", "/", "1/x", "99999999999999999999",
  ]
  var line = copy keyword
  for _ in 0..3 + Sim.below(2) {
    line.add(sim.one_of([" ", " ", "\t", "  "]))
    line.add(if Sim.below(12) == 0 { sim.one_of(odd) } else { sim.one_of(usual) })
  }

  line + sim.one_of(["\n", "\r\n", " # note\n"])
}

test "a file that's read in pieces gives what a plain reading does" (lines: u8, piece_size: u8) {
  var file: Text = square
  for _ in 0..lines % 12 { file.add(any_line()) }
  expected = plain_parse(file) catch error {
    _ = parse(file, piece_size) catch found {
      expect found == error
      return
    }

    panic("it should have failed")
  }

  expect parse(file, piece_size) == expected
}
