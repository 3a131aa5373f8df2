// The blade's triangles and their flattened layout, read from a Wavefront OBJ file.

// No file, however damaged, can crash the reader.
must not panic

import ./space { Vector }

// A place in the flattened layout. u runs from left to right, and v from bottom to top.
pub data FlatPoint { u: F64, v: F64 }

pub data Triangle {
  corners: [u32; 3],      // Indexes of vertices, counterclockwise as seen from the front.
  flat: [FlatPoint; 3]?,  // A triangle that has no layout isn't mapped, but still blocks the view.
  line: Int,              // Where the file has it, for messages.
}

pub data Model { vertices: List<Vector>, triangles: List<Triangle> }

pub table Problem | message: Str {
  bad_vertex      | "a vertex needs three numbers, each from -1e12 to 1e12"
  bad_flat_point  | "a layout point needs two numbers"
  short_face      | "a face needs at least three corners"
  bad_index       | "a face names a vertex or a layout point that no earlier line gives"
  partly_flat     | "only some corners of this face have a layout point"
  outside_layout  | "a face uses a layout point outside the square from 0 to 1"
}

pub data Error { line: Int, problem: Problem }

Error is Shown {
  fn text(self) -> Text { "line {@line}: {@problem.message}" }
}

// One corner of a face, as in 7/12/3.
data Corner { vertex: u32, flat: FlatPoint? }

// Reads the v, vt and f lines. The rest, such as normals and materials, don't affect coverage.
pub fn parse(file: [u8]) -> Model {
  var model = Model { vertices: [], triangles: [] }
  var flat_points = List<FlatPoint>(), line = 0
  for text in (file.strip_prefix("\u{feff}") else file).split('\n') {
    line += 1
    words = text.cut('#').0.words().list()
    keyword = words.first() else continue
    {
      if keyword == "v" {
        model.vertices.push(parse_vertex(words[1..]) else fail Problem.bad_vertex)
      } else if keyword == "vt" {
        flat_points.push(parse_flat_point(words[1..]) else fail Problem.bad_flat_point)
      } else if keyword == "f" {
        corners = words[1..].map(word => parse_corner(word, model.vertices.size, flat_points))
        model.add_face(corners, line)
      }
    } catch problem {
      fail Error { line, problem }
    }
  }

  model
}

// Some programs write a weight or a color after the coordinates.
fn parse_vertex(words: [[u8]]) -> Vector? {
  [x, y, z, ..] = words else return none
  space.vector(try parse_coordinate(x), try parse_coordinate(y), try parse_coordinate(z))
}

fn parse_coordinate(word: [u8]) -> F64? {
  number = try word.to_float()
  if space.is_coordinate(number) { number } else { none }
}

fn parse_flat_point(words: [[u8]]) -> FlatPoint? {
  [u, v, ..] = words else return none
  FlatPoint { u: try u.to_float(), v: try v.to_float() }
}

fn parse_corner(word: [u8], vertex_count: Size, flat_points: [FlatPoint]) -> Corner {
  (vertex_word, rest) = word.cut('/')
  vertex = parse_index(vertex_word, vertex_count) else fail Problem.bad_index
  flat_word = (rest else "").cut('/').0
  if flat_word.is_empty() { return Corner { vertex, flat: none } }

  flat = flat_points[parse_index(flat_word, flat_points.size) else fail Problem.bad_index]
  if not (0.0 <= flat.u <= 1.0 and 0.0 <= flat.v <= 1.0) { fail Problem.outside_layout }
  Corner { vertex, flat }
}

// OBJ counts from 1, or backward from the latest item if the number is negative.
fn parse_index(word: [u8], count: Size) -> u32? {
  claim if result is some(index) { index < count }

  number = try word.to_int()
  if number == 0 or not -count <= number <= count { return none }
  u32.of(if number > 0 { number - 1 } else { count + number })
}

// A face with more than three corners becomes a fan of triangles.
fn Model.add_face(edit self, corners: [Corner], line: Int) {
  if corners.size < 3 { fail Problem.short_face }

  for i in 2..corners.size {
    (a, b, c) = (corners[0], corners[i - 1], corners[i])
    flat: [FlatPoint; 3]? = match (a.flat, b.flat, c.flat) {
      (some(first), some(second), some(third)) => [first, second, third]
      (none, none, none) => none
      else => fail Problem.partly_flat
    }

    @triangles.push(Triangle { corners: [a.vertex, b.vertex, c.vertex], flat, line })
  }
}
