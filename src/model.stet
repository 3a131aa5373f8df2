// The blade's triangles and their flattened layout, read from a Wavefront OBJ file.

// No file, however damaged, can crash the reader.
must not panic

import parallel
import ./fan { Polygon }
import ./space { Vector }

// A place in the flattened layout. u runs from left to right, and v from bottom to top.
pub data FlatPoint { u: F64, v: F64 }

pub fn FlatPoint.is_in_square(self) -> Bool { 0.0 <= @u <= 1.0 and 0.0 <= @v <= 1.0 }

pub fn FlatPoint.in_space(self) -> Vector { space.vector(@u, @v, 0.0) }

pub data Triangle {
  corners: [u32; 3],  // Indexes of vertices, counterclockwise as seen from the front.
  // Indexes of flat points. With none, it isn't mapped, but still blocks the view.
  flat: [u32; 3]?,
  line: Int,  // Where the file has it, for messages.
}

pub data Model {
  vertices: List<Vector>,
  flat_points: List<FlatPoint>,
  triangles: List<Triangle>,
  // The way that a triangle faces, by its index, if it's a sliver whose corners can't be trusted.
  normals: Map<Int, Vector> = Map(),
}

pub table Problem | message: Str {
  bad_vertex      | "a vertex needs three numbers, each from -1e12 to 1e12"
  bad_flat_point  | "a layout point needs two numbers"
  short_face      | "a face needs at least three corners"
  bad_index       | "a face names a vertex or a layout point that no earlier line gives"
  partly_flat     | "only some corners of this face have a layout point"
  outside_layout  | "a face uses a layout point outside the square from 0 to 1"
  concave_face    | "this face is too concave, and has to be cut into triangles"
  not_text        | "this line has a zero byte, or a CR with no LF"
  unknown_line    | "this kind of line can't be read, and only f lines can give a surface"
}

pub data Error { line: Int, problem: Problem }

Error is Shown {
  fn text(self) -> Text { "line {@line}: {@problem.message}" }
}

// Each core reads a piece of the file at a time, of about this many bytes.
const usual_piece_size = 1 << 18

// Reads the v, vt and f lines, and only skips a line that's known to hold no surface.
pub fn parse(file: [u8], piece_size: Size = usual_piece_size) -> Model {
  pieces = whole_lines(file.strip_prefix("\u{feff}") else file, piece_size)

  // A face's numbers depend on how many points came before it, so those are read first.
  var model = Model { vertices: [], flat_points: [], triangles: [] }
  var spans = List<Span>()
  for piece in take parallel.map(pieces, read_points) {
    spans.push(Span {
      vertices_before: model.vertices.size,
      flat_points_before: model.flat_points.size,
      problem: piece.problem,
    })

    model.vertices.extend(piece.vertices)
    model.flat_points.extend(piece.flat_points)
    if piece.problem is not none { break }
  }

  faces = parallel.filled_by(spans.size, index => read_faces(pieces[index], spans[index], model))

  for part in faces { model.append(part) }
  model
}

// The triangles of some faces, and the normals of the slivers among them, by their indexes here.
data Faces { triangles: List<Triangle> = [], normals: List<(Size, Vector)> = [] }

fn Model.append(edit self, faces: Faces) {
  for (index, normal) in faces.normals { @normals[@triangles.size + index] = normal }
  @triangles.extend(faces.triangles)
}

data Piece { text: [u8], lines_before: Size }

fn whole_lines(file: [u8], piece_size: Size) -> List<Piece> {
  var pieces = List<Piece>(), rest = file, lines_before = 0
  while rest.size > piece_size and rest[piece_size..].find('\n') is some(more) {
    text = rest[..piece_size + more]
    pieces.push(Piece { text, lines_before })
    lines_before += text.count(byte => byte == '\n') + 1
    rest = rest[text.size + 1..]
  }

  pieces.push(Piece { text: rest, lines_before })
  pieces
}

// A piece's points, as far as the first line that has a problem.
data Points {
  vertices: List<Vector> = [],
  flat_points: List<FlatPoint> = [],
  problem: Error? = none,
}

// How many of each the file has had so far.
data Counts { vertices: Int, flat_points: Int } where vertices >= 0, flat_points >= 0

data Span { vertices_before: Size, flat_points_before: Size, problem: Error? }

type Keyword = vertex | flat_point | face | other

// Returns what a line gives, and the rest of it.
inline fn statement(line: [u8]) -> (Keyword, [u8]) {
  text = line.trim_start()
  match text {
    ['v', 't', ..] if ends_word(text[2..]) => (:flat_point, text[2..])
    ['v', ..] if ends_word(text[1..]) => (:vertex, text[1..])
    ['f', ..] if ends_word(text[1..]) => (:face, text[1..])
    else => (:other, text)
  }
}

inline fn ends_word(rest: [u8]) -> Bool { rest.is_empty() or rest[0].is_space() or rest[0] == '#' }

// The format's other statements that give no surface: comments, normals, groups and materials, and
// lines and curves, which have no thickness.
const skipped: List<Text> = [
  "", "vn", "o", "g", "s", "mg", "mtllib", "usemtl", "maplib", "usemap", "lod", "bevel", "c_interp",
  "d_interp", "shadow_obj", "trace_obj", "p", "l", "vp", "cstype", "deg", "bmat", "step", "curv",
  "curv2", "parm", "sp", "end", "ctech", "stech",
]

fn is_skipped(line: [u8]) -> Bool {
  keyword = line.cut('#').0.words().first() else ""
  skipped.any(word => word.bytes == keyword)
}

// A line with one of these inside it may have swallowed others.
const signs_of_damage = ascii_set("\u{0}\r")

fn read_points(piece: Piece) -> Points {
  var points = Points {}
  for index, line in piece.text.split('\n') {
    {
      if line.trim().find_in(signs_of_damage) is not none { fail Problem.not_text }
      match statement(line) {
        (:vertex, rest) => points.vertices.push(parse_vertex(rest) else fail Problem.bad_vertex)
        (:flat_point, rest) =>
          points.flat_points.push(parse_flat_point(rest) else fail Problem.bad_flat_point)
        (:face, _) => {}
        (:other, _) => if not is_skipped(line) { fail Problem.unknown_line }
      }
    } catch problem {
      points.problem = Error { line: piece.lines_before + index + 1, problem }
      break
    }
  }

  points
}

// Takes a model that only has its points so far.
fn read_faces(piece: Piece, span: Span, model: Model) -> Faces {
  var faces = Faces {}, corners = List<Corner>()
  var known = Counts { vertices: span.vertices_before, flat_points: span.flat_points_before }
  for index, line in piece.text.split('\n') {
    number = piece.lines_before + index + 1
    if span.problem is some(error) and error.line == number { fail error }

    match statement(line) {
      (:vertex, _) => known.vertices += 1
      (:flat_point, _) => known.flat_points += 1
      (:face, rest) => {
        {
          read_corners(rest, known, model.flat_points, edit corners)
          faces.add(corners, model, number)
        } catch problem {
          fail Error { line: number, problem }
        }
      }
      (:other, _) => {}
    }
  }

  faces
}

// Some programs write a weight or a color after the coordinates.
fn parse_vertex(text: [u8]) -> Vector? {
  var words = text.cut('#').0.words()
  x = try parse_coordinate(try words.next())
  y = try parse_coordinate(try words.next())
  space.vector(x, y, try parse_coordinate(try words.next()))
}

fn parse_coordinate(word: [u8]) -> F64? {
  number = try word.to_float()
  if space.is_coordinate(number) { number } else { none }
}

fn parse_flat_point(text: [u8]) -> FlatPoint? {
  var words = text.cut('#').0.words()
  u = try (try words.next()).to_float()
  FlatPoint { u, v: try (try words.next()).to_float() }
}

// One corner of a face, as in 7/12/3.
data Corner { vertex: u32, flat: u32? }

fn read_corners(text: [u8], known: Counts, flat_points: [FlatPoint], edit out: List<Corner>) {
  out.clear()
  for word in text.cut('#').0.words() { out.push(parse_corner(word, known, flat_points)) }
}

inline fn parse_corner(word: [u8], known: Counts, flat_points: [FlatPoint]) -> Corner {
  (vertex_word, rest) = word.cut('/')
  vertex = parse_index(vertex_word, known.vertices) else fail Problem.bad_index
  flat_word = (rest else "").cut('/').0
  if flat_word.is_empty() { return Corner { vertex, flat: none } }

  flat = parse_index(flat_word, known.flat_points) else fail Problem.bad_index
  point = flat_points.get(flat) else fail Problem.bad_index
  if not point.is_in_square() { fail Problem.outside_layout }
  Corner { vertex, flat }
}

// OBJ counts from 1, or backward from the latest item if the number is negative.
fn parse_index(word: [u8], count: Int) -> u32? {
  require count >= 0
  claim if result is some(index) { index < count }

  number = try word.to_int()
  if number == 0 or not -count <= number <= count { return none }
  u32.of(if number > 0 { number - 1 } else { count + number })
}

// A face with more than three corners becomes a fan of triangles.
fn Faces.add(edit self, corners: [Corner], model: Model, line: Int) {
  if corners.size < 3 { fail Problem.short_face }

  if corners is [a, b, c] {
    @triangles.push(triangle_of([a, b, c], line))
    return
  }

  (points, flat_points) = points_of(corners, model)
  surface = Polygon.on_blade(points)
  hub = fan.hub_of(surface, Polygon.in_layout(flat_points)) else fail Problem.concave_face
  for i in 2..corners.size {
    if surface.normal_of_sliver(fan.triangle(points, hub, i)) is some(normal) {
      @normals.push((@triangles.size, normal))
    }

    @triangles.push(triangle_of(fan.triangle(corners, hub, i), line))
  }
}

inline fn triangle_of(corners: [Corner; 3], line: Int) -> Triangle {
  [a, b, c] = corners
  flat: [u32; 3]? = match (a.flat, b.flat, c.flat) {
    (some(first), some(second), some(third)) => [first, second, third]
    (none, none, none) => none
    else => fail Problem.partly_flat
  }

  Triangle { corners: [a.vertex, b.vertex, c.vertex], flat, line }
}

// Returns where the corners are on the blade, and in the layout. A face with no layout is given one
// with no area, which no fan turns over.
fn points_of(corners: [Corner], model: Model) -> (List<Vector>, List<Vector>) {
  claim if succeeds {
    result.0.size == corners.size and result.1.size == corners.size
  }

  var points = List.filled(corners.size, space.cube(0.0)), flat_points = copy points
  has_layout = corners.all(corner => corner.flat is not none)
  for i, corner in corners {
    points[i] = model.vertices.get(corner.vertex) else fail Problem.bad_index
    if has_layout and corner.flat is some(flat) {
      flat_points[i] = (model.flat_points.get(flat) else fail Problem.bad_index).in_space()
    }
  }

  (points, flat_points)
}
