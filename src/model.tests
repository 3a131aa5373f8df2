const square = """
  v 0 0 0
  v 2 0 0
  v 2 1 0
  v 0 1 0
  vt 0 0
  vt 1 0
  vt 1 1
  vt 0 1

  """

test "it reads a triangle and its layout" {
  model = parse("{square}f 1/1 2/2 3/3")
  expect model.vertices[2] == space.vector(2.0, 1.0, 0.0)
  flat = [FlatPoint { u: 0.0, v: 0.0 }, FlatPoint { u: 1.0, v: 0.0 }, FlatPoint { u: 1.0, v: 1.0 }]
  expect model.triangles == [Triangle { corners: [0, 1, 2], flat, line: 9 }]
}

test "every way to write a face gives the same triangle" {
  face = each("f 1/1/9 2/2/9 3/3/9", "f -4/-4 -3/-3 -2/-2", "\tf  1/1 2/2\t3/3 # tip\r\n")
  expect parse("{square}{face}") == parse("{square}f 1/1 2/2 3/3")
}

test "a quad becomes two triangles that face the same way" {
  model = parse("{square}f 1/1 2/2 3/3 4/4")
  expect model.triangles.map(triangle => triangle.corners) == [[0, 1, 2], [0, 2, 3]]
}

test "a face may have no layout" {
  model = parse("{square}{each("f 1 2 3", "f 1//1 2//1 3//1")}")
  expect model.triangles == [Triangle { corners: [0, 1, 2], flat: none, line: 9 }]
}

test "it skips a byte-order mark, colors and other statements" {
  model = parse("\u{feff}v 1 2 3 0.5 0.5 0.5\nmtllib a.mtl\no blade\nvn 0 0 1\n")
  expect model == Model { vertices: [space.vector(1.0, 2.0, 3.0)], triangles: [] }
}

fn problem_with(last_line: Str) -> Problem? {
  _ = parse("{square}{last_line}") catch error {
    expect error.line == 9
    return error.problem
  }

  none
}

test problem_with {
  "v 1 2"           => :bad_vertex
  "v 1 2 nan"       => :bad_vertex
  "v 1 2 1e13"      => :bad_vertex
  "vt 0.5"          => :bad_flat_point
  "f 1/1 2/2"       => :short_face
  "f 0 1 2"         => :bad_index
  "f 1 2 5"         => :bad_index
  "f 1 2 -5"        => :bad_index
  "f 1/1 2/2 3/5"   => :bad_index
  "f 1/1 2/2 3"     => :partly_flat
  "f 1/1 2/2 3/3 4" => :partly_flat
}

test "a layout point has to be inside the square, if a face uses it" {
  stray = "{square}vt {each("1.01 0", "-0.01 0", "0 1.01", "0 -0.01")}\n"
  expect parse("{stray}f 1/1 2/2 3/3").triangles.size == 1
  expect parse("{stray}f 1/1 2/2 3/5") fails Error { line: 10, problem: :outside_layout }
}
