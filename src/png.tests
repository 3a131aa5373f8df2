import ./pictures { png_file }

type Small = Int where 1 <= it <= 5

test "a picture reads back as it was written" (width: Small, height: Small, colors: [Color; 25]) {
  image = Picture { width, height, pixels: colors[..width * height].list() }
  expect decode(png_file(image)) == image
}

test "a picture of several bands reads back" {
  pixels = List.filled_by(300 * 2000, i => Color { red: u8(i % 251), green: u8(i / 9000), blue: 7 })
  image = Picture { width: 300, height: 2000, pixels }
  expect decode(png_file(image)) == image
}

// Builds a file from a header's numbers, and from rows that each begin with their filter.
fn file_of(
  width: u32,
  height: u32,
  bits: u8,
  color_type: u8,
  rows: [u8],
  interlacing: u8 = 0,
) -> List<u8> {
  var file = signature.list()
  put_chunk(edit file, "IHDR", concat([
    width.be_bytes(),
    height.be_bytes(),
    [bits, color_type, 0, 0, interlacing],
  ]))
  put_chunk(edit file, "tEXt", "Title\u{0}blade")
  put_chunk(edit file, "IDAT", gzip.compress(rows, :zlib))
  put_chunk(edit file, "IEND", [])
  file
}

// The first row is 10, 50, 20. Returns the second, which is stored as 30, 5, 250.
fn second_row(filter: u8) -> List<u8> {
  decode(file_of(3, 2, 8, 0, [0, 10, 50, 20, filter, 30, 5, 250])).pixels[3..]
    .map(color => color.red)
}

test second_row {
  0 => [30, 5, 250]
  1 => [30, 35, 29]
  2 => [40, 55, 14]
  3 => [35, 47, 27]
  4 => [40, 55, 14]
}

test paeth {
  90, 50, 40 => 90
  50, 90, 40 => 90
  10, 90, 50 => 50
  20, 50, 40 => 20
  50, 20, 40 => 20
}

fn only_color(bits: u8, color_type: u8, samples: [u8]) -> Color {
  decode(file_of(1, 1, bits, color_type, concat([[0], samples]))).pixels[0]
}

test only_color {
  8, 0, [7]                       => Color { red: 7, green: 7, blue: 7, alpha: 255 }
  8, 4, [7, 8]                    => Color { red: 7, green: 7, blue: 7, alpha: 8 }
  8, 2, [1, 2, 3]                 => Color { red: 1, green: 2, blue: 3, alpha: 255 }
  16, 2, [1, 9, 2, 9, 3, 9]       => Color { red: 1, green: 2, blue: 3, alpha: 255 }
  16, 6, [1, 9, 2, 9, 3, 9, 4, 9] => Color { red: 1, green: 2, blue: 3, alpha: 4 }
}

test "a 16-bit pixel is only opaque if all of its alpha is" {
  (high, low) = (each(u8(0), 254, 255), each(u8(0), 254, 255))
  for color in [
    only_color(16, 4, [1, 2, high, low]),
    only_color(16, 6, [1, 2, 3, 4, 5, 6, high, low]),
  ] {
    expect (color.alpha == 255) == (high == 255 and low == 255)
  }
}

test "a file that's cut short, or has any byte changed, is refused" {
  var file = file_of(2, 1, 8, 0, [0, 1, 2])
  at = each(0..file.size)
  expect decode(file[..at]) fails :damaged(_)
  file[at] ^= 0x10
  expect decode(file) fails :damaged(_)
}

test "a header that doesn't match the pixels is refused" {
  side = each(u32(0), 1, 3, 0x7fff_ffff, 0xffff_ffff)
  expect decode(file_of(side, side, 8, 0, [0, 1, 2, 0, 3, 4])) fails :damaged(_)
  expect decode(file_of(side, side, 16, 6, [0, 1, 2])) fails :damaged(_)
}

test "other kinds of PNG are refused by name" {
  expect decode(file_of(1, 1, 8, 3, [0, 0])) fails :unsupported("a PNG with a palette")
  expect decode(file_of(1, 1, 4, 0, [0, 0])) fails :unsupported("a PNG with 4 bits a sample")
  expect decode(file_of(1, 1, 8, 0, [0, 0], 1)) fails :unsupported("an interlaced PNG")
  expect decode(file_of(1, 1, 8, 0, [5, 0])) fails :damaged("a row has an unknown filter")
}
