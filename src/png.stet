// Reads and writes PNG files.
import crc
import cursor
import gzip
import ./deflate { Checksum }
import ./picture { Color, Error, Format, Picture, Side }

pub const signature: [u8; 8] = [0x89, 'P', 'N', 'G', '\r', '\n', 0x1a, '\n']

// A core compresses about this many pixels at a time.
const band_pixels = 1 << 18

// Each row is stored as its differences from one of these predictions.
type Filter = plain | left | above | average | paeth

// Writes 8 bits each of red, green, blue and alpha. A file is its opening, a chunk for each band of
// rows, and its closing, so the picture needn't be whole in memory, and bands can be made side by
// side.
pub type Encoder { pub readonly width: Size, pub readonly height: Size, checksum: Checksum }
  where width > 0, height > 0

// Some rows as one chunk of the file, and the checksum of their filtered bytes.
pub type CompressedBand { chunk: List<u8>, checksum: Checksum }

pub fn Encoder.new(width: Size, height: Size) -> Encoder {
  require width > 0, height > 0

  Encoder { width, height, checksum: Checksum.of([]) }
}

pub fn Encoder.whole_file(self, draw: fn(Int, edit [Color])) -> List<u8> {
  var file = @opening(), encoder = self
  for index in 0..@band_count() { file.append(encoder.next_chunk(@band(index, draw))) }
  file + encoder.closing()
}

fn Encoder.band_rows(self) -> Size { 16 * band_pixels.ceil_div(16 * @width) }

pub fn Encoder.band_count(self) -> Size { @height.ceil_div(@band_rows()) }

// `draw` gets the number of the band's first row, and paints the band over transparent pixels.
pub fn Encoder.band(self, index: Int, draw: fn(Int, edit [Color])) -> CompressedBand {
  top = index * @band_rows()
  var pixels = List.filled(min(@band_rows(), @height - top) * @width, picture.transparent)
  draw(top, edit pixels)
  compress(pixels, @width)
}

// Takes the bands in order.
pub fn Encoder.next_chunk(edit self, take band: CompressedBand) -> List<u8> {
  @checksum.append(band.checksum)
  band.chunk
}

pub fn Encoder.opening(self) -> List<u8> {
  var file = signature.list()
  put_chunk(edit file, "IHDR", concat([
    u32(@width).be_bytes(),
    u32(@height).be_bytes(),
    [8, 6, 0, 0, 0],
  ]))
  put_chunk(edit file, "IDAT", deflate.start)
  file
}

pub fn Encoder.closing(self) -> List<u8> {
  var file = List<u8>()
  put_chunk(edit file, "IDAT", deflate.finish(@checksum))
  put_chunk(edit file, "IEND", [])
  file
}

fn compress(pixels: [Color], width: Size) -> CompressedBand {
  require width > 0

  row_size = 1 + 4 * width
  var rows = List.filled(pixels.size / width * row_size, u8(0))
  for y in 0..pixels.size / width {
    filter_row(pixels.chunk(y, width), edit rows.chunk(y, row_size))
  }

  var chunk = concat([[0, 0, 0, 0], "IDAT"])
  deflate.add_piece(edit chunk, rows, row_size)
  chunk.store_be32(0, u32(chunk.size - 8))
  chunk.put_be32(crc.crc32(0, chunk[4..]))
  CompressedBand { chunk, checksum: Checksum.of(rows) }
}

simd fn filter_row(pixels: [Color], edit out: [u8]) {
  require pixels.size > 0, out.size == 1 + 4 * pixels.size

  out[..5].copy_from([
    u8(Int(Filter.left)),
    pixels[0].red,
    pixels[0].green,
    pixels[0].blue,
    pixels[0].alpha,
  ])
  for x in 1..pixels.size {
    out[4 * x + 1] = pixels[x].red -% pixels[x - 1].red
    out[4 * x + 2] = pixels[x].green -% pixels[x - 1].green
    out[4 * x + 3] = pixels[x].blue -% pixels[x - 1].blue
    out[4 * x + 4] = pixels[x].alpha -% pixels[x - 1].alpha
  }
}

fn put_chunk(edit file: List<u8>, kind: [u8], contents: [u8]) {
  file.put_be32(u32(contents.size))
  file.extend(kind)
  file.extend(contents)
  file.put_be32(crc.crc32(crc.crc32(0, kind), contents))
}

// The channels are gray, gray and alpha, RGB or RGBA.
data Header { width: Side, height: Side, channels: Int, sample_size: Int }
  where 1 <= channels <= 4, 1 <= sample_size <= 2

// This doesn't decompress anything.
pub fn format_of(file: [u8]) -> Format fails Error {
  claim never panics

  (header, _) = read_chunks(file) catch cursor.Error(_) { fail Error.damaged("it's cut short") }
  Format { width: header.width, height: header.height, may_be_masked: header.channels % 2 == 0 }
}

// Reads gray or color, with or without alpha, at 8 or 16 bits a sample.
pub fn decode(file: [u8]) -> Picture fails Error {
  claim never panics

  (header, compressed) = read_chunks(file) catch cursor.Error(_) {
    fail Error.damaged("it's cut short")
  }

  pixel_size = header.channels * header.sample_size
  row_size = 1 + header.width * pixel_size

  // Memory grows with what's decompressed, so a false header can't take any.
  wrong_size = Error.damaged("its pixels don't match its size")
  size = Size.of(row_size.checked_mul(header.height) else fail wrong_size) else fail wrong_size
  var rows = gzip.decompress(compressed, size, :zlib) catch e { fail Error.damaged("{e}") }
  if rows.size != size { fail wrong_size }

  var pixels = List<Color>(), above = List.filled(row_size - 1, u8(0))
  pixels.reserve(header.width * header.height)
  for y in 0..header.height {
    invariant pixels.size == y * header.width

    edit stored = rows.chunk(y, row_size)
    filter = Filter.all.get(stored[0]) else fail Error.damaged("a row has an unknown filter")
    edit row = stored[1..]
    unfilter(edit row, above, filter, pixel_size)
    above.copy_from(row)
    for x in 0..header.width { pixels.push(color_of(row.chunk(x, pixel_size), header)) }
  }

  Picture { width: header.width, height: header.height, pixels }
}

// Returns the header, and the compressed rows.
fn read_chunks(file: [u8]) -> (Header, List<u8>) {
  var input = cursor.new(file)
  if input.bytes(signature.size) != signature { fail Error.damaged("it isn't a PNG") }

  var header: Header? = none, compressed = List<u8>()
  loop {
    size = input.be32()
    chunk = input.bytes(4 + Int(size))
    if input.be32() != crc.crc32(0, chunk) { fail Error.damaged("a checksum is wrong") }
    (kind, contents) = (chunk[..4], chunk[4..])
    if kind == "IHDR" { header = read_header(contents) }
    if kind == "IDAT" { compressed.extend(contents) }
    if kind == "tRNS" { fail Error.unsupported("a PNG with a transparent key color") }
    if kind == "IEND" {
      return (header else fail Error.damaged("it has no header"), compressed)
    }
  }
}

fn read_header(contents: [u8]) -> Header {
  invalid = Error.damaged("its header is invalid")
  [_, _, _, _, _, _, _, _, bits, color_type, 0, 0, interlacing] = contents else fail invalid
  channels = match color_type {
    0 => 1
    4 => 2
    2 => 3
    6 => 4
    3 => fail Error.unsupported("a PNG with a palette")
    else => fail invalid
  }

  if bits != 8 and bits != 16 { fail Error.unsupported("a PNG with {bits} bits a sample") }
  if interlacing != 0 { fail Error.unsupported("an interlaced PNG") }
  Header {
    width: Side.of(contents.load_be32(0)) else fail invalid,
    height: Side.of(contents.load_be32(4)) else fail invalid,
    channels,
    sample_size: bits / 8,
  }
}

fn unfilter(edit row: [u8], above: [u8], filter: Filter, pixel_size: Int) {
  require above.size == row.size, 1 <= pixel_size <= row.size

  match filter {
    :plain => {}
    :left => add_predictions(edit row, above, pixel_size, (left, _, _) => left)
    :above => add_predictions(edit row, above, pixel_size, (_, up, _) => up)
    :average =>
      add_predictions(edit row, above, pixel_size, (left, up, _) => u8((Int(left) + up) / 2))
    :paeth => add_predictions(edit row, above, pixel_size, paeth)
  }
}

// `predict` gets the bytes to the left, above, and above and to the left.
inline fn add_predictions(edit row: [u8], above: [u8], step: Int, predict: fn(u8, u8, u8) -> u8) {
  for i in 0..step { row[i] = row[i] +% predict(0, above[i], 0) }
  for i in step..row.size {
    row[i] = row[i] +% predict(row[i - step], above[i], above[i - step])
  }
}

fn paeth(left: u8, up: u8, corner: u8) -> u8 {
  estimate = Int(left) + up - corner
  (to_left, to_up, to_corner) =
    ((estimate - left).abs(), (estimate - up).abs(), (estimate - corner).abs())
  if to_left <= to_up and to_left <= to_corner {
    left
  } else if to_up <= to_corner {
    up
  } else {
    corner
  }
}

// Of a 16-bit sample, this keeps the high byte.
inline fn color_of(samples: [u8], header: Header) -> Color {
  step = header.sample_size
  alpha = if header.channels % 2 == 0 { alpha_of(samples.last_items(step)) } else { 255 }
  if header.channels <= 2 {
    Color { red: samples[0], green: samples[0], blue: samples[0], alpha }
  } else {
    Color { red: samples[0], green: samples[step], blue: samples[2 * step], alpha }
  }
}

// Only a sample that's all ones is opaque.
inline fn alpha_of(sample: [u8]) -> u8 {
  require sample.size > 0

  if sample[sample.size - 1] == 255 { sample[0] } else { min(sample[0], 254) }
}
