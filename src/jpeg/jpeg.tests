import random
import cursor/bits
import ../picture { Picture }
import ../png
import ./loading { loaded }
import ./plain
import ./writing { Style, any_jpeg, any_style, put_segment }

// Go's image/jpeg wrote this JPEG, and decoded it to this PNG.
const sample: [u8] = embed "../../test/data/checks.jpg"
const sample_decoded: [u8] = embed "../../test/data/checks.png"

// Asks for every pixel.
fn decode(file: [u8], division: Division? = none) -> Picture {
  photo = loaded(file, division)
  (width, height) = (photo.head.width, photo.head.height)
  columns = List.filled_by(width * height, i => u32(i % width))
  rows = List.filled_by(width * height, i => u32(i / width))
  Picture { width, height, pixels: photo.colors(Pixels { columns, rows }) }
}

fn difference(a: Color, b: Color) -> Int {
  max((Int(a.red) - b.red).abs(), max((Int(a.green) - b.green).abs(), (Int(a.blue) - b.blue).abs()))
}

// Go's transform is in integers, so a sample may differ by 1. Blue adds 1.77 times a second sample.
test "it agrees with another decoder" {
  (found, expected) = (decode(sample), png.decode(sample_decoded))
  expect found.width == 35 and found.height == 21
  for i, color in found.pixels {
    expect difference(color, expected.pixels[i]) <= 3 and color.alpha == 255
  }
}

// The value of every sample in one of a channel's blocks.
fn level_of(channel: Int, x: Int, y: Int) -> Int { (channel * 90 + x * 37 + y * 101) % 256 }

// Writes a file whose blocks are each of one value. Its Huffman code for a number of n bits is n in
// four bits, and its code for the end of a block is 0.
fn flat_file(width: Int, height: Int, samplings: [(Int, Int)], interval: Int) -> List<u8> {
  var file = header.signature.list(), frame: List<u8> = [8], scan: List<u8> = [u8(samplings.size)]
  frame.extend(concat([u16(height).be_bytes(), u16(width).be_bytes(), [u8(samplings.size)]]))
  for id, (across, down) in samplings {
    frame.extend([u8(id), u8(16 * across + down), 2])
    scan.extend([u8(id), 0x10])
  }

  put_segment(edit file, 0xdb, concat([[0x12], [u8(0), 8].repeat(64)]))
  put_segment(edit file, 0xc4, concat([
    [0x01, 0, 0, 0, 9],
    [u8(0); 12],
    [0, 1, 2, 3, 4, 5, 6, 7, 8],
  ]))
  put_segment(edit file, 0xc4, concat([[0x10, 1], [u8(0); 16]]))
  put_segment(edit file, 0xdd, u16(interval).be_bytes())
  put_segment(edit file, 0xc0, frame)
  put_segment(edit file, 0xda, concat([scan, [0, 63, 0]]))

  tiles_across = width.ceil_div(8 * samplings[0].0)
  tiles = List.filled_by(
    tiles_across * height.ceil_div(8 * samplings[0].1),
    i => (i % tiles_across, i / tiles_across),
  )
  for index, group in tiles.chunks(if interval == 0 { tiles.size } else { interval }).list() {
    if index > 0 { file.extend([0xff, 0xff, u8(0xd0 + (index - 1) % 8)]) }
    for byte in coded_tiles(group, samplings) {
      file.push(byte)
      if byte == 0xff { file.push(0) }
    }
  }

  file + [0xff, 0xd9]
}

fn coded_tiles(tiles: [(Int, Int)], samplings: [(Int, Int)]) -> List<u8> {
  var writer = bits.Writer.new(), levels = [128; 3]
  for (x, y) in tiles {
    for channel, (across, down) in samplings {
      for i in 0..across * down {
        level = level_of(channel, x * across + i % across, y * down + i / across)
        change = level - replace(edit levels[channel], level)
        size = u64(change.abs()).bit_width()
        writer.put(size, 4)
        writer.put(if change < 0 { change - 1 } else { change }, size)
        writer.put(0, 1)
      }
    }
  }

  writer.finish()
}

fn plain_color(luma: Int, blue: Int, red: Int) -> Color {
  (y, b, r) = (F64(luma), F64(blue - 128), F64(red - 128))
  Color {
    red: rounded(y + 1.402 * r),
    green: rounded(y - 0.344136 * b - 0.714136 * r),
    blue: rounded(y + 1.772 * b),
  }
}

fn rounded(level: F64) -> u8 { u8(level.round().to_int_clamped(0, 255)) }

// The tall size takes more than one batch of tiles.
test "every sampling, restart interval and ragged edge puts each block in its place" {
  (across, down) = each((1, 1), (2, 1), (1, 2), (2, 2), (4, 1))
  (width, height) = each((1, 1), (32, 16), (41, 19), (9, 270))
  file = flat_file(width, height, [(across, down), (1, 1), (1, 1)], each(0, 1, 5))
  expected = List.filled_by(width * height, i => {
    (x, y) = (i % width / 8, i / width / 8)
    plain_color(
      level_of(0, x, y),
      level_of(1, x / across, y / down),
      level_of(2, x / across, y / down),
    )
  })

  expect decode(file) == Picture { width, height, pixels: expected }
}

test "a gray picture is read" {
  pixels = decode(flat_file(9, 1, [(1, 1)], 0)).pixels
  expect pixels[7..]
    == [Color { red: 0, green: 0, blue: 0 }, Color { red: 37, green: 37, blue: 37 }]
}

test "a file that's cut short anywhere is refused" {
  for size in 0..sample.size { expect decode(sample[..size]) fails :damaged(_) }
}

test "a lost restart marker is noticed" {
  file = flat_file(24, 8, [(1, 1)], 1)
  expect decode(file.replace([0xff, 0xff, each(u8(0xd0), 0xd1)], [])) fails :damaged(
    "a part is missing"
  )
}

test "a file with a stretch that was copied twice is refused" {
  at = header.parse(sample).size + 140
  expect decode(concat([sample[..at + 100], sample[at..]])) fails :damaged(_)
}

// Changes the bytes that are this far past the frame's marker.
fn with_frame_bytes(offset: Int, bytes: [u8]) -> List<u8> {
  var file = copy sample
  at = (file.find_bytes([0xff, 0xc0]) else panic("it has a frame")) + offset
  file[at..at + bytes.size].copy_from(bytes)
  file
}

test "a huge size in a small file is refused" {
  expect decode(with_frame_bytes(5, [0xff, 0xff, 0xff, 0xff])) fails :damaged("it's cut short")
}

test "other kinds of JPEG are refused by name" {
  expect decode(with_frame_bytes(1, [0xc2])) fails :unsupported("a progressive JPEG")
  expect decode(with_frame_bytes(4, [12])) fails :unsupported("a JPEG with 12 bits a sample")
  expect decode(with_frame_bytes(9, [4])) fails :unsupported("a JPEG with 4 channels")
  expect decode(with_frame_bytes(14, [0x31])) fails :unsupported(_)
  expect decode(with_frame_bytes(10, "R\u{22}\u{0}G\u{11}\u{1}B")) fails :unsupported(
    "a JPEG that's stored as RGB"
  )
}

test "a changed byte gives the plain decoder's picture or error, and never a panic" {
  set_time_limit(120s)
  var file = copy sample
  for at in 0..file.size {
    for change in [u8(0x01), 0x10, 0xff] {
      file[at] ^= change
      found = outcome(() => decode(file))
      expect found == outcome(() => plain.decode(file))
      expect found is :refused(_) or at >= header.signature.size
      file[at] ^= change
    }
  }
}

type Outcome = decoded(Picture) | refused(Error)

fn outcome(read: fn() -> Picture fails Error) -> Outcome {
  Outcome.decoded(read() catch error { return :refused(error) })
}

test "a skimmed file gives the plain decoder's picture, or its error once it's damaged" (
  seed: u64,
) {
  set_time_limit(120s)
  var rng = random.new(seed)
  (width, height, style) = (1 + rng.below(160), 1 + rng.below(100), any_style(edit rng))
  var file = any_jpeg(edit rng, width, height, style)
  division = Division { piece_size: 1 + file.size / (1 + rng.below(3)), is_skimmed: true }
  expected = plain.decode(file)
  expect decode(file, division) == expected

  // Scattered pixels make it skip tiles.
  places = List.filled_by(rng.below(40), _ => rng.below(width * height))
  wanted = Pixels {
    columns: places.map(i => u32(i % width)),
    rows: places.map(i => u32(i / width)),
  }

  expect loaded(file, division).colors(wanted) == places.map(i => expected.pixels[i])

  start = header.parse(file).size
  at = start + rng.below(file.size - start - 1)
  if rng.below(2) == 0 { file[at] = u8(rng.below(256)) } else { _ = file.remove(at) }
  expect outcome(() => decode(file, division)) == outcome(() => plain.decode(file))
}

// Returns the first marker from this place on, which is the end of a restart interval.
fn marker_from(file: [u8], start: Int) -> Int {
  var at = start
  while at < file.size - 2 and (file[at] != 0xff or file[at + 1] == 0) { at += 1 }
  at
}

// Some cameras leave a few stray bytes before a marker, or fill up with zeros.
fn any_padding(edit rng: random.Rng) -> List<u8> {
  stray = List.filled_by(rng.below(9), _ => u8(rng.below(255)))
  stray + List.filled(rng.below([4, 300, 20_000][rng.below(3)]), u8(0))
}

test "data that no tile uses is damage, unless it's only padding" (seed: u64) {
  set_time_limit(120s)
  var rng = random.new(seed)
  (width, height, style) = (1 + rng.below(100), 1 + rng.below(60), any_style(edit rng))
  file = any_jpeg(edit rng, width, height, style)
  start = header.parse(file).size
  at = marker_from(file, start + rng.below(file.size - start - 1))
  division = Division {
    piece_size: 1 + file.size / (1 + rng.below(6)),
    is_skimmed: rng.below(4) > 0,
  }

  padding = any_padding(edit rng)
  expect decode(concat([file[..at], padding, file[at..]]), division) == decode(file, division)

  data = List.filled_by(9, _ => u8(1 + rng.below(254)))
  expect decode(concat([file[..at], padding, data, file[at..]]), division) fails :damaged(_)
}

test "so is a restart interval after the last" {
  file = flat_file(24, 8, [(1, 1)], 1)
  extra = concat([[0xff, 0xd2], [u8(1)].repeat(9)])
  expect decode(concat([file[..file.size - 2], extra, [0xff, 0xd9]])) fails :damaged(_)
}

// Decoding the tiles of a file that passed the check isn't proved never to crash. So this favors
// damage that passes, such as padding before a marker.
test "scattered pixels of a file that's damaged in several places are the plain decoder's" (
  seed: u64,
) {
  set_time_limit(120s)
  var rng = random.new(seed)
  (width, height, style) = (1 + rng.below(160), 1 + rng.below(100), any_style(edit rng))
  var file = any_jpeg(edit rng, width, height, style)
  start = header.parse(file).size
  for _ in 0..1 + rng.below(4) {
    at = start + rng.below(file.size - start - 1)
    marker = marker_from(file, at)
    junk = if rng.below(4) == 0 {
      List.filled_by(rng.below([4, 300, 20_000][rng.below(3)]), _ => u8(rng.below(255)))
    } else {
      any_padding(edit rng)
    }

    match rng.below(4) {
      0 => file[at] ^= u8(1 << rng.below(8))
      1 => file[rng.below(start)] ^= u8(1 << rng.below(8))
      else => file = concat([file[..marker], junk, file[marker..]])
    }
  }

  division = Division { piece_size: 1 + file.size / (1 + rng.below(6)), is_skimmed: true }
  expected = plain.decode(file) catch error {
    expect outcome(() => decode(file, division)) == :refused(error)
    return
  }

  places = List.filled_by(1 + rng.below(40), _ => rng.below(expected.pixels.size))
  columns = places.map(i => u32(i % expected.width))
  wanted = Pixels { columns, rows: places.map(i => u32(i / expected.width)) }
  expect loaded(file, division).colors(wanted) == places.map(i => expected.pixels[i])
}

test "a level that creeps out of range is noticed in a skimmed file" {
  var rng = random.new(each(u64(1), 2, 3))
  style = Style { density: 3, rarity: 1_000_000, max_level: 33_000, drift: each(-40, 40) }
  expect decode(any_jpeg(edit rng, 320, 200, style), Division {
    piece_size: 20_000,
    is_skimmed: true,
  }) fails :damaged("a brightness is out of range")
}

test "codes are only used again for a file that has the same ones" {
  (head, division) = (header.parse(sample), Division(100, 4))
  codes = Codes(head, division)
  expect codes.suit(head, division) and not codes.suit(head, Division(1_000_000, 4))
  expect not codes.suit(header.parse(flat_file(8, 8, [(1, 1)].repeat(each(1, 3)), 0)), division)
}
