// Writes random JPEGs, with odd codes, samplings and numbers.
import cursor { ByteOrder }
import random { Rng }
import cursor/bits
import ../chance { pick }

pub fn put_segment(edit file: List<u8>, marker: u8, contents: [u8]) {
  file.extend([0xff, marker])
  file.put_be16(u16(contents.size + 2))
  file.extend(contents)
}

// Each value's code and its length, and the table as a file gives it.
data Codes { of: Map<u8, (Int, Int)>, listing: List<u8> }

// Takes the values from the most common down. Each gets a code that leaves room for the rest.
// A camera's codes are compact: they leave no room unused, so the long ones begin with ones.
fn any_codes(edit rng: Rng, values: [u8], shortest: Int, is_compact: Bool) -> Codes {
  var of = Map<u8, (Int, Int)>(), counts = [u8(0); 16], start = 0, length = shortest
  for index, value in values {
    length = min(length + Int(not is_compact and rng.below(3) == 0), 16)
    while start + (3 << (16 - length)) + values.size - index > (1 << 16) + 2 { length += 1 }
    of[value] = (start >> (16 - length), length)
    counts[length - 1] += 1
    start += 1 << (16 - length)
  }

  Codes { of, listing: concat([counts, values]) }
}

fn put_number(edit writer: bits.Writer, codes: Codes, zeros: Int, number: Int) {
  size = u64(number.abs()).bit_width()
  (code, length) = codes.of.get(u8(16 * zeros + size)) else panic("every value has a code")
  writer.put(code, length)
  writer.put(if number < 0 { number - 1 } else { number }, size)
}

// Most are small, and one in `rarity` has up to `max_bits`.
fn any_number(edit rng: Rng, rarity: Int, max_bits: Int) -> Int {
  size = if rng.below(rarity) == 0 { rng.below(max_bits + 1) } else { rng.below(3) }
  (1 + rng.below(max((1 << size) - 1, 1))) * (2 * rng.below(2) - 1)
}

// `density` is how many in 16 of a block's numbers aren't zero. `drift` is added to each level.
pub data Style {
  density: Int,
  rarity: Int,
  max_level: Int,
  drift: Int = 0,
  interval: Int = 0,
  is_compact: Bool = true,
}

fn put_block(
  edit writer: bits.Writer,
  edit rng: Rng,
  codes: (Codes, Codes),
  style: Style,
  edit level: Int,
) {
  change = style.drift + any_number(edit rng, style.rarity, 14)
  next = (level + change).clamp(-style.max_level, style.max_level)
  put_number(edit writer, codes.0, 0, next - replace(edit level, next))

  var zeros = 0
  for _ in 1..64 {
    if rng.below(16) >= style.density {
      zeros += 1
      continue
    }

    for _ in 0..zeros / 16 { put_number(edit writer, codes.1, 15, 0) }
    put_number(
      edit writer,
      codes.1,
      replace(edit zeros, 0) % 16,
      any_number(edit rng, style.rarity, 15),
    )
  }

  if zeros > 0 { put_number(edit writer, codes.1, 0, 0) }
}

const samplings: List<List<(Int, Int)>> = [
  [(1, 1)],
  [(1, 1), (1, 1), (1, 1)],
  [(2, 1), (1, 1), (1, 1)],
  [(2, 2), (1, 1), (1, 1)],
  [(3, 2), (1, 2), (3, 1)],
  [(4, 4), (2, 1), (1, 4)],
]

// Returns a style whose files are valid.
pub fn any_style(edit rng: Rng) -> Style {
  Style {
    density: pick(edit rng, [0, 1, 3, 6, 15]),
    rarity: pick(edit rng, [2, 30, 1000]),
    max_level: pick(edit rng, [100, 1000, 32_767]),
    is_compact: rng.below(3) != 0,
    interval: pick(edit rng, [0, 0, 0, 1, 7, 30]),
  }
}

pub fn any_jpeg(edit rng: Rng, width: Int, height: Int, style: Style) -> List<u8> {
  (sampling, interval) = (pick(edit rng, samplings), style.interval)
  ac_values = List
    .filled_by(256, value => u8(value))
    .filter(value => value & 15 != 0 or value == 0 or value == 0xf0)
    .sorted_by(value => (value >> 4) + 2 * (value & 15))
  codes = List.filled_by(sampling.size, id => {
    (
      any_codes(edit rng, List.filled_by(16, size => u8(size)), 2 + id, style.is_compact),
      any_codes(edit rng, ac_values, 2 + id, style.is_compact),
    )
  })

  choices = if style.is_compact {
    [0, 1, 1 + rng.below(2)]
  } else {
    [0, rng.below(2), rng.below(3)]
  }

  var file: List<u8> = [0xff, 0xd8], scan: List<u8> = [u8(sampling.size)]
  var frame = concat([[8], u16(height).be_bytes(), u16(width).be_bytes(), [u8(sampling.size)]])
  for id, (across, down) in sampling {
    frame.extend([u8(id), u8(16 * across + down), u8(id)])
    scan.extend([u8(id), u8(0x11 * choices[id])])
    put_segment(edit file, 0xdb, concat([[u8(id)], List.filled_by(64, _ => u8(1 + rng.below(9)))]))
    put_segment(edit file, 0xc4, concat([
      [u8(id)],
      codes[id].0.listing,
      [u8(16 + id)],
      codes[id].1.listing,
    ]))
  }

  put_segment(edit file, 0xdd, u16(interval).be_bytes())
  put_segment(edit file, 0xc0, frame)
  put_segment(edit file, 0xda, concat([scan, [0, 63, 0]]))

  tiles = width.ceil_div(8 * sampling[0].0) * height.ceil_div(8 * sampling[0].1)
  per_interval = if interval == 0 { tiles } else { interval }
  for index in 0..tiles.ceil_div(per_interval) {
    if index > 0 { file.extend([0xff, u8(0xd0 + (index - 1) % 8)]) }
    var writer = bits.Writer.new(), levels = [0; 3]
    for _ in 0..min(per_interval, tiles - index * per_interval) {
      for id, (across, down) in sampling {
        for _ in 0..across * down {
          put_block(edit writer, edit rng, codes[choices[id]], style, edit levels[id])
        }
      }
    }

    file.extend(writer.finish().replace([0xff], [0xff, 0]))
  }

  file + [0xff, 0xd9]
}

// Puts a segment before all of a JPEG's others.
pub fn with_segment(file: [u8], marker: u8, contents: [u8]) -> List<u8> {
  var start = file[..2].list()
  put_segment(edit start, marker, contents)
  concat([start, file[2..]])
}

// An EXIF tag with one number, of this many bytes.
pub data Tag { id: Int, value: Int, size: Int = 2 }

pub fn orientation(value: Int) -> Tag { Tag { id: 0x112, value } }

fn number_in(order: ByteOrder, value: Int, size: Int) -> List<u8> {
  bytes = u32(value).le_bytes()[..size].list()
  if order is :little { bytes } else { bytes.reversed() }
}

// Returns what an EXIF segment holds. The picture's tags come `gap` bytes after its header.
pub fn exif(order: ByteOrder, picture: [Tag], thumbnail: [Tag], gap: Int = 0) -> List<u8> {
  start = if order is :little { "II" } else { "MM" }
  var tiff = concat([start, number_in(order, 42, 2), number_in(order, 8 + gap, 4)])
  tiff.grow_by(gap, 0)
  for index, tags in [picture, thumbnail] {
    tiff.extend(number_in(order, tags.size, 2))
    for Tag { id, value, size } in tags {
      kind = if size == 2 { 3 } else { size }
      for (part, bytes) in [(id, 2), (kind, 2), (1, 4), (value, size), (0, 4 - size)] {
        tiff.extend(number_in(order, part, bytes))
      }
    }

    tiff.extend(number_in(order, if index == 0 { tiff.size + 4 } else { 0 }, 4))
  }

  concat(["Exif\u{0}\u{0}", tiff])
}
