// Reads a baseline JPEG, which is the kind that cameras write.
import ../picture { Color, Error, Picture }
import ./block { Block }
import ./header { Header }
import ./huffman

pub const signature = header.signature

// A strip is one row of tiles. Codes can only be read in order, so one core reads this many strips,
// and then all the cores turn them into pixels.
const strips_per_batch = 16

pub fn decode(file: [u8]) -> Picture fails Error {
  head = header.parse(file)
  var reader = Reader(file[head.size..])

  // A block takes at least two bits, so a small file can't ask for a huge picture.
  strip_blocks = head.tiles_across() * head.channels.sum(channel => channel.across * channel.down)
  if strip_blocks * head.height.ceil_div(head.tile_height()) > 4 * reader.stream.size {
    fail Error.damaged("it's cut short")
  }

  strip_pixels = head.tile_height() * head.width
  var pixels = List.filled(head.width * head.height, Color { red: 0, green: 0, blue: 0, alpha: 0 })
  var blocks = List.filled(strips_per_batch * strip_blocks, [i16(0); 64])
  for start in 0..pixels.size by strips_per_batch * strip_pixels {
    edit batch = pixels[start..min(start + strips_per_batch * strip_pixels, pixels.size)]
    reader.read_tiles(head, edit blocks[..batch.size.ceil_div(strip_pixels) * strip_blocks])
    batch.parallel_chunks(strip_pixels, (first, edit strip) => {
      draw_strip(head, blocks.chunk(first / strip_pixels, strip_blocks), edit strip)
    })
  }

  Picture { width: head.width, height: head.height, pixels }
}

type Reader {
  stream: List<u8>,           // The coded bytes, without their escapes and markers.
  interval_ends: List<Size>,  // Where in the stream each restart interval ends.
  position: Size = 0,         // In bits.
  tiles_read: Size = 0,
  levels: [i16; 3] = [0; 3],
}

fn Reader.new(coded: [u8]) -> Reader {
  var stream = List<u8>(), interval_ends = List<Size>(), rest = coded
  stream.reserve(coded.size)
  loop {
    (plain, some(escaped)) = rest.cut(0xff) else fail Error.damaged("it's cut short")
    stream.extend(plain)
    marker = escaped.first() else fail Error.damaged("it's cut short")
    rest = escaped[1..]
    match marker {
      0 => stream.push(0xff)
      0xff => rest = escaped  // The first was only padding.
      0xd0..=0xd7 => {
        if marker - 0xd0 != interval_ends.size % 8 { fail Error.damaged("a part is missing") }
        interval_ends.push(stream.size)
      }
      else => break
    }
  }

  interval_ends.push(stream.size)
  Reader { stream, interval_ends }
}

// Fills `blocks` with a whole number of tiles.
fn Reader.read_tiles(edit self, head: Header, edit blocks: [Block]) {
  var filled = 0
  while filled < blocks.size {
    interval = if head.restart_interval == 0 { 0 } else { @tiles_read / head.restart_interval }
    end = @interval_ends.get(interval) else fail Error.damaged("a part is missing")
    if interval > 0 and @tiles_read == interval * head.restart_interval {
      @position = 8 * @interval_ends[interval - 1]
      @levels = [0; 3]
    }

    for index, channel in head.channels {
      for _ in 0..channel.across * channel.down {
        blocks[filled] = [0; 64]
        @position = huffman.read_block(
          @stream[..end],
          @position,
          channel.dc,
          channel.ac,
          edit @levels[index],
          edit blocks[filled],
        )
        filled += 1
      }
    }

    @tiles_read += 1
  }
}

// One channel's samples for a strip. A sample of color may cover several pixels.
data Plane { samples: List<u8>, stride: Size, pixels_across: Int, pixels_down: Int }

fn draw_strip(head: Header, blocks: [Block], edit pixels: [Color]) {
  var planes = head.channels.map(channel => {
    stride = 8 * channel.across * head.tiles_across()
    Plane {
      samples: List.filled(8 * channel.down * stride, 0),
      stride,
      pixels_across: head.channels[0].across / channel.across,
      pixels_down: head.channels[0].down / channel.down,
    }
  })

  var next = 0
  for tile in 0..head.tiles_across() {
    for index, channel in head.channels {
      edit plane = planes[index]
      for y in 0..channel.down {
        for x in tile * channel.across..(tile + 1) * channel.across {
          block.draw(
            blocks[next],
            channel.scales,
            edit plane.samples[8 * (y * plane.stride + x)..],
            plane.stride,
          )
          next += 1
        }
      }
    }
  }

  // A gray picture leaves the color differences at their neutral value.
  var rows = List.filled(3, List.filled(head.width, u8(128)))
  for y in 0..pixels.size / head.width {
    for index, plane in planes { plane.stretch_row(y, edit rows[index]) }
    to_colors(rows[0], rows[1], rows[2], edit pixels.chunk(y, head.width))
  }
}

// Gives each pixel in a row the sample that covers it.
fn Plane.stretch_row(self, y: Int, edit out: [u8]) {
  samples = @samples.chunk(y / @pixels_down, @stride)
  match @pixels_across {
    1 => out.copy_from(samples[..out.size])
    2 => for x, edit sample in out { sample = samples[x / 2] }
    else => for x, edit sample in out { sample = samples[x / @pixels_across] }
  }
}

// These are JFIF's formulas, in 65536ths.
simd fn to_colors(lumas: [u8], blues: [u8], reds: [u8], edit out: [Color]) {
  require lumas.size == out.size, blues.size == out.size, reds.size == out.size

  for x in 0..out.size {
    (luma, blue, red) = (i32(lumas[x]) * 65_536 + 32_768, i32(blues[x]) - 128, i32(reds[x]) - 128)
    out[x] = Color {
      red: to_byte(luma + 91_881 * red),
      green: to_byte(luma - 22_554 * blue - 46_802 * red),
      blue: to_byte(luma + 116_130 * blue),
    }
  }
}

inline fn to_byte(scaled: i32) -> u8 { u8((scaled >> 16).clamp(0, 255)) }
