// Reads a baseline JPEG, which is the kind that cameras write.
import parallel
import ../picture { Color, Error, Picture }
import ./block { Block }
import ./header { Header }
import ./huffman
import ./index { Index }
import ./stream { Piece, Stream }

pub const signature = header.signature

// A JPEG whose blocks have all been checked, and are still coded.
pub type Jpeg { head: Header, coded: Stream, index: Index }

pub fn Jpeg.new(take head: Header, take pieces: List<Piece>) -> Jpeg fails Error {
  coded = Stream(pieces)
  index = Index(head, coded)
  Jpeg { head, coded, index }
}

pub fn decode(file: [u8], piece_size: Size = 1 << 20) -> Picture fails Error {
  head = header.parse(file)
  pieces = parallel.filled_by((file.size - head.size).ceil_div(piece_size), number => {
    bytes = file[head.size + number * piece_size - stream.lead..]
    end = min(stream.lead + piece_size, bytes.size)
    Piece(bytes.first_items(end + 1).list(), end, number == 0)
  })

  photo = Jpeg(head, pieces)

  // A strip is one row of tiles.
  var pixels = List.filled(head.width * head.height, picture.transparent)
  pixels.parallel_chunks(head.tile_height() * head.width, (first, edit strip) => {
    first_tile = first / (head.tile_height() * head.width) * head.tiles_across()
    draw_strip(head, photo.read_tiles(first_tile, head.tiles_across()), edit strip)
  })

  Picture { width: head.width, height: head.height, pixels }
}

fn Jpeg.read_tiles(self, first: Size, count: Size) -> List<Block> {
  var blocks = List<Block>(), mark = @index.mark_for(first)
  for tile in mark.tile..first + count {
    if tile % @head.tiles_per_interval() == 0 { mark = @index.mark_for(tile) }
    window = @coded.window_at(mark.position)
    var position: Size = mark.position - 8 * window.start
    for index, channel in @head.channels {
      for _ in 0..channel.across * channel.down {
        var numbers = [i16(0); 64]
        position = huffman.read_block(
          window.bytes,
          position,
          channel.dc,
          channel.ac,
          edit mark.levels[index],
          edit numbers,
        ) catch _ {
          panic("every block was checked")
        }

        if tile >= first { blocks.push(numbers) }
      }
    }

    mark.position = position + 8 * window.start
  }

  blocks
}

// One channel's samples for a strip. A sample of color may cover several pixels.
data Plane { samples: List<u8>, stride: Size, pixels_across: Int, pixels_down: Int }

fn draw_strip(head: Header, blocks: [Block], edit pixels: [Color]) {
  var planes = head.channels.map(channel => {
    stride = 8 * channel.across * head.tiles_across()
    Plane {
      samples: List.filled(8 * channel.down * stride, 0),
      stride,
      pixels_across: head.channels[0].across / channel.across,
      pixels_down: head.channels[0].down / channel.down,
    }
  })

  var next = 0
  for tile in 0..head.tiles_across() {
    for index, channel in head.channels {
      edit plane = planes[index]
      for y in 0..channel.down {
        for x in tile * channel.across..(tile + 1) * channel.across {
          block.draw(
            blocks[next],
            channel.scales,
            edit plane.samples[8 * (y * plane.stride + x)..],
            plane.stride,
          )
          next += 1
        }
      }
    }
  }

  // A gray picture leaves the color differences at their neutral value.
  var rows = List.filled(3, List.filled(head.width, u8(128)))
  for y in 0..pixels.size / head.width {
    for index, plane in planes { plane.stretch_row(y, edit rows[index]) }
    to_colors(rows[0], rows[1], rows[2], edit pixels.chunk(y, head.width))
  }
}

// Gives each pixel in a row the sample that covers it.
fn Plane.stretch_row(self, y: Int, edit out: [u8]) {
  samples = @samples.chunk(y / @pixels_down, @stride)
  match @pixels_across {
    1 => out.copy_from(samples[..out.size])
    2 => for x, edit sample in out { sample = samples[x / 2] }
    else => for x, edit sample in out { sample = samples[x / @pixels_across] }
  }
}

// These are JFIF's formulas, in 65536ths.
simd fn to_colors(lumas: [u8], blues: [u8], reds: [u8], edit out: [Color]) {
  require lumas.size == out.size, blues.size == out.size, reds.size == out.size

  for x in 0..out.size {
    (luma, blue, red) = (i32(lumas[x]) * 65_536 + 32_768, i32(blues[x]) - 128, i32(reds[x]) - 128)
    out[x] = Color {
      red: to_byte(luma + 91_881 * red),
      green: to_byte(luma - 22_554 * blue - 46_802 * red),
      blue: to_byte(luma + 116_130 * blue),
    }
  }
}

inline fn to_byte(scaled: i32) -> u8 { u8((scaled >> 16).clamp(0, 255)) }
