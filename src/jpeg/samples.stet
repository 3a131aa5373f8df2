// Finds the tiles that some pixels are in, and then those pixels' colors in the tiles' samples.
import cpu/simd
import cpu/simd512
import ../picture { Color, Pixels }
import ./block { batch_size, lanes }
import ./header { Header }
import ./tiles { Samples }

// The smallest rectangle of tiles that has all the pixels.
pub type Grid {
  pub readonly tiles: List<Size>,  // Those that have a pixel, in the file's order.
  cells: List<u32>,                // For each pixel, which of the rectangle's tiles it's in.
  numbers: List<u32>,              // For each of those that has a pixel, its index in `tiles`.
}

pub simd fn Grid.new(head: Header, wanted: Pixels) -> Grid {
  (across, down) = (Divisor(head.channels[0].across), Divisor(head.channels[0].down))
  (left, right) = tile_range(wanted.columns, across)
  (top, bottom) = tile_range(wanted.rows, down)
  width = right - left + 1

  (columns, rows) = (wanted.columns[..], wanted.rows[..wanted.columns.size])
  var cells = List.filled(columns.size, u32(0))
  for i, edit cell in cells {
    cell = (down.tile_of(rows[i]) -% top) *% width +% (across.tile_of(columns[i]) -% left)
  }

  var numbers = List.filled(Int(width) * (bottom - top + 1), u32(0)), tiles = List<Size>()
  for cell in cells { numbers[cell] = 1 }
  for y in 0..=Int(bottom - top) {
    first = (top + y) * head.tiles_across() + left
    for x, edit number in numbers.chunk(y, width) {
      if number == 0 { continue }
      number = u32(tiles.size)
      tiles.push(first + x)
    }
  }

  Grid { tiles, cells, numbers }
}

// Divides by the pixels across a tile, or down it. Vectors can only do that by multiplying.
data Divisor { pixels: u32, reciprocal: u32 }

fn Divisor.new(blocks: header.BlockCount) -> Divisor {
  Divisor { pixels: u32(8 * blocks), reciprocal: u32(65_536.ceil_div(blocks)) }
}

inline fn Divisor.tile_of(self, pixel: u32) -> u32 { ((pixel >> 3) *% @reciprocal) >> 16 }

inline fn Divisor.within_tile(self, pixel: u32) -> u32 { pixel -% @tile_of(pixel) *% @pixels }

expect every blocks in 1..=4 {
  [0, 23, 24, 65_519, 65_520, 65_534].all(pixel => {
    Divisor(blocks).tile_of(u32(pixel)) == pixel / (8 * blocks)
  })
}

inline fn tile_range(pixels: [u32], divisor: Divisor) -> (u32, u32) {
  var least = u32.max_value(), most = u32(0)
  for pixel in pixels { (least, most) = (min(least, pixel), max(most, pixel)) }
  (divisor.tile_of(least), divisor.tile_of(most))
}

// How far from its tile's first sample a pixel's is, as the sum of parts for its column and row.
data Steps { across: [u32; 32], down: [u32; 32] }

// A sample of color may cover several pixels.
fn steps_of(head: Header, index: Int) -> Steps {
  (luma, channel) = (head.channels[0], head.channels[index])
  earlier_blocks = head.channels[..index].sum(each => each.blocks())
  var steps = Steps { across: [0; 32], down: [0; 32] }
  for pixel in 0..32 {
    (x, y) = (pixel * channel.across / luma.across, pixel * channel.down / luma.down)
    steps.across[pixel] = u32((earlier_blocks + x / 8) * batch_size + x % 8 * lanes)
    steps.down[pixel] = u32(y / 8 * channel.across * batch_size + y % 8 * 8 * lanes)
  }

  steps
}

// Takes the samples of `tiles`, and the pixels that the grid was made for.
pub simd fn Grid.colors(self, head: Header, decoded: Samples, wanted: Pixels) -> List<Color> {
  require decoded.bytes.size < 1 << 31, @numbers.size < 1 << 28

  simd.enable_gathers()
  simd512.enable()
  (across, down) = (Divisor(head.channels[0].across), Divisor(head.channels[0].down))
  steps = List.filled_by(head.channels.size, index => steps_of(head, index))
  places = @numbers.map(number => decoded.places[number])
  (cells, samples, offsets) = (@cells[..], decoded.bytes[..], places[..@numbers.size])
  var colors = List.filled(cells.size.round_up(lanes), picture.transparent)
  for first in 0..cells.size by lanes {
    var tiles = row_at(cells, first)
    var xs = row_at(wanted.columns, first)
    var ys = row_at(wanted.rows, first)
    for k in 0..lanes { tiles[k] = offsets[tiles[k]] }
    for k in 0..lanes {
      (xs[k], ys[k]) = (across.within_tile(xs[k]), down.within_tile(ys[k]))
    }

    // A gray picture leaves the color differences at their neutral value.
    var lumas = [i32(0); lanes], blues = [i32(128); lanes], reds = [i32(128); lanes]
    lumas = samples_at(samples, steps[0], tiles, xs, ys)
    if steps.size == 3 {
      blues = samples_at(samples, steps[1], tiles, xs, ys)
      reds = samples_at(samples, steps[2], tiles, xs, ys)
    }

    edit out = colors[first..first + lanes]
    for k in 0..lanes {
      out[k] = color_of(lumas[k] & 255, (blues[k] & 255) - 128, (reds[k] & 255) - 128)
    }
  }

  colors.truncate(cells.size)
  colors
}

type Row = [u32; lanes]

// Each sample is the low byte of its number.
inline fn samples_at(samples: [u8], steps: Steps, tiles: Row, xs: Row, ys: Row) -> [i32; lanes] {
  (across, down) = (steps.across, steps.down)
  var places = tiles, found = [i32(0); lanes]
  for k in 0..lanes {
    places[k] = places[k] +% across[xs[k] & 31] +% down[ys[k] & 31]
  }

  for k in 0..lanes { found[k] = i32.wrap(samples.load_le32(places[k])) }
  found
}

// A short last row is filled up with its first item.
inline fn row_at(items: [u32], first: Size) -> Row {
  var row = [items[first]; lanes]
  if first + lanes <= items.size {
    for k in 0..lanes { row[k] = items[first + k] }
  } else {
    row[..items.size - first].copy_from(items[first..])
  }

  row
}

// These are JFIF's formulas, in 65536ths.
inline fn color_of(luma: i32, blue: i32, red: i32) -> Color {
  scaled = luma * 65_536 + 32_768
  Color {
    red: to_byte(scaled + 91_881 * red),
    green: to_byte(scaled - 22_554 * blue - 46_802 * red),
    blue: to_byte(scaled + 116_130 * blue),
  }
}

inline fn to_byte(scaled: i32) -> u8 { u8((scaled >> 16).clamp(0, 255)) }
