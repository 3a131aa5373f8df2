// A plain JPEG decoder, which reads every block in order. The real one has to give just the same
// pixels and errors.
import math { pi }
import cursor/bits
import ../picture { Color, Error, Picture }
import ./header { Channel }

// Where each of a file's coefficients goes in a block, row by row.
pub const zigzag: List<Int> = List.filled_by(64, i => i).sorted_by(place => {
  (x, y) = (place % 8, place / 8)
  (x + y, if (x + y) % 2 == 0 { x } else { y })
})

pub const waves: List<List<F32>> = List.filled_by(8, frequency => {
  height = if frequency == 0 { F64(0.125).sqrt() } else { 0.5 }
  List.filled_by(8, x => F32(height * (F64((2 * x + 1) * frequency) * pi / 16.0).cos()))
})

pub fn decode(file: [u8]) -> Picture {
  head = header.parse(file)
  (bytes, ends) = unescape(file[head.size..])
  if head.tile_count() * head.blocks_per_tile() > 4 * bytes.size {
    fail Error.damaged("it's cut short")
  }

  // Each tile has a list of blocks for each channel.
  var tiles = List<List<List<List<u8>>>>(), position = 0, levels = [0; 3]
  for tile in 0..head.tile_count() {
    interval = tile / head.tiles_per_interval()
    end = ends.get(interval) else fail Error.damaged("a part is missing")
    if interval > 0 and tile % head.tiles_per_interval() == 0 {
      (position, levels) = (8 * ends[interval - 1], [0; 3])
    }

    tiles.push(List.filled_by(head.channels.size, index => {
      channel = head.channels[index]
      List.filled_by(channel.across * channel.down, _ => {
        read_block(bytes[..end], edit position, channel, edit levels[index])
      })
    }))

    is_last = tile + 1 == head.tile_count()
    if is_last or (tile + 1) % head.tiles_per_interval() == 0 {
      unused = bytes[position.ceil_div(8)..if is_last { bytes.size } else { end }]
      if unused.find_last_where(byte => byte != 0) is some(at) and at >= 8 {
        fail Error.damaged("it has more data than its picture needs")
      }
    }
  }

  (across, down) = (head.channels[0].across, head.channels[0].down)
  pixels = List.filled_by(head.width * head.height, i => {
    (x, y) = (i % head.width, i / head.width)
    var samples = [128; 3]
    for index, blocks in tiles[y / (8 * down) * head.tiles_across() + x / (8 * across)] {
      channel = head.channels[index]
      (column, row) =
        (x % (8 * across) / (across / channel.across), y % (8 * down) / (down / channel.down))
      samples[index] = blocks[row / 8 * channel.across + column / 8][row % 8 * 8 + column % 8]
    }

    (luma, blue, red) = (samples[0] * 65_536 + 32_768, samples[1] - 128, samples[2] - 128)
    Color {
      red: u8(((luma + 91_881 * red) >> 16).clamp(0, 255)),
      green: u8(((luma - 22_554 * blue - 46_802 * red) >> 16).clamp(0, 255)),
      blue: u8(((luma + 116_130 * blue) >> 16).clamp(0, 255)),
    }
  })

  Picture { width: head.width, height: head.height, pixels }
}

// Returns the coded bytes and where each restart interval ends.
pub fn unescape(coded: [u8]) -> (List<u8>, List<Size>) {
  var bytes = List<u8>(), ends = List<Size>(), is_escaped = false
  for byte in coded {
    if byte == 0xff {
      is_escaped = true
    } else if not replace(edit is_escaped, false) {
      bytes.push(byte)
    } else if byte == 0 {
      bytes.push(0xff)
    } else {
      is_restart = 0xd0 <= byte <= 0xd7
      if is_restart and byte - 0xd0 != ends.size % 8 { fail Error.damaged("a part is missing") }
      ends.push(bytes.size)
      if not is_restart { return (bytes, ends) }
    }
  }

  fail Error.damaged("it's cut short")
}

fn read_block(bytes: [u8], edit position: Int, channel: Channel, edit level: Int) -> List<u8> {
  var block = [i16(0); 64], scales = [F32(0); 64], index = 1
  for place, scale in channel.scales { scales[zigzag[place]] = scale }

  first = channel.dc.find(bits.peek_at(bytes, position))
  level += first.number(bits.peek_at(bytes, position))
  block[0] = i16.of(level) else fail Error.damaged("a brightness is out of range")
  position += first.length
  while index < 64 {
    word = bits.peek_at(bytes, position)
    symbol = channel.ac.find(word)
    position += symbol.length
    if symbol.size == 0 and symbol.zeros != 15 { break }

    index += symbol.zeros
    if index >= 64 { fail Error.damaged("a block has too many coefficients") }
    block[zigzag[index]] = i16(symbol.number(word))
    index += 1
  }

  if position > 8 * bytes.size { fail Error.damaged("it's cut short") }
  samples_of(block, scales)
}

// Takes coefficients and their scales row by row.
pub fn samples_of(block: [i16; 64], scales: [F32; 64]) -> List<u8> {
  var across = [[F32(0); 8]; 8]
  for i, coefficient in block {
    if coefficient == 0 { continue }
    for x in 0..8 {
      across[i / 8][x] += F32(coefficient) * scales[i] * waves[i % 8][x]
    }
  }

  List.filled_by(64, i => {
    var sum = F32(128.5)
    for v in 0..8 { sum += waves[v][i / 8] * across[v][i % 8] }
    u8(sum.to_int_clamped(0, 255))
  })
}
