// Reads the segments that come before a JPEG's coded blocks.

must not panic

import cursor { Cursor }
import ../picture { Error }
import ./block { Scales }
import ./exif
import ./huffman { Table }
import ./stream

pub const signature: [u8; 2] = [0xff, 0xd8]

// A picture is coded in tiles, which the standard calls MCUs. A tile has up to 4 by 4 blocks of
// each channel.
pub type BlockCount = Int where 1 <= it <= 4
pub type Side = Int where 1 <= it <= 65_535

pub data Channel { across: BlockCount, down: BlockCount, scales: Scales, dc: Table, ac: Table }

pub fn Channel.blocks(self) -> Size { @across * @down }

pub data Header {
  width: Side,
  height: Side,
  channels: List<Channel>,  // Brightness, which may be followed by blue and red differences.
  restart_interval: u16,    // In tiles, or 0 if the coding never restarts.
  size: Size,               // Where in the file the coded blocks begin.
} where 1 <= channels.size <= 3, size >= stream.lead

pub fn Header.tiles_across(self) -> Size { @width.ceil_div(8 * @channels[0].across) }

pub fn Header.tile_height(self) -> Size { 8 * @channels[0].down }

pub fn Header.tile_count(self) -> Size {
  claim 1 <= result <= 1 << 26

  @tiles_across() * @height.ceil_div(@tile_height())
}

pub fn Header.blocks_per_tile(self) -> Size {
  claim 1 <= result <= 48

  @channels.sum(channel => channel.blocks())
}

pub fn Header.tiles_per_interval(self) -> Size {
  if @restart_interval == 0 { @tile_count() } else { @restart_interval }
}

// Returns how many bits the tile at bit `start` takes.
pub simd fn Header.check_tile(self, bytes: [u8], start: Size, edit levels: [i16; 3]) -> Size {
  claim if succeeds { start + result <= 8 * bytes.size }

  var position = start
  for index, channel in @channels {
    for _ in 0..channel.blocks() {
      position = huffman.check_block(bytes, position, channel.dc, channel.ac, edit levels[index])
    }
  }

  position - start
}

// What the frame's segment declares, before the scan's picks the tables.
data Frame { width: Side, height: Side, parts: List<Part> } where 1 <= parts.size <= 3
data Part { id: u8, across: BlockCount, down: BlockCount, scales_id: u8 }

// A Huffman table's key has 1 in its high four bits if it's for AC coefficients.
data Tables { scales: Map<u8, Scales> = Map(), codes: Map<u8, Table> = Map() }

pub fn parse(file: [u8]) -> Header fails Error {
  read_segments(file) catch cursor.Error(_) { fail cut_short() }
}

pub fn cut_short() -> Error { :damaged("it's cut short") }

fn invalid() -> Error { :damaged("its header is invalid") }

fn read_segments(file: [u8]) -> Header {
  var input = cursor.new(file)
  if input.bytes(2) != signature { fail invalid() }

  var frame: Frame? = none, tables = Tables {}, restart_interval: u16 = 0, is_rgb = false
  loop {
    if input.u8() != 0xff { fail invalid() }
    var marker = input.u8()
    while marker == 0xff { marker = input.u8() }
    length = input.be16()
    if length < 2 { fail invalid() }
    var segment = cursor.new(input.bytes(length - 2))

    match marker {
      0xc0 | 0xc1 => frame = read_frame(edit segment)
      0xc2 => fail Error.unsupported("a progressive JPEG")
      0xc3 | 0xc5..=0xcf => fail Error.unsupported("a lossless, layered or arithmetic-coded JPEG")
      0xc4 => while not segment.is_at_end() { tables.read_codes(edit segment) }
      0xdb => while not segment.is_at_end() { tables.read_scales(edit segment) }
      0xdd => restart_interval = segment.be16()
      0xe1 => if exif.orientation(segment.rest) is some(orientation) and 2 <= orientation <= 8 {
        fail Error.turned(orientation)
      }
      0xee => if segment.rest.starts_with("Adobe") and segment.rest.get(11) == 0 { is_rgb = true }
      0xda => {
        Frame { width, height, parts } = frame else fail invalid()
        if parts.size == 3 and (is_rgb or parts.map(part => part.id) == "RGB") {
          fail Error.unsupported("a JPEG that's stored as RGB")
        }

        channels = read_scan(edit segment, parts, tables)

        // The scan has found its table of scales, which is longer than this by itself.
        if input.position() < stream.lead { fail invalid() }
        return Header { width, height, channels, restart_interval, size: input.position() }
      }
      else => {}
    }
  }
}

fn read_frame(edit segment: Cursor) -> Frame {
  precision = segment.u8()
  if precision != 8 {
    fail Error.unsupported("a JPEG with {precision} bits a sample")
  }

  height = Side.of(segment.be16()) else fail invalid()
  width = Side.of(segment.be16()) else fail invalid()
  count = segment.u8()
  if count != 1 and count != 3 { fail Error.unsupported("a JPEG with {count} channels") }

  var parts = List<Part>()
  for _ in 0..count {
    id = segment.u8()
    sampling = segment.u8()
    across = BlockCount.of(sampling >> 4) else fail invalid()
    down = BlockCount.of(sampling & 15) else fail invalid()
    parts.push(Part { id, across, down, scales_id: segment.u8() })
  }

  // A lone channel is coded a block at a time, whatever it declares.
  if count == 1 { parts[0] = Part { ..parts[0], across: 1, down: 1 } }

  if not parts.all(part => parts[0].across % part.across == 0 and parts[0].down % part.down == 0) {
    fail Error.unsupported("a JPEG whose color samples don't each cover whole pixels")
  }

  Frame { width, height, parts }
}

fn Tables.read_codes(edit self, edit segment: Cursor) {
  key = segment.u8()
  counts = segment.bytes(16)
  @codes[key] = Table(counts, segment.bytes(counts.sum(count => Int(count))))
}

fn Tables.read_scales(edit self, edit segment: Cursor) {
  kind = segment.u8()
  var scales = [F32(0); 64]
  for place in 0..64 {
    scales[place] = F32(if kind < 16 { u16(segment.u8()) } else { segment.be16() })
  }

  @scales[kind & 15] = scales
}

fn read_scan(edit segment: Cursor, parts: [Part], tables: Tables) -> List<Channel> {
  if segment.u8() != parts.size {
    fail Error.unsupported("a JPEG with a scan for each channel")
  }

  var channels = List<Channel>()
  for part in parts {
    if segment.u8() != part.id { fail invalid() }
    choice = segment.u8()
    missing = Error.damaged("a table is missing")
    channels.push(Channel {
      across: part.across,
      down: part.down,
      scales: tables.scales.get(part.scales_id) else fail missing,
      dc: tables.codes.get(choice >> 4) else fail missing,
      ac: tables.codes.get(0x10 | (choice & 15)) else fail missing,
    })
  }

  channels
}
