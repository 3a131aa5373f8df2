// Reads the EXIF tag that tells a viewer to turn or mirror a JPEG.

must not panic

import cursor { ByteOrder }

const orientation_tag = 0x112

// Takes an APP1 segment. It's none unless that is EXIF, and can be read as far as the tag's value.
pub fn orientation(segment: [u8]) -> u32? {
  if not segment.starts_with("Exif\u{0}") { return none }
  read_orientation(try segment.slice(6, segment.size)) catch cursor.Error(_) { none }
}

// The first directory has the picture's own tags. A thumbnail's are in the second.
fn read_orientation(tiff: [u8]) -> u32? {
  var head = cursor.new(tiff), directory = cursor.new(tiff)
  order: ByteOrder = match head.bytes(4) {
    ['I', 'I', 42, 0] => :little
    ['M', 'M', 0, 42] => :big
    else => return none
  }

  _ = directory.bytes(head.u32(order))
  for _ in 0..directory.u16(order) {
    (tag, kind, count) = (directory.u16(order), directory.u16(order), directory.u32(order))
    var value = cursor.new(directory.bytes(4))
    if tag != orientation_tag or count != 1 { continue }

    // It's meant to have 16 bits, but viewers take any kind of whole number.
    match kind {
      1 | 6 => return value.u8()
      3 | 8 => return value.u16(order)
      4 | 9 => return value.u32(order)
      else => {}
    }
  }

  none
}
