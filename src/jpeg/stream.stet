// A JPEG's coded bytes, without their escapes and markers, in pieces that separate cores can
// prepare.

must not panic

import masks
import ../picture { Error }

// A piece is made from this many bytes before its own, and at least one after them. A header is
// longer than this.
pub const lead = 64

// No tile takes more bytes than this: 48 blocks of 64 numbers, each of up to 31 bits.
pub const longest_tile = 48 * 64 * 4

// A marker that restarts the coding. They count from 0 to 7, over and over.
pub data Restart { at: Size, number: u8 }

pub type Piece {
  pub readonly bytes: List<u8>,
  pub readonly restarts: List<Restart>,
  is_last: Bool,  // It has the marker that ends the coded bytes.
}
  claim every restart in @restarts { restart.at <= @bytes.size }
  claim every i in 1..@restarts.size { @restarts[i - 1].at <= @restarts[i].at }

// Takes part of a file, in which the piece's own bytes are those from `lead` up to `end`.
pub fn Piece.new(take bytes: List<u8>, end: Size, is_first: Bool) -> Piece {
  require lead <= end <= bytes.size
  claim result.bytes.size <= bytes.size

  // The byte after a 0xff is part of its escape, which belongs to the piece before.
  starts_in_escape = not is_first and bytes[lead - 1] == 0xff and bytes.get(lead) != 0xff
  var from = lead + Int(starts_in_escape), size = 0, restarts = List<Restart>(), is_last = false
  loop {
    invariant size + lead <= from
      and size <= bytes.size
      and every restart in restarts { restart.at <= size }

    (from, size) = move_to_marker(edit bytes, from, size, end)
    if from >= end { break }

    marker = bytes.get(from + 1) else break
    from += 2
    match marker {
      0xff => from -= 1  // The first was only padding.
      0xd0..=0xd7 => restarts.push(Restart { at: size, number: marker - 0xd0 })
      else => {
        is_last = true
        break
      }
    }
  }

  bytes.truncate(size)
  Piece { bytes, restarts, is_last }
}

// Moves bytes back from `start` to `to`, with each 0xff 0x00 as 0xff, until any other 0xff or the
// end. Returns where it stopped reading and writing.
simd fn move_to_marker(edit bytes: [u8], start: Size, to: Size, end: Size) -> (Size, Size) {
  require to + lead <= start, end <= bytes.size

  var from = start, size = to
  while from < end {
    // There's room to copy a whole row, even if only its start is wanted.
    while from + lead <= end {
      var row = [u8(0); lead]
      for k in 0..lead { row[k] = bytes[from + k] }
      for k in 0..lead { bytes[size + k] = row[k] }
      escapes = masks.bitmask_x64(k => row[k] == 0xff)
      if escapes != 0 {
        plain = masks.first_set_bit(escapes)
        (from, size) = (from + plain, size + plain)
        break
      }

      (from, size) = (from + lead, size + lead)
    }

    if from == end { break }
    byte = bytes[from]
    if byte == 0xff and bytes.get(from + 1) != 0 { break }
    bytes[size] = byte
    (from, size) = (from + 1 + Int(byte == 0xff), size + 1)
  }

  (from, size)
}

// Each piece goes on with the first bytes of the next, so that every tile is whole in one of them.
pub type Stream {
  pieces: List<List<u8>>,
  starts: List<Size>,
  pub readonly interval_ends: List<Size>,  // Where each restart interval ends.
  pub readonly size: Size,
}
  claim @pieces.size == @starts.size and @starts.first() == 0 and @size <= max_size
  claim every end in @interval_ends { end <= @size }
  claim every i in 1..@interval_ends.size { @interval_ends[i - 1] <= @interval_ends[i] }

// No memory holds this many bytes, and their positions in bits fit in a Size.
pub const max_size = 1 << 48

pub fn Stream.piece_count(self) -> Size { @starts.size }

pub fn Stream.new(take parts: List<Piece>) -> Stream fails Error {
  claim if succeeds { result.piece_count() <= parts.size }

  var pieces = List<List<u8>>(), starts = List<Size>(), interval_ends = List<Size>()
  var size: Size = 0, is_whole = false
  for at, part in take parts {
    invariant pieces.size == at and starts.size == at and size <= max_size and not is_whole
    invariant if at == 0 { size == 0 } else { starts[0] == 0 }
    invariant every i in 1..interval_ends.size { interval_ends[i - 1] <= interval_ends[i] }

    if part.bytes.size > max_size - size {
      fail Error.unsupported("a JPEG that no memory could hold")
    }

    for done, restart in part.restarts {
      invariant every end in interval_ends {
        end <= size + if done == 0 { 0 } else { part.restarts[done - 1].at }
      }

      if restart.number != interval_ends.size % 8 { fail Error.damaged("a part is missing") }
      interval_ends.push(size + restart.at)
    }

    starts.push(size)
    size += part.bytes.size
    is_whole = part.is_last
    pieces.push(take part.bytes)
    if is_whole { break }
  }

  if not is_whole { fail Error.damaged("it's cut short") }
  interval_ends.push(size)

  // The zeros let a reader load a whole word at the very end.
  var following = List.filled(8, u8(0))
  for index in reverse 0..pieces.size {
    pieces[index].extend(following)
    following = pieces[index].first_items(longest_tile + 8).list()
  }

  Stream { pieces, starts, interval_ends, size }
}

// Says whether the bytes start..end are all zeros.
pub fn Stream.is_blank(self, start: Size, end: Size) -> Bool {
  if start >= end { return true }
  for index, piece in @pieces {
    (from, to) = (start - @starts[index], min(end - @starts[index], piece.size))
    if max(from, 0) < to and piece[max(from, 0)..to].any(byte => byte != 0) { return false }
  }

  true
}

pub fn Stream.into_buffers(take self) -> List<List<u8>> { take @pieces }

// The piece in which a tile begins. `start` is where in the stream its bytes do.
pub data Window { piece: Size, start: Size, bytes: [u8] }

// Takes a position in bits.
pub fn Stream.window_at(self, position: Size) -> Window {
  claim result.piece < @piece_count() and 8 * result.start <= position

  piece = @starts.partition_point(start => 8 * start <= position) - 1
  Window { piece, start: @starts[piece], bytes: @pieces[piece] }
}
