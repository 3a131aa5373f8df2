// Decodes some of a JPEG's tiles into samples. Each lane takes a segment, and reads its tiles in
// turn.
import ./block { batch_places, batch_size }
import ./header { Header }
import ./index { Segment }
import ./numbers { Reader, finished, groups, lanes }
import ./stream { Stream }

// A sample is loaded as the first byte of four, so this many follow the last.
const padding = 3

// `places` has where each wanted tile's first sample is. Its blocks are `batch_size` apart.
pub data Samples { bytes: List<u8>, places: List<u32> }

// Returns a bound on how many bytes the samples would take.
pub fn room_for(head: Header, segments: [Segment]) -> Int {
  var total = 0, longest = 0
  for segment in segments {
    (total, longest) = (total + segment.tiles, max(longest, segment.tiles))
  }

  (total + lanes * longest) * head.blocks_per_tile() * 64
}

// A lane reads the tiles from `tile` up to `end`, and `wanted` is the index of the next one to
// keep.
data Cursor { tile: Int = 0, end: Int = 0, wanted: Size = 0 }

// Takes tiles in order, and the segments that have them.
pub simd fn decode(
  head: Header,
  coded: Stream,
  readers: [Reader],
  segments: [Segment],
  wanted: [Size],
) -> Samples {
  // Each lane has a copy of its segment's bytes, so that one vector can load from them all.
  slot_size = (segments.map(segment => segment.byte_count).max() else 0) + 8
  var bytes = List.filled(lanes * slot_size, u8(0)), batches = [F32(0); 4096]
  var cursors = [Cursor {}; lanes], positions = [i32(0); lanes], levels = [[i32(0); lanes]; 3]

  group_size = head.blocks_per_tile() * batch_size
  var samples = Samples { bytes: [], places: List.filled(wanted.size, 0) }, next_segment = 0
  samples.bytes.reserve(room_for(head, segments) + padding)
  loop {
    var start_places = [i32(finished); lanes], is_over = true
    for lane, edit cursor in cursors {
      if cursor.tile == cursor.end {
        segment = segments.get(next_segment) else continue
        next_segment += 1
        start = segment.start
        window = coded.window_at(start.position)
        from = start.position / 8 - window.start
        bytes.chunk(lane, slot_size)[..segment.byte_count]
          .copy_from(window.bytes[from..from + segment.byte_count])
        positions[lane] = i32(8 * lane * slot_size + start.position % 8)
        for channel in 0..3 { levels[channel][lane] = start.levels[channel] }
        cursor = Cursor {
          tile: start.tile,
          end: start.tile + segment.tiles,
          wanted: segment.first_wanted,
        }
      }

      (start_places[lane], is_over) = (0, false)
      if wanted[cursor.wanted] == cursor.tile {
        samples.places[cursor.wanted] =
          u32(samples.bytes.size + lane / block.lanes * group_size + lane % block.lanes)
        cursor.wanted += 1
      }

      cursor.tile += 1
    }

    if is_over { break }
    var at = samples.bytes.size
    samples.bytes.grow_by(groups * group_size, 0)
    for number, channel in head.channels {
      for _ in 0..channel.blocks() {
        readers[number].read(bytes, start_places, edit positions, edit levels[number], edit batches)
        for group in 0..groups {
          edit out = samples.bytes[at + group * group_size..][..batch_size]
          block.draw(edit batches[..].chunk(group, batch_places), channel.scales, edit out)
        }

        at += batch_size
      }
    }
  }

  samples.bytes.grow_by(padding, 0)
  samples
}
