// Checks every block of a JPEG, and notes places from which its tiles can be read.
import parallel
import ../picture { Error }
import ./header { Header }
import ./huffman
import ./stream { Stream }

// The start of a tile, in bits. Each channel's next block is coded as a change from its level.
pub data Mark { tile: Size, position: Size, levels: [i16; 3] = [0; 3] }

const tiles_per_mark = 4

// Restart intervals don't depend on each other, so they're checked in this many groups.
const group_count = 32

// There's a mark at the start of each restart interval.
pub type Index { marks: List<Mark> }

pub fn Index.new(head: Header, coded: Stream) -> Index fails Error {
  // A block takes at least two bits, so a small file can't ask for a huge picture.
  if head.tile_count() * head.blocks_per_tile() > 4 * coded.size {
    fail Error.damaged("it's cut short")
  }

  intervals = head.tile_count().ceil_div(head.tiles_per_interval())
  per_group = intervals.ceil_div(group_count)
  groups = parallel.filled_by(intervals.ceil_div(per_group), group => {
    var marks = List<Mark>()
    for interval in group * per_group..min((group + 1) * per_group, intervals) {
      check_interval(head, coded, interval, edit marks)
    }

    marks
  })

  Index { marks: groups.flatten() }
}

// Returns the last mark that isn't past this tile.
pub fn Index.mark_for(self, tile: Size) -> Mark {
  @marks[@marks.partition_point(mark => mark.tile <= tile) - 1]
}

fn check_interval(head: Header, coded: Stream, interval: Size, edit marks: List<Mark>) {
  end = coded.interval_ends.get(interval) else fail Error.damaged("a part is missing")
  start = if interval == 0 { 0 } else { coded.interval_ends[interval - 1] }
  var mark = Mark { tile: interval * head.tiles_per_interval(), position: 8 * start }
  end_tile = min(mark.tile + head.tiles_per_interval(), head.tile_count())
  while mark.tile < end_tile {
    marks.push(mark)
    for _ in 0..min(tiles_per_mark, end_tile - mark.tile) {
      window = coded.window_at(mark.position)
      bytes = window.bytes.first_items(end - window.start)
      length = check_tile(head, bytes, mark.position - 8 * window.start, edit mark.levels)
      mark = Mark { ..mark, tile: mark.tile + 1, position: mark.position + length }
    }
  }
}

// Returns how many bits the tile takes.
fn check_tile(head: Header, bytes: [u8], start: Size, edit levels: [i16; 3]) -> Size {
  var position = start
  for index, channel in head.channels {
    for _ in 0..channel.across * channel.down {
      position = huffman.check_block(bytes, position, channel.dc, channel.ac, edit levels[index])
    }
  }

  position - start
}
