// Checks every block of a JPEG, and notes places from which its tiles can be read.
//
// This follows the one true reading of the codes. Wherever that meets a trail that was left by
// skimming, it jumps to the trail's end. Elsewhere it reads a tile at a time, and so finds any
// damage.
import parallel
import ../picture { Error }
import ./header { Header }
import ./skim { Footprint, Tracks, Trail }
import ./stream { Stream }

// The start of a tile, in bits. Each channel's next block is coded as a change from its level.
pub data Mark { tile: Size, position: Size, levels: [i16; 3] = [0; 3] }

// A mark, and the trail that goes on from it in one piece of the stream.
data Leg { start: Mark, piece: Size, trail: Trail? }

// Where there's no trail.
const tiles_per_leg = 4

// Restart intervals don't depend on each other, so they're checked in this many groups.
const group_count = 32

// A leg begins at the start of each restart interval.
pub type Index { legs: List<Leg>, tracks: List<Tracks> }

// Takes the tracks of each piece of the stream.
pub fn Index.new(head: Header, coded: Stream, take tracks: List<Tracks>) -> Index fails Error {
  // A block takes at least two bits, so a small file can't ask for a huge picture.
  if head.tile_count() * head.blocks_per_tile() > 4 * coded.size {
    fail Error.damaged("it's cut short")
  }

  intervals = head.tile_count().ceil_div(head.tiles_per_interval())
  per_group = intervals.ceil_div(group_count)
  groups = parallel.filled_by(intervals.ceil_div(per_group), group => {
    var legs = List<Leg>()
    for interval in group * per_group..min((group + 1) * per_group, intervals) {
      check_interval(head, coded, tracks, interval, edit legs)
    }

    legs
  })

  Index { legs: groups.flatten(), tracks }
}

// Returns a mark that's at this tile or shortly before it, in the same restart interval.
pub fn Index.mark_for(self, tile: Size) -> Mark {
  leg = @legs[@legs.partition_point(each => each.start.tile <= tile) - 1]
  trail = leg.trail else return leg.start
  footprints = @tracks[leg.piece].footprints[trail.from..trail.to]
  leg.start.moved_along(footprints[..count_up_to(footprints, tile - leg.start.tile)])
}

// Counts the footprints that are at most this many tiles past the first.
fn count_up_to(footprints: [Footprint], tiles: Int) -> Size {
  footprints.partition_point(footprint => footprint.tiles - footprints[0].tiles <= tiles)
}

// Takes a mark at the first footprint to the last.
fn Mark.moved_along(self, footprints: [Footprint]) -> Mark {
  (first, last) = (footprints[0], footprints[footprints.size - 1])
  var levels = @levels
  for i, edit level in levels { level = i16(Int(level) + last.levels[i] - first.levels[i]) }
  Mark {
    tile: @tile + last.tiles - first.tiles,
    position: @position + last.position - first.position,
    levels,
  }
}

fn check_interval(
  head: Header,
  coded: Stream,
  tracks: [Tracks],
  interval: Size,
  edit legs: List<Leg>,
) {
  end = coded.interval_ends.get(interval) else fail Error.damaged("a part is missing")
  start = if interval == 0 { 0 } else { coded.interval_ends[interval - 1] }
  var mark = Mark { tile: interval * head.tiles_per_interval(), position: 8 * start }
  var next_leg: Int = mark.tile
  end_tile = min(mark.tile + head.tiles_per_interval(), head.tile_count())
  while mark.tile < end_tile {
    window = coded.window_at(mark.position)
    offset = 8 * window.start

    // A trail from the interval's very end would be the next interval's.
    trail = if mark.position < 8 * end {
      safe_trail(
        tracks[window.piece],
        mark.position - offset,
        mark.levels,
        end_tile - mark.tile - 1,
      )
    } else {
      none
    }

    if trail is not none or mark.tile >= next_leg {
      legs.push(Leg { start: mark, piece: window.piece, trail })
      if trail is some(found) {
        mark = mark.moved_along(tracks[window.piece].footprints[found.from..found.to])
      }

      next_leg = mark.tile + tiles_per_leg
    }

    bytes = window.bytes.first_items(end - window.start)
    length = head.check_tile(bytes, mark.position - offset, edit mark.levels)
    mark = Mark { ..mark, tile: mark.tile + 1, position: mark.position + length }
  }
}

// Returns up to `max_tiles` of a trail from here, unless a level might go out of range along it.
fn safe_trail(tracks: Tracks, position: Size, levels: [i16; 3], max_tiles: Size) -> Trail? {
  trail = try tracks.trail_from(position)
  footprints = tracks.footprints[trail.from..trail.to]
  for i, level in levels {
    shift = Int(level) - footprints[0].levels[i]
    if shift.abs() + skim.max_drift > i16.max_value() { return none }
  }

  Trail { ..trail, to: trail.from + count_up_to(footprints, max_tiles) }
}
