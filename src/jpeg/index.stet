// Checks every block of a JPEG, and notes places from which its tiles can be read.
//
// This follows the one true reading of the codes. Wherever that meets a trail that was left by
// skimming, it jumps to the trail's end. Elsewhere it reads a tile at a time, and so finds any
// damage.
import parallel
import ../picture { Error }
import ./header { Header }
import ./skim { Footprint, Tracks, Trail }
import ./stream { Stream }

// The start of a tile, in bits. Each channel's next block is coded as a change from its level.
pub data Mark { tile: Size, position: Size, levels: [i16; 3] = [0; 3] }

// A mark, and the trail that goes on from it in one piece of the stream.
data Leg { start: Mark, piece: Size, trail: Trail? }

// Where there's no trail.
const tiles_per_leg = 4

// Restart intervals don't depend on each other, so they're checked in this many groups.
const group_count = 32

// An encoder may leave this many bytes after an interval's last tile, and then any number of zeros.
const max_stray_bytes = 8

// A leg's tiles all begin in one restart interval, and in one piece.
pub type Index { legs: List<Leg>, tracks: List<Tracks> }

// Takes the tracks of each piece of the stream.
pub fn Index.new(head: Header, coded: Stream, take tracks: List<Tracks>) -> Index fails Error {
  require tracks.size >= coded.piece_count()
  claim never panics

  // A block takes at least two bits, so a small file can't ask for a huge picture.
  if head.tile_count() * head.blocks_per_tile() > 4 * coded.size {
    fail Error.damaged("it's cut short")
  }

  intervals = head.tile_count().ceil_div(head.tiles_per_interval())
  per_group = intervals.ceil_div(group_count)
  groups = parallel.filled_by(intervals.ceil_div(per_group), group => {
    var legs = List<Leg>()
    for interval in group * per_group..min((group + 1) * per_group, intervals) {
      check_interval(head, coded, tracks, interval, edit legs)
    }

    legs
  })

  Index { legs: groups.flatten(), tracks }
}

// Some tiles in a row, which are within `byte_count` bytes of one piece of the stream. The last is
// wanted, and `first_wanted` is the index of the first that is.
pub data Segment { start: Mark, tiles: Size, byte_count: Size, first_wanted: Size }

// Takes tiles in order, and returns segments that have them all, each from a mark up to the next.
pub fn Index.segments(self, coded: Stream, wanted: [Size]) -> List<Segment> {
  var segments = List<Segment>(), next = 0, leg_number = 0
  while wanted.get(next) is some(first) {
    leg_number += @legs[leg_number..].partition_point(each => each.start.tile <= first) - 1
    leg = @legs[leg_number]
    window = coded.window_at(leg.start.position)
    leg_end = @legs.get(leg_number + 1)?.start else Mark { tile: 1 << 32, position: 8 * coded.size }
    trail = leg.trail else Trail { from: 0, to: 0 }
    var start = leg.start, ahead = @tracks[leg.piece].footprints[trail.from..trail.to]
    while wanted.get(next) is some(tile) and tile < leg_end.tile {
      passed = count_up_to(ahead, tile - start.tile)
      if passed > 0 {
        (start, ahead) = (start.moved_along(ahead[..passed]) else off_trail(), ahead[passed - 1..])
      }

      end = if ahead.size > 1 { start.moved_along(ahead[..2]) else off_trail() } else { leg_end }

      first_wanted = next
      while wanted.get(next) is some(other) and other < end.tile { next += 1 }
      tiles = wanted[next - 1] + 1 - start.tile
      last_byte = min(end.position / 8, window.start + window.bytes.size - 1)
      byte_count = min(last_byte - start.position / 8, tiles * stream.longest_tile) + 1
      segments.push(Segment { start, tiles, byte_count, first_wanted })
    }
  }

  segments
}

fn off_trail() -> never {
  panic("a leg's trail goes forward, with its levels in range")
}

// Counts the footprints that are at most this many tiles past the first.
fn count_up_to(footprints: [Footprint], tiles: Int) -> Size {
  // It's most often the first two.
  near = if footprints.size > 2 and Int(footprints[2].tiles) - footprints[0].tiles > tiles {
    2
  } else {
    footprints.size
  }

  footprints[..near].partition_point(
    footprint => Int(footprint.tiles) - footprints[0].tiles <= tiles
  )
}

// Takes a mark at the first footprint to the last. Returns none if they make no sense as a trail.
inline fn Mark.moved_along(self, footprints: [Footprint]) -> Mark? {
  (first, last) = (try footprints.first(), try footprints.last())
  if last.tiles < first.tiles or last.position < first.position { return none }
  var levels = @levels
  for i, edit level in levels {
    level = try i16.of(Int(level) + last.levels[i] - first.levels[i])
  }

  Mark {
    tile: try Size.of(@tile + last.tiles - first.tiles),
    position: try Size.of(@position + last.position - first.position),
    levels,
  }
}

fn check_interval(
  head: Header,
  coded: Stream,
  tracks: [Tracks],
  interval: Size,
  edit legs: List<Leg>,
) {
  require tracks.size >= coded.piece_count(), interval < 1 << 26

  end = coded.interval_ends.get(interval) else fail Error.damaged("a part is missing")
  start = if interval == 0 { 0 } else { coded.interval_ends[interval - 1] }
  var mark = Mark { tile: interval * head.tiles_per_interval(), position: 8 * start }
  var next_leg: Int = mark.tile
  end_tile = min(mark.tile + head.tiles_per_interval(), head.tile_count())
  while mark.tile < end_tile {
    invariant mark.position <= 8 * end

    window = coded.window_at(mark.position)
    offset = 8 * window.start
    leap = safe_leap(tracks[window.piece], offset, mark, end_tile, 8 * end)
    if leap is not none or mark.tile >= next_leg or legs.last()?.piece != window.piece {
      legs.push(Leg { start: mark, piece: window.piece, trail: leap?.trail })
      if leap is some(found) { mark = copy found.end }
      next_leg = mark.tile + tiles_per_leg
    }

    bytes = window.bytes.first_items(end - window.start)
    length = head.check_tile(bytes, mark.position - offset, edit mark.levels)
    mark = Mark { ..mark, tile: mark.tile + 1, position: mark.position + length }
  }

  // Damage often leaves the codes valid, and only shows in that the tiles end before the data does.
  unused_end = if end_tile == head.tile_count() { coded.size } else { end }
  if not coded.is_blank(mark.position.ceil_div(8) + max_stray_bytes, unused_end) {
    fail Error.damaged("it has more data than its picture needs")
  }
}

// A trail, and the mark that it leads to.
data Leap { trail: Trail, end: Mark }

// Follows a trail from the mark, within its interval, unless a level might go out of range along
// it. `offset` is where the tracks' piece begins. Skimming isn't proved, so where it leads is
// checked.
fn safe_leap(
  tracks: Tracks,
  offset: Size,
  mark: Mark,
  end_tile: Size,
  end_position: Size,
) -> Leap? {
  require offset <= mark.position
  claim if result is some(leap) {
    mark.position <= leap.end.position <= end_position and leap.end.tile < end_tile
  }

  // A trail from the interval's very end would be the next interval's.
  if mark.position >= end_position { return none }
  trail = try tracks.trail_from(mark.position - offset)
  footprints = tracks.footprints[trail.from..trail.to]
  for i, level in mark.levels {
    shift = Int(level) - footprints[0].levels[i]
    if shift.abs() + skim.max_drift > i16.max_value() { return none }
  }

  count = count_up_to(footprints, end_tile - mark.tile - 1)
  end = try mark.moved_along(footprints[..count])
  if end.tile >= end_tile or end.position > end_position { return none }
  Leap { trail: Trail { ..trail, to: trail.from + count }, end }
}
