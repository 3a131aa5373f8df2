// Passes over a JPEG's codes in many places at once, one in each lane of some vectors.
//
// Nothing says where a code begins, so each lane starts on a guess. But a wrong reading soon falls
// into step with the right one, and from then on it's the same. So a lane's footprints mean nothing
// by themselves. Once the true reading is found to pass through one, the rest of its trail is true
// too.

must not panic

import masks
import cpu/simd
import cpu/simd512
import ./codebook { Codebook, block_end, coarse_bits, length_mask, places_mask, whole_block }
import ./header { Header }
import ./stream { Piece }

// Three vectors of AVX-512 are enough to keep busy while each waits for its lookups.
const lanes = 48

// Lanes are looked at after each round of this many steps.
const round_steps = 48

// A lane leaves footprints about this many bits apart, but after every round where it may meet
// another.
const spacing = 2000

// A lane reads on for this many bits past its own stretch, by when the next has usually fallen in.
const overlap = 8 * 1500

// A lane that's lost guesses again this many bits on. Fewer would make it crawl through nonsense.
const guess_gap = 61

// A lane starts afresh if a level is further than this from where it began, or after this many
// tiles.
const max_level = 2500
const max_tiles = 30_000

// Two lanes' trails aren't joined if their levels are further apart than this.
const max_shift = 2000

// All along a trail, even in between its footprints, no level is further than this from 0.
pub const max_drift = max_shift + max_level + round_steps * codebook.max_change

// Where a tile began, in bits from the piece's start. The rest only has a meaning as a difference
// from another footprint of the same trail.
pub data Footprint { position: u32, tiles: i32, levels: [i16; 3] }

// Footprints in order. Each trail is a run of them between which every block is valid.
pub type Tracks { pub readonly footprints: List<Footprint>, trail_ends: List<Size> }
  claim every end in @trail_ends { end <= @footprints.size }
  claim every i in 1..@trail_ends.size { @trail_ends[i - 1] <= @trail_ends[i] }

// The footprints from..to.
pub data Trail { from: Size, to: Size }

pub fn Tracks.empty() -> Tracks { Tracks { footprints: [], trail_ends: [] } }

// Returns the rest of a trail that has a footprint just here.
pub fn Tracks.trail_from(self, position: Size) -> Trail? {
  claim if result is some(trail) { trail.from < trail.to <= @footprints.size }

  from = @footprints.partition_point(footprint => footprint.position < position)
  if @footprints.get(from)?.position != position { return none }
  Trail { from, to: try @trail_ends.get(@trail_ends.partition_point(end => end <= from)) }
}

fn Tracks.open_trail(self) -> [Footprint] { @footprints[@trail_ends.last() else 0..] }

fn Tracks.end_trail(edit self) {
  if not @open_trail().is_empty() { @trail_ends.push(@footprints.size) }
}

// Adds the part of a trail that's past the last footprint. If the open trail has met it, they're
// the same reading, and become one trail.
fn Tracks.add_trail(edit self, trail: [Footprint]) {
  reached = @footprints.last()?.position
  known = if reached is some(end) { trail.partition_point(each => each.position <= end) } else { 0 }
  if known == trail.size { return }

  shift = shift_between(@open_trail(), trail[..known]) else {
    @end_trail()
    @footprints.extend(trail[known..])
    return
  }

  for footprint in trail[known..] { @footprints.push(footprint.shifted(shift) else break) }
}

// Trails only save time, so one may as well stop where its levels wouldn't fit.
inline fn Footprint.shifted(self, shift: Shift) -> Footprint? {
  var levels = @levels
  for i, edit level in levels { level = try level.checked_add(shift.levels[i]) }
  Footprint { position: @position, tiles: try @tiles.checked_add(shift.tiles), levels }
}

data Shift { tiles: i32, levels: [i16; 3] }

// Returns what to add to `other`'s footprints to match `own`'s, at the last place that both have.
fn shift_between(own: [Footprint], other: [Footprint]) -> Shift? {
  var rest = own
  for theirs in reverse other {
    while (try rest.last()).position > theirs.position { rest = rest[..rest.size - 1] }
    ours = try rest.last()
    if ours.position != theirs.position { continue }

    var levels = [i16(0); 3]
    for i, edit level in levels {
      difference = Int(ours.levels[i]) - theirs.levels[i]
      if difference.abs() > max_shift { return none }
      level = i16(difference)
    }

    return Shift { tiles: try ours.tiles.checked_sub(theirs.tiles), levels }
  }

  none
}

type Row = [i32; lanes]
type Lane = Int where 0 <= it < lanes

// A place in a piece, in bits.
type Position = Int where 0 <= it < 1 << 29

// `luma` has the brightness level in its high half, and the count of tiles in its low half.
// `chroma` has the red level and the blue one. They're sums, so a negative low half borrows from
// the high one.
data Reading { position: Row, luma: Row, chroma: Row }

data Lanes {
  now: Reading,
  at_tile: Reading,  // As it was at the start of the latest tile.
  room: Row,         // How many places are left in the block, in the codebook's units.
  block: Row,        // Which of its tile's blocks this is.
  least_room: Row,   // It's negative if a block had too many numbers in this round.
  last_length: Row,  // How many bits the last step took, which is 0 if the lane is stuck.
  due: Row,          // The position at which its next footprint is due.
}

// One lane's part of the work. The positions are in bits.
data Course {
  tracks: Tracks,
  start: Position,
  end: Position,
  next_restart: Size = 0,
  fresh_from: Int = 0,  // An earlier footprint has been kept already, or came before a bad block.
}

pub simd fn Tracks.new(head: Header, codes: Codebook, piece: Piece) -> Tracks {
  require piece.bytes.size < 1 << 26

  // A lane loads four bytes at a time.
  if piece.bytes.size < 4 + lanes { return Tracks.empty() }
  end = 8 * (piece.bytes.size - 4)
  stretch = end / lanes

  zeros = [i32(0); lanes]
  start = Reading { position: zeros, luma: zeros, chroma: zeros }
  var state = Lanes {
    now: start,
    at_tile: start,
    room: zeros,
    block: zeros,
    least_room: zeros,
    last_length: zeros,
    due: zeros,
  }

  var courses = List.filled_by(lanes, lane => {
    var course = Course {
      tracks: Tracks.empty(),
      start: lane * stretch,
      end: min((lane + 1) * stretch + overlap, end),
    }

    course.tracks.footprints.reserve(stretch / spacing + 32)
    state.start_at(lane, course.start, edit course, piece)
    course
  })

  var active = (u64(1) << lanes) - 1
  while active != 0 {
    invariant active < 1 << lanes

    var waiting = state.run_round(head, codes, piece.bytes) & active
    while waiting != 0 {
      lane = masks.first_set_bit(waiting)
      waiting = masks.clear_first_set_bit(waiting)
      edit course = courses[lane]
      if state.note_round(lane, edit course) { continue }

      course.tracks.end_trail()
      next = state.place_to_resume(lane, course, head, piece.bytes)
      if next < course.end {
        state.start_at(lane, next, edit course, piece)
      } else {
        active ^= u64(1) << lane
      }
    }
  }

  var whole = Tracks.empty()
  whole.footprints.reserve(courses.sum(course => course.tracks.footprints.size))
  for course in courses {
    var from = 0
    for done, to in course.tracks.trail_ends {
      invariant from == if done == 0 { 0 } else { course.tracks.trail_ends[done - 1] }

      whole.add_trail(course.tracks.footprints[replace(edit from, to)..to])
    }
  }

  whole.end_trail()
  whole
}

// Keeps a lane's latest footprint. Returns false if the lane can't go on from where it is.
inline fn Lanes.note_round(edit self, lane: Lane, edit course: Course) -> Bool {
  if not @is_in_range(lane) { return false }

  (position, footprint) = (Int(@now.position[lane]), @footprint(lane))
  limit = min(course.end, course.next_restart)
  if @least_room[lane] < 0 {
    course.tracks.end_trail()
    course.fresh_from = position
  } else if course.fresh_from <= footprint.position < limit {
    course.tracks.footprints.push(footprint)
    course.fresh_from = footprint.position + 1
  }

  is_alone = course.start + overlap < position < course.end - overlap
  @due[lane] = i32(if is_alone { min(position + spacing, limit) } else { position })
  position < limit and @last_length[lane] != 0
}

// A lane that's in step only gets stuck on a rare code, and stays in step if it skips that tile.
fn Lanes.place_to_resume(self, lane: Lane, course: Course, head: Header, bytes: [u8]) -> Size {
  (position, tile_start) =
    (Int(u32.wrap(@now.position[lane])), Int(u32.wrap(@at_tile.position[lane])))
  if position >= min(course.end, course.next_restart) { return min(position, course.next_restart) }

  var levels = [i16(0); 3]
  length = head.check_tile(bytes, tile_start, edit levels) catch _ { 0 }
  next = if tile_start + length > position { tile_start + length } else { position + guess_gap }
  min(next, course.next_restart)
}

// Begins a new trail, on the guess that a tile starts here.
fn Lanes.start_at(edit self, lane: Lane, position: Position, edit course: Course, piece: Piece) {
  (@now.position[lane], @now.luma[lane], @now.chroma[lane]) = (i32(position), 0, 0)
  (@at_tile.position[lane], @at_tile.luma[lane], @at_tile.chroma[lane]) = (i32(position), 0, 0)
  (@room[lane], @block[lane]) = (whole_block, 0)
  @due[lane] = i32(position)
  course.tracks.footprints.push(@footprint(lane))
  course.fresh_from = position + 1

  next = piece.restarts.get(piece.restarts.partition_point(each => 8 * each.at <= position))
  course.next_restart = if next is some(restart) { 8 * restart.at } else { Size.max_items() }
}

inline fn Lanes.footprint(self, lane: Lane) -> Footprint {
  ((tiles, luma), (blue, red)) = (halves(@at_tile.luma[lane]), halves(@at_tile.chroma[lane]))
  Footprint {
    position: u32.wrap(@at_tile.position[lane]),
    tiles,
    levels: [i16(luma), i16(blue), i16(red)],
  }
}

inline fn Lanes.is_in_range(self, lane: Lane) -> Bool {
  ((tiles, luma), (blue, red)) = (halves(@now.luma[lane]), halves(@now.chroma[lane]))
  (tiles <= max_tiles) & (max(luma.abs(), max(blue.abs(), red.abs())) <= max_level)
}

inline fn halves(sums: i32) -> (i32, i32) { ((sums <<% 16) >> 16, (sums +% 0x8000) >> 16) }

// Returns a bit for each lane that needs looking at.
//
// Each pass takes two steps. A lane stays where it is if it meets an invalid code, or one that the
// codebook doesn't have. It reads nonsense if it runs off the end, where its footprints are
// ignored.
simd fn Lanes.run_round(edit self, head: Header, codes: Codebook, bytes: [u8]) -> u64 {
  require 4 <= bytes.size < 1 << 26

  simd.enable_gathers()
  simd512.enable()
  entries = codes.entries[..codebook.size]
  blocks = i32(head.blocks_per_tile())
  blue_block = i32(head.channels[0].blocks())
  red_block = blocks - if head.channels.size == 3 { i32(head.channels[2].blocks()) } else { 0 }
  (last_byte, red_start) = (u32(bytes.size - 4), min(codes.red_start, 2 * codebook.channel_size))
  @least_room = [0; lanes]
  for _ in 0..round_steps {
    var words = [u32(0); lanes], tables = [u32(0); lanes]
    var firsts = [u32(0); lanes], seconds = [u32(0); lanes]
    for k in 0..lanes {
      position = u32.wrap(@now.position[k])
      words[k] = bytes.load_be32(Int(min(position >> 3, last_byte))) <<% Int(position & 7)
    }

    for k in 0..lanes {
      chroma = if @block[k] >= red_block { red_start } else { codebook.channel_size }
      tables[k] = if @block[k] >= blue_block { chroma } else { 0 }
      at_start = if @room[k] == whole_block { u32(codebook.table_size) } else { 0 }
      firsts[k] = entries[index_of(tables[k] +% at_start +% fine_index(words[k]))]
    }

    for k in 0..lanes {
      change = if @room[k] == whole_block { i32.wrap(firsts[k] & 0xffff_0000) } else { 0 }
      color_change = if @block[k] >= red_block { change } else { change >> 16 }
      @now.luma[k] = @now.luma[k] +% if @block[k] >= blue_block { 0 } else { change }
      @now.chroma[k] = @now.chroma[k] +% if @block[k] >= blue_block { color_change } else { 0 }
    }

    for k in 0..lanes {
      firsts[k] = if fits(firsts[k], @room[k]) { firsts[k] } else { firsts[k] >> 16 }
      @least_room[k] = min(@least_room[k], @room[k] -% i32(firsts[k] & places_mask))
    }

    for k in 0..lanes {
      word = words[k] <<% Int(firsts[k] & length_mask)
      seconds[k] = entries[index_of(tables[k] +% (word >> (32 - coarse_bits)))]
    }

    for k in 0..lanes {
      (length, room) = (firsts[k] & length_mask, room_after(firsts[k], @room[k]))
      is_usable = (length -% 1 < codebook.short_step) & fits(seconds[k], room)
      second = if is_usable { seconds[k] } else { 0 }
      @last_length[k] = i32(length)
      @now.position[k] = @now.position[k] +% i32(length + (second & length_mask))
      @room[k] = room_after(second, room)
    }

    for k in 0..lanes {
      block = if @room[k] <= 0 { @block[k] +% 1 } else { @block[k] }
      @room[k] = if @room[k] <= 0 { whole_block } else { @room[k] }
      is_new_tile = block == blocks
      @block[k] = if is_new_tile { 0 } else { block }
      @now.luma[k] = if is_new_tile { @now.luma[k] +% 1 } else { @now.luma[k] }
      @at_tile.position[k] = if is_new_tile { @now.position[k] } else { @at_tile.position[k] }
      @at_tile.luma[k] = if is_new_tile { @now.luma[k] } else { @at_tile.luma[k] }
      @at_tile.chroma[k] = if is_new_tile { @now.chroma[k] } else { @at_tile.chroma[k] }
    }
  }

  var waiting = u64(0)
  for k in 0..lanes {
    is_well = @is_in_range(k) & (@least_room[k] >= 0) & (@last_length[k] != 0)
    waiting |= if is_well & (@now.position[k] < @due[k]) { 0 } else { u64(1) << k }
  }

  waiting
}

inline fn index_of(index: u32) -> Int { Int(index & (codebook.size - 1)) }

inline fn fine_index(word: u32) -> u32 {
  if word >= codebook.fine_start << 16 {
    (word >> 16) -% (codebook.fine_start - (1 << coarse_bits))
  } else {
    word >> (32 - coarse_bits)
  }
}

inline fn fits(step: u32, room: i32) -> Bool { i32(step & places_mask) <= room }

inline fn room_after(step: u32, room: i32) -> i32 { room -% i32(step & (block_end | places_mask)) }
