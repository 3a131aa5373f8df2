// Reads the numbers of blocks that have been checked, many side by side, one in each lane of some
// vectors.
import cpu/simd
import cpu/simd512
import ./block { batch_places }
import ./huffman { Symbol, Table }

pub const groups = 3
pub const lanes = groups * block.lanes

pub type Row = [i32; lanes]

// A lookup is by the next 10 bits. But long codes begin with ones, so if the next 16 bits are at
// least `fine_start`, it's by all of those, further on in the table.
const coarse_bits = 10
const fine_start = 0xf800
const table_size = 4096

// An entry has a code's length with its number, how far on the number belongs, and the number's
// mask. This is the length of one that isn't in the table, and is more than a lane ever has.
const missing = 63

type Entries = [u32; table_size]

pub type Reader { dc: Table, ac: Table, dc_entries: Entries, ac_entries: Entries }

pub fn Reader.new(dc: Table, ac: Table) -> Reader {
  Reader { dc, ac, dc_entries: entries_of(dc), ac_entries: entries_of(ac) }
}

fn entries_of(table: Table) -> Entries {
  var entries = [u32(missing); table_size]
  for bits in 0..1 << coarse_bits { entries[bits] = entry_for(table, bits, coarse_bits) }
  for bits in fine_start..1 << 16 {
    entries[bits - fine_start + (1 << coarse_bits)] = entry_for(table, bits, 16)
  }

  entries
}

fn entry_for(table: Table, bits: Int, known: Int) -> u32 {
  require bits >= 0, 1 <= known <= 16

  symbol = table.find_within(u64(bits) <<% (64 - known), known) else return missing
  advance = if symbol.ends_block() { 64 } else { Int(symbol.zeros) + 1 }
  u32(((1 << symbol.size) - 1) << 16 | advance << 8 | symbol.length)
}

// A batch for each group of lanes, one after another.
pub type Batches = [F32; 4096]

// Where each lane's first number goes in the batches.
const firsts: [i32; lanes] = first_places()

fn first_places() -> Row {
  var places = [i32(0); lanes]
  for k in 0..lanes {
    places[k] = i32(k / block.lanes * batch_places + k % block.lanes)
  }

  places
}

// A lane's place in its block is at least this if it has finished, or has no block to read.
pub const finished = 63

// It's at least this if the lane has met a code that it can't read.
const stuck = 1 << 12

// Reads a block for each lane whose place is 0 into `out`, which is all zeros. The positions are in
// bits, and the bytes have to go on for a word after every block.
pub simd fn Reader.read(
  self,
  bytes: [u8],
  start_places: Row,
  edit positions: Row,
  edit levels: Row,
  edit out: Batches,
) {
  require 4 <= bytes.size < 1 << 28

  simd.enable_gathers()
  simd512.enable()
  starts = positions
  var state = Lanes { positions, places: start_places }
  state.load(bytes)
  changes = state.read_changes(@dc_entries)
  loop {
    state.load(bytes)
    state.read_numbers(@ac_entries, true, edit out)
    state.read_numbers(@ac_entries, false, edit out)
    state.read_numbers(@ac_entries, false, edit out)
    var least = i32(finished)
    for k in 0..lanes { least = min(least, state.places[k]) }
    if least >= finished { break }
  }

  places = state.places
  var most = i32(0)
  for k in 0..lanes {
    levels[k] = levels[k]
      +% if (start_places[k] < finished) & (places[k] < stuck) { changes[k] } else { 0 }
    most = max(most, places[k])
  }

  positions = state.positions
  if most >= stuck {
    for k in 0..lanes {
      if places[k] >= stuck {
        positions[k] = @read_slowly(bytes, starts[k], edit levels[k], edit out[firsts[k]..])
      }
    }
  }

  for group in 0..groups {
    for k in 0..block.lanes {
      out[group * batch_places + k] = F32(levels[group * block.lanes + k])
    }
  }
}

// `left` is how many of each word's bits are the stream's, and is negative once they've run out.
data Lanes { positions: Row, places: Row, words: [u32; lanes] = [0; lanes], left: Row = [0; lanes] }

inline fn Lanes.load(edit self, bytes: [u8]) {
  for k in 0..lanes {
    @words[k] = bytes.load_be32(Int(u32.wrap(@positions[k]) >> 3))
  }

  for k in 0..lanes {
    @words[k] = @words[k] <<% Int(@positions[k] & 7)
    @left[k] = 32 - (@positions[k] & 7)
  }
}

// Looks up each lane's next code, and turns its word so that the number is in the last bits.
inline fn Lanes.take_codes(edit self, table: Entries) -> [u32; lanes] {
  var entries = [u32(0); lanes]
  for k in 0..lanes { entries[k] = table[index_of(@words[k])] }
  for k in 0..lanes {
    @words[k] = @words[k].rotate_left(Int(entries[k] & 31))
    @left[k] = @left[k] -% i32(entries[k] & 63)
  }

  for k in 0..lanes {
    is_read = (@places[k] < finished) & (@left[k] >= 0)
    @positions[k] = if is_read { @positions[k] +% i32(entries[k] & 63) } else { @positions[k] }
  }

  entries
}

// A lane that can't read a code from a fresh word never will.
inline fn Lanes.note_stuck(edit self) {
  for k in 0..lanes {
    @places[k] = if (@places[k] < finished) & (@left[k] < 0) { stuck } else { @places[k] }
  }
}

inline fn Lanes.read_changes(edit self, table: Entries) -> Row {
  entries = @take_codes(table)
  @note_stuck()
  var changes = [i32(0); lanes]
  for k in 0..lanes { changes[k] = number_in(@words[k], entries[k]) }
  changes
}

inline fn Lanes.read_numbers(edit self, table: Entries, is_fresh: Bool, edit out: Batches) {
  entries = @take_codes(table)
  var targets = [i32(0); lanes], values = [i32(0); lanes]
  for k in 0..lanes {
    is_read = (@places[k] < finished) & (@left[k] >= 0)
    @places[k] = if is_read { @places[k] +% i32((entries[k] >> 8) & 255) } else { @places[k] }
    targets[k] = if is_read { min(@places[k], 64) } else { 64 }
  }

  if is_fresh { @note_stuck() }
  for k in 0..lanes { targets[k] = (firsts[k] +% targets[k] *% block.lanes) & 4095 }
  for k in 0..lanes { values[k] = number_in(@words[k], entries[k]) }
  for k in 0..lanes { out[targets[k]] = F32(values[k]) }
}

inline fn index_of(word: u32) -> Int {
  index = if word >= fine_start << 16 {
    (word >> 16) -% (fine_start - (1 << coarse_bits))
  } else {
    word >> (32 - coarse_bits)
  }

  Int(index & (table_size - 1))
}

// The number is in the word's last bits. It's negative if its first bit is 0.
inline fn number_in(word: u32, entry: u32) -> i32 {
  mask = i32(entry >> 16)
  raw = i32.wrap(word) & mask
  if raw +% raw <= mask { raw -% mask } else { raw }
}

// Reads one lane's block, whatever its codes, and returns where it ends.
fn Reader.read_slowly(self, bytes: [u8], start: i32, edit level: i32, edit out: [F32]) -> i32 {
  (change, number) = next_in(@dc, bytes, start)
  level += number
  var position = start + change.length, place = 0
  while place < 63 {
    (symbol, value) = next_in(@ac, bytes, position)
    position += symbol.length
    if symbol.ends_block() { break }
    place += symbol.zeros + 1
    out[place * block.lanes] = F32(value)
  }

  position
}

inline fn next_in(table: Table, bytes: [u8], position: i32) -> (Symbol, i16) {
  word = bytes.load_be64(position >> 3) <<% (position & 7)
  symbol = table.find(word) catch _ { panic("every block was checked") }
  (symbol, i16(symbol.number(word)))
}
