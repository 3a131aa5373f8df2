// Tables for passing over several of a JPEG's codes with one lookup, without reading their numbers.

must not panic

import ./header { Channel }
import ./huffman { Symbol, Table }

// A lookup is by the next 12 bits. But long codes begin with ones, so if the next 16 bits are at
// least `fine_start`, it's by all of those, further on in the table.
pub const coarse_bits = 12
pub const fine_start = 0xf800
pub const table_size = 2 << coarse_bits

// Each channel has a table for the middle of a block, and then one for its start.
pub const channel_size = 2 * table_size
pub const size = 4 * channel_size

// A load has 25 good bits, so a step that's no longer than this leaves enough for another lookup.
pub const short_step = 25 - coarse_bits

// A greater change of level isn't in the tables.
pub const max_change = 511

// A step has how many bits it takes, how many of the block's places, and whether it ends the block.
// The step 0 goes nowhere, and stands for whatever isn't in the tables.
pub const length_mask = 31
const place = 1 << 8
pub const places_mask = 63 * place
pub const block_end = 128 * place
pub const whole_block = 64 * place

// An entry's low half is a step. At a block's start, its high half is the change of level.
// Elsewhere it's a step over the first code alone, for when the block is too full for them all.
pub type Codebook { pub readonly entries: List<u32>, pub readonly red_start: u32 }
  where entries.size == size, red_start <= 2 * channel_size

pub fn Codebook.new(channels: [Channel]) -> Codebook {
  require 1 <= channels.size <= 3

  // Blue and red nearly always have the same codes, and one copy takes less of the cache.
  is_shared =
    channels.size == 3 and channels[1].dc == channels[2].dc and channels[1].ac == channels[2].ac
  distinct = if is_shared { channels[..2] } else { channels }

  var entries = List.filled(size, u32(0))
  entries[..distinct.size * channel_size].parallel_chunks(1024, (first, edit part) => {
    channel = distinct[first / channel_size]
    for i, edit entry in part {
      index = (first + i) % table_size
      (bits, known) = if index < 1 << coarse_bits {
        (index, coarse_bits)
      } else {
        (index - (1 << coarse_bits) + fine_start, 16)
      }

      if bits > 0xffff { break }
      word = u64(bits) <<% (64 - known)
      entry = if first % channel_size < table_size {
        middle_entry(channel.ac, word, known)
      } else {
        start_entry(channel, word, known)
      }
    }
  })

  Codebook { entries, red_start: u32((distinct.size - 1) * channel_size) }
}

// Only the first `known` bits of the word are the file's.
fn start_entry(channel: Channel, word: u64, known: Size) -> u32 {
  symbol = channel.dc.find_within(word, known) else return 0
  change = symbol.number(word)
  if symbol.length > known or change.abs() > max_change { return 0 }
  u32.wrap(change << 16) | lengthened(u32(place + Int(symbol.length)), channel.ac, word, known)
}

fn middle_entry(ac: Table, word: u64, known: Size) -> u32 {
  first = step_over(ac.find_within(word, known) else return 0)
  first << 16 | lengthened(first, ac, word, known)
}

// Adds the following codes to a step, for as long as it stays short.
fn lengthened(first: u32, ac: Table, word: u64, known: Size) -> u32 {
  var step = first
  while step < block_end {
    length = step & length_mask
    next = ac.find_within(word <<% length, known - length) else break
    places = (step & places_mask) + (step_over(next) & places_mask)
    if length + next.length > short_step or places >= whole_block { break }
    step += step_over(next)
  }

  step
}

// The code for a block's end needs a place too, as a full block has none.
fn step_over(symbol: Symbol) -> u32 {
  places = if symbol.ends_block() { block_end + place } else { (Int(symbol.zeros) + 1) * place }
  u32(places + symbol.length)
}
