// Reads the numbers of blocks that have been checked, two for each lookup.
import ./block { Batch, Lane }
import ./huffman { Table }

// One lookup is by this many bits.
const index_bits = 11

// A step that goes this far ends the block.
const to_the_end = 64

// A run of zeros and the number after it take up to 16 places.
type Advance = u8 where it <= 16

// One or two numbers, and how far past the last one each belongs. If there's one, it's given twice.
// `length` is 0 if the first number needs more bits than the lookup has.
data Pair {
  length: u8,
  first_length: u8,
  first_advance: Advance,
  advance: u8,
  first: i16,
  second: i16,
}

pub type Reader { dc: Table, ac: Table, pairs: List<Pair> } where pairs.size == 1 << index_bits

pub fn Reader.new(dc: Table, ac: Table) -> Reader {
  pairs = List.filled_by(1 << index_bits, bits => pair_in(ac, u64(bits) << (64 - index_bits)))
  Reader { dc, ac, pairs }
}

fn pair_in(ac: Table, word: u64) -> Pair {
  too_long = Pair {
    length: 0,
    first_length: 0,
    first_advance: 0,
    advance: to_the_end,
    first: 0,
    second: 0,
  }

  one = single_in(ac, word) else return too_long
  if one.length > index_bits { return too_long }
  if one.advance == to_the_end { return one }

  other = single_in(ac, word <<% one.length) else return one
  if one.length + other.length > index_bits { return one }
  Pair {
    ..one,
    length: one.length + other.length,
    advance: if other.advance == to_the_end { to_the_end } else { one.advance + other.advance },
    second: other.first,
  }
}

// The end of a block reads as one more zero.
inline fn single_in(ac: Table, word: u64) -> Pair? {
  symbol = ac.find(word) catch _ { return none }
  number = i16(symbol.number(word))
  Pair {
    length: symbol.length,
    first_length: symbol.length,
    first_advance: if symbol.ends_block() { 1 } else { symbol.zeros + 1 },
    advance: if symbol.ends_block() { to_the_end } else { symbol.zeros + 1 },
    first: number,
    second: number,
  }
}

// Reads the block at bit `start` into one lane of `out`, which is all zeros, and returns where the
// block ends. The bytes have to go on for a word after that.
pub inline fn Reader.read(
  self,
  bytes: [u8],
  start: Size,
  edit level: i16,
  edit out: Batch,
  lane: Lane,
) -> Size {
  var word = word_at(bytes, start)
  change = @dc.find(word) catch _ { panic("every block was checked") }
  level = i16(level + change.number(word))
  out[0][lane] = level

  // The next pair is looked up in what's left of the last word, so it needn't wait for the load.
  pairs = @pairs[..1 << index_bits]
  var position = start + change.length, left_over = word <<% change.length, place = 0
  loop {
    invariant 0 <= place < 63

    var pair = pairs[left_over >> (64 - index_bits)]
    word = word_at(bytes, position)
    if place + pair.advance >= 63 {
      if pair.length == 0 {
        pair = single_in(@ac, word) else panic("every block was checked")
      }

      if place + pair.advance >= 63 {
        // After a number in the last place, the second one would be the next block's.
        is_full = place + pair.first_advance == 63
        out[63][lane] = if place + pair.advance == 63 { pair.second } else { 0 }
        out[place + pair.first_advance][lane] = pair.first
        return position + if is_full { pair.first_length } else { pair.length }
      }
    }

    left_over = word <<% (pair.length & 63)
    position += pair.length
    out[place + pair.first_advance][lane] = pair.first
    place += pair.advance
    out[place][lane] = pair.second
  }
}

inline fn word_at(bytes: [u8], position: Size) -> u64 {
  bytes.load_be64(position >> 3) <<% (position & 7)
}
