// A JPEG's Huffman codes, and the check that a block is validly coded.

must not panic

import cursor/bits
import ../picture { Error }

// Nearly all codes are this short, and take one lookup.
const quick_bits = 10

pub type Nibble = u8 where it < 16

// A code stands for a run of zeros and the size of a number, whose bits come right after the code.
// `length` counts the bits of both.
pub data Symbol { length: u8, zeros: Nibble, size: Nibble } where length < 32

const no_symbol = Symbol { length: 0, zeros: 0, size: 0 }

// `end` is the first 16 bits, as a number, that come after all those which begin with this code.
data LongCode { end: Int, symbol: Symbol }

pub type Table { quick: [Symbol; 1 << quick_bits], long_codes: List<LongCode> }

pub Table is Equal

// Takes how many codes there are of each length from 1 to 16, and their values in that order.
pub fn Table.new(counts: [u8], values: [u8]) -> Table {
  require counts.size == 16, values.size == counts.sum(count => Int(count))

  var table = Table { quick: [no_symbol; 1 << quick_bits], long_codes: [] }
  var start = 0, used = 0
  for code_length in 1..17 {
    invariant used == counts[..code_length - 1].sum(count => Int(count))

    for value in values[used..used + counts[code_length - 1]] {
      end = start + (1 << (16 - code_length))
      if end > 1 << 16 { fail Error.damaged("a Huffman table has too many codes") }
      symbol = Symbol {
        length: u8(code_length) + (value & 15),
        zeros: value >> 4,
        size: value & 15,
      }

      if code_length <= quick_bits {
        table.quick[start >> (16 - quick_bits)..end >> (16 - quick_bits)].fill(symbol)
      } else {
        table.long_codes.push(LongCode { end, symbol })
      }

      start = end
    }

    used += counts[code_length - 1]
  }

  table
}

// Finds the code that's in the top 16 bits of `word`.
pub inline fn Table.find(self, word: u64) -> Symbol {
  symbol = @quick[word >> (64 - quick_bits)]
  if symbol.length != 0 { return symbol }

  index = @long_codes.partition_point(code => code.end <= Int(word >> 48))
  @long_codes.get(index)?.symbol else fail Error.damaged("it has an invalid code")
}

// Finds the code that begins `word`, if that's within its first `known` bits.
pub fn Table.find_within(self, word: u64, known: Int) -> Symbol? {
  symbol = @find(word) catch _ { return none }
  if Int(symbol.length) - symbol.size <= known { symbol } else { none }
}

pub inline fn Symbol.ends_block(self) -> Bool { @size == 0 and @zeros != 15 }

// Returns the number after the code that begins `word`. It's negative if its first bit is 0.
pub inline fn Symbol.number(self, word: u64) -> Int {
  largest = (1 << @size) - 1
  raw = Int((word >> 32) >> (32 - @length)) & largest
  raw - (largest & ((2 * raw - largest) >> 63))
}

// Checks the block at bit `start`, and returns where it ends. Its first coefficient is coded as the
// change from `level`, which is the previous block's.
pub inline fn check_block(
  stream: [u8],
  start: Size,
  dc: Table,
  ac: Table,
  edit level: i16,
) -> Size {
  var word = bits.peek_at(stream, start)
  first = dc.find(word)
  level = i16.of(level + first.number(word)) else fail Error.damaged("a brightness is out of range")

  // The next code is looked up in what's left of the last word, so it needn't wait for the load.
  var position = start + first.length, left_over = word <<% first.length, index = 1
  while index < 64 {
    symbol = ac.find(left_over)
    word = bits.peek_at(stream, position)
    left_over = word <<% symbol.length
    position += symbol.length
    if symbol.ends_block() { break }

    index += symbol.zeros
    if index >= 64 { fail Error.damaged("a block has too many coefficients") }
    index += 1
  }

  // Past the end, the stream reads as zeros.
  if position > 8 * stream.size { fail Error.damaged("it's cut short") }
  position
}
