// Compresses a picture's filtered rows, in pieces that can be made on separate cores.
//
// A photo's grain seldom repeats, so this doesn't search for matches. Each byte gets a Huffman
// code, and only runs of zeros, which are the flat parts of a picture, are coded as repeats.

// The codes of four bytes fit in one word, beside the bits that are waiting to be written.
const max_code_length = 13

// The symbols are the 256 bytes, the end of a block, and then the lengths of repeats.
const symbol_count = 286
const end_of_block = 256
const longest_repeat = 258

// Zeros are looked for in groups of this many bytes, and one group in `sample_step` is counted.
const group_size = 32
const sample_step = 7

// The header that zlib's format begins with.
pub const start: [u8; 2] = [0x78, 0x01]

// Ends a stream of pieces. Takes the checksum of all their bytes.
pub fn finish(checksum: Checksum) -> List<u8> {
  concat([[1, 0, 0, 0xff, 0xff], u32(checksum.high << 16 | checksum.low).be_bytes()])
}

// Appends a piece of a stream, which holds these rows.
pub fn add_piece(edit out: List<u8>, rows: [u8], row_size: Size) {
  require row_size > 0

  lengths = code_lengths(sampled_counts(rows))
  codes = codes_of(lengths)
  var writer = Writer { at: out.size }
  out.reserve(rows.size / 2)
  out.grow_by(symbol_count, 0)
  writer.put_table(edit out, lengths)

  pairs = pair_codes(codes)
  for row in rows.chunks(row_size) {
    out.grow_to(writer.at + row.size * max_code_length / 8 + 16, 0)

    // The odd bytes come first, so that a group begins with a pixel.
    odd = row.size % group_size
    for byte in row[..odd] { writer.put_code(edit out, codes[byte]) }
    writer = put_groups(writer, edit out, row[odd..], codes, pairs)
  }

  // An empty stored block makes the piece end on a whole byte.
  writer.put_code(edit out, codes[end_of_block])
  writer.put(edit out, 0, 3)
  out.truncate(writer.at + Int(writer.count > 0))
  out.extend([0, 0, 0xff, 0xff])
}

// A code's bits, in the order that they're written, are above six bits that hold its length.
type Code = u32

// `word` has the `count` bits that don't yet fill the byte at `at`.
data Writer { at: Size, word: u64 = 0, count: u8 = 0 } where count < 8

inline fn Writer.put(edit self, edit out: [u8], bits: u64, length: Int) {
  require 0 <= length <= 56

  (word, count) = (@word | (bits <<% @count), @count + length)
  out.store_le64(@at, word)
  self = Writer { at: @at + count / 8, word: word >> (count & 56), count: u8(count % 8) }
}

inline fn Writer.put_code(edit self, edit out: [u8], code: Code) {
  @put(edit out, code >> 6, code & 31)
}

// Begins a block. Each code's length is given in four bits, and the only distance in use is 1.
fn Writer.put_table(edit self, edit out: [u8], lengths: [u8]) {
  @put(edit out, 0b100, 3)
  @put(edit out, symbol_count - 257, 5)
  @put(edit out, 1, 5)
  @put(edit out, 15, 4)
  for place in 0..19 {
    @put(edit out, if place < 3 { 0 } else { 4 }, 3)
  }

  for length in concat([lengths, [1, 1]]) { @put(edit out, length.reverse_bits() >> 4, 4) }
}

simd fn put_groups(
  from: Writer,
  edit out: [u8],
  bytes: [u8],
  codes: [Code],
  pairs: [Code],
) -> Writer {
  require pairs.size == 1 << 16

  var writer = from, zeros = 0
  for index in 0..bytes.size / group_size {
    group = bytes.chunk(index, group_size)
    if is_zero(group) {
      zeros += group_size
      continue
    }

    if zeros > 0 {
      writer = put_zeros(writer, edit out, replace(edit zeros, 0), codes)
    }

    for pixel in 0..group_size / 4 {
      (first, second) = (pairs[group.load_le16(4 * pixel)], pairs[group.load_le16(4 * pixel + 2)])
      bits = u64(first >> 6) | (u64(second >> 6) <<% (first & 63))
      writer.put(edit out, bits, (first +% second) & 63)
    }
  }

  if zeros > 0 { put_zeros(writer, edit out, zeros, codes) } else { writer }
}

inline fn is_zero(group: [u8]) -> Bool {
  require group.size == group_size

  group.load_le64(0) | group.load_le64(8) | group.load_le64(16) | group.load_le64(24) == 0
}

fn put_zeros(from: Writer, edit out: [u8], count: Int, codes: [Code]) -> Writer {
  var writer = from, left = count - 1
  writer.put_code(edit out, codes[0])
  while left >= 3 {
    length = min(left, longest_repeat)
    extra_bits = if length == longest_repeat { 0 } else { max(u64(length - 3).bit_width() - 3, 0) }
    symbol = if length == longest_repeat {
      symbol_count - 1
    } else {
      257 + 4 * extra_bits + ((length - 3) >> extra_bits)
    }

    // The 0 after the extra bits is the distance's code.
    writer.put_code(edit out, codes[symbol])
    writer.put(edit out, u64((length - 3) % (1 << extra_bits)), extra_bits + 1)
    left -= length
  }

  for _ in 0..left { writer.put_code(edit out, codes[0]) }
  writer
}

// Estimates how often each symbol is needed. None is 0, so every symbol gets a code.
fn sampled_counts(bytes: [u8]) -> List<Int> {
  var counts = List.filled(symbol_count, 1), zeros = 0
  for index in 0..bytes.size / group_size by sample_step {
    group = bytes.chunk(index, group_size)
    if is_zero(group) {
      zeros += group_size
    } else {
      for byte in group { counts[byte] += 1 }
    }
  }

  counts[symbol_count - 1] += zeros / longest_repeat
  counts
}

// Raises the rarest symbols' counts until none of Huffman's codes is too long.
fn code_lengths(counts: [Int]) -> List<u8> {
  var least = max(counts.sum() >> max_code_length, 1)
  loop {
    lengths = huffman_lengths(counts.map(count => max(count, least)))
    if lengths.all(length => length <= max_code_length) { return lengths }
    least += least.ceil_div(2)
  }
}

// The nodes are the leaves from lightest to heaviest, and then the joins, which come in order too.
fn huffman_lengths(counts: [Int]) -> List<u8> {
  leaves = List.filled_by(counts.size, symbol => symbol).sorted_by(symbol => counts[symbol])
  var weights = leaves.map(symbol => counts[symbol]), parents = List.filled(2 * counts.size - 1, 0)
  var next_leaf = 0, next_join = counts.size
  for join in counts.size..parents.size {
    var weight = 0
    for _ in 0..2 {
      is_leaf =
        next_leaf < counts.size and (next_join == join or weights[next_leaf] <= weights[next_join])
      edit lightest = if is_leaf { next_leaf } else { next_join }
      weight += weights[lightest]
      parents[lightest] = join
      lightest += 1
    }

    weights.push(weight)
  }

  var depths = List.filled(parents.size, u8(0)), lengths = List.filled(counts.size, u8(0))
  for node in reverse 0..parents.size - 1 { depths[node] = depths[parents[node]] + 1 }
  for node, symbol in leaves { lengths[symbol] = depths[node] }
  lengths
}

fn codes_of(lengths: [u8]) -> List<Code> {
  var codes = List.filled(lengths.size, u32(0)), next = 0
  for length in 1..=max_code_length {
    for symbol, each_length in lengths {
      if each_length != length { continue }
      codes[symbol] = u32(u16(next).reverse_bits()) << 6 | u32(length)
      next += 1 << (16 - length)
    }
  }

  codes
}

// Returns the codes of every two bytes, so that a pixel takes two lookups.
simd fn pair_codes(codes: [Code]) -> List<Code> {
  require codes.size >= 256

  var pairs = List.filled(1 << 16, u32(0))
  for high in 0..256 {
    second = codes[high]
    for low, edit pair in pairs.chunk(high, 256) {
      first = codes[low]
      pair = first +% (second & 63) +% ((second & ~63) <<% (first & 31))
    }
  }

  pairs
}

const modulus = 65_521

type Remainder = Int where 0 <= it < modulus

// The Adler-32 sums of some bytes, and how many there were.
pub type Checksum { low: Remainder = 1, high: Remainder = 0, count: Remainder = 0 }

// Each lane adds up every 32nd byte, and its own running totals.
pub simd fn Checksum.of(bytes: [u8]) -> Checksum {
  var whole = Checksum {}
  for part in bytes.chunks(32 * 2048) {
    var sums = [u32(0); 32], totals = [u32(0); 32]
    for index in 0..part.size / 32 {
      row = part.chunk(index, 32)
      for k in 0..32 {
        sums[k] = sums[k] +% u32(row[k])
        totals[k] = totals[k] +% sums[k]
      }
    }

    var low = 1, high = part.size - part.size % 32
    for k in 0..32 {
      low += sums[k]
      high += 32 * Int(totals[k]) - k * Int(sums[k])
    }

    for byte in part.last_items(part.size % 32) {
      low += byte
      high += low
    }

    whole.append(Checksum { low: low % modulus, high: high % modulus, count: part.size % modulus })
  }

  whole
}

pub fn Checksum.append(edit self, next: Checksum) {
  self = Checksum {
    low: (@low + next.low - 1).floor_mod(modulus),
    high: (@high + next.high + next.count * (@low - 1)).floor_mod(modulus),
    count: (@count + next.count) % modulus,
  }
}
