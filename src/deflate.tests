import gzip
import random

// Compresses each list of rows as a piece, and has the library read them back.
fn round_trip(pieces: [List<u8>], row_size: Size) -> List<u8> {
  var stream = start.list(), checksum = Checksum.of([])
  for piece in pieces {
    add_piece(edit stream, piece, row_size)
    checksum.append(Checksum.of(piece))
  }

  gzip.decompress(stream + finish(checksum), pieces.sum(piece => piece.size), :zlib)
}

test "any bytes read back" (first: List<u8>, second: List<u8>, row_size: u8) {
  expect round_trip([first, second], 1 + Int(row_size)) == first + second
}

test "a run of zeros of any length reads back" {
  var bytes = List<u8>()
  for groups in 1..=130 {
    bytes.extend(concat([[u8(0); 32].repeat(groups), [u8(7); 32]]))
  }

  expect round_trip([bytes], bytes.size) == bytes
}

// Each byte is half as common as the one before, so the plain codes would be too long.
test "bytes that are very rare still get short enough codes" {
  var rng = random.new(1)
  bytes = List.filled_by(200_000, _ => u8(u64(rng.below(1 << 40)).leading_zeros()))
  expect round_trip([bytes], 1001) == bytes
}

test "the checksum's sums don't overflow" {
  bytes = List.filled(150_001, u8(255))
  expect round_trip([bytes], bytes.size) == bytes
}

test "flat rows take little room" {
  var stream = List<u8>()
  add_piece(edit stream, List.filled(100_000, u8(0)), 20_000)
  expect stream.size < 400
}
