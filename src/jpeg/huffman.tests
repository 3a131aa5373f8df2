import ./numbers
import ./plain

// The codes are 0 for the end of a block or no change, 10 for a number of 3 bits, 110 for two zeros
// and a number of 1 bit, 1110 for 16 zeros, and 1111000000000000 for a number of 15 bits.
fn sample_table() -> Table {
  Table([1, 1, 1, 1, 0, 0, 0, 0, 0, 0, 0, 0, 0, 0, 0, 1], [0x00, 0x03, 0x21, 0xf0, 0x0f])
}

// Returns the coefficients that aren't 0, by their place, after a block whose level was 100.
fn coefficients(digits: Str) -> List<(Int, Int)> {
  var writer = bits.Writer.new(), count = 0
  for digit in digits.replace(" ", "").bytes {
    writer.put(digit - '0', 1)
    count += 1
  }

  var level = i16(100)
  bytes = writer.finish()
  end = check_block(bytes, 0, sample_table(), sample_table(), edit level)
  expect end == count

  var positions = [i32(0); numbers.lanes], levels = [i32(100); numbers.lanes], out = [F32(0); 4096]
  reader = numbers.Reader(sample_table(), sample_table())
  reader.read(bytes + [u8(0); 8], [0; numbers.lanes], edit positions, edit levels, edit out)
  expect positions[5] == count and levels[5] == level and out[5] == F32(level)
  List
    .filled_by(64, i => (plain.zigzag[i], out[16 * i + 5].to_int_clamped()))
    .filter(((_, value)) => value != 0)
    .sorted()
}

test coefficients {
  "0 0"                    => [(0, 100)]
  "10 101 0"               => [(0, 105)]
  "10 000 10 011 10 100 0" => [(0, 93), (1, -4), (8, 4)]
  "0 110 0 1110 110 1 0"   => [(0, 100), (16, -1), (41, 1)]
  "0 1111000000000000 111111111111111 1111000000000000 000000000000000 0" => [(0, 100), (1, 32767), (8, -32767)]
}

test "a full block has no code for its end" {
  expect coefficients("0" + "110 1".repeat(21)).last() == (63, 1)
}

test "damaged blocks and tables are refused" {
  expect coefficients("0 1111111111111111") fails :damaged("it has an invalid code")
  expect coefficients("0 1110 1110 1110 1110") fails :damaged("a block has too many coefficients")
  expect coefficients("0 10 101 10") fails :damaged("it's cut short")
  expect coefficients("1111000000000000 111111111111111 0") fails :damaged(
    "a brightness is out of range"
  )
  expect Table([3, 0, 0, 0, 0, 0, 0, 0, 0, 0, 0, 0, 0, 0, 0, 0], [1, 2, 3]) fails :damaged(_)
}
