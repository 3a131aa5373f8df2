import ./plain

type Lane = Int where 0 <= it < lanes

// Draws some coefficients, given row by row, in one lane.
fn drawn(block: [i16; 64], scale: F32, lane: Lane) -> List<u8> {
  var batch = [F32(0); batch_places], out = [u8(0); batch_size]
  for i, coefficient in block {
    batch[Int(places[i / 8][i % 8]) * lanes + lane] = F32(coefficient)
  }

  draw(edit batch, [scale; 64], edit out)
  expect batch == [0.0; batch_places]
  List.filled_by(64, i => out[i * lanes + lane])
}

// The formula in section A.3.3 of the JPEG standard.
fn plain_sample(block: [i16; 64], scale: F64, x: Int, y: Int) -> F64 {
  var sum = 0.0
  for v in 0..8 {
    for u in 0..8 {
      weight = (if u == 0 { 0.5.sqrt() } else { 1.0 }) * (if v == 0 { 0.5.sqrt() } else { 1.0 })
      sum += weight * scale * F64(block[8 * v + u]) * (F64((2 * x + 1) * u) * pi / 16.0).cos()
        * (F64((2 * y + 1) * v) * pi / 16.0).cos()
    }
  }

  (sum / 4.0 + 128.0).clamp(0.0, 255.0)
}

test "each sample is the standard's, rounded" (
  coefficients: [i8; 64],
  is_coarse: Bool,
  lane: Lane,
) {
  var block = [i16(0); 64]
  for i, coefficient in coefficients { block[i] = coefficient }
  scale = if is_coarse { 3.0 } else { 0.5 }
  out = drawn(block, F32(scale), lane)
  expect out == plain.samples_of(block, [F32(scale); 64])
  for y in 0..8 {
    for x in 0..8 {
      expect (F64(out[8 * y + x]) - plain_sample(block, scale, x, y)).abs() <= 0.501
    }
  }
}

test "the zigzag goes up and down the diagonals" {
  for place, at in plain.zigzag { expect places[at / 8][at % 8] == place }
}

test "each wave's halves mirror each other exactly" {
  for u in 0..8 {
    for x in 0..4 {
      expect plain.waves[u][x] == waves[u][x] and waves[0][x] == waves[0][0]
      expect plain.waves[u][7 - x] == if u % 2 == 0 { waves[u][x] } else { -waves[u][x] }
    }
  }
}
