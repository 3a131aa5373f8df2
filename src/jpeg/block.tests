// The formula in section A.3.3 of the JPEG standard.
fn plain_sample(block: Block, scale: F64, x: Int, y: Int) -> F64 {
  var sum = 0.0
  for v in 0..8 {
    for u in 0..8 {
      weight = (if u == 0 { 0.5.sqrt() } else { 1.0 }) * (if v == 0 { 0.5.sqrt() } else { 1.0 })
      sum += weight * scale * F64(block[8 * v + u]) * (F64((2 * x + 1) * u) * pi / 16.0).cos()
        * (F64((2 * y + 1) * v) * pi / 16.0).cos()
    }
  }

  (sum / 4.0 + 128.0).clamp(0.0, 255.0)
}

test "each sample is the standard's, rounded" (coefficients: [i8; 64], is_coarse: Bool) {
  var block = [i16(0); 64]
  for i, coefficient in coefficients { block[i] = coefficient }
  scale = if is_coarse { 3.0 } else { 0.5 }
  var out = [u8(0); 80]
  draw(block, [F32(scale); 64], edit out, 10)
  for y in 0..8 {
    for x in 0..8 {
      expect (F64(out[10 * y + x]) - plain_sample(block, scale, x, y)).abs() <= 0.501
    }
  }
}

test "the zigzag goes up and down the diagonals" {
  places = List.filled_by(64, i => u8(i)).sorted_by(place => {
    (x, y) = (place % 8, place / 8)
    (x + y, if (x + y) % 2 == 0 { x } else { y })
  })

  expect places == zigzag.map(place => u8(place))
}
