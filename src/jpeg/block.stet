// A JPEG's block of 8 by 8 samples, and the inverse cosine transform that recovers them.
import math { pi }

// Quantized coefficients, row by row, with the lowest frequencies first.
pub type Block = [i16; 64]

// What each of a block's coefficients has to be multiplied by.
pub type Scales = [F32; 64]

type Place = u8 where it < 64

// A file lists coefficients along the diagonals. This is where each one goes in a Block.
pub const zigzag: [Place; 64] = [
  0, 1, 8, 16, 9, 2, 3, 10, 17, 24, 32, 25, 18, 11, 4, 5,
  12, 19, 26, 33, 40, 48, 41, 34, 27, 20, 13, 6, 7, 14, 21, 28,
  35, 42, 49, 56, 57, 50, 43, 36, 29, 22, 15, 23, 30, 37, 44, 51,
  58, 59, 52, 45, 38, 31, 39, 46, 53, 60, 61, 54, 47, 55, 62, 63,
]

// waves[frequency][position]
const waves = cosine_waves()

fn cosine_waves() -> [[F32; 8]; 8] {
  var table = [[F32(0); 8]; 8]
  for frequency in 0..8 {
    height = if frequency == 0 { F64(0.125).sqrt() } else { 0.5 }
    for x in 0..8 {
      table[frequency][x] = F32(height * (F64((2 * x + 1) * frequency) * pi / 16.0).cos())
    }
  }

  table
}

// Writes the samples at the start of `out`, whose rows are `stride` apart. Both passes add up whole
// rows, which are vectors, so nothing has to be transposed.
pub simd fn draw(block: Block, scales: Scales, edit out: [u8], stride: Size) {
  require out.size >= 7 * stride + 8

  var weights = [F32(0); 64]
  for i in 0..64 { weights[i] = F32(block[i]) * scales[i] }

  var across = [[F32(0); 8]; 8]
  for v in 0..8 {
    for u in 0..8 {
      for x in 0..8 { across[v][x] += weights[8 * v + u] * waves[u][x] }
    }
  }

  for y in 0..8 {
    // Samples are centered on 128, and the half is for rounding.
    var row = [F32(128.5); 8]
    for v in 0..8 {
      for x in 0..8 { row[x] += waves[v][y] * across[v][x] }
    }

    for x in 0..8 { out[y * stride + x] = u8(row[x].to_int_clamped(0, 255)) }
  }
}
