// A JPEG's blocks of 8 by 8 samples, and the inverse cosine transform that recovers them.
import math { pi }
import cpu/simd512

// Blocks are transformed side by side, one in each lane of a vector.
pub const lanes = 16

// A batch has quantized coefficients in the file's order, each given for every lane. One more place
// at the end takes whatever a lane has no use for.
pub const batch_places = 65 * lanes

// What each of a block's coefficients has to be multiplied by, in the file's order.
pub type Scales = [F32; 64]

// A batch's samples take this many bytes. They go row by row, and each is given for every lane.
pub const batch_size = 64 * lanes

type Place = u8 where it < 64

// A file lists coefficients along the diagonals. This is where it has each one, row by row.
const places: [[Place; 8]; 8] = [
  [0, 1, 5, 6, 14, 15, 27, 28],
  [2, 4, 7, 13, 16, 26, 29, 42],
  [3, 8, 12, 17, 25, 30, 41, 43],
  [9, 11, 18, 24, 31, 40, 44, 53],
  [10, 19, 23, 32, 39, 45, 52, 54],
  [20, 22, 33, 38, 46, 51, 55, 60],
  [21, 34, 37, 47, 50, 56, 59, 61],
  [35, 36, 48, 49, 57, 58, 62, 63],
]

// waves[frequency][position], for the first half of a block. The second half is its mirror image,
// and upside down if the frequency is odd.
const waves = cosine_waves()

fn cosine_waves() -> [[F32; 4]; 8] {
  var table = [[F32(0); 4]; 8]
  for frequency in 0..8 {
    height = if frequency == 0 { F64(0.125).sqrt() } else { 0.5 }
    for x in 0..4 {
      table[frequency][x] = F32(height * (F64((2 * x + 1) * frequency) * pi / 16.0).cos())
    }
  }

  table
}

type Row = [F32; lanes]

// Writes a batch's samples, and clears it for the next blocks.
pub simd fn draw(edit batch: [F32], scales: Scales, edit out: [u8]) {
  require batch.size == batch_places, out.size == batch_size

  simd512.enable()
  var across = [[[F32(0); lanes]; 8]; 8]
  for v in 0..8 {
    var weights = [[F32(0); lanes]; 8]
    for u in 0..8 {
      place = places[v][u]
      for k in 0..lanes {
        weights[u][k] = batch[Int(place) * lanes + k] * scales[place]
      }

      for k in 0..lanes { batch[Int(place) * lanes + k] = 0.0 }
    }

    sums = add_waves(weights, none)
    for x in 0..8 { across[x][v] = sums[x] }
  }

  for x in 0..8 {
    // Samples are centered on 128, and the half is for rounding.
    column = add_waves(across[x], 128.5)
    for y in 0..8 {
      for k in 0..lanes {
        out[(8 * y + x) * lanes + k] = u8(column[y][k].to_int_clamped(0, 255))
      }
    }
  }
}

// The waves are added from the lowest up. A faster transform would round differently, and change
// the odd sample.
inline fn add_waves(weights: [Row; 8], start: F32?) -> [Row; 8] {
  var sums = [[F32(0); lanes]; 8]
  for x in 0..4 {
    for k in 0..lanes {
      flat = weights[0][k] * waves[0][0]
      var near = if start is some(level) { level + flat } else { flat }
      var far = near
      for u in 1..8 {
        // Without their signs, more of the products are the same.
        part = weights[u][k] * waves[u][x].abs()
        near = if waves[u][x] > 0.0 { near + part } else { near - part }
        far = if (waves[u][x] > 0.0) == (u % 2 == 0) { far + part } else { far - part }
      }

      (sums[x][k], sums[7 - x][k]) = (near, far)
    }
  }

  sums
}
