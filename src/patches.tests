import random
import ./fixtures { Wall, pose_at }
import ./picture { Color, Picture }
import ./surveys

const side = 7

// A wall on which the spot in column x and row y is at (x, 0, -y).
const wall = Wall { x: (-0.5, 6.5), z: (-6.5, 0.5) }.obj()

// Photographs the wall, pixel for pixel, and masks out the spots that are to stay unseen.
fn map_with_gaps(is_unseen: [Bool]) -> Coverage {
  pixels = is_unseen.map(is_gap => Color {
    red: 0,
    green: 0,
    blue: 0,
    alpha: if is_gap { 0 } else { 255 },
  })

  pose = pose_at(3.0, -9.0, -3.0, focal: 9.0)
  surveys.run(wall, [pose], [Picture { width: side, height: side, pixels }], side, side)
}

// Grows each patch a neighbor at a time.
fn plain_patches(is_unseen: [Bool]) -> List<List<(Int, Int)>> {
  var patches = List<List<(Int, Int)>>()
  for index, is_gap in is_unseen {
    if not is_gap or patches.any(patch => patch.has((index % side, index / side))) { continue }
    var patch: List<(Int, Int)> = [(index % side, index / side)], done = 0
    while done < patch.size {
      (x, y) = patch[done]
      done += 1
      for near_y in max(y - 1, 0)..min(y + 2, side) {
        for near_x in max(x - 1, 0)..min(x + 2, side) {
          if is_unseen[near_y * side + near_x] { patch.push_unique((near_x, near_y)) }
        }
      }
    }

    patches.push(patch)
  }

  patches.sorted_by(patch => -patch.size)
}

test "it finds the patches that a flood fill does" (seed: u64, density: u8) {
  var rng = random.new(seed)
  is_unseen = List.filled_by(side * side, _ => rng.below(10) <= density % 10)
  (found, expected) = (find(map_with_gaps(is_unseen), canvas.unseen), plain_patches(is_unseen))
  expect found.size == expected.size
  for i, patch in found {
    (xs, ys) = (expected[i].map(((x, _)) => x), expected[i].map(((_, y)) => y))
    expect patch.pixels == expected[i].size
    expect xs.min() == patch.left and xs.max() == patch.right
    expect ys.min() == patch.top and ys.max() == patch.bottom
    expect expected[i].any(
      ((x, y)) => (patch.position - space.vector(F64(x), 0.0, -F64(y))).length() < 1e-9
    )
    expect (patch.normal - space.vector(0.0, -1.0, 0.0)).length() < 1e-15  // Normalizing rounds.
  }
}

test "a large patch is located by its middle" {
  patches = find(map_with_gaps([true; side * side]), canvas.unseen)
  expect patches.size == 1 and (patches[0].position - space.vector(3.0, 0.0, -3.0)).length() < 1e-9
}
