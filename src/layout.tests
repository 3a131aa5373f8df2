import random
import ./chance { pick }
import ./overlap { Overlap }

// A plate that's 4 by 2. The layout points 5 and 6 are halfway along the bottom and the top.
const plate = """
  v 0 0 7
  v 4 0 7
  v 4 2 7
  v 0 2 7
  vt 0 0
  vt 1 0
  vt 1 1
  vt 0 1
  vt 0.5 0
  vt 0.5 1

  """

fn layout_of(faces: Str, width: Side, height: Side) -> Layout {
  Layout(model.parse("{plate}{faces}"), width, height)
}

// Shows each pixel as the number of its triangle.
fn drawing(layout: Layout) -> List<Text> {
  var rows = List.filled(layout.height, List.filled(layout.width, u8('.')))
  for region in layout.regions {
    region.each_run(0, layout.height, (y, run, _, shard) => {
      rows[y][run.columns.first..run.columns.first + run.size()].fill(
        '0' + u8(region.shards[shard].triangle)
      )
    })
  }

  rows.map(row => row.utf8_lossy())
}

test "v points up, and what no triangle covers is left out" {
  expect drawing(layout_of("f 1/1 2/2 3/3 4/4", 4, 2)) == ["1110", "1000"]
  expect drawing(layout_of("f 1/1 2/2 3/3", 4, 2)) == ["...0", ".000"]
  expect drawing(layout_of("f 1/1 2/5 3/6 4/4", 4, 2)) == ["10..", "00.."]
}

test "a pixel's center is placed on the blade, even in a mirrored layout" {
  is_mirrored = each(false, true)
  layout = layout_of(if is_mirrored { "f 1/2 2/1 3/4 4/3" } else { "f 1/1 2/2 3/3 4/4" }, 4, 2)
  for region in layout.regions {
    region.each_run(0, 2, (y, run, _, shard) => {
      facet = layout.facet(region.shards[shard])
      expect facet.normal == space.vector(0.0, 0.0, 1.0)
      for x in Int(run.columns.first)..=Int(run.columns.last) {
        along = if is_mirrored { 3.5 - F64(x) } else { F64(x) + 0.5 }
        expect facet.position(x, y) == space.vector(along, 1.5 - F64(y), 7.0)
      }
    })
  }
}

test "faces that share part of the layout are refused" {
  expect layout_of("f 1/1 2/2 3/3\nf 1/1 4/2 3/3", 8, 8) fails Overlap {
    first_line: 11,
    second_line: 12,
  }
}

test "where rounding makes neighbors overlap, the first keeps the pixel" {
  layout = layout_of("vt 0.501 0\nvt 0.501 1\nf 1/1 2/7 3/8 4/4\nf 1/5 2/2 3/3 4/6", 3, 2)
  expect drawing(layout) == ["103", "002"]
}

test "triangles with no area in the layout are counted" {
  expect layout_of("f 1/1 2/2 3/3\nf 1 3 4\nf 1/1 3/5 4/2", 4, 2).unmapped_triangles == 2
}

// The corners are whole numbers of some decimal, so that their area can be found exactly. They
// start on one line, where some may coincide, and each may then be moved a little.
test "a triangle has spots just if the file's numbers give it area, and they face some way" (
  seed: u64,
) {
  var rng = random.new(seed)
  (decimals, length) = (rng.below(10), pick(edit rng, [2, 1000]))
  start = List.filled_by(3, _ => rng.below(pick(edit rng, [1, 100, 100_000_000_000])))
  step = List.filled_by(3, _ => rng.below(2 * length) - length)
  corners = List.filled_by(3, _ => {
    steps = rng.below(5)
    List.filled_by(3, axis => start[axis] + steps * step[axis] + Int(rng.below(12) == 0))
  })

  (a, b, c) = (corners[0], corners[1], corners[2])
  has_area = [(0, 1), (1, 2), (2, 0)].any(((i, j)) => {
    (b[i] - a[i]) * (c[j] - a[j]) != (b[j] - a[j]) * (c[i] - a[i])
  })

  vertices = corners.map(corner => "v {corner.map(part => "{part}e-{decimals}").join(" ")}\n")
  layout = layout_of("{vertices.join("")}f 5/1 6/2 7/3", 4, 2)
  expect layout.spot_count() == 4 * Int(has_area) and layout.unmapped_triangles == 0
  for region in layout.regions {
    expect region.shards.all(shard => (layout.facet(shard).normal.length() - 1.0).abs() < 1e-9)
  }
}

test "a long face is cut into short shards, whose spots are placed as if it weren't" {
  layout = layout_of("f 1/1 2/2 4/4", 4000, 4)
  expect drawing(layout) == [500, 1500, 2500, 3500].map(size => "0".repeat(size).pad_end(4000, '.'))
  for region in layout.regions {
    expect region.shards.all(shard => shard.columns.size() <= 32)
    expect region.runs.all(run => run.origin == 0)
  }
}
