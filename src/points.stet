// One shard's spots in a camera's space, side by side, so that vectors can look at them.
import ./camera { Camera }
import ./depth { Search }
import ./layout { Facet, Run }
import ./picture { Pixels }
import ./space { Vector }
import ./view { Stride, View }

const lanes = 8

// The spots are looked at in whole blocks of this many, so that none is left to scalar code.
const block_size = 16

// The lists are used again for the next shard, and go on for a block after the spots.
pub type Points {
  pub readonly count: Size,
  pub readonly normal: Vector,
  xs: List<F64>,
  ys: List<F64>,
  zs: List<F64>,
}

pub fn Points.new() -> Points {
  Points { count: 0, normal: space.cube(0.0), xs: [], ys: [], zs: [] }
}

pub inline fn Points.get(self, index: Int) -> Vector {
  space.vector(@xs[index], @ys[index], @zs[index])
}

// Takes the runs of the rows from `top` down, which have `count` spots.
pub inline fn Points.place(
  edit self,
  facet: Facet,
  top: Int,
  runs: [Run],
  count: Size,
  lens: Camera,
) {
  @xs.grow_to(count + block_size, 0.0)
  @ys.grow_to(count + block_size, 0.0)
  @zs.grow_to(count + block_size, 0.0)
  (@count, @normal) = (count, lens.turn(facet.normal))

  // Each row of lanes is stored whole, and the next run overwrites what wasn't wanted.
  var at = 0
  for row, run in runs {
    stride = Stride(facet, run.first, top + row, lens)
    for first in 0..run.size() by lanes {
      var xs = [0.0; lanes], ys = [0.0; lanes], zs = [0.0; lanes]
      for k in 0..lanes {
        spot = stride.first + stride.step * (F64(first) + F64(k))
        (xs[k], ys[k], zs[k]) = (spot.x, spot.y, spot.z)
      }

      @xs[at + first..][..lanes].copy_from(xs)
      @ys[at + first..][..lanes].copy_from(ys)
      @zs[at + first..][..lanes].copy_from(zs)
    }

    at += run.size()
  }
}

// What the forecast says of a shard's favorite photo: it shows every spot with at least `floor` of
// detail, and the search that found nothing in the way covers them all.
pub data Promise { floor: F32, search: Search }

// Adds each spot's pixel to `wanted`, and says whether the promise is kept at all of them.
pub inline fn Points.add_promised(self, view: View, promise: Promise, edit wanted: Pixels) -> Bool {
  (at, count, padded, normal) = (wanted.rows.size, @count, @count.round_up(block_size), @normal)
  wanted.columns.grow_by(padded, 0)
  wanted.rows.grow_by(padded, 0)
  edit columns = wanted.columns[at..at + padded]
  edit rows = wanted.rows[at..at + padded]
  (xs, ys, zs) = (@xs[..padded], @ys[..padded], @zs[..padded])
  var first_broken = count
  for i in 0..padded {
    spot = space.vector(xs[i], ys[i], zs[i])
    glimpse = view.glimpse_if_shown(spot, normal)
    (columns[i], rows[i]) = (glimpse.column, glimpse.row)
    is_kept =
      view.shows(spot, normal) & (glimpse.detail >= promise.floor) & promise.search.covers(glimpse)
    first_broken = min(first_broken, if is_kept { count } else { i })
  }

  wanted.columns.truncate(at + count)
  wanted.rows.truncate(at + count)
  first_broken == count
}
