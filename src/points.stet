// One shard's spots in a camera's space, side by side, so that vectors can look at them.
import ./camera { Camera }
import ./depth { Search }
import ./layout { Facet, Layout, Region, Run, row_at, spots_in, spots_of_row, spots_of_shard }
import ./picture { Pixels }
import ./space { Vector }
import ./view { Glimpse, Stride, View }

// What a view shows of one of a region's spots, though something may be in the way.
pub spec fn glimpse_of(layout: Layout, region: Region, view: View, spot: Int) -> Glimpse? {
  opaque

  (place, normal) = try site_of(layout, region, view.camera, spot)
  view.glimpse(place, normal)
}

// Where one of a region's spots is, and its normal, in a camera's space.
pub spec fn site_of(layout: Layout, region: Region, lens: Camera, spot: Int) -> (Vector, Vector)? {
  shard = try region.shards.get(region.shard_at(spot))
  if not layout.has_corners(shard) or shard.first_run + shard.rows > region.runs.size {
    return none
  }

  facet = layout.facet(shard)
  (
    place_of(facet, shard.top, region.runs_of(shard), lens, spot - shard.first_spot),
    lens.turn(facet.normal),
  )
}

// Where one of the spots of some runs is, in a camera's space.
spec fn place_of(facet: Facet, top: u16, runs: [Run], lens: Camera, spot: Int) -> Vector {
  opaque

  if not 0 <= spot < spots_in(runs) { return space.cube(0.0) }
  row = row_at(runs, spot)
  Stride(facet, runs[row], top + row, lens).spot(i32(spot - spots_in(runs[..row])))
}

const lanes = 8

// The spots are looked at in whole blocks of this many, so that none is left to scalar code.
pub const block_size = 16

// The lists are used again for the next shard, and go on for a block after the spots.
pub type Points {
  pub readonly count: Size,
  pub readonly normal: Vector,
  xs: List<F64>,
  ys: List<F64>,
  zs: List<F64>,
}

spec fn Points.at(self, index: Int) -> Vector {
  space.vector(@xs.get(index) else 0.0, @ys.get(index) else 0.0, @zs.get(index) else 0.0)
}

pub spec fn Points.glimpse(self, view: View, index: Int) -> Glimpse? {
  view.glimpse(@at(index), @normal)
}

pub fn Points.new() -> Points {
  Points { count: 0, normal: space.cube(0.0), xs: [], ys: [], zs: [] }
}

// The glimpses of a block of spots, with one in each lane.
pub type Block {
  is_shown: [u32; block_size] = [0; block_size],
  columns: [u32; block_size] = [0; block_size],
  rows: [u32; block_size] = [0; block_size],
  details: [F32; block_size] = [0.0; block_size],
  clear_up_to: [F64; block_size] = [0.0; block_size],
}

pub fn Block.empty() -> Block { Block {} }

pub inline fn Block.get(self, k: Int) -> Glimpse? {
  require 0 <= k < block_size

  if @is_shown[k] == 0 { return none }
  Glimpse { column: @columns[k], row: @rows[k], detail: @details[k], clear_up_to: @clear_up_to[k] }
}

pub inline fn Points.look(self, view: View, first: Size) -> Block {
  claim every k in 0..block_size { identical(result.get(k), @glimpse(view, first + k)) }

  (xs, ys, zs) =
    (@xs[first..][..block_size], @ys[first..][..block_size], @zs[first..][..block_size])
  var block = Block {}
  for k in 0..block_size {
    spot = space.vector(xs[k], ys[k], zs[k])
    glimpse = view.glimpse_if_shown(spot, @normal)
    block.is_shown[k] = if view.shows(spot, @normal) { 1 } else { 0 }
    (block.columns[k], block.rows[k]) = (glimpse.column, glimpse.row)
    (block.details[k], block.clear_up_to[k]) = (glimpse.detail, glimpse.clear_up_to)
  }

  block
}

pub inline fn Points.fill(edit self, layout: Layout, region: Region, shard: Size, view: View) {
  require shard < region.shards.size
  claim @count == region.start(shard + 1) - region.start(shard)
  claim every i in 0..@count {
    identical(@glimpse(view, i), glimpse_of(layout, region, view, region.start(shard) + i))
  }

  proof spots_of_shard(region, shard)
  own = region.shards[shard]
  @place(layout.facet(own), own.top, region.runs_of(own), region.spot_count_of(shard), view.camera)
}

// Takes the runs of the rows from `top` down, which have `count` spots.
inline fn Points.place(edit self, facet: Facet, top: u16, runs: [Run], count: Size, lens: Camera) {
  proved require count == spots_in(runs)
  claim @count == count and identical(@normal, lens.turn(facet.normal))
  claim every i in 0..count { identical(@at(i), place_of(facet, top, runs, lens, i)) }

  @xs.grow_to(count + block_size, 0.0)
  @ys.grow_to(count + block_size, 0.0)
  @zs.grow_to(count + block_size, 0.0)
  (@count, @normal) = (count, lens.turn(facet.normal))

  // Each row of lanes is stored whole, and the next run overwrites what wasn't wanted.
  var at = 0
  for row, run in runs {
    invariant at == spots_in(runs[..row])

    proof spots_of_row(runs, row)
    stride = Stride(facet, run, top + row, lens)
    var first = 0
    while first < run.size() {
      invariant every i in 0..at + min(first, run.size()) {
        identical(@at(i), place_of(facet, top, runs, lens, i))
      }

      var xs = [0.0; lanes], ys = [0.0; lanes], zs = [0.0; lanes]
      for k in 0..lanes {
        spot = stride.spot(i32(first + k))
        (xs[k], ys[k], zs[k]) = (spot.x, spot.y, spot.z)
      }

      @xs[at + first..][..lanes].copy_from(xs)
      @ys[at + first..][..lanes].copy_from(ys)
      @zs[at + first..][..lanes].copy_from(zs)
      first += lanes
    }

    at += run.size()
  }
}

// What the forecast says of a shard's favorite photo: it shows every spot with at least `floor` of
// detail, and the search that found nothing in the way covers them all.
pub data Promise { floor: F32, search: Search }

pub inline fn Promise.holds_for(self, glimpse: Glimpse) -> Bool {
  (glimpse.detail >= @floor) & @search.covers(glimpse)
}

// Adds each spot's pixel to `wanted`, and says whether the promise is kept at all of them.
pub inline fn Points.add_promised(self, view: View, promise: Promise, edit wanted: Pixels) -> Bool {
  proved require wanted.columns.size == wanted.rows.size
  claim wanted.extends(old wanted) and wanted.rows.size == old wanted.rows.size + @count
  claim if result {
    every i in 0..@count {
      @glimpse(view, i) is some(glimpse)
        and promise.holds_for(glimpse)
        and wanted.has(old wanted.rows.size + i, glimpse.column, glimpse.row)
    }
  }

  (at, count, padded, normal) = (wanted.rows.size, @count, @count.round_up(block_size), @normal)
  wanted.columns.grow_by(padded, 0)
  wanted.rows.grow_by(padded, 0)
  edit columns = wanted.columns[at..at + padded]
  edit rows = wanted.rows[at..at + padded]
  (xs, ys, zs) = (@xs[..padded], @ys[..padded], @zs[..padded])
  var first_broken = count
  for i in 0..padded {
    invariant every done in 0..min(i, first_broken) {
      @glimpse(view, done) is some(found)
        and promise.holds_for(found)
        and columns[done] == found.column
        and rows[done] == found.row
    }

    spot = space.vector(xs[i], ys[i], zs[i])
    glimpse = view.glimpse_if_shown(spot, normal)
    (columns[i], rows[i]) = (glimpse.column, glimpse.row)
    is_kept = view.shows(spot, normal) & promise.holds_for(glimpse)
    first_broken = min(first_broken, if is_kept { count } else { i })
  }

  wanted.columns.truncate(at + count)
  wanted.rows.truncate(at + count)
  first_broken == count
}
