// How a region's spots are numbered, and which pixel each number stands for. None of this is built.
part of layout

pub spec fn spots_in(runs: [Run]) -> Int {
  claim result >= 0

  runs.sum(run => run.columns.last - run.columns.first + 1)
}

// The spots are numbered from 0, shard by shard and run by run, with none left out.
spec fn is_packed(shards: [Shard], runs: [Run], spot_count: Int) -> Bool {
  start_of(shards, 0, spot_count) == 0 and every i, shard in shards {
    shard.first_run + shard.rows <= runs.size
      and shard.first_spot < start_of(shards, i + 1, spot_count)
      and shard.first_spot + spots_in(runs[shard.first_run..shard.first_run + shard.rows])
        == start_of(shards, i + 1, spot_count)
  }
}

spec fn start_of(shards: [Shard], index: Int, spot_count: Int) -> Int {
  if 0 <= index < shards.size { shards[index].first_spot } else { spot_count }
}

// The number of a shard's first spot. Past the last shard, it's the number of spots.
pub spec fn Region.start(self, shard: Int) -> Int { start_of(@shards, shard, @spot_count) }

// The index of the shard that a spot is in.
pub spec fn Region.shard_at(self, spot: Int) -> Int {
  opaque

  claim if 0 <= spot < @spot_count {
    0 <= result < @shards.size and @start(result) <= spot < @start(result + 1)
  }

  range_list(0, @shards.size).find_where(shard => spot < @start(shard + 1)) else 0
}

pub proof fn spots_of_shard(region: Region, shard: Int) {
  require 0 <= shard < region.shards.size
  claim 0 <= region.start(shard) <= region.start(shard + 1) <= region.spot_count
  claim every spot in region.start(shard)..region.start(shard + 1) {
    region.shard_at(spot) == shard
  }

  prove every later in shard + 1..=region.shards.size {
    region.start(shard + 1) <= region.start(later)
  }
}

// Which of some runs has the spot with this number.
pub spec fn row_at(runs: [Run], spot: Int) -> Int {
  opaque

  claim if 0 <= spot < spots_in(runs) {
    0 <= result < runs.size and spots_in(runs[..result]) <= spot < spots_in(runs[..result + 1])
  }

  if runs.size == 0 { return 0 }
  earlier = runs[..runs.size - 1]
  if spot < spots_in(earlier) { row_at(earlier, spot) } else { earlier.size }
}

pub proof fn spots_of_row(runs: [Run], row: Int) {
  require 0 <= row < runs.size
  claim spots_in(runs[..row + 1])
    == spots_in(runs[..row]) + runs[row].columns.last - runs[row].columns.first + 1
  claim spots_in(runs[..row + 1]) <= spots_in(runs)
  claim every spot in spots_in(runs[..row])..spots_in(runs[..row + 1]) { row_at(runs, spot) == row }

  if row < runs.size - 1 { spots_of_row(runs[..runs.size - 1], row) }
}

// A spot's column and row in the map.
pub spec fn Region.pixel_of(self, spot: Int) -> (Int, Int)? {
  opaque

  claim (result is not none) == (0 <= spot < @spot_count)
  claim if result is some((_, y)) {
    @shards.get(@shard_at(spot)) is some(own) and own.top <= y < own.top + own.rows
  }

  if not 0 <= spot < @spot_count { return none }
  shard = @shards[@shard_at(spot)]
  (runs, offset) = (@runs[shard.first_run..shard.first_run + shard.rows], spot - shard.first_spot)
  row = row_at(runs, offset)
  (runs[row].columns.first + offset - spots_in(runs[..row]), shard.top + row)
}

pub proof fn pixels_of_run(region: Region, index: Int, row: Int) {
  require 0 <= index < region.shards.size, 0 <= row < region.shards[index].rows

  spec shard = region.shards[index]
  spec runs = region.runs[shard.first_run..shard.first_run + shard.rows]
  spec first = shard.first_spot + spots_in(runs[..row])
  claim spots_in(runs[..row + 1]) == spots_in(runs[..row]) + runs[row].size()
  claim first + runs[row].size() <= region.spot_count
  claim every spot in first..first + runs[row].size() {
    region.pixel_of(spot) is some((x, y))
      and x == runs[row].columns.first + spot - first
      and y == shard.top + row
  }

  spots_of_shard(region, index)
  spots_of_row(runs, row)
}
