// The stitched picture of the blade's surface.
import ./canvas { Spot, unseen }
import ./coverage { Coverage }
import ./layout { Region, Run, spots_in, spots_of_shard }
import ./picture { Color }

// The rows top..bottom of a map.
pub data Band { width: Size, top: Size, bottom: Int }

// Which of a band's pixels a spot is, or none if it's in another row.
pub spec fn Band.index_of(self, region: Region, spot: Int) -> Int? {
  opaque

  (x, y) = try region.pixel_of(spot)
  if @top <= y < @bottom { (y - @top) * @width + x } else { none }
}

// A spot's pixel is magenta just if the spot is unseen. It has the spot's own color, and is opaque.
pub spec fn shows(pixel: Color?, spot: Spot) -> Bool {
  pixel is some(color)
    and (color == Color { red: 255, green: 0, blue: 255, alpha: 255 }) == (spot == unseen)
    and color == Color { red: spot.red, green: spot.green, blue: spot.blue, alpha: 255 }
}

// Paints whole rows of the map, from this one on, over transparent pixels.
pub fn draw(map: Coverage, top: Size, edit pixels: [Color]) {
  spec rows = Band {
    width: map.layout.width,
    top,
    bottom: top + old pixels.size / map.layout.width,
  }

  claim every index, region in map.layout.regions {
    is_drawn(rows, region, map.canvases[index].spots, region.spot_count, pixels)
  }

  // Pixels outside the layout are left alone.
  claim every at, pixel in pixels {
    pixel == (old pixels)[at] or any region in map.layout.regions { has_spot_at(rows, region, at) }
  }

  band = Band { width: map.layout.width, top, bottom: top + pixels.size / map.layout.width }
  for index, region in map.layout.regions {
    draw_region(band, region, map.canvases[index].spots, edit pixels)
  }
}

// The band's pixels show the region's first `count` spots.
pub spec fn is_drawn(
  band: Band,
  region: Region,
  spots: [Spot],
  count: Int,
  pixels: [Color],
) -> Bool {
  every spot in 0..count {
    if band.index_of(region, spot) is some(at) {
      spot < spots.size and shows(pixels.get(at), spots[spot])
    }
  }
}

pub spec fn has_spot_at(band: Band, region: Region, at: Int) -> Bool {
  any spot in 0..region.spot_count { band.index_of(region, spot) == at }
}

// The only pixels that changed were transparent, and belong to this region.
spec fn is_only_filled(band: Band, region: Region, before: [Color], after: [Color]) -> Bool {
  after.size == before.size and every at, pixel in after {
    pixel == before[at] or (before[at].alpha == 0 and has_spot_at(band, region, at))
  }
}

inline fn draw_region(band: Band, region: Region, spots: [Spot], edit pixels: [Color]) {
  claim is_drawn(band, region, spots, region.spot_count, pixels)
  claim is_only_filled(band, region, old pixels, pixels)

  if region.bottom <= band.top or region.top >= band.bottom { return }
  for index, shard in region.shards {
    invariant is_drawn(band, region, spots, region.start(index), pixels)

    proof spots_of_shard(region, index)
    if (Int(shard.top) + shard.rows <= band.top) | (shard.top >= band.bottom) { continue }
    runs = region.runs_of(shard)
    var first_spot: Size = shard.first_spot
    for row, run in runs {
      invariant first_spot == shard.first_spot + spots_in(runs[..row])
      invariant is_drawn(band, region, spots, first_spot, pixels)

      proof layout.pixels_of_run(region, index, row)
      if band.top <= shard.top + row < band.bottom {
        draw_run(band, region, shard.top + row, run, first_spot, spots, edit pixels)
      }

      first_spot += run.size()
    }
  }
}

// The layout gives no pixel to two spots. That's checked here, since the second could paint over a
// gap in the first.
inline fn draw_run(
  band: Band,
  _region: Region,
  y: Int,
  run: Run,
  first_spot: Size,
  spots: [Spot],
  edit pixels: [Color],
) {
  require band.top <= y < band.bottom, run.columns.last < band.width
  proved require first_spot + run.size() <= _region.spot_count
  proved require every spot in first_spot..first_spot + run.size() {
    _region.pixel_of(spot) is some((x, row))
      and x == run.columns.first + spot - first_spot
      and row == y
  }

  claim is_only_filled(band, _region, old pixels, pixels)
  claim every spot in first_spot..first_spot + run.size() {
    band.index_of(_region, spot) is some(at)
      and spot < spots.size
      and shows(pixels.get(at), spots[spot])
  }

  start = (y - band.top) * band.width + run.columns.first
  own = spots[first_spot..first_spot + run.size()]
  prove every at in start..start + own.size {
    band.index_of(_region, first_spot + at - start) == at
  }

  edit out = pixels[start..start + own.size]
  var painted = u8(0)
  for i, spot in own {
    invariant every done in 0..i {
      shows(out[done], own[done]) and (painted != 0 or (old pixels)[start + done].alpha == 0)
    }

    painted |= out[i].alpha
    out[i] = Color { red: spot.red, green: spot.green, blue: spot.blue }
  }

  if painted != 0 { panic("no two spots share a pixel") }
}
