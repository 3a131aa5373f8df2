// The map as it fills in, one photo at a time.
import parallel
import ./layout { Layout }
import ./offer
import ./photo { Photo }
import ./picture { Color, Pixels }
import ./view { View }

// One pixel of the layout. It's magenta until a photo has seen it.
pub data Spot { red: u8, green: u8, blue: u8 }

pub const unseen = Spot { red: 255, green: 0, blue: 255 }

// A photo's own pure magenta is moved by one step, so that the mark can only mean a gap.
pub inline fn Spot.of(color: Color) -> Spot {
  claim result != unseen

  is_magenta = (color.red == 255) & (color.green == 0) & (color.blue == 255)
  Spot { red: if is_magenta { 254 } else { color.red }, green: color.green, blue: color.blue }
}

// The spots of one of the layout's regions, and how much detail each has. Any photo has more than
// an unseen spot's.
pub data Canvas { spots: List<Spot>, details: List<F32> }

const no_detail = F32(-1)

pub type Coverage {
  pub readonly layout: Layout,
  pub readonly canvases: List<Canvas>,  // One for each region.
  pub readonly mapped: Int,             // This is counted once, before any photo is added.
}
  tested claim @mapped == @canvases.sum(canvas => canvas.spots.size)

pub data Tally { mapped: Int, seen: Int, unseen: Int }

pub fn Coverage.new(take layout: Layout) -> Coverage {
  canvases = parallel.map(layout.regions, region => {
    Canvas {
      spots: List.filled(region.spot_count, unseen),
      details: List.filled(region.spot_count, no_detail),
    }
  })

  mapped = layout.regions.sum(region => region.spot_count)
  Coverage { layout, canvases, mapped }
}

// Gives this photo each spot that it shows better than any earlier one did.
pub fn Coverage.add(edit self, view: View, photo: Photo) {
  layout = @layout
  @canvases.parallel_each((index, edit canvas) => {
    offers = offer.find(layout, layout.regions[index], view, canvas.details)
    columns = offers.map(found => found.glimpse.column)
    colors = photo.colors(Pixels { columns, rows: offers.map(found => found.glimpse.row) })
    for i, found in offers {
      color = colors[i]
      if color.alpha != 255 { continue }
      (canvas.spots[found.spot], canvas.details[found.spot]) =
        (Spot.of(color), found.glimpse.detail)
    }
  })
}

pub fn Coverage.tally(self) -> Tally {
  tested claim result.mapped == @mapped and result.seen + result.unseen == @mapped

  counts = parallel.map(@canvases, canvas => count_unseen(canvas.spots))
  missed = counts.sum()
  Tally {
    mapped: @mapped,
    seen: @canvases.sum(canvas => canvas.spots.size) - missed,
    unseen: missed,
  }
}

pub simd fn count_unseen(spots: [Spot]) -> Int {
  var count = 0
  for spot in spots {
    count += Int((spot.red == 255) & (spot.green == 0) & (spot.blue == 255))
  }

  count
}
