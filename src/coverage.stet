// The map as it fills in, one photo at a time.
import ./layout { Facet, Layout }
import ./picture { Color }
import ./space { Vector }
import ./view { View }

pub data Sighting { detail: F32, color: Color }

// One pixel of the map. Those that are outside belong to no triangle.
pub type Spot = outside | unseen | seen(Sighting)

pub type Coverage {
  pub readonly layout: Layout,
  pub readonly spots: List<Spot>,  // Row by row, from the top left.
}

pub data Tally { mapped: Int, seen: Int, unseen: Int }

pub fn Coverage.new(take layout: Layout) -> Coverage {
  var spots = List.filled(layout.width * layout.height(), Spot.outside)
  for y, runs in layout.rows {
    edit row = spots.chunk(y, layout.width)
    for run in runs { row[run.start..run.end].fill(:unseen) }
  }

  Coverage { layout, spots }
}

// Gives this photo each spot that it shows better than any earlier one did.
pub fn Coverage.add(edit self, view: View) {
  layout = @layout
  @spots.parallel_chunks(layout.width, (start, edit row) => {
    y = start / layout.width
    for run in layout.rows[y] {
      if not view.frame.may_show[run.triangle] { continue }
      stride = Stride(layout.facet(run), run.start, y, view)
      paint(edit row[run.start..run.end], stride, view)
    }
  })
}

// A run of spots, in a camera's space.
data Stride { first: Vector, step: Vector, normal: Vector }

fn Stride.new(facet: Facet, x: Int, y: Int, view: View) -> Stride {
  lens = view.frame.camera
  Stride {
    first: lens.place(facet.position(x, y)),
    step: lens.turn(facet.per_column),
    normal: lens.turn(facet.normal),
  }
}

fn Stride.spot(self, index: Int) -> Vector { @first + @step * F64(index) }

fn paint(edit spots: [Spot], stride: Stride, view: View) {
  for index, edit spot in spots {
    glimpse = view.glimpse(stride.spot(index), stride.normal) else continue

    // This comes first, as it saves two reads from far apart in memory.
    if spot is :seen(earlier) and not glimpse.detail > earlier.detail { continue }
    color = view.color_of(glimpse) else continue
    spot = :seen(Sighting { detail: glimpse.detail, color })
  }
}

pub fn Coverage.tally(self) -> Tally {
  Tally {
    mapped: @layout.mapped_pixels(),
    seen: @spots.count(spot => spot is :seen(_)),
    unseen: @spots.count(spot => spot is :unseen),
  }
}
