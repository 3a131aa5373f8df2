// The map as it fills in, one photo at a time.
import ./layout { Facet, Layout }
import ./picture { Color }
import ./space { Vector }
import ./view { View }

pub data Sighting { detail: F32, color: Color }

// One pixel of the map. Those that are outside belong to no triangle.
pub type Spot = outside | unseen | seen(Sighting)

pub type Coverage {
  pub readonly layout: Layout,
  pub readonly spots: List<Spot>,  // Row by row, from the top left.
  pub readonly mapped: Size,       // This is counted once, before any photo is added.
}
  claim @mapped == @spots.count(spot => spot is not :outside)

pub data Tally { mapped: Int, seen: Int, unseen: Int }

pub fn Coverage.new(take layout: Layout) -> Coverage {
  claim every spot in result.spots { spot is not :seen(_) }

  var spots = List.filled(layout.width * layout.height(), Spot.outside)
  for y, runs in layout.rows {
    edit row = spots.chunk(y, layout.width)
    for run in runs { row[run.start..run.end].fill(:unseen) }
  }

  mapped = spots.count(spot => spot is not :outside)
  Coverage { layout, spots, mapped }
}

// Gives this photo each spot that it shows better than any earlier one did.
pub fn Coverage.add(edit self, view: View) {
  claim @mapped == old @mapped and @spots.size == (old @spots).size
  claim every i, spot in @spots { is_kept_or_improved((old @spots)[i], spot) }

  layout = @layout
  @spots.parallel_chunks(layout.width, (start, edit row) => {
    paint_row(edit row, layout, start / layout.width, view)
  })
}

// No photo can undo a sighting, make one worse, or change which pixels are on the blade.
pub spec fn is_kept_or_improved(before: Spot, after: Spot) -> Bool {
  match before {
    :outside => after is :outside
    :unseen => after is not :outside
    :seen(earlier) =>
      identical(before, after) or (after is :seen(later) and later.detail > earlier.detail)
  }
}

fn paint_row(edit row: [Spot], layout: Layout, y: Int, view: View) {
  claim every i, spot in row { is_kept_or_improved((old row)[i], spot) }

  for run in layout.rows[y] {
    if not view.frame.may_show[run.triangle] { continue }
    paint(edit row[run.start..run.end], Stride(layout.facet(run), run.start, y, view), view)
  }
}

// A run of spots, in a camera's space.
data Stride { first: Vector, step: Vector, normal: Vector }

fn Stride.new(facet: Facet, x: Int, y: Int, view: View) -> Stride {
  lens = view.frame.camera
  Stride {
    first: lens.place(facet.position(x, y)),
    step: lens.turn(facet.per_column),
    normal: lens.turn(facet.normal),
  }
}

fn Stride.spot(self, index: Int) -> Vector { @first + @step * F64(index) }

fn paint(edit spots: [Spot], stride: Stride, view: View) {
  claim every i, spot in spots {
    is_best((old spots)[i], spot, view, stride.spot(i), stride.normal)
  }

  claim every i, spot in spots { is_kept_or_improved((old spots)[i], spot) }

  for index, edit spot in spots { spot.consider(view, stride.spot(index), stride.normal) }
}

inline fn Spot.consider(edit self, view: View, place: Vector, normal: Vector) {
  claim is_best(old self, self, view, place, normal)

  glimpse = view.glimpse(place, normal) else return

  // Detail is compared first, as that saves two reads from far apart in memory.
  is_improvement = match self {
    :outside => false
    :unseen => true
    :seen(earlier) => glimpse.detail > earlier.detail
  }

  if is_improvement and view.color_of(glimpse) is some(color) {
    self = :seen(Sighting { detail: glimpse.detail, color })
  }
}

// A spot takes this view if it's usable and beats what the spot had. Otherwise it's left alone.
spec fn is_best(before: Spot, after: Spot, view: View, place: Vector, normal: Vector) -> Bool {
  if view.glimpse(place, normal) is some(glimpse)
      and view.color_of(glimpse) is some(color)
      and (before is :unseen or (before is :seen(earlier) and glimpse.detail > earlier.detail)) {
    after is :seen(now) and identical(now.detail, glimpse.detail) and now.color == color
  } else {
    identical(before, after)
  }
}

pub fn Coverage.tally(self) -> Tally {
  claim result.mapped == @mapped and result.seen + result.unseen == @mapped
  claim result.seen == @spots.count(spot => spot is :seen(_))
  claim (result.unseen == 0) == every spot in @spots { spot is not :unseen }

  Tally {
    mapped: @mapped,
    seen: @spots.count(spot => spot is :seen(_)),
    unseen: @spots.count(spot => spot is :unseen),
  }
}
