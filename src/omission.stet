// How much of the blade a map leaves out. That part has no spots, so it would never count as
// missed.
import graph { UnionFind }
import parallel
import ./model { Model, Triangle }
import ./space
import ./triple { each_corner }

// A share of the blade's area, and the line of the first face in it.
pub data Omission { share: F64, line: Int }

pub fn Omission.is_too_large(self) -> Bool { @share > 0.001 }

Omission is Shown {
  fn text(self) -> Text {
    percent = (100.0 * @share).to_fixed(2)
    "the map leaves out {percent}% of the blade, starting with the face on line {@line}. Give that "
      + "part more room in the layout, or use a larger map. If it isn't blade, give it no layout "
      + "and vertices of its own"
  }
}

// Takes whether each of the model's triangles has a spot. Returns none if nothing is left out.
pub fn find(blade: Model, has_spot: [Bool]) -> Omission? {
  areas = blade_areas(blade)
  var whole = Areas {}
  for own in areas {
    whole.surface += own.surface
    whole.flat += own.flat
  }

  // A triangle that has its fair room in the layout may just be smaller than a pixel, and then its
  // neighbors' spots stand for it.
  var left_out = 0.0, first: Int? = none
  for index, own in areas {
    if has_spot[index] or 10.0 * own.flat * whole.surface >= own.surface * whole.flat { continue }
    left_out += own.surface
    first = first else index
  }

  Omission { share: left_out / whole.surface, line: blade.triangles[try first].line }
}

// Twice the area on the blade, and twice that in the layout.
data Areas { surface: F64 = 0.0, flat: F64 = 0.0 }

// The blade is what has area in the layout, and all that's joined to that. Any other triangle's
// areas are given as 0.
fn blade_areas(blade: Model) -> List<Areas> {
  var areas = parallel.map(blade.triangles, triangle => areas_of(blade, triangle))
  var parts = UnionFind()
  for Triangle { corners: [a, b, c], .. } in blade.triangles {
    _ = parts.union(a, b)
    _ = parts.union(a, c)
  }

  var is_blade = List.filled(blade.vertices.size, false)
  for index, triangle in blade.triangles {
    if areas[index].flat > 0.0 { is_blade[parts.find(triangle.corners[0])] = true }
  }

  for index, triangle in blade.triangles {
    if not is_blade[parts.find(triangle.corners[0])] { areas[index] = Areas {} }
  }

  areas
}

// This goes by the file's layout points. On the map's grid, a thin triangle can lose all its area.
fn areas_of(blade: Model, triangle: Triangle) -> Areas {
  surface = space.doubled_area(each_corner(triangle.corners, i => blade.vertices[i])).length()
  flat =
    each_corner(triangle.flat else return Areas { surface }, i => blade.flat_points[i].in_space())
  Areas {
    surface,
    flat: if space.may_be_in_line(flat) { 0.0 } else { space.doubled_area(flat).length() },
  }
}
