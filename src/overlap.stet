// Two triangles can't share a pixel of the map, since seeing one would hide a gap in the other.
import parallel
import ./model { Model }
import ./raster { Corner, Nudge, Outline, Side }
import ./triple { each_corner }

// No face is ever said to overlap itself.
pub data Overlap { first_line: Int, second_line: Int } where first_line != second_line

Overlap is Shown {
  fn text(self) -> Text {
    "the faces on lines {@first_line} and {@second_line} overlap in the layout"
  }
}

// A file's numbers are rounded, so neighbors may overlap in a strip of up to 1/16 of a pixel. An
// overlap is real if a pixel's center stays in it when the layout is nudged each of these ways. No
// such strip is wide enough for that, and it makes no difference how finely the faces are cut. The
// nudges are askew, so that they don't run along two seams where those cross.
const nudges: [(Nudge, Nudge); 4] = [(15, 5), (-5, 15), (-15, -5), (5, -15)]

// Each band of this many rows is checked by one core.
const band_rows = 64

// A pixel that a triangle covers, but that an earlier one keeps.
pub data Loss { triangle: u32, y: u16, x: u16 }

// Takes where each of the model's flat points is on the map. Returns the losses in order, or fails
// with the first overlap that's more than a rounding error. If that's within one face, the face is
// too concave.
pub fn find_losses(blade: Model, points: [Corner], width: Side, height: Side) -> List<Loss> {
  spans = parallel.map(blade.triangles, triangle => {
    (top, bottom) = raster.rows_of(each_corner(triangle.flat else return (0, 0), i => points[i]))

    // A nudge can bring it into one more row.
    (u16(max(top - 1, 0) / band_rows), u16((bottom + 1).ceil_div(band_rows)))
  })

  findings = parallel.filled_by(height.ceil_div(band_rows), number => {
    var sweep = Sweep { blade, points, width, top: number * band_rows, triangles: [] }
    for index, (first, end) in spans {
      if (first <= number) & (number < end) { sweep.triangles.push(u32(index)) }
    }

    sweep.check()
  })

  clashes = findings.filter_map(finding => finding.clash)
  if clashes.min_by(clash => clash.second) is some(clash) {
    (first, second) = (blade.triangles[clash.first], blade.triangles[clash.second])
    if first.line == second.line {
      fail model.Error { line: first.line, problem: :concave_face }
    }

    fail Overlap { first_line: first.line, second_line: second.line }
  }

  findings.flat_map(finding => finding.losses).sorted_by(loss => loss.triangle)
}

// One core's share of the work: a band of the map's rows, and the triangles that reach into it.
data Sweep { blade: read Model, points: [Corner], width: Side, top: Int, triangles: List<u32> }

data Clash { first: u32, second: u32 }

data Finding { losses: List<Loss> = [], clash: Clash? = none }

inline fn Sweep.outline(self, triangle: u32) -> Outline? {
  Outline.of(each_corner(try @blade.triangles[triangle].flat, index => @points[index]))
}

fn Sweep.check(self) -> Finding {
  var deep = @covered_twice(0, 0)
  if deep.all(word => word == 0) { return Finding {} }

  for (right, down) in nudges {
    for i, word in @covered_twice(right, down) { deep[i] &= word }
  }

  @share_out(deep)
}

inline fn Sweep.word_at(self, x: Int, y: Int) -> Int { (y - @top) * @width.ceil_div(64) + x / 64 }

// Returns a bit for each pixel, which is set if several triangles cover it once they're nudged.
simd fn Sweep.covered_twice(self, right: Nudge, down: Nudge) -> List<u64> {
  size = band_rows * @width.ceil_div(64)
  var once = List.filled(size, u64(0)), twice = List.filled(size, u64(0))
  for triangle in @triangles {
    outline = @outline(triangle) else continue
    outline.nudged(right, down).each_row(@top, @top + band_rows, (y, start, end) => {
      (first, last) = (@word_at(start, y), @word_at(end - 1, y))
      var bits = u64.max_value() <<% (start & 63)
      for i in first..last {
        twice[i] |= once[i] & bits
        once[i] |= replace(edit bits, u64.max_value())
      }

      bits &= u64.max_value() >> (-end & 63)
      twice[last] |= once[last] & bits
      once[last] |= bits
    })
  }

  twice
}

// Gives each pixel to its first triangle. Stops at one that's shared, and has its bit in `deep`.
fn Sweep.share_out(self, deep: [u64]) -> Finding {
  var owners = List<u32?>.filled(band_rows * @width, none), losses = List<Loss>()
  for triangle in @triangles {
    outline = @outline(triangle) else continue
    outline.each_row(@top, @top + band_rows, (y, start, end) => {
      for x in start..end {
        edit owner = owners[(y - @top) * @width + x]
        first = owner else {
          owner = triangle
          continue
        }

        if (deep[@word_at(x, y)] >> (x % 64)) & 1 == 1 { fail Clash { first, second: triangle } }

        losses.push(Loss { triangle, y: u16(y), x: u16(x) })
      }
    }) catch clash {
      return Finding { clash }
    }
  }

  Finding { losses }
}
