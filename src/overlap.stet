// Two triangles can't share a pixel of the map, since seeing one would hide a gap in the other.
import parallel
import ./model { Model }
import ./raster { Corner, Outline, Side }
import ./triple { each_corner }

pub data Overlap { first_line: Int, second_line: Int }

Overlap is Shown {
  fn text(self) -> Text {
    "the faces on lines {@first_line} and {@second_line} overlap in the layout"
  }
}

// A file's numbers are rounded, so neighbors may overlap slightly. This is in pixels.
const allowance = 1.0 / 16.0

// Each band of this many rows is checked by one core.
const band_rows = 64

// A pixel that a triangle covers, but that an earlier one keeps.
pub data Loss { triangle: u32, y: u16, x: u16 }

// Takes where each of the model's flat points is on the map. Returns the losses in order, or fails
// with the first overlap that's more than a rounding error.
pub fn find_losses(blade: Model, points: [Corner], width: Side, height: Side) -> List<Loss> {
  spans = parallel.map(blade.triangles, triangle => {
    (top, bottom) = raster.rows_of(each_corner(triangle.flat else return (0, 0), i => points[i]))
    (u16(top / band_rows), u16(bottom.ceil_div(band_rows)))
  })

  findings = parallel.filled_by(height.ceil_div(band_rows), number => {
    var band = Band { blade, points, width, top: number * band_rows, triangles: [] }
    for index, (first, end) in spans {
      if (first <= number) & (number < end) { band.triangles.push(u32(index)) }
    }

    if band.has_shared_pixel() { band.shared_pixels() } else { Finding {} }
  })

  clashes = findings.filter_map(finding => finding.clash)
  if clashes.min_by(clash => clash.second) is some(clash) {
    (first, second) = (blade.triangles[clash.first], blade.triangles[clash.second])
    fail Overlap { first_line: first.line, second_line: second.line }
  }

  findings.flat_map(finding => finding.losses).sorted_by(loss => loss.triangle)
}

// Some rows of the map, and the triangles that reach into them.
data Band { blade: read Model, points: [Corner], width: Side, top: Int, triangles: List<u32> }

data Clash { first: u32, second: u32 }

data Finding { losses: List<Loss> = [], clash: Clash? = none }

inline fn Band.outline(self, triangle: u32) -> Outline? {
  Outline.of(each_corner(try @blade.triangles[triangle].flat, index => @points[index]))
}

// Most layouts have none, and this takes only a bit for each pixel.
simd fn Band.has_shared_pixel(self) -> Bool {
  row_words = @width.ceil_div(64)
  var taken = List.filled(band_rows * row_words, u64(0)), shared = u64(0)
  for triangle in @triangles {
    outline = @outline(triangle) else continue
    outline.each_row(@top, @top + band_rows, (y, start, end) => {
      (first, last) = ((y - @top) * row_words + start / 64, (y - @top) * row_words + (end - 1) / 64)
      var bits = u64.max_value() <<% (start & 63)
      for edit word in taken[first..last] {
        shared |= word & bits
        word |= replace(edit bits, u64.max_value())
      }

      bits &= u64.max_value() >> (-end & 63)
      shared |= taken[last] & bits
      taken[last] |= bits
    })

    if shared != 0 { return true }
  }

  false
}

// Stops at the first pixel that isn't on the very rim of either of the triangles that share it.
fn Band.shared_pixels(self) -> Finding {
  var owners = List<u32?>.filled(band_rows * @width, none), losses = List<Loss>()
  for triangle in @triangles {
    outline = @outline(triangle) else continue
    outline.each_row(@top, @top + band_rows, (y, start, end) => {
      for x in start..end {
        edit owner = owners[(y - @top) * @width + x]
        first = owner else {
          owner = triangle
          continue
        }

        earlier = @outline(first) else panic("it covers a pixel")
        if min(earlier.inset(x, y), outline.inset(x, y)) >= allowance {
          fail Clash { first, second: triangle }
        }

        losses.push(Loss { triangle, y: u16(y), x: u16(x) })
      }
    }) catch clash {
      return Finding { clash }
    }
  }

  Finding { losses }
}
