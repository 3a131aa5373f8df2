// The stitched picture of the blade's surface.
import ./canvas { Spot }
import ./coverage { Coverage }
import ./picture { Color }

// Paints whole rows of the map, from this one on. Pixels outside the layout are left alone.
pub fn draw(map: Coverage, top: Int, edit pixels: [Color]) {
  width = map.layout.width
  for index, region in map.layout.regions {
    spots = map.canvases[index].spots
    region.each_run(top, top + pixels.size / width, (y, run, first_spot, _) => {
      start = (y - top) * width + run.first
      draw_run(spots[first_spot..first_spot + run.size()], edit pixels[start..start + run.size()])
    })
  }
}

inline fn draw_run(spots: [Spot], edit pixels: [Color]) {
  require pixels.size == spots.size

  for i, spot in spots {
    pixels[i] = Color { red: spot.red, green: spot.green, blue: spot.blue }
  }
}
