// The stitched picture of the blade's surface.
import ./coverage { Coverage, Spot }
import ./picture { Color }

const magenta = Color { red: 255, green: 0, blue: 255 }

// Paints whole rows of the map, from this one on.
pub fn draw(map: Coverage, top: Int, edit pixels: [Color]) {
  // Every unseen spot is marked, and nothing else is.
  tested claim every i, pixel in pixels {
    (pixel == magenta) == (map.spots[top * map.layout.width + i] is :unseen)
  }

  for i, edit pixel in pixels { pixel = color_of(map.spots[top * map.layout.width + i]) }
}

fn color_of(spot: Spot) -> Color {
  match spot {
    :outside => picture.transparent
    :unseen => magenta

    // A photo's own pure magenta is moved by one step, so that the mark can only mean a gap.
    :seen(sighting) => if sighting.color == magenta {
      Color { ..magenta, red: 254 }
    } else {
      sighting.color
    }
  }
}
