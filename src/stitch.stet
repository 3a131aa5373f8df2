// The stitched picture of the blade's surface.
import parallel
import ./coverage { Coverage, Spot }
import ./picture { Color, Picture }

const magenta = Color { red: 255, green: 0, blue: 255 }
const transparent = Color { red: 0, green: 0, blue: 0, alpha: 0 }

pub fn picture_of(map: Coverage) -> Picture {
  // Every unseen spot is marked, and nothing else is.
  claim result.pixels.size == map.spots.size
  claim every i, spot in map.spots { (result.pixels[i] == magenta) == (spot is :unseen) }
  claim every i, spot in map.spots {
    if spot is :seen(sighting) and sighting.color != magenta { result.pixels[i] == sighting.color }
  }

  pixels = parallel.map(map.spots, color_of)
  Picture { width: map.layout.width, height: map.layout.height(), pixels }
}

fn color_of(spot: Spot) -> Color {
  match spot {
    :outside => transparent
    :unseen => magenta

    // A photo's own pure magenta is moved by one step, so that the mark can only mean a gap.
    :seen(sighting) => if sighting.color == magenta {
      Color { ..magenta, red: 254 }
    } else {
      sighting.color
    }
  }
}
