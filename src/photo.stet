// An inspection photo in memory.
import ./jpeg/jpeg { Jpeg }
import ./picture { Color, Picture, Pixels }

// It can't be copied, so one that's been handed back to the reader is gone.
pub unique type Photo = coded(Jpeg) | decoded(Picture)

// The photo has this color at this pixel. For a JPEG, that's what its decoder gives for the pixel.
pub spec fn Photo.has(self, column: Int, row: Int, color: Color) -> Bool {
  opaque

  match self {
    :coded(file) => any wanted: Pixels {
      file.colors(wanted) returns _
        and any i, found in file.colors(wanted) { wanted.has(i, column, row) and found == color }
    }
    :decoded(image) => image.pixels.get(row * image.width + column) == color
  }
}

pub fn Photo.colors(self, wanted: Pixels) -> List<Color> {
  claim @gives(wanted, result)

  match self {
    :coded(file) => file.colors(wanted)
    :decoded(image) => List.filled_by(
      wanted.rows.size,
      i => image.pixels[wanted.rows[i] * image.width + wanted.columns[i]],
    )
  }
}

pub spec fn Photo.gives(self, wanted: Pixels, colors: [Color]) -> Bool {
  every i, color in colors {
    if i < wanted.columns.size and i < wanted.rows.size {
      @has(wanted.columns[i], wanted.rows[i], color)
    }
  }
}
