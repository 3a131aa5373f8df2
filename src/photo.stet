// An inspection photo in memory.
import ./jpeg/jpeg { Jpeg }
import ./picture { Color, Picture, Pixels }

pub type Photo = coded(Jpeg) | decoded(Picture)

pub fn Photo.colors(self, wanted: Pixels) -> List<Color> {
  match self {
    :coded(file) => file.colors(wanted)
    :decoded(image) => List.filled_by(
      wanted.rows.size,
      i => image.pixels[wanted.rows[i] * image.width + wanted.columns[i]],
    )
  }
}
