// Saves the stitched map as a PNG.
import cores
import file_changes
import io
import ./coverage { Coverage }
import ./png { Encoder }
import ./stitch

pub fn save(path: Path, map: Coverage) {
  encoder = Encoder(map.layout.width, map.layout.height)

  // A device, such as /dev/null, can only be given the whole file.
  save_in_bands(path, map, encoder) catch io.Error { reason: :invalid, .. } {
    io.save(path, encoder.whole_file((top, edit pixels) => stitch.draw(map, top, edit pixels)))
  }
}

type Output { file: file_changes.Writer, encoder: Encoder }

// Each band is written as soon as it's ready, while the other cores compress the next ones.
fn save_in_bands(path: Path, map: Coverage, encoder: Encoder) {
  file_changes.save_by_writer(path, (edit file) => {
    file.add(encoder.opening())
    var output = cores.fold(
      List.filled_by(encoder.band_count(), index => index),
      :in_order,
      Output { file: file.take(), encoder },
      index => encoder.band(index, (top, edit pixels) => stitch.draw(map, top, edit pixels)),
      (edit so_far, take band) => so_far.file.add(so_far.encoder.next_chunk(band)),
    )

    output.file.add(output.encoder.closing())
    file = output.file.take()
  })
}
