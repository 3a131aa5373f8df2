import system
import ./pictures { png_file, sample_jpeg }

fn png_of_width(width: Int) -> List<u8> { png_file(pictures.filled(width, 1, picture.transparent)) }

// The forecast was made for the old format, and so could ask for pixels that aren't there.
test "a photo whose format has changed since it was first looked at is refused" {
  with Fs, Disk, FileInfo, FileControl = system.FakeDisk.new() {
    (before, after) = (each(0, 1, 2), each(0, 1, 2))
    files = [sample_jpeg.list(), png_of_width(1), png_of_width(2)]
    io.save("photo", files[before])
    format = format_of("photo")
    io.save("photo", files[after])

    var reader = Reader()
    is_refused = {
      _ = reader.read("photo", format)
      false
    } catch io.Error { reason: :changed, .. } {
      true
    }

    expect is_refused == (before != after)
  }
}
