// Helpers for tests that need a picture as a file.
import ./picture { Picture }
import ./png

pub fn png_file(image: Picture) -> List<u8> {
  png.Encoder(image.width, image.height).whole_file((top, edit pixels) => {
    pixels.copy_from(image.pixels[top * image.width..][..pixels.size])
  })
}
