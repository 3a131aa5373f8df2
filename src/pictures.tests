// Colors and photos, for the tests of several modules.
import ./picture { Color, Picture }
import ./png

// The marks of an unseen spot and of a coarse one.
pub const magenta = Color { red: 255, green: 0, blue: 255 }
pub const yellow = Color { red: 255, green: 255, blue: 0 }

pub const gray = Color { red: 9, green: 9, blue: 9 }
pub const blue = Color { red: 0, green: 0, blue: 200 }

pub const sample_jpeg: [u8] = embed "../test/data/checks.jpg"

pub fn filled(width: Int, height: Int, color: Color) -> Picture {
  Picture { width, height, pixels: List.filled(width * height, color) }
}

pub fn png_file(image: Picture) -> List<u8> {
  png.Encoder(image.width, image.height).whole_file((top, edit pixels) => {
    pixels.copy_from(image.pixels[top * image.width..][..pixels.size])
  })
}
