// A picture in memory, whether it's a photo or the stitched map.

pub data Color { red: u8, green: u8, blue: u8, alpha: u8 = 255 }

pub const transparent = Color { red: 0, green: 0, blue: 0, alpha: 0 }

// The pixels go row by row, from the top left.
pub data Picture { width: Size, height: Size, pixels: List<Color> }
  where width > 0, height > 0, pixels.size == width * height

// Some of a photo's pixels, in any order.
pub data Pixels { columns: List<u32> = [], rows: List<u32> = [] }

// Why a file can't be read as a picture.
pub type Error = damaged(Text) | unsupported(Text)

Error is Shown {
  fn text(self) -> Text {
    match self {
      :damaged(reason) => "the photo is damaged: {reason}"
      :unsupported(kind) => "{kind} can't be read"
    }
  }
}
