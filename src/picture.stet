// A picture in memory, whether it's a photo or the stitched map.

pub data Color { red: u8, green: u8, blue: u8, alpha: u8 = 255 }

pub const transparent = Color { red: 0, green: 0, blue: 0, alpha: 0 }

// No PNG is wider or taller than this, and a JPEG is far smaller.
pub type Side = Int where 1 <= it < 1 << 31

// The pixels go row by row, from the top left.
pub data Picture { width: Side, height: Side, pixels: List<Color> }
  where pixels.size == width * height

// What's known of a photo before its pixels are read. If it may be masked, they needn't be opaque.
pub data Format { width: Side, height: Side, may_be_masked: Bool }

// Some of a photo's pixels, in any order.
pub data Pixels { columns: List<u32> = [], rows: List<u32> = [] }

pub spec fn Pixels.has(self, index: Int, column: Int, row: Int) -> Bool {
  0 <= index < @columns.size
    and index < @rows.size
    and @columns[index] == column
    and @rows[index] == row
}

// These are the earlier ones, and perhaps some more.
pub spec fn Pixels.extends(self, earlier: Pixels) -> Bool {
  @columns.size == @rows.size
    and earlier.columns.is_prefix_of(@columns)
    and earlier.rows.is_prefix_of(@rows)
}

pub fn Pixels.part(self, start: Int, end: Int) -> Pixels {
  require 0 <= start <= end <= min(@columns.size, @rows.size)

  Pixels { columns: @columns[start..end].list(), rows: @rows[start..end].list() }
}

// Why a file can't be read as a picture. If it's turned, nothing says whether its pose is for the
// pixels as they're stored, or as they're shown.
pub type Error = damaged(Text) | unsupported(Text) | turned(orientation: u32)

Error is Shown {
  fn text(self) -> Text {
    match self {
      :damaged(reason) => "the photo is damaged: {reason}"
      :unsupported(kind) => "{kind} can't be read"
      :turned(orientation) =>
        "its EXIF orientation is {orientation}, so a viewer shows it turned or mirrored. Reset the "
          + "tag to 1, and give the pose of the pixels as stored"
    }
  }
}
