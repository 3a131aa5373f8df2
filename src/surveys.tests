// Runs surveys in memory, for the tests of several modules.
import ./camera { Pose }
import ./coverage { Coverage }
import ./forecast { Shot }
import ./layout { Layout }
import ./model
import ./photo { Photo }
import ./picture { Color, Format, Picture }
import ./stitch
import ./view { MaxAngle, PixelSize }

// Takes a photo for each pose.
pub fn run(
  obj: Str,
  poses: [Pose],
  photos: [Picture],
  width: Int,
  height: Int,
  max_angle: MaxAngle = 85,
  pixel_size: PixelSize? = none,
) -> Coverage {
  decoded = photos.map(photo => Photo.decoded(photo))
  run_on(Layout(model.parse(obj), width, height), poses, decoded, max_angle, pixel_size)
}

pub fn run_on(
  take flat: Layout,
  poses: [Pose],
  photos: [Photo],
  max_angle: MaxAngle,
  pixel_size: PixelSize?,
) -> Coverage {
  shots = List.filled_by(poses.size, i => Shot(poses[i], format_of(photos[i]), max_angle))
  var map = Coverage(flat, shots, pixel_size.map(view.detail_at))
  for photo in photos { map.add(photo) }
  map
}

pub fn format_of(photo: Photo) -> Format {
  match photo {
    :coded(file) => Format {
      width: file.head.width,
      height: file.head.height,
      may_be_masked: false,
    }
    :decoded(image) => Format {
      width: image.width,
      height: image.height,
      may_be_masked: image.pixels.any(color => color.alpha != 255),
    }
  }
}

// Returns a copy of the photo for each pose, with its own number as the blue.
pub fn numbered(photo: Picture, count: Int) -> List<Picture> {
  List.filled_by(count, index => {
    Picture { ..photo, pixels: photo.pixels.map(color => Color { ..color, blue: u8(index) }) }
  })
}

pub fn pixels_of(map: Coverage) -> List<Color> {
  var pixels = List.filled(map.layout.width * map.layout.height, picture.transparent)
  stitch.draw(map, 0, edit pixels)
  pixels
}
