// Runs surveys in memory, for the tests of several modules.
import ./camera { Pose }
import ./coverage { Coverage }
import ./forecast { Shot }
import ./layout { Layout }
import ./model
import ./picture { Color, Format, Picture }
import ./stitch
import ./view { MaxAngle }

pub const magenta = Color { red: 255, green: 0, blue: 255 }

// Takes a photo for each pose.
pub fn run(
  obj: Str,
  poses: [Pose],
  photos: [Picture],
  width: Int,
  height: Int,
  max_angle: MaxAngle = 85,
) -> Coverage {
  shots = List.filled_by(poses.size, index => {
    photo = photos[index]
    may_be_masked = photo.pixels.any(color => color.alpha != 255)
    Shot(
      poses[index],
      Format { width: photo.width, height: photo.height, may_be_masked },
      max_angle,
    )
  })

  var map = Coverage(Layout(model.parse(obj), width, height), shots)
  for index, photo in photos { map.add(index, :decoded(photo)) }
  map
}

// Returns a copy of the photo for each pose, with its own number as the blue.
pub fn numbered(photo: Picture, count: Int) -> List<Picture> {
  List.filled_by(count, index => {
    Picture { ..photo, pixels: photo.pixels.map(color => Color { ..color, blue: u8(index) }) }
  })
}

pub fn pixels_of(map: Coverage) -> List<Color> {
  var pixels = List.filled(map.layout.width * map.layout.height, picture.transparent)
  stitch.draw(map, 0, edit pixels)
  pixels
}
