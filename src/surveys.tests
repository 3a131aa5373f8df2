// Runs surveys in memory, for the tests of several modules.
import ./camera { Camera, Pose }
import ./coverage { Coverage }
import ./layout { Layout }
import ./model
import ./picture { Color, Picture }
import ./stitch
import ./view { MaxAngle, View }

pub const magenta = Color { red: 255, green: 0, blue: 255 }

// Takes a photo for each pose.
pub fn run(
  obj: Str,
  poses: [Pose],
  photos: [Picture],
  width: Int,
  height: Int,
  max_angle: MaxAngle = 85,
) -> Coverage {
  var map = Coverage(Layout(model.parse(obj), width, height))
  for index, pose in poses {
    photo = photos[index]
    map.add(View(Camera(pose, photo.width, photo.height), max_angle), :decoded(photo))
  }

  map
}

// Returns a copy of the photo for each pose, with its own number as the blue.
pub fn numbered(photo: Picture, count: Int) -> List<Picture> {
  List.filled_by(count, index => {
    Picture { ..photo, pixels: photo.pixels.map(color => Color { ..color, blue: u8(index) }) }
  })
}

pub fn pixels_of(map: Coverage) -> List<Color> {
  var pixels = List.filled(map.layout.width * map.layout.height, picture.transparent)
  stitch.draw(map, 0, edit pixels)
  pixels
}
