// Finding and reading photos, of either kind.
import random
import server/scenarios { run_command, write_file }
import ../camera { Pose }
import ../jpeg/header as jpeg_header
import ../jpeg/plain
import ../jpeg/writing
import ../main {
  clear, header, left_camera, left_out, panel_command, photo_in, refusal, right_camera, saved_map,
  wall_command, with_empty_disk, with_panel, with_wall,
}
import ../model
import ../overlap { Overlap }
import ../pictures { blue, magenta, png_file, sample_jpeg }
import ../plain_survey
import ../png
import ../scenes { Scene }

// Runs the command on a scene, whose photos are these files as the plain decoder reads them.
fn check_against_plain_survey(scene: Scene, files: [List<u8>]) {
  expected = scene.plain_picture() catch Overlap(_) { return }
  blade = model.parse(scene.obj)
  has_spots = plain_survey.has_spots(blade, scene.width, scene.height)
  omitted = plain_survey.omission_of(blade, has_spots)
  (mapped, unseen) =
    (expected.count(color => color != clear), expected.count(color => color == magenta))

  var cameras: Text = header
  for i, Pose { x, y, z, yaw, pitch, roll, focal, .. } in scene.poses {
    cameras.add("{i},{x},{y},{z},{yaw},{pitch},{roll},{focal}\n")
    write_file("photos/{i}", files[i])
  }

  write_file("blade.obj", scene.obj)
  write_file("cameras.csv", cameras)
  options = "--width {scene.width} --height {scene.height} --max-angle {scene.max_angle}"
  result = run_command("blade.obj cameras.csv photos -o map.png {options}")
  if mapped == 0 {
    expect result == refusal("blade.obj: its layout covers no pixel of the map")
    return
  }

  if omitted is some(part) and part.share > 0.001 {
    expect result == left_out((100.0 * part.share).to_fixed(2), part.line)
    return
  }

  expect result.exit_code == Int(unseen > 0)
  expect saved_map() == expected
  for (label, count) in [("mapped:", mapped), ("seen:  ", mapped - unseen), ("unseen:", unseen)] {
    expect result.stdout.contains("\n{label} {count.with_commas()} pixel")
  }
}

test "a photo that's cut short is refused" with scenarios {
  with_wall(left_camera, () => {
    write_file("photos/left.png", each(photo_in(blue)[..40].list(), jpeg_header.signature.list()))
    expect run_command(wall_command) == refusal("left.png: the photo is damaged: it's cut short")
  })
}

test "a JPEG is read, however long its header is" with scenarios {
  comment = concat([[0xff, 0xfe, 0xff, 0xff], List.filled(0xfffd, u8(0))])
  with_wall(left_camera, () => {
    write_file("photos/left.png", sample_jpeg)
    expect run_command(wall_command).exit_code == 0
    expected = saved_map()
    write_file("photos/left.png", concat([
      sample_jpeg[..2],
      comment.repeat(each(1, 3)),
      sample_jpeg[2..],
    ]))
    expect run_command(wall_command).exit_code == 0 and saved_map() == expected
  })
}

test "the first bad photo is named, even if nothing is wanted from it" with scenarios {
  with_wall("left.png,0,-1,0,180,0,0,4\n{right_camera}", () => {
    write_file("photos/left.png", concat([sample_jpeg[..sample_jpeg.size - 9], [0xff, 0xd9]]))
    if each(false, true) { write_file("photos/day 2/right.png", "GIF89a") }
    expect run_command(wall_command) == refusal("left.png: the photo is damaged: it's cut short")
  })
}

test "a photo's name may be spelled in any way that stays in the folder" with scenarios {
  name = each("./day 2/right.png", "day 2//right.png", "day 2/./right.png")
  with_wall("{left_camera}{name},1,-1,0,0,0,0,4\n", () => {
    expect run_command(wall_command).exit_code == 0
    write_file("cameras.csv", "{header}{right_camera}{name},-1,-1,0,0,0,0,4\n")
    expect run_command(wall_command)
      == refusal("cameras.csv: \"{name}\" is the same file as \"day 2/right.png\"")
  })
}

test "a photo is found however the list's columns are ordered and spaced" with scenarios {
  with_panel("", () => {
    columns = "Focal, Photo,time,x,y,z,yaw,pitch,roll"
    write_file("cameras.csv", "{columns}\r\n1000, day 2/a.jpg,9:15,2,-8,0.75,0,0,0\r\n")
    write_file("photos/day 2/a.jpg", "GIF89a")
    expect run_command(panel_command)
      == refusal("day 2/a.jpg: a photo that's neither a JPEG nor a PNG can't be read")
  })
}

// Each photo is read over what the last one left behind, whatever its kind, size and codes.
test "a random mix of JPEGs and PNGs gives the plain map, and its counts" (seed: u64)
    with scenarios {
  set_time_limit(120s)
  var rng = random.new(seed)
  var scene = scenes.any_scene(edit rng)
  files = scene.photos.map(photo => {
    if rng.below(4) == 0 { return png_file(photo) }
    style = writing.any_style(edit rng)
    writing.any_jpeg(edit rng, photo.width, photo.height, style)
  })

  scene.photos = files.map(file => {
    if file.starts_with(png.signature) { png.decode(file) } else { plain.decode(file) }
  })

  is_also_finned = rng.below(4) == 0
  with_empty_disk(() => {
    check_against_plain_survey(scene, files)
    if is_also_finned {
      // It has the tube's vertices and no layout, so it's left out. That's over 0.1% of the blade
      // unless the tube is finely cut.
      fin = "f 1 2 3\n"
      check_against_plain_survey(Scene { ..scene, obj: scene.obj + fin }, files)
    }
  })
}
