// A JPEG that a viewer would turn or mirror is refused.
import cursor { ByteOrder }
import random { Rng }
import server/scenarios { CommandResult, read_file, read_file_bytes, run_command, write_file }
import ../chance { pick }
import ../fixtures { Wall }
import ../jpeg/writing { orientation }
import ../main {
  all_seen, front, left_camera, panel_command, plan_command, refusal, right_camera, saved_map,
  wall_command, with_wall,
}
import ../pictures { sample_jpeg }

// A JPEG that's stored as 1,200 by 800, in front of a panel of 4 by 2.
fn with_tagged_photo(exif: [u8], yaw: Int, scene: fn()) {
  var rng = random.new(1)
  file =
    writing.any_jpeg(edit rng, 1200, 800, writing.Style { density: 0, rarity: 9, max_level: 9 })
  with_wall("portrait.jpg,2,-3.5,1,{yaw},0,0,1000", () => {
    write_file("blade.obj", Wall { ..front, z: (0.0, 2.0) }.obj())
    write_file("photos/portrait.jpg", writing.with_segment(file, 0xe1, exif))
    scene()
  })
}

fn turned(photo: Str, value: Int) -> CommandResult {
  refusal(
    "{photo}: its EXIF orientation is {value}, so a viewer shows it turned or mirrored. Reset the "
      + "tag to 1, and give the pose of the pixels as stored"
  )
}

// Tags that aren't the orientation, though their values could be one.
fn any_other_tags(edit rng: Rng) -> List<writing.Tag> {
  List.filled_by(rng.below(4), _ => {
    writing.Tag { id: pick(edit rng, [0x100, 0x111, 0x113, 0x1201]), value: rng.below(10) }
  })
}

// Segments that give no orientation, though some look as if they do.
fn with_any_decoys(edit rng: Rng, take file: List<u8>) -> List<u8> {
  exif = writing.exif(pick(edit rng, ByteOrder.all), [orientation(6)], [])
  decoys: List<(u8, List<u8>)> = [
    (0xfe, exif),
    (0xe1, concat(["http:/", exif[6..]])),
    (0xe1, exif[..rng.below(26)].list()),
    (0xe1, exif.replace([42], [43])),
    (0xe1, exif.replace([8], [0xff])),
    (0xe1, writing.exif(:big, [], []) + writing.with_segment(sample_jpeg, 0xe1, exif)),
  ]

  for _ in 0..rng.below(3) {
    (marker, contents) = pick(edit rng, decoys)
    file = writing.with_segment(file, marker, contents)
  }

  file
}

test "a turned JPEG is refused and nothing is saved, even if it faces away" with scenarios {
  (value, yaw) = each((6, 0), (3, 0), (8, 0), (6, 180))
  with_tagged_photo(writing.exif(:little, [orientation(value)], []), yaw, () => {
    for name in ["map.png", "plan.csv"] { write_file(name, "earlier") }
    expect run_command(plan_command()) == turned("portrait.jpg", value)
    expect read_file("map.png") == "earlier" and read_file("plan.csv") == "earlier"
  })
}

test "any other orientation, or a thumbnail's, is ignored" with scenarios {
  with_tagged_photo(writing.exif(:big, [orientation(each(1, 0, 9))], [orientation(6)]), 0, () => {
    expect run_command(panel_command)
      == CommandResult { stdout: "Every spot was seen.\n{all_seen(240)}" }
  })
}

test "there's no verdict just if a JPEG's own orientation is 2 to 8, however that's stored" (
  seed: u64,
) with scenarios {
  var rng = random.new(seed)
  (order, size) = (pick(edit rng, ByteOrder.all), pick(edit rng, [2, 2, 1, 4]))
  value = rng.below(11) << pick(edit rng, [0, 0, 0, 8 * (size - 1)])
  own = if rng.below(5) == 0 { [] } else { [writing.Tag { ..orientation(value), size }].list() }
  tags = any_other_tags(edit rng) + own + any_other_tags(edit rng)
  exif = writing.exif(order, tags, [orientation(rng.below(9))], pick(edit rng, [0, 2, 60_000]))
  tagged = writing.with_segment(with_any_decoys(edit rng, sample_jpeg), 0xe1, exif)
  (file, name) =
    (with_any_decoys(edit rng, tagged), pick(edit rng, ["left.png", "day 2/right.png"]))
  with_wall(left_camera + right_camera, () => {
    write_file("photos/{name}", file)
    result = run_command(wall_command)
    if not own.is_empty() and 2 <= value <= 8 {
      expect result == turned(name, value) and read_file_bytes("map.png") is none
    } else {
      picture = saved_map()
      write_file("photos/{name}", sample_jpeg)
      expect run_command(wall_command) == result and saved_map() == picture
    }
  })
}
