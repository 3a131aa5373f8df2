import random
import ./codebook { Codebook }
import ./stream { Piece }
import ./writing { Style, any_jpeg }

// Skimming that never found the true reading would give the right answers too, but slowly.
// That's what happens if all the channels share their codes, as a lane then can't tell them apart.
test "trails cover most of an ordinary file" {
  var rng = random.new(u64(each(1..=6)))
  style = Style { density: 4, rarity: 1000, max_level: 1000, interval: each(0, 40) }
  file = any_jpeg(edit rng, 640, 480, style)
  head = header.parse(file)
  bytes = file[head.size - stream.lead..]
  piece = Piece(bytes.list(), bytes.size, true)
  tracks = Tracks(head, Codebook(head.channels), piece)
  covered = Index(head, Stream([piece]), [tracks]).legs.filter_map(leg => leg.trail).sum(trail => {
    footprints = tracks.footprints[trail.from..trail.to]
    Int(footprints[footprints.size - 1].tiles - footprints[0].tiles)
  })

  expect covered > head.tile_count() / 2
}
