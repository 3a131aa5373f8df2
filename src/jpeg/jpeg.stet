// Reads a baseline JPEG, which is the kind that cameras write. All of it is checked, but only the
// tiles that have wanted pixels are decoded.
import parallel
import ../picture { Color, Error, Picture, Pixels }
import ./block { Batch, Lane, lanes }
import ./codebook { Codebook }
import ./header { Header }
import ./index { Index, Mark }
import ./numbers
import ./samples { Grid }
import ./skim { Tracks }
import ./stream { Piece, Stream }

pub const signature = header.signature

// A core prepares up to this many bytes at a time, which stay in its cache.
const usual_piece_size = 900_000

// A smaller file is checked sooner than the codebook could be made.
const usual_least_skimmed = 50_000

// Tests use small sizes, so that a small file takes the paths of a large one.
pub data Sizes { piece: Size = usual_piece_size, least_skimmed: Size = usual_least_skimmed }

// A JPEG whose blocks have all been checked, and are still coded.
pub type Jpeg {
  pub readonly head: Header,
  coded: Stream,
  index: Index,
  readers: List<numbers.Reader>,  // One for each channel.
}

pub fn decode(file: [u8], sizes: Sizes = Sizes {}) -> Picture fails Error {
  head = header.parse(file)
  is_skimmed = file.size >= sizes.least_skimmed
  codes = if is_skimmed { some(Codebook(head.channels)) } else { none }
  var pieces = List<Piece>(), tracks = List<Tracks>()
  for (piece, found) in take parallel.filled_by(
    (file.size - head.size).ceil_div(sizes.piece),
    number => {
      bytes = file[head.size + number * sizes.piece - stream.lead..]
      end = min(stream.lead + sizes.piece, bytes.size)
      part = Piece(bytes.first_items(end + 1).list(), end, number == 0)
      marks = if codes is some(book) { Tracks(head, book, part) } else { Tracks.empty() }
      (part, marks)
    },
  ) {
    pieces.push(piece)
    tracks.push(found)
  }

  coded = Stream(pieces)
  index = Index(head, coded, tracks)
  readers = head.channels.map(channel => numbers.Reader(channel.dc, channel.ac))
  photo = Jpeg { head, coded, index, readers }
  var pixels = List.filled(head.width * head.height, picture.transparent)
  pixels.parallel_chunks(32 * head.width, (first, edit strip) => {
    var wanted = Pixels {}
    for y in first / head.width..(first + strip.size) / head.width {
      for x in 0..head.width { wanted.columns.push(u32(x)) }
      wanted.rows.grow_by(head.width, u32(y))
    }

    strip.copy_from(photo.colors(wanted))
  })

  Picture { width: head.width, height: head.height, pixels }
}

// Pixels that are close together cost the least.
pub fn Jpeg.colors(self, wanted: Pixels) -> List<Color> {
  if wanted.rows.is_empty() { return [] }
  grid = Grid(@head, wanted)
  grid.colors(@head, @draw_tiles(grid.tiles), wanted)
}

// Takes tiles in order. Returns their samples, as a batch for each block of every `lanes` tiles.
simd fn Jpeg.draw_tiles(self, tiles: [Size]) -> List<u8> {
  blocks = @head.blocks_per_tile()
  size = tiles.size.ceil_div(lanes) * blocks * block.batch_size
  var out = List.filled(size + samples.padding, u8(0)), drawn = 0
  var batches = List<Batch>.filled(blocks, [[0; lanes]; 80])
  var unwanted = List<Batch>.filled(blocks, [[0; lanes]; 80])
  var mark = @index.mark_for(0)
  for group in tiles.chunks(lanes) {
    for lane, tile in group {
      if tile != mark.tile or tile % @head.tiles_per_interval() == 0 {
        nearest = @index.mark_for(tile)
        if nearest.tile >= mark.tile { mark = copy nearest }
        while mark.tile < tile { @read_tile(edit mark, edit unwanted, 0) }
      }

      @read_tile(edit mark, edit batches, lane)
    }

    var next = 0
    for channel in @head.channels {
      for _ in 0..channel.blocks() {
        block.draw(edit batches[next], channel.scales, edit out.chunk(drawn, block.batch_size))
        (next, drawn) = (next + 1, drawn + 1)
      }
    }
  }

  out
}

simd fn Jpeg.read_tile(self, edit mark: Mark, edit batches: [Batch], lane: Lane) {
  window = @coded.window_at(mark.position)
  var position: Size = mark.position - 8 * window.start, next = 0
  for index, channel in @head.channels {
    reader = @readers[index]
    for _ in 0..channel.blocks() {
      position =
        reader.read(window.bytes, position, edit mark.levels[index], edit batches[next], lane)
      next += 1
    }
  }

  mark.position = position + 8 * window.start
  mark.tile += 1
}
