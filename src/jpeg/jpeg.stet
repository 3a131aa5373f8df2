// Reads a baseline JPEG, which is the kind that cameras write. All of it is checked, but only the
// tiles that have wanted pixels are decoded.
import cores
import ../picture { Color, Error, Pixels }
import ./codebook { Codebook }
import ./header { Channel, Header }
import ./index { Index }
import ./numbers
import ./samples { Grid }
import ./skim { Tracks }
import ./stream { Piece, Stream }
import ./tiles

// How a file's coded bytes are divided among the cores. Tests choose their own, so that a small
// file takes the paths of a large one.
pub data Division { piece_size: PieceSize, is_skimmed: Bool }

// A piece of this many bytes stays in a core's cache.
const largest_piece = 1_100_000

pub type PieceSize = Int where 1 <= it <= largest_piece

// Fewer bytes than this are checked sooner than they could be shared out, or a codebook made.
const smallest_piece = 50_000

pub fn Division.new(coded_size: Size, core_count: Int) -> Division {
  require core_count > 0

  even_count = coded_size.ceil_div(largest_piece).round_up(core_count)
  count = max(min(even_count, coded_size / smallest_piece), 1)
  Division {
    piece_size: max(coded_size.ceil_div(count), 1),
    is_skimmed: coded_size >= smallest_piece,
  }
}

// What's worked out from a file's Huffman codes. Most cameras give every photo the same ones.
pub type Codes { channels: List<Channel>, readers: List<numbers.Reader>, book: Codebook? }

pub fn Codes.new(head: Header, division: Division) -> Codes {
  claim never panics

  Codes {
    channels: head.channels,
    readers: head.channels.map(channel => numbers.Reader(channel.dc, channel.ac)),
    book: if division.is_skimmed { Codebook(head.channels) } else { none },
  }
}

pub fn Codes.suit(self, head: Header, division: Division) -> Bool {
  if head.channels.size != @channels.size or (division.is_skimmed and @book is none) {
    return false
  }

  for i, channel in head.channels {
    if channel.dc != @channels[i].dc or channel.ac != @channels[i].ac { return false }
  }

  true
}

// A JPEG whose blocks have all been checked, and are still coded.
pub type Jpeg { pub readonly head: Header, coded: Stream, index: Index, codes: Frozen<Codes> }

// `read` fills some bytes from an offset of the file. Each core reads a piece for itself, and skims
// it while it's in that core's cache. The buffers are an earlier photo's, which needn't be cleared
// again.
pub inline fn load<E: Copy>(
  take head: Header,
  file_size: Size,
  division: Division,
  take codes: Frozen<Codes>,
  take buffers: List<List<u8>>,
  read: concurrent fn(Size, edit [u8]) fails E,
) -> Jpeg {
  book = codes.book
  (parts, _) = cores.fold_stream(
    Queue { buffers, next: head.size, step: division.piece_size, end: file_size },
    Queue.take_next,
    :in_order,
    List<Part>(),
    (take task) => {
      // The stream adds a tile's worth to each piece, and there's then no need to move it.
      end = stream.lead + task.size
      var bytes = resized(take task.buffer, end + stream.longest_tile + 8)
      bytes.truncate(end + Int(task.start + task.size < file_size))
      read(task.start - stream.lead, edit bytes)
      prepare(head, book, Piece(bytes, end, task.start == head.size))
    },
    (edit so_far, take part) => so_far.push(part),
  )

  Jpeg(head, codes, parts)
}

// The pieces that are still to be read.
data Queue { buffers: List<List<u8>>, next: Size, step: PieceSize, end: Size }
  where next >= stream.lead

data Task { start: Size, size: PieceSize, buffer: List<u8> } where start >= stream.lead

fn Queue.take_next(edit self) -> Task? {
  if @next >= @end { return none }
  size = min(@step, @end - @next)
  Task { start: replace(edit @next, @next + size), size, buffer: @buffers.pop() else [] }
}

fn resized(take buffer: List<u8>, size: Size) -> List<u8> {
  buffer.reserve_exact(max(size - buffer.size, 0))
  buffer.grow_to(size, 0)
  buffer
}

pub fn Jpeg.into_buffers(take self) -> List<List<u8>> { (take @coded).into_buffers() }

data Part { piece: Piece, tracks: Tracks }

fn prepare(head: Header, book: Codebook?, take piece: Piece) -> Part {
  tracks = if book is some(codes) { Tracks(head, codes, piece) } else { Tracks.empty() }
  Part { piece, tracks }
}

fn Jpeg.new(take head: Header, take codes: Frozen<Codes>, take parts: List<Part>) -> Jpeg
    fails Error {
  var pieces = List<Piece>(), tracks = List<Tracks>()
  for part in take parts {
    pieces.push(take part.piece)
    tracks.push(take part.tracks)
  }

  coded = Stream(pieces)
  index = Index(head, coded, tracks)
  Jpeg { head, coded, index, codes }
}

// Pixels whose samples would take more bytes than this are done in halves.
const max_room = 1 << 26

// Pixels that are close together cost the least.
pub fn Jpeg.colors(self, wanted: Pixels) -> List<Color> {
  if wanted.rows.is_empty() { return [] }
  grid = Grid(@head, wanted)
  segments = @index.segments(@coded, grid.tiles)
  if tiles.room_for(@head, segments) > max_room and wanted.rows.size > 1 {
    half = wanted.rows.size / 2
    return @colors(wanted.part(0, half)) + @colors(wanted.part(half, wanted.rows.size))
  }

  grid.colors(@head, tiles.decode(@head, @coded, @codes.readers, segments, grid.tiles), wanted)
}
