// Reads photos from their files.
import cores
import io
import ./jpeg/header { Header }
import ./jpeg/jpeg { Codes, Division }
import ./photo { Photo }
import ./picture { Error, Format }
import ./png

pub fn format_of(path: Path) -> Format {
  claim never panics

  if jpeg_header(io.open(path)) is some(head) {
    jpeg_format(head)
  } else {
    png.format_of(png_bytes(path))
  }
}

fn jpeg_format(head: Header) -> Format {
  Format { width: head.width, height: head.height, may_be_masked: false }
}

// It keeps the last JPEG's codes and buffers for the next.
pub type Reader { codes: Frozen<Codes>?, buffers: List<List<u8>> }

pub fn Reader.new() -> Reader { Reader { codes: none, buffers: [] } }

// Takes back a photo that's finished with, so that the next one can be read over it.
pub fn Reader.recycle(edit self, take photo: Photo) {
  if take photo is :coded(file) { @buffers = file.into_buffers() }
}

// Fails if the file no longer has the format that was found earlier.
pub fn Reader.read(edit self, path: Path, expected: Format) -> Photo {
  // It keeps none of an earlier photo's bytes beside the new one.
  claim if succeeds { @buffers.is_empty() }
  claim never panics

  file = io.open(path)
  head = jpeg_header(file) else {
    @buffers = []
    bytes = png_bytes(path)
    if png.format_of(bytes) != expected { fail file.error(:changed) }
    return :decoded(png.decode(bytes))
  }

  size = file.size()
  if jpeg_format(head) != expected or size < head.size { fail file.error(:changed) }
  division = Division(size - head.size, cores.count())
  codes = if @codes is some(last) and last.suit(head, division) {
    last
  } else {
    Frozen.of(Codes(head, division))
  }

  @codes = codes
  file.fail_if_changed(() => {
    Photo.coded(jpeg.load(head, size, division, codes, @buffers.take(), (at, edit bytes) => {
      if file.read_at(at, edit bytes) != bytes.size { fail file.error(:changed) }
    }))
  })
}

// Returns none if the file isn't a JPEG. Nothing says how long a header is, so this reads more and
// more of the file until it has one.
fn jpeg_header(file: io.File) -> Header? {
  size = file.size()
  var wanted = 4096
  loop {
    start = file.read_exact(0, min(wanted, size)) else fail file.error(:changed)
    if not start.starts_with(header.signature) { return none }
    return header.parse(start) catch error {
      if wanted >= size or error != header.cut_short() { fail error }
      wanted *= 32
      continue
    }
  }
}

fn png_bytes(path: Path) -> List<u8> {
  bytes = io.read(path)
  if not bytes.starts_with(png.signature) {
    fail Error.unsupported("a photo that's neither a JPEG nor a PNG")
  }

  bytes
}
