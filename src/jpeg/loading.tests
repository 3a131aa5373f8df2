// Loads a JPEG from memory, for the tests of several modules.
import ./header
import ./jpeg { Codes, Jpeg, Division }

// It's read over buffers that an earlier photo has left dirty.
pub fn loaded(file: [u8], chosen: Division?) -> Jpeg {
  head = header.parse(file)
  division = chosen else Division(file.size - head.size, 4)
  codes = Frozen.of(Codes(head, division))
  buffers = [List.filled(3, u8(0xff)), List.filled(20_000, u8(0xff))].list()
  jpeg.load(
    head,
    file.size,
    division,
    codes,
    buffers,
    (at, edit bytes) => bytes.copy_from(file[at..at + bytes.size]),
  )
}
