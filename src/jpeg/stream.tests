import sim
import ./plain

fn stream_of(coded: [u8], piece_size: Size) -> Stream {
  file = concat([[u8(0xff); lead], coded])
  Stream(List.filled_by(coded.size.ceil_div(piece_size), number => {
    bytes = file[number * piece_size..]
    end = min(lead + piece_size, bytes.size)
    Piece(bytes.first_items(end + 1).list(), end, number == 0)
  }))
}

fn any_coded(parts: Int) -> List<u8> {
  var coded = List<u8>(), restarts = 0
  for _ in 0..parts {
    coded.grow_by(sim.one_of([0, 0, 1, 2, 63, 64, 130]), u8(Sim.below(3)))
    coded.grow_by(sim.one_of([1, 1, 1, 2, 3]), 0xff)
    match Sim.below(40) {
      0 => coded.push(sim.one_of([u8(0xd9), 0xd3, 0xff]))
      1..=9 => {
        coded.push(u8(0xd0 + restarts % 8))
        restarts += 1
      }
      else => coded.push(0)
    }
  }

  coded
    + sim.one_of([[u8(0xff), 0xd9].list(), [u8(0xff), 0xd9, 0xff, 0xd5].list(), [u8(0xff)].list()])
}

test "wherever a file is cut into pieces, the stream is the same" (parts: u8, piece_size: u8) {
  coded = any_coded(parts % 16)
  (bytes, ends) = plain.unescape(coded) catch expected {
    _ = stream_of(coded, 1 + Int(piece_size)) catch found {
      expect found == expected
      return
    }

    panic("it should have failed")
  }

  found = stream_of(coded, 1 + Int(piece_size))
  expect found.interval_ends == ends
  for at in 0..=bytes.size by 7 {
    window = found.window_at(8 * at)
    expect window.bytes[at - window.start..] == concat([bytes[at..], [u8(0); 8]])
  }
}
