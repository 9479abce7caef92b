// The made-up bytes of a film. Each depends only on the film's name and its own offset, so the
// pieces join up however the film is cut.
import crc
import random
import ./film { Offset }

const block_size = 512

pub type Footage { seed: u32 }

pub fn Footage.new(name: Str) -> Footage { Footage { seed: crc.crc32(0, name) } }

pub fn Footage.read(self, offset: Offset, size: Size) -> List<u8> {
  claim result.size == size

  var bytes = List<u8>()
  for block in offset / block_size..(offset + size).ceil_div(block_size) {
    var rng = random.stream(@seed, block)
    for _ in 0..block_size / 8 { bytes.put_le64(rng.next()) }
  }

  copy bytes[offset % block_size..][..size]
}

type Length = Int where 0 <= it <= 2000

test "two reads join up as one" (start: u32, first: Length, second: Length) {
  (footage, offset) = (Footage("chase"), Int(start))
  expect footage.read(offset, first) + footage.read(offset + first, second)
    == footage.read(offset, first + second)
}

expect Footage("chase").read(0, 16) != Footage("still").read(0, 16)
expect Footage("chase").read(0, 16) != Footage("chase").read(block_size, 16)
