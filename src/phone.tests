// A viewer for the scenario tests. It checks each piece, and notes when it came.
import crc
import server/scenarios { now, write_bytes_until }

pub data Phone {
  connection: Text,
  unread: List<u8> = [],
  lines: List<Text> = [],  // all but the pieces' headers
  film: List<u8> = [],
  // For each piece since the last `playing` line: its time in ms after that line, and its end.
  arrivals: List<(Int, Int)> = [],
  started: Int = 0,
  is_closed: Bool = false,
}

pub fn Phone.new(connection: Str) -> Phone { Phone { connection } }

pub fn Phone.send(edit self, text: Str, listen_for: Duration) {
  var seen = 0
  connection = @connection
  reply = write_bytes_until(connection, text, listen_for, so_far => {
    @receive(so_far.bytes()[seen..])
    seen = so_far.bytes().size
    false
  })

  @receive(reply.bytes()[seen..])
  @is_closed = reply.is_closed()
}

fn Phone.receive(edit self, bytes: [u8]) {
  @unread.extend(bytes)
  while @unread.find('\n') is some(line_end) {
    line = @unread[..line_end].utf8_lossy()
    var end = line_end + 1
    if line.words().list() is ["piece", offset, size, checksum] {
      end += size.to_int() else panic("a piece has no size")
      if end > @unread.size { return }
      piece = @unread[line_end + 1..end]
      expect offset.to_int() == @film.size
      expect checksum == crc.crc32(0, piece).hex(8)
      @film.extend(piece)

      // A scene's read takes a millisecond or two of its own, so this rounds to the nearest 10.
      @arrivals.push(((now() - @started + 5) / 10 * 10, @film.size))
    } else {
      if line.starts_with("playing ") {
        @started = now()
        @arrivals.clear()
      }

      @lines.push(line)
    }

    @unread.remove_range(0, end)
  }
}
