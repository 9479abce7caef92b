// Serves one film on a network that takes no time. A scene only sees what has arrived when the
// server goes quiet, but these tests see each piece in the millisecond that it leaves.
import crc
import fake_net
import net
import tasks
import server/fakes
import server/listener { Connection }
import ./catalog { Catalog }
import ./film { Film }
import ./footage { Footage }
import ./talk

// How long `playing` may take once a backlog has cleared, which the server looks at every 10 ms.
pub const after_backlog = 11ms

const port = 9000
const max_reply_size = 10_000
const never_woken = tasks.Notify.new()

// The film is called `film`. The server's sends wait once `in_transit` bytes are unread.
pub fn with_film(film: Frozen<Film>, in_transit: Int, sigterm_ms: Int = 1 << 53, scenario: fn()) {
  fake_net.Network.set_faults(fake_net.Faults { ..fake_net.no_faults, buffer_bytes: in_transit })
  tasks.cancel_when(
    () => {
      _ = tasks.sleep(1ms)
      scenario()
    },
    () => serve(Map.of_pairs([("film", film)]), sigterm_ms),
  )
}

// How many bytes have reached the phone on its latest connection.
pub shared port Arrived = Tally { total, add, reset }

pub type Tally { pub bytes: Int = 0 }

fn Tally.total(self) -> Int { @bytes }

fn Tally.add(edit self, bytes: Int) { @bytes += bytes }

fn Tally.reset(edit self) { @bytes = 0 }

// The fake network never reports a backlog. Here a message is acknowledged when the phone takes it.
type AcknowledgingNet {}

AcknowledgingNet is net.Net {
  fn unacked_bytes(self, c: net.Conn) -> Int { max(net.Net.bytes_written(c) - Arrived.total(), 0) }

  forward listen,
    listen_as,
    accept,
    connect,
    connect_public,
    read,
    write,
    write_pieces,
    write_counted,
    read_some,
    peek,
    write_some,
    wait_for_any,
    wait_for_close,
    bytes_written,
    peer_key,
    cancel_on_close,
    shutdown,
    cancel_holder,
    close,
    reset_on_close,
    is_open,
    keep_open,
    attach_to_task
}

fn serve(films: Catalog, sigterm_ms: Int) {
  with net.Signal = fakes.FakeSignal { at_ms: sigterm_ms }, net.Net = AcknowledgingNet {} {
    _ = listener.serve(
      "127.0.0.1",
      port,
      talk.options(films),
      _ => {},
      connection => talk.handle_connection(edit connection, films),
      talk.send_goodbye,
    )
  }
}

pub type Message = piece(offset: Int, size: Int) | line(Text)

// A message, and when it came by the wire's clock.
pub type Timed = (Int, Message)

// A viewer's end of a connection. Like a phone's, its clock starts whenever `playing` comes.
pub unique type Wire { socket: net.Conn, connection: Connection, started: MonotonicTime }

pub fn Wire.new() -> Wire {
  Arrived.reset()
  socket = net.connect("127.0.0.1", port)
  connection = listener.wrap_outgoing(socket.id(), forever)
  Wire { socket, connection, started: Clock.monotonic() }
}

// Drops the connection for a new one. The clock runs on.
pub fn Wire.reconnect(edit self) {
  started = @started
  self = Wire()
  @started = started
}

// The time on the wire's clock, in milliseconds.
pub fn Wire.now(self) -> Int {
  elapsed = Clock.monotonic() - @started
  expect elapsed == 1ms * elapsed.ms()
  elapsed.ms()
}

pub fn Wire.send(edit self, line: Str) {
  @connection.send("{line}\n")
  @connection.flush()
}

pub fn Wire.close_sending_side(self) { net.Net.shutdown(@socket) }

// Whether the server has sent something that hasn't reached the phone yet.
pub fn Wire.is_backed_up(self) -> Bool {
  @connection.buffered_size() > 0 or not net.read_would_block(@socket)
}

// Returns none if nothing comes in time. A piece's bytes and checksum are checked here.
pub fn Wire.next(edit self, timeout: Duration) -> Message? {
  if @connection.wait_for_input_or(never_woken, timeout, () => false) is not :input { return none }
  line = @connection.read_line(max_reply_size).utf8_lossy()
  Arrived.add(line.size + 1)
  if line.starts_with("playing ") { @started = Clock.monotonic() }
  ["piece", offset, size, checksum] = line.words().list() else return :line(line)
  bytes = @connection.read_exact(number(size))
  Arrived.add(bytes.size)
  expect bytes == Footage("film").read(number(offset), bytes.size)
  expect checksum == crc.crc32(0, bytes).hex(8)
  :piece(number(offset), bytes.size)
}

// Returns none if nothing comes by this time on the wire's clock.
pub fn Wire.next_by(edit self, time: Int) -> Timed? {
  message = try @next(1ms * (time - @now()))
  (@now(), message)
}

// Returns all that comes by this time on the wire's clock.
pub fn Wire.listen_until(edit self, time: Int) -> List<Timed> {
  var heard = List<Timed>()
  while @next_by(time) is some(timed) { heard.push(timed) }
  heard
}

// Returns the reply, which has to be the next thing that comes.
pub fn Wire.ask(edit self, command: Str) -> Text {
  @send(command)
  some(:line(reply)) = @next(1ms) else panic("there's no reply")
  reply
}

// Returns the next reply, and all that came ahead of it: the film's pieces, its `done` or
// `stalled`, and any pages of sizes.
pub fn Wire.skip_to_reply(edit self, timeout: Duration) -> (Text, List<Timed>) {
  var ahead = List<Timed>()
  loop {
    message = @next(timeout) else panic("there's no reply")
    if message is :line(line) and line.cut(' ').0 is not "done" | "stalled" | "sizes" {
      return (line, ahead)
    }

    ahead.push((@now(), message))
  }
}

fn number(word: Str) -> Int { word.to_int() else panic("{word} isn't a number") }
