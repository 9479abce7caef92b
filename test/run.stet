// Tries the built server on real sockets and a real clock, with the largest films that it accepts
// and many viewers at once.
//
// This runs in an empty folder, with the program's path in PROGRAM and a free port in PORT.
import crc
import exec
import io
import net
import settings
import tasks
import server/listener { Connection }

const most_frames = 1_000_000
const crowd_size = 40
const backlog_pages = 24  // 216 KB, which is over a receive buffer but within a send buffer.
const short_frame_size = 1000
const short_film_size = 50 * short_frame_size

// What a connection does. All of them run at once.
type Scenario = largest_films | behind_backlog | largest_links | full_hold | short_film

fn main() {
  program = Env.get("PROGRAM") else panic("PROGRAM isn't set")
  port = settings.port("PORT") else panic("PORT isn't set")
  save_films()

  command = exec.any_program(program, ["--listen", "127.0.0.1:{port}", "--films", "films"])
  :started(server) = exec.start(command, exec.Start { output: :pipe, error: :inherit })
    else panic("the server didn't start")
  if Exec.stream(server, :output)?.next() is none { panic("the server didn't start") }

  var scenarios: List<Scenario> = [:largest_films, :behind_backlog, :largest_links, :full_hold]
  scenarios.grow_by(crowd_size, :short_film)
  _ = tasks.map(scenarios, scenario => {
    socket = net.connect("127.0.0.1", port)
    var connection = listener.wrap_outgoing(socket.id(), 60s)
    match scenario {
      :largest_films => try_largest_films(edit connection)
      :behind_backlog => watch_behind_backlog(edit connection)
      :largest_links => try_largest_links(edit connection)
      :full_hold => fill_during_hold(edit connection)
      :short_film => watch_short_film(edit connection)
    }
  })

  if exec.stop(server, :term, 10s) is not :exited(0) { panic("the server didn't stop cleanly") }
}

fn save_films() {
  io.make_folders("films")
  io.save("films/largest.film", "fps 1\n" + "10000000\n".repeat(most_frames))
  io.save("films/steps.film", "fps 1\n" + "1400\n".repeat(most_frames))
  io.save("films/short.film", "fps 25\n" + "{short_frame_size}\n".repeat(50))

  // Each frame is smaller than the last, so the curve has a corner at every one.
  var falling = "fps 1\n"
  for frame in 0..most_frames { falling.add("{most_frames - frame}\n") }
  io.save("films/falling.film", falling)
}

fn try_largest_films(edit connection: Connection) {
  connection.send("plan largest speed=100000000 buffer=1000000000 delay=1000000000000\n")
  expect_line(edit connection, "plan shortest=100 delay=1000000000000 peak=9999010 points=3")
  expect_line(edit connection, "point 0 0")
  expect_line(edit connection, "point 1000000000000 1000000000")
  expect_line(edit connection, "point 1000999999000 10000000000000")

  connection.send("plan largest speed=9999009 buffer=1000000000\n")
  expect_line(edit connection, "refused frame=998991 reason=too-slow")

  connection.send("plan falling speed=100000000 buffer=1000000000\n")
  expect_line(edit connection, "plan shortest=10 delay=10 peak=100000000 points=1000001")
  for _ in 0..most_frames { _ = read_line(edit connection) }
  expect_line(edit connection, "point 999999010 500000500000")
}

fn try_largest_links(edit connection: Connection) {
  started = Clock.monotonic()
  connection.send("plan largest link=100000000 buffer=1000000000\n")
  expect_line(edit connection, "plan shortest=108 delay=108 peak=99208334 points=5")
  for _ in 0..4 { _ = read_line(edit connection) }
  expect_line(edit connection, "point 999999108 10000000000000")

  connection.send("plan largest link=10000000 buffer=1000000000\n")
  expect_line(
    edit connection,
    "refused frame=1485 reason=too-slow needs-link=10713226 needs-buffer=none",
  )
  if Clock.monotonic() - started > 10s { panic("the largest film took too long on a link") }

  // Each piece has to wait for room, so the curve has two corners for each frame. One such plan is
  // still being held while another is made.
  fields = "steps link=3000 jitter=250 buffer=1400"
  connection.send("play {fields} delay=1000000000\n")
  expect_line(edit connection, "playing shortest=750 delay=1000000000 peak=3000 from=0")
  _ = read_line(edit connection)
  _ = connection.read_exact(1400)
  connection.send("hold frame={most_frames}\nhold frame={most_frames - 1}\nplan {fields}\n")
  expect_line(edit connection, "error bad-frame min=0 max=999999")
  expect_line(edit connection, "holding sent=1400")
  expect_line(edit connection, "plan shortest=750 delay=750 peak=3000 points=2000000")
  for _ in 1..2 * most_frames { _ = read_line(edit connection) }
  expect_line(edit connection, "point 999999500 1400000000")
}

// The film plays for two seconds. Each piece is one frame, and leaves as the one before it plays.
fn watch_short_film(edit connection: Connection) {
  started = Clock.monotonic()
  var have = 0
  while have < short_film_size {
    position = "frame={have / short_frame_size} have={have}"
    connection.send("play short speed=25000 buffer=8000 {position}\n")
    expect_line(edit connection, "playing shortest=40 delay=40 peak=25000 from={have}")
    have = receive_pieces(edit connection, have, started)
  }
}

// The sizes are more than this side's system will hold, so the film has to wait until they're read.
fn watch_behind_backlog(edit connection: Connection) {
  connection.send("sizes largest\n".repeat(backlog_pages) + "play short speed=25000 buffer=8000\n")
  connection.flush()
  _ = tasks.sleep(500ms)

  started = Clock.monotonic()
  for _ in 0..backlog_pages { _ = connection.read_line(10_000) }
  expect_line(edit connection, "playing shortest=40 delay=40 peak=25000 from=0")
  _ = receive_pieces(edit connection, 0, started)
}

// The viewer holds at once, so eight frames come and then no more. If a busy machine stalls the
// server, they start again.
fn fill_during_hold(edit connection: Connection) {
  start = "play short speed=25000 buffer=8000\nhold frame=0\n"
  connection.send(start)
  var have = 0
  while have < 8000 {
    line = read_line(edit connection)
    if line == "stalled sent={have}" {
      connection.send(start)
      have = 0
    } else if line.starts_with("piece {have} {short_frame_size} ") {
      have += connection.read_exact(short_frame_size).size
    } else if line.cut(' ').0 is not "playing" | "holding" {
      panic("got {line} during a hold")
    }
  }

  _ = tasks.sleep(500ms)
  connection.send("pause\n")
  expect_line(edit connection, "paused sent=8000")
}

// Returns how much of the film has come. A busy machine may stall the server before the end.
fn receive_pieces(edit connection: Connection, from: Int, started: MonotonicTime) -> Int {
  var have = from
  loop {
    line = read_line(edit connection)
    if line == "done sent={short_film_size}" and have == short_film_size { return have }
    if line == "stalled sent={have}" { return have }

    bytes = connection.read_exact(short_frame_size)
    expected = "piece {have} {short_frame_size} {crc.crc32(0, bytes).hex(8)}"
    if line != expected { panic("expected {expected}, but got {line}") }
    if Clock.monotonic() - started < 40ms * (have / short_frame_size) { panic("a piece was early") }
    have += short_frame_size
  }
}

fn read_line(edit connection: Connection) -> Text { connection.read_line(256).utf8_lossy() }

fn expect_line(edit connection: Connection, expected: Str) {
  line = read_line(edit connection)
  if line != expected { panic("expected {expected}, but got {line}") }
}
