// Tries the built server with little memory, which the simulated one never runs short of.
//
// This runs in an empty folder, with the program's path in PROGRAM.
import exec
import io
import net
import server/listener { Connection }

const patience = 20s  // The server itself gives up on a request after waiting 30 s for memory.

// Each piece has to wait for room, so the curve has two corners for each frame.
const largest_plan = "steps link=3000 jitter=250 buffer=1400"
const largest_reply = "playing shortest=750 delay=750 peak=3000 from=0"

fn main() {
  save_steps("longest", 1_000_000)
  save_steps("long", 150_000)
  for folder in ["longest", "short"] {
    save_film(folder, "d", "1400\n".repeat(6))
    save_film(folder, "h", "700 700\n")
  }

  watch_with_least_memory()
  carry_on_when_full()
  carry_on_beside_four_others()
  start_only_if_playable()
  name_the_films_that_are_too_long()
  start_with_an_empty_folder()
}

fn save_film(folder: Str, name: Str, sizes: Str) {
  io.make_folders("films/{folder}")
  io.save("films/{folder}/{name}.film", "fps 1\n{sizes}", durable: false)
}

fn save_steps(folder: Str, frames: Size) { save_film(folder, "steps", "1400\n".repeat(frames)) }

fn carry_on_beside_four_others() {
  server = Server.start("longest", memory: 512 << 20)
  var viewers = List.filled_by(5, _ => server.connect())
  for edit viewer in viewers { viewer.expect_reply("play {largest_plan}", largest_reply) }

  viewers[0].expect_reply(
    "play {largest_plan} frame=1",
    "playing shortest=750 delay=750 peak=3000 from=1400",
  )
  for edit viewer in viewers {
    reply = viewer.ask("pause")
    if not reply.starts_with("paused sent=") and not viewer.has_stalled { panic("a film stopped") }
  }
}

// Whatever a viewer is doing, a `play` gets the reply that it would after a `pause`, even when
// there's no memory for one more viewer.
fn carry_on_when_full() {
  server = Server.start("long", memory: 48 << 20)
  var viewers = server.fill()
  edit viewer = viewers[0]
  for doing in ["", "hold frame=0", "hold frame=9000", "sizes steps frame=149999"] {
    for fields in [
      "{largest_plan} frame=1",
      "{largest_plan} frame=1 have=2800 delay=5000",
      "steps link=100 jitter=250 buffer=1400",
      "steps link=3000 buffer=1400 frame=2",
      "steps speed=1400 buffer=2800 frame=3",
    ] {
      _ = viewer.ask("pause")
      after_pause = viewer.ask("play {fields}")

      _ = viewer.ask("pause")
      viewer.expect_reply("play {largest_plan}", largest_reply)
      if not doing.is_empty() { _ = viewer.ask(doing) }
      viewer.expect_reply("play {fields}", after_pause)
    }
  }
}

fn start_only_if_playable() {
  for megabytes in [128, 256] {
    server = Server.start("longest", megabytes << 20) catch Stopped { log } {
      if not log.contains(" for steps ") { panic("it only said {log}") }
      continue
    }

    var viewer = server.connect()
    viewer.expect_reply("play {largest_plan}", largest_reply)
  }

  // Each of these is enough.
  for (folder, megabytes, fields, reply) in [
    ("long", 41, largest_plan, largest_reply),
    ("long", 64, largest_plan, largest_reply),
    ("longest", 256, largest_plan, largest_reply),
    ("longest", 512, largest_plan, largest_reply),
    ("short", 128, "d link=1500 buffer=1400", "playing shortest=1000 delay=1000 peak=1500 from=0"),
    ("short", 128, "h link=1500 buffer=1400", "playing shortest=1000 delay=1000 peak=1500 from=0"),
  ] {
    server = Server.start(folder, megabytes << 20)
    var viewer = server.connect()
    viewer.expect_reply("play {fields}", reply)
  }
}

fn name_the_films_that_are_too_long() {
  for (name, frames) in [("a", 200_000), ("b", 300_000), ("d", 6)] {
    save_film("mixed", name, "1400\n".repeat(frames))
  }

  server = Server.start("mixed", memory: 32 << 20) catch Stopped { log } {
    if not log.contains(` for "b, a" `) { panic("it said {log}") }
    return
  }

  panic("the server is listening on {server.port}, without the memory for its films")
}

fn start_with_an_empty_folder() {
  io.make_folders("films/empty")
  server = Server.start("empty", memory: 32 << 20)
  var viewer = server.connect()
  viewer.expect_reply("films", "films 0")
}

// With the least memory that it starts in, a server answers all that a lone viewer can ask. A
// list has the most room to spare when its size is just over a power of two.
fn watch_with_least_memory() {
  frames = (1 << 17) + 1
  save_steps("even", frames)
  save_film("falling", "steps", List.filled_by(frames, i => "{frames - i}\n").join(""))

  // In these two, the films themselves take most of the memory.
  for (folder, film_frames, count) in [("crowded", 20_000, 60), ("packed", 1000, 1500)] {
    save_steps(folder, film_frames)
    for i in 1..count { save_film(folder, "{i}", "1\n".repeat(film_frames)) }
  }

  requests = [
    largest_plan,
    "steps link=100 jitter=250 buffer=1400",
    "steps speed=1400 buffer=2800",
    "steps speed=200000 buffer=1000000000",
    "steps link=200000 jitter=1 buffer=1000000000",
  ]
  for folder in ["even", "falling", "crowded", "packed"] {
    server = start_with_least_memory(folder)
    var viewer = server.connect()
    for played in requests {
      viewer.expect_answer("play {played}")
      for planned in requests { viewer.expect_answer("plan {planned}") }
    }
  }
}

// Finds that to within 64 KB. No Stet program starts with under 16 MB.
fn start_with_least_memory(folder: Str) -> Server {
  var low = 16 << 20, high = 64 << 20, server = Server.start(folder, high)
  while high - low > 64 << 10 {
    middle = (low + high) / 2
    server = Server.start(folder, middle) catch Stopped(_) {
      low = middle
      continue
    }

    high = middle
  }

  server
}

// The server stopped with exit code 1, and never said that it was listening.
data Stopped { log: Text }

// Dropping this kills the server.
unique type Server { child: exec.Child, port: net.Port }

fn Server.start(folder: Str, memory: Int) -> Server {
  program = Env.get("PROGRAM") else panic("PROGRAM isn't set")
  command = exec.any_program(program, ["--listen", "127.0.0.1:0", "--films", "films/{folder}"])
  limit = exec.any_env("STET_MEMORY", "{memory}")
  options = exec.Start { output: :pipe, error: :pipe, settings: [limit] }
  :started(child) = exec.start(command, options) else panic("the server didn't start")
  output = Exec.stream(child, :output)?.next() else {
    var log = ""
    while Exec.stream(child, :error)?.next() is some(bytes) { log.add(bytes.utf8_lossy()) }
    if exec.wait_for_end(child) is not :exited(1) { panic("the server crashed: {log}") }
    fail Stopped { log }
  }

  port = output.trim().cut(':').1?.to_int() else panic("the server gave no port")
  Server { child, port: net.Port.of(port) else panic("the server gave no port") }
}

fn Server.connect(self) -> Viewer {
  socket = net.connect("127.0.0.1", @port)
  connection = listener.wrap_outgoing(socket.id(), patience)
  Viewer { socket, connection }
}

// Adds viewers of the largest plan until one has to wait for memory, and returns the others.
fn Server.fill(self) -> List<Viewer> {
  var viewers = List<Viewer>()
  loop {
    var viewer = @connect()
    viewer.connection.idle_timeout = 2s
    viewer.connection.send("play {largest_plan}\n")
    reply = viewer.connection.read_line(256) catch :idle { return viewers }
    if reply != largest_reply.bytes { panic("the server ran out of places before memory") }
    viewer.connection.idle_timeout = patience
    viewers.push(viewer)
  }
}

// A busy machine may stall the server, which ends the film.
unique type Viewer { socket: net.Conn, connection: Connection, has_stalled: Bool = false }

// Returns the first line of the reply, and skips any film that comes before it.
fn Viewer.ask(edit self, command: Str) -> Text {
  @connection.send("{command}\n")
  loop {
    line = (@connection.read_line(256) catch _ { panic("{command} got no reply") }).utf8_lossy()
    match line.words().list() {
      ["piece", _, size, _] => _ = @connection.read_exact(size.to_int() else panic("no size"))
      ["stalled", _] => @has_stalled = true
      else => return line
    }
  }
}

fn Viewer.expect_reply(edit self, command: Str, expected: Str) {
  reply = @ask(command)
  if reply != expected { panic("{command} got {reply}, and not {expected}") }
}

// Reads all of the reply, which may be a refusal.
fn Viewer.expect_answer(edit self, command: Str) {
  reply = @ask(command)
  match reply.words().list() {
    ["plan", _, _, _, points] => {
      for _ in 0..(points.trim_prefix("points=").to_int() else panic("no count")) {
        if not @connection.read_line(256).starts_with("point ") { panic("{command} was cut short") }
      }
    }
    ["playing" | "refused", ..] => {}
    else => panic("{command} got {reply}")
  }
}
