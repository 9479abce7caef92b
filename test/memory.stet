// Tries the built server with little memory, which the simulated one never runs short of.
//
// This runs in an empty folder, with the program's path in PROGRAM.
import exec
import io
import net
import server/listener { Connection }

const patience = 20s  // The server itself gives up on a request after waiting 30 s for memory.

// Each piece has to wait for room, so the curve has two corners for each frame.
const largest_plan = "steps link=3000 jitter=250 buffer=1400"

fn main() {
  save_steps("longest", 1_000_000)
  carry_on_beside_four_others()
}

fn save_steps(folder: Path, frames: Size) {
  io.make_folders(folder)
  io.save("{folder}/steps.film", "fps 1\n" + "1400\n".repeat(frames))
}

fn carry_on_beside_four_others() {
  server = Server.start("longest", megabytes: 512)
  var viewers = List.filled_by(5, _ => server.connect())
  for edit viewer in viewers {
    viewer.expect_reply("play {largest_plan}", "playing shortest=750 delay=750 peak=3000 from=0")
  }

  viewers[0].expect_reply(
    "play {largest_plan} frame=1",
    "playing shortest=750 delay=750 peak=3000 from=1400",
  )
  for edit viewer in viewers {
    reply = viewer.ask("pause")
    if not reply.starts_with("paused sent=") and not viewer.has_stalled { panic("a film stopped") }
  }
}

// Dropping this kills the server.
unique type Server { child: exec.Child, port: net.Port }

fn Server.start(folder: Str, megabytes: Int) -> Server {
  program = Env.get("PROGRAM") else panic("PROGRAM isn't set")
  command = exec.any_program(program, ["--listen", "127.0.0.1:0", "--films", folder])
  limit = exec.any_env("STET_MEMORY", "{megabytes}M")
  :started(child) = exec.start(command, exec.Start { output: :pipe, settings: [limit] })
    else panic("the server didn't start")
  output = Exec.stream(child, :output)?.next() else panic("the server didn't start")
  port = output.trim().cut(':').1?.to_int() else panic("the server gave no port")
  Server { child, port: net.Port.of(port) else panic("the server gave no port") }
}

fn Server.connect(self) -> Viewer {
  socket = net.connect("127.0.0.1", @port)
  connection = listener.wrap_outgoing(socket.id(), patience)
  Viewer { socket, connection }
}

// A busy machine may stall the server, which ends the film.
unique type Viewer { socket: net.Conn, connection: Connection, has_stalled: Bool = false }

// Returns the first line of the reply, and skips any film that comes before it.
fn Viewer.ask(edit self, command: Str) -> Text {
  @connection.send("{command}\n")
  loop {
    line = (@connection.read_line(256) catch _ { panic("{command} got no reply") }).utf8_lossy()
    match line.words().list() {
      ["piece", _, size, _] => _ = @connection.read_exact(size.to_int() else panic("no size"))
      ["stalled", _] => @has_stalled = true
      else => return line
    }
  }
}

fn Viewer.expect_reply(edit self, command: Str, expected: Str) {
  reply = @ask(command)
  if reply != expected { panic("{command} got {reply}, and not {expected}") }
}
