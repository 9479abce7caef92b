// Tries the built server on real sockets, with the largest film that it accepts.
//
// This runs in an empty folder, with the program's path in PROGRAM and a free port in PORT.
import exec
import io
import net
import settings
import server/listener

const frame_count = 1_000_000

fn main() {
  program = Env.get("PROGRAM") else panic("PROGRAM isn't set")
  port = settings.port("PORT") else panic("PORT isn't set")
  io.make_folders("films")
  io.save("films/largest.film", "fps 1\n" + "10000000\n".repeat(frame_count))

  command = exec.any_program(program, ["--listen", "127.0.0.1:{port}", "--films", "films"])
  :started(server) = exec.start(command, exec.Start { output: :pipe, error: :inherit })
    else panic("the server didn't start")
  if Exec.stream(server, :output)?.next() is none { panic("the server didn't start") }

  socket = net.connect("127.0.0.1", port)
  var connection = listener.wrap_outgoing(socket.id(), 60s)
  connection.send("films\n")
  expect_line(edit connection, "films 1")
  expect_line(edit connection, "film largest fps=1 frames=1000000 bytes=10000000000000")

  if exec.stop(server, :term, 10s) is not :exited(0) { panic("the server didn't stop cleanly") }
}

fn expect_line(edit connection: listener.Connection, expected: Str) {
  line = connection.read_line(256).utf8_lossy()
  if line != expected { panic("expected {expected}, but got {line}") }
}
