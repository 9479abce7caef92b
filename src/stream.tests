// When each piece leaves, on a connection that's slow, backed up or closing. Times are on the
// wire's clock.
import fake_net
import tasks
import ./film { Film }
import ./wire { Arrived, Message, Tally, Timed, Wire, after_backlog, with_film }

with fake_net, Arrived = Tally {}

// A piece of 1,000 bytes is due every 100 ms.
fn steady_film() -> Frozen<Film> { Frozen.of(Film(10, List.filled(50, 1000))) }

const first_reply: Message = :line("playing shortest=100 delay=100 peak=10000 from=0")

// The steady film from this piece on, and its `done`.
fn rest_of_film(first: Int, time_of: fn(Int) -> Int) -> List<Timed> {
  var rest = List<Timed>()
  for piece in first..50 { rest.push((time_of(piece), :piece(1000 * piece, 1000))) }
  rest + [(time_of(49), Message.line("done sent=50000"))]
}

// The network has room for just one piece. The scenario starts once the first has come.
fn with_steady_film(scenario: fn(edit Wire)) {
  with_film(steady_film(), 1100, () => {
    var wire = Wire()
    wire.send("play film speed=10000 buffer=20000")
    expect wire.next(1s) == first_reply
    expect wire.next(1s) == :piece(0, 1000)
    scenario(edit wire)
  })
}

// While the phone isn't reading, the send at 200 ms waits, and holds up the piece due at 300 ms.
fn with_late_piece(lateness: Duration, scenario: fn(edit Wire)) {
  with_steady_film(wire => {
    _ = tasks.sleep(300ms + lateness)
    expect wire.next(1s) == :piece(1000, 1000) and wire.next(1s) == :piece(2000, 1000)
    scenario(edit wire)
  })
}

test "a server that's a second behind catches up, and then keeps to the plan" {
  with_late_piece(1s, wire => {
    expect wire.listen_until(9000) == rest_of_film(3, piece => max(100 * piece, 1300))
  })
}

test "a server that's over a second behind says so, and sends no more" {
  with_late_piece(each(1001ms, 15s, 59s), wire => {
    expect wire.next(1s) == :line("stalled sent=3000")
    expect wire.next(30s) is none
  })
}

test "a send that can't go out for a minute closes the connection" {
  with_steady_film(wire => {
    _ = tasks.sleep(61s)
    expect wire.next(1s) fails :aborted
  })
}

test "a viewer who closes their sending side gets no more of the film" {
  with_steady_film(wire => {
    wire.close_sending_side()
    expect wire.next(1s) fails :closed
  })
}

test "other commands are answered between pieces, and can't starve the film" {
  with_steady_film(wire => {
    // The server is behind when these arrive, so a piece is due before each of them.
    _ = tasks.sleep(700ms)
    wire.send("films\nsizes film frame=49\nplan film speed=10000 buffer=1000 frame=49")
    expect List.filled_by(12, _ => wire.next(1s) else panic("the server went quiet")) == [
      :piece(1000, 1000),
      :piece(2000, 1000),
      :piece(3000, 1000),
      :line("films 1"),
      :line("film film fps=10 frames=50 bytes=50000"),
      :piece(4000, 1000),
      :line("sizes 1000"),
      :piece(5000, 1000),
      :line("plan shortest=100 delay=100 peak=10000 points=2"),
      :line("point 0 49000"),
      :line("point 100 50000"),
      :piece(6000, 1000),
    ]
  })
}

// The phone asks for a new plan after an outage, in which 21 pieces have piled up.
fn with_backlog(sigterm_ms: Int = 1 << 53, scenario: fn(edit Wire)) {
  with_film(steady_film(), 100_000, sigterm_ms, () => {
    var wire = Wire()
    wire.send("play film speed=10000 buffer=2000")
    expect wire.next(1s) == first_reply
    _ = tasks.sleep(2050ms)
    wire.send("play film speed=10000 buffer=2000")
    scenario(edit wire)
  })
}

fn receive_backlog(edit wire: Wire, time_per_piece: Duration = 0s) {
  for piece in 0..21 {
    _ = tasks.sleep(time_per_piece)
    message = wire.next(1s)
    expect message == :piece(1000 * piece, 1000)
  }
}

test "a new plan that waits behind an outage's backlog doesn't overflow the phone" {
  time_per_piece = each(50ms, 59s)
  with_backlog(wire => {
    receive_backlog(edit wire, time_per_piece)
    expect wire.next(after_backlog) == first_reply
    expect wire.listen_until(9000) == rest_of_film(0, piece => 100 * piece)
  })
}

test "after an outage, a new connection gets its plan at once, and none of the backlog" {
  with_backlog(wire => {
    wire.reconnect()
    expect wire.ask("play film speed=10000 buffer=2000 frame=5")
      == "playing shortest=100 delay=100 peak=10000 from=5000"
    expect wire.listen_until(9000) == rest_of_film(5, piece => 100 * (piece - 5))
  })
}

test "a backlog that doesn't move for a minute closes the connection" {
  with_backlog(wire => {
    _ = tasks.sleep(61s)
    expect receive_backlog(edit wire) fails :aborted
  })
}

test "a viewer who closes their sending side behind a backlog gets no new plan" {
  with_backlog(wire => {
    wire.close_sending_side()
    _ = tasks.sleep(1s)
    receive_backlog(edit wire)
    expect wire.next(1s) fails :closed
  })
}

test "a shutdown doesn't wait for a backlog" {
  with_backlog(sigterm_ms: 3000, wire => {
    _ = tasks.sleep(1s)
    receive_backlog(edit wire)
    expect wire.next(1s) == :line("bye shutting-down")
  })
}

test "a link's pieces each leave in the millisecond in which the curve begins them" {
  with_film(Frozen.of(Film(1, [1400, 1400, 4200, 1400])), 5000, () => {
    var wire = Wire()
    expect wire.ask("play film link=3000 jitter=250 buffer=5600 frame=2 have=3500")
      == "playing shortest=1517 delay=1517 peak=3000 from=3500"
    expect wire.listen_until(9000) == [
      (0, :piece(3500, 700)),
      (266, :piece(4200, 1400)),
      (766, :piece(5600, 1400)),
      (1267, :piece(7000, 1400)),
      (1267, :line("done sent=8400")),
    ]
  })
}
