import fake_net
import ./film { Film }
import ./wire { Message, Wire, with_film }

with fake_net

// A piece of 1,000 bytes is due every 100 ms, and the network has room for just one. The scenario
// starts once the first has come.
fn with_steady_film(scenario: fn(edit Wire)) {
  with_film(Frozen.of(Film(10, List.filled(50, 1000))), 1100, () => {
    var wire = Wire()
    wire.send("play film speed=10000 buffer=20000")
    expect wire.next(1s) == :line("playing shortest=100 delay=100 peak=10000 from=0")
    expect wire.next(1s) == :piece(0, 1000)
    scenario(edit wire)
  })
}

// While the phone isn't reading, the send at 200 ms waits, and holds up the piece due at 300 ms.
fn with_late_piece(lateness: Duration, scenario: fn(edit Wire)) {
  with_steady_film(wire => {
    _ = tasks.sleep(300ms + lateness)
    expect wire.next(1s) == :piece(1000, 1000) and wire.next(1s) == :piece(2000, 1000)
    scenario(edit wire)
  })
}

test "a server that's a second behind catches up, and then keeps to the plan" {
  with_late_piece(1s, wire => {
    resumed = Clock.monotonic()
    for piece in 3..50 {
      expect wire.next(1s) == :piece(1000 * piece, 1000)
      expect Clock.monotonic() - resumed == 100ms * max(piece - 13, 0)
    }

    expect wire.next(1s) == :line("done sent=50000")
  })
}

test "a server that's over a second behind says so, and sends no more" {
  with_late_piece(each(1001ms, 15s, 59s), wire => {
    expect wire.next(1s) == :line("stalled sent=3000")
    expect wire.next(30s) is none
  })
}

test "a send that can't go out for a minute closes the connection" {
  with_steady_film(wire => {
    _ = tasks.sleep(61s)
    expect wire.next(1s) fails :aborted
  })
}

test "a viewer who closes their sending side gets no more of the film" {
  with_steady_film(wire => {
    wire.close_sending_side()
    expect wire.next(1s) fails :closed
  })
}

test "other commands are answered between pieces, and can't starve the film" {
  with_steady_film(wire => {
    // The server is behind when these arrive, so a piece is due before each of them.
    _ = tasks.sleep(700ms)
    wire.send("films\nsizes film frame=49\nplan film speed=10000 buffer=1000 frame=49")
    expect List.filled_by(12, _ => wire.next(1s) else panic("the server went quiet")) == [
      :piece(1000, 1000),
      :piece(2000, 1000),
      :piece(3000, 1000),
      :line("films 1"),
      :line("film film fps=10 frames=50 bytes=50000"),
      :piece(4000, 1000),
      :line("sizes 1000"),
      :piece(5000, 1000),
      :line("plan shortest=100 delay=100 peak=10000 points=2"),
      :line("point 0 49000"),
      :line("point 100 50000"),
      :piece(6000, 1000),
    ]
  })
}

test "a new plan that waits behind an outage's backlog doesn't overflow the phone" {
  with_film(Frozen.of(Film(10, List.filled(50, 1000))), 100_000, () => {
    var wire = Wire()
    playing: Message = :line("playing shortest=100 delay=100 peak=10000 from=0")
    wire.send("play film speed=10000 buffer=2000")
    expect wire.next(1s) == playing

    // The old plan's pieces pile up in the outage, and then take a second to cross the link.
    _ = tasks.sleep(2050ms)
    wire.send("play film speed=10000 buffer=2000")
    _ = tasks.sleep(1s)
    for piece in 0..21 { expect wire.next(1s) == :piece(1000 * piece, 1000) }

    expect wire.next(1s) == playing
    started = Clock.monotonic()
    for piece in 0..50 {
      expect wire.next(1s) == :piece(1000 * piece, 1000)
      expect Clock.monotonic() - started == 100ms * piece
    }
  })
}
