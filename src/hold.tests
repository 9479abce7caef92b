// A viewer pauses with `hold`. These tests see each piece in the millisecond that it leaves.
import fake_net
import ./film { Film }
import ./link_model { LinkCase, LinkModel }
import ./model { Model }
import ./wire { Arrived, Message, Tally, Timed, Wire, after_backlog, with_film }

with fake_net, Arrived = Tally {}

// The film has six frames of 1,400 bytes, at one a second.
fn with_wire(scenario: fn(edit Wire)) {
  with_film(Frozen.of(Film(1, List.filled(6, 1400))), 5000, () => {
    var wire = Wire()
    scenario(edit wire)
  })
}

// These frames' pieces, each at its time in a plan that sends one a second from frame 0.
fn pieces(frames: [Int]) -> List<Timed> {
  frames.map(frame => (1000 * frame, Message.piece(1400 * frame, 1400)))
}

fn done_at(time: Int) -> List<Timed> { [(time, :line("done sent=8400"))] }

// The scenario starts as the viewer has held at frame 1, at 1500 ms.
fn with_hold(buffer: Int, scenario: fn(edit Wire)) {
  (capacity, peak) = each(("link=1500", 1500), ("speed=1400", 1400))
  with_wire(wire => {
    expect wire.ask("play film {capacity} buffer={buffer}")
      == "playing shortest=1000 delay=1000 peak={peak} from=0"
    expect wire.listen_until(1500) == pieces([0, 1])
    expect wire.ask("hold frame=1") == "holding sent=2800"
    scenario(edit wire)
  })
}

// With 7,000 bytes, the rest of the film only just fits.
test "the film keeps coming during a hold, at the plan's times" {
  with_hold(buffer: each(8400, 7000), wire => {
    expect wire.listen_until(9000) == pieces([2, 3, 4, 5]) + done_at(5000)
    expect wire.ask("hold frame=1") == "holding"
    expect wire.ask("play film link=1500 buffer=8400 frame=1 have=8400")
      == "playing shortest=0 delay=0 peak=0 from=8400"
    expect wire.listen_until(9000) == done_at(0)
  })
}

test "another hold is answered in the same way, and the pieces go on" {
  with_hold(buffer: 8400, wire => {
    expect wire.listen_until(2500) == pieces([2])
    expect wire.ask("hold frame=1") == "holding sent=4200"
    expect wire.listen_until(9000) == pieces([3, 4, 5]) + done_at(5000)
  })
}

test "a pause ends a hold, and another hold doesn't bring the film back" {
  with_hold(buffer: 8400, wire => {
    expect wire.listen_until(3500) == pieces([2, 3])
    expect wire.ask("pause") == "paused sent=5600"
    expect wire.listen_until(4200).is_empty()
    expect wire.ask("hold frame=1") == "holding"
    expect wire.listen_until(30_000).is_empty()
  })
}

test "a play ends a hold, and is planned from what the phone has" {
  with_hold(buffer: 8400, wire => {
    expect wire.listen_until(3500) == pieces([2, 3])
    expect wire.ask("play film link=1500 buffer=8400 frame=1 have=5600")
      == "playing shortest=0 delay=0 peak=750 from=5600"
    expect wire.listen_until(9000)
      == [(0, :piece(5600, 1400)), (2000, :piece(7000, 1400)), (2000, :line("done sent=8400"))]
  })
}

test "a hold's frame runs from the play's first to the film's last" {
  (frame, reply) = each(
    (-1, "error bad-frame min=2 max=5"),
    (1, "error bad-frame min=2 max=5"),
    (2, "holding sent=4200"),
    (5, "holding sent=4200"),
    (6, "error bad-frame min=2 max=5"),
  )
  with_wire(wire => {
    _ = wire.ask("play film link=1500 buffer=8400 frame=2")
    expect wire.listen_until(500) == [(0, :piece(2800, 1400))]
    expect wire.ask("hold frame={frame}") == reply
    expect wire.listen_until(9000) == [
      (1000, :piece(4200, 1400)),
      (2000, :piece(5600, 1400)),
      (3000, :piece(7000, 1400)),
      (3000, :line("done sent=8400")),
    ]
  })
}

test "if nothing is being sent, any frame is held, and that doesn't affect a later play" {
  frame = each(99, 0, -1)
  with_wire(wire => {
    expect wire.ask("hold frame={frame}") == "holding"
    _ = wire.ask("play film link=1500 buffer=1400")
    expect wire.listen_until(9000) == pieces([0, 1, 2, 3, 4, 5]) + done_at(5000)
  })
}

test "a hold stops before the first piece that the phone has no room for" {
  (buffer, frames) =
    each<(Int, List<Int>)>((1400, []), (4199, [2]), (4200, [2, 3]), (6999, [2, 3, 4]))
  sent = 2800 + 1400 * frames.size
  with_hold(buffer, wire => {
    expect wire.listen_until(30_000) == pieces(frames)
    expect wire.ask("hold frame=1") == "holding sent={sent}"
    expect wire.ask("hold frame=6") == "error bad-frame min=0 max=5"
    expect wire.ask("sizes film frame=5") == "sizes 1400"
    expect wire.listen_until(60_000).is_empty()
    expect wire.ask("pause") == "paused sent={sent}"
  })
}

test "a phone that a hold has filled gets the rest of the film when it plays on" {
  with_hold(buffer: 4200, wire => {
    expect wire.listen_until(30_000) == pieces([2, 3])
    expect wire.ask("play film link=1500 buffer=4200 frame=1 have=5600")
      == "playing shortest=0 delay=0 peak=750 from=5600"
    expect wire.listen_until(9000)
      == [(0, :piece(5600, 1400)), (2000, :piece(7000, 1400)), (2000, :line("done sent=8400"))]
  })
}

test "the latest hold says how much room there is" {
  (frame, frames) = each<(Int, List<Int>)>((0, []), (2, [3, 4]))
  with_hold(buffer: 4200, wire => {
    expect wire.listen_until(2500) == pieces([2])
    expect wire.ask("hold frame={frame}") == "holding sent=4200"
    expect wire.listen_until(30_000) == pieces(frames)
  })
}

test "a piece that a later hold makes room for isn't sent early, or over a second late" {
  (time, heard) = each(
    (3500, (4000, Message.piece(5600, 1400))),
    (5000, (5000, Message.piece(5600, 1400))),
    (5001, (5001, Message.line("stalled sent=5600"))),
  )
  with_hold(buffer: 4200, wire => {
    expect wire.listen_until(time) == pieces([2, 3])
    expect wire.ask("hold frame=2") == "holding sent=5600"
    expect wire.listen_until(30_000) == [heard]
  })
}

test "a viewer may be silent during a hold, until a minute after their phone is full" {
  with_wire(wire => {
    _ = wire.ask("play film link=1500 buffer=4200 delay=300000")
    expect wire.listen_until(1) == pieces([0])
    expect wire.ask("hold frame=0") == "holding sent=1400"
    expect wire.listen_until(259_000)
      == [(100_000, :piece(1400, 1400)), (200_000, :piece(2800, 1400))]
    expect wire.next(2s) == :line("bye idle")
  })
}

test "a full phone that sends a hold with its play gets no piece" {
  (fields, peak, have) =
    each(("link=1500 buffer=1400", 1500, 1400), ("speed=1400 buffer=2800", 1120, 2800))
  with_wire(wire => {
    expect wire.ask("play film {fields} have={have}\nhold frame=0")
      == "playing shortest=0 delay=0 peak={peak} from={have}"
    expect wire.listen_until(3000) == [(0, :line("holding sent={have}"))]
    expect wire.ask("pause") == "paused sent={have}"
  })
}

test "a hold that comes with its play is answered first, and the pieces that fit follow on time" {
  with_wire(wire => {
    expect wire.ask("play film link=1500 buffer=4200 frame=1 have=2800\nhold frame=1")
      == "playing shortest=0 delay=0 peak=1500 from=2800"
    expect wire.listen_until(30_000)
      == [(0, :line("holding sent=2800")), (0, :piece(2800, 1400)), (1000, :piece(4200, 1400))]
  })
}

test "only the first hold comes with its play, and a second waits for a piece that's due" {
  with_wire(wire => {
    expect wire.ask("play film link=1500 buffer=4200 frame=1 have=2800\nhold frame=1\nhold frame=2")
      == "playing shortest=0 delay=0 peak=1500 from=2800"
    expect wire.listen_until(30_000) == [
      (0, :line("holding sent=2800")),
      (0, :piece(2800, 1400)),
      (0, :line("holding sent=4200")),
      (1000, :piece(4200, 1400)),
      (2000, :piece(5600, 1400)),
    ]
  })
}

test "a hold that comes with a refused play has nothing to hold" {
  with_wire(wire => {
    expect wire.ask("play film link=1000 buffer=1400\nhold frame=0")
      == "refused frame=1 reason=too-slow needs-link=1500 needs-buffer=4200"
    expect wire.listen_until(30_000) == [(0, :line("holding"))]
  })
}

test "a hold that comes with its play, in a line that's too long, closes the connection at once" {
  with_wire(wire => {
    expect wire.ask("play film link=1500 buffer=1400 have=1400\n" + "hold frame=0".pad_end(257))
      == "playing shortest=0 delay=0 peak=1500 from=1400"
    expect wire.next(1ms) == :line("bye bad-command")
  })
}

test "a bad hold that comes with its play is answered first, and the film plays on" {
  with_wire(wire => {
    expect wire.ask("play film link=1500 buffer=1400 have=1400\nhold frame=6")
      == "playing shortest=0 delay=0 peak=1500 from=1400"
    expect wire.listen_until(30_000)
      == [(0, Message.line("error bad-frame min=0 max=5"))]
        + List.filled_by(5, i => (1000 * i, Message.piece(1400 * (i + 1), 1400)))
        + done_at(4000)
  })
}

test "if there's nothing to send, `done` comes before the reply to a hold" {
  with_wire(wire => {
    expect wire.ask("play film link=1500 buffer=8400 frame=1 have=8400\nhold frame=1")
      == "playing shortest=0 delay=0 peak=0 from=8400"
    expect wire.listen_until(30_000) == done_at(0) + [(0, Message.line("holding"))]
  })
}

// A `play`, its reply, and all that follows for a viewer who doesn't hold.
data Baseline { play: Text, reply: Text, delay: Int, end_time: Int, planned: List<Timed> }

// Plays the film to its end on a connection of its own. Returns none if it's refused.
fn Baseline.of(phone: Model, capacity: Str) -> Baseline? {
  play = "play film {capacity} buffer={phone.buffer} frame={phone.frame} have={phone.have}"
  var wire = Wire()
  reply = wire.ask(play)
  ["playing", _, delay_field, ..] = reply.words().list() else return none
  delay = delay_field.trim_prefix("delay=").to_int() else panic("there's no delay")
  end_time = delay + phone.time_of(phone.sizes.size)
  Baseline { play, reply, delay, end_time, planned: wire.listen_until(end_time) }
}

// How many messages come before the first piece that a phone held at this frame has no room for.
fn count_that_fit(planned: [Timed], phone: Model, held: Int) -> Int {
  planned.find_where(((_, message)) => {
    message is :piece(offset, size) and offset + size - phone.start_of(held) > phone.buffer
  }) else planned.size
}

// A viewer holds after `played` frames. They have to get the same pieces at the same times as one
// who plays on, for just as long as they fit.
fn compare_with_playing_on(phone: Model, capacity: Str, played: Int) {
  Model { sizes, frame, have, .. } = phone
  held = frame + played % (sizes.size - frame)
  with_film(phone.viewing().film, 5000, () => {
    Baseline { play, reply, delay, end_time, planned } = Baseline.of(phone, capacity) else return
    var wire = Wire()
    expect wire.ask(play) == reply

    // The viewer pauses in the last millisecond before the frame would play.
    var heard = wire.listen_until(delay + phone.time_of(held) - 1)
    wire.send("hold frame={held}")
    heard += wire.listen_until(end_time)
    at = heard.find_where(((_, message)) => message is :line(line) and line.starts_with("holding"))
      else panic("there's no reply")
    (_, answer) = heard.remove(at)
    expect answer == :line(match heard[..at].last()?.1 {
      some(:line(_)) => "holding"
      some(:piece(offset, size)) => "holding sent={offset + size}"
      none => "holding sent={have}"
    })

    // With no delay, pieces that count on the frame's room can leave before the hold is read.
    overflow = count_that_fit(planned, phone, held)
    expect heard == planned[..if delay == 0 { max(overflow, at) } else { overflow }]
  })
}

type Played = Int where 0 <= it <= 15

test "on a link, a hold brings every planned piece that fits, on time, and no other" (
  case: LinkCase,
  played: Played,
) {
  model = case.model()
  compare_with_playing_on(model.phone, "link={case.link()} jitter={model.jitter}", played)
}

test "with `speed=`, a hold brings every planned piece that fits, on time, and no other" (
  case: LinkCase,
  played: Played,
) {
  compare_with_playing_on(case.model().phone, "speed={case.link()}", played)
}

// What a connection is doing when a `play` comes.
type Before = nothing | film | hold

test "a hold that comes with its play brings every planned piece that fits, on time, and no other" (
  case: LinkCase,
  played: Played,
  has_link: Bool,
  before: Before,
  has_crlf: Bool,
) {
  LinkModel { phone, jitter } = case.model()
  Model { sizes, frame, have, .. } = phone
  capacity = if has_link { "link={case.link()} jitter={jitter}" } else { "speed={case.link()}" }
  held = frame + played % (sizes.size - frame)
  with_film(phone.viewing().film, 5000, () => {
    Baseline { play, reply, delay, end_time, planned } = Baseline.of(phone, capacity) else return
    var wire = Wire()
    if before is not :nothing {
      _ = wire.ask(play)
      if before is :hold { wire.send("hold frame={frame}") }
      _ = wire.listen_until(min(delay, 30_000) + 1)
    }

    cr = if has_crlf { "\r" } else { "" }
    wire.send("{play}{cr}\nhold frame={held}{cr}")

    // What the old plan sends in this same millisecond can come ahead of the reply.
    asked_at = wire.now()
    (answer, ahead) = wire.skip_to_reply(after_backlog)
    expect answer == reply
    for (_, message) in ahead {
      expect before is not :nothing and planned.has((asked_at, message))
    }

    expect wire.listen_until(end_time)
      == if have == sizes.sum() {
        planned + [(0, Message.line("holding"))]
      } else {
        [(0, Message.line("holding sent={have}"))] + planned[..count_that_fit(planned, phone, held)]
      }
  })
}

// The server reads so many bytes at a time, so it can have the `play` without all of the `hold`.
test "a hold comes with its play wherever the two lines are in a long packet" {
  play = "play film link=1500 buffer=1400 have=1400"
  play_end = (1 << each(9..=16)) - each(0, 2, 12)
  pauses = (play_end - play.size - 1) / 200
  padding = ("pause".pad_end(199) + "\n").repeat(pauses)
  with_film(Frozen.of(Film(1, List.filled(6, 1400))), 100_000, () => {
    var wire = Wire()
    Arrived.add(100_000)  // With no backlog to wait for, the server has no other cause to read on.
    wire.send(padding + play.pad_end(play_end - padding.size - 1) + "\nhold frame=0")
    heard = wire.listen_until(30_000).map(((_, message)) => message)
    expect heard[pauses..]
      == [:line("playing shortest=0 delay=0 peak=1500 from=1400"), :line("holding sent=1400")]
  })
}
