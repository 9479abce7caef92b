// These tests run the real main on a simulated network and clock. Their phones name a `speed=`, and
// link.tests has those that name a `link=`.
import tasks
import server/scenarios { checkpoint, close, run_command, send_sigterm, start, wait, write_bytes }
import ./footage { Footage }
import ./phone { Phone }
import ./scene { Folder, plan_reply, send, with_server }

with scenarios

// `chase` has an action scene in frames 4 and 5.
const films: Folder = [
  ("chase.film", "fps 1\n1000 1000 1000 1000 5000 5000 1000 1000\n"),
  ("heavy.film", "fps 1\n" + "30000 ".repeat(8)),
  ("long.film", "fps 1\n" + "100 ".repeat(100)),
  ("still.film", "fps 25\n700\n"),
  ("notes.txt", "This isn't a film."),
]

test "the films in the folder are listed" {
  with_server(films, () => {
    expect send("phone", "films\r\n").lines() == [
      "films 4",
      "film chase fps=1 frames=8 bytes=16000",
      "film heavy fps=1 frames=8 bytes=240000",
      "film long fps=1 frames=100 bytes=10000",
      "film still fps=25 frames=1 bytes=700",
    ]
  })
}

test "a server with no films starts, and lists none" {
  with_server([("notes.txt", "This isn't a film.")], () => {
    expect send("phone", "films\n") == "films 0\n"
  })
}

test "a film's file that's cut short is served as a shorter film" {
  with_server([("cut.film", "fps 1\n1400 1400 14")], () => {
    expect send("phone", "films\n") == "films 1\nfilm cut fps=1 frames=3 bytes=2814\n"
  })
}

test "a phone can ask for the frames' sizes" {
  with_server(films, () => {
    expect send("phone", "sizes chase\n") == "sizes 1000 1000 1000 1000 5000 5000 1000 1000\n"
    expect send("phone", "sizes chase frame=5\n") == "sizes 5000 1000 1000\n"
    expect send("phone", "sizes chase frame=8\n") == "error bad-frame min=0 max=7\n"
    expect send("phone", "sizes notes\n") == "error unknown-film\n"
  })
}

test "a plan gives the shortest delay, the peak rate and the curve" {
  with_server(films, () => {
    expect send("phone", "plan chase speed=2000 buffer=8000\n").lines() == [
      "plan shortest=2000 delay=2000 peak=2000 points=3",
      "point 0 0",
      "point 7000 14000",
      "point 9000 16000",
    ]
  })
}

// The first film has a frame that takes all of the buffer. The others have all come before their
// last frame plays.
test "a plan counts only the film's bytes, and ends as the last frame plays" {
  (sizes, fields, summary, points) = each(
    (
      "1400 1400 4200 1400",
      "speed=3000 buffer=4200",
      "shortest=467 delay=467 peak=2998",
      "0 0,467 1400,2467 7000,3467 8400",
    ),
    (
      "1000 1000 0 0",
      "speed=1000 buffer=2000",
      "shortest=1000 delay=1000 peak=1000",
      "0 0,2000 2000,4000 2000",
    ),
    (
      "1400 1400 1400 1400 1400 1400",
      "speed=1400 buffer=8400 frame=1 have=8400",
      "shortest=0 delay=0 peak=0",
      "0 8400,4000 8400",
    ),
  )
  with_server([("film.film", "fps 1\n{sizes}")], () => {
    expect send("phone", "plan film {fields}\n") == plan_reply(summary, points)
  })
}

test "a frame that fits in the buffer is only refused as too slow" {
  with_server([("d.film", "fps 1\n" + "1400 ".repeat(6))], () => {
    expect send("phone", "plan d speed=1000 buffer=1400\n") == "refused frame=1 reason=too-slow\n"
  })
}

test "a viewer may ask for a longer delay, but never gets one that's too short" {
  with_server(films, () => {
    expect send("phone", "plan chase delay=5000 speed=5000 buffer=9000\n")
      .starts_with("plan shortest=200 delay=5000 peak=1400 ")
    expect send("phone", "plan chase delay=199 speed=5000 buffer=9000\n")
      .starts_with("plan shortest=200 delay=200 peak=5000 ")
  })
}

test "a request that can't be met says why, and leaves the connection open" {
  (request, reply) = each(
    ("chase speed=1999 buffer=8000", "refused frame=5 reason=too-slow"),
    ("chase speed=4999 buffer=5000", "refused frame=5 reason=too-slow"),
    ("chase speed=9000 buffer=4999", "refused frame=4 reason=frame-too-large"),
    ("notes speed=2000 buffer=8000", "error unknown-film"),
    ("chase speed=0 buffer=8000", "error bad-speed min=1 max=100000000"),
    ("chase speed=9223372036854775807 buffer=1400", "error bad-speed min=1 max=100000000"),
    ("chase speed=2000 buffer=1000000001", "error bad-buffer min=1 max=1000000000"),
    ("chase speed=2000 buffer=8000 delay=-1", "error bad-delay min=0 max=1000000000000"),
    ("chase speed=2000 buffer=8000 frame=-1", "error bad-frame min=0 max=7"),
    ("chase speed=2000 buffer=8000 frame=8", "error bad-frame min=0 max=7"),
    ("chase speed=2000 buffer=8000 frame=2 have=1999", "error bad-have min=2000 max=10000"),
    ("chase speed=2000 buffer=8000 frame=2 have=10001", "error bad-have min=2000 max=10000"),
    ("chase speed=2000 buffer=8000 frame=7 have=16001", "error bad-have min=15000 max=16000"),
  )
  with_server(films, () => {
    expect send("phone", "plan {request}\n") == "{reply}\n"
    expect send("phone", "films\n").starts_with("films ")
  })
}

test "a film arrives whole, in checked pieces, at the pace of its plan" {
  with_server(films, () => {
    var phone = Phone("phone")
    phone.send("play chase speed=2000 buffer=8000\n", listen_for: 10s)
    expect phone.lines == ["playing shortest=2000 delay=2000 peak=2000 from=0", "done sent=16000"]
    expect phone.film == Footage("chase").read(0, 16_000)
    expect phone.arrivals == [
      (0, 4000),
      (2000, 6000),
      (3000, 8000),
      (4000, 10_000),
      (5000, 12_000),
      (6000, 14_000),
      (7000, 15_000),
      (8000, 16_000),
    ]
  })
}

test "a film that's played with a longer delay is sent at the lower peak" {
  with_server(films, () => {
    var phone = Phone("phone")
    phone.send("play chase speed=5000 buffer=9000 delay=5000\n", listen_for: 15s)
    expect phone.lines == ["playing shortest=200 delay=5000 peak=1400 from=0", "done sent=16000"]
    expect phone.arrivals == [
      (0, 4096),
      (2930, 7000),
      (5000, 8400),
      (6000, 9800),
      (7000, 11_200),
      (8000, 12_600),
      (9000, 14_000),
      (10_000, 15_000),
      (11_000, 16_000),
    ]
  })
}

test "play and plan give the same answer for the same fields" {
  fields = [
    each("speed=1999 buffer=8000", "speed=5000 buffer=9000"),
    each("", "delay=1", "delay=5000"),
    each("", "frame=3", "have=2500", "frame=3 have=2500", "frame=3 have=4500"),
  ].join(" ")
  with_server(films, () => {
    planned = send("planning", "plan chase {fields}\n")
    played = send("playing", "play chase {fields}\n")
    if planned.words().list() is ["plan", shortest, delay, peak, _, "point", "0", from, ..] {
      expect played.starts_with("playing {shortest} {delay} {peak} from={from}\n")
    } else {
      expect played == planned
    }
  })
}

test "a refused film isn't sent" {
  with_server(films, () => {
    var phone = Phone("phone")
    phone.send("play chase speed=1999 buffer=8000\n", listen_for: 10s)
    expect phone.lines == ["refused frame=5 reason=too-slow"] and phone.film.is_empty()
  })
}

test "a viewer may be silent for all of a film, and then ask for another" {
  with_server(films, () => {
    var phone = Phone("phone")
    phone.send("play long speed=100 buffer=100\n", listen_for: 110s)
    expect phone.film.size == 10_000 and phone.lines.last() == "done sent=10000"
    expect send("phone", "films\n").starts_with("films ")
  })
}

test "a command that arrives slowly is answered, and doesn't disturb the film" {
  with_server(films, () => {
    var quiet = Phone("quiet"), chatty = Phone("chatty")
    quiet.send("play chase speed=2000 buffer=8000\n", listen_for: 10s)
    chatty.send("play chase speed=2000 buffer=8000\nplan still ", listen_for: 2500ms)
    chatty.send("speed=1 buffer=1\npl", listen_for: 7500ms)
    expect chatty.lines[1..] == ["refused frame=0 reason=frame-too-large", "done sent=16000"]
    expect chatty.arrivals == quiet.arrivals
  })
}

test "a command that's left unfinished for a minute closes the connection, even during a film" {
  with_server(films, () => {
    var phone = Phone("phone")
    phone.send("play long speed=100 buffer=100\npau", listen_for: 59s)
    expect phone.lines.size == 1
    phone.send("", listen_for: 3s)
    expect phone.lines[1..] == ["bye idle"] and phone.is_closed
  })
}

test "a bad line during a film closes the connection at once" {
  line = each("hello\n", "x".repeat(258))
  with_server(films, () => {
    var phone = Phone("phone")
    phone.send("play chase speed=2000 buffer=8000\n", listen_for: 500ms)
    phone.send(line, listen_for: 500ms)
    expect phone.lines[1..] == ["bye bad-command"] and phone.is_closed
  })
}

test "viewers who watch at once each get their own plan" {
  with_server(films, () => {
    watched = simulate(only: [], () => tasks.map([2000, 4000, 5000], speed => {
      var phone = Phone("phone-{speed}")
      phone.send("play chase speed={speed} buffer=8000\n", listen_for: 10s)
      expect phone.film == Footage("chase").read(0, 16_000)
      phone.lines[0]
    }))

    expect watched == [
      "playing shortest=2000 delay=2000 peak=2000 from=0",
      "playing shortest=250 delay=250 peak=4000 from=0",
      "playing shortest=200 delay=200 peak=5000 from=0",
    ]
  })
}

// This one is short, so that it's tried in many more orders.
test "one viewer's pause doesn't stop another's film" {
  with_server(films, () => {
    play = "play still speed=7000 buffer=700\n"
    replies = simulate(
      only: [],
      () => tasks.all(
        () => send("watching", play),
        () => send("pausing", "play chase speed=2000 buffer=8000\npause\n"),
      ),
    )
    expect replies.0.ends_with("done sent=700\n")
    expect replies.1.ends_with("paused sent=4000\n")
  })
}

test "one viewer's hold doesn't limit another's film" {
  with_server(films, () => {
    phones = tasks.map([("watching", ""), ("holding", "hold frame=0\n")], ((name, then)) => {
      var phone = Phone(name)
      phone.send("play chase speed=2000 buffer=8000\n{then}", listen_for: 10s)
      phone
    })

    (watching, holding) = (phones[0], phones[1])
    expect watching.film == Footage("chase").read(0, 16_000)
    expect holding.film == Footage("chase").read(0, 8000)
    expect holding.lines[1..] == ["holding sent=0"]
  })
}

test "a pause stops the film, and it's replanned from what the phone has" {
  with_server(films, () => {
    var phone = Phone("phone")
    phone.send("play chase speed=2000 buffer=8000\n", listen_for: 3500ms)
    phone.send("pause\n", listen_for: 30s)
    expect phone.lines[1..] == ["paused sent=8000"] and phone.film.size == 8000

    phone.send("play chase speed=2000 buffer=8000 frame=2 have=8000\n", listen_for: 10s)
    expect phone.lines[2..] == ["playing shortest=0 delay=0 peak=2000 from=8000", "done sent=16000"]
    expect phone.arrivals
      == [(0, 10_000), (1000, 12_000), (2000, 14_000), (3000, 15_000), (4000, 16_000)]
    expect phone.film == Footage("chase").read(0, 16_000)
    expect send("phone", "pause\n") == "paused\n"
  })
}

test "after the connection or the server is lost, the film carries on from the middle of a frame" {
  is_restarted = each(false, true)
  with_server(films, () => {
    var phone = Phone("phone")
    phone.send("play chase speed=2000 buffer=9000\n", listen_for: 2500ms)
    close("phone")
    if is_restarted { start(["--listen", "127.0.0.1:8090", "--films", "films"]) }

    // The phone has played on to frame 4, and the connection is slower now.
    expect phone.film.size == 6000
    phone.send("play chase speed=1000 buffer=9000 frame=4 have=6000\n", listen_for: 20s)
    expect phone.lines[1] == "playing shortest=7000 delay=7000 peak=1000 from=6000"
    expect phone.film == Footage("chase").read(0, 16_000)
  })
}

test "a viewer can skip to a frame" {
  with_server(films, () => {
    expect send("phone", "plan chase speed=1000 buffer=1000 frame=6\n").lines()
      == ["plan shortest=1000 delay=1000 peak=1000 points=2", "point 0 14000", "point 2000 16000"]
  })
}

test "a replan that's refused or in error still stops the old plan" {
  (have, reply) =
    each((6000, "refused frame=5 reason=too-slow"), (999, "error bad-have min=1000 max=9000"))
  with_server(films, () => {
    var phone = Phone("phone")
    phone.send("play chase speed=2000 buffer=8000\n", listen_for: 2500ms)
    phone.send("play chase speed=500 buffer=8000 frame=1 have={have}\n", listen_for: 10s)
    expect phone.lines[1..] == [reply] and phone.film.size == 6000
  })
}

test "a connection that stalls isn't flooded when it comes back" {
  with_server(films, () => {
    var phone = Phone("phone")
    phone.send("play heavy speed=30000 buffer=30000\n", listen_for: 200ms)
    wait(20s)
    phone.send("", listen_for: 10s)
    have = phone.film.size
    expect phone.lines[1..] == ["stalled sent={have}"] and have < 90_000

    phone.send("play heavy speed=30000 buffer=30000 frame=2 have={have}\n", listen_for: 10s)
    expect phone.film == Footage("heavy").read(0, 240_000)
  })
}

test "a bad film stops the server from starting, and is named" {
  (file, contents, message) = each(
    ("bad.film", "fps 25\n1\nx", "line 3 has a size that isn't a number"),
    ("bad name.film", "fps 25\n1", "a name is 1 to 64 letters"),
  )
  scenarios.run(main, autostart: false, files: [("films/{file}", contents)], () => {
    outcome = run_command("--listen 127.0.0.1:8090 --films films")
    expect outcome.exit_code == 1
    expect outcome.stderr.contains(file) and outcome.stderr.contains(message)
  })
}

test "a line that isn't a command closes the connection" {
  line = each(
    "",
    "hello",
    "films please",
    "x".repeat(300),
    "plan chase speed=2000",
    "plan chase speed=2000 buffer=lots",
    "plan chase speed=9223372036854775808 buffer=1400",
    "plan chase speed=2000 buffer=8000 speed=3000",
    "plan chase speed=2000 buffer=8000 color=1",
    "plan chase buffer=8000",
    "plan chase jitter=0 buffer=8000",
    "plan chase link=3000 speed=3000 buffer=5600",
    "plan chase speed=3000 jitter=0 buffer=5600",
    "play chase link=3000 jitter=1 jitter=1 buffer=5600",
    "hold",
    "hold frame=1 have=0",
    "hold frame=1 frame=1",
    "hold frame=next",
  )
  with_server(films, () => {
    reply = write_bytes("phone", "{line}\nfilms\n", 1s)
    expect reply.bytes() == "bye bad-command\n"
    expect reply.is_closed()
  })
}

test "a line may have 256 bytes, and no more" {
  (size, reply) = each((256, "paused\n"), (257, "bye bad-command\n"))
  line = "pause".pad_end(size) + each("\n", "\r\n")
  with_server(films, () => { expect send("phone", line) == reply })
}

test "a silent viewer is disconnected after a minute, even in a pause" {
  commands = each("films\n", "play chase speed=2000 buffer=8000\npause\n")
  with_server(films, () => {
    _ = send("phone", commands)
    wait(58s)
    expect send("phone", "") == ""
    wait(2s)
    expect send("phone", "") == "bye idle\n"
  })
}

test "a shutdown doesn't wait for an idle viewer" {
  with_server(films, () => {
    _ = send("phone", "films\n")
    since = checkpoint()
    send_sigterm()
    expect since.exit_codes() == [0]
    expect checkpoint().at - since.at < 1000
    expect send("phone", "") == "bye shutting-down\n"
  })
}

test "a shutdown doesn't wait for a hold that has filled the phone" {
  with_server(films, () => {
    var phone = Phone("phone")
    phone.send("play chase speed=2000 buffer=8000\nhold frame=0\n", listen_for: 10s)
    since = checkpoint()
    send_sigterm()
    expect since.exit_codes() == [0]
    expect checkpoint().at - since.at < 1000
    expect send("phone", "") == "bye shutting-down\n"
  })
}

test "a shutdown ends a film between two pieces" {
  with_server(films, () => {
    var phone = Phone("phone")
    phone.send("play chase speed=2000 buffer=8000\n", listen_for: 500ms)
    since = checkpoint()
    send_sigterm()
    expect since.exit_codes() == [0]
    expect checkpoint().at - since.at < 1000
    phone.send("", listen_for: 1s)
    expect phone.film.size == 4000 and phone.lines[1..] == ["bye shutting-down"]
  })
}
