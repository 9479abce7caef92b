// These tests run the real main, for phones that name their link.
import server/scenarios
import ./footage { Footage }
import ./phone { Phone }
import ./scene { Folder, plan_reply, send, with_server }

with scenarios

const lagos_chase: [u8] = embed "../films/lagos-chase.film"

const films: Folder = [
  ("a.film", "fps 1\n1400 1400 4200 1400\n"),
  ("b.film", "fps 2\n1000 1000 1000\n"),
  ("d.film", "fps 1\n" + "1400 ".repeat(6)),
  ("h.film", "fps 1\n700 700\n"),
  ("huge.film", "fps 1\n" + "10000000 ".repeat(101)),
  ("lagos-chase.film", lagos_chase.utf8_lossy()),
]

fn ask(line: Str) -> Text { send("phone", "{line}\n") }

test "a link's plan gives its points as offsets in the film" {
  (request, summary, points) = each(
    ("a link=3000 buffer=5600", "shortest=500 delay=500 peak=3000", "0 0,2500 7000,3500 8400"),
    (
      "a link=3000 buffer=5600 jitter=250 delay=2000",
      "shortest=750 delay=2000 peak=2000",
      "0 0,3750 7000,4750 8400",
    ),
    (
      "a link=3000 jitter=250 buffer=4200",
      "shortest=750 delay=750 peak=3000",
      "0 0,2500 7000,3000 7000,3500 8400",
    ),
    ("b link=1500 buffer=3000", "shortest=1500 delay=1500 peak=1500", "0 0,2000 2800,2500 3000"),
    ("a link=3000 jitter=250 buffer=5600 frame=3 have=8400", "shortest=0 delay=0 peak=0", "0 8400"),
    ("b link=100 buffer=3000 delay=99000", "shortest=32000 delay=99000 peak=33", "0 0,100000 3000"),
    ("h link=1500 buffer=1000 have=700", "shortest=0 delay=0 peak=800", "0 700,1000 1400"),
  )
  with_server(films, () => { expect ask("plan {request}") == plan_reply(summary, points) })
}

test "a link's refusal says what link or buffer would do" {
  command = each("plan", "play")
  (request, frame, reason, link, buffer) = each(
    ("a link=1000 jitter=250 buffer=4200", 2, "too-slow", "3000", 7000),
    ("a link=3000 jitter=500 buffer=4200", 2, "buffer-too-small", "none", 5600),
    ("a link=3000 buffer=4199", 2, "frame-too-large", "none", 4200),
    ("b link=1500 buffer=2000", 1, "too-slow", "3000", 2800),
    ("b link=1500 buffer=1000", 0, "buffer-too-small", "none", 2800),
    ("h link=100000000 buffer=1000", 0, "buffer-too-small", "none", 1400),
    ("h link=1500 buffer=1000", 0, "buffer-too-small", "none", 1400),
    ("d link=1500 jitter=500 buffer=1400", 1, "buffer-too-small", "none", 2800),
    ("d link=1000 buffer=1400", 1, "too-slow", "1500", 4200),
    ("d link=1500 buffer=1000", 0, "frame-too-large", "none", 1400),
    (
      "lagos-chase link=12000 jitter=1000 buffer=262144 delay=5000",
      643,
      "too-slow",
      "12639",
      272878,
    ),
  )
  with_server(films, () => {
    expect ask("{command} {request}")
      == "refused frame={frame} reason={reason} needs-link={link} needs-buffer={buffer}\n"
  })
}

test "a refusal says so if neither a link nor a buffer would do" {
  with_server(films, () => {
    expect ask("plan huge link=100 jitter=60000 buffer=1000000000")
      == "refused frame=99 reason=buffer-too-small needs-link=none needs-buffer=none\n"
  })
}

test "the link and then the jitter are checked where the speed is" {
  (request, error) = each(
    ("z link=99 jitter=60001 buffer=0", "unknown-film"),
    ("a link=99 jitter=60001 buffer=0", "bad-link min=100 max=100000000"),
    ("a link=100000001 buffer=5600", "bad-link min=100 max=100000000"),
    ("a link=100 jitter=60001 buffer=0", "bad-jitter min=0 max=60000"),
    ("a link=100 jitter=-1 buffer=0", "bad-jitter min=0 max=60000"),
    ("a link=100000000 jitter=60000 buffer=0", "bad-buffer min=1 max=1000000000"),
  )
  with_server(films, () => { expect ask("plan {request}") == "error {error}\n" })
}

test "README.md's film is planned for a link with a second of jitter" {
  with_server(films, () => {
    expect ask("plan lagos-chase link=24000 jitter=1000 buffer=262144 delay=5000")
      .starts_with("plan shortest=1063 delay=5000 peak=18626 ")
  })
}

test "README.md's film plays as it shows" {
  with_server(films, () => {
    var phone = Phone("phone")
    phone.send(
      "play lagos-chase link=24000 jitter=1000 buffer=262144 delay=5000\n",
      listen_for: 34s,
    )
    expect phone.lines == ["playing shortest=1063 delay=5000 peak=18626 from=0", "done sent=552760"]
    expect phone.film == Footage("lagos-chase").read(0, 552_760)
  })
}

test "a link's pieces wait until there's room for them" {
  with_server(films, () => {
    var phone = Phone("phone")
    phone.send("play a link=3000 jitter=250 buffer=4200\n", listen_for: 5s)
    expect phone.lines == ["playing shortest=750 delay=750 peak=3000 from=0", "done sent=8400"]
    expect phone.film == Footage("a").read(0, 8400)
    expect phone.arrivals
      == [(0, 1400), (500, 2800), (1000, 4200), (1500, 5600), (2000, 7000), (3000, 8400)]
  })
}

test "a link carries on from the middle of a piece, with the same bytes" {
  with_server(films, () => {
    var phone = Phone { ..Phone("phone"), film: Footage("a").read(0, 3500) }
    phone.send("play a link=3000 jitter=250 buffer=5600 frame=2 have=3500\n", listen_for: 5s)
    expect phone.lines == ["playing shortest=1517 delay=1517 peak=3000 from=3500", "done sent=8400"]
    expect phone.film == Footage("a").read(0, 8400)
    expect phone.arrivals == [(0, 4200), (270, 5600), (770, 7000), (1270, 8400)]
  })
}

test "a plan leaves a full hold as it was, and a play that's in error ends it" {
  with_server(films, () => {
    var phone = Phone("phone")
    phone.send("play d link=1500 buffer=4200\n", listen_for: 1500ms)
    phone.send("hold frame=1\n", listen_for: 3s)
    for command in [
      "plan h link=1500 buffer=1400",
      "hold frame=1",
      "play z link=1500 buffer=1400",
      "hold frame=1",
    ] {
      phone.send("{command}\n", listen_for: 5s)
    }

    expect phone.lines[1..] == [
      "holding sent=2800",
      "plan shortest=1000 delay=1000 peak=1500 points=2",
      "point 0 0",
      "point 1000 1400",
      "holding sent=5600",
      "error unknown-film",
      "holding",
    ]
    expect phone.arrivals == [(0, 1400), (1000, 2800), (2000, 4200), (3000, 5600)]
  })
}
