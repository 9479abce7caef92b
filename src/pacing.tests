import ./link_model { LinkCase, Span }
import ./model { Case, Model }
import ./samples { ShortDelay, from_start }

fn all_pieces(plan: Plan) -> List<Piece> {
  var pieces = List<Piece>(), offset = plan.viewing.have
  while piece_at(plan, offset) is some(piece) {
    pieces.push(piece)
    offset = piece.end()
  }

  pieces
}

test "a long stretch is cut into pieces that are spread over it" {
  plan = Plan(from_start([10_000, 0, 1000], buffer: 20_000), 1000, 0)
  expect all_pieces(plan).map(piece => (piece.send_at, piece.offset, piece.size)) == [
    (0, 0, 4096),
    (4096, 4096, 4096),
    (8192, 8192, 1808),
    (10_000, 10_000, 500),
    (11_000, 10_500, 500),
  ]
}

test "a byte that takes several frames to arrive leaves before them" {
  plan = Plan(from_start([0, 0, 0, 0, 1], buffer: 1, fps: 4), 1, 0)
  expect all_pieces(plan) == [Piece { offset: 0, size: 1, send_at: 0 }]
}

type Scale = Int where 1 <= it <= 1000

test "the pieces neither overflow a fast link nor run dry on one at the peak rate" (
  case: Case,
  scale: Scale,
) {
  // The larger scales need several pieces for a frame.
  model = case.model(scale)
  Model { sizes, buffer, have, .. } = model
  plan = Plan(model.viewing(), case.speed * scale, 0) catch _ { return }
  pieces = all_pieces(plan)
  expect have + pieces.sum(piece => piece.size) == sizes.sum()

  for frame in model.frame..sizes.size {
    plays_at = plan.delay + model.time_of(frame)
    sent = pieces.filter(piece => piece.send_at < plays_at)
    expect have + sent.sum(piece => piece.size) - sizes[..frame].sum() <= buffer

    // This is how much is still on the slow link as the frame plays, in millibytes.
    var queued = 0, now = 0
    for piece in sent {
      queued = max(queued - plan.peak_rate * (piece.send_at - now), 0) + 1000 * piece.size
      now = piece.send_at
    }

    queued = max(queued - plan.peak_rate * (plays_at - now), 0)
    arrived = 1000 * (have + sent.sum(piece => piece.size)) - queued
    expect arrived >= 1000 * sizes[..frame + 1].sum()
  }
}

// README.md tells a phone to start a second late, and to keep this many seconds' worth of room.
const spare_seconds = 2

type Jitter = Int where 0 <= it <= 1000

test "a phone that allows for jitter doesn't overflow, even if it's `playing` that's held up" (
  case: Case,
  scale: Scale,
  jitter: Jitter,
) {
  (model, speed) = (case.model(scale), case.speed * scale)
  plan = Plan(model.viewing(), speed, 0) catch _ { return }
  pieces = all_pieces(plan)
  for frame in model.frame..model.sizes.size {
    plays_at = jitter + 1000 + plan.delay + model.time_of(frame)
    arrived = model.have + pieces.filter(piece => piece.send_at < plays_at).sum(piece => piece.size)
    expect arrived - model.start_of(frame) <= model.buffer + spare_seconds * speed
  }
}

test "a steady film fills all the room that's kept for jitter" {
  plan = Plan(from_start(List.filled(100, 640), buffer: 640, fps: 25), 16_000, 0)

  // `playing` comes a second late, and the phone waits another.
  arrived = all_pieces(plan).filter(piece => piece.send_at < 2000 + plan.delay)
  expect arrived.sum(piece => piece.size) == 640 + spare_seconds * 16_000
}

test "on a link, pieces end at multiples of 1,400 bytes, wherever frames end" {
  viewing = from_start([1000, 1000, 1000], buffer: 3000, transport: :pieces(0), fps: 2)
  expect all_pieces(Plan(viewing, 1500, 0)).map(piece => (piece.send_at, piece.offset, piece.size))
    == [(0, 0, 1400), (1000, 1400, 1400), (2000, 2800, 200)]
}

test "on a link, a phone neither overflows nor runs dry, however the jitter falls" (
  case: LinkCase,
  wanted: ShortDelay,
) {
  model = case.model()
  plan = Plan(model.viewing(), case.link(), wanted) catch _ { return }
  (phone, pieces) = (model.phone, all_pieces(plan))
  expect pieces.map(piece => Span { start: piece.offset, end: piece.end() }) == model.pieces()

  for frame in phone.frame..phone.sizes.size {
    // The most is held if `playing` is held up, and the pieces come at once.
    plays_at = plan.delay + phone.time_of(frame)
    sent = pieces.filter(piece => piece.send_at < plays_at + model.jitter)
    expect phone.have + sent.sum(piece => piece.size) - phone.start_of(frame) <= phone.buffer

    // The least has come if `playing` isn't held up, and every piece is, on a link of the peak.
    var crossed = 0, arrived = phone.have
    for piece in pieces {
      crossed = max(crossed, plan.peak_rate * piece.send_at) + 1000 * (piece.size + 100)
      if crossed <= plan.peak_rate * (plays_at - model.jitter) { arrived = piece.end() }
    }

    expect arrived >= phone.start_of(frame + 1)
  }
}
