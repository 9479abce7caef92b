// Phones watch generated films through pauses, outages and lost connections, and carry on with a
// new `play` each time. None may overflow or run dry.
import fake_net
import random
import ./link_model { LinkCase, LinkModel }
import ./model { Case, Model }
import ./player { Player, least }
import ./viewing { max_delay, max_speed }
import ./wire { Arrived, Tally, Wire, after_backlog, with_film }

with fake_net, Arrived = Tally {}

type Interruption = pause | change_of_speed | outage | lost_connection

data Stint {
  speed_percent: Int where 50 <= it <= 400,  // of the least that plays the whole film
  wanted_delay: Int where 0 <= it <= 3000,
  wants_sizes: Bool,
  backlog_ms: Int where 0 <= it <= 3000,
  thousandths: Int where 0 <= it <= 999,  // how much of the plan is watched
  interruption: Interruption,
  gap_ms: Int where 0 <= it <= 30_000,
}

// Watches the film in these stints, and then to its end. Returns how often it was interrupted.
fn watch(model: Model, stints: [Stint]) -> Int {
  speed = max(least(rate => model.first_late_frame(rate, max_delay) is none), 1)
  var interruptions = 0
  with_film(model.viewing().film, 5000, () => {
    var player = Player(model)
    for stint in stints {
      new_speed = max(speed * stint.speed_percent / 100, 1)
      backlog = 1ms * stint.backlog_ms
      var playback = player.play(new_speed, stint.wanted_delay, stint.wants_sizes, backlog) else {
        expect stint.speed_percent < 100
        continue
      }

      player.watch(edit playback, stint.thousandths)
      if playback.is_all_sent { return }
      gap = 1ms * stint.gap_ms
      match stint.interruption {
        :pause => player.pause(edit playback, gap)
        :change_of_speed => {}
        :outage => player.sit_out(playback, gap)
        :lost_connection => {
          player.reconnect()
          player.sit_out(playback, gap)
        }
      }

      if playback.is_all_sent { return }
      interruptions += 1
    }

    var playback = player.play(speed, 0) else panic("a film that fitted is now refused")
    player.watch(edit playback, 1001)
    expect playback.is_all_sent and player.model.frame == model.sizes.size
  })

  interruptions
}

type Scale = Int where 1 <= it <= 300
type Stints = List<Stint> where it.size <= 6

test "a phone never overflows or runs dry, however it's interrupted" (
  case: Case,
  scale: Scale,
  stints: Stints,
) {
  buffer = max(case.buffer, case.sizes.max() else never)
  _ = watch(Case { ..case, buffer }.model(scale), stints)
}

// Generated cases tend to be short and to end early, so here every interruption is sure to happen.
test "a film with action scenes carries on after each kind of interruption" {
  var rng = random.new(each(0..4))
  sizes = List.filled_by(120, frame => rng.below(if frame / 20 % 3 == 1 { 6000 } else { 500 }))
  stints = List.filled_by(12, i => Stint {
    speed_percent: rng.between(100, 200),
    wanted_delay: rng.below(2) * rng.below(3000),
    wants_sizes: i % 3 == 0,
    backlog_ms: rng.below(3000),
    thousandths: rng.between(50, 250),
    interruption: Interruption.all[i % 4],
    gap_ms: if i < 8 { rng.below(100) } else { rng.between(1000, 3000) },
  })

  model = Model { fps: each(24, 240), sizes, buffer: 7000, frame: 0, have: 0 }
  expect watch(model, stints) == 12
}

// Asks for the film, and takes this many pieces. Each has to leave once there's room for it, and
// cross the link in time. Returns how far the film has come.
fn take_pieces(edit wire: Wire, model: LinkModel, link: Int, count: Int) -> Int {
  Model { buffer, frame, have, .. } = model.phone
  wire.send("play film link={link} jitter={model.jitter} buffer={buffer} frame={frame} have={have}")
  delay = least(delay => model.first_late_frame(link, delay) is none)
  peak = least(rate => model.first_late_frame(rate, delay) is none)
  expect wire.next(after_backlog)
    == :line("playing shortest={delay} delay={delay} peak={peak} from={have}")

  var crossed = 0, received = have
  for piece in model.pieces().first_items(count) {
    expect wire.next(forever) == :piece(piece.start, piece.end - piece.start)
    now = wire.now()
    crossed = max(crossed, link * now) + 1000 * piece.cost()
    expect now >= model.room_time(piece, delay) and crossed <= link * model.deadline(piece, delay)
    received = piece.end
  }

  received
}

data LinkStint {
  pieces: Int where 0 <= it <= 6,
  dropped: Int where 0 <= it <= 2000,  // how much of what came isn't kept
  frames: Int where 0 <= it <= 4,      // the most that are played
  is_lost: Bool,                       // or else paused
}

type LinkStints = List<LinkStint> where it.size <= 4

test "a phone on the slowest link that it's accepted for carries on from any byte" (
  case: LinkCase,
  stints: LinkStints,
) {
  var model = LinkCase { ..case, played: 0, held: (0, 0, 0) }.model()
  if not model.accepts(max_speed) { return }
  link = max(least(rate => model.accepts(rate)), 100)
  with_film(model.viewing().film, 5000, () => {
    var wire = Wire()
    for stint in stints {
      received = take_pieces(edit wire, model, link, stint.pieces)
      if stint.is_lost {
        wire.reconnect()
      } else {
        wire.send("pause")
        (reply, _) = wire.skip_to_reply(1ms)
        expect reply.starts_with("paused") and wire.next(10s) is none
      }

      edit phone = model.phone
      phone.have = max(received - stint.dropped, phone.start_of(phone.frame))
      var played = 0
      while phone.frame + 1 < phone.sizes.size
          and phone.start_of(phone.frame + 1) <= phone.have
          and (played < stint.frames or phone.have - phone.start_of(phone.frame) > phone.buffer) {
        phone.frame += 1
        played += 1
      }
    }

    size = take_pieces(edit wire, model, link, model.pieces().size)
    expect size == model.phone.sizes.sum() and wire.next(1ms) == :line("done sent={size}")
  })
}
