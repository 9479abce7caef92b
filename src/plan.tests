import random
import ./curve { Position }
import ./film { FrameSize }
import ./link_model { LinkCase }
import ./model { Case }
import ./samples { ShortDelay, chase, from_start }

fn Plan.corners(self) -> List<(Int, Int)> {
  @curve.corners.map(corner => (corner.time, corner.position))
}

fn curve_through(corners: [(Time, Position)]) -> Curve {
  points = corners.map(((time, position)) => Point { time, position })
  Curve.through(points) else panic("it's a valid curve")
}

test "a plan works ahead of the action scene, and eases off after it" {
  plan = Plan(from_start(chase, buffer: 8000), 2000, 0)
  expect (plan.shortest_delay, plan.delay, plan.peak_rate) == (2000, 2000, 2000)
  expect plan.corners() == [(0, 0), (7000, 14_000), (9000, 16_000)]
}

test "a longer wait lowers the peak, until the buffer is the limit" {
  expect Plan(from_start(chase, buffer: 9000), 5000, 0).peak_rate == 5000
  expect Plan(from_start(chase, buffer: 9000), 5000, 1000).peak_rate == 2334
  expect Plan(from_start(chase, buffer: 9000), 5000, 5000).peak_rate == 1400
  expect Plan(from_start(chase, buffer: 9000), 5000, max_delay).peak_rate == 1000
}

test "a phone that has the rest of the film is sent nothing" {
  viewing = Viewing { ..from_start(chase, buffer: 8000), first_frame: each(6, 7), have: 16_000 }
  plan = Plan(viewing, 1, 0)
  expect (plan.delay, plan.peak_rate) == (0, 0)
}

test "the check rejects a curve that's a byte out" {
  viewing = from_start([5, 5, 5], buffer: 7)
  (start, first, last, is_right) = each(
    (0, 5, 15, true),
    (0, 7, 15, true),
    (1, 5, 15, false),
    (0, 4, 15, false),
    (0, 8, 15, false),
    (0, 5, 14, false),
    (0, 5, 16, false),
  )
  curve = curve_through([(0, start), (1000, first), (3000, last)])
  expect is_safe_curve(viewing, 1000, curve) == is_right
}

test "the check rejects a curve that's part of a byte over the buffer" {
  viewing = from_start([5, 5], buffer: 7)
  (time, is_right) = each((1429, true), (1428, false))
  expect is_safe_curve(viewing, 1000, curve_through([(0, 0), (time, 10)])) == is_right
}

test "a simulated phone plays the plan, and nothing slower" (case: Case, wanted: ShortDelay) {
  model = case.model()
  plan = Plan(model.viewing(), case.speed, wanted) catch refusal {
    expect model.first_late_frame(case.speed, max_delay) == refusal.frame
    return
  }

  for frame in model.frame..case.sizes.size {
    held = plan.curve.position_at(plan.delay + model.time_of(frame)) - case.sizes[..frame].sum()
    expect case.sizes[frame] <= held <= case.buffer
  }

  expect plan.curve.end().time == plan.delay + model.time_of(case.sizes.size - 1)
  expect model.first_late_frame(plan.peak_rate, plan.delay) is none
  expect plan.peak_rate == 0 or model.first_late_frame(plan.peak_rate - 1, plan.delay) is not none
}

test "long films with key frames and uneven scenes always pass the plan's checks" {
  var rng = random.new(each(0..20)), sizes = List<FrameSize>()
  while sizes.size < 5000 {
    level = rng.between(1, 3000)
    for i in 0..rng.between(1, 400) {
      sizes.push(rng.between(0, level) + if i % 50 == 0 { 5 * level } else { 0 })
    }
  }

  buffer = each(18_000, 60_000, 1_000_000)
  viewing = from_start(sizes, buffer, fps: 24)
  expect Plan(viewing, 500_000, each(0, 4000)).curve.corners.last()?.position == sizes.sum()
}

test "on a link, the curve ends when the last piece is due, though more frames follow" {
  viewing = from_start([1400, 1, 1000, 0], buffer: 5000, transport: :pieces(100))
  expect Plan(viewing, 1500, 0).corners() == [(0, 0), (1000, 1500), (2000, 2601)]
  expect Plan(Viewing { ..viewing, have: 2401 }, 1500, each(0, 5000)).corners() == [(0, 2401)]
}

test "the check holds a curve to both ends of the jitter" {
  viewing = from_start([1400, 1400], buffer: 1400, transport: :pieces(100))
  (crossed, resumed, is_right) = each((900, 1100, true), (901, 1100, false), (900, 1099, false))
  curve = curve_through([(0, 0), (crossed, 1500), (resumed, 1500), (1900, 3000)])
  expect is_safe_curve(viewing, 1000, curve) == is_right
}

test "on a link, no lower peak would do, and the curve only bends where a piece makes it" (
  case: LinkCase,
  wanted: ShortDelay,
) {
  model = case.model()
  plan = Plan(model.viewing(), case.link(), wanted) catch _ { return }
  (pieces, corners, delay) = (model.pieces(), plan.curve.corners, plan.delay)
  expect model.first_late_frame(plan.peak_rate, delay) is none
  expect corners[0] == Point { time: 0, position: model.phone.have }
  last = pieces.last() else {
    expect plan.peak_rate == 0 and corners.size == 1
    return
  }

  expect model.first_late_frame(plan.peak_rate - 1, delay) is not none
  expect plan.curve.end().time == model.deadline(last, delay)
  for i in 1..corners.size {
    (from, corner) = (corners[i - 1], corners[i])
    offset = plan.viewing.offset_of(corner.position)
    sent = pieces.filter(piece => piece.end <= offset)
    expect offset == (sent.last()?.end else model.phone.have)
    expect corner.position == model.phone.have + sent.sum(piece => piece.cost())

    next = corners.get(i + 1) else {
      expect sent == pieces
      break
    }

    speeds_up = (next.position - corner.position) * (corner.time - from.time)
      - (corner.position - from.position) * (next.time - corner.time)
    expect (speeds_up > 0 and corner.time == model.room_time(pieces[sent.size], delay))
      or (speeds_up < 0 and corner.time == model.deadline(pieces[sent.size - 1], delay))
  }
}
