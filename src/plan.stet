// Plans a viewing. The funnel proposes the curve, which is checked before it becomes a Plan.
part proofs/plan

import ./curve { Curve, Point, Time, is_reachable }
import ./film { Offset }
import ./funnel { Funnel, Side, is_in_order, is_on, is_taut, keeps_to_rate }
import ./viewing { Delay, Rate, Refusal, Speed, Viewing }

// The curve's time 0 is when sending starts, and the first frame plays `delay` after that.
pub type Plan {
  pub readonly viewing: Viewing,
  pub readonly shortest_delay: Delay,
  pub readonly delay: Delay,
  pub readonly curve: Curve,
  pub readonly peak_rate: Rate,
}
  // It starts from what the phone has, never lets it run dry, and never overflows it.
  claim is_safe_throughout(@viewing, @delay, @curve)

  // It keeps within its peak rate, and no schedule with this delay keeps within a lower one.
  claim @curve.is_within_rate(@peak_rate)
  claim @peak_rate == 0 or every schedule: List<Int> {
    not @viewing.plays(schedule, @peak_rate - 1, @delay, @viewing.film.frame_count())
  }

  // It only speeds up where the buffer is full, and only slows down where it's empty.
  claim is_steadiest(@viewing, @delay, @curve.corners)

pub spec fn is_safe_throughout(viewing: Viewing, delay: Delay, curve: Curve) -> Bool {
  curve.offset_at(0) == viewing.have
    and every frame in viewing.first_frame..viewing.film.frame_count() {
      is_safe(viewing, frame, curve, viewing.time_of(frame) + delay)
    }
}

// Whether the frame can play at this time. A byte takes up room as soon as it begins to arrive.
pub spec fn is_safe(viewing: Viewing, frame: Int, curve: Curve, time: Time) -> Bool {
  curve.offset_at(time) >= viewing.film.end_of(frame)
    and curve.begun_at(time) <= viewing.film.size()
    and curve.begun_at(time) - viewing.film.start_of(frame) <= viewing.buffer
}

pub spec fn is_steadiest(viewing: Viewing, delay: Delay, corners: [Point]) -> Bool {
  is_taut(:floor, bounds(viewing, delay, :floor), corners)
    and is_taut(:ceiling, bounds(viewing, delay, :ceiling), corners)
}

// One side of each frame's gate. A frame that plays at time 0 has no gate.
pub spec fn bounds(viewing: Viewing, delay: Delay, side: Side) -> [Point] {
  range_list(first_gate(viewing, delay), viewing.film.frame_count())
    .map(frame => bound(viewing, delay, side, frame))
}

spec fn first_gate(viewing: Viewing, delay: Delay) -> Int {
  if delay == 0 { viewing.first_frame + 1 } else { viewing.first_frame }
}

spec fn bound(viewing: Viewing, delay: Delay, side: Side, frame: Int) -> Point {
  Viewing { film, buffer, first_frame, .. } = viewing
  if frame < first_frame or frame >= film.frame_count() { return Point { time: 0, offset: 0 } }
  offset = match side {
    :floor => film.end_of(frame)
    :ceiling => min(film.start_of(frame) + buffer, film.size())
  }

  Point { time: viewing.time_of(frame) + delay, offset }
}

// The plan starts after the shortest delay, or after `wanted_delay` if that's longer.
pub fn Plan.new(viewing: Viewing, speed: Speed, wanted_delay: Delay) -> Plan fails Refusal {
  // The curve always passes its check.
  claim never panics
  claim terminates
  claim if viewing.shortest_delay(speed) fails refusal { fails refusal }
  claim if viewing.shortest_delay(speed) returns shortest {
    succeeds
      and identical(result.viewing, viewing)
      and result.shortest_delay == shortest
      and result.delay == max(shortest, wanted_delay)
      and result.peak_rate <= speed
  }

  shortest_delay = viewing.shortest_delay(speed)
  delay = max(shortest_delay, wanted_delay)
  corners = taut_corners(viewing, delay)
  proof taut_string_goes_forward(viewing, delay, corners, speed)
  curve = Curve.through(corners) else panic("the curve goes backward")
  proof taut_curve_is_safe(viewing, delay, curve, speed)
  if not is_safe_curve(viewing, delay, curve) { panic("the curve runs dry or overflows") }

  peak_rate = curve.peak_rate()
  proof taut_curve_is_within_rate(viewing, delay, curve, speed)
  proof taut_curve_is_within_rate(viewing, delay, curve, peak_rate - 1)
  if peak_rate > speed { panic("the curve is too fast for the connection") }
  if peak_rate > 0 and not viewing.is_too_slow(peak_rate - 1, delay) {
    panic("the curve's peak isn't the lowest")
  }

  Plan { viewing, shortest_delay, delay, curve, peak_rate }
}

pub fn Plan.play_time(self, frame: Int) -> Time {
  require @viewing.first_frame <= frame < @viewing.film.frame_count()
  claim never panics
  claim result - @delay == @viewing.time_of(frame)

  @viewing.time_of(frame) + @delay
}

// Each frame is a gate: the curve has to pass above the frame's end, and below a full buffer.
fn taut_corners(viewing: Viewing, delay: Delay) -> List<Point> {
  proved require has_open_gates(viewing, delay)
  claim never panics
  claim is_taut_string(viewing, delay, result)

  Viewing { film, buffer, first_frame, have, .. } = viewing
  var funnel = Funnel(Point { time: 0, offset: have })
  for frame in first_frame..film.frame_count() {
    invariant funnel.start() == Point { time: 0, offset: have }
    invariant has_gates_before(viewing, delay, funnel, frame)

    time = viewing.time_of(frame) + delay
    if time == 0 { continue }  // There's only no delay if the phone has this frame already.
    funnel.pass_below(Point { time, offset: min(film.start_of(frame) + buffer, film.size()) })
    funnel.pass_above(Point { time, offset: film.end_of(frame) })
  }

  funnel.finish()
}

fn is_safe_curve(viewing: Viewing, delay: Delay, curve: Curve) -> Bool {
  claim result == is_safe_throughout(viewing, delay, curve)

  Viewing { film, buffer, first_frame, have, .. } = viewing
  for frame in first_frame..film.frame_count() {
    time = viewing.time_of(frame) + delay
    full = min(film.start_of(frame) + buffer, film.size())
    if not curve.is_between(time, film.end_of(frame), full) { return false }
  }

  curve.offset_at(0) == have
}
