// Plans a viewing. The funnel proposes the curve, which is checked before it becomes a Plan.
part proofs/plan

import ./curve { Curve, Point, Time, is_reachable, never_goes_back }
import ./funnel { Funnel, Side, allows, is_on, is_taut, keeps_to_rate, stays_taut }
import ./transport { max_jitter }
import ./viewing { Delay, Rate, Unplayable, Speed, Viewing, frames_are_in_order, max_delay }

// The curve's time 0 is when sending starts, and the first frame plays `delay` after that.
pub type Plan {
  pub readonly viewing: Viewing,
  pub readonly shortest_delay: Delay,
  pub readonly delay: Delay,
  pub readonly curve: Curve,
  pub readonly peak_rate: Rate,
}
  // It starts from what the phone has, never lets it run dry, and never overflows it.
  claim is_safe_throughout(@viewing, @delay, @curve)
  claim @curve.end().position == @viewing.position_of(@viewing.film.size())

  // With `speed=`, it ends as the last frame plays, even if all of the film has come before then.
  claim if @viewing.transport is :bytes {
    @curve.end().time == @delay + @viewing.time_of(@viewing.film.frame_count() - 1)
  }

  // It keeps within its peak rate, and no schedule with this delay keeps within a lower one.
  claim @curve.is_within_rate(@peak_rate)
  claim @peak_rate == 0 or every schedule: List<Int> {
    not @viewing.plays(schedule, @peak_rate - 1, @delay, @viewing.film.frame_count())
  }

  // It only speeds up where the buffer is full, and only slows down where it's empty.
  claim is_steadiest(@viewing, @delay, @curve.corners)

pub spec fn is_safe_throughout(viewing: Viewing, delay: Delay, curve: Curve) -> Bool {
  curve.position_at(0) == viewing.have
    and every frame in viewing.first_frame..viewing.film.frame_count() {
      is_safe(viewing, frame, curve, delay)
    }
}

// Whether the frame can play on time. A byte takes up room as soon as it begins to arrive.
pub spec fn is_safe(viewing: Viewing, frame: Int, curve: Curve, delay: Delay) -> Bool {
  viewing.first_frame <= frame < viewing.film.frame_count()
    and curve.position_at(max(delay + viewing.due_at(frame), 0)) >= viewing.floor(frame)
    and curve.begun_at(delay + viewing.freed_at(frame)) <= viewing.ceiling(frame)
}

pub spec fn is_steadiest(viewing: Viewing, delay: Delay, corners: [Point]) -> Bool {
  is_taut(:floor, bounds(viewing, delay, :floor), corners)
    and is_taut(:ceiling, bounds(viewing, delay, :ceiling), corners)
}

// Each frame's floor or ceiling, at the time when it applies.
pub spec fn bounds(viewing: Viewing, delay: Delay, side: Side) -> [Point] {
  range_list(viewing.first_frame, viewing.film.frame_count())
    .map(frame => bound(viewing, delay, side, frame))
}

spec fn bound(viewing: Viewing, delay: Delay, side: Side, frame: Int) -> Point {
  if frame < viewing.first_frame or frame >= viewing.film.frame_count() {
    return Point { time: 0, position: 0 }
  }

  match side {
    :floor => Point { time: max(delay + viewing.due_at(frame), 0), position: viewing.floor(frame) }
    :ceiling => Point { time: delay + viewing.freed_at(frame), position: viewing.ceiling(frame) }
  }
}

// The plan starts after the shortest delay, or after `wanted_delay` if that's longer.
//
// The curve is checked here although the checks are proved never to fail. That proof is long, and
// goes through all of the funnel, and neither `stet test` nor `stet build` runs it. So if someone
// breaks the funnel, these panics are what fail a test, and keep a wrong curve from a phone. They
// also let the claims that a Plan is safe and has the lowest peak rest on a few short checks.
pub fn Plan.new(viewing: Viewing, speed: Speed, wanted_delay: Delay) -> Plan fails Unplayable {
  require speed >= viewing.transport.min_speed()

  // The curve always passes its checks. The `proof` lines below are why.
  claim never panics
  claim terminates
  claim if viewing.shortest_delay(speed) fails refusal { fails refusal }
  claim if viewing.shortest_delay(speed) returns shortest {
    succeeds
      and identical(result.viewing, viewing)
      and result.shortest_delay == shortest
      and result.delay == max(shortest, wanted_delay)
      and result.peak_rate <= speed
  }

  shortest_delay = viewing.shortest_delay(speed)
  delay = max(shortest_delay, wanted_delay)
  proof floors_are_reachable(viewing, delay, speed)
  corners = taut_corners(viewing, delay)
  proof taut_string_goes_forward(viewing, delay, corners)
  curve = Curve.through(corners) else panic("the curve goes backward")
  proof taut_curve_is_safe(viewing, delay, curve)
  if not is_safe_curve(viewing, delay, curve) { panic("the curve runs dry or overflows") }

  peak_rate = curve.peak_rate()
  proof taut_curve_is_within_rate(viewing, delay, curve, speed)
  proof taut_curve_is_within_rate(viewing, delay, curve, peak_rate - 1)
  if peak_rate > speed { panic("the curve is too fast for the connection") }
  if peak_rate > 0 and not viewing.must_run_dry(peak_rate - 1, delay) {
    panic("the curve's peak isn't the lowest")
  }

  Plan { viewing, shortest_delay, delay, curve, peak_rate }
}

pub fn Plan.play_time(self, frame: Int) -> Time {
  require @viewing.first_frame <= frame < @viewing.film.frame_count()
  claim never panics
  claim result - @delay == @viewing.time_of(frame)

  @viewing.time_of(frame) + @delay
}

// The curve has to pass above each frame's floor when that's due, and below its ceiling until its
// room is freed. The funnel takes those points in order of time, so `unfreed` is the first frame
// whose ceiling it doesn't have yet.
fn taut_corners(viewing: Viewing, delay: Delay) -> List<Point> {
  proved require has_open_gates(viewing, delay)
  claim never panics
  claim is_taut_string(viewing, delay, result)

  end = end_frame(viewing)
  var funnel = Funnel(Point { time: 0, position: viewing.have }), unfreed = viewing.first_frame
  for frame in viewing.first_frame..end {
    invariant has_bounds_before(viewing, delay, funnel, frame, unfreed) and unfreed <= frame
    invariant funnel.top().time <= funnel.end().time

    proof takes_bound(viewing, delay, :floor, funnel.lows, frame)
    due = delay + viewing.due_at(frame)
    if due <= 0 { continue }  // The delay is only this short if the phone has the frame already.
    while unfreed <= frame and delay + viewing.freed_at(unfreed) <= due {
      invariant has_bounds_before(viewing, delay, funnel, frame, unfreed) and unfreed <= frame + 1

      proof takes_bound(viewing, delay, :ceiling, funnel.highs, unfreed)
      freed = delay + viewing.freed_at(unfreed)
      if freed > 0 {
        funnel.pass_below(Point { time: freed, position: viewing.ceiling(unfreed) })
      }

      unfreed += 1
    }

    funnel.pass_above(Point { time: due, position: viewing.floor(frame) })
  }

  spec lows = funnel.lows
  spec highs = funnel.highs
  corners = funnel.finish()
  proof string_is_finished(viewing, delay, lows, highs, end, unfreed, corners)
  corners
}

// The curve ends when the frame before this one is due. With `speed=` that's the last frame, and
// with `link=` it's the first that needs the last piece.
fn end_frame(viewing: Viewing) -> Int {
  claim ends_before(viewing, result)

  var end = viewing.film.frame_count()
  if viewing.transport is :bytes { return end }
  total = viewing.position_of(viewing.film.size())
  if total == viewing.have { return viewing.first_frame }
  while end - 1 > viewing.first_frame and viewing.floor(end - 2) == total { end -= 1 }

  end
}

fn is_safe_curve(viewing: Viewing, delay: Delay, curve: Curve) -> Bool {
  claim result == is_safe_throughout(viewing, delay, curve)

  proof both_ends_decide(viewing, delay, curve)
  jitter = viewing.transport.jitter()
  curve.position_at(0) == viewing.have
    and passes_gates(viewing, delay - jitter, curve)
    and (jitter == 0 or passes_gates(viewing, delay + jitter, curve))
}

// Whether the curve is between each frame's floor and its ceiling, if the first plays at `start`.
fn passes_gates(viewing: Viewing, start: Int, curve: Curve) -> Bool {
  require -max_jitter <= start <= max_delay + max_jitter
  claim result == every frame in viewing.first_frame..viewing.film.frame_count() {
    is_in_gate(viewing, start, curve, frame)
  }

  for frame in viewing.first_frame..viewing.film.frame_count() {
    time = max(start + viewing.time_of(frame), 0)
    if not curve.is_between(time, viewing.floor(frame), viewing.ceiling(frame)) { return false }
  }

  true
}
