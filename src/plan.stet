// Plans a viewing. The funnel proposes the curve, which is checked before it becomes a Plan.
import ./curve { Curve, Point, Time }
import ./film { Offset }
import ./funnel { Funnel }
import ./viewing { Delay, Rate, Refusal, Speed, Viewing }

// The curve's time 0 is when sending starts, and the first frame plays `delay` after that.
pub type Plan {
  pub readonly viewing: Viewing,
  pub readonly shortest_delay: Delay,
  pub readonly delay: Delay,
  pub readonly curve: Curve,
  pub readonly peak_rate: Rate,
}
  // It starts from what the phone has, never lets it run dry, and never overflows it.
  claim is_safe_throughout(@viewing, @delay, @curve)

  // It keeps within its peak rate, and no schedule with this delay keeps within a lower one.
  claim @curve.is_within_rate(@peak_rate)
  claim @peak_rate == 0 or every schedule: List<Int> {
    not @viewing.plays(schedule, @peak_rate - 1, @delay, @viewing.film.frame_count())
  }

pub spec fn is_safe_throughout(viewing: Viewing, delay: Delay, curve: Curve) -> Bool {
  curve.offset_at(0) == viewing.have
    and every frame in viewing.first_frame..viewing.film.frame_count() {
      is_safe(viewing, frame, curve, viewing.time_of(frame) + delay)
    }
}

// Whether the frame can play at this time. A byte takes up room as soon as it begins to arrive.
pub spec fn is_safe(viewing: Viewing, frame: Int, curve: Curve, time: Time) -> Bool {
  curve.offset_at(time) >= viewing.film.end_of(frame)
    and curve.begun_at(time) <= viewing.film.size()
    and curve.begun_at(time) - viewing.film.start_of(frame) <= viewing.buffer
}

// The plan starts after the shortest delay, or after `wanted_delay` if that's longer.
pub fn Plan.new(viewing: Viewing, speed: Speed, wanted_delay: Delay) -> Plan fails Refusal {
  claim if viewing.shortest_delay(speed) fails refusal { fails refusal }
  claim if viewing.shortest_delay(speed) returns shortest {
    succeeds
      and identical(result.viewing, viewing)
      and result.shortest_delay == shortest
      and result.delay == max(shortest, wanted_delay)
      and result.peak_rate <= speed
  }

  shortest_delay = viewing.shortest_delay(speed)
  delay = max(shortest_delay, wanted_delay)
  curve = Curve.through(taut_corners(viewing, delay)) else panic("the curve goes backward")
  if not is_safe_curve(viewing, delay, curve) { panic("the curve runs dry or overflows") }

  peak_rate = curve.peak_rate()
  if peak_rate > speed { panic("the curve is too fast for the connection") }
  if peak_rate > 0 and not viewing.is_too_slow(peak_rate - 1, delay) {
    panic("the curve's peak isn't the lowest")
  }

  Plan { viewing, shortest_delay, delay, curve, peak_rate }
}

pub fn Plan.play_time(self, frame: Int) -> Time { @viewing.time_of(frame) + @delay }

// Each frame is a gate: the curve has to pass above the frame's end, and below a full buffer.
fn taut_corners(viewing: Viewing, delay: Delay) -> List<Point> {
  Viewing { film, buffer, first_frame, have } = viewing
  var funnel = Funnel(Point { time: 0, offset: have })
  for frame in first_frame..film.frame_count() {
    invariant funnel.end().time
      == if frame == first_frame { 0 } else { viewing.time_of(frame - 1) + delay }

    time = viewing.time_of(frame) + delay
    if time == 0 { continue }  // There's only no delay if the phone has this frame already.
    funnel.pass_between(time, film.end_of(frame), min(film.start_of(frame) + buffer, film.size()))
  }

  funnel.finish()
}

fn is_safe_curve(viewing: Viewing, delay: Delay, curve: Curve) -> Bool {
  claim result == is_safe_throughout(viewing, delay, curve)

  Viewing { film, buffer, first_frame, have } = viewing
  for frame in first_frame..film.frame_count() {
    time = viewing.time_of(frame) + delay
    if curve.offset_at(time) < film.end_of(frame) { return false }
    if curve.begun_at(time) > min(film.start_of(frame) + buffer, film.size()) { return false }
  }

  curve.offset_at(0) == have
}
