// Why the taut string always passes the plan's check.
part of plan

// Whether the phone already has any frame that's due at once, and no floor is above a ceiling that
// applies at the same time or later.
spec fn has_open_gates(viewing: Viewing, delay: Delay) -> Bool {
  every low in bounds(viewing, delay, :floor) {
    (low.time > 0 or low.position <= viewing.have)
      and every high in bounds(viewing, delay, :ceiling) {
        high.time < low.time or high.position >= low.position
      }
  }
}

// Whether these are one side's bounds for the frames before `end`, apart from any at time 0.
spec fn are_bounds_before(
  viewing: Viewing,
  delay: Delay,
  side: Side,
  given: [Point],
  end: Int,
) -> Bool {
  given.all(point => bounds(viewing, delay, side).has(point))
    and every frame in viewing.first_frame..end {
      bound(viewing, delay, side, frame).time == 0 or given.has(bound(viewing, delay, side, frame))
    }
}

// The last of them, or the start if there's none.
spec fn latest_bound(viewing: Viewing, delay: Delay, side: Side, end: Int) -> Point {
  last = bound(viewing, delay, side, end - 1)
  if last.time == 0 { Point { time: 0, position: viewing.have } } else { last }
}

// Whether the funnel has the floors before `frame` and the ceilings before `unfreed`, and the next
// ceiling is later than all of those floors.
spec fn has_bounds_before(
  viewing: Viewing,
  delay: Delay,
  funnel: Funnel,
  frame: Int,
  unfreed: Int,
) -> Bool {
  viewing.first_frame <= unfreed <= viewing.film.frame_count()
    and funnel.start() == Point { time: 0, position: viewing.have }
    and are_bounds_before(viewing, delay, :floor, funnel.lows, frame)
    and are_bounds_before(viewing, delay, :ceiling, funnel.highs, unfreed)
    and funnel.end() == latest_bound(viewing, delay, :floor, frame)
    and funnel.top() == latest_bound(viewing, delay, :ceiling, unfreed)
    and (unfreed == viewing.film.frame_count()
      or funnel.end().time == 0
      or bound(viewing, delay, :ceiling, unfreed).time > funnel.end().time)
}

// Whether the string is taut, from what the phone has to the end of the film as a frame is due.
// With `speed=`, that's the last frame.
spec fn is_taut_string(viewing: Viewing, delay: Delay, corners: [Point]) -> Bool {
  is_steadiest(viewing, delay, corners)
    and corners[0] == Point { time: 0, position: viewing.have }
    and corners[corners.size - 1].position == viewing.position_of(viewing.film.size())
    and (corners.size == 1 or bounds(viewing, delay, :floor).has(corners[corners.size - 1]))
    and if viewing.transport is :bytes {
      corners[corners.size - 1].time == delay + viewing.time_of(viewing.film.frame_count() - 1)
    }
}

proof fn is_bound(viewing: Viewing, delay: Delay, side: Side, frame: Int) {
  require viewing.first_frame <= frame < viewing.film.frame_count()
  claim bounds(viewing, delay, side).has(bound(viewing, delay, side, frame))

  prove bounds(viewing, delay, side)[frame - viewing.first_frame]
    == bound(viewing, delay, side, frame)
}

proof fn takes_bound(viewing: Viewing, delay: Delay, side: Side, given: [Point], frame: Int) {
  spec point = bound(viewing, delay, side, frame)

  require viewing.first_frame <= frame < viewing.film.frame_count()
  require are_bounds_before(viewing, delay, side, given, frame)

  claim are_bounds_before(viewing, delay, side, given + [point], frame + 1)
  claim if point.time == 0 { are_bounds_before(viewing, delay, side, given, frame + 1) }
  claim bounds(viewing, delay, side).has(point)
  claim point.time == 0 or latest_bound(viewing, delay, side, frame).time < point.time
  claim latest_bound(viewing, delay, side, frame).time <= point.time
  claim frame + 1 == viewing.film.frame_count()
    or bound(viewing, delay, :ceiling, frame + 1).time > point.time

  is_bound(viewing, delay, side, frame)
}

// The bounds that the funnel wasn't given are at time 0, or after the string's end.
proof fn rest_are_cleared(
  viewing: Viewing,
  delay: Delay,
  side: Side,
  given: [Point],
  end: Int,
  corners: [Point],
) {
  require viewing.first_frame <= end <= viewing.film.frame_count()
  require are_bounds_before(viewing, delay, side, given, end)
  require is_taut(side, given, corners), corners[0].time == 0

  spec last = corners[corners.size - 1]

  require end == viewing.film.frame_count()
    or last.time == 0
    or bound(viewing, delay, side, end).time > last.time

  claim is_taut(side, bounds(viewing, delay, side), corners)

  stays_taut(side, given, bounds(viewing, delay, side), corners)
}

proof fn string_is_finished(
  viewing: Viewing,
  delay: Delay,
  lows: [Point],
  highs: [Point],
  end: Int,
  unfreed: Int,
  corners: [Point],
) {
  require has_open_gates(viewing, delay), ends_before(viewing, end)
  require viewing.first_frame <= unfreed <= end
  require are_bounds_before(viewing, delay, :floor, lows, end), is_taut(:floor, lows, corners)
  require are_bounds_before(viewing, delay, :ceiling, highs, unfreed),
    is_taut(:ceiling, highs, corners)

  spec last = corners[corners.size - 1]

  require corners[0] == Point { time: 0, position: viewing.have }
  require last == latest_bound(viewing, delay, :floor, end)
  require unfreed == viewing.film.frame_count()
    or last.time == 0
    or bound(viewing, delay, :ceiling, unfreed).time > last.time

  claim is_taut_string(viewing, delay, corners)

  if end > viewing.first_frame { is_bound(viewing, delay, :floor, end - 1) }

  rest_are_cleared(viewing, delay, :floor, lows, end, corners)
  rest_are_cleared(viewing, delay, :ceiling, highs, unfreed, corners)
}

// Whether the frames before this one need all that's left of the film. With `speed=`, they have to
// be all of its frames.
spec fn ends_before(viewing: Viewing, end: Int) -> Bool {
  viewing.first_frame <= end <= viewing.film.frame_count()
    and (viewing.transport is :pieces(_) or end == viewing.film.frame_count())
    and viewing.position_of(viewing.film.size())
      == if end == viewing.first_frame { viewing.have } else { viewing.floor(end - 1) }
}

// At a rate that keeps up, each floor can be reached from the start and from any earlier ceiling.
proof fn floors_are_reachable(viewing: Viewing, delay: Delay, rate: Int) {
  require rate >= 0, viewing.keeps_up(rate, delay)

  spec lows = bounds(viewing, delay, :floor)
  spec highs = bounds(viewing, delay, :ceiling)
  spec start = Point { time: 0, position: viewing.have }
  claim has_open_gates(viewing, delay)
  claim allows(:ceiling, highs, lows, start, rate)

  prove every i, low in lows {
    is_reachable(start, low, rate) and (low.time > 0 or low.position <= viewing.have)
  } by {
    gate_is_reachable(viewing, delay, rate, viewing.first_frame, viewing.first_frame + i)
  }

  prove every i, low in lows {
    every j, high in highs {
      if high.time < low.time {
        is_reachable(high, low, rate)
      } else {
        high.position >= low.position
      }
    }
  } by {
    gate_is_reachable(viewing, delay, rate, viewing.first_frame + j, viewing.first_frame + i)
  }
}

proof fn gate_is_reachable(
  viewing: Viewing,
  delay: Delay,
  rate: Int,
  high_frame: Int,
  low_frame: Int,
) {
  require rate >= 0, viewing.keeps_up(rate, delay)
  require viewing.first_frame <= high_frame < viewing.film.frame_count()
  require viewing.first_frame <= low_frame < viewing.film.frame_count()

  spec high = bound(viewing, delay, :ceiling, high_frame)
  spec low = bound(viewing, delay, :floor, low_frame)
  claim is_reachable(Point { time: 0, position: viewing.have }, low, rate)
  claim low.time > 0 or low.position <= viewing.have
  claim if high.time < low.time {
    is_reachable(high, low, rate)
  } else {
    high.position >= low.position
  }

  frames_are_in_order(viewing, min(high_frame, low_frame), max(high_frame, low_frame))
  prove viewing.keeps_up_from_start(rate, delay, low_frame)
  prove viewing.keeps_up_between(rate, min(high_frame, low_frame), low_frame)
}

proof fn bounds_are_in_the_film(viewing: Viewing, delay: Delay) {
  claim every i, low in bounds(viewing, delay, :floor) {
    low.position <= viewing.position_of(viewing.film.size())
  } by {
    frames_are_in_order(viewing, viewing.first_frame + i, viewing.first_frame + i)
  }

  claim every i, high in bounds(viewing, delay, :ceiling) { viewing.have <= high.position } by {
    frames_are_in_order(viewing, viewing.first_frame + i, viewing.first_frame + i)
  }
}

// The rate from any earlier ceiling to a floor is the most that a taut string ever needs. In the
// same way, the rate from a floor to a ceiling is the least. The string's end counts as a ceiling.
proof fn taut_string_goes_forward(viewing: Viewing, delay: Delay, corners: [Point]) {
  require is_taut_string(viewing, delay, corners), has_open_gates(viewing, delay)
  claim every i in 1..corners.size { corners[i - 1].position <= corners[i].position }

  (lows, highs) = (bounds(viewing, delay, :floor), bounds(viewing, delay, :ceiling))
  last = corners[corners.size - 1]

  // No floor is above the end, and no ceiling is below the start.
  bounds_are_in_the_film(viewing, delay)
  stays_taut(:ceiling, highs, highs + [last], corners)
  keeps_to_rate(:floor, lows, highs + [last], corners, 0, 1)
}

proof fn taut_curve_is_within_rate(viewing: Viewing, delay: Delay, curve: Curve, rate: Int) {
  require is_taut_string(viewing, delay, curve.corners)
  claim if rate >= 0 and viewing.keeps_up(rate, delay) { curve.is_within_rate(rate) }

  (lows, highs) = (bounds(viewing, delay, :floor), bounds(viewing, delay, :ceiling))
  if curve.corners.size > 1 and rate >= 0 and viewing.keeps_up(rate, delay) {
    floors_are_reachable(viewing, delay, rate)
    keeps_to_rate(:ceiling, highs, lows, curve.corners, rate, 1)
  }
}

proof fn taut_curve_is_safe(viewing: Viewing, delay: Delay, curve: Curve) {
  require is_taut_string(viewing, delay, curve.corners), has_open_gates(viewing, delay)
  claim is_safe_throughout(viewing, delay, curve)

  prove every frame in viewing.first_frame..viewing.film.frame_count() {
    is_safe(viewing, frame, curve, delay)
  } by {
    taut_curve_passes(viewing, delay, curve, frame)
  }
}

proof fn taut_curve_passes(viewing: Viewing, delay: Delay, curve: Curve, frame: Int) {
  require is_taut_string(viewing, delay, curve.corners), has_open_gates(viewing, delay)
  require viewing.first_frame <= frame < viewing.film.frame_count()
  claim is_safe(viewing, frame, curve, delay)

  (low, high) = (bound(viewing, delay, :floor, frame), bound(viewing, delay, :ceiling, frame))
  is_bound(viewing, delay, :floor, frame)
  is_bound(viewing, delay, :ceiling, frame)
  frames_are_in_order(viewing, frame, frame)
  if 0 < low.time <= curve.end().time {
    passes_bound(curve, :floor, bounds(viewing, delay, :floor), low)
  }

  if 0 < high.time <= curve.end().time {
    passes_bound(curve, :ceiling, bounds(viewing, delay, :ceiling), high)
  }

  prove curve.position_at(low.time) >= low.position
  prove curve.begun_at(high.time) <= high.position
}

proof fn passes_bound(curve: Curve, side: Side, bounds: [Point], point: Point) {
  require is_taut(side, bounds, curve.corners), bounds.has(point)
  require 0 < point.time <= curve.end().time
  claim match side {
    :floor => curve.position_at(point.time) >= point.position
    :ceiling => curve.begun_at(point.time) <= point.position
  }

  next = curve.corners.partition_point(corner => corner.time < point.time)
  prove is_on(side, curve.corners[next - 1], curve.corners[next], point)
}

spec fn is_in_gate(viewing: Viewing, start: Int, curve: Curve, frame: Int) -> Bool {
  time = max(start + viewing.time_of(frame), 0)
  curve.position_at(time) >= viewing.floor(frame) and curve.begun_at(time) <= viewing.ceiling(frame)
}

// A curve never goes back, so it's safe exactly if it's in the gate at both ends of the jitter.
proof fn both_ends_decide(viewing: Viewing, delay: Delay, curve: Curve) {
  spec jitter = viewing.transport.jitter()
  claim every frame in viewing.first_frame..viewing.film.frame_count() {
    is_safe(viewing, frame, curve, delay)
      == (is_in_gate(viewing, delay - jitter, curve, frame)
        and is_in_gate(viewing, delay + jitter, curve, frame))
  } by {
    never_goes_back(curve, max(delay + viewing.due_at(frame), 0), delay + viewing.freed_at(frame))
  }
}
