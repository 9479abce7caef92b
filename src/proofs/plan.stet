// Why the taut string always passes the plan's check.
part of plan

// Whether each frame fits in the buffer, and the phone already has any that plays at once.
spec fn has_open_gates(viewing: Viewing, delay: Delay) -> Bool {
  (delay > 0 or viewing.have >= viewing.film.end_of(viewing.first_frame))
    and every frame in viewing.first_frame..viewing.film.frame_count() {
      viewing.film.size_of(frame) <= viewing.buffer
    }
}

// Whether the string is taut, from what the phone has to the end of the film as the last frame
// plays.
spec fn is_taut_string(viewing: Viewing, delay: Delay, corners: [Point]) -> Bool {
  is_steadiest(viewing, delay, corners)
    and corners[0] == Point { time: 0, offset: viewing.have }
    and corners[corners.size - 1] == bound(viewing, delay, :floor, viewing.film.frame_count() - 1)
}

proof fn longer_delay_keeps_up(viewing: Viewing, rate: Rate, shortest: Delay, delay: Delay) {
  require viewing.keeps_up(rate, shortest), shortest <= delay
  claim viewing.keeps_up(rate, delay)
  claim has_open_gates(viewing, delay)
}

// The rate from any earlier ceiling to a floor is the most that a taut string ever needs. In the
// same way, the rate from a floor to a ceiling is the least.
proof fn taut_string_goes_forward(viewing: Viewing, delay: Delay, corners: [Point], speed: Speed) {
  require is_taut_string(viewing, delay, corners), viewing.keeps_up(speed, delay)
  claim every i in 1..corners.size { corners[i - 1].offset <= corners[i].offset }

  longer_delay_keeps_up(viewing, speed, delay, delay)
  (lows, highs) = (bounds(viewing, delay, :floor), bounds(viewing, delay, :ceiling))
  if corners.size > 1 {
    is_in_order(:floor, lows, corners, 0, corners.size - 1)
    prove highs[highs.size - 1] == corners[corners.size - 1]
    prove every i, low in lows {
      every j, high in highs {
        if low.time < high.time { low.offset <= high.offset }
      }
    } by {
      frames_are_in_order(viewing, viewing.first_frame + i, viewing.first_frame + j)
    }

    keeps_to_rate(:floor, lows, highs, corners, 0, 1)
  }
}

proof fn taut_curve_is_within_rate(viewing: Viewing, delay: Delay, curve: Curve, rate: Int) {
  require is_taut_string(viewing, delay, curve.corners)
  claim if rate >= 0 and viewing.keeps_up(rate, delay) { curve.is_within_rate(rate) }

  corners = curve.corners
  (lows, highs) = (bounds(viewing, delay, :floor), bounds(viewing, delay, :ceiling))
  if corners.size > 1 and rate >= 0 and viewing.keeps_up(rate, delay) {
    prove lows[lows.size - 1] == corners[corners.size - 1]
    prove every i, high in highs {
      every j, low in lows {
        if high.time < low.time { is_reachable(high, low, rate) }
      }
    } by {
      gate_is_reachable(viewing, delay, rate, viewing.first_frame + i, viewing.first_frame + j)
    }

    prove every low in lows { is_reachable(corners[0], low, rate) }
    keeps_to_rate(:ceiling, highs, lows, corners, rate, 1)
  }
}

proof fn gate_is_reachable(viewing: Viewing, delay: Delay, rate: Int, full: Int, frame: Int) {
  require rate >= 0, viewing.keeps_up(rate, delay)
  require viewing.first_frame <= full < viewing.film.frame_count()
  require viewing.first_frame <= frame < viewing.film.frame_count()

  spec high = bound(viewing, delay, :ceiling, full)
  spec low = bound(viewing, delay, :floor, frame)
  claim if high.time < low.time { is_reachable(high, low, rate) }
}

proof fn taut_curve_is_safe(viewing: Viewing, delay: Delay, curve: Curve, speed: Speed) {
  require is_taut_string(viewing, delay, curve.corners), viewing.keeps_up(speed, delay)
  claim is_safe_throughout(viewing, delay, curve)

  longer_delay_keeps_up(viewing, speed, delay, delay)
  prove every frame in viewing.first_frame..viewing.film.frame_count() {
    is_safe(viewing, frame, curve, delay)
  } by {
    if frame >= viewing.first_frame {
      frames_are_in_order(viewing, viewing.first_frame, frame)
      frames_are_in_order(viewing, viewing.film.frame_count() - 1, frame)
      passes_bound(curve, :floor, bounds(viewing, delay, :floor), frame - viewing.first_frame)
      passes_bound(curve, :ceiling, bounds(viewing, delay, :ceiling), frame - viewing.first_frame)
    }
  }
}

proof fn passes_bound(curve: Curve, side: Side, bounds: [Point], i: Int) {
  require is_taut(side, bounds, curve.corners), 0 <= i < bounds.size
  require 0 < bounds[i].time <= curve.end().time
  claim match side {
    :floor => curve.offset_at(bounds[i].time) >= bounds[i].offset
    :ceiling => curve.begun_at(bounds[i].time) <= bounds[i].offset
  }

  next = curve.corners.partition_point(corner => corner.time < bounds[i].time)
  prove is_on(side, curve.corners[next - 1], curve.corners[next], bounds[i])
}
