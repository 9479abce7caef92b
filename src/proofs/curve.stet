// What follows from the curve's corners, for the times between them.
part of curve

pub proof fn never_goes_back(curve: Curve, earlier: Time, later: Time) {
  require earlier <= later
  claim curve.begun_at(earlier) <= curve.begun_at(later)
  claim curve.position_at(earlier) <= curve.position_at(later)
  claim curve.position_at(later) <= curve.begun_at(later) <= curve.position_at(later) + 1
  claim curve.begun_at(later) <= curve.end().position
}

// The bytes that are both begun and finished between two times are within the curve's rate.
pub proof fn keeps_to_rate(curve: Curve, rate: Int, earlier: Time, later: Time) {
  require rate >= 0, curve.is_within_rate(rate), earlier <= later
  claim 1000 * (curve.position_at(later) - curve.begun_at(earlier)) <= rate * (later - earlier)

  corners = curve.corners
  start = Point { time: earlier, position: curve.begun_at(earlier) }
  finish = Point { time: later, position: curve.position_at(later) }
  first = corners.partition_point(corner => corner.time <= earlier)
  last = corners.partition_point(corner => corner.time <= later)
  if first < last {
    stretch_keeps_to_rate(corners[first - 1], corners[first], rate, start, corners[first])
    corners_keep_to_rate(curve, rate, first, last - 1)
    if last < corners.size {
      stretch_keeps_to_rate(corners[last - 1], corners[last], rate, corners[last - 1], finish)
    }
  } else if first < corners.size {
    stretch_keeps_to_rate(corners[first - 1], corners[first], rate, start, finish)
  }
}

proof fn stretch_keeps_to_rate(from: Point, to: Point, rate: Int, above: Point, below: Point) {
  require from.time < to.time, is_reachable(from, to, rate), above.time <= below.time
  require excess(from, to, above.time, above.position) >= 0
  require excess(from, to, below.time, below.position) <= 0
  claim is_reachable(above, below, rate)

  mul_monotonic(
    1000 * (to.position - from.position),
    rate * (to.time - from.time),
    below.time - above.time,
  )
}

proof fn corners_keep_to_rate(curve: Curve, rate: Int, first: Int, last: Int) {
  require curve.is_within_rate(rate), 0 <= first <= last < curve.corners.size
  decreases last
  claim is_reachable(curve.corners[first], curve.corners[last], rate)

  if first < last { corners_keep_to_rate(curve, rate, first, last - 1) }
}
