// How steep a taut string can be.
part of funnel

// Whether the line between two points is at most this rate, for the ceiling, or at least this
// rate, for the floor.
pub spec fn is_within(side: Side, rate: Int, from: Point, to: Point) -> Bool {
  match side {
    :ceiling => 1000 * (to.position - from.position) <= rate * (to.time - from.time)
    :floor => 1000 * (to.position - from.position) >= rate * (to.time - from.time)
  }
}

// Whether every line to a bound of the other side is within the rate, both from the start and from
// any earlier bound of this side.
pub spec fn allows(side: Side, own: [Point], other: [Point], start: Point, rate: Int) -> Bool {
  every to in other {
    is_within(side, rate, start, to) and every from in own {
      if from.time < to.time { is_within(side, rate, from, to) }
    }
  }
}

// A stretch that broke the rate would be followed by worse ones, up to a bound of the other side.
pub proof fn keeps_to_rate(
  side: Side,
  own: [Point],
  other: [Point],
  corners: [Point],
  rate: Int,
  first: Int,
) {
  require is_taut(side, own, corners), is_taut(side.other(), other, corners), first >= 1
  require allows(side, own, other, corners[0], rate), other.has(corners[corners.size - 1])
  decreases corners.size - first
  claim every i in first..corners.size { is_within(side, rate, corners[i - 1], corners[i]) }

  if first < corners.size {
    keeps_to_rate(side, own, other, corners, rate, first + 1)
    if not is_within(side, rate, corners[first - 1], corners[first]) {
      if other.has(corners[first]) {
        reaches_bound(side, own, other, corners, rate, first, corners[first])
      } else {
        bend_keeps_rate(side, rate, corners[first - 1], corners[first], corners[first + 1])
      }
    }
  }
}

// It would also come after worse ones, back to a bound of this side or to the start.
proof fn reaches_bound(
  side: Side,
  own: [Point],
  other: [Point],
  corners: [Point],
  rate: Int,
  i: Int,
  to: Point,
) {
  require is_taut(side, own, corners), allows(side, own, other, corners[0], rate)
  require 1 <= i < corners.size, not is_within(side, rate, corners[i - 1], corners[i])
  require other.has(to), to.time >= corners[i].time
  decreases i
  claim is_within(side, rate, corners[i - 1], to)

  if i > 1 and not own.has(corners[i - 1]) {
    bend_keeps_rate(side, rate, corners[i - 2], corners[i - 1], corners[i])
    reaches_bound(side, own, other, corners, rate, i - 1, to)
  }
}

proof fn bend_keeps_rate(side: Side, rate: Int, a: Point, b: Point, c: Point) {
  require a.time < b.time < c.time
  claim if is_on(side, a, b, c) and is_within(side, rate, b, c) { is_within(side, rate, a, b) }
  claim if is_on(side.other(), a, b, c) and is_within(side, rate, a, b) {
    is_within(side, rate, b, c)
  }

  (rise, run) = (b.position - a.position, b.time - a.time)
  (next_rise, next_run) = (c.position - b.position, c.time - b.time)
  fractions_are_ordered(rise, run, next_rise, next_run, rate, 1000)
}

// If a / b <= c / d <= e / f, then a / b <= e / f, and the same with >=.
proof fn fractions_are_ordered(a: Int, b: Int, c: Int, d: Int, e: Int, f: Int) {
  require b > 0, d > 0, f > 0
  claim if a * d <= c * b and c * f <= e * d { a * f <= e * b }
  claim if a * d >= c * b and c * f >= e * d { a * f >= e * b }
}
