// A sending curve: how far into the film the server has got at each millisecond.
part proofs/curve

import ./film { max_film_size }

pub type Time = Int where 0 <= it <= 1 << 42

// An offset in the film, plus any overhead that the plan has sent before it.
pub type Position = Int where 0 <= it <= 2 * max_film_size
pub data Point { time: Time, offset: Position }

// The curve runs straight from each corner to the next, and is level after the last.
pub type Curve { pub readonly corners: List<Point> } where corners.size >= 1
  claim @corners[0].time == 0
  claim every j in 0..@corners.size {
    every i in 0..j { goes_forward(@corners[i], @corners[j]) }
  }

fn goes_forward(from: Point, to: Point) -> Bool { from.time < to.time and from.offset <= to.offset }

// Returns none unless the corners start at time 0, and go forward in time and through the film.
pub fn Curve.through(take corners: List<Point>) -> Curve? {
  claim (result is not none)
    == ((old corners).size > 0
      and (old corners)[0].time == 0
      and every i in 1..(old corners).size { goes_forward((old corners)[i - 1], (old corners)[i]) })
  claim if result is some(curve) { curve.corners == old corners }

  if corners.is_empty() or corners[0].time != 0 { return none }
  for i in 1..corners.size {
    if not goes_forward(corners[i - 1], corners[i]) { return none }
  }

  Curve { corners }
}

// The whole bytes that the curve has reached by this time.
pub fn Curve.offset_at(self, time: Time) -> Position {
  claim if time == 0 { result == @corners[0].offset }
  claim if time >= @end().time { result == @end().offset }
  claim every i in 1..@corners.size {
    (from, to) = (@corners[i - 1], @corners[i])
    if from.time <= time <= to.time {
      excess(from, to, time, result) <= 0 < excess(from, to, time, result + 1)
    }
  }

  next = @corners.partition_point(corner => corner.time <= time)
  from = @corners[next - 1]
  to = @corners.get(next) else return from.offset
  rise = (to.offset - from.offset).mul_div(time - from.time, to.time - from.time, :floor) else never
  from.offset + rise
}

// The same, but with any byte that the curve is partway through.
pub fn Curve.begun_at(self, time: Time) -> Position {
  claim if time == 0 { result == @corners[0].offset }
  claim if time >= @end().time { result == @end().offset }
  claim every i in 1..@corners.size {
    (from, to) = (@corners[i - 1], @corners[i])
    if from.time <= time <= to.time {
      excess(from, to, time, result - 1) < 0 <= excess(from, to, time, result)
    }
  }

  next = @corners.partition_point(corner => corner.time <= time)
  from = @corners[next - 1]
  to = @corners.get(next) else return from.offset
  left = (to.offset - from.offset).mul_div(to.time - time, to.time - from.time, :floor) else never
  to.offset - left
}

// This does the work of both `offset_at` and `begun_at` with one search, and no division.
pub fn Curve.is_between(self, time: Time, low: Position, high: Position) -> Bool {
  claim never panics
  claim result == (@offset_at(time) >= low and @begun_at(time) <= high)

  next = @corners.partition_point(corner => corner.time <= time)
  from = @corners[next - 1]
  to = @corners.get(next) else return low <= from.offset <= high
  run = i128(to.time - from.time)
  height = from.offset * run + i128(to.offset - from.offset) * (time - from.time)
  low * run <= height <= high * run
}

// The millisecond in which the curve begins the byte at this offset.
pub fn Curve.time_of(self, offset: Position) -> Time {
  require @corners[0].offset <= offset < @end().offset
  claim result < @end().time and @begun_at(result) <= offset < @begun_at(result + 1)

  next = @corners.partition_point(corner => corner.offset <= offset)
  (from, to) = (@corners[next - 1], @corners[next])
  rise = to.offset - from.offset
  wait = (to.time - from.time).mul_div(offset - from.offset, rise, :floor) else never
  from.time + wait
}

pub fn Curve.end(self) -> Point { @corners[@corners.size - 1] }

// How far an offset is above the line through two points, times the time between those points.
pub spec fn excess(from: Point, to: Point, time: Int, offset: Int) -> Int {
  (offset - from.offset) * (to.time - from.time) - (to.offset - from.offset) * (time - from.time)
}

// The rate of the steepest stretch, rounded up to whole bytes a second.
pub fn Curve.peak_rate(self) -> Int {
  claim result >= 0 and @is_within_rate(result)
  claim every rate: Int {
    if rate >= 0 and @is_within_rate(rate) { result <= rate }
  }

  var peak = 0
  for i in 1..@corners.size { peak = max(peak, rate_between(@corners[i - 1], @corners[i])) }
  peak
}

pub spec fn Curve.is_within_rate(self, rate: Int) -> Bool {
  every i in 1..@corners.size { is_reachable(@corners[i - 1], @corners[i], rate) }
}

pub spec fn is_reachable(from: Point, to: Point, rate: Int) -> Bool {
  1000 * (to.offset - from.offset) <= rate * (to.time - from.time)
}

fn rate_between(from: Point, to: Point) -> Int {
  (1000 * (to.offset - from.offset)).ceil_div(to.time - from.time)
}
