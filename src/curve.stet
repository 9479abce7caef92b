// A sending curve: the position that the sending has reached at each millisecond.
part proofs/curve

import ./film { max_film_size }

pub type Time = Int where 0 <= it <= 1 << 42

// A position counts all that a plan has to carry, where an offset counts only the film. With
// `link=` it's an offset plus the overhead of the plan's pieces up to there, and with `speed=` the
// two are the same. `Viewing.position_of` and `Viewing.offset_of` convert between them.
pub type Position = Int where 0 <= it <= 2 * max_film_size
pub data Point { time: Time, position: Position }

// The curve runs straight from each corner to the next, and is level after the last.
pub type Curve { pub readonly corners: List<Point> } where corners.size >= 1
  claim @corners[0].time == 0
  claim every j in 0..@corners.size {
    every i in 0..j { goes_forward(@corners[i], @corners[j]) }
  }

fn goes_forward(from: Point, to: Point) -> Bool {
  from.time < to.time and from.position <= to.position
}

// Returns none unless the corners start at time 0, and each goes forward from the one before.
pub fn Curve.through(take corners: List<Point>) -> Curve? {
  claim (result is not none)
    == ((old corners).size > 0
      and (old corners)[0].time == 0
      and every i in 1..(old corners).size { goes_forward((old corners)[i - 1], (old corners)[i]) })
  claim if result is some(curve) { curve.corners == old corners }

  if corners.is_empty() or corners[0].time != 0 { return none }
  for i in 1..corners.size {
    if not goes_forward(corners[i - 1], corners[i]) { return none }
  }

  Curve { corners }
}

// The whole bytes that the curve has reached by this time.
pub fn Curve.position_at(self, time: Time) -> Position {
  claim if time == 0 { result == @corners[0].position }
  claim if time >= @end().time { result == @end().position }
  claim every i in 1..@corners.size {
    (from, to) = (@corners[i - 1], @corners[i])
    if from.time <= time <= to.time {
      excess(from, to, time, result) <= 0 < excess(from, to, time, result + 1)
    }
  }

  next = @corners.partition_point(corner => corner.time <= time)
  from = @corners[next - 1]
  to = @corners.get(next) else return from.position
  rise =
    (to.position - from.position).mul_div(time - from.time, to.time - from.time, :floor) else never
  from.position + rise
}

// The same, but with any byte that the curve is partway through.
pub fn Curve.begun_at(self, time: Time) -> Position {
  claim if time == 0 { result == @corners[0].position }
  claim if time >= @end().time { result == @end().position }
  claim every i in 1..@corners.size {
    (from, to) = (@corners[i - 1], @corners[i])
    if from.time <= time <= to.time {
      excess(from, to, time, result - 1) < 0 <= excess(from, to, time, result)
    }
  }

  next = @corners.partition_point(corner => corner.time <= time)
  from = @corners[next - 1]
  to = @corners.get(next) else return from.position
  left =
    (to.position - from.position).mul_div(to.time - time, to.time - from.time, :floor) else never
  to.position - left
}

// This does the work of both `position_at` and `begun_at` with one search, and no division.
pub fn Curve.is_between(self, time: Time, low: Position, high: Position) -> Bool {
  claim never panics
  claim result == (@position_at(time) >= low and @begun_at(time) <= high)

  next = @corners.partition_point(corner => corner.time <= time)
  from = @corners[next - 1]
  to = @corners.get(next) else return low <= from.position <= high
  run = i128(to.time - from.time)
  height = from.position * run + i128(to.position - from.position) * (time - from.time)
  low * run <= height <= high * run
}

// The millisecond in which the curve begins the byte at this position.
pub fn Curve.time_of(self, position: Position) -> Time {
  require @corners[0].position <= position < @end().position
  claim result < @end().time and @begun_at(result) <= position < @begun_at(result + 1)

  next = @corners.partition_point(corner => corner.position <= position)
  (from, to) = (@corners[next - 1], @corners[next])
  rise = to.position - from.position
  wait = (to.time - from.time).mul_div(position - from.position, rise, :floor) else never
  from.time + wait
}

pub fn Curve.end(self) -> Point { @corners[@corners.size - 1] }

// How far a position is above the line through two points, times the time between those points.
pub spec fn excess(from: Point, to: Point, time: Int, position: Int) -> Int {
  (position - from.position) * (to.time - from.time)
    - (to.position - from.position) * (time - from.time)
}

// The rate of the steepest stretch, rounded up to whole bytes a second.
pub fn Curve.peak_rate(self) -> Int {
  claim result >= 0 and @is_within_rate(result)
  claim every rate: Int {
    if rate >= 0 and @is_within_rate(rate) { result <= rate }
  }

  var peak = 0
  for i in 1..@corners.size { peak = max(peak, rate_between(@corners[i - 1], @corners[i])) }
  peak
}

pub spec fn Curve.is_within_rate(self, rate: Int) -> Bool {
  every i in 1..@corners.size { is_reachable(@corners[i - 1], @corners[i], rate) }
}

pub spec fn is_reachable(from: Point, to: Point, rate: Int) -> Bool {
  1000 * (to.position - from.position) <= rate * (to.time - from.time)
}

fn rate_between(from: Point, to: Point) -> Int {
  (1000 * (to.position - from.position)).ceil_div(to.time - from.time)
}
