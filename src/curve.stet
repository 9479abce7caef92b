// A sending curve: how far into the film the server has got at each millisecond.
import ./film { Offset }

pub type Time = Int where 0 <= it <= 1 << 42
pub data Point { time: Time, offset: Offset }

// The curve runs straight from each corner to the next, and is level after the last.
pub type Curve { pub readonly corners: List<Point> } where corners.size >= 1
  claim @corners[0].time == 0
  claim every i in 1..@corners.size { goes_forward(@corners[i - 1], @corners[i]) }

fn goes_forward(from: Point, to: Point) -> Bool { from.time < to.time and from.offset <= to.offset }

// Returns none unless the corners start at time 0, and go forward in time and through the film.
pub fn Curve.through(take corners: List<Point>) -> Curve? {
  if corners.is_empty() or corners[0].time != 0 { return none }
  for i in 1..corners.size {
    if not goes_forward(corners[i - 1], corners[i]) { return none }
  }

  Curve { corners }
}

// The whole bytes that the curve has reached by this time.
pub fn Curve.offset_at(self, time: Time) -> Offset {
  claim if time == 0 { result == @corners[0].offset }

  next = @corners.partition_point(corner => corner.time <= time)
  from = @corners[next - 1]
  to = @corners.get(next) else return from.offset
  rise = (to.offset - from.offset).mul_div(time - from.time, to.time - from.time, :floor) else never
  from.offset + rise
}

// The rate of the steepest stretch, rounded up to whole bytes a second.
pub fn Curve.peak_rate(self) -> Int {
  claim result >= 0 and @is_within_rate(result)

  var peak = 0
  for i in 1..@corners.size { peak = max(peak, rate_between(@corners[i - 1], @corners[i])) }
  peak
}

pub spec fn Curve.is_within_rate(self, rate: Int) -> Bool {
  every i in 1..@corners.size { is_reachable(@corners[i - 1], @corners[i], rate) }
}

spec fn is_reachable(from: Point, to: Point, rate: Int) -> Bool {
  1000 * (to.offset - from.offset) <= rate * (to.time - from.time)
}

fn rate_between(from: Point, to: Point) -> Int {
  (1000 * (to.offset - from.offset)).ceil_div(to.time - from.time)
}
