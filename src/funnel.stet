// Pulls a string taut through a row of gates, in time that's linear in their number.
//
// Of all the curves through the gates, the taut one has the lowest peak rate and varies the least
// (Salehi and others, "Supporting stored video", 1996).
import ./curve { Point, Time }
import ./film { Offset }

// The string is settled as far as the last of `corners`. From there, `floor` is the taut path to
// the bottom of the latest gate, and `ceiling` is the one to its top. The string runs between them.
pub type Funnel {
  corners: List<Point>,
  floor: Deque<Point> = Deque(),
  ceiling: Deque<Point> = Deque(),
}

table Side | sign: Int {
  floor    | -1
  ceiling  | 1
}

pub fn Funnel.new(start: Point) -> Funnel { Funnel { corners: [start] } }

// Adds a gate, which has to be later than the start and the other gates.
pub fn Funnel.pass_between(edit self, time: Time, low: Offset, high: Offset) {
  require low <= high

  extend(edit @corners, edit @ceiling, edit @floor, :ceiling, Point { time, offset: high })
  extend(edit @corners, edit @floor, edit @ceiling, :floor, Point { time, offset: low })
}

// Returns the string's corners. It ends at the bottom of the last gate.
pub fn Funnel.finish(take self) -> List<Point> {
  var corners = take @corners
  for point in @floor { corners.push(point) }
  corners
}

// Extends one side's path to a point.
fn extend(
  edit corners: List<Point>,
  edit path: Deque<Point>,
  edit opposite: Deque<Point>,
  side: Side,
  point: Point,
) {
  // The path lifts off the points that it no longer bends around.
  while path.last() is some(last) {
    previous = if path.size > 1 { path[path.size - 2] } else { corners[corners.size - 1] }
    if bend(previous, last, point) == side.sign { break }
    _ = path.pop_back()
  }

  // If it's now straight and cuts through the other side, the string has to bend there.
  while path.is_empty()
      and opposite.first() is some(first)
      and bend(corners[corners.size - 1], first, point) == -side.sign {
    corners.push(first)
    _ = opposite.pop_front()
  }

  path.push_back(point)
}

// Returns 1 if `to` is above the line through `from` and `via`, -1 if it's below, and otherwise 0.
fn bend(from: Point, via: Point, to: Point) -> Int {
  actual = i128(to.offset - from.offset) * (via.time - from.time)
  straight = i128(via.offset - from.offset) * (to.time - from.time)
  if actual > straight { 1 } else if actual < straight { -1 } else { 0 }
}
