// Pulls a string taut between two rows of points, in time that's linear in their number.
//
// Of all the curves between them, the taut one has the lowest peak rate and varies the least
// (Salehi and others, "Supporting stored video", 1996).
part proofs/funnel, proofs/taut

import ./curve { Point, excess }

// The string is settled as far as the last of `corners`. From there, `floor` is the taut path to
// the latest low point, and `ceiling` is the one to the latest high. The string runs between them.
pub type Funnel {
  corners: List<Point>,
  floor: Deque<Point> = Deque(),
  ceiling: Deque<Point> = Deque(),
  pub readonly lows: Bounds = proof_only([]),
  pub readonly highs: Bounds = proof_only([]),
}
  claim is_side(:floor, @lows, @corners, @floor.items(), @ceiling.items())
  claim is_side(:ceiling, @highs, @corners, @ceiling.items(), @floor.items())

// All the points so far that the string has to pass above, or all that it has to pass below.
pub type Bounds = ProofOnly<List<Point>>

pub table Side | sign: Int {
  floor        | -1
  ceiling      | 1
}

// Whether the string never crosses one side's bounds, and only bends around that side at one of
// them. So a string that's taut on both sides only speeds up at a ceiling, and slows at a floor.
pub spec fn is_taut(side: Side, bounds: [Point], corners: [Point]) -> Bool {
  corners.size >= 1 and every i in 1..corners.size {
    (from, to) = (corners[i - 1], corners[i])
    from.time < to.time
      and (i == 1 or bounds.has(from) or is_on(side.other(), corners[i - 2], from, to))
      and every bound in bounds {
        if from.time < bound.time <= to.time { is_on(side, from, to, bound) }
      }
  }
}

// Whether a point is on this side of the line through `from` and `to`, or on the line itself.
pub spec fn is_on(side: Side, from: Point, to: Point, point: Point) -> Bool {
  opaque

  match side {
    :floor => excess(from, to, point.time, point.position) <= 0
    :ceiling => excess(from, to, point.time, point.position) >= 0
  }
}

pub spec fn Side.other(self) -> Side {
  if self is :floor { :ceiling } else { :floor }
}

pub spec fn Funnel.start(self) -> Point { @corners[0] }

// The latest point that the string passes above, or the start if there's none.
pub spec fn Funnel.end(self) -> Point { tip(@corners, @floor.items()) }

// The latest point that it passes below, or the start if there's none.
pub spec fn Funnel.top(self) -> Point { tip(@corners, @ceiling.items()) }

pub fn Funnel.new(start: Point) -> Funnel {
  claim result.start() == start and result.end() == start and result.top() == start
  claim result.lows.is_empty() and result.highs.is_empty()

  Funnel { corners: [start] }
}

// Points come in order of time. If a high and a low have the same time, the high comes first.
pub fn Funnel.pass_below(edit self, high: Point) {
  proved require high.time > @top().time and high.time > @end().time
  claim never panics
  claim terminates
  claim @start() == old @start() and @end() == old @end() and @top() == high
  claim @lows == old @lows and @highs == old @highs + [high]

  extend(edit @corners, edit @ceiling, edit @floor, :ceiling, high, @highs, @lows)
  @highs = proof_only(@highs + [high])
}

pub fn Funnel.pass_above(edit self, low: Point) {
  proved require low.time > @end().time and low.time >= @top().time
  proved require every high in @highs { high.time < low.time or high.position >= low.position }
  claim never panics
  claim terminates
  claim @start() == old @start() and @end() == low and @top() == old @top()
  claim @lows == old @lows + [low] and @highs == old @highs

  extend(edit @corners, edit @floor, edit @ceiling, :floor, low, @lows, @highs)
  @lows = proof_only(@lows + [low])
}

// Returns the string's corners. It ends at the latest low point.
pub fn Funnel.finish(take self) -> List<Point> {
  claim never panics
  claim is_taut(:floor, old @lows, result) and is_taut(:ceiling, old @highs, result)
  claim result[0] == old @start() and result[result.size - 1] == old @end()

  proof floor_finishes(@lows, @highs, @corners, @floor.items())
  var corners = take @corners
  for point in @floor { corners.push(point) }
  corners
}

// Extends one side's path to a point. `own` has that side's earlier bounds.
inline fn extend(
  edit corners: List<Point>,
  edit path: Deque<Point>,
  edit opposite: Deque<Point>,
  side: Side,
  point: Point,
  own: Bounds,
  other: Bounds,
) {
  proved require is_side(side, own, corners, path.items(), opposite.items())
  proved require is_side(side.other(), other, corners, opposite.items(), path.items())
  proved require tip(corners, path.items()).time < point.time
  proved require every bound in other { comes_before(bound, side, point) }
  claim never panics
  claim terminates
  claim is_side(side, own + [point], corners, path.items(), opposite.items())
  claim is_side(side.other(), other, corners, opposite.items(), path.items())
  claim corners[0] == (old corners)[0] and tip(corners, path.items()) == point
  claim tip(corners, opposite.items()) == tip(old corners, (old opposite).items())

  // The path lifts off the points that it no longer bends around.
  while path.last() is some(last) {
    invariant is_lifting(side, own, corners, path.items(), point)
    decreases path.size

    previous = if path.size > 1 { path[path.size - 2] } else { corners[corners.size - 1] }
    if bend(previous, last, point) == side.sign { break }
    proof lift(side, own, corners, path.items(), point)
    _ = path.pop_back()
  }

  // If it's now straight and cuts through the other side, the string has to bend there.
  while path.is_empty()
      and opposite.first() is some(first)
      and bend(corners[corners.size - 1], first, point) == -side.sign {
    invariant is_settling(side, own, other, corners, path.items(), opposite.items(), point)
    invariant tip(corners, opposite.items()) == tip(old corners, (old opposite).items())
    decreases opposite.size

    proof bend_gives_side(side, apex(corners), first, point)
    proof settle(side, own, other, corners, opposite.items(), point)
    corners.push(first)
    _ = opposite.pop_front()
  }

  proof join(side, own, other, corners, path.items(), opposite.items(), point)
  path.push_back(point)
}

// Returns 1 if `to` is above the line through `from` and `via`, -1 if it's below, and otherwise 0.
fn bend(from: Point, via: Point, to: Point) -> Int {
  claim never panics
  claim result == excess(from, via, to.time, to.position).sign()

  actual = i128(to.position - from.position) * (via.time - from.time)
  straight = i128(via.position - from.position) * (to.time - from.time)
  if actual > straight { 1 } else if actual < straight { -1 } else { 0 }
}
