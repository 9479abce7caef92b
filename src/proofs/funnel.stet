// Why the funnel's string is taut. Each stretch of a path, if it ran on, would clear all the later
// bounds on its own side, and the first stretch would clear those on the other side too. So that
// stretch can be settled at any time.
part of funnel

// Where the settled string ends, and the two paths begin.
spec fn apex(corners: [Point]) -> Point {
  if corners.size == 0 { Point { time: 0, position: 0 } } else { corners[corners.size - 1] }
}

// Where stretch `i` of a path begins.
spec fn point_before(corners: [Point], path: [Point], i: Int) -> Point {
  if 0 < i <= path.size { path[i - 1] } else { apex(corners) }
}

spec fn tip(corners: [Point], path: [Point]) -> Point { point_before(corners, path, path.size) }

// Whether the line from one point through a later one clears all the bounds after the first.
spec fn clears(side: Side, bounds: [Point], from: Point, to: Point) -> Bool {
  from.time < to.time and every bound in bounds {
    if bound.time > from.time { is_on(side, from, to, bound) }
  }
}

// Whether the string would still be taut on this side, however far it ran on toward a point.
spec fn may_head_for(side: Side, bounds: [Point], corners: [Point], point: Point) -> Bool {
  clears(side, bounds, apex(corners), point)
    and (corners.size <= 1
      or bounds.has(apex(corners))
      or is_on(side.other(), corners[corners.size - 2], apex(corners), point))
}

spec fn is_path(side: Side, bounds: [Point], corners: [Point], path: [Point]) -> Bool {
  (path.size == 0 or may_head_for(side, bounds, corners, path[0])) and every i in 0..path.size {
    bounds.has(path[i]) and clears(side, bounds, point_before(corners, path, i), path[i])
  }
}

// What holds of each side between two calls of `extend`.
spec fn is_side(
  side: Side,
  bounds: [Point],
  corners: [Point],
  path: [Point],
  opposite: [Point],
) -> Bool {
  is_taut(side, bounds, corners)
    and is_path(side, bounds, corners, path)
    and (opposite.size == 0 or may_head_for(side, bounds, corners, opposite[0]))
    and (path.size > 0 or corners.size == 1 or bounds.has(apex(corners)))
    and every bound in bounds { bound.time <= tip(corners, path).time }
}

// Whether a bound of the other side is earlier than this side's new point, or in the same gate.
spec fn comes_before(bound: Point, side: Side, point: Point) -> Bool {
  bound.time < point.time
    or (bound.time == point.time
      and if side is :floor {
        point.position <= bound.position
      } else {
        point.position >= bound.position
      })
}

// What holds in `extend`'s first loop.
spec fn is_lifting(
  side: Side,
  bounds: [Point],
  corners: [Point],
  path: [Point],
  point: Point,
) -> Bool {
  is_path(side, bounds, corners, path)
    and clears(side, bounds, tip(corners, path), point)
    and (path.size > 0 or may_head_for(side, bounds, corners, point))
}

// What holds in its second.
spec fn is_settling(
  side: Side,
  own: [Point],
  other: [Point],
  corners: [Point],
  path: [Point],
  opposite: [Point],
  point: Point,
) -> Bool {
  is_taut(side, own, corners)
    and is_lifting(side, own, corners, path, point)
    and (path.size == 0
      or is_on(side, point_before(corners, path, path.size - 1), tip(corners, path), point))
    and (opposite.size == 0 or may_head_for(side, own, corners, opposite[0]))
    and is_side(side.other(), other, corners, opposite, path)
}

proof fn bend_gives_side(side: Side, from: Point, via: Point, to: Point) {
  claim is_on(side, from, via, to) == (bend(from, via, to) != -side.sign)
  claim is_on(side.other(), from, via, to) == (bend(from, via, to) != side.sign)
}

proof fn lift(side: Side, bounds: [Point], corners: [Point], path: [Point], point: Point) {
  require is_taut(side, bounds, corners),
    is_lifting(side, bounds, corners, path, point),
    path.size > 0
  require is_on(side.other(), point_before(corners, path, path.size - 1), tip(corners, path), point)
  claim is_lifting(side, bounds, corners, path[..path.size - 1], point)

  swing_away(side, bounds, point_before(corners, path, path.size - 1), tip(corners, path), point)
  if path.size == 1 { head_away(side, bounds, corners, path[0], point) }
}

proof fn settle(
  side: Side,
  own: [Point],
  other: [Point],
  corners: [Point],
  opposite: [Point],
  point: Point,
) {
  require is_settling(side, own, other, corners, [], opposite, point), opposite.size > 0
  require not is_on(side, apex(corners), opposite[0], point), comes_before(opposite[0], side, point)
  claim is_settling(side, own, other, corners + [opposite[0]], [], opposite[1..], point)

  // The new corner keeps the string taut, and the line on from it to the point clears this side.
  advance(side, own, other, corners, opposite)
  turn_away(side, own, apex(corners), opposite[0], point)
}

// The string can be settled along the first stretch of the other side's path.
proof fn advance(side: Side, own: [Point], other: [Point], corners: [Point], opposite: [Point]) {
  require opposite.size > 0
  require is_taut(side, own, corners), may_head_for(side, own, corners, opposite[0])
  require is_taut(side.other(), other, corners), is_path(side.other(), other, corners, opposite)

  spec longer = corners + [opposite[0]]
  claim is_taut(side, own, longer), is_taut(side.other(), other, longer)
  claim is_path(side.other(), other, longer, opposite[1..])
  claim opposite.size == 1 or may_head_for(side, own, longer, opposite[1])

  if opposite.size > 1 {
    turn_away(side, own, apex(corners), opposite[0], opposite[1])
  }
}

// Once neither loop has more to do, the point can join the path.
proof fn join(
  side: Side,
  own: [Point],
  other: [Point],
  corners: [Point],
  path: [Point],
  opposite: [Point],
  point: Point,
) {
  require is_settling(side, own, other, corners, path, opposite, point)
  require every bound in own { bound.time < point.time }
  require path.size > 0 or opposite.size == 0 or is_on(side, apex(corners), opposite[0], point)
  claim is_side(side, own + [point], corners, path + [point], opposite)
  claim is_side(side.other(), other, corners, opposite, path + [point])

  prove every i in 0..path.size { is_on(side, point_before(corners, path, i), path[i], point) } by {
    is_outside_path(side, own, corners, path, point, i)
  }

  prove apex(corners).time < point.time

  // The point doesn't block the other path's first stretch, and if it starts this path, the line to
  // it clears the other side.
  if opposite.size > 0 {
    if path.size > 0 {
      swing(side, apex(corners), path[0], opposite[0], point)
    } else {
      head_away(side.other(), other, corners, opposite[0], point)
    }
  }
}

// A point that's outside a path's last stretch is outside the earlier ones too.
proof fn is_outside_path(
  side: Side,
  bounds: [Point],
  corners: [Point],
  path: [Point],
  point: Point,
  i: Int,
) {
  require is_path(side, bounds, corners, path),
    0 <= i < path.size,
    tip(corners, path).time < point.time
  require is_on(side, point_before(corners, path, path.size - 1), tip(corners, path), point)
  decreases path.size - i
  claim path[i].time < point.time and is_on(side, point_before(corners, path, i), path[i], point)

  if i + 1 < path.size {
    is_outside_path(side, bounds, corners, path, point, i + 1)
    turn_further(side, point_before(corners, path, i), path[i], path[i + 1], point)
  }
}

proof fn is_in_order(side: Side, bounds: [Point], corners: [Point], i: Int, j: Int) {
  require is_taut(side, bounds, corners), 0 <= i <= j < corners.size
  decreases j
  claim corners[i].time <= corners[j].time

  if i < j { is_in_order(side, bounds, corners, i, j - 1) }
}

// More bounds make no difference if they're before the string, after it, or at its end.
pub proof fn stays_taut(side: Side, bounds: [Point], more: [Point], corners: [Point]) {
  require is_taut(side, bounds, corners), every bound in bounds { more.has(bound) }

  spec last = corners[corners.size - 1]

  require every bound in more {
    bounds.has(bound) or bound.time <= corners[0].time or bound.time > last.time or bound == last
  }

  claim is_taut(side, more, corners)

  prove every i in 1..corners.size {
    corners[0].time <= corners[i - 1].time
      and (corners[i].time < last.time
        or (i == corners.size - 1 and is_on(side, corners[i - 1], last, last)))
  } by {
    // Every stretch lies between the string's two ends.
    is_in_order(side, bounds, corners, 0, i - 1)
    if i + 1 < corners.size { is_in_order(side, bounds, corners, i + 1, corners.size - 1) }
  }
}

proof fn floor_finishes(lows: [Point], highs: [Point], corners: [Point], floor: [Point]) {
  require is_taut(:floor, lows, corners), is_path(:floor, lows, corners, floor)
  require is_taut(:ceiling, highs, corners)
  require floor.size == 0 or may_head_for(:ceiling, highs, corners, floor[0])
  decreases floor.size
  claim is_taut(:floor, lows, corners + floor) and is_taut(:ceiling, highs, corners + floor)

  if floor.size > 0 {
    advance(:ceiling, highs, lows, corners, floor)
    floor_finishes(lows, highs, corners + [floor[0]], floor[1..])
  }
}

// A line still clears a side if it swings away from that side.
proof fn swing_away(side: Side, bounds: [Point], from: Point, to: Point, point: Point) {
  require clears(side, bounds, from, to),
    is_on(side.other(), from, to, point),
    from.time < point.time
  claim clears(side, bounds, from, point)

  prove every bound in bounds {
    if bound.time > from.time { is_on(side, from, point, bound) }
  } by {
    swing(side, from, to, point, bound)
  }
}

// So it does if it turns away at its second point.
proof fn turn_away(side: Side, bounds: [Point], from: Point, to: Point, point: Point) {
  require clears(side, bounds, from, to), is_on(side.other(), from, to, point), to.time < point.time
  claim clears(side, bounds, to, point)

  prove every bound in bounds {
    if bound.time > to.time { is_on(side, to, point, bound) }
  } by {
    turn(side, from, to, point, bound)
  }
}

proof fn head_away(side: Side, bounds: [Point], corners: [Point], to: Point, point: Point) {
  require is_taut(side, bounds, corners), may_head_for(side, bounds, corners, to)
  require is_on(side.other(), apex(corners), to, point), apex(corners).time < point.time
  claim may_head_for(side, bounds, corners, point)

  swing_away(side, bounds, apex(corners), to, point)
  if corners.size > 1 and not bounds.has(apex(corners)) {
    turn_further(side.other(), corners[corners.size - 2], apex(corners), to, point)
  }
}

// The rest is about four points, and comes down to the order of slopes.
proof fn swing(side: Side, a: Point, b: Point, c: Point, d: Point) {
  require a.time < b.time, a.time < c.time, a.time < d.time
  require is_on(side, a, b, d), is_on(side.other(), a, b, c)
  claim is_on(side, a, c, d)

  slopes_are_ordered(a, c, a, b, a, d)
}

proof fn turn(side: Side, a: Point, b: Point, c: Point, d: Point) {
  require a.time < b.time, b.time < c.time, b.time < d.time
  require is_on(side, a, b, d), is_on(side.other(), a, b, c)
  claim is_on(side, b, c, d)

  slopes_are_ordered(b, c, a, b, b, d)
}

proof fn turn_further(side: Side, a: Point, b: Point, c: Point, d: Point) {
  require a.time < b.time, b.time < c.time, b.time < d.time
  require is_on(side, a, b, c), is_on(side, b, c, d)
  claim is_on(side, a, b, d)

  slopes_are_ordered(a, b, b, c, b, d)
}

// Positive if the line from c to d is steeper than the one from a to b.
spec fn steepening(a: Point, b: Point, c: Point, d: Point) -> Int {
  (d.position - c.position) * (b.time - a.time) - (b.position - a.position) * (d.time - c.time)
}

proof fn slopes_are_ordered(a: Point, b: Point, c: Point, d: Point, e: Point, f: Point) {
  require a.time < b.time, c.time < d.time, e.time < f.time

  spec first = steepening(a, b, c, d)
  spec second = steepening(c, d, e, f)
  spec whole = steepening(a, b, e, f)
  claim if first >= 0 and second >= 0 { whole >= 0 }
  claim if first <= 0 and second <= 0 { whole <= 0 }

  prove whole * (d.time - c.time) == first * (f.time - e.time) + second * (b.time - a.time)
}
