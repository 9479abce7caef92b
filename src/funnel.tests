import ./curve { Position, Time }

data Gate { time: Time, low: Position, high: Position }

fn pull_taut(gates: [Gate]) -> List<Point> {
  var funnel = Funnel(Point { time: 0, position: 0 })
  for gate in gates {
    funnel.pass_below(Point { time: gate.time, position: gate.high })
    funnel.pass_above(Point { time: gate.time, position: gate.low })
  }

  funnel.finish()
}

test "the string works ahead of a steep rise, as far as the ceiling lets it" {
  corners = pull_taut([
    Gate { time: 1, low: 1, high: 4 },
    Gate { time: 2, low: 2, high: 5 },
    Gate { time: 3, low: 3, high: 6 },
    Gate { time: 4, low: 12, high: 13 },
    Gate { time: 8, low: 14, high: 14 },
  ])
  expect corners.map(corner => (corner.time, corner.position)) == [(0, 0), (3, 6), (4, 12), (8, 14)]
}

test "a low point and a high one needn't have the same time" {
  var funnel = Funnel(Point { time: 0, position: 0 })
  funnel.pass_above(Point { time: 1, position: 4 })
  funnel.pass_below(Point { time: 2, position: 4 })
  funnel.pass_below(Point { time: 3, position: 9 })
  funnel.pass_above(Point { time: 4, position: 10 })
  expect funnel.finish().map(corner => (corner.time, corner.position))
    == [(0, 0), (1, 4), (2, 4), (4, 10)]
}

type Small = Int where 0 <= it <= 6

// There's only one string that passes through every gate, speeds up only where it touches a
// ceiling, and slows down only where it touches a floor.
test "the string is taut" (steps: List<(Small, Small, Small)>) {
  var gates = List<Gate>(), time = 0, low = 0
  for (wait, rise, height) in steps {
    time += wait + 1
    low += rise * rise
    gates.push(Gate { time, low, high: low + height * height })
  }

  corners = pull_taut(gates)
  expect corners.last() == Point { time, position: low }
  for i in 1..corners.size {
    (from, to) = (corners[i - 1], corners[i])
    (rise, run) = (to.position - from.position, to.time - from.time)
    expect run > 0
    for gate in gates.filter(gate => from.time < gate.time <= to.time) {
      height = from.position * run + rise * (gate.time - from.time)
      expect gate.low * run <= height <= gate.high * run
    }

    next = corners.get(i + 1) else continue
    touched = gates.first_where(gate => gate.time == to.time) else panic("it bends in mid-air")
    speeds_up = (next.position - to.position) * run - rise * (next.time - to.time)
    expect (speeds_up > 0 and to.position == touched.high)
      or (speeds_up < 0 and to.position == touched.low)
  }
}
