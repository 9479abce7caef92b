fn curve(corners: [(Time, Position)]) -> Curve? {
  Curve.through(corners.map(((time, position)) => Point { time, position }))
}

test "a curve is straight between its corners, and level after them" {
  example = curve([(0, 10), (3, 20), (5, 20), (6, 21)]) else panic("it's a valid curve")
  expect List.filled_by(8, time => example.position_at(time)) == [10, 13, 16, 20, 20, 20, 21, 21]
  expect List.filled_by(8, time => example.begun_at(time)) == [10, 14, 17, 20, 20, 20, 21, 21]
  expect [10, 13, 14, 19, 20].map(position => example.time_of(position)) == [0, 0, 1, 2, 5]
  expect example.peak_rate() == 3334
}

test "a curve starts at time 0 and never goes back" {
  expect curve([]) is none
  expect curve([(1, 0)]) is none
  expect curve([(0, 0), (0, 1)]) is none
  expect curve([(0, 1), (1, 0)]) is none
}
