import ./film { FrameSize, max_frames, max_frame_size }
import ./model { Case }

fn from_start(sizes: [FrameSize], buffer: Buffer) -> Viewing {
  Viewing { film: Frozen.of(Film(1, sizes)), buffer, first_frame: 0, have: 0 }
}

const chase: List<FrameSize> = [1000, 1000, 1000, 1000, 5000, 5000, 1000, 1000]

test "a slower connection has to wait longer" {
  viewing = from_start(chase, 20_000)
  expect viewing.shortest_delay(5000) == 200     // for the first frame
  expect viewing.shortest_delay(2000) == 2000    // for the action scene
  expect viewing.shortest_delay(3) == 5_326_334  // for nearly all of the film
}

test "a film is refused at the first frame that doesn't fit" {
  expect from_start(chase, 4999).shortest_delay(max_speed) fails Refusal { frame: 4 }
  expect from_start(chase, 8000).shortest_delay(1999) fails Refusal { frame: 5 }
  expect from_start(chase, 8000).shortest_delay(2000) == 2000
}

test "a film of empty frames starts at once" {
  expect from_start([0, 0, 0], 1).shortest_delay(1) == 0
}

test "the largest numbers don't overflow" {
  viewing = from_start(List.filled(max_frames, max_frame_size), max_buffer)
  expect viewing.shortest_delay(max_speed) == 100
  expect viewing.shortest_delay(1) fails Refusal { frame: 100 }
  expect from_start(List.filled(100, max_frame_size), max_buffer).shortest_delay(1)
    == max_delay - 99_000
}

test "the delay and the refusal agree with a simulated phone" (case: Case) {
  model = case.model()
  delay = model.viewing().shortest_delay(case.speed) catch refusal {
    expect model.first_late_frame(case.speed, max_delay) == refusal.frame
    return
  }

  expect model.first_late_frame(case.speed, delay) is none
  expect delay == 0 or model.first_late_frame(case.speed, delay - 1) is not none
}
