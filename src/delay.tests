import ./film { max_frames, max_frame_size }
import ./link_model { LinkCase }
import ./model { Case }
import ./samples { chase, from_start }

test "a slower connection has to wait longer" {
  viewing = from_start(chase, 20_000)
  expect viewing.shortest_delay(5000) == 200     // for the first frame
  expect viewing.shortest_delay(2000) == 2000    // for the action scene
  expect viewing.shortest_delay(3) == 5_326_334  // for nearly all of the film
}

test "a film is refused at the first frame that doesn't fit" {
  expect from_start(chase, 4999).shortest_delay(max_speed) fails Unplayable { frame: 4 }
  expect from_start(chase, 8000).shortest_delay(1999) fails Unplayable { frame: 5 }
  expect from_start(chase, 8000).shortest_delay(2000) == 2000
}

test "a film of empty frames starts at once" {
  expect from_start([0, 0, 0], 1).shortest_delay(1) == 0
}

test "the largest numbers don't overflow" {
  viewing = from_start(List.filled(max_frames, max_frame_size), max_buffer)
  expect viewing.shortest_delay(max_speed) == 100
  expect viewing.shortest_delay(1) fails Unplayable { frame: 100 }
  expect from_start(List.filled(100, max_frame_size), max_buffer).shortest_delay(1)
    == max_delay - 99_000
}

test "the delay and the refusal agree with a simulated phone" (case: Case) {
  model = case.model()
  delay = model.viewing().shortest_delay(case.speed) catch refusal {
    expect model.first_late_frame(case.speed, max_delay) == refusal.frame
    return
  }

  expect model.first_late_frame(case.speed, delay) is none
  expect delay == 0 or model.first_late_frame(case.speed, delay - 1) is not none
}

test "on a link, a frame waits for the whole of its last piece, the headers and the jitter" {
  expect from_start([1400, 1400], 2800, :pieces(0)).shortest_delay(1500) == 1000
  expect from_start([1, 2799], 2800, :pieces(0)).shortest_delay(1500) == 1000
  expect from_start([1401, 1399], 2800, :pieces(0)).shortest_delay(1500) == 2000
  expect from_start([1401, 1399], 2800, :pieces(250)).shortest_delay(1500) == 2250
}

test "on a link, jitter comes off both ends of the time between two frames" {
  enough = from_start([1400, 1400], 1400, :pieces(250))
  expect enough.shortest_delay(3000) == 750
  too_much = from_start([1400, 1400], 1400, :pieces(251))
  expect too_much.shortest_delay(3000) fails Unplayable { frame: 1 }
}

test "the largest numbers don't overflow on a link" {
  viewing = from_start(List.filled(max_frames, max_frame_size), max_buffer, :pieces(0))
  expect viewing.shortest_delay(max_speed) == 108
  expect viewing.shortest_delay(100) fails Unplayable { frame: 100 }

  longest_wait = from_start(List.filled(100, max_frame_size), max_buffer, :pieces(60_000))
  expect longest_wait.shortest_delay(100) == 10 * (max_buffer + 100 * 714_286) + 60_000 - 99_000
}

test "on a link, the delay and the refusal agree with a simulated phone" (case: LinkCase) {
  (model, link) = (case.model(), case.link())
  delay = model.viewing().shortest_delay(link) catch refusal {
    expect model.first_late_frame(link, max_delay) == refusal.frame
    return
  }

  expect model.first_late_frame(link, delay) is none
  expect delay == 0 or model.first_late_frame(link, delay - 1) is not none
}
