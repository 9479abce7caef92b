import ./film { FrameSize }

fn counting_film(frame_count: Size) -> Catalog {
  sizes: List<FrameSize> = List.filled_by(frame_count, frame => frame)
  Map.of_pairs([("count", Frozen.of(Film(25, sizes)))])
}

test "sizes come a thousand at a time" {
  words = sizes_reply(counting_film(2000), "count", 7).words().map(word => "{word}")
  expect (words.size, words[1], words[1000]) == (1001, "7", "1006")
}

test "any numbers in a request are either planned or turned down" (
  capacity: Capacity,
  buffer: Int,
  delay: Int,
  frame: Int,
  have: Int,
) {
  (speed, named) = match capacity {
    :speed(rate) => (rate, "speed={rate}")
    :link(rate, jitter) => (rate, "link={rate} jitter={jitter}")
  }

  fields = "{named} buffer={buffer} delay={delay} frame={frame} have={have}"
  request = Request { name: "count", capacity, buffer, delay, frame, have }
  expect parse_command("play count {fields}") == :play(request)
  expect parse_command("plan count {fields}") == :plan(request)

  order = request.check(counting_film(20)) catch _ { return }
  plan = Plan(order.viewing, order.speed, order.delay) catch _ { return }
  expect plan.peak_rate <= speed and plan.delay >= delay
}
