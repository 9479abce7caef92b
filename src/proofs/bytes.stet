// With `speed=`, a schedule can play a film exactly if the rate keeps up.
part of viewing

proof fn bytes_keep_up(viewing: Viewing, schedule: [Int], rate: Int, delay: Int, end: Int) {
  require viewing.transport is :bytes, viewing.plays_bytes(schedule, rate, delay, end)
  claim has_room_before(viewing, rate, end) and starts_in_time(viewing, rate, delay, end)

  prove every frame in viewing.first_frame..end {
    every earlier in viewing.first_frame..frame + 1 {
      viewing.keeps_up_between(rate, earlier, frame)
    }
  } by {
    schedule_keeps_to_rate(viewing, schedule, rate, delay, end, earlier, frame)
  }

  prove every frame in viewing.first_frame..end {
    viewing.keeps_up_from_start(rate, delay, frame)
  } by {
    schedule_keeps_to_rate(viewing, schedule, rate, delay, end, viewing.first_frame, frame)
  }
}

proof fn schedule_keeps_to_rate(
  viewing: Viewing,
  schedule: [Int],
  rate: Int,
  delay: Int,
  end: Int,
  from: Int,
  to: Int,
) {
  require viewing.plays_bytes(schedule, rate, delay, end), viewing.first_frame <= from <= to < end
  decreases to
  claim schedule[to] - schedule[from] <= rate * (viewing.time_of(to) - viewing.time_of(from))

  if from < to {
    schedule_keeps_to_rate(viewing, schedule, rate, delay, end, from, to - 1)
  }
}

proof fn eager_bytes_play(viewing: Viewing, rate: Int, delay: Int, end: Int) {
  require viewing.transport is :bytes, rate >= 0, delay >= 0
  require viewing.first_frame <= end <= viewing.film.frame_count()
  require has_room_before(viewing, rate, end), starts_in_time(viewing, rate, delay, end)
  claim viewing.plays_bytes(viewing.eager_schedule(rate, delay), rate, delay, end)

  prove every frame in viewing.first_frame..end {
    viewing.eagerly_sent(rate, delay, frame) >= 1000 * viewing.film.end_of(frame)
  } by {
    eager_is_on_course(viewing, rate, delay, frame, frame)
  }
}

// From any earlier frame, the eager schedule can still reach this one's end in time.
proof fn eager_is_on_course(viewing: Viewing, rate: Int, delay: Int, earlier: Int, frame: Int) {
  require viewing.transport is :bytes, rate >= 0, delay >= 0
  require viewing.first_frame <= earlier <= frame < viewing.film.frame_count()
  require has_room_for(viewing, rate, frame), viewing.keeps_up_from_start(rate, delay, frame)
  decreases earlier
  claim 1000 * viewing.film.end_of(frame) - viewing.eagerly_sent(rate, delay, earlier)
    <= rate * (viewing.time_of(frame) - viewing.time_of(earlier))

  if earlier > viewing.first_frame { eager_is_on_course(viewing, rate, delay, earlier - 1, frame) }
}
