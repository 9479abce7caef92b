// Why the one pass in `need_at` speaks for every possible schedule. None is ever ahead of the eager
// schedule, which is the steady sender plus as much of the head start as there has been room for.
part of viewing

spec fn steadily_sent(viewing: Viewing, rate: Int, frame: Int) -> Int {
  1000 * viewing.have + rate * viewing.time_of(frame)
}

spec fn shortfall(viewing: Viewing, rate: Int, frame: Int) -> Int {
  1000 * viewing.film.end_of(frame) - steadily_sent(viewing, rate, frame)
}

// The least room that the steady sender leaves in the buffer, at any frame before `end`.
spec fn room_before(viewing: Viewing, rate: Int, end: Int) -> Int {
  decreases end
  claim result <= 1000 * viewing.buffer

  if end <= viewing.first_frame or end > viewing.film.frame_count() { return 1000 * viewing.buffer }
  ceiling = 1000 * (viewing.film.start_of(end - 1) + viewing.buffer)
  min(room_before(viewing, rate, end - 1), ceiling - steadily_sent(viewing, rate, end - 1))
}

spec fn has_room_before(viewing: Viewing, rate: Int, end: Int) -> Bool {
  every frame in viewing.first_frame..end {
    shortfall(viewing, rate, frame) <= room_before(viewing, rate, frame + 1)
  }
}

spec fn largest_shortfall(viewing: Viewing, rate: Int, end: Int) -> Int {
  decreases end
  claim result >= 0
  claim if end <= viewing.film.frame_count() {
    every frame in viewing.first_frame..end { shortfall(viewing, rate, frame) <= result }
  }

  if end <= viewing.first_frame or end > viewing.film.frame_count() { return 0 }
  max(largest_shortfall(viewing, rate, end - 1), shortfall(viewing, rate, end - 1))
}

spec fn is_need(viewing: Viewing, rate: Int, need: Need) -> Bool {
  count = viewing.film.frame_count()
  match need {
    :head_start(amount) => 0 <= amount <= 1000 * viewing.buffer
      and has_room_before(viewing, rate, count)
      and amount == largest_shortfall(viewing, rate, count)
    :fails_at(frame) => viewing.first_frame <= frame < count
      and has_room_before(viewing, rate, frame)
      and shortfall(viewing, rate, frame) > room_before(viewing, rate, frame + 1)
  }
}

proof fn eager_is_steady_plus_head_start(viewing: Viewing, rate: Int, delay: Int, frame: Int) {
  require viewing.first_frame <= frame < viewing.film.frame_count()
  decreases frame
  claim viewing.eagerly_sent(rate, delay, frame)
    == steadily_sent(viewing, rate, frame)
      + min(rate * delay, room_before(viewing, rate, frame + 1))

  if frame > viewing.first_frame {
    eager_is_steady_plus_head_start(viewing, rate, delay, frame - 1)
  }
}

proof fn eager_is_ahead(
  viewing: Viewing,
  schedule: [Int],
  rate: Int,
  delay: Int,
  end: Int,
  frame: Int,
) {
  require viewing.plays(schedule, rate, delay, end), viewing.first_frame <= frame < end
  decreases frame
  claim schedule[frame] <= viewing.eagerly_sent(rate, delay, frame)

  if frame > viewing.first_frame {
    eager_is_ahead(viewing, schedule, rate, delay, end, frame - 1)
  }
}

// Any schedule that works has both the head start and the room for each frame's shortfall.
proof fn shortfall_is_covered(viewing: Viewing, rate: Int, end: Int, frame: Int) {
  require viewing.first_frame <= frame < end <= viewing.film.frame_count()
  claim every schedule: List<Int>, delay: Int {
    if viewing.plays(schedule, rate, delay, end) {
      shortfall(viewing, rate, frame) <= min(rate * delay, room_before(viewing, rate, frame + 1))
    }
  } by {
    eager_is_ahead(viewing, schedule, rate, delay, end, frame)
    eager_is_steady_plus_head_start(viewing, rate, delay, frame)
  }
}

// Those two are also enough.
proof fn eager_plays(viewing: Viewing, rate: Int, delay: Int, end: Int) {
  require rate >= 0, delay >= 0, viewing.first_frame <= end <= viewing.film.frame_count()
  require has_room_before(viewing, rate, end)
  require every frame in viewing.first_frame..end {
    shortfall(viewing, rate, frame) <= rate * delay
  }

  claim viewing.plays(viewing.eager_schedule(rate, delay), rate, delay, end)

  prove every frame in viewing.first_frame..end {
    viewing.eagerly_sent(rate, delay, frame) >= 1000 * viewing.film.end_of(frame)
  } by {
    eager_is_steady_plus_head_start(viewing, rate, delay, frame)
  }
}

proof fn head_start_is_needed(viewing: Viewing, rate: Int, end: Int) {
  require viewing.first_frame <= end <= viewing.film.frame_count()
  decreases end
  claim every schedule: List<Int>, delay: Int {
    if viewing.plays(schedule, rate, delay, viewing.film.frame_count()) {
      largest_shortfall(viewing, rate, end) <= rate * delay
    }
  }

  if end > viewing.first_frame {
    head_start_is_needed(viewing, rate, end - 1)
    shortfall_is_covered(viewing, rate, viewing.film.frame_count(), end - 1)
  }
}

proof fn schedule_keeps_up(viewing: Viewing, schedule: [Int], rate: Int, delay: Int) {
  spec count = viewing.film.frame_count()

  require viewing.plays(schedule, rate, delay, count)

  claim viewing.keeps_up(rate, delay)

  prove every frame in viewing.first_frame..count {
    every full in viewing.first_frame..frame + 1 { viewing.keeps_up_between(rate, full, frame) }
  } by {
    schedule_keeps_to_rate(viewing, schedule, rate, delay, full, frame)
  }

  prove every frame in viewing.first_frame..count {
    1000 * (viewing.film.end_of(frame) - viewing.have) <= rate * (viewing.time_of(frame) + delay)
  } by {
    schedule_keeps_to_rate(viewing, schedule, rate, delay, viewing.first_frame, frame)
  }
}

proof fn schedule_keeps_to_rate(
  viewing: Viewing,
  schedule: [Int],
  rate: Int,
  delay: Int,
  from: Int,
  to: Int,
) {
  require viewing.plays(schedule, rate, delay, viewing.film.frame_count())
  require viewing.first_frame <= from <= to < viewing.film.frame_count()
  decreases to
  claim schedule[to] - schedule[from] <= rate * (viewing.time_of(to) - viewing.time_of(from))

  if from < to {
    schedule_keeps_to_rate(viewing, schedule, rate, delay, from, to - 1)
  }
}

proof fn keeping_up_leaves_room(viewing: Viewing, rate: Int, end: Int, frame: Int) {
  require viewing.first_frame <= frame < viewing.film.frame_count(), end <= frame + 1
  require every full in viewing.first_frame..frame + 1 {
    viewing.keeps_up_between(rate, full, frame)
  }

  decreases end
  claim shortfall(viewing, rate, frame) <= room_before(viewing, rate, end)

  if end > viewing.first_frame { keeping_up_leaves_room(viewing, rate, end - 1, frame) }
}
