// Why the one pass in `need_at` speaks for every possible schedule. Any schedule that works keeps
// up, from the start and from each ceiling, and if a rate keeps up then the eager schedule works.
part of viewing

spec fn shortfall(viewing: Viewing, rate: Int, frame: Int) -> Int {
  1000 * (viewing.floor(frame) - viewing.have) - rate * viewing.due_at(frame)
}

// The least room that the steady sender leaves in the buffer, at any frame before `end`.
spec fn room_before(viewing: Viewing, rate: Int, end: Int) -> Int {
  decreases end

  if end <= viewing.first_frame or end > viewing.film.frame_count() { return Int.max_value() }
  room = 1000 * (viewing.ceiling(end - 1) - viewing.have) - rate * viewing.freed_at(end - 1)
  min(room_before(viewing, rate, end - 1), room)
}

spec fn has_room_for(viewing: Viewing, rate: Int, frame: Int) -> Bool {
  every earlier in viewing.first_frame..frame + 1 { viewing.keeps_up_between(rate, earlier, frame) }
}

spec fn has_room_before(viewing: Viewing, rate: Int, end: Int) -> Bool {
  every frame in viewing.first_frame..end { has_room_for(viewing, rate, frame) }
}

spec fn starts_in_time(viewing: Viewing, rate: Int, delay: Int, end: Int) -> Bool {
  every frame in viewing.first_frame..end { viewing.keeps_up_from_start(rate, delay, frame) }
}

spec fn largest_shortfall(viewing: Viewing, rate: Int, end: Int) -> Int {
  decreases end
  claim result >= 0

  if end <= viewing.first_frame or end > viewing.film.frame_count() { return 0 }
  earlier = largest_shortfall(viewing, rate, end - 1)
  if viewing.floor(end - 1) <= viewing.have { return earlier }
  max(earlier, shortfall(viewing, rate, end - 1))
}

spec fn is_need(viewing: Viewing, rate: Int, need: Need) -> Bool {
  count = viewing.film.frame_count()
  match need {
    :head_start(amount) =>
      has_room_before(viewing, rate, count) and amount == largest_shortfall(viewing, rate, count)
    :fails_at(frame) => viewing.first_frame <= frame < count
      and has_room_before(viewing, rate, frame)
      and not has_room_for(viewing, rate, frame)
  }
}

pub proof fn frames_are_in_order(viewing: Viewing, first: Int, second: Int) {
  require viewing.first_frame <= first <= second < viewing.film.frame_count()
  claim 0 <= viewing.time_of(first) <= viewing.time_of(second) - (second - first)
  claim viewing.floor(first) <= viewing.floor(second) <= viewing.position_of(viewing.film.size())
  claim viewing.have <= viewing.ceiling(first) <= viewing.ceiling(second)
  claim viewing.ceiling(second) <= viewing.position_of(viewing.film.size())
}

// The frames before `unfreed` are those whose room is freed by the time that `frame` is due.
proof fn room_decides(viewing: Viewing, rate: Rate, frame: Int, unfreed: Int) {
  require viewing.first_frame <= frame < viewing.film.frame_count()
  require viewing.first_frame <= unfreed <= frame + 1
  require unfreed == viewing.first_frame or viewing.freed_at(unfreed - 1) <= viewing.due_at(frame)
  require unfreed > frame or viewing.freed_at(unfreed) > viewing.due_at(frame)
  claim has_room_for(viewing, rate, frame)
    == (shortfall(viewing, rate, frame) <= room_before(viewing, rate, unfreed)
      and (unfreed > frame or viewing.ceiling(unfreed) >= viewing.floor(frame)))

  least_room_decides(viewing, rate, frame, unfreed)

  // Of the ceilings that last until the frame is due, the first is the lowest.
  prove every late in unfreed..frame + 1 {
    viewing.keeps_up_between(rate, late, frame) == (viewing.ceiling(late) >= viewing.floor(frame))
      and viewing.ceiling(late) >= viewing.ceiling(unfreed)
  } by {
    frames_are_in_order(viewing, unfreed, late)
  }
}

proof fn least_room_decides(viewing: Viewing, rate: Rate, frame: Int, end: Int) {
  require viewing.first_frame <= frame < viewing.film.frame_count()
  require viewing.first_frame <= end <= frame + 1
  require end == viewing.first_frame or viewing.freed_at(end - 1) <= viewing.due_at(frame)
  decreases end
  claim (shortfall(viewing, rate, frame) <= room_before(viewing, rate, end))
    == every earlier in viewing.first_frame..end { viewing.keeps_up_between(rate, earlier, frame) }

  if end > viewing.first_frame { least_room_decides(viewing, rate, frame, end - 1) }
}

proof fn needing_nothing_leaves_room(viewing: Viewing, rate: Int, frame: Int) {
  require viewing.first_frame <= frame < viewing.film.frame_count()
  claim if viewing.floor(frame) <= viewing.have { has_room_for(viewing, rate, frame) }
}

proof fn head_start_decides(viewing: Viewing, rate: Int, delay: Int, end: Int) {
  require rate >= 0, delay >= 0, viewing.first_frame <= end <= viewing.film.frame_count()
  decreases end
  claim starts_in_time(viewing, rate, delay, end)
    == (largest_shortfall(viewing, rate, end) <= rate * delay)

  if end > viewing.first_frame { head_start_decides(viewing, rate, delay, end - 1) }
}

// No head start is more than a full buffer and the jitter, which the longest delay covers.
proof fn longest_delay_is_enough(viewing: Viewing, speed: Speed, end: Int) {
  require speed >= viewing.transport.min_speed()
  require viewing.first_frame <= end <= viewing.film.frame_count()
  require has_room_before(viewing, speed, end)
  decreases end
  claim largest_shortfall(viewing, speed, end) <= speed * max_delay

  if end > viewing.first_frame {
    longest_delay_is_enough(viewing, speed, end - 1)
    prove viewing.keeps_up_between(speed, viewing.first_frame, end - 1)
  }
}

proof fn schedule_keeps_up(viewing: Viewing, rate: Int, end: Int) {
  require rate >= 0, viewing.first_frame <= end <= viewing.film.frame_count()
  claim every schedule: List<Int>, delay: Int {
    if viewing.plays(schedule, rate, delay, end) {
      has_room_before(viewing, rate, end) and starts_in_time(viewing, rate, delay, end)
    }
  } by {
    match viewing.transport {
      :bytes => bytes_keep_up(viewing, schedule, rate, delay, end)
      :pieces(_) => pieces_keep_up(viewing, schedule, rate, delay, end)
    }
  }
}

proof fn head_start_is_needed(viewing: Viewing, rate: Int) {
  spec count = viewing.film.frame_count()

  require rate >= 0

  claim every schedule: List<Int>, delay: Int {
    if delay >= 0 and viewing.plays(schedule, rate, delay, count) {
      largest_shortfall(viewing, rate, count) <= rate * delay
    }
  } by {
    schedule_keeps_up(viewing, rate, count)
  }
}

proof fn eager_plays(viewing: Viewing, rate: Int, delay: Int, end: Int) {
  require rate >= 0, delay >= 0, viewing.first_frame <= end <= viewing.film.frame_count()
  require has_room_before(viewing, rate, end), largest_shortfall(viewing, rate, end) <= rate * delay
  claim viewing.plays(viewing.eager_schedule(rate, delay), rate, delay, end)

  head_start_decides(viewing, rate, delay, end)
  match viewing.transport {
    :bytes => eager_bytes_play(viewing, rate, delay, end)
    :pieces(_) => eager_pieces_play(viewing, rate, delay, end)
  }
}

// A later viewing's floors are no further above its ceilings.
proof fn later_keeps_up(viewing: Viewing, later: Viewing, rate: Int, earlier: Int, frame: Int) {
  require viewing.leads_to(later), later.first_frame <= earlier <= frame < later.film.frame_count()
  require viewing.keeps_up_between(rate, earlier, frame)
  claim later.keeps_up_between(rate, earlier, frame)

  prove later.due_at(frame) - later.freed_at(earlier)
    == viewing.due_at(frame) - viewing.freed_at(earlier)

  // There's no more to send between the two than there was.
  prove later.floor(frame) - later.ceiling(earlier)
    <= max(viewing.floor(frame) - viewing.ceiling(earlier), 0)
}

pub proof fn more_speed_helps(viewing: Viewing, rate: Int, faster: Int) {
  claim if 0 <= rate <= faster and viewing.can_keep_up(rate) { viewing.can_keep_up(faster) }
}

pub proof fn more_buffer_helps(viewing: Viewing, rate: Int, buffer: Buffer) {
  require buffer >= viewing.buffer

  spec larger = Viewing { ..viewing, buffer }
  claim if viewing.can_keep_up(rate) { larger.can_keep_up(rate) }

  if viewing.can_keep_up(rate) {
    prove every frame in viewing.first_frame..viewing.film.frame_count() {
      every earlier in viewing.first_frame..frame + 1 {
        larger.keeps_up_between(rate, earlier, frame)
      }
    } by {
      prove viewing.keeps_up_between(rate, earlier, frame)
    }
  }
}
