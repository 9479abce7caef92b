// Keeping up is a test on floors and ceilings, which the proofs use in place of schedules. The
// claims of `shortest_delay` tie the two together.
part of viewing

// Whether each frame can arrive in time at this rate, after a long enough delay.
pub spec fn Viewing.can_keep_up(self, rate: Int) -> Bool {
  every frame in @first_frame..@film.frame_count() {
    every earlier in @first_frame..frame + 1 { @keeps_up_between(rate, earlier, frame) }
  }
}

// Whether each frame can arrive in time at this rate, both from the start and from a full buffer as
// any frame before it plays.
pub spec fn Viewing.keeps_up(self, rate: Int, delay: Int) -> Bool {
  every frame in @first_frame..@film.frame_count() {
    @keeps_up_from_start(rate, delay, frame)
      and every earlier in @first_frame..frame + 1 { @keeps_up_between(rate, earlier, frame) }
  }
}

// Whether there's time to go from what the phone has to this frame's floor.
pub spec fn Viewing.keeps_up_from_start(self, rate: Int, delay: Int, frame: Int) -> Bool {
  @floor(frame) <= @have or 1000 * (@floor(frame) - @have) <= rate * (delay + @due_at(frame))
}

// Whether there's time to go from an earlier frame's ceiling, once its room is free, to this floor.
pub spec fn Viewing.keeps_up_between(self, rate: Int, earlier: Int, frame: Int) -> Bool {
  @floor(frame) <= @ceiling(earlier)
    or 1000 * (@floor(frame) - @ceiling(earlier)) <= rate * (@due_at(frame) - @freed_at(earlier))
}
