// Whether a film fits a viewer's speed and memory, and how soon it can start.
//
// Times are in milliseconds, and rates are in bytes a second. So a rate multiplied by a time is in
// millibytes, or thousandths of a byte, and nothing has to be rounded.
part proofs/viewing

import ./film { Film, Offset }

pub const max_speed = 100_000_000
pub const max_buffer = 1_000_000_000
pub const max_delay = max_buffer * 1000  // The time to fill the largest buffer at a byte a second.

pub type Rate = Int where 0 <= it <= max_speed
pub type Speed = Rate where it >= 1
pub type Buffer = Int where 1 <= it <= max_buffer
pub type Delay = Int where 0 <= it <= max_delay

// A phone that will play a film from `first_frame` on, and has its bytes up to the offset `have`.
// A frame leaves the buffer at the moment that it plays.
pub data Viewing { film: Frozen<Film>, buffer: Buffer, first_frame: Int, have: Offset }
  where 0 <= first_frame < film.frame_count()
    and film.start_of(first_frame) <= have <= min(film.size(), film.start_of(first_frame) + buffer)

// The first frame that can't arrive in time, however long the viewer waits to start.
pub data Refusal { frame: Int }

// When a frame plays, counted from the first one.
pub fn Viewing.time_of(self, frame: Int) -> Int {
  require 0 <= frame <= @film.frame_count()
  claim never panics
  claim result == frame * 1000 / @film.fps - @first_frame * 1000 / @film.fps

  @film.time_of(frame) - @film.time_of(@first_frame)
}

// Whether a schedule plays every frame before `end`, on a connection of this rate. It's what all of
// the claims mean by a schedule that works. schedule[frame] is how far the film has arrived when
// that frame plays, in millibytes.
pub spec fn Viewing.plays(self, schedule: [Int], rate: Int, delay: Int, end: Int) -> Bool {
  end <= schedule.size and end <= @film.frame_count() and every frame in @first_frame..end {
    schedule[frame] >= 1000 * @film.end_of(frame)
      and schedule[frame] <= 1000 * (@film.start_of(frame) + @buffer)
      and if frame == @first_frame {
        0 <= schedule[frame] - 1000 * @have <= rate * delay
      } else {
        0 <= schedule[frame] - schedule[frame - 1] <= rate * (@time_of(frame) - @time_of(frame - 1))
      }
  }
}

// The schedule that sends as fast as the connection and the buffer allow.
pub spec fn Viewing.eager_schedule(self, rate: Int, delay: Int) -> [Int] {
  range_list(0, @film.frame_count()).map(frame => @eagerly_sent(rate, delay, frame))
}

spec fn Viewing.eagerly_sent(self, rate: Int, delay: Int, frame: Int) -> Int {
  decreases frame

  if frame < @first_frame or frame >= @film.frame_count() { return 0 }
  unlimited = if frame == @first_frame {
    1000 * @have + rate * delay
  } else {
    @eagerly_sent(rate, delay, frame - 1) + rate * (@time_of(frame) - @time_of(frame - 1))
  }

  min(unlimited, 1000 * (@film.start_of(frame) + @buffer))
}

pub fn Viewing.shortest_delay(self, speed: Speed) -> Delay fails Refusal {
  // The film plays after this delay, and no schedule plays it after a shorter one.
  claim if succeeds {
    @plays(@eager_schedule(speed, result), speed, result, @film.frame_count())
  }

  claim if succeeds {
    every schedule: List<Int> {
      every delay in 0..result { not @plays(schedule, speed, delay, @film.frame_count()) }
    }
  }

  claim if succeeds { @keeps_up(speed, result) }

  // The frames before a refused one can be played, and no schedule or delay plays that one too.
  claim if fails Refusal { frame } {
    @first_frame <= frame < @film.frame_count()
      and @plays(@eager_schedule(speed, max_delay), speed, max_delay, frame)
      and every schedule: List<Int> {
        every delay: Int { not @plays(schedule, speed, delay, frame + 1) }
      }
  }

  match @need_at(speed) {
    :head_start(millibytes) => {
      delay = millibytes.ceil_div(speed)
      proof eager_plays(self, speed, delay, @film.frame_count())
      proof head_start_is_needed(self, speed, @film.frame_count())
      proof schedule_keeps_up(self, @eager_schedule(speed, delay), speed, delay)
      delay
    }
    :fails_at(frame) => {
      // The frames before it can be played, and it can't.
      proof eager_plays(self, speed, max_delay, frame)
      proof shortfall_is_covered(self, speed, frame + 1, frame)
      fail Refusal { frame }
    }
  }
}

// A film that was accepted is never refused from later on, however little the phone has by then.
pub proof fn can_always_carry_on(viewing: Viewing, later: Viewing, speed: Speed) {
  require identical(later.film, viewing.film), later.buffer == viewing.buffer
  require later.first_frame >= viewing.first_frame
  claim if viewing.shortest_delay(speed) succeeds { later.shortest_delay(speed) succeeds }

  if viewing.shortest_delay(speed) returns delay and later.need_at(speed) is :fails_at(frame) {
    schedule_keeps_up(viewing, viewing.eager_schedule(speed, delay), speed, delay)
    prove every full in later.first_frame..frame + 1 {
      later.keeps_up_between(speed, full, frame)
    } by {
      prove later.time_of(frame) - later.time_of(full)
        == viewing.time_of(frame) - viewing.time_of(full)
    }

    keeping_up_leaves_room(later, speed, frame + 1, frame)
  }
}

// Whether each frame can arrive in time at this rate, both from the start and from a full buffer as
// any frame before it plays.
pub spec fn Viewing.keeps_up(self, rate: Int, delay: Int) -> Bool {
  every frame in @first_frame..@film.frame_count() {
    1000 * (@film.end_of(frame) - @have) <= rate * (@time_of(frame) + delay)
      and every full in @first_frame..frame + 1 { @keeps_up_between(rate, full, frame) }
  }
}

pub spec fn Viewing.keeps_up_between(self, rate: Int, full: Int, frame: Int) -> Bool {
  1000 * (@film.end_of(frame) - @film.start_of(full) - @buffer)
    <= rate * (@time_of(frame) - @time_of(full))
}

pub fn Viewing.is_too_slow(self, rate: Rate, delay: Delay) -> Bool {
  claim if result {
    every schedule: List<Int> { not @plays(schedule, rate, delay, @film.frame_count()) }
  }

  claim result or @keeps_up(rate, delay)

  proof head_start_is_needed(self, rate, @film.frame_count())
  match @need_at(rate) {
    :head_start(millibytes) => {
      if i128(rate) * delay < millibytes { return true }
      proof eager_plays(self, rate, delay, @film.frame_count())
      proof schedule_keeps_up(self, @eager_schedule(rate, delay), rate, delay)
      false
    }
    :fails_at(frame) => {
      proof shortfall_is_covered(self, rate, @film.frame_count(), frame)
      true
    }
  }
}

// What a connection of some rate needs: so many millibytes before the first frame plays, or else
// more than the buffer can hold.
type Need = head_start(Int) | fails_at(Int)

// Compares the film with a sender that starts as the first frame plays, and never stops. The head
// start has to make up for that sender's largest shortfall. But a head start is lost where it would
// overflow the buffer, so a frame fails if its shortfall is more than the least room up to there.
fn Viewing.need_at(self, rate: Rate) -> Need {
  claim is_need(self, rate, result)

  var head_start = 0, least_room = 1000 * @buffer
  for frame in @first_frame..@film.frame_count() {
    invariant least_room == room_before(self, rate, frame)

    // No frame so far has failed.
    invariant has_room_before(self, rate, frame)
    invariant head_start == largest_shortfall(self, rate, frame)

    sent = 1000 * @have + rate * @time_of(frame)
    least_room = min(least_room, 1000 * (@film.start_of(frame) + @buffer) - sent)
    shortfall = 1000 * @film.end_of(frame) - sent
    if shortfall > least_room { return :fails_at(frame) }
    head_start = max(head_start, shortfall)
  }

  :head_start(head_start)
}
