// Whether a film fits a viewer's speed and memory, and how soon it can start.
part of viewing

// The first frame that can't arrive in time, however long the viewer waits to start.
pub data Unplayable { frame: Int }

pub fn Viewing.shortest_delay(self, speed: Speed) -> Delay fails Unplayable {
  require speed >= @transport.min_speed()

  // The film plays after this delay, and no schedule plays it after a shorter one.
  claim if succeeds {
    @plays(@eager_schedule(speed, result), speed, result, @film.frame_count())
  }

  claim if succeeds {
    every schedule: List<Int> {
      every delay in 0..result { not @plays(schedule, speed, delay, @film.frame_count()) }
    }
  }

  claim succeeds == @can_keep_up(speed)
  claim if succeeds { @keeps_up(speed, result) }

  // The frames before a refused one can be played, and no schedule or delay plays that one too.
  claim if fails Unplayable { frame } {
    @first_frame <= frame < @film.frame_count()
      and @plays(@eager_schedule(speed, max_delay), speed, max_delay, frame)
      and every schedule: List<Int> {
        every delay: Int { not @plays(schedule, speed, delay, frame + 1) }
      }
  }

  spec count = @film.frame_count()
  match @need_at(speed) {
    :head_start(millibytes) => {
      proof longest_delay_is_enough(self, speed, count)
      delay = millibytes.ceil_div(speed)
      proof eager_plays(self, speed, delay, count)
      proof head_start_is_needed(self, speed)
      proof head_start_decides(self, speed, delay, count)
      delay
    }
    :fails_at(frame) => {
      proof longest_delay_is_enough(self, speed, frame)

      // The frames before it can be played, and it can't.
      proof eager_plays(self, speed, max_delay, frame)
      proof schedule_keeps_up(self, speed, frame + 1)
      fail Unplayable { frame }
    }
  }
}

// A film that was accepted is never refused from later on, however little the phone has by then.
pub proof fn can_always_carry_on(viewing: Viewing, later: Viewing, speed: Speed) {
  require viewing.leads_to(later), speed >= viewing.transport.min_speed()
  claim if viewing.shortest_delay(speed) succeeds { later.shortest_delay(speed) succeeds }

  if viewing.can_keep_up(speed) {
    prove every frame in later.first_frame..later.film.frame_count() {
      every earlier in later.first_frame..frame + 1 {
        later.keeps_up_between(speed, earlier, frame)
      }
    } by {
      later_keeps_up(viewing, later, speed, earlier, frame)
    }
  }
}

// With `link=`, a phone that began with part of a piece may have been accepted thanks to that part.
// So it either has to have begun at a piece's edge, such as the film's first byte, or to keep it.
pub spec fn Viewing.leads_to(self, later: Viewing) -> Bool {
  identical(later.film, @film)
    and later.buffer == @buffer
    and later.transport == @transport
    and later.first_frame >= @first_frame
    and (@transport is :bytes or @have % 1400 == 0 or later.have >= @have)
}

// Whether the film would play after some delay.
pub fn Viewing.fits(self, speed: Speed) -> Bool {
  claim result == @can_keep_up(speed)

  @need_at(speed) is :head_start(_)
}

// Whether no schedule can play the film at this rate, after this delay.
pub fn Viewing.must_run_dry(self, rate: Rate, delay: Delay) -> Bool {
  claim if result {
    every schedule: List<Int> { not @plays(schedule, rate, delay, @film.frame_count()) }
  }

  claim result or @keeps_up(rate, delay)

  proof schedule_keeps_up(self, rate, @film.frame_count())
  proof head_start_decides(self, rate, delay, @film.frame_count())
  match @need_at(rate) {
    :head_start(millibytes) => i128(rate) * delay < millibytes
    :fails_at(_) => true
  }
}

// What a connection of some rate needs: so many millibytes before the first frame plays, or else
// more than the buffer can hold.
type Need = head_start(Int) | fails_at(Int)

// Compares the film with a sender that starts as the first frame plays, and never stops. The head
// start has to make up for that sender's largest shortfall. But a head start is lost where it would
// overflow the buffer, so a frame fails if its shortfall is more than the least room up to there.
// `unfreed` is the first frame whose room isn't free yet when `frame` is due.
fn Viewing.need_at(self, rate: Rate) -> Need {
  claim is_need(self, rate, result)

  var head_start = 0, least_room = Int.max_value(), unfreed = @first_frame
  for frame in @first_frame..@film.frame_count() {
    invariant least_room == room_before(self, rate, unfreed) and @first_frame <= unfreed <= frame
    invariant unfreed == @first_frame
      or @freed_at(unfreed - 1) <= @time_of(frame) - @transport.jitter()

    // No frame so far has failed.
    invariant has_room_before(self, rate, frame)
    invariant head_start == largest_shortfall(self, rate, frame)

    (floor, due) = (@floor(frame), @due_at(frame))
    proof needing_nothing_leaves_room(self, rate, frame)
    if floor <= @have { continue }
    while unfreed <= frame and @freed_at(unfreed) <= due {
      invariant least_room == room_before(self, rate, unfreed)
        and @first_frame <= unfreed <= frame + 1

      least_room = min(least_room, 1000 * (@ceiling(unfreed) - @have) - rate * @freed_at(unfreed))
      unfreed += 1
    }

    proof room_decides(self, rate, frame, unfreed)

    // With jitter, the room of the frames from `unfreed` on is freed too late for this one.
    if unfreed <= frame and @ceiling(unfreed) < floor { return :fails_at(frame) }
    shortfall = 1000 * (floor - @have) - rate * due
    if shortfall > least_room { return :fails_at(frame) }
    head_start = max(head_start, shortfall)
  }

  :head_start(head_start)
}
