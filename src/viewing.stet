// Whether a film fits a viewer's speed and memory, and how soon it can start.
//
// Times are in milliseconds, and rates are in bytes a second. So a rate multiplied by a time is in
// millibytes, or thousandths of a byte, and nothing has to be rounded.
part proofs/viewing, proofs/bytes, proofs/pieces

import ./curve { Position }
import ./film { Film, Offset }
import ./transport { Transport, link_piece_size, overhead_between, piece_overhead }

pub const max_speed = 100_000_000
pub const max_buffer = 1_000_000_000
pub const max_delay = max_buffer * 1000  // The time to fill the largest buffer at a byte a second.

pub type Rate = Int where 0 <= it <= max_speed
pub type Speed = Rate where it >= 1
pub type Buffer = Int where 1 <= it <= max_buffer
pub type Delay = Int where 0 <= it <= max_delay

// A phone that will play a film from `first_frame` on, and has its bytes up to the offset `have`.
// A frame leaves the buffer at the moment that it plays.
pub data Viewing {
  film: Frozen<Film>,
  buffer: Buffer,
  first_frame: Int,
  have: Offset,
  transport: Transport = :bytes,
}
  where 0 <= first_frame < film.frame_count()
    and film.start_of(first_frame) <= have <= min(film.size(), film.start_of(first_frame) + buffer)

// The first frame that can't arrive in time, however long the viewer waits to start.
pub data Refusal { frame: Int }

// When a frame plays, counted from the first one.
pub fn Viewing.time_of(self, frame: Int) -> Int {
  require 0 <= frame <= @film.frame_count()
  claim never panics
  claim result == frame * 1000 / @film.fps - @first_frame * 1000 / @film.fps

  @film.time_of(frame) - @film.time_of(@first_frame)
}

// Where the piece that starts at this offset ends, with `link=`.
pub fn Viewing.piece_end(self, offset: Offset) -> Offset {
  min((offset / link_piece_size + 1) * link_piece_size, @film.size())
}

// The position at which the film has been sent up to this offset.
pub fn Viewing.position_of(self, offset: Offset) -> Position {
  claim if @transport is :bytes or offset <= @have { result == offset }

  match @transport {
    :bytes => offset
    :pieces(_) => offset + overhead_between(@have, offset)
  }
}

// The offset up to which the film has been sent at this position.
pub fn Viewing.offset_of(self, position: Position) -> Offset {
  claim every offset in 0..@film.size() + 1 {
    if @position_of(offset) == position { result == offset }
  }

  if @transport is :bytes or position <= @have { return position }
  from_film_start = position + piece_overhead * (@have / link_piece_size)
  from_film_start - piece_overhead * from_film_start.ceil_div(link_piece_size + piece_overhead)
}

// The position that has to be reached before a frame can play.
pub fn Viewing.floor(self, frame: Int) -> Position {
  require 0 <= frame < @film.frame_count()
  claim result >= @position_of(@film.end_of(frame))
  claim if @transport is :bytes { result == @film.end_of(frame) }

  end = @film.end_of(frame)
  if @transport is :bytes or end <= @have { return end }
  @position_of(@piece_end(end - 1))
}

// The position that there's room for until a frame has played.
pub fn Viewing.ceiling(self, frame: Int) -> Position {
  require @first_frame <= frame < @film.frame_count()
  spec limit = min(@film.start_of(frame) + @buffer, @film.size())
  claim result <= @position_of(limit)
  claim if @transport is :bytes { result == limit }

  room_end = min(@film.start_of(frame) + @buffer, @film.size())
  if @transport is :bytes or room_end == @film.size() { return @position_of(room_end) }
  @position_of(max(room_end / link_piece_size * link_piece_size, @have))
}

// When a frame's floor has to be reached, counted from when the first frame plays.
pub fn Viewing.due_at(self, frame: Int) -> Int {
  require 0 <= frame < @film.frame_count()

  @time_of(frame) - @transport.jitter()
}

// When a frame's room is sure to be free, counted in the same way.
pub fn Viewing.freed_at(self, frame: Int) -> Int {
  require 0 <= frame < @film.frame_count()

  @time_of(frame) + @transport.jitter()
}

// Whether a schedule plays every frame before `end`, on a connection of this rate. It's what all of
// the claims mean by a schedule that works.
pub spec fn Viewing.plays(self, schedule: [Int], rate: Int, delay: Int, end: Int) -> Bool {
  match @transport {
    :bytes => @plays_bytes(schedule, rate, delay, end)
    :pieces(jitter) => @film.size() <= schedule.size
      and end <= @film.frame_count()
      and every offset in @have..@film.size() {
        if @starts_piece(offset) { @carries(schedule, rate, delay, jitter, end, offset) }
      }
  }
}

// schedule[frame] is how far the film has arrived when that frame plays, in millibytes.
spec fn Viewing.plays_bytes(self, schedule: [Int], rate: Int, delay: Int, end: Int) -> Bool {
  end <= schedule.size and end <= @film.frame_count() and every frame in @first_frame..end {
    schedule[frame] >= 1000 * @film.end_of(frame)
      and schedule[frame] <= 1000 * (@film.start_of(frame) + @buffer)
      and if frame == @first_frame {
        0 <= schedule[frame] - 1000 * @have <= rate * delay
      } else {
        0 <= schedule[frame] - schedule[frame - 1] <= rate * (@time_of(frame) - @time_of(frame - 1))
      }
  }
}

// Whether a piece crosses the link before the next one starts, a jitter before any frame that needs
// it, and only once it has had room for a jitter. schedule[offset] is when the link starts to carry
// the piece at that offset. The time is multiplied by the rate, so that it needn't be rounded.
spec fn Viewing.carries(
  self,
  schedule: [Int],
  rate: Int,
  delay: Int,
  jitter: Int,
  end: Int,
  offset: Int,
) -> Bool {
  next = min(offset - offset % 1400 + 1400, @film.size())
  crossed = schedule[offset] + 1000 * (next - offset + 100)
  schedule[offset] >= 0
    and (next == @film.size() or crossed <= schedule[next])
    and every frame in @first_frame..end {
      (offset >= @film.end_of(frame) or crossed <= rate * (delay + @time_of(frame) - jitter))
        and (next <= @film.start_of(frame) + @buffer
          or schedule[offset] >= rate * (delay + @time_of(frame) + jitter))
    }
}

pub spec fn Viewing.starts_piece(self, offset: Int) -> Bool {
  @have <= offset < @film.size() and (offset == @have or offset % 1400 == 0)
}

// The schedule that sends as fast as the connection and the buffer allow.
pub spec fn Viewing.eager_schedule(self, rate: Int, delay: Int) -> [Int] {
  count = @film.frame_count()
  match @transport {
    :bytes => range_list(0, count).map(frame => @eagerly_sent(rate, delay, frame))
    :pieces(_) => range_list(0, @film.size()).map(at => @eager_start(rate, delay, at, count))
  }
}

// A piece starts as soon as the link could have carried all that's ahead of it, both from time 0
// and from when any frame before `end` made room for that.
spec fn Viewing.eager_start(self, rate: Int, delay: Int, offset: Int, end: Int) -> Int {
  decreases end

  if offset < 0 or offset > @film.size() { return 0 }
  position = @position_of(offset)
  if end <= @first_frame or end > @film.frame_count() { return 1000 * (position - @have) }
  earlier = @eager_start(rate, delay, offset, end - 1)
  if position < @ceiling(end - 1) { return earlier }
  max(earlier, rate * (delay + @freed_at(end - 1)) + 1000 * (position - @ceiling(end - 1)))
}

spec fn Viewing.eagerly_sent(self, rate: Int, delay: Int, frame: Int) -> Int {
  decreases frame

  if frame < @first_frame or frame >= @film.frame_count() { return 0 }
  unlimited = if frame == @first_frame {
    1000 * @have + rate * delay
  } else {
    @eagerly_sent(rate, delay, frame - 1) + rate * (@time_of(frame) - @time_of(frame - 1))
  }

  min(unlimited, 1000 * (@film.start_of(frame) + @buffer))
}

pub fn Viewing.shortest_delay(self, speed: Speed) -> Delay fails Refusal {
  require speed >= @transport.min_speed()

  // The film plays after this delay, and no schedule plays it after a shorter one.
  claim if succeeds {
    @plays(@eager_schedule(speed, result), speed, result, @film.frame_count())
  }

  claim if succeeds {
    every schedule: List<Int> {
      every delay in 0..result { not @plays(schedule, speed, delay, @film.frame_count()) }
    }
  }

  claim succeeds == @can_keep_up(speed)
  claim if succeeds { @keeps_up(speed, result) }

  // The frames before a refused one can be played, and no schedule or delay plays that one too.
  claim if fails Refusal { frame } {
    @first_frame <= frame < @film.frame_count()
      and @plays(@eager_schedule(speed, max_delay), speed, max_delay, frame)
      and every schedule: List<Int> {
        every delay: Int { not @plays(schedule, speed, delay, frame + 1) }
      }
  }

  spec count = @film.frame_count()
  match @need_at(speed) {
    :head_start(millibytes) => {
      proof longest_delay_is_enough(self, speed, count)
      delay = millibytes.ceil_div(speed)
      proof eager_plays(self, speed, delay, count)
      proof head_start_is_needed(self, speed)
      proof head_start_decides(self, speed, delay, count)
      delay
    }
    :fails_at(frame) => {
      proof longest_delay_is_enough(self, speed, frame)

      // The frames before it can be played, and it can't.
      proof eager_plays(self, speed, max_delay, frame)
      proof schedule_keeps_up(self, speed, frame + 1)
      fail Refusal { frame }
    }
  }
}

// A film that was accepted is never refused from later on, however little the phone has by then.
pub proof fn can_always_carry_on(viewing: Viewing, later: Viewing, speed: Speed) {
  require viewing.leads_to(later), speed >= viewing.transport.min_speed()
  claim if viewing.shortest_delay(speed) succeeds { later.shortest_delay(speed) succeeds }

  if viewing.can_keep_up(speed) {
    prove every frame in later.first_frame..later.film.frame_count() {
      every earlier in later.first_frame..frame + 1 {
        later.keeps_up_between(speed, earlier, frame)
      }
    } by {
      later_keeps_up(viewing, later, speed, earlier, frame)
    }
  }
}

// With `link=`, a phone that began with part of a piece may have been accepted thanks to that part.
// So it either has to have begun at a piece's edge, such as the film's first byte, or to keep it.
pub spec fn Viewing.leads_to(self, later: Viewing) -> Bool {
  identical(later.film, @film)
    and later.buffer == @buffer
    and later.transport == @transport
    and later.first_frame >= @first_frame
    and (@transport is :bytes or @have % 1400 == 0 or later.have >= @have)
}

// Whether each frame can arrive in time at this rate, after a long enough delay.
pub spec fn Viewing.can_keep_up(self, rate: Int) -> Bool {
  every frame in @first_frame..@film.frame_count() {
    every earlier in @first_frame..frame + 1 { @keeps_up_between(rate, earlier, frame) }
  }
}

// Whether each frame can arrive in time at this rate, both from the start and from a full buffer as
// any frame before it plays.
pub spec fn Viewing.keeps_up(self, rate: Int, delay: Int) -> Bool {
  every frame in @first_frame..@film.frame_count() {
    @keeps_up_from_start(rate, delay, frame)
      and every earlier in @first_frame..frame + 1 { @keeps_up_between(rate, earlier, frame) }
  }
}

pub spec fn Viewing.keeps_up_from_start(self, rate: Int, delay: Int, frame: Int) -> Bool {
  @floor(frame) <= @have or 1000 * (@floor(frame) - @have) <= rate * (delay + @due_at(frame))
}

pub spec fn Viewing.keeps_up_between(self, rate: Int, earlier: Int, frame: Int) -> Bool {
  @floor(frame) <= @ceiling(earlier)
    or 1000 * (@floor(frame) - @ceiling(earlier)) <= rate * (@due_at(frame) - @freed_at(earlier))
}

// Whether the film would play after some delay.
pub fn Viewing.fits(self, speed: Speed) -> Bool {
  claim result == @can_keep_up(speed)

  @need_at(speed) is :head_start(_)
}

// Whether no schedule can play the film at this rate, after this delay.
pub fn Viewing.must_run_dry(self, rate: Rate, delay: Delay) -> Bool {
  claim if result {
    every schedule: List<Int> { not @plays(schedule, rate, delay, @film.frame_count()) }
  }

  claim result or @keeps_up(rate, delay)

  proof schedule_keeps_up(self, rate, @film.frame_count())
  proof head_start_decides(self, rate, delay, @film.frame_count())
  match @need_at(rate) {
    :head_start(millibytes) => i128(rate) * delay < millibytes
    :fails_at(_) => true
  }
}

// What a connection of some rate needs: so many millibytes before the first frame plays, or else
// more than the buffer can hold.
type Need = head_start(Int) | fails_at(Int)

// Compares the film with a sender that starts as the first frame plays, and never stops. The head
// start has to make up for that sender's largest shortfall. But a head start is lost where it would
// overflow the buffer, so a frame fails if its shortfall is more than the least room up to there.
// `unfreed` is the first frame whose room isn't free yet when `frame` is due.
fn Viewing.need_at(self, rate: Rate) -> Need {
  claim is_need(self, rate, result)

  var head_start = 0, least_room = Int.max_value(), unfreed = @first_frame
  for frame in @first_frame..@film.frame_count() {
    invariant least_room == room_before(self, rate, unfreed) and @first_frame <= unfreed <= frame
    invariant unfreed == @first_frame
      or @freed_at(unfreed - 1) <= @time_of(frame) - @transport.jitter()

    // No frame so far has failed.
    invariant has_room_before(self, rate, frame)
    invariant head_start == largest_shortfall(self, rate, frame)

    (floor, due) = (@floor(frame), @due_at(frame))
    proof needing_nothing_leaves_room(self, rate, frame)
    if floor <= @have { continue }
    while unfreed <= frame and @freed_at(unfreed) <= due {
      invariant least_room == room_before(self, rate, unfreed)
        and @first_frame <= unfreed <= frame + 1

      least_room = min(least_room, 1000 * (@ceiling(unfreed) - @have) - rate * @freed_at(unfreed))
      unfreed += 1
    }

    proof room_decides(self, rate, frame, unfreed)

    // With jitter, the room of the frames from `unfreed` on is freed too late for this one.
    if unfreed <= frame and @ceiling(unfreed) < floor { return :fails_at(frame) }
    shortfall = 1000 * (floor - @have) - rate * due
    if shortfall > least_room { return :fails_at(frame) }
    head_start = max(head_start, shortfall)
  }

  :head_start(head_start)
}
