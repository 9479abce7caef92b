// A phone's place in a film, and the floor and the ceiling that each frame puts on the sending.
//
// The part `schedule` defines a schedule that works, and `delay` finds how soon one can start.
// Times are in milliseconds, and rates are in bytes a second. So a rate multiplied by a time is in
// millibytes, or thousandths of a byte, and nothing has to be rounded.
part schedule, delay, proofs/keeping_up, proofs/eager, proofs/delay, proofs/bytes, proofs/pieces

import ./curve { Position }
import ./film { Film, Offset }
import ./transport { Transport, link_piece_size, overhead_between, piece_overhead }

pub const max_speed = 100_000_000
pub const max_buffer = 1_000_000_000
pub const max_delay = max_buffer * 1000  // The time to fill the largest buffer at a byte a second.

pub type Rate = Int where 0 <= it <= max_speed
pub type Speed = Rate where it >= 1
pub type Buffer = Int where 1 <= it <= max_buffer
pub type Delay = Int where 0 <= it <= max_delay

// A phone that will play a film from `first_frame` on, and has its bytes up to the offset `have`.
// A frame leaves the buffer at the moment that it plays.
pub data Viewing {
  film: Frozen<Film>,
  buffer: Buffer,
  first_frame: Int,
  have: Offset,
  transport: Transport = :bytes,
}
  where 0 <= first_frame < film.frame_count()
    and film.start_of(first_frame) <= have <= min(film.size(), film.start_of(first_frame) + buffer)

// When a frame plays, counted from the first one.
pub fn Viewing.time_of(self, frame: Int) -> Int {
  require 0 <= frame <= @film.frame_count()
  claim never panics
  claim result == frame * 1000 / @film.fps - @first_frame * 1000 / @film.fps

  @film.time_of(frame) - @film.time_of(@first_frame)
}

// Where the piece that starts at this offset ends, with `link=`.
pub fn Viewing.piece_end(self, offset: Offset) -> Offset {
  min((offset / link_piece_size + 1) * link_piece_size, @film.size())
}

// The position at which the film has been sent up to this offset.
pub fn Viewing.position_of(self, offset: Offset) -> Position {
  claim if @transport is :bytes or offset <= @have { result == offset }

  match @transport {
    :bytes => offset
    :pieces(_) => offset + overhead_between(@have, offset)
  }
}

// The offset up to which the film has been sent at this position.
pub fn Viewing.offset_of(self, position: Position) -> Offset {
  claim every offset in 0..@film.size() + 1 {
    if @position_of(offset) == position { result == offset }
  }

  if @transport is :bytes or position <= @have { return position }
  from_film_start = position + piece_overhead * (@have / link_piece_size)
  from_film_start - piece_overhead * from_film_start.ceil_div(link_piece_size + piece_overhead)
}

// The position that has to be reached before a frame can play.
pub fn Viewing.floor(self, frame: Int) -> Position {
  require 0 <= frame < @film.frame_count()
  claim result >= @position_of(@film.end_of(frame))
  claim if @transport is :bytes { result == @film.end_of(frame) }

  end = @film.end_of(frame)
  if @transport is :bytes or end <= @have { return end }
  @position_of(@piece_end(end - 1))
}

// The position that there's room for until a frame has played.
pub fn Viewing.ceiling(self, frame: Int) -> Position {
  require @first_frame <= frame < @film.frame_count()
  spec limit = min(@film.start_of(frame) + @buffer, @film.size())
  claim result <= @position_of(limit)
  claim if @transport is :bytes { result == limit }

  room_end = min(@film.start_of(frame) + @buffer, @film.size())
  if @transport is :bytes or room_end == @film.size() { return @position_of(room_end) }
  @position_of(max(room_end / link_piece_size * link_piece_size, @have))
}

// When a frame's floor has to be reached, counted from when the first frame plays.
pub fn Viewing.due_at(self, frame: Int) -> Int {
  require 0 <= frame < @film.frame_count()

  @time_of(frame) - @transport.jitter()
}

// When a frame's room is sure to be free, counted in the same way.
pub fn Viewing.freed_at(self, frame: Int) -> Int {
  require 0 <= frame < @film.frame_count()

  @time_of(frame) + @transport.jitter()
}
