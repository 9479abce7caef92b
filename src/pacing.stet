// Cuts a plan into pieces, and says when to send each.
//
// A piece leaves when the curve reaches its first byte, so on a connection that's as fast as the
// curve, each of its bytes has arrived when the curve passes it. With `speed=`, it ends with the
// byte that the curve has begun as the next frame plays, so it also fits in the buffer if it
// arrives at once. With `link=` its ends are fixed, and the curve waits until there's room for it.
part proofs/pacing

import ./curve { Position, Time }
import ./film { Offset }
import ./plan { Plan }
import ./transport { link_piece_size, speed_piece_limit }
import ./viewing { piece_meets_frame, piece_spans }

pub data Piece { offset: Offset, size: Int, send_at: Time }
  where 1 <= size <= max(link_piece_size, speed_piece_limit)

pub fn Piece.end(self) -> Int { @offset + @size }

// Returns the piece that starts at this offset, or none at the end of the film.
pub fn piece_at(plan: Plan, offset: Offset) -> Piece? {
  require plan.viewing.have <= offset <= plan.viewing.film.size()
  spec film = plan.viewing.film
  spec jitter = plan.viewing.transport.jitter()
  claim never panics
  claim terminates
  claim (result is none) == (offset == film.size())
  claim if result is some(piece) { piece.offset == offset and piece.end() <= film.size() }
  claim if result is some(piece) and plan.viewing.transport is :pieces(_) {
    piece.end() == min(offset - offset % 1400 + 1400, film.size())
  }

  // It leaves in the millisecond in which the curve begins its first byte.
  claim if result is some(piece) {
    piece.send_at < plan.curve.end().time
      and plan.curve.begun_at(piece.send_at) <= plan.viewing.position_of(offset)
      and plan.viewing.position_of(offset) < plan.curve.begun_at(piece.send_at + 1)
  }

  // It leaves before any frame that needs it plays, and fits beside those that are yet to play,
  // even on a phone whose clock is a jitter late.
  claim if result is some(piece) {
    every frame in plan.viewing.first_frame..film.frame_count() {
      (film.end_of(frame) <= offset or piece.send_at < plan.play_time(frame) - jitter)
        and (plan.play_time(frame) + jitter <= piece.send_at
          or piece.end() - film.start_of(frame) <= plan.viewing.buffer)
    }
  }

  if offset == plan.viewing.film.size() { return none }
  send_at = plan.curve.time_of(plan.viewing.position_of(offset))
  if plan.viewing.transport is :pieces(_) {
    proof whole_piece_is_safe(plan, offset, send_at)
    return Piece { offset, size: plan.viewing.piece_end(offset) - offset, send_at }
  }

  next_frame = first_frame_past(plan, offset)
  prove every frame in plan.viewing.first_frame..film.frame_count() {
    (plan.play_time(frame) > send_at) == (frame >= next_frame)
      and (frame >= next_frame or film.end_of(frame) <= offset)
  } by {
    plays_after(plan, frame, next_frame, offset, send_at)
  }

  end = min(planned_by(plan, next_frame), offset + speed_piece_limit)
  Piece { offset, size: end - offset, send_at }
}

// Pieces are timed in order, and all that leaves from one piece up to another keeps to the peak
// rate, counting the whole of the milliseconds in which those two leave.
pub proof fn pieces_keep_to_the_peak(plan: Plan, from: Offset, to: Offset) {
  require plan.viewing.have <= from <= to < plan.viewing.film.size()
  claim piece_at(plan, from) is some(first)
    and piece_at(plan, to) is some(second)
    and first.send_at <= second.send_at
    and 1000 * (plan.viewing.position_of(to) - plan.viewing.position_of(from))
      <= plan.peak_rate * (second.send_at + 1 - first.send_at)

  if piece_at(plan, from) is some(first) and piece_at(plan, to) is some(second) {
    if first.send_at > second.send_at {
      curve.never_goes_back(plan.curve, second.send_at + 1, first.send_at)
    }

    curve.never_goes_back(plan.curve, 0, second.send_at + 1)
    curve.keeps_to_rate(plan.curve, plan.peak_rate, first.send_at, second.send_at + 1)
  }
}

// Whether these are the plan's first pieces, each starting where the one before it ended.
pub spec fn are_first_pieces(plan: Plan, pieces: [Piece]) -> Bool {
  every i, piece in pieces {
    plan.viewing.have <= piece.offset <= plan.viewing.film.size()
      and piece.offset == (if i == 0 { plan.viewing.have } else { pieces[i - 1].end() })
      and piece_at(plan, piece.offset) == piece
  }
}

// When a link of this rate starts to carry a piece, which waits for those ahead of it. The time is
// multiplied by the rate, so that it needn't be rounded.
pub spec fn link_start(plan: Plan, pieces: [Piece], rate: Int, i: Int) -> Int {
  decreases i

  if i < 0 or i >= pieces.size { return 0 }
  overhead = if plan.viewing.transport is :bytes { 0 } else { 100 }
  free_at = if i == 0 {
    0
  } else {
    link_start(plan, pieces, rate, i - 1) + 1000 * (pieces[i - 1].size + overhead)
  }

  max(free_at, rate * pieces[i].send_at)
}

// On a link of the peak rate or more, each piece starts in time for the rest of any frame that
// needs it to follow. So for the piece with a frame's last byte, this says that the frame is in
// time. With `link=`, all of the piece and its overhead have crossed, with a jitter to spare.
pub proof fn frames_arrive_in_time(plan: Plan, pieces: [Piece], rate: Int, i: Int, frame: Int) {
  require are_first_pieces(plan, pieces), rate >= plan.peak_rate, 0 <= i < pieces.size
  require plan.viewing.first_frame <= frame < plan.viewing.film.frame_count()
  require pieces[i].offset < plan.viewing.film.end_of(frame)

  spec start = link_start(plan, pieces, rate, i)
  claim match plan.viewing.transport {
    :bytes => start + 1000 * (plan.viewing.film.end_of(frame) - pieces[i].offset)
      <= rate * plan.play_time(frame)
    :pieces(jitter) =>
      start + 1000 * (pieces[i].size + 100) <= rate * (plan.play_time(frame) - jitter)
  }

  floor_is_reached_in_time(plan, pieces, rate, i, frame)
  if plan.viewing.transport is :pieces(_) {
    // The piece's whole cost is below the frame's floor.
    takes_its_cost(plan, pieces, i)
    piece_meets_frame(plan.viewing, pieces[i].offset, frame)
  }
}

// Finds the first frame that plays after the curve has gone past this offset. It's only for
// `speed=`, where an offset is its own position.
fn first_frame_past(plan: Plan, offset: Offset) -> Int {
  require offset < plan.viewing.film.size(), plan.viewing.transport is :bytes
  claim plan.viewing.first_frame <= result < plan.viewing.film.frame_count()
  claim planned_by(plan, result) > offset
  claim result == plan.viewing.first_frame or planned_by(plan, result - 1) <= offset

  var low = plan.viewing.first_frame, high = plan.viewing.film.frame_count() - 1
  proof curve.never_goes_back(plan.curve, 0, plan.play_time(high))
  while low < high {
    // The curve passes the offset by the time that `high` plays,
    invariant planned_by(plan, high) > offset

    // but after the frame before `low` does.
    invariant low == plan.viewing.first_frame or planned_by(plan, low - 1) <= offset

    middle = (low + high) / 2
    if planned_by(plan, middle) > offset { high = middle } else { low = middle + 1 }
  }

  low
}

fn planned_by(plan: Plan, frame: Int) -> Position {
  require plan.viewing.first_frame <= frame < plan.viewing.film.frame_count()
  claim never panics

  plan.curve.begun_at(plan.play_time(frame))
}
