// Cuts a plan into pieces, and says when to send each.
//
// A piece leaves when the curve reaches its first byte, so on a connection that's as fast as the
// curve, each of its bytes has arrived when the curve passes it. It ends with the byte that the
// curve has begun as the next frame plays, so it also fits in the buffer if it arrives at once.
part proofs/pacing

import ./curve { Time }
import ./film { Offset }
import ./plan { Plan }

pub const max_piece_size = 4096

pub data Piece { offset: Offset, size: Int, send_at: Time } where 1 <= size <= max_piece_size

pub fn Piece.end(self) -> Int { @offset + @size }

// Returns the piece that starts at this offset, or none at the end of the film.
pub fn piece_at(plan: Plan, offset: Offset) -> Piece? {
  require plan.viewing.have <= offset <= plan.viewing.film.size()
  spec film = plan.viewing.film
  claim (result is none) == (offset == film.size())
  claim if result is some(piece) { piece.offset == offset and piece.end() <= film.size() }

  // It leaves before any frame that needs it plays, and fits beside those that are yet to play.
  claim if result is some(piece) {
    every frame in plan.viewing.first_frame..film.frame_count() {
      (film.end_of(frame) <= offset or piece.send_at < plan.play_time(frame))
        and (plan.play_time(frame) <= piece.send_at
          or piece.end() - film.start_of(frame) <= plan.viewing.buffer)
    }
  }

  if offset == plan.viewing.film.size() { return none }
  proof curve.never_goes_back(plan.curve, 0, plan.play_time(film.frame_count() - 1))
  send_at = plan.curve.time_of(offset)
  next_frame = first_frame_past(plan, offset)
  prove every frame in plan.viewing.first_frame..film.frame_count() {
    (plan.play_time(frame) > send_at) == (frame >= next_frame)
      and (frame >= next_frame or film.end_of(frame) <= offset)
  } by {
    plays_after(plan, frame, next_frame, offset, send_at)
  }

  end = min(planned_by(plan, next_frame), offset + max_piece_size)
  Piece { offset, size: end - offset, send_at }
}

// Finds the first frame that plays after the curve has gone past this offset.
fn first_frame_past(plan: Plan, offset: Offset) -> Int {
  require offset < plan.viewing.film.size()
  claim plan.viewing.first_frame <= result < plan.viewing.film.frame_count()
  claim planned_by(plan, result) > offset
  claim result == plan.viewing.first_frame or planned_by(plan, result - 1) <= offset

  var low = plan.viewing.first_frame, high = plan.viewing.film.frame_count() - 1
  proof curve.never_goes_back(plan.curve, 0, plan.play_time(high))
  while low < high {
    // The curve passes the offset after the frame before `low` plays, and by the time `high` does.
    invariant planned_by(plan, high) > offset
    invariant low == plan.viewing.first_frame or planned_by(plan, low - 1) <= offset

    middle = (low + high) / 2
    if planned_by(plan, middle) > offset { high = middle } else { low = middle + 1 }
  }

  low
}

fn planned_by(plan: Plan, frame: Int) -> Offset { plan.curve.begun_at(plan.play_time(frame)) }
