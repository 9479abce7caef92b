// What follows from a piece leaving as the curve begins its first byte.
part of pacing

// The frames that play after a piece leaves are those from `next_frame` on. No other needs it.
proof fn plays_after(plan: Plan, frame: Int, next_frame: Int, offset: Int, send_at: Time) {
  require plan.viewing.transport is :bytes
  require plan.viewing.first_frame <= frame < plan.viewing.film.frame_count()
  require plan.viewing.first_frame <= next_frame < plan.viewing.film.frame_count()
  require send_at < plan.curve.end().time
  require plan.curve.begun_at(send_at) <= offset < plan.curve.begun_at(send_at + 1)
  require planned_by(plan, next_frame) > offset
  require next_frame == plan.viewing.first_frame or planned_by(plan, next_frame - 1) <= offset
  claim (plan.play_time(frame) > send_at) == (frame >= next_frame)
  claim frame >= next_frame or plan.viewing.film.end_of(frame) <= offset

  if frame >= next_frame {
    if plan.play_time(next_frame) <= send_at {
      curve.never_goes_back(plan.curve, plan.play_time(next_frame), send_at)
    }
  } else {
    curve.never_goes_back(plan.curve, 0, plan.play_time(next_frame - 1))
    if plan.play_time(next_frame - 1) > send_at {
      curve.never_goes_back(plan.curve, send_at + 1, plan.play_time(next_frame - 1))
    }
  }
}

// With `link=`, the curve begins a piece before any frame that needs it is due, and after any frame
// that's in its way is freed.
proof fn whole_piece_is_safe(plan: Plan, offset: Offset, send_at: Time) {
  spec viewing = plan.viewing

  require viewing.transport is :pieces(_), viewing.have <= offset < viewing.film.size()
  require send_at < plan.curve.end().time
  require plan.curve.begun_at(send_at)
    <= viewing.position_of(offset)
    < plan.curve.begun_at(send_at + 1)

  claim every frame in viewing.first_frame..viewing.film.frame_count() {
    (viewing.film.end_of(frame) <= offset or send_at < plan.delay + viewing.due_at(frame))
      and (plan.delay + viewing.freed_at(frame) <= send_at
        or viewing.piece_end(offset) - viewing.film.start_of(frame) <= viewing.buffer)
  } by {
    (due, freed) =
      (max(plan.delay + viewing.due_at(frame), 0), plan.delay + viewing.freed_at(frame))

    // The whole piece is on one side of the frame's floor, and of its ceiling.
    piece_meets_frame(viewing, offset, frame)
    if due <= send_at { curve.never_goes_back(plan.curve, due, send_at) }
    if freed > send_at { curve.never_goes_back(plan.curve, send_at + 1, freed) }
  }
}

proof fn takes_its_cost(plan: Plan, pieces: [Piece], i: Int) {
  spec viewing = plan.viewing

  require are_first_pieces(plan, pieces), viewing.transport is :pieces(_), 0 <= i < pieces.size
  decreases i

  claim viewing.starts_piece(pieces[i].offset)
  claim pieces[i].end() == viewing.piece_end(pieces[i].offset)
  claim viewing.position_of(pieces[i].end()) - viewing.position_of(pieces[i].offset)
    == pieces[i].size + 100

  if i > 0 {
    takes_its_cost(plan, pieces, i - 1)
    piece_spans(viewing, pieces[i - 1].offset)
  }

  piece_spans(viewing, pieces[i].offset)
}

proof fn floor_is_reached_in_time(plan: Plan, pieces: [Piece], rate: Int, i: Int, frame: Int) {
  spec viewing = plan.viewing

  require are_first_pieces(plan, pieces), rate >= plan.peak_rate, 0 <= i < pieces.size
  require viewing.first_frame <= frame < viewing.film.frame_count()
  require pieces[i].offset < viewing.film.end_of(frame)
  decreases i

  spec due = plan.delay + viewing.due_at(frame)
  claim link_start(plan, pieces, rate, i)
      + 1000 * (viewing.floor(frame) - viewing.position_of(pieces[i].offset))
    <= rate * due

  if i > 0 { floor_is_reached_in_time(plan, pieces, rate, i - 1, frame) }

  curve.keeps_to_rate(plan.curve, plan.peak_rate, pieces[i].send_at, due)
  mul_monotonic(plan.peak_rate, rate, due - pieces[i].send_at)
}
