// What follows from a piece leaving as the curve begins its first byte.
part of pacing

// The frames that play after a piece leaves are those from `next_frame` on. No other needs it.
proof fn plays_after(plan: Plan, frame: Int, next_frame: Int, offset: Int, send_at: Time) {
  require plan.viewing.first_frame <= frame < plan.viewing.film.frame_count()
  require plan.viewing.first_frame <= next_frame < plan.viewing.film.frame_count()
  require send_at < plan.curve.end().time
  require plan.curve.begun_at(send_at) <= offset < plan.curve.begun_at(send_at + 1)
  require planned_by(plan, next_frame) > offset
  require next_frame == plan.viewing.first_frame or planned_by(plan, next_frame - 1) <= offset
  claim (plan.play_time(frame) > send_at) == (frame >= next_frame)
  claim frame >= next_frame or plan.viewing.film.end_of(frame) <= offset

  if frame >= next_frame {
    if plan.play_time(next_frame) <= send_at {
      curve.never_goes_back(plan.curve, plan.play_time(next_frame), send_at)
    }
  } else {
    curve.never_goes_back(plan.curve, 0, plan.play_time(next_frame - 1))
    if plan.play_time(next_frame - 1) > send_at {
      curve.never_goes_back(plan.curve, send_at + 1, plan.play_time(next_frame - 1))
    }
  }
}
