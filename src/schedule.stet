// What the claims mean by a schedule that works. The shortest delay, the refusals and the lowest
// peak are all proved against this definition, so it's the one to check against README.md.
//
// It writes a piece's 1400 bytes and its overhead of 100 as README.md does, and uses neither
// transport.stet's names for them nor the floors and ceilings. If it shared those with the code, a
// slip there would change the definition too, and the proofs would still pass. The other claims and
// lemmas spell out their numbers for the same reason.
part of viewing

// Whether a schedule plays every frame before `end`, on a connection of this rate.
pub spec fn Viewing.plays(self, schedule: [Int], rate: Int, delay: Int, end: Int) -> Bool {
  match @transport {
    :bytes => @plays_bytes(schedule, rate, delay, end)
    :pieces(jitter) => @film.size() <= schedule.size
      and end <= @film.frame_count()
      and every offset in @have..@film.size() {
        if @starts_piece(offset) { @carries(schedule, rate, delay, jitter, end, offset) }
      }
  }
}

// schedule[frame] is how far the film has arrived when that frame plays, in millibytes.
spec fn Viewing.plays_bytes(self, schedule: [Int], rate: Int, delay: Int, end: Int) -> Bool {
  end <= schedule.size and end <= @film.frame_count() and every frame in @first_frame..end {
    schedule[frame] >= 1000 * @film.end_of(frame)
      and schedule[frame] <= 1000 * (@film.start_of(frame) + @buffer)
      and if frame == @first_frame {
        0 <= schedule[frame] - 1000 * @have <= rate * delay
      } else {
        0 <= schedule[frame] - schedule[frame - 1] <= rate * (@time_of(frame) - @time_of(frame - 1))
      }
  }
}

// Whether a piece crosses the link before the next one starts, a jitter before any frame that needs
// it, and only once it has had room for a jitter. schedule[offset] is when the link starts to carry
// the piece at that offset. The time is multiplied by the rate, so that it needn't be rounded.
spec fn Viewing.carries(
  self,
  schedule: [Int],
  rate: Int,
  delay: Int,
  jitter: Int,
  end: Int,
  offset: Int,
) -> Bool {
  next = min(offset - offset % 1400 + 1400, @film.size())
  crossed = schedule[offset] + 1000 * (next - offset + 100)
  schedule[offset] >= 0
    and (next == @film.size() or crossed <= schedule[next])
    and every frame in @first_frame..end {
      (offset >= @film.end_of(frame) or crossed <= rate * (delay + @time_of(frame) - jitter))
        and (next <= @film.start_of(frame) + @buffer
          or schedule[offset] >= rate * (delay + @time_of(frame) + jitter))
    }
}

pub spec fn Viewing.starts_piece(self, offset: Int) -> Bool {
  @have <= offset < @film.size() and (offset == @have or offset % 1400 == 0)
}
