// The example that shows a film can be played. Nothing rests on its being right, since the claims
// that name it say that it meets schedule.stet's definition.
part of viewing

// The schedule that sends as fast as the connection and the buffer allow.
pub spec fn Viewing.eager_schedule(self, rate: Int, delay: Int) -> [Int] {
  count = @film.frame_count()
  match @transport {
    :bytes => range_list(0, count).map(frame => @eagerly_sent(rate, delay, frame))
    :pieces(_) => range_list(0, @film.size()).map(at => @eager_start(rate, delay, at, count))
  }
}

// A piece starts as soon as the link could have carried all that's ahead of it, both from time 0
// and from when any frame before `end` made room for that.
spec fn Viewing.eager_start(self, rate: Int, delay: Int, offset: Int, end: Int) -> Int {
  decreases end

  if offset < 0 or offset > @film.size() { return 0 }
  position = @position_of(offset)
  if end <= @first_frame or end > @film.frame_count() { return 1000 * (position - @have) }
  earlier = @eager_start(rate, delay, offset, end - 1)
  if position < @ceiling(end - 1) { return earlier }
  max(earlier, rate * (delay + @freed_at(end - 1)) + 1000 * (position - @ceiling(end - 1)))
}

spec fn Viewing.eagerly_sent(self, rate: Int, delay: Int, frame: Int) -> Int {
  decreases frame

  if frame < @first_frame or frame >= @film.frame_count() { return 0 }
  unlimited = if frame == @first_frame {
    1000 * @have + rate * delay
  } else {
    @eagerly_sent(rate, delay, frame - 1) + rate * (@time_of(frame) - @time_of(frame - 1))
  }

  min(unlimited, 1000 * (@film.start_of(frame) + @buffer))
}
