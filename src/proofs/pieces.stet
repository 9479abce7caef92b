// With `link=`, a schedule can play a film exactly if the rate keeps up.
part of viewing

// A piece takes the curve on by its cost.
pub proof fn piece_spans(viewing: Viewing, offset: Offset) {
  require viewing.transport is :pieces(_), viewing.starts_piece(offset)

  spec next = viewing.piece_end(offset)
  claim next == min(offset - offset % 1400 + 1400, viewing.film.size()) and next > offset
  claim next == viewing.film.size() or viewing.starts_piece(next)
  claim viewing.position_of(next) - viewing.position_of(offset) == next - offset + 100
}

// No floor or ceiling is inside a piece.
pub proof fn piece_meets_frame(viewing: Viewing, offset: Offset, frame: Int) {
  require viewing.transport is :pieces(_), viewing.have <= offset < viewing.film.size()
  require viewing.first_frame <= frame < viewing.film.frame_count()

  spec next = viewing.piece_end(offset)
  claim viewing.have <= viewing.position_of(offset) < viewing.position_of(next)
  claim if offset < viewing.film.end_of(frame) { viewing.position_of(next) <= viewing.floor(frame) }
  claim if next > viewing.film.start_of(frame) + viewing.buffer {
    viewing.ceiling(frame) <= viewing.position_of(offset)
  }
}

// Where the piece that holds a byte starts.
spec fn piece_start(viewing: Viewing, offset: Int) -> Int {
  max(offset / 1400 * 1400, viewing.have)
}

proof fn pieces_keep_up(viewing: Viewing, schedule: [Int], rate: Int, delay: Int, end: Int) {
  require viewing.transport is :pieces(_), viewing.plays(schedule, rate, delay, end)
  claim has_room_before(viewing, rate, end) and starts_in_time(viewing, rate, delay, end)

  prove every frame in viewing.first_frame..end {
    every earlier in viewing.first_frame..frame + 1 {
      viewing.keeps_up_between(rate, earlier, frame)
    }
  } by {
    pieces_keep_up_between(viewing, schedule, rate, delay, end, earlier, frame)
  }

  prove every frame in viewing.first_frame..end {
    viewing.keeps_up_from_start(rate, delay, frame)
  } by {
    if viewing.film.end_of(frame) > viewing.have {
      leaves_time_for(viewing, schedule, rate, delay, end, viewing.have, frame)
    }
  }
}

proof fn pieces_keep_up_between(
  viewing: Viewing,
  schedule: [Int],
  rate: Int,
  delay: Int,
  end: Int,
  earlier: Int,
  frame: Int,
) {
  require viewing.transport is :pieces(_), viewing.plays(schedule, rate, delay, end)
  require viewing.first_frame <= earlier <= frame < end
  claim viewing.keeps_up_between(rate, earlier, frame)

  if viewing.floor(frame) > viewing.ceiling(earlier) {
    waiting = piece_start(viewing, viewing.film.start_of(earlier) + viewing.buffer)
    prove schedule[waiting] >= rate * (delay + viewing.freed_at(earlier))
    leaves_time_for(viewing, schedule, rate, delay, end, waiting, frame)
  }
}

// A piece starts soon enough for all that a frame needs to follow it, one piece at a time.
proof fn leaves_time_for(
  viewing: Viewing,
  schedule: [Int],
  rate: Int,
  delay: Int,
  end: Int,
  offset: Offset,
  frame: Int,
) {
  require viewing.transport is :pieces(_), viewing.plays(schedule, rate, delay, end)
  require viewing.first_frame <= frame < end
  require viewing.starts_piece(offset), offset < viewing.film.end_of(frame)
  decreases viewing.film.size() - offset
  claim schedule[offset] >= 0
  claim schedule[offset] + 1000 * (viewing.floor(frame) - viewing.position_of(offset))
    <= rate * (delay + viewing.due_at(frame))

  // The link has to carry this piece's whole cost before it starts the next.
  piece_spans(viewing, offset)
  next = viewing.piece_end(offset)
  if next < viewing.film.end_of(frame) {
    leaves_time_for(viewing, schedule, rate, delay, end, next, frame)
  }
}

proof fn eager_pieces_play(viewing: Viewing, rate: Int, delay: Int, end: Int) {
  require viewing.transport is :pieces(_), rate >= 0, delay >= 0
  require viewing.first_frame <= end <= viewing.film.frame_count()
  require has_room_before(viewing, rate, end), starts_in_time(viewing, rate, delay, end)
  claim viewing.plays(viewing.eager_schedule(rate, delay), rate, delay, end)

  count = viewing.film.frame_count()
  schedule = viewing.eager_schedule(rate, delay)
  prove every offset in viewing.have..viewing.film.size() {
    if viewing.starts_piece(offset) {
      viewing.carries(schedule, rate, delay, viewing.transport.jitter(), end, offset)
    }
  } by {
    if viewing.starts_piece(offset) {
      next = viewing.piece_end(offset)
      eager_pieces_queue(viewing, rate, delay, offset, next, count)
      prove every frame in viewing.first_frame..end {
        if offset < viewing.film.end_of(frame) {
          schedule[offset] + 1000 * (next - offset + 100) <= rate * (delay + viewing.due_at(frame))
        }
      } by {
        eager_piece_is_in_time(viewing, rate, delay, offset, frame, count)
      }

      prove every frame in viewing.first_frame..end {
        if next > viewing.film.start_of(frame) + viewing.buffer {
          schedule[offset] >= rate * (delay + viewing.freed_at(frame))
        }
      } by {
        eager_piece_waits(viewing, rate, delay, offset, frame, count)
      }
    }
  }
}

proof fn eager_pieces_queue(
  viewing: Viewing,
  rate: Int,
  delay: Int,
  from: Offset,
  to: Offset,
  end: Int,
) {
  require viewing.have <= from <= to <= viewing.film.size()
  require viewing.position_of(from) <= viewing.position_of(to)
  decreases end
  claim viewing.eager_start(rate, delay, from, end) >= 0
  claim viewing.eager_start(rate, delay, to, end) - viewing.eager_start(rate, delay, from, end)
    >= 1000 * (viewing.position_of(to) - viewing.position_of(from))

  if end > viewing.first_frame { eager_pieces_queue(viewing, rate, delay, from, to, end - 1) }
}

proof fn eager_piece_waits(
  viewing: Viewing,
  rate: Int,
  delay: Int,
  offset: Offset,
  earlier: Int,
  end: Int,
) {
  require viewing.first_frame <= earlier < end <= viewing.film.frame_count()
  require offset <= viewing.film.size(), viewing.ceiling(earlier) <= viewing.position_of(offset)
  decreases end
  claim viewing.eager_start(rate, delay, offset, end) >= rate * (delay + viewing.freed_at(earlier))

  if end - 1 > earlier {
    eager_piece_waits(viewing, rate, delay, offset, earlier, end - 1)
  }
}

proof fn eager_piece_is_in_time(
  viewing: Viewing,
  rate: Int,
  delay: Int,
  offset: Offset,
  frame: Int,
  end: Int,
) {
  require rate >= 0, viewing.first_frame <= frame < viewing.film.frame_count()
  require has_room_for(viewing, rate, frame), viewing.keeps_up_from_start(rate, delay, frame)
  require offset <= viewing.film.size(), end <= viewing.film.frame_count()
  require viewing.have <= viewing.position_of(offset) < viewing.floor(frame)
  decreases end
  claim viewing.eager_start(rate, delay, offset, end)
      + 1000 * (viewing.floor(frame) - viewing.position_of(offset))
    <= rate * (delay + viewing.due_at(frame))

  if end > viewing.first_frame {
    eager_piece_is_in_time(viewing, rate, delay, offset, frame, end - 1)
    prove viewing.keeps_up_between(rate, min(end - 1, frame), frame)
  }
}
