// What a viewer is told about a film that can't be played: where it fails, why, and what would do.
import ./viewing {
  Buffer, Speed, Unplayable, Viewing, max_buffer, max_speed, more_buffer_helps, more_speed_helps,
}
import ./worker

pub type Refusal {
  pub readonly viewing: Viewing,
  pub readonly speed: Speed,
  pub readonly frame: Int,
  pub readonly reason: Reason,
  pub readonly remedy: Remedy,
}
  // It names the first frame that would fail.
  claim is_first_to_fail(@viewing, @speed, @frame)

  // With `link=`, and only then, it says exactly what would be accepted.
  claim @remedy.is_exact(@viewing, @speed)

  // With `link=`, a viewer is only told that they're too slow if a faster link would be accepted.
  claim if @viewing.transport is :pieces(_) and @reason is :too_slow {
    @speed < max_speed and @viewing.shortest_delay(max_speed) succeeds
  }

  // They're only told that their buffer is too small if no link would be.
  claim if @reason is :buffer_too_small {
    @viewing.transport is :pieces(_)
      and every link in 100..max_speed + 1 { not @viewing.can_keep_up(link) }
  }

pub table Reason   | word: Str {
  frame_too_large  | "frame-too-large"
  buffer_too_small | "buffer-too-small"
  too_slow         | "too-slow"
}

// Only a viewer who named their link is told what they'd need. Either the link or the buffer is
// enough by itself, and it's none if no value in its range would be.
pub type Remedy = untold | either(link: Speed?, buffer: Buffer?)

// With `link=`, finding the remedy takes dozens of passes over the film.
pub fn Refusal.new(viewing: Viewing, speed: Speed, frame: Int) -> Refusal {
  proved require is_first_to_fail(viewing, speed, frame)
  claim if succeeds { identical(result.viewing, viewing) and result.speed == speed }

  remedy: Remedy = match viewing.transport {
    :bytes => :untold
    :pieces(_) => worker.run(() => link_remedy(viewing, speed))
  }

  Refusal { viewing, speed, frame, reason: reason_for(viewing, frame, remedy), remedy }
}

// `shortest_delay` claims that no schedule could play that frame, and that one plays all before it.
pub spec fn is_first_to_fail(viewing: Viewing, speed: Speed, frame: Int) -> Bool {
  speed >= viewing.transport.min_speed()
    and viewing.shortest_delay(speed) fails Unplayable { frame: first }
    and first == frame
}

fn reason_for(viewing: Viewing, frame: Int, remedy: Remedy) -> Reason {
  if viewing.film.size_of(frame) > viewing.buffer { return :frame_too_large }
  if remedy is :either(none, _) { :buffer_too_small } else { :too_slow }
}

// Whether the film is accepted with what the remedy gives or with more, and with nothing else.
spec fn Remedy.is_exact(self, viewing: Viewing, speed: Speed) -> Bool {
  match self {
    :untold => viewing.transport is :bytes
    :either(link, buffer) => viewing.transport is :pieces(_)
      and is_least_link(viewing, link)
      and is_least_buffer(viewing, speed, buffer)
  }
}

spec fn is_least_link(viewing: Viewing, found: Speed?) -> Bool {
  lowest = viewing.transport.min_speed()
  (found else lowest) >= lowest and every link in lowest..max_speed + 1 {
    viewing.can_keep_up(link) == (found is some(needed) and link >= needed)
  }
}

spec fn is_least_buffer(viewing: Viewing, link: Speed, found: Buffer?) -> Bool {
  lowest = max(viewing.have - viewing.film.start_of(viewing.first_frame), 1)
  (found else lowest) >= lowest and every buffer in lowest..max_buffer + 1 {
    Viewing { ..viewing, buffer }.can_keep_up(link) == (found is some(needed) and buffer >= needed)
  }
}

fn link_remedy(viewing: Viewing, link: Speed) -> Remedy {
  claim never panics
  claim if viewing.transport is :pieces(_) { result.is_exact(viewing, link) }

  :either(least_link(viewing), least_buffer(viewing, link))
}

fn least_link(viewing: Viewing) -> Speed? {
  claim is_least_link(viewing, result)

  lowest = viewing.transport.min_speed()
  found = least(lowest, max_speed, link => viewing.fits(link))
  prove every link in lowest..max_speed + 1 {
    viewing.can_keep_up(link) == (found is some(needed) and link >= needed)
  } by {
    needed = found else max_speed + 1

    // Any faster link than the one that was found will do, and no slower one will.
    more_speed_helps(viewing, needed, link)
    more_speed_helps(viewing, link, needed - 1)
  }

  try found
}

// A request is only valid if its buffer holds what the phone has.
fn least_buffer(viewing: Viewing, link: Speed) -> Buffer? {
  claim is_least_buffer(viewing, link, result)

  lowest = max(viewing.have - viewing.film.start_of(viewing.first_frame), 1)
  found = least(lowest, max_buffer, buffer => Viewing { ..viewing, buffer }.fits(link))
  prove every buffer in lowest..max_buffer + 1 {
    Viewing { ..viewing, buffer }.can_keep_up(link) == (found is some(needed) and buffer >= needed)
  } by {
    needed = found else max_buffer + 1
    if buffer >= needed {
      more_buffer_helps(Viewing { ..viewing, buffer: needed }, link, buffer)
    } else {
      more_buffer_helps(Viewing { ..viewing, buffer }, link, needed - 1)
    }
  }

  try found
}

// The least number in a range that's enough, given that any larger one is too.
fn least(first: Size, last: Size, is_enough: fn(Int) -> Bool) -> Int? {
  require first <= last

  if not is_enough(last) { return none }
  var low = first, high = last
  while low < high {
    invariant first <= low <= high <= last
    invariant is_enough(high) and (low == first or not is_enough(low - 1))

    middle = (low + high) / 2
    if is_enough(middle) { high = middle } else { low = middle + 1 }
  }

  high
}
