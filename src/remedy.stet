// What a viewer who was refused would need to be accepted.
import ./viewing {
  Buffer, Speed, Viewing, max_buffer, max_speed, more_buffer_helps, more_speed_helps,
}

// Either one is enough by itself. It's none if no value in its range would be.
pub data Remedy { link: Speed?, buffer: Buffer? }

// Whether the film is accepted with what the remedy gives or with more, and with nothing else.
pub spec fn Remedy.is_exact(self, viewing: Viewing, link: Speed) -> Bool {
  is_least_link(viewing, @link) and is_least_buffer(viewing, link, @buffer)
}

spec fn is_least_link(viewing: Viewing, found: Speed?) -> Bool {
  lowest = viewing.transport.min_speed()
  (found else lowest) >= lowest and every link in lowest..max_speed + 1 {
    viewing.can_keep_up(link) == (found is some(needed) and link >= needed)
  }
}

spec fn is_least_buffer(viewing: Viewing, link: Speed, found: Buffer?) -> Bool {
  lowest = max(viewing.have - viewing.film.start_of(viewing.first_frame), 1)
  (found else lowest) >= lowest and every buffer in lowest..max_buffer + 1 {
    Viewing { ..viewing, buffer }.can_keep_up(link) == (found is some(needed) and buffer >= needed)
  }
}

pub fn Remedy.new(viewing: Viewing, link: Speed) -> Remedy {
  claim never panics
  claim result.is_exact(viewing, link)

  Remedy { link: least_link(viewing), buffer: least_buffer(viewing, link) }
}

fn least_link(viewing: Viewing) -> Speed? {
  claim is_least_link(viewing, result)

  lowest = viewing.transport.min_speed()
  found = least(lowest, max_speed, link => viewing.fits(link))
  prove every link in lowest..max_speed + 1 {
    viewing.can_keep_up(link) == (found is some(needed) and link >= needed)
  } by {
    needed = found else max_speed + 1

    // Any faster link than the one that was found will do, and no slower one will.
    more_speed_helps(viewing, needed, link)
    more_speed_helps(viewing, link, needed - 1)
  }

  try found
}

// A request is only valid if its buffer holds what the phone has.
fn least_buffer(viewing: Viewing, link: Speed) -> Buffer? {
  claim is_least_buffer(viewing, link, result)

  lowest = max(viewing.have - viewing.film.start_of(viewing.first_frame), 1)
  found = least(lowest, max_buffer, buffer => Viewing { ..viewing, buffer }.fits(link))
  prove every buffer in lowest..max_buffer + 1 {
    Viewing { ..viewing, buffer }.can_keep_up(link) == (found is some(needed) and buffer >= needed)
  } by {
    needed = found else max_buffer + 1
    if buffer >= needed {
      more_buffer_helps(Viewing { ..viewing, buffer: needed }, link, buffer)
    } else {
      more_buffer_helps(Viewing { ..viewing, buffer }, link, needed - 1)
    }
  }

  try found
}

// The least number in a range that's enough, given that any larger one is too.
fn least(first: Size, last: Size, is_enough: fn(Int) -> Bool) -> Int? {
  require first <= last

  if not is_enough(last) { return none }
  var low = first, high = last
  while low < high {
    invariant first <= low <= high <= last
    invariant is_enough(high) and (low == first or not is_enough(low - 1))

    middle = (low + high) / 2
    if is_enough(middle) { high = middle } else { low = middle + 1 }
  }

  high
}
