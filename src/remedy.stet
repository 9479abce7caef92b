// What a viewer who was refused would need to be accepted.
import ./viewing { Buffer, Speed, Viewing, max_buffer, max_speed }

// Either one is enough by itself. It's none if no value in its range would be.
pub data Remedy { link: Speed?, buffer: Buffer? }

pub fn Remedy.new(viewing: Viewing, link: Speed) -> Remedy {
  Remedy { link: least_link(viewing), buffer: least_buffer(viewing, link) }
}

fn least_link(viewing: Viewing) -> Speed? {
  try least(viewing.transport.min_speed(), max_speed, link => viewing.fits(link))
}

fn least_buffer(viewing: Viewing, link: Speed) -> Buffer? {
  held = viewing.have - viewing.film.start_of(viewing.first_frame)
  try least(max(held, 1), max_buffer, buffer => Viewing { ..viewing, buffer }.fits(link))
}

// The least number in a range that's enough, given that any larger one is too.
fn least(first: Int, last: Int, is_enough: fn(Int) -> Bool) -> Int? {
  if not is_enough(last) { return none }
  var low = first, high = last
  while low < high {
    middle = (low + high) / 2
    if is_enough(middle) { high = middle } else { low = middle + 1 }
  }

  high
}
