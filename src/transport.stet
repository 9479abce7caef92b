// How a film crosses a connection, and what's counted against its rate.
import ./film { Offset }

// With `link=`, a piece ends at the film's next multiple of this size, and costs the overhead too.
// The specs write both as plain numbers, and schedule.stet says why.
pub const link_piece_size = 1400
pub const piece_overhead = 100

// With `speed=`, a piece ends where the plan needs it to, and has at most this many bytes.
pub const speed_piece_limit = 4096

pub const min_link = 100
pub const max_jitter = 60_000

pub type Jitter = Int where 0 <= it <= max_jitter

// With `speed=`, only the film's bytes count, and each can be used as it arrives. With `link=`, the
// film comes in pieces that cost more than their size, can only be used whole, and may be held up.
pub type Transport = bytes | pieces(Jitter)

pub fn Transport.jitter(self) -> Jitter {
  claim if self is :pieces(named) { result == named } else { result == 0 }

  match self {
    :bytes => 0
    :pieces(jitter) => jitter
  }
}

pub fn Transport.min_speed(self) -> Int {
  match self {
    :bytes => 1
    :pieces(_) => min_link
  }
}

// What the pieces from one offset up to another cost, besides the film that's in them.
pub fn overhead_between(from: Offset, to: Offset) -> Int {
  if to <= from {
    0
  } else {
    piece_overhead * (to.ceil_div(link_piece_size) - from / link_piece_size)
  }
}

expect overhead_between(700, 700) == 0 and overhead_between(700, 1400) == 100
expect overhead_between(0, 1401) == 200 and overhead_between(1399, 2801) == 300
