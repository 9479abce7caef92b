// A slow, plain model of a phone, written from the spec's words. It calls none of the planner.
import ./film { Film }
import ./viewing { Viewing }

pub type SmallSize = Int where 0 <= it <= 40

// These are small, so that ties and tight fits are common.
pub data Case {
  fps: Int where 1 <= it <= 60,
  sizes: List<SmallSize> where 1 <= it.size <= 24,
  buffer: Int where 1 <= it <= 120,
  speed: Int where 1 <= it <= 1500,
  played: Int where 0 <= it <= 23,
  held: Int where 0 <= it <= 120,
}

pub fn Case.first_frame(self) -> Int { @played % @sizes.size }

// The bytes in the buffer at the start.
pub fn Case.buffered(self) -> Int { @held % (min(@buffer, @sizes[@first_frame()..].sum()) + 1) }

pub fn Case.viewing(self) -> Viewing {
  Viewing {
    film: Frozen.of(Film(@fps, @sizes.map(size => size))),
    buffer: @buffer,
    first_frame: @first_frame(),
    have: @sizes[..@first_frame()].sum() + @buffered(),
  }
}

pub fn Case.time_of(self, frame: Int) -> Int { frame * 1000 / @fps - @first_frame() * 1000 / @fps }

// Downloads as fast as it can, and returns the first frame that isn't there in time.
pub fn Case.first_late_frame(self, rate: Int, delay: Int) -> Int? {
  var millibytes = 1000 * @buffered(), now = 0
  for frame in @first_frame()..@sizes.size {
    plays_at = delay + @time_of(frame)
    millibytes = min(millibytes + rate * (plays_at - now), 1000 * @buffer) - 1000 * @sizes[frame]
    now = plays_at
    if millibytes < 0 { return frame }
  }

  none
}
