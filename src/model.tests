// A slow, plain model of a phone, written from the spec's words. It calls none of the planner.
import ./film { Film, Fps }
import ./viewing { Viewing }

// `frame` is the next to play, and the phone has the film up to the offset `have`.
pub data Model { fps: Fps, sizes: List<Int>, buffer: Int, frame: Int, have: Int }

pub fn Model.viewing(self) -> Viewing {
  Viewing {
    film: Frozen.of(Film(@fps, @sizes.map(size => size))),
    buffer: @buffer,
    first_frame: @frame,
    have: @have,
  }
}

pub fn Model.start_of(self, frame: Int) -> Int { @sizes[..frame].sum() }

pub fn Model.time_of(self, frame: Int) -> Int { frame * 1000 / @fps - @frame * 1000 / @fps }

// Downloads as fast as it can, and returns the first frame that isn't there in time.
pub fn Model.first_late_frame(self, rate: Int, delay: Int) -> Int? {
  var millibytes = 1000 * (@have - @start_of(@frame)), now = 0
  for frame in @frame..@sizes.size {
    plays_at = delay + @time_of(frame)
    unlimited = millibytes + i128(rate) * (plays_at - now)
    millibytes = Int(min(unlimited, 1000 * @buffer)) - 1000 * @sizes[frame]
    now = plays_at
    if millibytes < 0 { return frame }
  }

  none
}

pub type SmallSize = Int where 0 <= it <= 40

// These are small, so that ties and tight fits are common.
pub data Case {
  fps: Fps,
  sizes: List<SmallSize> where 1 <= it.size <= 24,
  buffer: Int where 1 <= it <= 120,
  speed: Int where 1 <= it <= 1500,
  played: Int where 0 <= it <= 23,
  held: Int where 0 <= it <= 120,
}

// Each of the case's bytes becomes `scale` bytes.
pub fn Case.model(self, scale: Int = 1) -> Model {
  frame = @played % @sizes.size
  buffered = @held % (min(@buffer, @sizes[frame..].sum()) + 1)
  Model {
    fps: @fps,
    sizes: @sizes.map(size => size * scale),
    buffer: @buffer * scale,
    frame,
    have: (@sizes[..frame].sum() + buffered) * scale,
  }
}
