// Inputs that the planner's tests share.
import ./film { Film, Fps, FrameSize }
import ./transport { Transport }
import ./viewing { Buffer, Viewing }

// It has an action scene in frames 4 and 5.
pub const chase: List<FrameSize> = [1000, 1000, 1000, 1000, 5000, 5000, 1000, 1000]

pub type ShortDelay = Int where 0 <= it <= 3000

// A phone that will play a film from its first frame, and has none of it yet.
pub fn from_start(
  sizes: [FrameSize],
  buffer: Buffer,
  transport: Transport = :bytes,
  fps: Fps = 1,
) -> Viewing {
  Viewing { film: Frozen.of(Film(fps, sizes)), buffer, first_frame: 0, have: 0, transport }
}
