// A film, as far as pacing is concerned: how large each frame is, and when it plays.

pub const max_frames = 1_000_000  // Over four hours at 60 frames a second.
pub const max_frame_size = 10_000_000
pub const max_film_size = max_frames * max_frame_size

pub type Fps = Int where 1 <= it <= 240
pub type FrameSize = Int where 0 <= it <= max_frame_size

// How many of a film's bytes come before some place in it.
pub type Offset = Int where 0 <= it <= max_film_size

// `starts` has the offset of each frame, and then the size of the film.
pub type Film { pub readonly fps: Fps, starts: List<Offset> }
  where 2 <= starts.size <= max_frames + 1
  claim every i in 0..@starts.size {
    every j in i..@starts.size { @starts[i] <= @starts[j] }
  }

pub fn Film.new(fps: Fps, sizes: [FrameSize]) -> Film {
  require 1 <= sizes.size <= max_frames
  claim result.fps == fps and result.frame_count() == sizes.size and result.start_of(0) == 0
  claim every frame, size in sizes { result.size_of(frame) == size }

  var starts: List<Offset> = [0]
  for frame, size in sizes { starts.push(starts[frame] + size) }
  Film { fps, starts }
}

pub fn Film.frame_count(self) -> Int { @starts.size - 1 }

pub fn Film.size(self) -> Offset { @starts[@frame_count()] }

pub fn Film.start_of(self, frame: Int) -> Offset {
  require 0 <= frame <= @frame_count()
  claim never panics

  @starts[frame]
}

pub fn Film.end_of(self, frame: Int) -> Offset {
  require 0 <= frame < @frame_count()
  claim never panics
  claim result == @start_of(frame + 1)

  @starts[frame + 1]
}

pub fn Film.size_of(self, frame: Int) -> Int { @end_of(frame) - @start_of(frame) }

// When a frame plays, in whole milliseconds after frame 0.
pub fn Film.time_of(self, frame: Int) -> Int {
  require 0 <= frame <= max_frames
  claim result * @fps <= frame * 1000 < (result + 1) * @fps
  claim 0 <= result <= max_frames * 1000

  frame * 1000 / @fps
}
