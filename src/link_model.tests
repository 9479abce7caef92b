// A slow, plain model of a phone that names its link, written from README.md's words. It goes
// through the pieces one by one, and calls none of the planner.
import ./film { Fps }
import ./model { Model }
import ./viewing { Viewing, max_delay }

pub data LinkModel { phone: Model, jitter: Int }

pub data Span { start: Int, end: Int }

pub fn Span.cost(self) -> Int { @end - @start + 100 }

pub fn LinkModel.viewing(self) -> Viewing {
  Viewing { ..@phone.viewing(), transport: :pieces(@jitter) }
}

pub fn LinkModel.pieces(self) -> List<Span> {
  size = @phone.sizes.sum()
  var pieces = List<Span>(), start = @phone.have
  while start < size {
    end = min(start - start % 1400 + 1400, size)
    pieces.push(Span { start, end })
    start = end
  }

  pieces
}

// The first frame that can't play without this piece.
pub fn LinkModel.first_to_need(self, piece: Span) -> Int {
  var frame = @phone.frame
  while @phone.start_of(frame + 1) <= piece.start { frame += 1 }
  frame
}

// When the piece has to have crossed the link.
pub fn LinkModel.deadline(self, piece: Span, delay: Int) -> Int {
  delay + @phone.time_of(@first_to_need(piece)) - @jitter
}

// When the phone is sure to have room for the piece.
pub fn LinkModel.room_time(self, piece: Span, delay: Int) -> Int {
  var frame = @phone.frame
  while piece.end - @phone.start_of(frame) > @phone.buffer { frame += 1 }
  if frame == @phone.frame { 0 } else { delay + @phone.time_of(frame - 1) + @jitter }
}

// Sends each piece as soon as it can, and returns the first frame that isn't there in time.
pub fn LinkModel.first_late_frame(self, rate: Int, delay: Int) -> Int? {
  var crossed: i128 = 0  // a time, multiplied by the rate
  for piece in @pieces() {
    crossed = max(crossed, i128(rate) * @room_time(piece, delay)) + 1000 * piece.cost()
    if crossed > i128(rate) * @deadline(piece, delay) { return @first_to_need(piece) }
  }

  none
}

pub fn LinkModel.accepts(self, link: Int) -> Bool { @first_late_frame(link, max_delay) is none }

type Units = Int where 0 <= it <= 12

// Sizes are in units of 350 bytes, give or take a byte, so that frames and buffers often end at a
// piece's edge or beside it. Jitter is in eighths of a frame's time, give or take a millisecond.
pub data LinkCase {
  fps: Fps,
  sizes: List<(Units, Nudge)> where 1 <= it.size <= 16,
  spare: (Units, Units, Nudge),  // the buffer, less the largest frame
  pieces_per_frame: Int where 0 <= it <= 8,
  extra_link: Int where 100 <= it <= 3000,
  eighths: (Units, Nudge),
  played: Int where 0 <= it <= 15,
  held: (Units, Units, Nudge),
}

type Nudge = Int where -1 <= it <= 1

pub fn LinkCase.link(self) -> Int { 1500 * @fps * @pieces_per_frame + @extra_link }

pub fn LinkCase.model(self) -> LinkModel {
  sizes = @sizes.map(((units, nudge)) => max(350 * units + nudge, 0))
  buffer = max((sizes.max() else never) + 1400 * @spare.0 + 350 * @spare.1 + @spare.2, 1)
  frame = @played % sizes.size
  held = max(1400 * @held.0 + 350 * @held.1 + @held.2, 0) % (min(buffer, sizes[frame..].sum()) + 1)
  LinkModel {
    phone: Model { fps: @fps, sizes, buffer, frame, have: sizes[..frame].sum() + held },
    jitter: max(125 * @eighths.0 / @fps + @eighths.1, 0),
  }
}
