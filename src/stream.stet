// Sends a plan's pieces on time, while listening for the viewer's next command.
import server/listener
import ./film { Offset }
import ./footage { Footage }
import ./pacing { Piece }
import ./peer
import ./plan { Plan }
import ./protocol { Problem }

const max_lateness = 1s

pub type Stream {
  plan: Plan,
  footage: Footage,
  started: MonotonicTime,
  pub readonly sent: Offset,
  held_at: Int? = none,  // During a hold, this is the frame that's next to play.
}
  claim @plan.viewing.have <= @sent <= @plan.viewing.film.size()
  claim if @held_at is some(frame) {
    @plan.viewing.first_frame <= frame < @plan.viewing.film.frame_count()
  }

pub type Progress = has_command | phone_is_full | ended

// The plan's clock starts now.
pub fn Stream.new(take plan: Plan, footage: Footage) -> Stream {
  claim identical(result.plan, plan) and result.sent == plan.viewing.have
  claim result.held_at is none

  Stream { sent: plan.viewing.have, plan, footage, started: Clock.monotonic() }
}

pub fn Stream.is_all_sent(self) -> Bool { @sent == @plan.viewing.film.size() }

// The viewer has paused before this frame, and wants the film to keep coming.
pub fn Stream.hold(edit self, frame: Int) fails Problem {
  spec viewing = old @plan.viewing
  claim succeeds == (viewing.first_frame <= frame < viewing.film.frame_count())

  // The plan, its clock and what's been sent all stay as they were.
  claim if succeeds { identical(self, Stream { ..old self, held_at: frame }) }
  claim if fails { identical(self, old self) }

  protocol.check_frame(@plan.viewing.film.value, frame, earliest: @plan.viewing.first_frame)
  @held_at = frame
}

pub fn Stream.send_until_command(edit self, edit connection: listener.Connection) -> Progress {
  claim identical(@plan, old @plan) and @started == old @started and @held_at == old @held_at

  // Each piece is the plan's, and the clock has just shown that it's due and at most a second late.
  claim before protocol.piece_message(offset, bytes) {
    pacing.piece_at(old @plan, offset) is some(piece)
      and bytes.size == piece.size
      and last Clock.monotonic returned now
      and 0s <= now - (old @started + Duration.from_ms(piece.send_at)) <= 1s
  }

  // No byte is skipped or repeated, and `done` means that they've all been sent.
  claim never uses protocol.piece_message except [send_piece]
  claim before send_piece(_, _, piece) { is_sent_up_to(piece.offset, old @sent) }
  claim if succeeds { is_sent_up_to(@sent, old @sent) }
  claim before protocol.done_line(sent) {
    is_sent_up_to(sent, old @sent) and sent == (old @plan).viewing.film.size()
  }

  // A phone that has stopped at a frame is never sent more than its buffer can hold.
  claim before protocol.piece_message(offset, bytes) {
    if old @held_at is some(frame) {
      offset + bytes.size <= (old @plan).viewing.film.start_of(frame) + (old @plan).viewing.buffer
    }
  }

  // A piece is only kept back for lack of room during a hold, and only if it wouldn't fit.
  claim if succeeds and result is :phone_is_full {
    @held_at is some(frame)
      and pacing.piece_at(@plan, @sent) is some(next)
      and next.end() > @plan.viewing.film.start_of(frame) + @plan.viewing.buffer
  }

  while pacing.piece_at(@plan, @sent) is some(piece) {
    invariant is_sent_up_to(@sent, old @sent)

    if not @has_room_for(piece) { return :phone_is_full }

    connection.flush()
    connection.mark_idle()  // A shutdown can end the stream between any two pieces.
    if listener.is_draining() { fail listener.EndReason.draining }

    due = @started + Duration.from_ms(piece.send_at)
    peer.wait_for_input(edit connection, until: due)

    // After an outage, catching up would break the peak rate, and a phone that has stopped playing
    // has no room for it. Only the viewer knows where to carry on from.
    lateness = Clock.monotonic() - due
    if lateness > max_lateness {
      connection.send(protocol.stalled_line(@sent))
      return :ended
    }

    // This comes before the command, so that a stream of commands can't starve the film.
    if lateness >= 0s { @sent = send_piece(edit connection, @footage, piece) }

    if peer.has_command(connection) { return :has_command }
  }

  connection.send(protocol.done_line(@sent))
  :ended
}

// The plan counts on frames leaving the buffer as they play, but during a hold none does.
fn Stream.has_room_for(self, piece: Piece) -> Bool {
  frame = @held_at else return true
  piece.end() - @plan.viewing.film.start_of(frame) <= @plan.viewing.buffer
}

// Whether this is where the latest piece ended, or else where the sending was to start.
spec fn is_sent_up_to(end: Int, start: Int) -> Bool {
  (send_piece never called and end == start) or (last send_piece returned sent and end == sent)
}

// Returns where the piece ends.
fn send_piece(edit connection: listener.Connection, footage: Footage, piece: Piece) -> Int {
  claim before protocol.piece_message(offset, bytes) {
    offset == piece.offset and bytes.size == piece.size
  }

  claim if succeeds {
    protocol.piece_message.calls.size == 1 and result == piece.end()
  }

  connection.send(protocol.piece_message(piece.offset, footage.read(piece.offset, piece.size)))
  piece.end()
}
