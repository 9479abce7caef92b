// What's on its way between the server and a phone: the commands that haven't been read, and the
// backlog that the phone hasn't acknowledged.
import net
import tasks
import server/listener
import ./protocol { max_line_size }

const backlog_check_interval = 10ms
const max_backlog_stall = 60s
const never_woken = tasks.Notify.new()  // Only the viewer and the clock end these waits.

// This fails if the line is too long, or if the viewer leaves or stays silent.
pub fn read_line(edit connection: listener.Connection) -> List<u8> {
  connection.mark_idle()
  connection.read_line(max_line_size)
}

// The next line, if all of it has been buffered. It's left there for `read_line`.
pub fn waiting_line(connection: listener.Connection) -> [u8]? {
  (line, rest) = connection.buffered().cut('\n')
  if rest is none { none } else { line }
}

// Whether `read_line` would end without waiting, because a line is waiting or is already too long.
pub fn has_command(connection: listener.Connection) -> Bool {
  waiting_line(connection) is not none or connection.buffered_size() > max_line_size + "\r".size
}

// Buffers the next command if it has arrived, since a read can stop partway through a packet.
pub fn read_ahead(edit connection: listener.Connection) {
  if not has_command(connection) { _ = connection.wait_for(never_woken, 0s, () => false) }
}

// Waits until this time, unless there's a command or more of one arrives.
pub fn wait_for_input(edit connection: listener.Connection, until: MonotonicTime) {
  if has_command(connection) { return }
  _ = connection.wait_for_more_input_or(never_woken, until - Clock.monotonic(), () => false)
}

// Waits until all that's been sent has reached the phone. The phone's clock starts when `playing`
// arrives, so if that line waited behind a backlog, the pieces would be early and overflow it.
pub fn wait_for_backlog(edit connection: listener.Connection) {
  connection.flush()
  var backlog = net.Net.unacked_bytes(connection.socket), moved_at = Clock.monotonic()
  while backlog > 0 {
    if listener.is_draining() { fail listener.EndReason.draining }
    if Clock.monotonic() - moved_at >= max_backlog_stall { fail listener.EndReason.aborted }
    if connection.wait_for(never_woken, backlog_check_interval, () => false) is :peer_closed {
      fail listener.EndReason.closed
    }

    left = net.Net.unacked_bytes(connection.socket)
    if left < backlog { moved_at = Clock.monotonic() }
    backlog = left
  }
}
