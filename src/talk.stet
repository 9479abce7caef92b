// Handles one viewer's connection.
import net
import tasks
import server/listener
import ./catalog { Catalog }
import ./footage { Footage }
import ./memory
import ./peer
import ./plan { Plan }
import ./protocol { Order, Request }
import ./refusal { Refusal }
import ./stream { Stream }
import ./viewing { Unplayable }
import ./worker

const points_per_send = 500

pub fn options(films: Catalog) -> listener.Options {
  most_frames = films.map((_, film) => film.frame_count()).max() else 0
  listener.Options {
    shutdown_timeout: 4s,
    files_per_connection: 0,
    memory_per_connection: memory.to_watch(most_frames),
    limits: tasks.Limits { cpu: :per_slice(10s), memory: memory.connection_limit() },
  }
}

pub fn handle_connection(edit connection: listener.Connection, films: Catalog) {
  // `plan` and `play` both give the plan that the latest command's fields ask for.
  claim before protocol.plan_line(plan) {
    last protocol.parse_command returned some(:plan(request)) and request.is_met_by(films, plan)
  }

  claim before Stream.new(plan, _) {
    last protocol.parse_command returned some(:play(request)) and request.is_met_by(films, plan)
  }

  // A film is only held at the viewer's word, and at the frame that they named.
  claim before Stream.hold(_, frame) {
    last protocol.parse_command returned some(:hold(named)) and frame == named
  }

  var playing: Stream? = none
  loop {
    line = peer.read_line(edit connection)

    // A bad line closes the connection, since the client may be speaking some other protocol.
    command = protocol.parse_command(line) else return connection.send("bye bad-command\n")
    match command {
      :films => connection.send(protocol.films_reply(films))
      :sizes(name, frame) => {
        reply = protocol.sizes_reply(films, name, frame) catch e { protocol.problem_line(e) }
        connection.send(reply)
      }
      :plan(request) => send_plan(edit connection, films, request)
      :play(request) => {
        playing = none  // The new plan may need the old one's memory.
        playing = play(edit connection, films, request)
      }
      :pause => connection.send(protocol.paused_line(playing.take()?.sent))
      :hold(frame) => if edit playing is some(stream) {
        hold(edit connection, edit stream, frame)
      } else {
        connection.send(protocol.holding_line(none))
      }
    }

    if edit playing is some(stream) and stream.send_until_command(edit connection) is :ended {
      playing = none
    }
  }
}

fn send_plan(edit connection: listener.Connection, films: Catalog, request: Request) {
  plan = plan_or_refuse(edit connection, films, request) else return
  connection.send(protocol.plan_line(plan))
  for points in plan.curve.corners.chunks(points_per_send) {
    connection.send(protocol.point_lines(plan.viewing, points))
  }
}

fn play(edit connection: listener.Connection, films: Catalog, request: Request) -> Stream? {
  peer.wait_for_backlog(edit connection)  // This comes first, since planning reserves memory.
  plan = try plan_or_refuse(edit connection, films, request)
  start_stream(edit connection, plan, Footage(request.name))
}

// Says `playing`, and then answers any `hold` that came with the `play`. A paused phone may be full
// already, so its hold can't wait its turn behind the first piece.
fn start_stream(edit connection: listener.Connection, take plan: Plan, footage: Footage) -> Stream {
  peer.read_ahead(edit connection)  // Only what's here before `playing` came with the `play`.
  connection.send(protocol.playing_line(plan))
  connection.flush()  // The phone's clock and the plan's have to start together.
  var stream = Stream(plan, footage)

  // With nothing to send, `done` comes first.
  if not stream.is_all_sent() and take_waiting_hold(edit connection) is some(frame) {
    hold(edit connection, edit stream, frame)
  }

  stream
}

// If the next line is a `hold` and is all here, this reads it and returns its frame.
fn take_waiting_hold(edit connection: listener.Connection) -> Int? {
  some(:hold(frame)) = protocol.parse_command(try peer.waiting_line(connection)) else return none
  _ = peer.read_line(edit connection)
  frame
}

fn hold(edit connection: listener.Connection, edit stream: Stream, frame: Int) {
  stream.hold(frame) catch problem { return connection.send(protocol.problem_line(problem)) }
  connection.send(protocol.holding_line(stream.sent))
}

// Returns none if there's no plan, after telling the viewer why.
fn plan_or_refuse(edit connection: listener.Connection, films: Catalog, request: Request) -> Plan? {
  claim if succeeds and result is some(plan) { request.is_met_by(films, plan) }

  // A viewer is only turned down for a bad request, or with the refusal for their own numbers.
  claim if succeeds and result is none {
    protocol.problem_line called or protocol.refusal_line called
  }

  claim before protocol.problem_line(_) { not request.is_valid(films) }
  claim before protocol.refusal_line(refusal) {
    request.names(films, refusal.viewing) and refusal.speed == request.speed()
  }

  order = request.check(films) catch problem {
    connection.send(protocol.problem_line(problem))
    return none
  }

  make_plan(edit connection, order) catch Unplayable { frame } {
    connection.send(protocol.refusal_line(Refusal(order.viewing, order.speed, frame)))
    return none
  }
}

fn make_plan(edit connection: listener.Connection, order: Order) -> Plan {
  connection.flush()  // Earlier replies shouldn't have to wait for the memory or the plan.
  connection.reserve_memory(memory.to_plan(order.viewing))
  worker.run(() => Plan(order.viewing, order.speed, order.delay))
}

// The listener calls this whenever a connection ends, unless handle_connection returned normally.
pub fn send_goodbye(socket: net.Conn, reason: listener.EndReason) {
  goodbye = match reason {
    :full => "bye full\n"
    :idle => "bye idle\n"
    :draining => "bye shutting-down\n"
    :too_long => "bye bad-command\n"
    :stopped(_) | :closed | :aborted => return
  }

  _ = Net.write(socket, goodbye)
}
