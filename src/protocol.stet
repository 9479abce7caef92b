// The lines that a viewer sends, and the replies to them. README.md describes the protocol.
import crc
import ./catalog { Catalog }
import ./curve { Point }
import ./film { Film, Offset }
import ./plan { Plan }
import ./refusal { Refusal }
import ./transport { Jitter, Transport, max_jitter, min_link }
import ./viewing { Buffer, Delay, Speed, Viewing, max_buffer, max_delay, max_speed }

pub const max_line_size = 256
const sizes_per_reply = 1000

pub type Command =
  | films
  | sizes(name: Text, frame: Int)
  | plan(Request)
  | play(Request)
  | pause
  | hold(frame: Int)

// What a viewer asked for, before its numbers have been checked.
pub data Request { name: Text, capacity: Capacity, buffer: Int, delay: Int, frame: Int, have: Int? }

pub type Capacity = speed(Int) | link(speed: Int, jitter: Int)

// A request that has been checked.
pub data Order { viewing: Viewing, speed: Speed, delay: Delay }
  where speed >= viewing.transport.min_speed()

// Why a command that was understood can't be carried out. The connection stays open.
pub type Problem = unknown_film | out_of_range(field: Text, low: Int, high: Int)

pub fn parse_command(line: [u8]) -> Command? {
  words = (try line.utf8()).words().list()
  match words {
    ["films"] => :films
    ["sizes", name, ..] => {
      fields = try parse_fields(words[2..], ["frame"])
      :sizes(name, fields.get("frame") else 0)
    }
    ["plan", name, ..] => :plan(try parse_request(name, words[2..]))
    ["play", name, ..] => :play(try parse_request(name, words[2..]))
    ["pause"] => :pause
    ["hold", ..] => {
      fields = try parse_fields(words[1..], ["frame"])
      :hold(try fields.get("frame"))
    }
    else => none
  }
}

fn parse_request(name: Str, words: [Str]) -> Request? {
  fields = try parse_fields(words, ["speed", "link", "jitter", "buffer", "delay", "frame", "have"])
  capacity: Capacity = match (fields.get("speed"), fields.get("link"), fields.get("jitter")) {
    (some(speed), none, none) => :speed(speed)
    (none, some(link), jitter) => :link(link, jitter else 0)
    else => return none
  }

  Request {
    name,
    capacity,
    buffer: try fields.get("buffer"),
    delay: fields.get("delay") else 0,
    frame: fields.get("frame") else 0,
    have: fields.get("have"),
  }
}

// Reads words such as `speed=16000`. Each key has to be a known one, and can only come once.
fn parse_fields(words: [Str], known_keys: [Str]) -> Map<Text, Int>? {
  var fields = Map<Text, Int>()
  for word in words {
    (key, value) = word.cut('=')
    if not known_keys.has(key) or fields.has(key) { return none }
    fields[key] = try (try value).to_int()
  }

  fields
}

// The number in `speed=` or in `link=`.
pub spec fn Request.speed(self) -> Int {
  match @capacity {
    :speed(speed) | :link(speed, _) => speed
  }
}

// Whether the phone could be at this place in the film, and each number is in its range.
pub spec fn Request.is_valid(self, films: Catalog) -> Bool {
  films.get(@name) is some(film)
    and match @capacity {
      :speed(speed) => 1 <= speed <= max_speed
      :link(link, jitter) => min_link <= link <= max_speed and 0 <= jitter <= max_jitter
    }
    and 1 <= @buffer <= max_buffer
    and 0 <= @delay <= max_delay
    and 0 <= @frame < film.frame_count()
    and if @have is some(have) {
      0 <= have - film.start_of(@frame) <= @buffer and have <= film.size()
    }
}

// Whether this is the film, the transport, the buffer and the place that the viewer named.
pub spec fn Request.names(self, films: Catalog, viewing: Viewing) -> Bool {
  films.get(@name) is some(film)
    and identical(viewing.film, film)
    and match @capacity {
      :speed(_) => viewing.transport is :bytes
      :link(_, jitter) => viewing.transport is :pieces(allowed) and allowed == jitter
    }
    and viewing.buffer == @buffer
    and viewing.first_frame == @frame
    and viewing.have == (@have else film.start_of(@frame))
}

// Whether the plan follows every field of the request.
pub spec fn Request.is_met_by(self, films: Catalog, plan: Plan) -> Bool {
  @names(films, plan.viewing)
    and plan.viewing.transport.min_speed() <= @speed() <= max_speed
    and plan.viewing.shortest_delay(@speed()) returns shortest
    and plan.shortest_delay == shortest
    and plan.delay == max(shortest, @delay)
    and plan.peak_rate <= @speed()
}

pub fn Request.check(self, films: Catalog) -> Order fails Problem {
  claim succeeds == @is_valid(films)
  claim if succeeds {
    @names(films, result.viewing) and result.speed == @speed() and result.delay == @delay
  }

  film = films.get(@name) else fail :unknown_film
  (speed, transport) = check_capacity(@capacity)
  buffer = Buffer.of(@buffer) else fail :out_of_range("buffer", 1, max_buffer)
  delay = Delay.of(@delay) else fail :out_of_range("delay", 0, max_delay)
  check_frame(film.value, @frame)

  least = film.start_of(@frame)
  most = min(least + buffer, film.size())
  have = @have else least
  if not (least <= have <= most) { fail :out_of_range("have", least, most) }
  Order { viewing: Viewing { film, buffer, first_frame: @frame, have, transport }, speed, delay }
}

fn check_capacity(capacity: Capacity) -> (Speed, Transport) fails Problem {
  match capacity {
    :speed(speed) => (Speed.of(speed) else fail :out_of_range("speed", 1, max_speed), :bytes)
    :link(link, jitter) => {
      if not (min_link <= link <= max_speed) { fail :out_of_range("link", min_link, max_speed) }
      (link, :pieces(Jitter.of(jitter) else fail :out_of_range("jitter", 0, max_jitter)))
    }
  }
}

pub fn check_frame(film: Film, frame: Int, earliest: Int = 0) fails Problem {
  if not (earliest <= frame < film.frame_count()) {
    fail :out_of_range("frame", earliest, film.frame_count() - 1)
  }
}

pub fn films_reply(films: Catalog) -> Text {
  var reply = "films {films.size}\n"
  for name, film in films {
    reply.add("film {name} fps={film.fps} frames={film.frame_count()} bytes={film.size()}\n")
  }

  reply
}

// The made-up bytes don't show where a frame ends, so a phone asks for that a page at a time.
pub fn sizes_reply(films: Catalog, name: Str, first_frame: Int) -> Text fails Problem {
  film = films.get(name) else fail :unknown_film
  check_frame(film.value, first_frame)

  var reply = "sizes"
  for frame in first_frame..min(first_frame + sizes_per_reply, film.frame_count()) {
    reply.add(" {film.size_of(frame)}")
  }

  reply + "\n"
}

// The first line of the reply to `plan`. The curve's corners follow it.
pub fn plan_line(plan: Plan) -> Text { "plan {summary(plan)} points={plan.curve.corners.size}\n" }

pub fn playing_line(plan: Plan) -> Text { "playing {summary(plan)} from={plan.viewing.have}\n" }

fn summary(plan: Plan) -> Text {
  "shortest={plan.shortest_delay} delay={plan.delay} peak={plan.peak_rate}"
}

pub fn point_lines(viewing: Viewing, points: [Point]) -> Text {
  points.map(point => "point {point.time} {viewing.offset_of(point.position)}\n").join("")
}

pub fn piece_message(offset: Offset, bytes: [u8]) -> List<u8> {
  concat(["piece {offset} {bytes.size} {crc.crc32(0, bytes).hex(8)}\n", bytes])
}

pub fn done_line(sent: Offset) -> Text { "done sent={sent}\n" }

pub fn paused_line(sent: Offset?) -> Text {
  if sent is some(offset) { "paused sent={offset}\n" } else { "paused\n" }
}

pub fn holding_line(sent: Offset?) -> Text {
  if sent is some(offset) { "holding sent={offset}\n" } else { "holding\n" }
}

pub fn stalled_line(sent: Offset) -> Text { "stalled sent={sent}\n" }

pub fn refusal_line(refusal: Refusal) -> Text {
  line = "refused frame={refusal.frame} reason={refusal.reason.word}"
  match refusal.remedy {
    :untold => "{line}\n"
    :either(link, buffer) =>
      "{line} needs-link={number_or_none(link)} needs-buffer={number_or_none(buffer)}\n"
  }
}

fn number_or_none(number: Int?) -> Text {
  if number is some(n) { "{n}" } else { "none" }
}

pub fn problem_line(problem: Problem) -> Text {
  match problem {
    :unknown_film => "error unknown-film\n"
    :out_of_range(field, low, high) => "error bad-{field} min={low} max={high}\n"
  }
}
