// A phone with a buffer and a clock. It follows README.md, and fails the test if a rule is broken.
//
// Each piece has to fit in the buffer if it arrives at once, and each frame has to be there in time
// if the link is only as fast as the plan's peak.
import tasks
import ./model { Model }
import ./viewing { max_delay }
import ./wire { Timed, Wire, after_backlog }

pub unique type Player { wire: Wire, pub readonly model: Model }

// One plan, as it's played. Its times are on the wire's clock.
pub type Playback {
  from: Model,
  delay: Int,
  peak: Int,
  sent: Int,
  carried: Int,  // how far the slow link has got, in millibytes
  carried_at: Int = 0,
  pub readonly is_all_sent: Bool = false,
}

pub fn Player.new(model: Model) -> Player { Player { wire: Wire(), model } }

// Asks for a plan from where the phone is. Returns none if it's rightly refused. Whatever the
// server has to send ahead of the reply takes `backlog_time` to cross the link.
pub fn Player.play(
  edit self,
  speed: Int,
  wanted_delay: Int,
  wants_sizes: Bool = false,
  backlog_time: Duration = 0s,
) -> Playback? {
  Model { buffer, frame, have, .. } = copy @model
  has_backlog = wants_sizes or @wire.is_backed_up()
  play = "play film speed={speed} buffer={buffer} delay={wanted_delay} frame={frame} have={have}"
  @wire.send(if wants_sizes { "sizes film frame={frame}\n{play}" } else { play })
  if has_backlog { _ = tasks.sleep(backlog_time) }
  (reply, _) = @wire.skip_to_reply(after_backlog)
  if @model.first_late_frame(speed, max_delay) is some(late) {
    expect reply == "refused frame={late} reason=too-slow"
    return none
  }

  shortest = least(delay => @model.first_late_frame(speed, delay) is none)
  delay = max(shortest, wanted_delay)
  peak = least(rate => @model.first_late_frame(rate, delay) is none)
  expect reply == "playing shortest={shortest} delay={delay} peak={peak} from={have}"
  Playback { from: @model, delay, peak, sent: have, carried: 1000 * have }
}

// The least number that's enough, given that any larger one is too.
pub fn least(is_enough: fn(Int) -> Bool) -> Int {
  var low = 0, high = 1
  while not is_enough(high) { high *= 2 }
  while low < high {
    middle = (low + high) / 2
    if is_enough(middle) { high = middle } else { low = middle + 1 }
  }

  low
}

// Watches for this many thousandths of the plan. If all the film comes, it's played to its end.
pub fn Player.watch(edit self, edit playback: Playback, thousandths: Int) {
  until = playback.end_time() * thousandths / 1000
  while not playback.is_all_sent and @wire.next_by(until) is some(timed) {
    @receive(edit playback, timed)
  }

  if not playback.is_all_sent { @play_until(edit playback, @wire.now()) }
}

// The pieces that were on their way still arrive, and then nothing does.
pub fn Player.pause(edit self, edit playback: Playback, duration: Duration) {
  @wire.send("pause")
  (reply, ahead) = @wire.skip_to_reply(1ms)
  for timed in ahead { @receive(edit playback, timed) }
  expect reply == if playback.is_all_sent { "paused" } else { "paused sent={playback.sent}" }

  @model.have = playback.sent
  expect @wire.next(duration) is none
}

// Nothing is read for a while, and the phone plays on until it runs dry. It keeps its last frame.
pub fn Player.sit_out(edit self, playback: Playback, outage: Duration) {
  _ = tasks.sleep(outage)
  while @model.frame + 1 < @model.sizes.size
      and playback.play_time(@model.frame) <= @wire.now()
      and @model.start_of(@model.frame + 1) <= @model.have {
    @model.frame += 1
  }
}

pub fn Player.reconnect(edit self) { @wire.reconnect() }

fn Player.receive(edit self, edit playback: Playback, timed: Timed) {
  match timed {
    (time, :piece(offset, size)) => @add_piece(edit playback, time, offset, size)
    (_, :line(line)) => @finish(edit playback, line)
  }
}

fn Player.add_piece(edit self, edit playback: Playback, time: Int, offset: Int, size: Int) {
  @play_until(edit playback, time)
  expect offset == playback.sent
  expect offset + size - @model.start_of(@model.frame) <= @model.buffer

  // The slow link can clear the earlier pieces within this millisecond, so there was no burst.
  expect 1000 * playback.sent - playback.carried <= playback.peak
  playback.sent += size
}

fn Player.finish(edit self, edit playback: Playback, line: Str) {
  expect line == "done sent={playback.sent}" and playback.sent == @model.sizes.sum()
  playback.is_all_sent = true
  @play_until(edit playback, playback.end_time())
}

fn Player.play_until(edit self, edit playback: Playback, time: Int) {
  while @model.frame < @model.sizes.size and playback.play_time(@model.frame) <= time {
    playback.carry_until(playback.play_time(@model.frame))
    @model.frame += 1
    expect playback.carried >= 1000 * @model.start_of(@model.frame)
  }

  playback.carry_until(time)
  @model.have = playback.carried / 1000
}

fn Playback.carry_until(edit self, time: Int) {
  @carried = min(@carried + @peak * (time - @carried_at), 1000 * @sent)
  @carried_at = time
}

fn Playback.play_time(self, frame: Int) -> Int { @delay + @from.time_of(frame) }

fn Playback.end_time(self) -> Int { @play_time(@from.sizes.size - 1) }
