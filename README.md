# Smooth Film Pacing

A TCP server that sends films to phones with slow connections and little memory. From each frame's
size and the phone's buffer, it plans the steadiest sending curve between running dry and
overflowing, working ahead of action scenes. It then paces pieces of made-up film along that curve.

## Running it

    stet build
    tmp/main --listen 127.0.0.1:9000 --films films

In another terminal, with bash:

    exec 3<>/dev/tcp/127.0.0.1/9000
    echo 'plan lagos-chase speed=24000 buffer=262144 delay=5000' >&3
    head -n 3 <&3

This film's action scenes play at over 40,000 bytes a second, but the plan never needs 17,000:

    plan shortest=45 delay=5000 peak=16796 points=8
    point 0 0
    point 31000 520662

Each `NAME.film` in the folder begins with a line such as `fps 25`, and then has each frame's size in
bytes, between spaces or line breaks. A film can have 1 to 240 frames a second, and up to 1,000,000
frames of up to 10,000,000 bytes. There's no sign-in, so anyone who can connect may watch.

## The protocol

Commands are lines of up to 256 bytes. Times are in milliseconds, sizes and offsets are in bytes, and
rates are in bytes a second. Frames are numbered from 0.

| Command | Reply |
|-|-|
| `films` | `films COUNT`, then `film NAME fps=N frames=N bytes=N` for each |
| `sizes NAME [frame=N]` | `sizes`, and on the same line the sizes of up to 1,000 frames from that one |
| `plan NAME FIELDS` | `plan shortest=MS delay=MS peak=RATE points=COUNT`, then `point MS OFFSET` for each corner of the curve |
| `play NAME FIELDS` | `playing shortest=MS delay=MS peak=RATE from=OFFSET`, then the pieces, then `done sent=OFFSET` |
| `pause` | `paused sent=OFFSET`, or `paused` if nothing was being sent. No piece follows it |

| Field | Meaning | Default |
|-|-|-|
| `speed=` | How much film the connection can carry (see *Overhead*), from 1 to 100,000,000 | required |
| `buffer=` | What the phone can hold, from 1 to 1,000,000,000 | required |
| `delay=` | Wait at least this long to start, which can lower the peak | the shortest delay |
| `frame=` | The next frame to play | 0 |
| `have=` | The offset up to which the phone has the film | the start of that frame |

**Playing.** A piece is the line `piece OFFSET SIZE CRC` and then that many bytes, at most 4,096. CRC
is their CRC-32, in hex. The phone starts its clock when `playing` arrives, and plays the first frame
`delay` later. Frame `n` plays `n * 1000 / fps` after frame 0, rounded down, and then leaves the
buffer. A plan has no slack for jitter. To allow a second, a phone can start a second late, and name
a buffer that's smaller than its own by two seconds at its speed, since `playing` may be late too.

**Overhead.** A plan counts only the film's bytes, so a phone that names its link's whole speed can
run dry. It has to leave room for TCP, for replies to its other commands, and for a header of up to
34 bytes on each piece. There's up to one piece for each frame, and one more for each 4,096 bytes.

**Pauses and outages.** The phone sends `play` again with `frame=` and `have=`, on the same
connection or a new one, and gets a fresh plan. It does that after a pause, a lost connection, a bad
checksum, a change of speed, running dry, or a piece that it has no room for, which means that
`playing` was held up. Until the reply comes, it drops any piece that it has no room for. If the
server falls over a second behind, it sends `stalled sent=OFFSET` and stops, and the phone carries
on in the same way.

**Refusals.** `refused frame=N reason=too-slow` names the first frame that would fail, however long
the viewer waited. More speed or more memory would get past it. The reason is `frame-too-large` if
that frame alone is larger than the buffer.

**Errors.** `error unknown-film` and `error bad-FIELD min=N max=N` leave the connection open.
`bye bad-command`, `bye idle`, `bye full` and `bye shutting-down` close it.

## How sure it is

**Proved,** for every film, speed, buffer and position:
- *The delay.* The film can be played after the shortest delay, and no schedule can play it after a
  shorter one.
- *Refusals.* If a film is refused, no schedule or delay could play it up to and including the frame
  that's named, and one could play all the frames before that.
- *The plan.* A film that isn't refused always gets a plan. Its curve covers every frame by its
  playing time, and never exceeds the buffer or the speed. No schedule with that delay has a lower
  peak, in whole bytes a second. It only speeds up where the buffer is full, and only slows down
  where it runs empty. The curve is still checked on every call, and that check can't fail.
- *The pieces.* Each is timed for the millisecond in which the curve begins its first byte, and fits
  in the buffer even if it arrives at once. From any piece up to a later one, they keep to the peak
  rate, give or take a millisecond. If they leave on time over a link of that rate, each frame's
  bytes have arrived when it plays. Pieces run out only at the end of the film.
- *Sending.* No piece of a plan is skipped or repeated, and `done` only follows the last. A piece is
  only sent when the clock has just shown that it's due, and at most a second late.
- *Requests.* Once a `plan` or `play` line is parsed, it's only an error if the film is unknown or a
  number is out of range. Both commands use a plan that follows every field.
- *Carrying on.* A film that was accepted is never refused from a later frame, at the same speed and
  buffer, however little the phone has. All of the above holds for the new plan too.

**Where the proofs stop.** They don't cover running out of memory or processor time, or what the
network does with a piece. They count only the film's bytes, and take the phone's clock to start
with the server's. They say what may be sent, and not that the server gets round to it.

**Only tested:**
- That a request is answered, that pieces really leave on time, and that `pause` and a new `play`
  stop the old plan. A simulated phone with a buffer watches generated films through pauses, outages,
  lost connections and changes of speed, and must never overflow or run dry.
- That a new plan waits until earlier pieces and replies have reached the phone, so that the clocks
  do start together. It can't see a backlog in a proxy, or on a system that doesn't report one.
- That the room which a phone keeps for jitter is enough.
- That the server catches up when it's a second behind, and says `stalled` a millisecond later.
- The reading of commands and films' files, the words and numbers in replies, the made-up bytes and
  their checksums, how many pieces there are, the time limits and shutting down.

Turning a viewer away with `bye full` is left to the listener library, and isn't tested here.

## The code

| In src/ | |
|-|-|
| `film`, `catalog`, `footage` | Frames, the folder of films, and their made-up bytes |
| `viewing` | The shortest delay, or the refusal |
| `funnel`, `curve`, `plan` | The taut curve, and the check that makes it a plan |
| `pacing`, `stream` | Cutting a plan into pieces, and sending them on time |
| `protocol`, `talk`, `main` | The lines, a connection, and the server |
| `proofs/` | The lemmas behind the claims |
| `model.tests`, `player.tests`, `wire.tests` | A plain model of a phone, one that plays films, and its network |
