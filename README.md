# Smooth Film Pacing

This is a TCP server that sends films to phones with slow connections and little memory. A film's
action scenes need far more bytes than its quiet ones, so a phone that's sent each frame just in time
runs dry, and one that's sent them all at once overflows. From each frame's size and the phone's
buffer, the server plans the steadiest sending curve between those two, working ahead of the action.
It then paces pieces of made-up film along that curve. It tells each viewer the shortest starting
delay that their connection permits, or else the first frame that would fail.

It's proved that a plan covers every frame in time, never overflows the buffer, and has the lowest
peak rate. That pieces really leave on time is only tested. [How sure it is](#how-sure-it-is) has
the rest.

## Playing a film

Build the server, and start it on the sample film:

    stet build
    tmp/main --listen 127.0.0.1:9000 --films films

In another terminal, run this with bash. It asks for the film as a phone would with a link of 24,000
bytes a second, up to a second of jitter and 256 KB of memory, whose viewer will wait five seconds.

    exec 3<>/dev/tcp/127.0.0.1/9000
    echo 'play lagos-chase link=24000 jitter=1000 buffer=262144 delay=5000' >&3
    while read -r line <&3; do
      echo "$line"
      set -- $line
      case $1 in
        playing) ;;
        piece) dd bs=1 count="$3" <&3 >/dev/null 2>&1 ;;
        *) break ;;
      esac
    done

It prints each line, and drops the film's bytes. The 30-second film takes about 34 seconds to come:

    playing shortest=1063 delay=5000 peak=18626 from=0
    piece 0 1400 a91263cc
    piece 1400 1400 97d79f4b
    ...
    piece 551600 1160 da4768d0
    done sent=552760

The film could have started after 1,063 ms. Its action scenes play at over 40,000 bytes a second, but
the plan never needs 19,000. To see the plan without being sent the film, ask for `plan` instead:

    exec 3<>/dev/tcp/127.0.0.1/9000
    echo 'plan lagos-chase link=24000 jitter=1000 buffer=262144 delay=5000' >&3
    head -n 3 <&3

The reply gives the corners of the curve, each as a time and an offset in the film. It begins:

    plan shortest=1063 delay=5000 peak=18626 points=6
    point 0 0
    point 30040 522200

## What a phone needs to know

Commands are lines of up to 256 bytes. Times are in milliseconds, sizes and offsets are in bytes, and
rates are in bytes a second. Frames are numbered from 0.

| Command | Reply |
|-|-|
| `films` | `films COUNT`, then `film NAME fps=N frames=N bytes=N` for each |
| `sizes NAME [frame=N]` | `sizes`, and on the same line the sizes of up to 1,000 frames from that one |
| `plan NAME FIELDS` | `plan shortest=MS delay=MS peak=RATE points=COUNT`, then `point MS OFFSET` for each corner of the curve |
| `play NAME FIELDS` | `playing shortest=MS delay=MS peak=RATE from=OFFSET`, then the pieces, then `done sent=OFFSET` |
| `pause` | `paused sent=OFFSET`, or `paused` if nothing was being sent. No piece follows it |
| `hold frame=N` | `holding sent=OFFSET`, or `holding` if nothing is being sent. The pieces go on while they fit |

| Field | Meaning | Default |
|-|-|-|
| `link=` | The link's whole speed, from 100 to 100,000,000 | required, unless there's `speed=` |
| `jitter=` | The most that a piece or `playing` may be held up, from 0 to 60,000. Only with `link=` | 0 |
| `speed=` | In place of `link=`: how much film alone the connection can carry, from 1 to 100,000,000 | |
| `buffer=` | What the phone can hold, from 1 to 1,000,000,000 | required |
| `delay=` | Wait at least this long to start, which can lower the peak | the shortest delay |
| `frame=` | The next frame to play | 0 |
| `have=` | The offset up to which the phone has the film | the start of that frame |

A phone should name its real link and its whole buffer with `link=` and `jitter=`, and allow for
nothing itself. With `speed=` it has sums to do, which are under [Finer points](#finer-points).

**Playing.** A piece is the line `piece OFFSET SIZE CRC` and then that many bytes, at most 4,096. CRC
is their CRC-32, in hex. The phone starts its clock when `playing` arrives, and plays the first frame
`delay` later. Frame `n` plays `n * 1000 / fps` after frame 0, rounded down, and then leaves the
buffer.

**When to ask for `sizes` and `plan`.** The made-up bytes don't show where a frame ends, so a phone
needs `sizes`. It should ask for those, and for any `plan`, before `play` or after `pause`. Both are
answered during a film too, between pieces, but the plan leaves no room for them, so they use up the
jitter and can make the film run dry.
- A page of `sizes` takes the link's time, and a 100-minute film's pages come to about 630 KB, or 26
  seconds at 24,000 bytes a second. `shortest` doesn't count that. A phone that fetches pages as it
  plays should take one at a time, and add a page's time on its link to `jitter=`.
- A viewer's own `plan` holds up their film until it's answered. A refusal with `link=` takes the
  most work, which was about 90 ms for a 100-minute film and over half a second for the longest.

**Refusals.** `refused frame=N reason=too-slow` names the first frame that would fail, however long
the viewer waited. The reason is `frame-too-large` if that frame alone is larger than the buffer.
With `link=`, the line goes on with `needs-link=RATE needs-buffer=BYTES`. Each is the least value of
that field at which the request, otherwise unchanged, would be accepted, or `none` if no value in its
range would do. With `needs-link=none`, no signal would help, so `buffer-too-small` takes the place of
`too-slow`, even if `needs-buffer` is `none` too.

**Pauses and outages.** The phone sends `play` again with `frame=` and `have=`, and gets a fresh plan.
It does that after a pause, a lost connection, a bad checksum, a change of speed, running dry, or a
piece that it has no room for, which means that `playing` was held up beyond its allowance. Until the
reply comes, it drops any piece that it has no room for. If the server falls over a second behind, it
sends `stalled sent=OFFSET` and stops, and the phone carries on in the same way.

**After an outage, close the old connection and use a new one.** Bytes that have been sent can't be
called back, and each byte only comes once within a plan. On the old connection, all that piled up
during the outage comes before `playing`, and the new plan then sends it again from `have`. So the
viewer waits for those bytes, and pays for them twice. A new connection has no such backlog. In the
other cases, the same connection will do.

**Errors.** `error unknown-film` and `error bad-FIELD min=N max=N` leave the connection open.
`bye bad-command`, `bye idle`, `bye full` and `bye shutting-down` close it.

## Serving your own films

Each `NAME.film` in the folder begins with a line such as `fps 25`, and then has each frame's size in
bytes, between spaces or line breaks. A film can have 1 to 240 frames a second, and up to 1,000,000
frames of up to 10,000,000 bytes.

The server may use the memory that `STET_MEMORY` gives, or else all of its container's or machine's.
If that's too little for one viewer to plan and play a film, it stops at the start with exit code 1,
and names the film. One of 150,000 frames needs about 40 MB, and one of 1,000,000 about 245 MB.

An operator should know these limits:
- A film's file that's cut short is served as a shorter film, since the format has no count or ending
  that would show the cut.
- A crowd that asks at once, as after a restart, waits with no word for some seconds. For a
  100-minute film on four cores, the last of 1,000 viewers waited 6 seconds for `playing`, and 1,000
  refusals with `link=` took 26.
- On a full server, a newcomer who's waiting for memory can take what a viewer frees by carrying on.
  That viewer then has to wait, and may get `bye full`.
- A busy server can send pieces up to a second late without a word, so a phone that named less
  jitter than that can run dry.
- There's no sign-in, so anyone who can connect may watch, and may hold places or flood the server
  with commands. Limiting viewers is the operator's job.
- The server sets no quota, but by the listener library's documents, one public address may hold only
  half of the places once three quarters of them are taken. That could turn away viewers who share an
  address, as on a mobile network. It hasn't been tried.

## Finer points

**Holding.** `hold frame=N` says that the viewer has paused with frame N next to play, and wants the
film to keep coming. N runs from the `play`'s first frame to the film's last, and any other number
gets `error bad-frame` and changes nothing. The remaining pieces go on at their planned times, and
`done` follows the last. But no frame leaves the buffer now, so **a hold stops before the first piece
that wouldn't fit** with the film from frame N on, and then no line follows. As with `pause`, a piece
that comes before the reply may not fit, and the phone drops it. `pause` and `play` end a hold, and
the viewer carries on by `play` with `frame=` and `have=`.

To restart a hold, as after a lost connection, **a paused phone sends `play` and `hold` together,** as
two lines of one write. That `hold` is answered straight after `playing`, and takes effect before any
piece. If there's nothing to send, `done` comes first. A `hold` that's sent later may follow a piece
that doesn't fit.

**With `link=`,** the server allows for headers and jitter as follows.
- A piece ends at the film's next multiple of 1,400 bytes, or at its end. The link carries one at a
  time, and each costs its size plus 100 bytes. Other lines are taken to cost nothing.
- A frame needs the whole of every piece up to the one with its last byte. A piece needs room for
  its film bytes from when it leaves.
- By the server's clock, a piece has crossed the link one jitter before a frame that needs it plays,
  and a frame's room is only used again one jitter after it plays. If the server itself sends a
  piece late, that uses up some of the jitter.
- `peak` is the lowest whole link speed that would do, or 0 if there's nothing left to send. The
  curve is steadiest in the link's bytes, though its points give offsets in the film. Its last point
  is when the last piece must have crossed. With nothing to send, there's only the point at time 0.

**With `speed=`,** a plan counts only the film's bytes, so a phone that names its link's whole speed
can run dry. It has to leave room for TCP, for replies to its other commands, and for a header of up
to 34 bytes on each piece. There's up to one piece for each frame, and one more for each 4,096 bytes.
Nor is there slack for jitter. To allow a second, a phone can start a second late, and name a buffer
that's smaller than its own by two seconds at its speed, since `playing` may be late too.

NOTES.md has the rules that must always hold, and the smaller ones that aren't given here.

## How sure it is

**These are proved** for every film, link, jitter, speed, buffer and place in the film. With `link=`,
a schedule is any way of sending those pieces over that link, with the jitter to spare at both ends.
src/schedule.stet has the exact definition.
- *The delay.* The film can be played after the shortest delay, and no schedule can play it after a
  shorter one.
- *Refusals.* If a film is refused, no schedule or delay could play it up to and including the frame
  that's named, and one could play all the frames before that. With `link=`, the film is accepted
  with the link or the buffer that the refusal gives, or with more, and never with less. `none`
  means that no value in range is accepted. With `link=`, the reason is only `too-slow` if a faster
  link would be accepted, and only `buffer-too-small` if no link would be.
- *The plan.* A film that isn't refused always gets a plan. Its curve covers every frame by its
  playing time, and never exceeds the buffer or the speed. No schedule with that delay has a lower
  peak, in whole bytes a second. It only speeds up where there's no room for more, and only slows
  down where a frame is just in time. With `speed=`, its last point is when the last frame plays,
  even if the final frames are empty or there's nothing left to send.
- *The pieces.* Each is timed for the millisecond in which the curve begins its first byte, and fits
  in the buffer even if it arrives at once. From any piece up to a later one, they keep to the peak
  rate, give or take a millisecond. If they leave on time over a link of that rate, each frame's
  bytes have arrived when it plays. Pieces run out only at the end of the film.
- *Jitter.* With `link=`, each piece ends at the next multiple of 1,400 bytes or the film's end, and
  fits even if the phone's clock is a jitter late. If pieces leave on time over a link of the peak
  rate or more, each has crossed, with its 100 bytes, a jitter before any frame that needs it plays.
- *Sending.* Between one command and the next, no piece is skipped or repeated, and `done` only
  follows the last. A piece is only sent when the plan's clock has just shown that it's due, and at
  most a second late.
- *Holding.* During a hold, no piece is sent that wouldn't fit in the buffer with the film from the
  held frame on, and the phone is only counted as full if the next piece wouldn't fit. A hold is at
  the frame that the viewer named, and is only an error if that's out of range. It doesn't change the
  plan, its clock or what's been sent, so *Sending* is true of a hold too. A new plan has no hold.
- *Requests.* A well-formed `plan` or `play` line is only an error if the film is unknown or a
  number is out of range. Both commands use a plan that follows every field.
- *Carrying on.* A film that was accepted from its first byte is never refused from a later frame,
  with the same link, jitter and buffer, however little the phone has. With `speed=`, it needn't
  have been from its first byte. All of the above holds for the new plan too.

**The proofs stop here.**
- They say what may be sent, and not that it ever is. They don't cover running out of memory or
  processor time, or what the network does with a piece.
- They take the phone to keep playing until the server has read its `pause` or `hold`. A piece that
  leaves before then may not fit.
- With `link=`, they count 100 bytes a piece and nothing for other lines. The curve counts those
  bytes too, so a straight line between two `point`s can be up to 100 bytes off it.
- With `speed=`, they count only the film's bytes, and take the phone's clock to start with the
  server's.

**These are only tested.**
- The plan's clock starts as `playing` is sent, so that no piece is early.
- The sending keeps its place, and any hold, from one command to the next.
- A request is answered, pieces really leave on time, and `pause` and a new `play` stop the old plan.
  A simulated phone with a buffer watches generated films through pauses, outages, lost connections
  and changes of speed, and must never overflow or run dry.
- A `hold` takes effect, the pieces that fit then really come, and `pause` and `play` end it. On
  generated films, a viewer who holds must get the same pieces at the same times as one who plays on,
  until their buffer is full.
- A `hold` that arrives with its `play` is read before any piece is sent.
- A server that starts has the memory for a viewer who's alone on it. Four folders of films are
  tried, each with the least memory that the server starts in.
- On a server that's short of memory, a `play` during a film or a hold is served whenever it would be
  after a `pause`.
- A new plan waits until earlier pieces and replies have reached the phone, so that the clocks do
  start together. It can't see a backlog in a proxy, or on a system that doesn't report one.
- The room that a phone keeps for jitter with `speed=` is enough.
- With `link=`, each point is at a piece's edge, and the last is when the last piece is due.
- The server catches up when it's a second behind, and says `stalled` a millisecond later.
- Tests are also all that check the reading of commands and films' files, the words and numbers in
  replies, the made-up bytes and their checksums, how many pieces there are, the time limits and
  shutting down.

Turning a viewer away with `bye full` is left to the listener library, and isn't tested here.

To run the proofs and the tests, use `stet prove --thorough` and `stet test --thorough --scripts`.

## The code

| In src/ | What it has |
|-|-|
| `film`, `catalog`, `footage` | Frames, the folder of films, and their made-up bytes |
| `transport` | What `link=` and `speed=` each count |
| `viewing` | A phone's place in a film, and each frame's floor and ceiling |
| `schedule` | The definition of a schedule that works, on which the claims rest |
| `delay` | The search for the shortest delay, or for the first frame that would fail |
| `refusal` | A refusal's frame, its reason, and what would be accepted |
| `funnel`, `curve`, `plan` | The taut curve, and the checks that make it a plan |
| `pacing`, `stream` | Cutting a plan into pieces, and sending them on time |
| `memory` | What a viewer needs, and the check at the start |
| `peer`, `worker` | Waiting for a phone's commands or its backlog, and for work on another thread |
| `protocol`, `talk`, `main` | The lines, a connection, and the server |
| `proofs/` | The lemmas behind the claims, and the terms that they use |
| `model.tests`, `link_model.tests`, `samples.tests` | Two plain models of a phone, and inputs that the planner's tests share |
| `wire.tests`, `player.tests` | A connection that times each message exactly, and a phone that plays films on it |
| `scene.tests`, `phone.tests` | The real `main` on a simulated machine, and a viewer for it |
