# Notes

## Open questions
None.

## Rules that must always hold
1. My film never runs dry: the plan has all of each frame on my phone by the time that it plays.
2. My phone never overflows: the plan never has it hold more than the buffer that I named.
3. The plan never needs more than my speed, and no other schedule has a lower peak rate.
4. I'm told the shortest starting delay that my connection permits.
5. Within a plan, I get each byte once, in order and with a checksum, at the pace of the plan.
6. I'm only refused a film that no schedule could play, and I'm told the first frame that would fail.
   With `link=`, I'm accepted with the link or the buffer that the refusal gives, and not with less,
   and I'm only told `too-slow` if a faster link would be accepted.
7. During a hold, no frame leaves my buffer, and rules 2 and 5 still apply, so no piece comes sooner
   than planned. If my `hold` arrives with my `play`, I'm never sent a piece that doesn't fit.
8. After a pause or an outage I carry on from the byte that I have, with no need for a `pause` first,
   and these rules still hold. A film that I'm accepted for from its first byte is never refused
   later on, with the same link, jitter and buffer.
9. With `link=`, these rules hold on the link that I named, for whole pieces with their headers, and
   with any jitter up to what I named.
10. With `speed=`, a plan's last point is when the last frame plays, even if the final frames are
    empty or there's nothing left to send.
11. A server that starts can answer any `plan` or `play` of a listed film, if I'm alone on it.

## Other rules
- Films are read once, at the start. A bad file or name stops the server, with exit code 1.
- The memory that the server needs to start allows for a `plan` during a film. It goes by the number
  of frames, whatever their sizes. If it's short, the server names up to ten films, longest first.
  It also stops if the films themselves take 80 to 85% of the limit, however short they are.
- A film's name is 1 to 64 ASCII letters, digits, `-` or `_`. Files that don't end in `.film` are
  ignored.
- The frame rate is a whole number, so 23.976 is refused. A frame may be empty.
- A byte of made-up film depends only on the film's name and its offset.
- The server remembers nothing between plans, and takes the phone's word for what it has.
- Any `play` stops the one before it on that connection, even if it's refused or gets an error.
- A `play` is only answered once the phone's system has acknowledged all that was sent before it, so
  that the two clocks start together. That can add a round trip. Later commands wait their turn.
- With `link=`, a film that was accepted from partway through a piece may be refused later, if the
  phone has dropped that part.
- With `link=`, a piece that the phone has part of is sent from `have`, and still costs 100 more.
- With `link=`, `peak` may be under 100, though `link=` can't be. `needs-link=` is always in range.
- A `hold` has arrived with a `play` if it's the next line, and all of it is there when `playing` is
  sent. If its frame is out of range there's no hold, so the film is sent as planned. Pieces of an
  earlier plan on that connection can still come before `playing`.
- A hold never cuts a piece to fill the last of the buffer.
- A hold that has filled the phone is still a hold, so `hold` and `pause` are answered with `sent=`.
  But nothing is being sent, so a minute's silence closes the connection.
- The latest `hold` says how much room there is, whether its frame is earlier or later. If it makes
  room for a piece that's over a second overdue, `stalled` follows its reply.
- A server that's up to a second behind sends the late pieces at once, so it briefly exceeds the peak.
- An unknown, repeated or missing field is a bad command, as is a value that isn't a 64-bit number.
- A viewer may be silent while a film is being sent, unless they're partway through a command.
  Otherwise, even in a pause, a minute's silence closes the connection. So does a minute in which a
  send can't go out, or in which none of the backlog ahead of a `play` is acknowledged.
- A viewer who closes their sending side has left, and the film stops.
- The system's buffers can hide a short outage from the server, so a phone that runs dry asks for a
  new plan, and doesn't wait for `stalled`.
- The longest film sets how many viewers fit, since each is allowed 32 bytes a frame for its plan.
