# Reviews

## 2027-01-07, at 312e31e, after `hold` was added

**No bug found.** All of this was tried on the built server, over real sockets.

- 60,000 random `plan` requests, against a separately written model of a phone, with both `link=`
  and `speed=`. They had empty frames, parts of pieces, and each field at its limits. Every delay,
  peak, refused frame, `needs-link` and `needs-buffer` agreed.
- The ticket's seven cases. Holds that fill the phone, are repeated, are out of range, are split
  across packets, last over a minute, or meet a refused `play`, a stall or a shutdown.
- Lines of 256 and 257 bytes, odd spacing, a viewer who stops reading, and one who half closes.
  After a restart, a film cut into other pieces had the same bytes.
- Films with CR LF, a byte order mark, huge numbers or no frames, and ones that are linked, cut
  short or replaced while the server runs.
- Films of 1,000,000 frames (at most 0.6 s to answer), 500 viewers at once, and little memory.
  Beside floods of `plan` and `sizes`, or three viewers at 90 MB/s, an ordinary viewer's pieces
  were under 10 ms late. While such fast viewers overload the core, the listener library can keep
  a new connection waiting for seconds.

### For the owner to decide

These could hurt a viewer, though they look deliberate. Film `d` is the ticket's.

1. **A hold that fills the phone goes quiet, and is then cut off.** This is NOTES.md's open
   question. `play d link=1500 buffer=4200`, with `hold frame=1` at 1500 ms, sends up to 5,600 and
   then nothing until `bye idle` a minute later. The ticket has every piece come and then `done`,
   but that would overflow the phone. It's the usual end of a long hold on a real film, and no line
   tells the phone that it's full, and not in an outage.
2. **A paused phone can't restart a hold without risking a piece that doesn't fit,** as after a lost
   connection. `play d link=1500 buffer=1400 have=1400` and `hold frame=0`, in one packet, give
   `piece 1400 1400` and then `holding sent=2800`. The phone was already full, so it has to drop
   that piece, and `sent=` is more than it has. Rule 2 doesn't mention this exception.
3. **Pieces can be up to a second late with no warning,** so a phone with less `jitter=` than that
   can run dry. A server that was stopped for 0.7 s sent 17 pieces at once, and no `stalled`. A
   viewer can cause it too: a refused `plan` with `link=` held up their own film by 89 ms if it
   asked about a 100-minute film, and by 545 ms for one of 1,000,000 frames.
4. **A film's file that's cut short is served as a shorter film.** `fps 1` and `1400 1400 14` is
   listed as 3 frames and 2,814 bytes. The format has no count or ending that would show the cut.
5. **With little memory, a listed film can never be played.** With `STET_MEMORY=128M`, the only
   viewer of a film of 1,000,000 frames gets `bye full`. The server starts without a word on it.
6. **With `link=`, straight lines between the `point`s aren't quite the curve.** For frames of 1400
   and 1 bytes at 1 a second, `link=100 buffer=2800` gives `delay=15010`, (0, 0) and (16010, 1401).
   That line is at 1,313 when the first frame needs 1,400. The pieces do come in time, so this only
   misleads a phone that checks its progress against the points.
7. **With `link=`, a refusal can say `too-slow` when no speed would help.** For two frames of 700
   bytes, `link=1500 buffer=1000` gives `reason=too-slow needs-link=none needs-buffer=1400`. With
   `have=700` it's accepted, so that phone is refused if it then loses those bytes.

### What README.md calls proved

*Sending* said more than its claims. In a scratch copy, `stet prove` still passed with a plan's clock
starting 900 ms early, and with `films` putting the sending back to where it was at the command
before. So neither "never early" nor "never repeated" is proved from end to end. The committed code
does both rightly. README.md now gives those two gaps, and the one in item 6.
