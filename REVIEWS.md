# Reviews

Items 1, 2, 5, 7, 8 and 9 below have since been settled or fixed. The others are still open.

## 2027-01-07, at 312e31e, after `hold` was added

**No bug found.** All of this was tried on the built server, over real sockets.

- 60,000 random `plan` requests, against a separately written model of a phone, with both `link=`
  and `speed=`. They had empty frames, parts of pieces, and each field at its limits. Every delay,
  peak, refused frame, `needs-link` and `needs-buffer` agreed.
- The ticket's seven cases. Holds that fill the phone, are repeated, are out of range, are split
  across packets, last over a minute, or meet a refused `play`, a stall or a shutdown.
- Lines of 256 and 257 bytes, odd spacing, a viewer who stops reading, and one who half closes.
  After a restart, a film cut into other pieces had the same bytes.
- Films with CR LF, a byte order mark, huge numbers or no frames, and ones that are linked, cut
  short or replaced while the server runs.
- Films of 1,000,000 frames (at most 0.6 s to answer), 500 viewers at once, and little memory.
  Beside floods of `plan` and `sizes`, or three viewers at 90 MB/s, an ordinary viewer's pieces
  were under 10 ms late. While such fast viewers overload the core, the listener library can keep
  a new connection waiting for seconds.

### For the owner to decide

These could hurt a viewer, though they look deliberate. Film `d` is the ticket's.

1. **A hold that fills the phone goes quiet, and is then cut off.** This is NOTES.md's open
   question. `play d link=1500 buffer=4200`, with `hold frame=1` at 1500 ms, sends up to 5,600 and
   then nothing until `bye idle` a minute later. The ticket has every piece come and then `done`,
   but that would overflow the phone. It's the usual end of a long hold on a real film, and no line
   tells the phone that it's full, and not in an outage.
2. **A paused phone can't restart a hold without risking a piece that doesn't fit,** as after a lost
   connection. `play d link=1500 buffer=1400 have=1400` and `hold frame=0`, in one packet, give
   `piece 1400 1400` and then `holding sent=2800`. The phone was already full, so it has to drop
   that piece, and `sent=` is more than it has. Rule 2 doesn't mention this exception.
3. **Pieces can be up to a second late with no warning,** so a phone with less `jitter=` than that
   can run dry. A server that was stopped for 0.7 s sent 17 pieces at once, and no `stalled`. A
   viewer can cause it too: a refused `plan` with `link=` held up their own film by 89 ms if it
   asked about a 100-minute film, and by 545 ms for one of 1,000,000 frames.
4. **A film's file that's cut short is served as a shorter film.** `fps 1` and `1400 1400 14` is
   listed as 3 frames and 2,814 bytes. The format has no count or ending that would show the cut.
5. **With little memory, a listed film can never be played.** With `STET_MEMORY=128M`, the only
   viewer of a film of 1,000,000 frames gets `bye full`. The server starts without a word on it.
6. **With `link=`, straight lines between the `point`s aren't quite the curve.** For frames of 1400
   and 1 bytes at 1 a second, `link=100 buffer=2800` gives `delay=15010`, (0, 0) and (16010, 1401).
   That line is at 1,313 when the first frame needs 1,400. The pieces do come in time, so this only
   misleads a phone that checks its progress against the points.
7. **With `link=`, a refusal can say `too-slow` when no speed would help.** For two frames of 700
   bytes, `link=1500 buffer=1000` gives `reason=too-slow needs-link=none needs-buffer=1400`. With
   `have=700` it's accepted, so that phone is refused if it then loses those bytes.

### What README.md calls proved

*Sending* said more than its claims. In a scratch copy, `stet prove` still passed with a plan's clock
starting 900 ms early, and with `films` putting the sending back to where it was at the command
before. So neither "never early" nor "never repeated" is proved from end to end. The committed code
does both rightly. README.md now gives those two gaps, and the one in item 6.

## 2027-01-07, at 2f6cd0c, a second look

**No bug found.** This looked where the review above didn't, on the built server and a real clock.

- 8,000 random `play`s by 40 viewers at once, with both `link=` and `speed=`, through 4,000 holds,
  and carrying on from any byte. A separate model of a phone timed each piece on a link of just the
  peak rate. None was over 4 ms late or 1 ms early, each checksum was right, and a hold only stopped
  when the phone was full.
- Timers that meet, over three minutes: commands split across packets long into a film or across
  `done`, a command that's always half sent, 70 s between pieces, the longest `delay=`, and a full
  hold that's kept open and then played on.
- `pause`, `hold` and `play` at up to 100 MB/s, which were all answered within about 50 ms.
- Crowds that all `play` in the same moment, and paused viewers who carry on while a full server is
  turning newcomers away. None of the paused viewers lost their place.
- Folders with pipes, broken links, inner folders, names that aren't UTF-8, no films or 20,000.
  Two films in one file, odd ways of writing a number, and all the `sizes` of a 100-minute film.

### For the owner to decide

These go on from the seven above, which all still stand.

8. **After an outage, a `play` on the same connection waits for the old pieces, and then gets them
   again.** A phone on `play lagos-chase link=24000 jitter=1000 buffer=262144 delay=5000` stopped
   reading for 10 s, and then asked with `frame=110 have=36400`. First came 173,600 old bytes, which
   took 7.8 s at that link's speed, and then `playing … from=36400` began the same bytes again. So
   rule 6's "once" only holds within a plan, and a viewer pays for that data twice. README.md offers
   the same connection or a new one, and doesn't say that a new one has no backlog.
9. **Short of memory, a viewer who's already watching can be cut off for carrying on.** With
   `STET_MEMORY=512M`, five viewers were accepted for `play steps link=3000 jitter=250 buffer=1400`,
   on test/run.stet's film of 1,000,000 frames. One sent that again with `frame=1`, and got 30 s of
   silence and then `bye full`. With `pause` just before it, it was answered in 0.13 s. This is the
   nearest to a bug, against rule 7. But it was only seen with the largest plans there can be, and
   README.md leaves out running short of memory.
10. **Asking for `sizes` during a film can make it run dry.** A phone needs them to find its frames,
    but a plan leaves no room for them. With `play lagos-chase link=24000 buffer=262144`, on a model
    of that link, one `sizes` made three frames late by up to 116 ms. Fetching them all beforehand
    is 634 KB for a 100-minute film, or 26 s on that link, and `shortest` doesn't count it.
11. **A crowd that comes back at once waits with no word,** as after a restart. For a 100-minute film
    on four cores, the last of 1,000 viewers waited 6 s for `playing`, and the last of 2,400 waited
    16 s. A refusal with `link=` costs four times as much, so 1,000 of those took 26 s.
12. **Viewers behind one address may be turned away while there's room,** as on a mobile network.
    This wasn't seen, since it doesn't apply on loopback. But `stet doc listener.Options.max_per_address`
    says that once three quarters of the places are taken, a public address may hold only half of
    them, and the server keeps that default. README.md says that there's no quota.
