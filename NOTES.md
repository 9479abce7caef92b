# Notes

## Open questions
- **Where do films come from?** The spec doesn't say. A slow phone can't upload every frame's size,
  so the operator puts them in a folder, and a viewer asks for a film by name.
- **Shortest delay or lowest peak?** They pull against each other, since the shortest delay needs
  the connection's full speed. A viewer is always told the shortest delay, and gets it unless they
  ask for a longer one. The peak is the lowest there is for the delay that they get.
- **Does a viewer's speed include overhead?** It's taken to count the film's bytes alone, so a phone
  has to leave room for each piece's header, for TCP and for jitter. At 16,000 bytes a second and 25
  frames, headers add 4%, so a phone that names its link's whole speed falls a second behind in
  about 25 s. The server could take the headers off instead, but would then refuse more films. A
  frame is in time once its own bytes have come, though its piece may need one byte's time more.
- **What if `playing` itself is held up?** An outage just then starts the phone's clock late, and
  it's sent more than fits. It's left to the phone to drop that piece and ask again. The server
  could wait for `playing` to be acknowledged, but every film would then start a round trip late.
- **Should one viewer be limited?** The spec has no sign-in or quota. Anyone can ask for a delay of
  31 years and keep a place in silence, or send commands fast enough to hold up new viewers for
  seconds. With a film of 1,000,000 frames, a 24 GB machine has under 800 places.

## Rules that must always hold
1. My film never runs dry: the plan has all of each frame on my phone by the time that it plays.
2. My phone never overflows: the plan never has it hold more than the buffer that I named.
3. The plan never needs more than my speed, and no other schedule has a lower peak rate.
4. I'm told the shortest starting delay that my connection permits.
5. I'm only refused a film that no schedule could play, and I'm told the first frame that would fail.
6. I get each byte of the film once, in order and with a checksum, at the pace of the plan.
7. After a pause or an outage I carry on from the byte that I have, and these rules still hold.

## Other rules
- Films are read once, at the start. A bad file or name stops the server, with exit code 1.
- A film's name is 1 to 64 ASCII letters, digits, `-` or `_`. Files that don't end in `.film` are ignored.
- The frame rate is a whole number, so 23.976 is refused. A frame may be empty.
- A byte of made-up film depends only on the film's name and its offset.
- The server remembers nothing between plans, and takes the phone's word for what it has.
- Any `play` stops the one before it on that connection, even if it's refused or gets an error.
- A `play` is only answered once the phone's system has acknowledged all that was sent before it, so
  that the two clocks start together. That can add a round trip. Later commands wait their turn.
- A server that's up to a second behind sends the late pieces at once, so it briefly exceeds the peak.
- Other commands are answered between pieces. The plan leaves no room for their replies.
- An unknown, repeated or missing field is a bad command, as is a value that isn't a 64-bit number.
- A viewer may be silent while a film is being sent, unless they're partway through a command.
  Otherwise, even in a pause, a minute's silence closes the connection. So does a minute in which a
  send can't go out, or in which none of the backlog ahead of a `play` is acknowledged.
- A viewer who closes their sending side has left, and the film stops.
- The system's buffers can hide a short outage from the server, so a phone that runs dry asks for a
  new plan, and doesn't wait for `stalled`.
- The longest film sets how many viewers fit, since each is allowed 16 bytes a frame for its plan.
