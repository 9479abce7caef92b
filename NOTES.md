# Notes

## Open questions
- **Where do films come from?** The spec doesn't say. A slow phone can't upload every frame's size,
  so the operator puts them in a folder, and a viewer asks for a film by name.
- **Shortest delay or lowest peak?** They pull against each other, since the shortest delay needs
  the connection's full speed. A viewer is always told the shortest delay, and gets it unless they
  ask for a longer one. The peak is the lowest there is for the delay that they get.
- **Does a viewer's speed include overhead?** It's taken to count the film's bytes alone, so a phone
  has to leave room for each piece's header, for TCP and for jitter.

## Rules that must always hold
1. My film never runs dry: the plan has all of each frame on my phone by the time that it plays.
2. My phone never overflows: the plan never has it hold more than the buffer that I named.
3. The plan never needs more than my speed, and no other schedule has a lower peak rate.
4. I'm told the shortest starting delay that my connection permits.
5. I'm only refused a film that no schedule could play, and I'm told the first frame that would fail.
6. I get each byte of the film once, in order and with a checksum, at the pace of the plan.
7. After a pause or an outage I carry on from the byte that I have, and these rules still hold.
