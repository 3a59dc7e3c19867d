# Notes

## Rules that must always hold
Here a slice is a Slice or a Comparison, and a request is a Subscribe or a Compare.

1. A reading that's flagged as interference never changes a value or a count that I'm sent.
2. Each value is the exact sum of the clean readings in its part of my range, over exactly as many
   sweeps as I asked for, and its count says exactly how many those were. A reference never changes
   either.
3. Each reference sum and count is exactly that of the clean readings in the references that my
   Comparison names, and those are the ones matched with its sweeps.
4. All the sweeps and references in a slice of mine come from one tuning.
5. When the tuning doesn't cover my range, I'm told so, and get no slices until it does.
6. Those of us who ask for the same thing share one set of sums, but once I've made my request, nobody
   else's coming, going, Restart or slowness changes what I get. Students who have stopped reading never
   make the receiver wait for them, and cost me no slice if I read each frame as it comes.

   This has one limit. The broker never waits for a full connection, even mine. So if a rush of sweeps
   makes slices faster than my connection carries them, what that costs me is counted as missed.
7. However slowly I read, I stay connected. Every slice that was due to me is delivered or counted as
   missed, and that comes before any Error.
8. A Restart never changes my request. Once its Status has answered it, I'm sent no slice with a sweep
   from before that Restart.
9. Only the club's receiver can tune the feed or publish to it.
10. However many of us have subscribed, or hold a connection open, the receiver can connect.

    This has three limits, which the owner accepts. A receiver that's told the broker is full has to try
    again.
    - A flood of new connections can turn the receiver away while it lasts.
    - So can receivers that were replaced partway through a frame, if there are enough to fill the spare
      connections within a minute.
    - One Internet address is turned away once three quarters of the connections are taken, if it has
      half of them, even if it's the receiver's. Addresses on a private network aren't limited.
11. If the broker starts, every token that it was given is short enough to sign in with.
12. Errors 2 and 7 come only for a frame of the right size.

## Other rules

### The receiver
- Readings are linear power.
- The newest receiver to sign in takes over, and has to tune before it publishes.
- When the receiver leaves, is replaced or is refused, the dish is off the air, and unfinished sums are
  dropped.
- Tuning to the same band again counts as a retuning, since the gain or the aim may have changed.
- A stalled student's sums cost as much as anyone's, so they may slow the taking of sweeps.

### Requests and Restarts
- Slices that were already waiting arrive before the Status of a new request.
- Rule 8 holds even if the Restart came while the request wasn't live. A new request starts its own sums
  if all those under way have a sweep from before that Restart.
- If a new request could join several sets of sums, it joins that of the student who has gone longest
  without a Restart under this tuning, and in a tie, the one that's furthest along.

### Refusals
- A Subscribe, Compare, Tune or Restart of the wrong size gets error 1, whatever it holds and whoever
  sends it.
- A Sweep or a Reference of the wrong size gets error 8 from the receiver. From anyone else it gets
  error 5 if it's made of whole readings with flags of 0 or 1, and otherwise error 8. But any frame gets
  error 1 if it's larger than its sender may ever send: 255 bytes of fields, or 65,536 readings for the
  receiver.
- A refused student is due the slices of the sweeps that the broker read before the refused frame, and
  no later ones. The student keeps their place while the Error is waiting.
- A client that goes on sending after an Error is reset within half a second.

### Slow connections
- A student or the receiver may be silent for ever. A connection is dropped if it takes a minute over
  its first frame, counted from when it opens, or over a later one, counted from that frame's first
  byte.
- While the broker is waiting for a student to read, it takes no frame from that student. A new request
  takes effect, and an unfinished frame's minute begins, once that wait is over.
- A student who has sent part of a frame is sent nothing more until it's whole.
- A student who closes just the sending side has left. If output is still waiting half a second later,
  the connection is reset. That half second doesn't hold when the close is behind many frames that the
  broker hasn't read, since TCP holds the close back with them, and the student keeps their place
  meanwhile.

### Room
- One laptop may take any number of the students' places.
- A machine with under about 2.4 GB takes fewer than 100 students, since each is allowed 12 MB, out of
  half the memory, and so are the receiver and one that takes over. With no room for a student, under
  72 MB, the broker says so and exits. It also takes fewer with under about 175 open files.
- When even the eight connections that students leave free are taken, a new connection takes the place
  of one that hasn't finished its first frame.
