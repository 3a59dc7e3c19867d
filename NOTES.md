# Notes

## Open question
Is it all right that rule 17 has a limit? Students who don't read can put the broker behind, and when
that load drops, it catches up faster than a laptop's network can carry the largest slices (README.md,
"Keeping up"). A full connection looks the same whether its student is reading or not, so waiting for
it would mean waiting for stalled students too. We keep rule 9, and count the slices as missed.

## Rules that must always hold
1. A reading that's flagged as interference never changes a value or a count that I'm sent.
2. Each value is the exact sum of the clean readings in its part of my range, over exactly as many
   sweeps as I asked for, and its count says exactly how many those were.
3. No slice of mine mixes sweeps from before and after a retuning.
4. When the tuning doesn't cover my range, I'm told so, and get no slices until it does.
5. Those of us who ask for the same thing share one set of sums. Once I've subscribed, nobody else's
   coming, going or slowness changes what I get.
6. However slowly I read, I stay connected, and every slice that was due to me is delivered or
   counted as missed.
7. Only the club's receiver can tune the feed or publish to it.
8. However many of us have subscribed, or hold a connection open, the receiver can connect.
9. A student who has stopped reading never delays the receiver or changes what another student gets.
10. If the broker starts, every token that it was given is short enough to sign in with.
11. A reference never changes a Slice, or the sweeps' sums and counts in a Comparison.
12. Each reference sum and count is exactly that of the clean readings in the references that my
    Comparison names, and those are the ones matched with its sweeps.
13. I'm never sent a reference from another tuning.
14. Once the Status has answered my Restart, I'm sent no slice with a sweep from before that Restart.
15. A Restart never changes my request.
16. Nobody else's Restart changes the slices of a request that I've already made.
17. If I read each frame as it comes, students who have stopped reading cost me no slice.
18. Before I'm sent an Error, every slice that was due to me is delivered or counted as missed.
19. Errors 2 and 7 come only for a frame of the right size.

In these notes, a Comparison counts as a slice, and a Compare as subscribing. A Restart asks for an
average from the next sweep on, which isn't the same thing as one that began earlier.

## Other rules
- A range that's only partly inside the tuning is outside it.
- The receiver needs a token, and students don't.
- A stalled student's sums cost as much as anyone's, so they may slow the taking of sweeps. Rule 9 means
  that the broker never waits for that student.
- Readings are unsigned linear power.
- A run of references takes no more memory as it gets longer.
- A machine takes as many students whatever they ask for. They fit in memory even if all ask for the
  largest Comparisons and stop reading.
- One laptop may take any number of the students' places.
- The newest receiver to sign in takes over, and has to tune before it publishes.
- When the receiver leaves, is replaced or is refused, the dish is off the air, and unfinished sums
  and every run of references are dropped.
- Tuning to the same band again counts as a retuning, since the gain or the aim may have changed.
- Repeating your current request keeps its unfinished sums, also after a Restart. Slices that were
  already waiting arrive before the Status of a new request or a Restart. A Status doesn't say whether
  it answers a Subscribe, a Compare or a Restart.
- Identical requests have separate sums only while a Restart has left their slices beginning at
  different sweeps. A retuning brings them together again.
- Rule 14 outlasts a change of request, even if the Restart came while the request wasn't live. So a
  new request starts its own sums if all those under way have a sweep from before that Restart.
- If a new request could join several sets of sums, it joins that of the student who has gone longest
  without a Restart under this tuning, and in a tie, the one that's furthest along.
- A Subscribe, Compare, Tune or Restart of the wrong size gets error 1, whatever it holds and whoever
  sends it.
- A Sweep or a Reference of the wrong size gets error 8 from the receiver. From anyone else it gets
  error 5 if it's made of whole readings with flags of 0 or 1, and otherwise error 8. But any frame gets
  error 1 if it's larger than its sender may ever send: 255 bytes of fields, or 65,536 readings for the
  receiver.
- A student or the receiver may be silent for ever. A connection is dropped if it takes a minute over
  its first frame, counted from when it opens, or over a later one, counted from that frame's first
  byte.
- While the broker is waiting for a student to read, it takes no frame from that student. A new
  request or a Restart takes effect, and an unfinished frame's minute begins, once that wait is over.
- A refused student is due the slices of the sweeps that the broker read before the refused frame, and
  no later ones.
- A student's program that has hung keeps its place until its connection is closed or reset, or the
  network reports that the laptop has gone. So does one that's refused, while its Error is waiting.
- A stalled student takes no more memory as time passes, and holds up a shutdown for under four seconds.
- A student who has sent part of a frame is sent nothing more until it's whole.
- A student who closes just the sending side has left. If output is still waiting half a second
  later, the connection is reset.
- A machine with under about 2.4 GB takes fewer than 100 students, since each is allowed 12 MB, out of
  half the memory, and so are the receiver and one that takes over. With no room for a student, under
  72 MB, the broker says so and exits. It also takes fewer with under about 175 open files.
- Students always leave eight connections free. When those are taken too, a new connection takes the
  place of one that hasn't finished its first frame.
- A client that goes on sending after an Error is reset within half a second.
- Rule 8 has three limits, which the owner accepts. A receiver that's told the broker is full has to
  try again.
  - A flood of new connections can turn the receiver away while it lasts.
  - So can receivers that were replaced partway through a frame, if there are enough to fill the spare
    connections within a minute.
  - One Internet address is turned away once three quarters of the connections are taken, if it has
    half of them, even if it's the receiver's. Addresses on a private network aren't limited.
