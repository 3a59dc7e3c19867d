# Reviews

## 2027-01-07, at abcf1a5
Two small bugs. No wrong sum, count or reference, no slice lost uncounted, and no crash.

### What I tried
All of it was on the built broker, over real sockets.
- 150 random sessions against a model that I wrote apart from the tests': requests, Restarts, references,
  retunings, takeovers and leaving, with uneven channels and bands up to 3 THz. All 64,772 slices matched.
- Three students who read nothing for 18 minutes, one of whom sent 5,000 Restarts meanwhile. They stayed
  connected, each slice was delivered or counted, and each Restart got its Status.
- A full, stalled class on the largest slices, with receivers replaced partway through a frame, under five
  memory limits from 72 MB to 2.4 GB. All fitted, and the receiver got in each time.
- Frames of wrong sizes, at the limits and from the wrong side; 24 odd token settings; floods of requests.
- The samples, as README.md runs them, and in a terminal with job control.

### Bugs, worst first
1. **Enter does nothing in a student.py that has ever run in the background.**
   - Input: the dish is tuned to 0 to 1 Hz in 1 channel. In bash, run `student.py HOST:PORT 0 1 1 3`, and
     then Ctrl-Z, `bg` and `fg`. (Starting it with `&` and then `fg` does the same.) The receiver sends
     S[900]. Press Enter. The receiver sends S[3] three times.
   - Right: README.md says that Enter sends a Restart. So it prints a live Status, and then a slice from
     sweep 1 with an average of 3, as it does without the `bg`.
   - Seen: no Status and no warning, and then a slice from sweep 0 with an average of 302. The spoiled
     sweep is still in it.
2. **A request or a Tune of the wrong size can get error 2 or 7, which blames its numbers.**
   - Input: a Subscribe or Compare for 100 to 140 Hz, at a width of 20 and 3 sweeps, with the sweeps packed
     as a u32 (`>QQQI`), so it's two bytes too long. Or a Tune to 100 to 140 Hz, with its 4 channels packed
     as a u64. Frames that are too short do it too: a Subscribe for 1,420,000,000 to 1,420,800,000 Hz,
     50,000 and 20, packed as `>IIIH`.
   - Right: error 1, "that frame has an unknown type or the wrong size". NOTES.md says that any frame of
     the wrong size gets it, and a Subscribe with one spare byte at its end does.
   - Seen: the requests got error 2, "ask for 1 or more whole widths up to 3 THz, and 1 or more sweeps",
     and the Tune got error 7, "tune to a range up to 3 THz, with 1 to 65,536 channels". The numbers
     already meet those, so a student who's writing a client is sent looking in the wrong place.

### Gaps, for the owner to decide
- **A Restart can overtake sweeps that were sent before it (rule 14).** The receiver wrote 100 spoiled
  sweeps of 1,024 channels at once. Only then did Ann send Restart. In five runs her next slice began at
  sweep 45 to 91, so it had 9 to 55 of them. "Before" goes by when the broker reads a sweep, so this needs
  a receiver that sends in bursts, a slow link or a broker that's behind.
- **Students who don't read can still slow the receiver (rule 9).** Their slices are still made. With
  65,536 channels, 99 stalled students on different full-resolution Comparisons of 1 sweep took the broker
  from 2,500 sweeps a second to 15. And one laptop can do it on purpose: 98 connections each sent 2,000
  Compares of 1,000 and 1,001 sweeps in turn, and read nothing. A receiver at ten sweeps a second then got
  376 of 600 through in a minute. Without those Compares, or at 1,024 channels, it kept up.
- **A Restart waits while its student is behind.** Ann stopped reading, and sent Restart after sweep 999.
  It took effect when she read again, at sweep 1,500. NOTES.md says so, but README.md's protocol says
  "from the next sweep".
- **A Restart doesn't clear a spoiled reference,** as the ticket allows. After R[900], Restart, R[1] and
  S[1], the Comparison's reference sum was 901. README.md's advice on pressing Enter doesn't warn of it.
- **Connecting again undoes a Restart.** Ann and Bob shared sums with a spoiled sweep. Ann restarted,
  closed, and came back with the same request. Her first slice was Bob's, with the spoiled sweep.
- **Students who never read can hold all 100 places,** which the owner has accepted. The next student got
  error 3, and the receiver still got in.
- **The sample receiver doesn't say that it was replaced.** In README.md's own steps, the first one ends
  in a BrokenPipeError traceback, and never shows error 6.
