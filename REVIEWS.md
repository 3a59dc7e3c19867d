# Reviews

## 2027-01-07, at abcf1a5
Two small bugs. No wrong sum, count or reference, no slice lost uncounted, and no crash.

### What I tried
All of it was on the built broker, over real sockets.
- 150 random sessions against a model that I wrote apart from the tests': requests, Restarts, references,
  retunings, takeovers and leaving, with uneven channels and bands up to 3 THz. All 64,772 slices matched.
- Three students who read nothing for 18 minutes, one of whom sent 5,000 Restarts meanwhile. They stayed
  connected, each slice was delivered or counted, and each Restart got its Status.
- A full, stalled class on the largest slices, with receivers replaced partway through a frame, under five
  memory limits from 72 MB to 2.4 GB. All fitted, and the receiver got in each time.
- Frames of wrong sizes, at the limits and from the wrong side; 24 odd token settings; floods of requests.
- The samples, as README.md runs them, and in a terminal with job control.

### Bugs, worst first
1. **Enter does nothing in a student.py that has ever run in the background.**
   - Input: the dish is tuned to 0 to 1 Hz in 1 channel. In bash, run `student.py HOST:PORT 0 1 1 3`, and
     then Ctrl-Z, `bg` and `fg`. (Starting it with `&` and then `fg` does the same.) The receiver sends
     S[900]. Press Enter. The receiver sends S[3] three times.
   - Right: README.md says that Enter sends a Restart. So it prints a live Status, and then a slice from
     sweep 1 with an average of 3, as it does without the `bg`.
   - Seen: no Status and no warning, and then a slice from sweep 0 with an average of 302. The spoiled
     sweep is still in it.
2. **A request or a Tune of the wrong size can get error 2 or 7, which blames its numbers.**
   - Input: a Subscribe or Compare for 100 to 140 Hz, at a width of 20 and 3 sweeps, with the sweeps packed
     as a u32 (`>QQQI`), so it's two bytes too long. Or a Tune to 100 to 140 Hz, with its 4 channels packed
     as a u64. Frames that are too short do it too: a Subscribe for 1,420,000,000 to 1,420,800,000 Hz,
     50,000 and 20, packed as `>IIIH`.
   - Right: error 1, "that frame has an unknown type or the wrong size". NOTES.md says that any frame of
     the wrong size gets it, and a Subscribe with one spare byte at its end does.
   - Seen: the requests got error 2, "ask for 1 or more whole widths up to 3 THz, and 1 or more sweeps",
     and the Tune got error 7, "tune to a range up to 3 THz, with 1 to 65,536 channels". The numbers
     already meet those, so a student who's writing a client is sent looking in the wrong place.

### Gaps, for the owner to decide
- **A Restart can overtake sweeps that were sent before it (rule 14).** The receiver wrote 100 spoiled
  sweeps of 1,024 channels at once. Only then did Ann send Restart. In five runs her next slice began at
  sweep 45 to 91, so it had 9 to 55 of them. "Before" goes by when the broker reads a sweep, so this needs
  a receiver that sends in bursts, a slow link or a broker that's behind.
- **Students who don't read can still slow the receiver (rule 9).** Their slices are still made. With
  65,536 channels, 99 stalled students on different full-resolution Comparisons of 1 sweep took the broker
  from 2,500 sweeps a second to 15. And one laptop can do it on purpose: 98 connections each sent 2,000
  Compares of 1,000 and 1,001 sweeps in turn, and read nothing. A receiver at ten sweeps a second then got
  376 of 600 through in a minute. Without those Compares, or at 1,024 channels, it kept up.
- **A Restart waits while its student is behind.** Ann stopped reading, and sent Restart after sweep 999.
  It took effect when she read again, at sweep 1,500. NOTES.md says so, but README.md's protocol says
  "from the next sweep".
- **A Restart doesn't clear a spoiled reference,** as the ticket allows. After R[900], Restart, R[1] and
  S[1], the Comparison's reference sum was 901. README.md's advice on pressing Enter doesn't warn of it.
- **Connecting again undoes a Restart.** Ann and Bob shared sums with a spoiled sweep. Ann restarted,
  closed, and came back with the same request. Her first slice was Bob's, with the spoiled sweep.
- **Students who never read can hold all 100 places,** which the owner has accepted. The next student got
  error 3, and the receiver still got in.
- **The sample receiver doesn't say that it was replaced.** In README.md's own steps, the first one ends
  in a BrokenPipeError traceback, and never shows error 6.

## 2027-01-07, a second review, at 3cea1bd
One bug in the broker, which needs the largest sizes, and two small ones in the samples. No wrong sum and
no crash. The code hasn't changed since the review above, and I didn't repeat its findings.

### What I tried
All of it was on the built broker, over loopback.
- What a student who reads promptly gets while others stall or flood, and whether the receiver can sign in
  during those floods. It always could.
- Restarts and new requests from a student who reads steadily, but more slowly than slices come. Each was
  answered, within 8 seconds.
- Laptops and a receiver that vanish, or drop out for 30 to 400 seconds. I played that with a filter on
  the client's socket that throws away all that it's sent.
- The one-minute limits on a real clock: 150 seconds of writes that never end on a frame's boundary, frames
  that take 45 seconds, a trickle, and a broker that's suspended for 80 seconds in mid-frame. All held.
- Stalled classes on small and middling slices, of 1 to 32,769 values, in 72 MB and 256 MB. All fitted.
- Shutting down with slices on their way, starting again on the same port, a receiver that closes in
  mid-frame or sends flat out for 40 seconds, strangers, near-miss tokens, and which sums a newcomer joins.
- The samples with a closed keyboard, an IPv6 address and fine widths.

### Bugs, worst first
1. **Students who don't read can make one who reads promptly miss slices (rules 5 and 9).**
   - Input: the dish is tuned to 0 to 65,536 Hz in 65,536 channels. Ann sends Compare for all of it, at a
     width of 1 and 1 sweep, and reads each frame as it comes. 99 others send the same Compare, but from
     1, 2, … 99 Hz, read their Status, and then read nothing. The receiver then sends 200 sweeps, evenly
     spaced, at 20 a second.
   - Right: Ann gets all 200, as she did in every run without the others. Rule 9 says that a student who
     has stopped reading never changes what another gets.
   - Seen: in 7 runs of 8 she got two Comparisons, and then a Missed of 22 to 64. In the runs that I timed,
     she had waited 1 to 3 seconds for the second one. At ten sweeps a second she missed 3 to 7, in 6 runs
     of 8. With just 19 others, at 100 a second, she missed 30 and 63 in 2 runs of 4, and none when alone.
     The loss is counted, and nearly all of it comes just after the sweeps begin. I saw none when the others
     joined later, or when Ann sent Subscribe.
2. **student.py silently loses its slices if it's started with its input closed.**
   - Input: with the sample receiver running, `student.py HOST:PORT 1420000000 1420800000 50000 20 <&-`.
   - Right: a Status, and then a slice every two seconds. With `</dev/null` it drew 14 in 30 seconds.
   - Seen: three copies drew 0, 1 and 2 slices in that time. The first didn't even print its Status. None
     printed a Missed or an error, or exited.
3. **student.py can't use the IPv6 address that the broker prints.**
   - Input: start the broker with `--listen '[::1]:PORT'`, and it prints `listening on [::1]:PORT`. Give
     that address to student.py.
   - Right: it connects, since the broker and the samples both take HOST:PORT.
   - Seen: a traceback that ends in "Name or service not known". `::1:PORT` works.

### Gaps, for the owner to decide
- **A refused request throws away finished slices, and doesn't count them (rule 6).** Ann was behind, with
  100 slices of 1,024 values due, and asked for a width that didn't divide her range. She got 31 slices and
  error 2, with no Missed. With a good width she got all 100. When she followed the bad request with a
  Restart two seconds later, she got 10 slices and a reset, and never saw the Error.
- **A dish that has vanished is called live for three minutes.** Students were told "off air" after 192
  seconds. Someone on a long average can't tell that from waiting.
- **A laptop that has vanished can hold its place for nearly half an hour.** The place came free after 195
  seconds if nothing was being sent to it, 16 minutes if slices were, and 27 minutes if it had stopped
  reading first. That matters on a small machine, where there may be only one place.
- **Dropping off the network costs most on a long average.** With 6,000 sweeps to a slice, a student lasted
  through 130 seconds away, but after 200 had lost the connection, and with it the unfinished sums. With 10
  sweeps to a slice, a student lasted through 400 seconds.
- **A burst of sweeps overflows the largest Comparisons, even for a lone student who reads promptly.** Of 20
  sweeps written at once, she missed 1 to 17 in six runs. With a Subscribe she missed none.
- **A Restart's own Status can push out the slices that were waiting.** Ann read nothing during 19 slices of
  16,368 values, which just filled her queue. Reading then gave her all 19. Sending Restart first gave her
  3, a Missed of 16 and the Status. The queue has to be within 256 bytes of full.
- **A Comparison doesn't say that it reached the limit on references.** I sent two references before each of
  60,000 sweeps, all three with the same power, which slowly doubled. The true excess is 0. The Comparison
  had 65,534 references, from the first 55% of that time, and so its excess was +0.18.
- **Half closing doesn't always free a place.** A stalled student sent 300 KB of Restarts, and closed the
  sending side. Five seconds later the place was still held, though NOTES.md says half a second. TCP holds
  the close behind the unread frames.
- **student.py labels its rows to the nearest kilohertz.** Ten values of 100 Hz from 1,420,405,000 Hz were
  drawn as five rows of "1420.405 MHz" and five of "1420.406 MHz".
