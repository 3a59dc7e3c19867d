# Shared Radio Spectrum Feed

This program lets a school club share one radio dish among its laptops. It's a server, called the
*broker*, that stands between the dish's *receiver* and the *students*.

The receiver sends the broker *sweeps*. A sweep is a row of power readings, one for each channel of
frequency, and some readings are flagged as interference. Each student asks for a range of frequencies,
a width to divide it into, and a number of sweeps to combine. The broker answers with a stream of
*slices*. For each width of the range, a slice has the exact sum of the clean readings and a count of
them, so dividing one by the other gives the average. Nothing is saved.

## Running it

You need `stet` and Python 3. Run these commands in one terminal, from the top of the project. First
build the broker, make up a token, and start it. The receiver needs that token, and students don't.

    stet build
    TOKEN=$(python3 -c 'import secrets; print(secrets.token_hex(16))')
    RECEIVER_TOKENS=dish:$TOKEN tmp/main --listen 127.0.0.1:7000 &
    BROKER=$!

Once it prints `listening on 127.0.0.1:7000`, start a pretend dish. Then look at the hydrogen line, from
1,420.0 to 1,420.8 MHz in steps of 50 kHz, 20 sweeps at a time:

    python3 examples/receiver.py 127.0.0.1:7000 $TOKEN &
    DISH=$!
    python3 examples/student.py 127.0.0.1:7000 1420000000 1420800000 50000 20

The student draws a slice as bars about every two seconds, until you press Ctrl-C. The dish and the
broker go on running, for the examples below, and "Stopping" says how to end them.

Both samples use examples/feed.py, which is a small client that you can build on. To let the club's
laptops in, listen on `0.0.0.0:7000`. Nothing is encrypted, so keep it to a network that you trust. A
token can have up to 255 bytes, and the broker exits with code 2 if it's given a longer one.

### Starting an average again

If the dish was nudged, or somebody walked in front of it, press Enter in student.py. It sends a
Restart, prints the Status that answers it, and then draws slices of just the sweeps that came later.
Nobody else's average changes. In a program of your own, call `restart()` on feed.py's `Client`.
Enter works whenever student.py is in the foreground, and in the background it just goes on drawing.

### Finding the line under a ripple

A real receiver's response has a ripple that's stronger than the line. To cancel it, the receiver also
sends *references*, which are rows that it takes while the dish looks away. With `--switch`, the pretend
dish has a ripple too, and alternates ten references with ten sweeps. It takes over from the first
pretend dish, which prints `another receiver has signed in` and exits:

    python3 examples/receiver.py 127.0.0.1:7000 $TOKEN --switch &
    DISH=$!
    python3 examples/student.py 127.0.0.1:7000 1420000000 1420800000 50000 30

A slice now takes about six seconds. The line is at 1420.406 MHz, but all you can see is the ripple.
These are some of the rows, and the noise will make yours differ:

    1420.100 MHz    615 clean  ######## 383
    1420.150 MHz    641 clean  ############# 628
    1420.200 MHz    624 clean  ############################# 1367
    1420.250 MHz    614 clean  ######################################## 1864
    1420.300 MHz    649 clean  ######################### 1176
    1420.350 MHz    611 clean  ########## 477
    1420.400 MHz    614 clean  ################### 888
    1420.450 MHz    648 clean  ##################################### 1712
    1420.500 MHz    617 clean  #################################### 1672
    1420.550 MHz    609 clean  ######################## 1122
    1420.600 MHz    651 clean  ######## 376
    1420.650 MHz    624 clean  ############## 657

Press Ctrl-C, and run the student again with `--compare`:

    python3 examples/student.py 127.0.0.1:7000 1420000000 1420800000 50000 30 --compare

Each bar is now the value's average divided by its reference's, minus 1. The ripple is in both, so it
cancels, and the line is left:

    1420.100 MHz  +0.05 ####
    1420.150 MHz  +0.01 #
    1420.200 MHz  +0.01 #
    1420.250 MHz  +0.10 ##########
    1420.300 MHz  +0.18 #################
    1420.350 MHz  +0.26 ########################
    1420.400 MHz  +0.43 ########################################
    1420.450 MHz  +0.22 #####################
    1420.500 MHz  +0.12 ###########
    1420.550 MHz  +0.08 #######
    1420.600 MHz  +0.02 ##
    1420.650 MHz  +0.09 #########

### Stopping

Press Ctrl-C to stop the student. Then stop the pretend dish and the broker:

    kill $DISH $BROKER

## The protocol

A frame is a u32 size, and then that many bytes: a u8 type and its fields. Numbers are unsigned and
big-endian. Frequencies are in hertz, up to 3 THz, and a range includes `low` but not `high`. The
first frame, Subscribe, Compare or Sign in, makes a connection a student's or the receiver's.

| Type | Frame | From | Fields |
|-|-|-|-|
| 0x01 | Subscribe | a student | a *request*: u64 low, u64 high, u64 width, u16 sweeps |
| 0x02 | Sign in | the receiver | the token, up to 255 bytes |
| 0x03 | Tune | the receiver | a *band*: u64 low, u64 high, u32 channels (1 to 65,536) |
| 0x04 | Sweep | the receiver | for each channel, lowest first: u32 power, u8 flag (0 clean, 1 interference) |
| 0x05 | Reference | the receiver | as in Sweep |
| 0x06 | Compare | a student | a request, as in Subscribe |
| 0x07 | Restart | a student | none |
| 0x81 | Status | the broker | the request, u8 coverage, and unless off the air, u64 tuning number and the band |
| 0x82 | Slice | the broker | the request, u64 tuning number, u64 first sweep, and for each value: u64 sum, u32 count |
| 0x83 | Missed | the broker | u64 number of slices dropped |
| 0x84 | Signed in | the broker | none |
| 0x85 | Comparison | the broker | the request, u64 tuning number, u64 first sweep, u64 first reference, u16 number of references, and for each value: u64 sum, u32 count, u64 reference sum, u32 reference count |
| 0xff | Error | the broker | u8 code, and a reason in UTF-8. The connection then closes |

- **Requests.** The range has to be a whole number of widths, with one value for each. A connection
  has one request at a time, and a new Subscribe or Compare replaces it. Close the connection to
  leave.
- **Values.** The band is divided into equal channels, and each goes whole to the value that its
  middle falls in. A count of 0 means that every reading there was flagged.
- **Status** answers each request and each Restart, and follows each change of tuning. Its coverage is
  0 for off the air, 1 for live, 2 if any of the range is outside the band, and 3 if the width is finer
  than the band's channels. Slices only come while it's 1, but the request stands, and is tried again
  at each retuning. A Status doesn't say what kind of frame it answers.
- **Retuning** drops unfinished sums. Tunings are numbered from 1, and each one's sweeps from 0.
- **References** are taken while the dish looks away or at a load. Each tuning's are numbered from 0,
  apart from its sweeps. A reference completes nothing, drops no sums and sends nobody anything. A
  *run* is one or more references with no sweep between them, and each sweep is matched with the
  latest run before it. A retuning, or going off the air, forgets every run.
- **Comparisons.** Compare works as Subscribe does, but gets a Comparison in place of each Slice. Its
  references are the runs that its sweeps are matched with, each taken once, even if one came before
  the request. They're summed just as sweeps are. If there are none, every reference field is 0.
  A Comparison has 65,535 references at most. Only the first 65,535 of a run count, and a run that
  would take a Comparison past the limit is left out of it whole, as are all later runs.
- **Restart** starts the student's average again from the next sweep, and the request stands. Slices
  that were already waiting arrive before its Status. After that Status, no slice has a sweep from
  before the Restart, even for a new request, though a Comparison may have a run from before it. The
  slice that was given up isn't sent or counted as missed. Sweeps keep their numbers, so the next
  slice's first sweep shows where the new average began. While the request isn't live, there's no
  average to start again, but a Status still answers.
- **Sharing.** A student whose request is identical to another's joins the sums that are under way,
  so the first slice may include sweeps from before the request. A Compare and a Subscribe are
  never identical. A student who restarts leaves the shared sums, and the others carry on with them.
- **Missed.** When about 4 MB is waiting for a student, the broker drops it, apart from the latest
  Status, and says how many slices that was, counting each Comparison as one. Three of the largest
  Slices fit, or one of the largest Comparisons, which takes just over 2 MB in memory. That's besides
  what's already being sent. A student is never disconnected for reading slowly, or for not reading,
  so a program that has hung keeps its place until its connection ends.
- **Errors** are 1 malformed frame, 2 bad request, 3 full (100 students, or fewer on a small machine),
  4 bad token, 5 not allowed on this connection, 6 replaced by another receiver, 7 bad tuning and
  8 bad sweep or reference. A student who's refused is first sent all that was waiting, in order and
  with any Missed, and nothing follows the Error. One who goes on sending, or closes just the sending
  side, may be reset before it has all arrived.

## Keeping up

A student who reads each frame as it comes normally misses nothing, whatever the others do.

The broker keeps a *queue* for each student, of what it has yet to send them. A student is *stalled*
when nothing can be sent, because their connection is full or they've sent only part of a frame. Slices
are only dropped for a student who has stalled, once the queue passes about 4 MB, and a Missed then says
how many.

If the broker itself has too much to do, it drops nothing. It takes sweeps from the receiver more
slowly, and goes on sending while it sums them.

But the broker never waits for a full connection, since it can't tell a student who's reading from one
who has stopped. So a rush of sweeps can cost even a prompt reader some slices, if it makes 4 MB of them
faster than the network carries them. They're counted as missed. A rush comes about in two ways:

- The receiver sends many sweeps at once.
- The broker has fallen behind, and then catches up because it has less to do. That can happen when
  students who don't read leave, or as their connections fill.

For example, one reader asked for the largest Comparisons, with a receive buffer of only 64 KB, while 99
others made the same request and stopped reading. She missed 2 of 60 at 20 sweeps a second, and 11 of
200 at 100 a second. When the others' requests were all different, she missed none until they left.

## Limits to know about

- A Restart waits while its student is behind with reading, doesn't clear a spoiled reference, and is
  forgotten if the student connects again.
- A Comparison doesn't say that it reached the limit of 65,535 references, so its references may cover
  only the start of a long average.
- A dish that vanishes from the network without closing its connection is called live for about three
  minutes, and a laptop that vanishes can hold its place for far longer, up to about half an hour.
- A student who loses the connection loses the unfinished average too, unless somebody else shares it.
- The sample student labels its rows to the nearest kilohertz, and takes an IPv6 address only without
  brackets, as in `::1:7000`.

## What's proved, and what's tested

Stet's compiler proves the first list below for every possible input, and `stet prove --thorough` checks
that. The second list is only tested on examples, by `stet test --thorough --scripts`.

Here a slice means a Slice or a Comparison. "Before", "after" and "latest" go by the order in which the
broker reads frames. So a sweep that's still on its way, or waiting to be read, counts as coming after a
Restart that's read first.

### Proved

**The sums are exact.**
- A slice is made of the latest sweeps, just as many as were asked for, and covers the whole range.
- Each value is the exact sum and count of the unflagged readings in its part of the range. How loud a
  flagged reading was makes no difference.
- While the request and the tuning stay the same, no sweep is skipped or used twice, apart from those
  that the student gives up by a Restart.
- A slice is queued just when the request is live and its last sweep has been added.

**Every sweep reaches everyone's sums,** unless the dish goes off the air first.
- The broker adds a sweep to the sums in short turns, so that it can send in between. Each turn makes
  progress, and nothing that happens between turns undoes it, so the turns come to an end.
- The next sweep isn't taken until this one is in everyone's sums.

**A Comparison has the right references.**
- It names just the references that its sweeps are matched with, up to the limit of 65,535.
- Each reference sum and count is exactly that of the unflagged readings in those references.
- A reference is accepted just when a sweep would be, and its arrival changes nobody's sums or queue.

**Tunings are never mixed.**
- All of a slice's sweeps and references come from one tuning.
- A retuning starts every sum again, and changes nobody's request.

**A Restart leaves the earlier sweeps behind.**
- It empties the student's sums, and leaves their request as it was.
- Slices that were waiting are still queued, or counted as missed.
- No slice that's queued for that student afterwards has a sweep from before the Restart, whatever they
  go on to ask for.

**Students are told how their requests stand.**
- After an accepted request or a Restart, the last thing in the student's queue is a Status that says
  so. That's true for every student after a retuning, and when the dish goes off the air.
- A Status says "outside" just when some of the range is outside the band.

**Students share sums without disturbing each other.**
- Students with identical requests share one set of sums if neither has restarted under this tuning, or
  if their slices begin at the same sweeps. Repeating a request keeps its sums.
- A student who joins, leaves, restarts, changes their request or is sent their queue changes nobody
  else's sums or queue.
- No sums are kept that nobody wants.

**A slow student's queue is limited, and what it loses is counted.**
- A queue never holds more than 4 MB of frames. Three of the largest Slices fit, or one of the largest
  Comparisons.
- Nothing is dropped until the broker reckons that the queue would take over 4 MB of memory. Small
  slices take far more room in memory than they do as frames.
- Each slice that's dropped is counted, and the latest Status is kept.
- Before it takes a sweep, the broker checks that every student who isn't marked as stalled has room for
  one more slice. A student who has room misses none.
- That check never holds up the receiver for a student who's marked as stalled, or whose queue is empty.
- When a student's frame is refused, their queue is handed on for sending before the Error is.

**Only the receiver controls the feed.**
- A connection only becomes the receiver if its token was accepted.
- Once it has been replaced, it can never tune, publish or take the dish off the air. No connection is
  mistaken for an earlier one.
- Each Tune, Sweep and Reference that's read from the receiver is acted on once, unchanged.

**The class leaves room for the receiver.**
- The limit on students is the most, up to 100, that leaves eight connections free, and memory for two
  receivers.
- Unless memory is running short, a student gets a place just when the class is under that limit,
  whatever they ask for.
- A client that's turned away for want of a connection is sent error 3, though in a flood Stet's
  networking library may just reset it.

**Frames match the table above.**
- Every field that's read or written is in its place, with its whole value. A Compare's slices are
  written as Comparisons, and a Subscribe's as Slices.
- Every well-formed Subscribe, Compare, Restart, Tune, Sweep and Reference can be decoded.
- A Subscribe, Compare or Tune is found to be malformed just when its size is wrong. Only one of the
  right size is blamed on its numbers.

**No index is out of range, and no sum overflows,** short of a counter reaching 2^56. Three things are
checked as the broker runs, and would stop it if they were false:
- A student has missed fewer than 2^56 slices.
- A student who's being served hasn't already left.
- No request, Restart, sweep or reference is acted on while a sweep is still being summed.

### Only tested

The proofs of what a student is sent stop at the queue, and at the bytes of each frame. They trust
Stet's networking library and its check of a token. So these are only tested:

- A connection that's waiting is woken when there's something for it to do, and a student's Missed and
  queued frames are written in order.
- Every request and Restart that's read is acted on. Each gets a Status of its own, as does each
  retuning.
- When Restarts have left a new request a choice of sums, it joins the ones that NOTES.md says.
- A student leaves the feed on closing the connection, or just its sending side.
- A student who reads slowly, or not at all, stays connected, takes no more memory as time passes,
  doesn't delay the receiver, and holds up a shutdown for under four seconds.
- A student is marked as stalled just while the connection is full or a frame is unfinished, so one who
  reads promptly misses nothing beside those who don't.
- Each fault gets the right error, beyond what's proved about frames.
- Frames that are too large are refused, and those that take over a minute end the connection.
- The right token is accepted, and is never sent back or logged. The broker doesn't start with one
  that's too long to sign in with.
- The receiver gets in past connections that are silent, stalled or refused.
- The limit on students comes from the machine's real memory and open files. A class that stops reading
  fits in memory, even with the largest Comparisons, and a longer run of references takes no more.
- The sample student finds the line, or says why it can't compare. It restarts at Enter whenever it's in
  the foreground, and draws every slice even with its input closed. Both samples stop at Ctrl-C, and say
  why if they're refused.

The tests compare the broker with a plain model, and run it on a simulated network. The scripts in test/
run the built program with 100 students and 65,536 channels, with only 256 MB, with every connection
taken, and with one prompt reader among 99 who don't read. Two more take minutes, and are run by hand:
slow/largest_sum.py makes the largest sums that the limits allow, and slow/stalled_class.py has a class
read nothing for four minutes. No test has a laptop vanish, which is left to TCP to report.

## Speed and memory

With 65,536 channels, one core took about 200 sweeps a second for twenty different requests at full
resolution, and about 1,500 for twenty identical ones, each combining 1,000 sweeps. Students who
restart at different sweeps cost as much as different requests. With 99 students at full resolution
who had all stopped reading, it used 660 MB. With 100 who had asked for the largest Comparisons and
fallen behind, it used about 1.1 GB.
