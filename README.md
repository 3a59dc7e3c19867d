# Shared Radio Spectrum Feed

A broker that gives each student a chosen slice of one radio dish's spectrum, at their own
resolution and averaging time. The receiver publishes sweeps over TCP. Each student asks for a range,
a channel width and a number of sweeps, and gets an exact sum and a count of clean readings for every
value. Divide one by the other for the average. Nothing is saved.

## Running it

    stet build
    TOKEN=$(python3 -c 'import secrets; print(secrets.token_hex(16))')
    RECEIVER_TOKENS=dish:$TOKEN tmp/main --listen 127.0.0.1:7000 &

The broker exits with code 2 if a token is longer than 255 bytes, which is all that Sign in can carry.

Listen on `0.0.0.0:7000` to let the club's laptops in. Nothing is encrypted, so keep it to a network
that you trust. Once it's listening, try it with a pretend dish, and look at the hydrogen line in
steps of 50 kHz, 20 sweeps at a time:

    python3 examples/receiver.py 127.0.0.1:7000 $TOKEN &
    python3 examples/student.py 127.0.0.1:7000 1420000000 1420800000 50000 20

Both use examples/feed.py, a small client to build on.

### Starting an average again

If the dish was nudged, or somebody walked in front of it, press Enter in student.py. It sends a
Restart, prints the Status that answers it, and then draws slices of just the sweeps that came later.
Nobody else's average changes. In a program of your own, call `restart()` on feed.py's `Client`.
Enter works whenever student.py is in the foreground, and in the background it just goes on drawing.

### Finding the line under a ripple

A real receiver's response has a ripple that's stronger than the line. With `--switch`, the pretend
dish has one too, and alternates ten references with ten sweeps. It takes over from the first one:

    python3 examples/receiver.py 127.0.0.1:7000 $TOKEN --switch &
    python3 examples/student.py 127.0.0.1:7000 1420000000 1420800000 50000 30

The line is at 1420.406 MHz, but all you can see is the ripple:

    1420.100 MHz    615 clean  ######## 383
    1420.150 MHz    641 clean  ############# 628
    1420.200 MHz    624 clean  ############################# 1367
    1420.250 MHz    614 clean  ######################################## 1864
    1420.300 MHz    649 clean  ######################### 1176
    1420.350 MHz    611 clean  ########## 477
    1420.400 MHz    614 clean  ################### 888
    1420.450 MHz    648 clean  ##################################### 1712
    1420.500 MHz    617 clean  #################################### 1672
    1420.550 MHz    609 clean  ######################## 1122
    1420.600 MHz    651 clean  ######## 376
    1420.650 MHz    624 clean  ############## 657

With `--compare`, each bar is the value's average divided by its reference's, minus 1. The ripple is
in both, so it cancels, and the line is left:

    python3 examples/student.py 127.0.0.1:7000 1420000000 1420800000 50000 30 --compare

    1420.100 MHz  +0.05 ####
    1420.150 MHz  +0.01 #
    1420.200 MHz  +0.01 #
    1420.250 MHz  +0.10 ##########
    1420.300 MHz  +0.18 #################
    1420.350 MHz  +0.26 ########################
    1420.400 MHz  +0.43 ########################################
    1420.450 MHz  +0.22 #####################
    1420.500 MHz  +0.12 ###########
    1420.550 MHz  +0.08 #######
    1420.600 MHz  +0.02 ##
    1420.650 MHz  +0.09 #########

## The protocol

A frame is a u32 size, and then that many bytes: a u8 type and its fields. Numbers are unsigned and
big-endian. Frequencies are in hertz, up to 3 THz, and a range includes `low` but not `high`. The
first frame, Subscribe, Compare or Sign in, makes a connection a student's or the receiver's.

| Type | Frame | From | Fields |
|-|-|-|-|
| 0x01 | Subscribe | a student | a *request*: u64 low, u64 high, u64 width, u16 sweeps |
| 0x02 | Sign in | the receiver | the token, up to 255 bytes |
| 0x03 | Tune | the receiver | a *band*: u64 low, u64 high, u32 channels (1 to 65,536) |
| 0x04 | Sweep | the receiver | for each channel, lowest first: u32 power, u8 flag (0 clean, 1 interference) |
| 0x05 | Reference | the receiver | as in Sweep |
| 0x06 | Compare | a student | a request, as in Subscribe |
| 0x07 | Restart | a student | none |
| 0x81 | Status | the broker | the request, u8 coverage, and unless off the air, u64 tuning number and the band |
| 0x82 | Slice | the broker | the request, u64 tuning number, u64 first sweep, and for each value: u64 sum, u32 count |
| 0x83 | Missed | the broker | u64 number of slices dropped |
| 0x84 | Signed in | the broker | none |
| 0x85 | Comparison | the broker | the request, u64 tuning number, u64 first sweep, u64 first reference, u16 number of references, and for each value: u64 sum, u32 count, u64 reference sum, u32 reference count |
| 0xff | Error | the broker | u8 code, and a reason in UTF-8. The connection then closes |

- **Requests.** The range has to be a whole number of widths, with one value for each. A connection
  has one request at a time, and a new Subscribe or Compare replaces it. Close the connection to
  leave.
- **Values.** The band is divided into equal channels, and each goes whole to the value that its
  middle falls in. A count of 0 means that every reading there was flagged.
- **Status** answers each request and each Restart, and follows each change of tuning. Its coverage is
  0 for off the air, 1 for live, 2 if any of the range is outside the band, and 3 if the width is finer
  than the band's channels. Slices only come while it's 1, but the request stands, and is tried again
  at each retuning.
- **Retuning** drops unfinished sums. Tunings are numbered from 1, and each one's sweeps from 0.
- **References** are taken while the dish looks away or at a load. Each tuning's are numbered from 0,
  apart from its sweeps. A reference completes nothing, drops no sums and sends nobody anything. A
  *run* is one or more references with no sweep between them, and each sweep is matched with the
  latest run before it. A retuning, or going off the air, forgets every run.
- **Comparisons.** Compare works as Subscribe does, but gets a Comparison in place of each Slice. Its
  references are the runs that its sweeps are matched with, each taken once, even if one came before
  the request. They're summed just as sweeps are. If there are none, every reference field is 0.
  A Comparison has 65,535 references at most. Only the first 65,535 of a run count, and a run that
  would take a Comparison past the limit is left out of it whole, as are all later runs.
- **Restart** starts the student's average again from the next sweep, and the request stands. Slices
  that were already waiting arrive before its Status. After that Status, no slice has a sweep from
  before the Restart, even for a new request, though a Comparison may have a run from before it. The
  slice that was given up isn't sent or counted as missed. Sweeps keep their numbers, so the next
  slice's first sweep shows where the new average began. While the request isn't live, there's no
  average to start again, but a Status still answers.
- **Sharing.** A student whose request is identical to another's joins the sums that are under way,
  so the first slice may include sweeps from before the request. A Compare and a Subscribe are
  never identical. A student who restarts leaves the shared sums, and the others carry on with them.
- **Missed.** When about 4 MB is waiting for a student, the broker drops it, apart from the latest
  Status, and says how many slices that was, counting each Comparison as one. Three of the largest
  Slices fit, or one of the largest Comparisons, which takes just over 2 MB in memory. That's besides
  what's already being sent. A student is never disconnected for reading slowly, or for not reading,
  so a program that has hung keeps its place until its connection ends.
- **Keeping up.** Slices are only dropped for a student whose connection has filled, or who has sent
  part of a frame. If the broker has too much to do, it takes sweeps more slowly, and goes on sending as
  it sums them. But it never waits for a student, so there's one limit for a prompt reader: sweeps that
  come in a rush can make 4 MB of slices faster than the reader's network carries them. That happens if
  the receiver sends many at once, or if the broker has fallen behind and its load then drops. Students
  who don't read can cause such a drop, as their connections fill or when they leave. With a 64 KB
  receive buffer and the largest Comparisons, a reader missed 2 of 60 at 20 sweeps a second, and 11 of
  200 at 100 a second, as 99 others with her own request stalled. She missed none when their requests
  were all different, until they left.
- **Errors** are 1 malformed frame, 2 bad request, 3 full (100 students, or fewer on a small machine),
  4 bad token, 5 not allowed on this connection, 6 replaced by another receiver, 7 bad tuning and
  8 bad sweep or reference. A student who's refused is first sent all that was waiting, in order and
  with any Missed, and nothing follows the Error. One who goes on sending, or closes just the sending
  side, may be reset before it has all arrived.

## Limits to know about

- A Restart waits while its student is behind with reading, doesn't clear a spoiled reference, and is
  forgotten if the student connects again.
- A Comparison doesn't say that it reached the limit of 65,535 references, so its references may cover
  only the start of a long average.
- A dish that vanishes from the network without closing its connection is called live for about three
  minutes, and a laptop that vanishes can hold its place for far longer, up to about half an hour.
- A student who loses the connection loses the unfinished average too, unless somebody else shares it.
- The sample student labels its rows to the nearest kilohertz, and takes an IPv6 address only without
  brackets, as in `::1:7000`.

## What's proved, and what's tested

Here a slice means a Slice or a Comparison, and a student's *queue* is what the broker has yet to send
them. "Before", "after" and "latest" go by the order in which the broker reads frames. So a sweep that's
still on its way, or waiting to be read, counts as coming after a Restart that's read first.

Proved, for every input:

- **Sums.** A slice that's queued for a student is made of the latest sweeps, just as many as were
  asked for. While the request and the tuning stand, no sweep is skipped or used twice, apart from
  those that the student gives up by a Restart. The values cover the whole range. Each is the exact sum
  and count of the unflagged readings in its part, and how loud a flagged reading was makes no
  difference. Adding a sweep queues a slice just when the request is live and its sweeps are complete,
  and each sweep is added to everyone's sums before the next is taken.
- **References.** A reference is accepted just when a sweep would be, and changes nobody's sums or
  queue as it arrives. A Comparison names just the references that its sweeps are matched with, up to
  the limit of 65,535 given above. Each reference sum and count is exactly that of the unflagged
  readings in those references.
- **Tunings.** All of a slice's sweeps and references come from one tuning. A retuning starts every
  sum again, and changes nobody's request.
- **Restarts.** A Restart leaves the student's sums empty and their request as it was. Slices that were
  waiting are still queued, or counted as missed. No slice that's queued for them afterwards has a sweep
  from before the Restart, whatever they go on to ask for. Repeating a request keeps its sums.
- **Status.** After an accepted request or a Restart, the student's queue ends with a Status that says
  how the request stands. So does every student's after a retuning, or when the dish goes off the air.
  That each of these gets a Status of its own is only tested. A Status says "outside" just when some of
  the range is outside the band.
- **Sharing.** Students with identical requests share one set of sums if neither has restarted under
  this tuning, or if their slices begin at the same sweeps. A student who joins, leaves, restarts,
  changes their request or is sent their messages changes nobody else's sums or queue. No sums are kept
  that nobody wants.
- **Slow students.** A queue never holds more than 4 MB of frames. Nothing is dropped from it until the
  broker reckons that it would take over 4 MB of memory, which for small slices is far fewer bytes of
  frames. Three of the largest Slices fit, or one of the largest Comparisons. A slice that's dropped is
  counted, and the latest Status is kept. Before it takes a sweep, the broker checks that every student
  who isn't marked as stalled has room for one more slice, and a student who has room misses none. Only
  a student who has something queued, and isn't marked as stalled, can fail that check.
- **Refusals.** Once a student's frame has been refused, their queue is handed on for sending before the
  Error is.
- **The receiver.** Only a connection whose token was accepted becomes the receiver. Once it has been
  replaced, that connection can never tune, publish or take the dish off the air. No connection is
  mistaken for an earlier one.
- **Room.** The limit on students is the most, up to 100, that leaves eight connections free, and
  memory for two receivers. Unless memory is running short, a student gets a place just when the class
  is under that limit.
- **Frames.** Every field that's read or written is where the table above puts it, with its whole
  value. Every well-formed Subscribe, Compare, Restart, Tune, Sweep and Reference can be decoded. A
  Subscribe, Compare or Tune is decoded as malformed just when its size is wrong, and only one of the
  right size is blamed on its numbers. A Compare's slices are written as Comparisons, and a Subscribe's
  as Slices. Each Tune, Sweep and Reference that's read from the receiver is acted on once, unchanged.
  A client that's turned away for want of a connection is sent error 3, though in a flood Stet's
  listener may just reset it.
- **Crashes.** No index is out of range and no sum overflows, short of a counter reaching 2^56. Three
  things are checked at run time, and would stop the broker: that a student has missed fewer slices than
  that, that a student who's being served hasn't already left, and that no request, Restart, sweep or
  reference is acted on partway through summing a sweep.

The proofs of what a student is sent stop at the queue, and at the bytes of each frame. They trust
Stet's listener and its check of a token. These are only tested:

- waking a student's connection, and writing its Missed and its queued frames in order
- that a student who reads slowly, or not at all, stays connected, takes no more memory as time passes,
  doesn't delay the receiver, and holds up a shutdown for under four seconds
- that a student is marked as stalled just while the connection is full or a frame is unfinished, so
  one who reads promptly misses nothing beside those who don't
- that summing a sweep, which is done in turns, comes to an end
- acting on every request and Restart that's read, and leaving the feed when a connection ends or half
  closes
- which sums a new request joins, when Restarts have left it a choice
- which error each fault gets, apart from what's said under Frames
- the limits on a frame's size, and the one-minute limits
- that the right token is accepted, and that it's never sent back or logged
- that the broker doesn't start with a token that's too long to sign in with
- that the limit on students comes from the machine's real memory and open files, and that a class
  which stops reading fits in memory, even with the largest Comparisons
- that a longer run takes no more memory
- that the sample student finds the line, or says why it can't compare, and restarts at Enter
  whenever it's in the foreground, and that it draws every slice even with its input closed
- that the receiver gets in past connections that are silent, stalled or refused

The tests compare the broker with a plain model, run it on a simulated network, and run the built
program with 100 students and 65,536 channels, again with only 256 MB, with every connection taken, and
with one prompt reader among 99 who don't read. slow/largest_sum.py makes the largest sums that the
limits allow, and slow/stalled_class.py has a class read nothing for four minutes. No test has a laptop
vanish, which is left to TCP to report.

With 65,536 channels, one core took about 200 sweeps a second for twenty different requests at full
resolution, and about 1,500 for twenty identical ones, each combining 1,000 sweeps. Students who
restart at different sweeps cost as much as different requests. With 99 students at full resolution
who had all stopped reading, it used 660 MB. With 100 who had asked for the largest Comparisons and
fallen behind, it used about 1.1 GB.
