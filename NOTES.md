# Notes

## Open questions
- **Is a range that's only partly inside the tuning "outside" it?** We say yes. The student is told
  so, and gets no slices, since a slice with part of its range missing could pass for a whole one.
- **Who may publish?** SPEC.md doesn't say. We ask the receiver for a token, so that a student can't
  feed the class made-up sweeps. Students need none.
- **Can a reading be negative, as in dBm?** We say no. Only linear power can be summed, so a reading
  is an unsigned 32-bit number.

## Rules that must always hold
1. A reading that's flagged as interference never changes a value or a count that I'm sent.
2. Each value is the exact sum of the clean readings in its part of my range, over exactly as many
   sweeps as I asked for, and its count says exactly how many those were.
3. No slice of mine mixes sweeps from before and after a retuning.
4. When the tuning doesn't cover my range, I'm told so, and get no slices until it does.
5. Those of us who ask for the same thing share one set of sums, and nobody else's coming, going or
   slowness changes what I get.
6. I never lose a slice without being told.
7. Only the club's receiver can tune the feed or publish to it.

## Other rules
