# Notes

## Open questions
SPEC.md is a brief, so these were decided here. Each is worth a look by the owner.
- **Which bits are which, and what does a file of scans look like?** No layout is given, so the
  program has its own, which README.md describes.
- **What if a byte says none, or several, of open, closed and moving?** It's reported as
  contradictory, and trusted no more than an unreliable reading. That includes "closed and moving".
- **What makes a reclosure automatic, or a movement stalled?** The bits don't say, so time decides:
  closed again within 15 s of an opening, and still moving after 1 s. Both are options.
- **Did a breaker operate if it was closed before a loss of communication, and is open after it?**
  The report says that its state changed unseen, and doesn't count an opening.

## Rules that must always hold
1. An unreliable reading never counts as a breaker operating.
2. Changes first seen in the same scan are never presented as having a known order.
3. Replaying the extracted changes reproduces every scan's relevant bits exactly.
4. No opening, reclosure, stall or communication loss that the scans show is left out, and the bits
   that don't matter never add one.
5. A breaker's last trustworthy state is what its latest trustworthy reading said, at that time.
6. A damaged recording is never passed off as a whole one.
