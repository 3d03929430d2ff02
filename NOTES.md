# Notes

## Open questions
None.

## Rules that must always hold
1. An unreliable reading never counts as a breaker operating.
2. Changes first seen in the same scan are never presented as having a known order.
3. Replaying the extracted changes reproduces every scan's relevant bits exactly.
4. No opening, reclosure, stall or communication loss that the scans show is left out of the timeline,
   which `trips` sums up, and the bits that don't matter never add one.
5. A breaker's last trustworthy state is what its latest trustworthy reading said, at that time.
6. A recording that stops inside a scan, whose times go back, or that can't be read to its end is never
   passed off as a whole one, and nor is its list of changes.
7. Every gap is shown, once and in its place, and nothing else is called a gap.
8. No closing is called automatic because of an opening that was first seen just after a gap.
9. Looking for gaps neither changes nor slows the report of a recording that has none.
10. Every opening that `report` counts is in exactly one trip.
11. No trip is called restored or locked out unless trustworthy readings, with no gap, show that from its
    first opening on.
12. No breaker that needs attention is left off the list.
13. Each breaker that FIRST TO TRIP gives a place, as first or next, has a trip under TRIPS that began at
    the time given.
14. `--first` changes nothing outside its own section.
15. Nothing in an answer comes from the scan just before one whose time is refused.
16. No breaker that stirred as early as the first to trip is left out of FIRST TO TRIP.
17. No answer mixes two recordings whose names or first times differ, or two lists whose first scans do.

## Other rules
- The bits, the file's layout, and the defaults of 1s for a stall and 15s for a reclosure are as README.md
  gives them.
- Neither a recording nor a list ends with a count or a checksum. So a changed status byte is believed, and
  a file that's cut exactly between two scans is a shorter recording. A list that's cut between two lines is
  replayed without the rest of its last scan's changes.
- A byte with none, or several, of open, closed and moving is reported as contradictory, since this grid has
  its own bit for moving. It's trusted no more than an unreliable reading. That includes "closed and moving".
- A breaker that's in one state before a loss of communication, and in another after it, has "changed unseen".
  That isn't counted as an opening or a closing.
- A movement on both sides of a loss of communication is two movements. So a stuck breaker can be counted as
  stalling twice, or never if its link drops every second.
- The events of one scan are listed in the order of the file's names, which says nothing about time.
- The start of a movement is an event of its own, so two breakers that began to move in the same scan
  are shown together, even if one finishes first.
- Durations, and a state's "since", go by the first scan that showed a reading. So they're only as exact
  as the scans are frequent.
- The first scan is a starting point. A breaker that's open there hasn't been seen to open, so its closing
  isn't a reclosure. One that's moving, unreliable or contradictory there is reported.
- A reading that can't be trusted ends the reclosing window, and starts the time for a stall again.
- A movement whose start wasn't seen, or that ends where it began, isn't an operation.
- A breaker that's unreliable, then contradictory, then unreliable again has lost communication twice.
- A gap's line comes after all that the earlier scan prints, and before the later scan's heading. It isn't
  an event, so it gives a quiet scan no heading, and doesn't count towards "(order unknown)". But a timeline
  with a gap never says "Nothing happened." The totals of `report` have their line for gaps only if
  there is one, and those of `trips` never do.
- An opening has no time if the first scan that shows the breaker open follows a gap, even if it began to
  move before the gap, or the gap is so short that the closing has to be within the window. A breaker that's
  still moving after the gap, and open in a later scan, does start the window.
- A gap lies between two scans that were read. The time of a scan that's damaged or cut short makes none.
- A breaker has held only once a scan shows it still closed, `--reset` or more after the first scan of that
  run of closed readings. So an opening in the very scan that would have shown that is in the same trip, and a
  movement that goes back to closed starts the time again.
- A trip's outcome goes by its last scan alone. So a breaker that locks out, and is then closed by hand and
  holds, is `restored`. A stall or a closing that's first seen just after a gap isn't in the trip before it.
- A trip that began in a gap is timed from the scan that first showed the opening. It can have STAYED OPEN
  or be LOCKED OUT, but is never restored automatically.
- A breaker is "seen open" until it has closed, which includes any time that it's moving.
- A breaker that changed unseen to open begins no trip, but needs attention while it's open. A spare that has
  ever read moving or closed, in a trustworthy reading, is no longer taken for a spare.
- Each gap's line is printed in TRIPS even if there's no trip, and "None seen." then follows the last one.
- Two trips whose first scans are different, but have the same time, aren't "(order unknown)". Under FIRST
  TO TRIP, the second is "0s later".
- A tie for first has no line for the next breaker, since that's one of those in the tie.
- Another trip of the first breaker makes no tie for next, even if it began in the next breaker's scan.
- Under FIRST TO TRIP, "(began in a gap)" always ends its line, so it follows any "(order unknown)".
- The stir that led to a trip is its breaker's latest, up to the trip's first scan. Stirs are compared by scan
  and not by time, and a gap makes no difference to them. Their lines are in the order of the file's names.
- A count before a noun has commas, as in "1,200 openings", and one in the column of totals has none.
- Two scans may have the same time, and then the file gives their order. A scan that's older than the one
  before it is damage, and nothing after it is read. Only a whole scan's time can be refused, so the scan
  before a cut one is shown, whatever time the cut one has.
- A file that grows during a run is read as far as it went at the start. That's once the bytes by which it's
  known have been fetched, since an earlier size could be another file's. If it shrinks, that's a read that fails.
  But standard input that's partly read, or open for writing too, is read to wherever its end then is.
- A list's first scan is compared as text, with any comments above the second. So editing one of those during
  a replay is a read that fails.
- In a list of changes, empty lines and lines that start with `#` are skipped. Times have exactly three
  decimals and a Z, and `blank` stands for no bits. A breaker can't be in one scan twice. The last line
  needs its newline, since a list without one may have been cut inside a word.
- `replay` writes the upper four bits as zeros. It replaces its output only if the whole list is valid,
  and never replaces a list that it was given by name or as its standard input, other than through a pipe.
  Output to a pipe can't be taken back, so there a list that's refused leaves a recording that's cut short.
