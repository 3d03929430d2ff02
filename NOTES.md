# Notes

## Open questions
None.

## Rules that must always hold
1. An unreliable reading never counts as a breaker operating.
2. Changes first seen in the same scan are never presented as having a known order.
3. Replaying the extracted changes reproduces every scan's relevant bits exactly.
4. No opening, reclosure, stall or communication loss that the scans show is left out of the timeline,
   and the bits that don't matter never add one.
5. A breaker's last trustworthy state is what its latest trustworthy reading said, at that time.
6. Every gap is shown, once and in its place, and nothing else is called a gap.
7. No closing is called automatic because of an opening that was first seen just after a gap.
8. `trips` sums up that same timeline, and every opening that `report` counts is in exactly one trip.
9. No trip is called restored or locked out unless trustworthy readings, with no gap, show that from its
   first opening on.
10. No breaker that needs attention is left off the list.
11. FIRST TO TRIP gives a place, as first or next, only to a breaker with a trip under TRIPS that began at the
    time given. It leaves out no breaker that stirred as early as the first.
12. `--first` changes nothing outside its own section.
13. A recording that stops inside a scan, whose times go back, or that can't be read to its end is never
    passed off as a whole one, and nor is its list of changes. Nothing in an answer comes from the scan just
    before one whose time is refused.
14. No answer mixes two recordings whose names or first times differ, or two lists whose first scans do.

## Other rules
### Readings and events
- A byte with none, or several, of open, closed and moving is reported as contradictory, unless it's unreliable.
  That includes "closed and moving", since this grid has its own bit for moving.
- A reading that can't be trusted ends the reclosing window and any movement. So a stuck breaker can be counted
  as stalling twice, or never if its link drops every second. A breaker that's in another state afterwards has
  "changed unseen", which isn't an opening or a closing, and begins no trip.
- A breaker that's unreliable, then contradictory, then unreliable again has lost communication twice.
- The first scan is a starting point. A breaker that's open there hasn't been seen to open, so its closing
  isn't a reclosure. One that's moving, unreliable or contradictory there is reported.
- The start of a movement is an event of its own, so two breakers that began to move in the same scan are shown
  together, even if one finishes first. A movement whose start wasn't seen, or that ends where it began, isn't
  an operation.
- The events of one scan are listed in the order of the file's names, which says nothing about time.
- Durations, and a state's "since", go by the first scan that showed a reading. So they're only as exact
  as the scans are frequent.
- Two scans may have the same time, and then the file gives their order. So trips that began in those two aren't
  "(order unknown)", and under FIRST TO TRIP the second is "0s later".
- A count before a noun has commas, as in "1,200 openings", and one in the column of totals has none.

### Gaps
- A gap's line comes after all that the earlier scan prints, and before the later scan's heading. It isn't
  an event, so it gives a quiet scan no heading, and doesn't count towards "(order unknown)".
- A timeline with a gap never says "Nothing happened." If there's no trip, TRIPS still has each gap's line, and
  then "None seen." The totals of `report` have a line for gaps only if there is one, and those of `trips` never do.
- An opening that's first seen just after a gap has no time even if the movement began before the gap, or the gap
  is so short that the closing has to be within the window. A breaker that's still moving after the gap, and open
  in a later scan, does start the window.
- A trip that began in a gap is timed from the scan that first showed the opening. It can have STAYED OPEN
  or be LOCKED OUT, but is never restored automatically.
- The time of a scan that's damaged or cut short makes no gap.

### Trips
- A breaker has held only once a scan shows it still closed, `--reset` or more after the first scan of that
  run of closed readings. So an opening in the very scan that would have shown that is in the same trip, and a
  movement that goes back to closed starts the time again.
- A breaker that locks out, and is then closed by hand and holds, is `restored`, since only the trip's last scan
  decides the outcome.
- Another trip of the first breaker makes no tie for next, even if it began in the next breaker's scan.
- Under FIRST TO TRIP, "(began in a gap)" follows any "(order unknown)".
- The stir that led to a trip is its breaker's latest, up to the trip's first scan. Stirs are compared by scan
  and not by time, and a gap makes no difference to them.

### Files
- Neither a recording nor a list ends with a count or a checksum. So a file that's cut exactly between two scans
  is a shorter recording, and a list that's cut between two lines is replayed without the rest of its last scan's
  changes.
- A scan's time has to be in the years 1970 to 9999. Nothing is read after a time that's refused.
- The size at which a growing file is read is taken once the bytes by which it's known have been fetched. But
  standard input that's partly read, or open for writing too, is read to wherever its end then is.
- A list's first scan is compared as text, with any comments above the second. So editing one of those during
  a replay is a read that fails.
- In a list of changes, empty lines and lines whose first character is `#` are skipped. Times have exactly three
  decimals and a Z, and `blank` stands for no bits. A breaker can't be in one scan twice. The last line
  needs its newline, since a list without one may have been cut inside a word.
- `replay` writes the upper four bits as zeros. It replaces its output without asking, but only if the whole list
  is valid. It never replaces a list that it was given by name or as its standard input, other than through a pipe.
  Output to a pipe can't be taken back, so there a list that's refused leaves a recording that's cut short.
