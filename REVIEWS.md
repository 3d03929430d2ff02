# Reviews

## 2027-01-08, at c7ac367
No bug found. The gaps below are in the rules as written, and are for the owner to decide.

### What was tried
- `report`, `trips` and `trips --first` against a separate model, on 4,000 generated recordings, from files and
  pipes. They had times at each limit, ties, gaps, cut scans, the years 1970 and 9999, sizes around those of a
  block and a batch, and names such as `scan`, `#x` and `INCOMPLETE`. Every answer matched, and every whole
  recording's relevant bits came back through `changes` and `replay`.
- A recording cut at every byte, 3,000 damaged inputs, the same content twice, and odd options. Nothing panicked.
- Links, a named pipe, a pipe that gives a byte at a time, a full disk, signals, and the program piped into itself.
  A file that was cut, extended, removed, renamed over or written over during a run.
- A million breakers that trip together, a million trips waiting behind one, a million gaps, 20 MB of noise and
  a name of 50 MB. The slowest run took 2 s.

### For the owner to decide
Each was seen in the built program, with exit code 0. The worst are first.

1. **Should a file that's written over be noticed, even if both recordings start at the same time?** NOTES.md
   allows for "an edit" that keeps that time, but two substations' hourly recordings could share it too. Take two
   of 180,000 scans, 20 ms apart from 09:00. In `w`, ALDER-1 stays closed, and ALDER-2's link drops or returns
   every ten scans. `w2` has BIRCH-1, which opens at 09:50, and BIRCH-2. Then
   `breakers report w | (sleep 1; cp w2 w; cat)` prints `ALDER-1  OPENED`, which is in neither recording, and
   counts 3,686 of the 9,000 losses. There's no INCOMPLETE. `trips --first` names the wrong breaker in the same way.
2. **Should FIRST TO TRIP warn when another breaker may have gone earlier?** It follows its ticket, but is meant
   to be copied by itself, and to point to the fault. With both breakers closed at first, each of these gives a
   plain `B tripped first`:
   - A is moving at 100 ms, B is open at 200 ms, and A is open at 300 ms. So A left closed before B did.
     It's the same if both began to move in one scan.
   - A is unreliable at 100 ms and open at 200 ms, and B is open at 300 ms. A isn't mentioned in the section.
   - There's an hour's gap, and B opens in the second scan after it.
3. **Should a breaker be LOCKED OUT if it opens again more than `--reset` after it reclosed?** It's open at 1 s,
   closed at 2, 11, 21 and 31 s, and open at 41, 51 and 61 s. That gives `2 openings, seen open for 21s: LOCKED OUT`, though
   39 s lay between the closing and the next opening. No scan showed that it had held. This needs sparse scans.
4. **Should a lockout still be shown once the breaker is closed by hand?** It's open at 1 s, closed at 2 s, open
   from 3 s, and closed from 70 s to 100 s. That gives `restored`, and `locked out 0`.
5. **Should spares be listed somewhere?** A breaker that tripped just before the recording began is taken for one,
   as is one that reads unreliable and then open. Both stay open, and NEEDS ATTENTION says `None seen.`
6. **Should `replay` replace a file without being told to?** `cat list | breakers replay - -o list` loses the list
   and its comments, and `breakers changes x | breakers replay - -o x` loses the recording's upper bits.

The owner has already settled the rules behind these, but before `trips` was added:
- A list that's cut between two lines of one scan can turn a tie into `A tripped first`.
- A breaker that reads closed, no bits, open, no bits and closed leaves no trace in `trips`.
- Nor does one that's stuck moving for 13 s, with its link dropping about once a second, and then reads closed.

NOTES.md's question about ties under FIRST TO TRIP is still open. The program does what it describes.

### What's called proved
README.md said that each trip is proved to get one line, and to be marked "order unknown" exactly if it's tied.
In a scratch copy, the claims of src/trip_report.stet were still proved after each of these slips: leaving out an
untied lockout's line, leaving out the trips that a gap ends, giving every trip the first breaker's name, and
ending every line with "(order unknown)". The committed program does none of that. README.md now says that the
lines under TRIPS are only tested, apart from a tie's mark.
