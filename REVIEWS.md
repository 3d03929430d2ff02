# Reviews

Nothing below is still open. The three bugs are fixed, and README.md has the owner's rules for a torn scan, a file
that's written over and a breaker that may have gone earlier. The other questions are settled as the program has them.

## 2027-01-08, a second review, at e23a71b
Three bugs, all in how files are read, and each with exit code 0 and no warning. No wrong answer was found for a
sound recording that stays as it is.

### Bugs
1. **A recording that's written over while its names are being read blames the wrong breaker,** even though the
   two recordings start at different times.

       first() { echo "scan 2027-01-07T$2:00:00.000Z"; seq -f "  $1-%06.0f closed" 999999 -1 0; }
       { first ALDER 09; echo 'scan 2027-01-07T09:00:00.020Z'; } | breakers replay - -o old
       { first BIRCH 10; printf 'scan 2027-01-07T10:00:00.020Z\n  BIRCH-999999 open\n'; } | breakers replay - -o new
       cp old w; breakers trips w --first & sleep 0.03; kill -STOP $!; cp new w; kill -CONT $!; wait $!

   - Right: exit code 2, since NOTES.md says that a read fails if "another recording is written over it". Its
     exception, which is the first review's question 1, is only for one with the same start time.
   - Seen, in 20 runs of 20: `ALDER-999999 tripped first, at 2027-01-07T10:00:00.020Z`. That's in neither
     recording. `report` and `changes` show the same false opening.
   - The pause only makes it repeatable. With none, a `cp` early in the run did it in 4 runs of 60, once with
     20,000 breakers. With `breakers report - <> w`, a `cp` long after the names also gave a false OPENED.
2. **`replay` joins two lists if one is written over the other during the run.** `nine` and `ten` are the lists of
   two quiet recordings of 180,000 scans, 20 ms apart. From 09:00, A is closed and B open. From 10:00, A is open
   and B closed.

       cp nine list; breakers replay list -o /dev/stdout | (sleep 1; cp ten list; cat) > out

   - Right: a read that fails, as for a recording, or for a list that shrinks. NOTES.md's line on this doesn't
     name lists, but by its rule 3 a replay has to give each scan's own bits.
   - Seen, in 5 runs of 5: `out` is a whole recording that jumps from 09:02 to 10:02. It has A closed and B open
     until 10:59, which is the opposite of what they were.
   - With `-o out`, it's saved too, if the list is written over by `dd conv=notrunc`. There a `cp` was noticed in
     20 runs of 20.
3. **`replay` can still replace a list that it was given as `< list`.** This is minor, since it takes a script
   that has read a line first. `<> list` does it too.

       cp examples/storm.txt list; { read -r title; breakers replay - -o list; } < list

   - Right: `--out is the input`, and exit code 2. NOTES.md says that it "never replaces" such a list.
   - Seen: `list` is now a recording, and its comments are lost.

### For the owner to decide
Each follows the rules as written, and was seen in the built program. The worst are first.

1. **Should the last scan before a bad time be believed?** It's often the damaged one. Both of these give exit
   code 1, but INCOMPLETE blames the next scan, so the false lines look sound.
   - A recorder stops inside a scan, and then goes on with whole scans. A, B and C are always closed, and D open.
     Scan 2 stops after A's byte, and the next is at 2027-01-07T09:00:01.025Z. That gives `B tripped first`.
     Of 500 such cuts in a quiet recording of 200 breakers, about 5% of them spares, 463 showed a false OPENED.
   - One wrong bit puts a scan's time 50 days ahead. That gives a false gap, and a false STALLED for a breaker
     that had just begun to move.
2. **Should `trips` mention a breaker that was already moving when the recording began?** A reads moving in the
   first scan, open at 20 ms and closed at 500 ms. B is open at 200 ms. A is nowhere in the output, which says
   `B tripped first`. A recorder that's started by the disturbance could often give this.
3. **Should `trips` mention a movement that ends where it began?** Closed, moving for 300 ms, and closed leaves no
   trace there. A reclosure onto a fault that no scan shows closed gives STAYED OPEN, and `locked out 0`.
4. **Should one unreliable scan hide a lockout?** A breaker is open at 1 s, closed at 2 s, and open from 3 s to
   60 s. One unreliable reading at 2.5 s, or at 5 s, gives `locked out 0`. It does still need attention.
5. **Should an indented comment in a list be skipped?** In the first scan, an indented `#B open` adds a breaker
   named `#B`.

### What else was tried
These all gave the right answer, or a clear refusal.
- A recording of 4.6 GB with openings near 2 GiB and 4 GiB, 30 million scans, and a million names in no order.
  Each came back exactly through `changes` and `replay`, in 6 s at worst.
- Pipes that don't block, a socket that's reset between two scans, closed standard streams, standard input that's
  partly read, and odd values of `STET_CORES`.
- 25 ways to write a duration, and the largest limits that are allowed, on a recording from 1970 to 9999.
- Lists with CR LF or a byte-order mark, odd output paths and descriptors, and two replays to one file at once.

## 2027-01-08, at c7ac367
No bug found. The gaps below are in the rules as written, and are for the owner to decide.

### What was tried
- `report`, `trips` and `trips --first` against a separate model, on 4,000 generated recordings, from files and
  pipes. They had times at each limit, ties, gaps, cut scans, the years 1970 and 9999, sizes around those of a
  block and a batch, and names such as `scan`, `#x` and `INCOMPLETE`. Every answer matched, and every whole
  recording's relevant bits came back through `changes` and `replay`.
- A recording cut at every byte, 3,000 damaged inputs, the same content twice, and odd options. Nothing panicked.
- Links, a named pipe, a pipe that gives a byte at a time, a full disk, signals, and the program piped into itself.
  A file that was cut, extended, removed, renamed over or written over during a run.
- A million breakers that trip together, a million trips waiting behind one, a million gaps, 20 MB of noise and
  a name of 50 MB. The slowest run took 2 s.

### For the owner to decide
Each was seen in the built program, with exit code 0. The worst are first.

1. **Should a file that's written over be noticed, even if both recordings start at the same time?** NOTES.md
   allows for "an edit" that keeps that time, but two substations' hourly recordings could share it too. Take two
   of 180,000 scans, 20 ms apart from 09:00. In `w`, ALDER-1 stays closed, and ALDER-2's link drops or returns
   every ten scans. `w2` has BIRCH-1, which opens at 09:50, and BIRCH-2. Then
   `breakers report w | (sleep 1; cp w2 w; cat)` prints `ALDER-1  OPENED`, which is in neither recording, and
   counts 3,686 of the 9,000 losses. There's no INCOMPLETE. `trips --first` names the wrong breaker in the same way.
2. **Should FIRST TO TRIP warn when another breaker may have gone earlier?** It follows its ticket, but is meant
   to be copied by itself, and to point to the fault. With both breakers closed at first, each of these gives a
   plain `B tripped first`:
   - A is moving at 100 ms, B is open at 200 ms, and A is open at 300 ms. So A left closed before B did.
     It's the same if both began to move in one scan.
   - A is unreliable at 100 ms and open at 200 ms, and B is open at 300 ms. A isn't mentioned in the section.
   - There's an hour's gap, and B opens in the second scan after it.
3. **Should a breaker be LOCKED OUT if it opens again more than `--reset` after it reclosed?** It's open at 1 s,
   closed at 2, 11, 21 and 31 s, and open at 41, 51 and 61 s. That gives `2 openings, seen open for 21s: LOCKED OUT`, though
   39 s lay between the closing and the next opening. No scan showed that it had held. This needs sparse scans.
4. **Should a lockout still be shown once the breaker is closed by hand?** It's open at 1 s, closed at 2 s, open
   from 3 s, and closed from 70 s to 100 s. That gives `restored`, and `locked out 0`.
5. **Should spares be listed somewhere?** A breaker that tripped just before the recording began is taken for one,
   as is one that reads unreliable and then open. Both stay open, and NEEDS ATTENTION says `None seen.`
6. **Should `replay` replace a file without being told to?** `cat list | breakers replay - -o list` loses the list
   and its comments, and `breakers changes x | breakers replay - -o x` loses the recording's upper bits.

The owner has already settled the rules behind these, but before `trips` was added:
- A list that's cut between two lines of one scan can turn a tie into `A tripped first`.
- A breaker that reads closed, no bits, open, no bits and closed leaves no trace in `trips`.
- Nor does one that's stuck moving for 13 s, with its link dropping about once a second, and then reads closed.

NOTES.md's question about ties under FIRST TO TRIP is still open. The program does what it describes.

### What's called proved
README.md said that each trip is proved to get one line, and to be marked "order unknown" exactly if it's tied.
In a scratch copy, the claims of src/trip_report.stet were still proved after each of these slips: leaving out an
untied lockout's line, leaving out the trips that a gap ends, giving every trip the first breaker's name, and
ending every line with "(order unknown)". The committed program does none of that. README.md now says that the
lines under TRIPS are only tested, apart from a tie's mark.
