# Breaker Event Reconstruction

`breakers` reads a recording of substation status scans, finds the few bytes that changed, and prints
what each circuit breaker did: a timeline, and each one's last trustworthy state. It can also sum up each
trip, and list the breakers that need attention.

    stet build -o tmp/breakers
    tmp/breakers replay examples/storm.txt -o tmp/storm.scans   # make a recording of a storm
    tmp/breakers report tmp/storm.scans
    tmp/breakers trips tmp/storm.scans
    tmp/breakers changes tmp/storm.scans

The report begins like this, and [examples/storm.report](examples/storm.report) has all of it.

    TIMELINE
    scan 3, between 2027-01-07T09:00:00.100Z and 2027-01-07T09:00:00.200Z (order unknown)
      ALDER-1  began to move from closed
      BIRCH-1  began to move from closed
      CEDAR-1  COMMUNICATION LOST
      CEDAR-2  COMMUNICATION LOST
    scan 4, between 2027-01-07T09:00:00.200Z and 2027-01-07T09:00:00.300Z
      ALDER-1  OPENED
    scan 6, between 2027-01-07T09:00:00.700Z and 2027-01-07T09:00:00.800Z
      ALDER-1  RECLOSED automatically, 500ms after it opened

| Command | What it does |
|-|-|
| `report SCANS` | Prints the account. A movement has stalled once it has lasted for `--stall` (1s), and a closing within `--reclose` (15s) of an opening is automatic. More than `--gap` (10s) between two scans is a gap. |
| `trips SCANS` | Prints a line for each trip, and the breakers that need attention. It has the options of `report`, and a breaker has held once it has stayed closed for `--reset` (30s). `--first` also names the breaker that tripped first, and the next. |
| `changes SCANS` | Lists every scan's changed bits as text, in the form of [examples/storm.txt](examples/storm.txt). |
| `replay CHANGES -o SCANS` | Turns such a list back into scans. Its first scan names the breakers. |

An input may be `-`, for standard input. The exit code is 1 for damaged input, 2 for a wrong command
line or input that can't be read, and 3 for output that can't be written. If a recording is damaged
partway, or a read fails, the scans before that are still printed, and the report or the list says
INCOMPLETE. `replay` refuses such a list until you remove that line.

## Torn scans, and files that are written over
If a recorder stops inside a scan and then goes on, that shows only in the next scan's time. So where a whole
scan's time goes back or is out of range, the scan before it is left out too. If none is left, nothing is printed.
From a pipe, a scan's lines therefore wait for the next scan, or the end. This can't notice
- a tear after which the next time still looks right, or that isn't followed by a whole scan. The scan before a
  cut one, or before a read that fails, is shown.
- a wrong time in the last scan that doesn't go back, or any but the last of several wrong times that rise.
- a wrong status byte in a scan that's otherwise sound.

If another recording or list is written over the input during a run, the answer is from just one of them. It's
either whole, or stops at a read that fails, with exit code 2. A recording is known by its names and its first
scan's time, and a list by its first scan. A file that only grows is read as far as it went at the start. This
can't notice
- another recording with the same names and first time, or another list with the same first scan.
- a file that's written over and then put back between two checks, or that isn't written from its start.
- a copy that was already under way when the run began.
- anything behind a pipe. Standard input that's partly read, or opened with `<>`, is watched only if its file
  can be opened as /dev/stdin, and isn't noticed to shrink.

## Gaps
A recorder can drop out, so the timeline has a line for each gap, and the totals count them.

    GAP: no scans for 3600s, between 2027-01-07T09:00:00.100Z and 2027-01-07T10:00:00.100Z

An opening that's first seen just after a gap is counted, but its time is unknown. So the closing that follows
it is CLOSED, and never automatic. The reclosing window of any other opening runs on through a gap, as does
the time for a stall.

What's done and undone within a gap can't be seen, so a state's "since" may reach back over one.

## Trips
    TRIPS
      2027-01-07T09:00:01.000Z  ALDER-1  2 openings, seen open for 19.5s: LOCKED OUT

    NEEDS ATTENTION, as of 2027-01-07T09:00:21.000Z
      ALDER-1  open since 2027-01-07T09:00:02.000Z

A trip begins at an OPENED of a breaker that has none under way, and takes in its later openings and closings.
Its last scan is the first to show that the breaker has held, or else the last before a gap, before a reading
that can't be trusted, or of the recording. "Seen open" adds up the time from each opening to its closing, or
to that scan if it has none.

| In the trip's last scan, the breaker | Outcome |
|-|-|
| has held | `restored automatically` if every closing was RECLOSED, and else `restored` |
| is moving, and has stalled | `STALLED` |
| reads open, more than `--reclose` after its latest opening | `LOCKED OUT` after several openings, and else `STAYED OPEN` |
| is in any other state | `unfinished, last seen open`, or `closed` or `moving` |

A trip that was cut short goes on with `, then a gap`, `, then COMMUNICATION LOST` or `, then READING
CONTRADICTORY`. Its line ends with `(began in a gap)` if its first scan follows one, and `(order unknown)` if
another trip began in that scan. The lines are in the order of their first scans, with each gap's line in its
place.

A breaker needs attention if it has ever stalled, or if in the last scan it's moving, can't be trusted, or is
open. The exception is a spare, which is an open breaker whose every trustworthy reading said open. Each line
has the breaker's last trustworthy state, and the number of its stalls if it had any.

`--first` adds a section before the totals. It has the first trip, and the next one of another breaker if there
is one. A line ends with `(began in a gap)` if its trip did. With no trip at all, it says `None seen.`

    FIRST TO TRIP
      ALDER-1 tripped first, at 2027-01-07T09:00:01.000Z
      BIRCH-1 tripped next, 200ms later

Trips that began in the same scan have no known order. So if several breakers could be the first, or the next,
each gets a line, and a tie for first ends the section.

    FIRST TO TRIP
      ALDER-1 tripped first, at 2027-01-07T09:00:01.000Z
      BIRCH-1 was among the next to trip, 200ms later (order unknown)
      CEDAR-1 was among the next to trip, 200ms later (order unknown)

The section ends with a line for each other breaker that stirred as early as the first, even if it has no trip.

      DOGWOOD-1 may have gone earlier; see the timeline

Going by trustworthy readings alone, a breaker *stirs* where it reads moving or open and its reading before said
closed, or reads moving with none before. It gets the line if it stirred in or before the scan of the stir that
led to the first trip, or the earliest such scan in a tie. With no trip, there's no such line. This can't notice a
breaker that was already open at its first trustworthy reading, or that left closed and came back between two of
them. Nor can it notice one that left closed while it couldn't be trusted, and is next trusted after that scan.

## Speed
Every core reads its own part of a file, and compares it 64 bytes at a time. The scans aren't kept.
`STET_CORES=1` limits a run to one core, and a pipe is always read by one. So is standard input that's partly
read, or opened with `<>`.

These times are from a server with four cores, with the file cached and the output sent to a file.
[bench/storm.py](bench/storm.py) writes the first recording. Just reading it on four cores takes 0.13 s.

| Recording | `report` | `trips` | `changes` |
|-|-|-|-|
| An hour's storm: 180,000 scans of 20,000 breakers (3.6 GB) | 0.17 s, 6 MB | 0.17 s, 11 MB | 0.16 s, 7 MB |
| 1,000 scans of a million breakers, with names in no order (1 GB) | 0.3 s, 115 MB | 0.2 s, 115 MB | 0.2 s, 115 MB |
| 1,000 scans of 20,000 breakers, all noise (20 MB) | 1.2 s, 12 MB | 0.6 s, 11 MB | 0.6 s, 9 MB |

A trip's line has to wait for those of the trips that began before it. So while one breaker stays open, `trips`
keeps each later trip, in about 80 bytes, until that one ends.

## A file of scans
1. The line `BRKSCAN1`. Lines end with LF.
2. A line with each breaker's name, and then an empty line. Names are distinct, and are printable ASCII
   with no spaces.
3. One or more scans. Each is its time, as 8 little-endian bytes of milliseconds since 1970 UTC, and then
   a status byte for each breaker, in the order of the names. Times never go back.

In a status byte, 0x01 is open, 0x02 closed, 0x04 moving and 0x08 unreliable. The upper four bits are
ignored. A reading is trustworthy if exactly one of the first three is set, and unreliable isn't.

## What's proved
Each stage is proved by itself. Joining the stages is only tested, and nothing here proves that a run can't
crash. The last two lists say where the proofs stop.

**Finding the changes** (src/changes.stet, src/batches.stet, src/playback.stet)
- The SIMD comparison finds exactly the breakers whose relevant bits differ from the scan before, each
  once. **Replaying what it finds gives exactly every scan's relevant bits.**
- The parts that a file is divided into cover each scan once, in order. If the input doesn't change during
  the run, each scan that's read gets its own time and its changes from the scan before it, wherever the
  parts and the reads begin. That goes for a pipe too.
- The scans of each part are taken once each, in order, and never with a time that goes back. A pipe that
  stops inside a scan is a failure.
- **While a part's scans are being taken, none goes to the command unless the next one's time is accepted.**
  The last is held back, with its own time and changes.

**Working out the events** (src/breaker.stet, src/timeline.stet)
- **An unreliable reading never counts as a breaker operating,** and nor does a contradictory one, or the
  reading after either. A breaker opens or closes exactly when a trustworthy reading finds it in the other
  position, with only trustworthy readings between.
- **No closing is called automatic because of an opening that was first seen just after a gap.** After any
  other opening, a closing is automatic exactly when it comes within `--reclose`, with only trustworthy
  readings between. So a breaker that has reclosed was seen closed or moving, just before it opened, no longer
  ago than `--reclose` and `--gap` together.
- Every change to an unreliable or a contradictory reading is an event.
- After any history, a breaker's last trustworthy state and its time are those of its latest trustworthy
  reading. When it's trustworthy again, the event has its new state, and that earlier state and time.
- A stall is reported in the first scan in which the breaker has been moving for `--stall`, and only once
  for each movement. After a reading that can't be trusted, a movement counts as a new one.
- Each breaker gets its own readings. A scan's events are just those that visiting every breaker in that
  scan would find, each once.
- A gap is found exactly where a scan comes more than `--gap` after the one before it.

**Printing them** (src/report.stet, src/change_list.stet)
- In the report, the text for a scan that follows a gap starts with the gap's line, which has both scans'
  times. After the first, a scan with no events gets nothing else, and no line at all if there's no gap.
- **The text for a scan with several events starts with that scan's heading, which says "order unknown",**
  after any gap's line. Each event then gets a line that starts with its breaker's name.
- **`changes` prints a scan's heading, with "order unknown" if it has several changes,** then a line for
  each change, and nothing else.
- The line for a breaker that's trustworthy again has the event's state and, if that's new, the earlier
  state and time. At the end, each breaker's last trustworthy state stands beside its name, with the time
  that it was last seen if it can't be trusted now.

**Summing up the trips** (src/trip.stet, src/trip_log.stet, src/attention.stet, src/trip_report.stet)
- **Each opening in the timeline is added to exactly one trip.** It goes to the trip that its own breaker has
  under way, or else begins one. Each trip is summed up once, in the order in which they began, and none is
  left over at the end. Printing them under TRIPS is only tested.
- **A trip's outcome is the one that its breaker's readings show in its last scan,** and they're all
  trustworthy from its first opening to that scan. It's restored automatically only if every closing was
  automatic. This is proved for one breaker by itself, and only tested among other breakers and gaps.
- **No trip goes on through a gap.**
- A trip counts as tied exactly if another began in its scan. A tied trip's line ends with "(order unknown)".
- **The breakers that get a line under NEEDS ATTENTION are exactly those that need it,** going by all of their
  readings and stalls. Each is listed once, in the order of the names.

**Naming the first to trip** (src/leaders.stet, src/stirs.stet, src/trip_report.stet)
- The first trips are all those that began in the earliest scan in which any did. If there's just one, the next
  trips are found in the same way among the other breakers.
- **No breaker in a tie is said to have tripped first, or next.** Each first or next trip gets one line, with its
  breaker's name. That says "among" and "order unknown" exactly if several are first, or next, and "began in a
  gap" exactly if its trip did. A first trip's line has the time at which it began.
- Given a breaker's reading in every scan, the scans that are kept for it are those of its first and latest stir.
- **Going by those, the breakers that may have gone earlier are exactly the others that stirred no later than
  each first breaker last did,** once each and in the order of the names. Each breaker in such a list gets its line.

**Noticing another recording or list** (src/heads.stet)
- A check of the bytes by which a file is known passes only if they're all still there.

## What's checked as it runs
A failure of one of these would be a bug, and stops the program.
- The cores hand in a file's parts in order, and all of them.
- The timeline gets its scans in the order of their times, and the first lists the breakers in order.
- A trip that's under way gets no event that could only follow a doubtful reading, or a start that wasn't seen.
- A breaker that's first to trip has stirred.

## What's only tested
`report`, `trips` and `changes` are compared with a plain version, in src/plain.tests, on generated recordings.
For `report` and `changes`, those are divided in many ways. The timeline is also compared with a separate model.
- Joining the stages: the options, the names, giving each core the right file and part, handing each scan to
  the command, keeping the first and next trips until they're printed, and writing out the last of the text.
- That a sound recording is never refused.
- Counting a file's scans from its size, and so noticing that a file stops inside one. The messages,
  INCOMPLETE and the exit codes for damaged input, a read that fails, and a file that shrinks, grows or is
  written over.
- That a scan which is left out stays out once the run has stopped, and that the last is shown otherwise.
- Which bytes a recording or a list is known by, and that they're checked after each read. So it's only tested
  that no answer mixes two, by copying one over the other before each of a run's file operations.
- The words for the other events and for a change's bits, the rest of a state's line, and the totals. So it's
  only tested that a loss isn't printed or counted as an opening, and that nothing else stands among a scan's
  lines. That a time is written just as the library writes it.
- How a gap's length is written, the count of gaps, and that a timeline with one never says "Nothing happened."
- Under TRIPS: that every trip gets one line, with its own breaker, time, count of openings and outcome, and
  that only a tied trip's line says "(order unknown)".
- The rest of `trips`: that a trip ends in just the scan that it should, the time seen open, the other words of
  each line, the gaps' lines and their places, "None seen." and the totals.
- With `--first`: that each trip that's named is under TRIPS with the same time, how much later the next one
  was, the section's heading and place, "None seen.", and that nothing outside the section changes. That
  each breaker's stirs get its readings up to the first trip, and that the list they give is the one printed.
- The `replay` command, which reads a list and writes a file, and so the round trip through text. That it
  doesn't replace its own list.
