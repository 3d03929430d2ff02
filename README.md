# Breaker Event Reconstruction

`breakers` is a command for control room staff who have to work out what happened in a disturbance. It reads a
recording of substation status scans, each with one byte for every circuit breaker, and finds the few bytes that
changed. From those it prints what each breaker did, which trips were restored, and which breakers need attention.

## An example
Run these from the project's top folder. They build the program, make a recording of a small storm from
[a list of its changes](examples/storm.txt), and print the timeline and each breaker's last trustworthy state.

    stet build -o tmp/breakers
    tmp/breakers replay examples/storm.txt -o tmp/storm.scans
    tmp/breakers report tmp/storm.scans

The last one prints this.

    TIMELINE
    scan 3, between 2027-01-07T09:00:00.100Z and 2027-01-07T09:00:00.200Z (order unknown)
      ALDER-1  began to move from closed
      BIRCH-1  began to move from closed
      CEDAR-1  COMMUNICATION LOST
      CEDAR-2  COMMUNICATION LOST
    scan 4, between 2027-01-07T09:00:00.200Z and 2027-01-07T09:00:00.300Z
      ALDER-1  OPENED
    scan 6, between 2027-01-07T09:00:00.700Z and 2027-01-07T09:00:00.800Z
      ALDER-1  RECLOSED automatically, 500ms after it opened
    scan 8, between 2027-01-07T09:00:01.100Z and 2027-01-07T09:00:01.200Z
      BIRCH-1  STALLED, still moving after 1s
    scan 9, between 2027-01-07T09:00:01.200Z and 2027-01-07T09:00:01.300Z
      BIRCH-2  OPENED
    scan 11, between 2027-01-07T09:00:01.900Z and 2027-01-07T09:00:02.000Z
      CEDAR-1  trustworthy again: open; changed unseen from closed some time after 2027-01-07T09:00:00.100Z

    LAST TRUSTWORTHY STATES, as of 2027-01-07T09:00:02.000Z
      ALDER-1  closed since 2027-01-07T09:00:00.800Z
      ALDER-2  closed since 2027-01-07T09:00:00.000Z
      BIRCH-1  moving since 2027-01-07T09:00:00.200Z, STALLED
      BIRCH-2  open since 2027-01-07T09:00:01.300Z
      CEDAR-1  open since 2027-01-07T09:00:02.000Z
      CEDAR-2  open when last seen at 2027-01-07T09:00:00.100Z; COMMUNICATION LOST since 2027-01-07T09:00:00.200Z

    TOTALS, for 6 breakers in 11 scans
      openings                2
      automatic reclosures    1
      other closings          0
      stalled movements       1
      communication losses    2
      contradictory readings  0

For a shorter account, which also names the breaker that tripped first, run

    tmp/breakers trips tmp/storm.scans --first

and it prints this.

    TRIPS
      2027-01-07T09:00:00.300Z  ALDER-1  1 opening, seen open for 500ms: unfinished, last seen closed
      2027-01-07T09:00:01.300Z  BIRCH-2  1 opening, seen open for 700ms: unfinished, last seen open

    NEEDS ATTENTION, as of 2027-01-07T09:00:02.000Z
      BIRCH-1  moving since 2027-01-07T09:00:00.200Z, STALLED; 1 stall
      BIRCH-2  open since 2027-01-07T09:00:01.300Z
      CEDAR-1  open since 2027-01-07T09:00:02.000Z
      CEDAR-2  open when last seen at 2027-01-07T09:00:00.100Z; COMMUNICATION LOST since 2027-01-07T09:00:00.200Z

    FIRST TO TRIP
      ALDER-1 tripped first, at 2027-01-07T09:00:00.300Z
      BIRCH-2 tripped next, 1s later
      BIRCH-1 may have gone earlier; see the timeline

    TOTALS, for 6 breakers in 11 scans
      trips                   2
      restored automatically  0
      locked out              0
      needing attention       4

## Commands
| Command | What it does |
|-|-|
| `report SCANS` | Prints the account. A movement has stalled once it has lasted for `--stall` (1s), and a closing within `--reclose` (15s) of an opening is automatic. More than `--gap` (10s) between two scans is a gap. |
| `trips SCANS` | Prints a line for each trip, and the breakers that need attention. It has the options of `report`, and a breaker has held once it has stayed closed for `--reset` (30s). `--first` also names the breaker that tripped first, and the next. |
| `changes SCANS` | Lists every scan's changed bits as text, in the form of [examples/storm.txt](examples/storm.txt). |
| `replay CHANGES -o SCANS` | Turns such a list back into scans. Its first scan names the breakers. |

An input may be `-`, for standard input. The exit code is 1 for damaged input, 2 for a wrong command
line or input that can't be read, and 3 for output that can't be written. If a recording is damaged
partway, or a read fails, the scans before that are still printed, and the report or the list says
INCOMPLETE. `replay` refuses such a list until you remove that line.

## Gaps
A recorder can drop out, so the timeline has a line for each gap, and the totals count them.

    GAP: no scans for 3600s, between 2027-01-07T09:00:00.100Z and 2027-01-07T10:00:00.100Z

An opening that's first seen just after a gap is counted, but its time is unknown. So the closing that follows
it is CLOSED, and never automatic. The reclosing window of any other opening runs on through a gap, as does
the time for a stall.

What's done and undone within a gap can't be seen, so a state's "since" may reach back over one.

## Trips
A trip begins at an OPENED of a breaker that has none under way, and takes in its later openings and closings.
Its last scan is the first to show that the breaker has held, or else the last before a gap, before a reading
that can't be trusted, or of the recording. "Seen open" adds up the time from each opening to its closing, or
to that scan if it has none.

| In the trip's last scan, the breaker | Outcome |
|-|-|
| has held | `restored automatically` if every closing was RECLOSED, and else `restored` |
| is moving, and has stalled | `STALLED` |
| reads open, more than `--reclose` after its latest opening | `LOCKED OUT` after several openings, and else `STAYED OPEN` |
| is in any other state | `unfinished, last seen open`, or `closed` or `moving` |

A trip that was cut short goes on with `, then a gap`, `, then COMMUNICATION LOST` or `, then READING
CONTRADICTORY`. Its line ends with `(began in a gap)` if its first scan follows one, and `(order unknown)` if
another trip began in that scan. The lines are in the order of their first scans, with each gap's line in its
place.

A breaker needs attention if it has ever stalled, or if in the last scan it's moving, can't be trusted, or is
open. The exception is a spare, which is an open breaker whose every trustworthy reading said open. Each line
has the breaker's last trustworthy state, and the number of its stalls if it had any.

## The first to trip
With `--first`, the section FIRST TO TRIP has the first trip, and the next one of another breaker if there is one.
A line ends with `(began in a gap)` if its trip did. With no trip at all, the section says `None seen.`

Trips that began in the same scan have no known order. So if several breakers could be the first, or the next,
each gets a line. After a tie for first, no breaker is named as next.

    FIRST TO TRIP
      ALDER-1 tripped first, at 2027-01-07T09:00:01.000Z
      BIRCH-1 was among the next to trip, 200ms later (order unknown)
      CEDAR-1 was among the next to trip, 200ms later (order unknown)

The section ends with a line for each other breaker that stirred as early as the first, even if it has no trip, as
BIRCH-1 did in the storm. Those lines are in the order of the names.

Going by trustworthy readings alone, a breaker *stirs* where it reads moving or open and its reading before said
closed, or reads moving with none before. It gets the line if it stirred in or before the scan of the stir that
led to the first trip, or the earliest such scan in a tie. With no trip, there's no such line. This can't notice a
breaker that was already open at its first trustworthy reading, or that left closed and came back between two of
them. Nor can it notice one that left closed while it couldn't be trusted, and is next trusted after that scan.

## A file of scans
1. The line `BRKSCAN1`. Lines end with LF.
2. A line with each breaker's name, and then an empty line. Names are distinct, and are printable ASCII
   with no spaces.
3. One or more scans. Each is its time, as 8 little-endian bytes of milliseconds since 1970 UTC, and then
   a status byte for each breaker, in the order of the names. Times never go back.

In a status byte, 0x01 is open, 0x02 closed, 0x04 moving and 0x08 unreliable. The upper four bits are
ignored. A reading is trustworthy if exactly one of the first three is set, and unreliable isn't.

## Torn scans
If a recorder stops inside a scan and then goes on, that shows only in the next scan's time. So where a whole
scan's time goes back or is out of range, the scan before it is left out too. If none is left, nothing is printed.
From a pipe, a scan's lines therefore wait for the next scan, or the end.

Some damage can't be noticed in this way. A tear goes unnoticed if the next time still looks right, or if no whole
scan follows it, so the scan before a cut one, or before a read that fails, is shown. A wrong time is believed if
it's in the last scan and doesn't go back, and so are all but the last of several wrong times that rise. A wrong
status byte is believed if its scan is otherwise sound.

## Files that change during a run
If another recording or list is written over the input during a run, the answer is from just one of them. It's
either whole, or stops at a read that fails, with exit code 2. A file that only grows is read as far as it went at
the start, and one that shrinks gives a read that fails.

A recording is known by its names and its first scan's time, and a list by its first scan, so another that starts
in just the same way isn't noticed. Nor is a file that's written over and then put back between two checks, one
that isn't written from its start, or a copy that was already under way when the run began. Nothing behind a pipe
is watched. Standard input that's partly read, or opened with `<>`, is watched only if its file can be opened as
/dev/stdin, and isn't noticed to shrink.

## Speed
Every core reads its own part of a file, and compares it 64 bytes at a time. The scans aren't kept.
`STET_CORES=1` limits a run to one core, and a pipe is always read by one. So is standard input that's partly
read, or opened with `<>`.

These times are from a server with four cores, with the file cached and the output sent to a file.
[bench/storm.py](bench/storm.py) writes the first recording. Just reading it on four cores takes 0.13 s.

| Recording | `report` | `trips` | `changes` |
|-|-|-|-|
| An hour's storm: 180,000 scans of 20,000 breakers (3.6 GB) | 0.17 s, 6 MB | 0.17 s, 11 MB | 0.16 s, 7 MB |
| 1,000 scans of a million breakers, with names in no order (1 GB) | 0.3 s, 115 MB | 0.2 s, 115 MB | 0.2 s, 115 MB |
| 1,000 scans of 20,000 breakers, all noise (20 MB) | 1.2 s, 12 MB | 0.6 s, 11 MB | 0.6 s, 9 MB |

A trip's line has to wait for those of the trips that began before it. So while one breaker stays open, `trips`
keeps each later trip, in about 80 bytes, until that one ends.

## What's proved and what's tested
The program works in stages, and each stage is proved by itself. So "proved" below means that the stages which
decide a rule keep it for every input. **Joining the stages is only tested, and nothing proves that a run can't
crash.** [NOTES.md](NOTES.md) has these rules in full, with the same numbers.

| | Rule that must always hold | How it's checked |
|-|-|-|
| 1 | An unreliable reading never counts as an operation. | It's **proved** of the events, and tested of their words and totals. |
| 2 | Changes in one scan are never given an order. | It's **proved**. |
| 3 | Replaying the changes gives every scan's relevant bits. | It's **proved** of the changes that are found. The round trip through text and `replay` is only tested. |
| 4 | The timeline misses no event, and ignored bits add none. | It's **proved** of the events, and tested of their words and totals. |
| 5 | The last trustworthy state is the latest trustworthy reading. | It's **proved**. |
| 6 | Every gap is shown once, in its place. | It's **proved** for `report`, and only tested for `trips`. |
| 7 | An opening just after a gap makes no closing automatic. | It's **proved**. |
| 8 | Every opening is in exactly one trip. | It's **proved** of the trips that are found. Printing them is only tested. |
| 9 | A trip is restored or locked out only if its readings show that. | It's **proved** for one breaker by itself, and only tested among other breakers and gaps. |
| 10 | No breaker that needs attention is left off the list. | It's **proved**. |
| 11 | FIRST TO TRIP agrees with TRIPS, and hides no breaker that stirred as early. | It's **tested**. Only the choice of the breakers is proved. |
| 12 | `--first` changes nothing outside its section. | It's only **tested**. |
| 13 | A damaged recording is never passed off as whole, and the scan before a refused time is left out. | It's **tested**. Only holding a scan back, and refusing a pipe that stops inside one, are proved. |
| 14 | No answer mixes two recordings, or two lists. | It's **tested**. Only the comparison of the bytes by which a file is known is proved. |

The tests compare `report`, `trips` and `changes` with a plain version, in src/plain.tests, on generated recordings.
For `report` and `changes`, those are divided among the cores in many ways. The timeline is also compared with a
separate model. Those tests are what covers the joins: the options, the names, giving each core the right file and
part, handing each scan to the command, and writing out the last of the text. The end-to-end tests are in
src/end_to_end, with a file for each subject. To check everything, run `stet prove --thorough` and then
`stet test --thorough --scripts`.

The rest of this page says where each stage's proofs stop.

### Reading the scans
It's proved that the SIMD comparison finds exactly the breakers whose relevant bits changed. If the input stays as
it is, each scan that's read gets its own time and changes, however a file or a pipe is divided. The parts of a file
cover each scan once, and the scans of a part are taken in order. While they're being taken, none goes to the command
unless the next one's time is accepted.

It's only tested that a sound recording is never refused, that a scan which is left out stays out once the run has
stopped, and that the last scan is shown otherwise. So are counting a file's scans from its size, which is how a cut
file is noticed, and the messages, INCOMPLETE and the exit codes when input is damaged, fails, shrinks or grows. Which
bytes a file is known by, and that they're checked after each read, is tested by copying one file over another before
each of a run's file operations. All of `replay` is only tested, including that it doesn't replace its own list.

### The timeline and the list of changes
It's proved that a scan's events are just those that visiting every breaker would find. A breaker opens or closes
exactly when a trustworthy reading finds it in the other position, with only trustworthy readings between. Reclosures,
stalls and gaps are found exactly by their limits, and every change to a reading that can't be trusted is an event.
In the report, a scan's text starts with any gap's line and then its heading, which says "order unknown" if there are
several events. Each event gets a line that starts with its breaker's name. `changes` prints such a heading, a line
for each change, and nothing else.

The words are proved only for a breaker that's trustworthy again, and for a last trustworthy state. The other events'
words, a change's bits, the rest of a state's line and the totals are only tested. So it's only tested that a loss
isn't printed or counted as an opening, and that nothing else stands among a scan's lines. The same goes for how times
and a gap's length are written, and for when the timeline says "Nothing happened."

### The trips
It's proved that each opening goes to its own breaker's trip, that no trip goes on through a gap, and that each trip
is summed up once, in the order in which they began. A trip counts as tied exactly if another began in its scan, and a
tied trip's line ends with "(order unknown)". The breakers under NEEDS ATTENTION are exactly those that need it, once
each and in the order of the names.

It's only tested that a trip ends in just the scan that it should. So is the rest of what's printed: that every trip
gets one line with its own breaker, time, openings, time seen open and outcome, that only a tied trip's line says
"(order unknown)", the other words of each line, the gaps' lines, "None seen." and the totals.

### FIRST TO TRIP
It's proved that the first trips are all those of the earliest scan in which any began, and that the next are found in
the same way among the other breakers. Each gets one line, and no breaker in a tie is said to have tripped first, or
next. Given each breaker's readings, those that may have gone earlier are exactly the others that stirred no later
than each first breaker last did.

It's only tested that those readings are handed over, and that the trips and breakers that were chosen are the ones
that get printed. So are how much later the next trip was, the section's heading and place, and "None seen."

### What's checked as it runs
A few things are checked on every run instead, and a failure would be a bug that stops the program. The cores have to
hand in all of a file's parts, in order. The timeline has to get its scans in the order of their times, and the first
has to list the breakers in order. A trip that's under way can't get an event that could only follow a doubtful
reading, or a start that wasn't seen. A breaker that's first to trip has to have stirred.
