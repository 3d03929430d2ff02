# Breaker Event Reconstruction

`breakers` reads a recording of substation status scans, finds the few bytes that changed, and prints
what each circuit breaker did: a timeline, and each one's last trustworthy state.

    stet build -o tmp/breakers
    tmp/breakers replay examples/storm.txt -o tmp/storm.scans   # make a recording of a storm
    tmp/breakers report tmp/storm.scans
    tmp/breakers changes tmp/storm.scans

The report begins like this, and [examples/storm.report](examples/storm.report) has all of it.

    TIMELINE
    scan 3, between 2027-01-07T09:00:00.100Z and 2027-01-07T09:00:00.200Z (order unknown)
      ALDER-1  began to move from closed
      BIRCH-1  began to move from closed
      CEDAR-1  COMMUNICATION LOST
      CEDAR-2  COMMUNICATION LOST
    scan 4, between 2027-01-07T09:00:00.200Z and 2027-01-07T09:00:00.300Z
      ALDER-1  OPENED
    scan 6, between 2027-01-07T09:00:00.700Z and 2027-01-07T09:00:00.800Z
      ALDER-1  RECLOSED automatically, 500ms after it opened

| Command | What it does |
|-|-|
| `report SCANS` | Prints the account. A movement has stalled once it has lasted for `--stall` (1s), and a closing within `--reclose` (15s) of an opening is automatic. |
| `changes SCANS` | Lists every scan's changed bits as text, in the form of [examples/storm.txt](examples/storm.txt). |
| `replay CHANGES -o SCANS` | Turns such a list back into scans. Its first scan names the breakers. |

An input may be `-`, for standard input. The exit code is 1 for damaged input, 2 for a wrong command
line or input that can't be read, and 3 for output that can't be written. If a recording is damaged
partway, the scans before that are still reported, and the report says INCOMPLETE.

## Speed
Every core reads its own part of a file, and compares it 64 bytes at a time. The scans aren't kept.
`STET_CORES=1` limits a run to one core, and a pipe is always read by one.

These times are from a server with four cores, with the file cached and the output sent to a file.
[bench/storm.py](bench/storm.py) writes the first recording. Just reading it on four cores takes 0.13 s.

| Recording | `report` | `changes` |
|-|-|-|
| An hour's storm: 180,000 scans of 20,000 breakers (3.6 GB) | 0.17 s, 5.5 MB | 0.16 s, 5 MB |
| 1,000 scans of a million breakers, with names in no order (1 GB) | 0.3 s, 78 MB | 0.2 s, 78 MB |
| 1,000 scans of 20,000 breakers, all noise (20 MB) | 1.2 s, 12 MB | 0.6 s, 9 MB |

## A file of scans
1. The line `BRKSCAN1`. Lines end with LF.
2. A line with each breaker's name, and then an empty line. Names are distinct, and are printable ASCII
   with no spaces.
3. One or more scans. Each is its time, as 8 little-endian bytes of milliseconds since 1970 UTC, and then
   a status byte for each breaker, in the order of the names. Times never go back.

In a status byte, 0x01 is open, 0x02 closed, 0x04 moving and 0x08 unreliable. The upper four bits are
ignored. A reading is trustworthy if exactly one of the first three is set, and unreliable isn't.

## What's proved
- **An unreliable reading never counts as a breaker operating,** and nor does a contradictory one, or the
  reading after either. A breaker opens or closes exactly when a trustworthy reading finds it in the other
  position, with only trustworthy readings between. A closing is automatic exactly when it's within the
  window of such an opening, again with only trustworthy readings between.
- A reading that can't be trusted leaves a breaker's last trustworthy state, and its time, alone.
- A breaker that's asked says it has stalled exactly when it has been moving for the limit, and only once
  for each movement.
- **The lines for a scan with several events come straight after a heading that says "order unknown".**
- **Replaying a scan's changes gives exactly its relevant bits,** for changes that are found a byte at
  a time.

## What's only tested
- That the SIMD comparison finds the same changes as the one that goes a byte at a time.
- That dividing a file among the cores changes no answer. Both commands are compared with a plain
  version, in src/plain.tests, on generated recordings that are divided in many ways.
- The first three proofs are about one breaker. That each gets its own readings, is asked about a stall in
  time, and has its events put under the right scan is tested against a separate model.
- Putting the report together, its other words, its times and its totals, the two file formats, the round
  trip through `changes` and `replay`, and what happens to damaged input.
