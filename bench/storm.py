#!/usr/bin/env python3
"""Writes the recording that README.md's times are for: python3 bench/storm.py > tmp/hour.scans

It's an hour of 20,000 breakers that are scanned every 20 ms, which is 3.6 GB.
"""
import collections
import random
import sys

BREAKERS, SUBSTATION, SCANS, SCAN_MS = 20_000, 20, 180_000, 20
TRIPS, LOSSES = 45_000, 1_800
START_MS = 1_799_312_400_000
OPEN, CLOSED, MOVING, UNRELIABLE = 1, 2, 4, 8
POSITION = OPEN | CLOSED | MOVING

rng = random.Random(1)
edits = collections.defaultdict(list)  # For each scan: a breaker, which bits change, and to what.

for _ in range(TRIPS):
    breaker, scan = rng.randrange(BREAKERS), rng.randrange(1, SCANS)
    stalls = rng.randrange(100) < 3
    steps = [(0, MOVING)]
    if not stalls:
        steps += [(rng.randint(2, 5), OPEN), (rng.randint(25, 1500), MOVING), (rng.randint(2, 5), CLOSED)]
    for pause, bits in steps:
        scan += pause
        edits[scan].append((breaker, POSITION, bits))

for _ in range(LOSSES):
    first, scan = rng.randrange(0, BREAKERS, SUBSTATION), rng.randrange(1, SCANS)
    end = scan + rng.randint(1, 1500)
    for breaker in range(first, first + SUBSTATION):
        edits[scan].append((breaker, UNRELIABLE, UNRELIABLE))
        edits[end].append((breaker, UNRELIABLE, 0))

out = sys.stdout.buffer
names = "".join(f"SUB{i // SUBSTATION:04}-CB{i % SUBSTATION:02}\n" for i in range(BREAKERS))
out.write(f"BRKSCAN1\n{names}\n".encode())

# Each of these is a whole scan, with its own noise in the upper bits.
noisy = [bytearray(rng.randrange(16) << 4 | CLOSED for _ in range(BREAKERS)) for _ in range(31)]
for scan in range(SCANS):
    for breaker, mask, bits in edits[scan]:
        for statuses in noisy:
            statuses[breaker] = statuses[breaker] & ~mask | bits
    out.write((START_MS + scan * SCAN_MS).to_bytes(8, "little") + noisy[scan % len(noisy)])
