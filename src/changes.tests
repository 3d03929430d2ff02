import random

// Long enough for several blocks and a tail.
type BreakerCount = Int where 0 <= it <= 700

test "the first scan has a change for every breaker" (scan: List<u8>) {
  found = extract(before_first_scan(scan.size), scan)
  expect found.map(change => Int(change.breaker)) == List.filled_by(scan.size, i => i)
}

test "one flipped bit is found wherever it is, unless it doesn't matter" {
  size = each(1, 63, 64, 65, 256, 333)
  known = List.filled(size, status.closed_bit)
  for breaker in 0..size {
    for bit in 0..8 {
      var scan = copy known
      scan[breaker] ^= u8(1) << bit
      found = extract(known, scan)
      if bit < 4 {
        expect found == [Change { breaker, bits: scan[breaker] }]
      } else {
        expect found.is_empty()
      }
    }
  }
}

test "replaying reproduces every scan" (count: BreakerCount, edits: u8, seed: u64) {
  var rng = random.new(seed), known = before_first_scan(count)
  var scan = rng.bytes(count)
  for _ in 0..4 {
    found = extract(known, scan)
    expect found == plain_extract(known, scan)
    replay(edit known, found)
    expect known == scan.map(byte => byte % 16)

    for _ in 0..min(Int(edits), count) { scan[rng.below(count)] = u8(rng.below(256)) }
  }
}
