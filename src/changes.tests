import random

// Long enough for several blocks and a tail.
type BreakerCount = Int where 0 <= it <= 700

const no_limit = Size.largest()

// The changes of one scan, with a byte before its statuses.
fn extract_one(known: [u8], scan: [u8]) -> List<Change> {
  var updated = copy known, found = Extracted {}
  extract(edit updated, concat(["-", scan]), scan.size + 1, no_limit, edit found)
  found.changes
}

test "the first scan has a change for every breaker" (scan: List<u8>) {
  found = extract_one(before_first_scan(scan.size), scan)
  expect found.map(change => Int(change.breaker)) == List.filled_by(scan.size, i => i)
}

expect extract_one(before_first_scan(200), List.filled(200, unseen)).size == 200

test "one flipped bit is found wherever it is, unless it doesn't matter" {
  size = each(1, 63, 64, 65, 127, 128, 129, 256, 333)
  known = List.filled(size, status.closed_bit)
  for breaker in 0..size {
    for bit in 0..8 {
      var scan = copy known
      scan[breaker] ^= u8(1) << bit
      found = extract_one(known, scan)
      if bit < 4 {
        expect found == [Change { breaker, bits: scan[breaker] }]
      } else {
        expect found.is_empty()
      }
    }
  }
}

test "replaying reproduces every scan" (count: BreakerCount, edits: u8, seed: u64) {
  var rng = random.new(seed), known = before_first_scan(count)
  var scan = rng.bytes(count)
  for _ in 0..4 {
    found = extract_one(known, scan)
    expect found == plain_extract(known, scan)
    replay(edit known, found)
    expect known == scan.map(byte => byte % 16)

    for _ in 0..min(Int(edits), count) { scan[rng.below(count)] = u8(rng.below(256)) }
  }
}

test "several scans at once get the plain version's changes" (count: BreakerCount, seed: u64) {
  var rng = random.new(seed), scans = List<u8>()
  var known = rng.bytes(count).map(byte => byte % 16)
  var bits = copy known
  for _ in 0..rng.below(7) {
    // Half of the changes are undone in the next scan, and many are in the strips that overlap.
    var scan = copy bits
    for _ in 0..min(rng.below(4), count) {
      breaker = count - 1 - rng.below(min([count, 2 * strip_size][rng.below(2)], count))
      scan[breaker] = u8(rng.below(16))
      if rng.below(2) == 0 { bits[breaker] = scan[breaker] }
    }

    scans.extend(rng.bytes(8))
    scans.extend(scan.map(byte => byte + 16 * u8(rng.below(16))))
  }

  enough = [no_limit, rng.below(6)][rng.below(2)]
  var found = Extracted {}, plain_found = Extracted {}, plain_known = copy known
  extract(edit known, scans, count + 8, enough, edit found)
  plain_extract_all(edit plain_known, scans, count + 8, enough, edit plain_found)
  expect (found, known) == (plain_found, plain_known)
}
