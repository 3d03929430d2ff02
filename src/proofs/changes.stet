// The terms and lemmas that only the proof of the SIMD comparison needs.
part of changes

proof fn adds_a_scan(earlier: Extracted, found: Extracted, added: [Change]) {
  require earlier.is_whole(), found.changes == earlier.changes + added
  require found.ends == earlier.ends + [found.changes.size]
  claim found.is_whole() and found.of_scan(earlier.ends.size) == added
  claim every i in 0..earlier.ends.size { found.of_scan(i) == earlier.of_scan(i) }
}

spec fn status_of(scans: [u8], scan_size: Int, count: Int, index: Int, breaker: Int) -> u8 {
  scans.get(index * scan_size + scan_size - count + breaker) else 0
}

// Whether a breaker has its `known` bits in each of the first `scan_count` scans.
spec fn is_quiet(known: [u8], scans: [u8], scan_size: Int, breaker: Int, scan_count: Int) -> Bool {
  known.get(breaker) is some(bits) and every index in 0..scan_count {
    status_of(scans, scan_size, known.size, index, breaker) % 16 == bits
  }
}

proof fn stays_quiet(known: [u8], scans: [u8], scan_size: Int, breaker: Int, index: Int) {
  require 0 <= breaker < known.size, index >= 0
  claim is_quiet(known, scans, scan_size, breaker, index + 1)
    == (is_quiet(known, scans, scan_size, breaker, index)
      and status_of(scans, scan_size, known.size, index, breaker) % 16 == known[breaker])
}

// `flipped` has the bits in which some scan differs from `before`.
spec fn is_unchanged(flipped: u8, before: u8) -> Bool {
  ((flipped & relevant_bits) | (before & ~relevant_bits)) == 0
}

proof fn stays_unchanged(flipped: u8, before: u8, byte: u8) {
  claim is_unchanged(flipped | (byte ^ before), before)
    == (is_unchanged(flipped, before) and byte % 16 == before) by bits
}

// Whether a block has this breaker, and none before that block starts beyond the breaker. So going
// through the blocks comes to it, and in its turn.
spec fn comes_to(blocks: [Size], breaker: Int) -> Bool {
  any index in 0..blocks.size {
    breaker < blocks[index] + block_size and every i in 0..=index { blocks[i] <= breaker }
  }
}

// Whether `blocks` are those for the breakers below `end`.
spec fn lists_changes_below(
  end: Int,
  blocks: [Size],
  known: [u8],
  scans: [u8],
  scan_size: Int,
) -> Bool {
  scan_size > 0
    and end <= known.size
    and (every start in blocks { start + block_size <= end })
    and every i in 0..end {
      is_quiet(known, scans, scan_size, i, scans.size / scan_size) or comes_to(blocks, i)
    }
}

proof fn adds_a_block(
  end: Int,
  earlier: [Size],
  blocks: [Size],
  start: Size,
  known: [u8],
  scans: [u8],
  scan_size: Int,
) {
  require lists_changes_below(end, earlier, known, scans, scan_size),
    start <= end,
    start + block_size <= known.size
  require blocks == earlier + [start]
    or (blocks == earlier and every i in start..start + block_size {
      is_quiet(known, scans, scan_size, i, scans.size / scan_size)
    })

  claim lists_changes_below(max(end, start + block_size), blocks, known, scans, scan_size)
}

// Whether `known` has the new bits of the breakers below `end`, and the old bits of the rest.
spec fn is_done_below(end: Int, before: [u8], statuses: [u8], known: [u8]) -> Bool {
  known.size == before.size and known.size == statuses.size and every i in 0..known.size {
    known[i] == if i < end { statuses[i] % 16 } else { before[i] }
  }
}

// A run of unchanged breakers adds no differences.
proof fn passes_over(known: [u8], statuses: [u8], start: Int, end: Int) {
  require 0 <= start <= end <= statuses.size, known.size == statuses.size, end <= Size.largest()
  require every i in start..end { statuses[i] % 16 == known[i] }
  claim differences_below(known, statuses, end) == differences_below(known, statuses, start)
}
