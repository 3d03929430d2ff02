// Finds the breakers whose relevant bits differ from one scan to the next, and replays them.
part proofs/changes

import masks
import ./status { Bits, relevant, relevant_bits }

// A breaker, by its place in the scan, and its new bits.
pub data Change { breaker: Size, bits: Bits }

// No byte's relevant bits equal this, so the first scan has a change for every breaker.
const unseen: u8 = 0xff

// Returns what is known of each breaker before the first scan.
pub fn before_first_scan(breaker_count: Size) -> List<u8> {
  claim result == nothing_known(breaker_count)

  List.filled(breaker_count, unseen)
}

pub spec fn nothing_known(breaker_count: Int) -> [u8] { repeated_byte(unseen, breaker_count) }

// The changes of several scans in a row, and where in that list each scan's changes end.
pub data Extracted { changes: List<Change> = [], ends: List<Size> = [] }

// The breakers whose relevant bits in `statuses` aren't those in `known`, in order, with their new
// bits. This is what every way of finding changes is proved to give.
pub spec fn differences(known: [u8], statuses: [u8]) -> [Change] {
  differences_below(known, statuses, statuses.size)
}

spec fn differences_below(known: [u8], statuses: [u8], end: Int) -> [Change] {
  decreases end
  claim is_in_order(result)
  claim every change in result {
    change.breaker < min(end, min(known.size, statuses.size))
      and change.bits == statuses[change.breaker] % 16
      and change.bits != known[change.breaker]
  }

  claim if end <= min(known.size, statuses.size) and end <= Size.largest() {
    every i in 0..end {
      statuses[i] % 16 == known[i] or any change in result { change.breaker == i }
    }
  }

  if end <= 0 or end > min(known.size, statuses.size) or end > Size.largest() { return [] }
  earlier = differences_below(known, statuses, end - 1)
  bits = statuses[end - 1] % 16
  if bits == known[end - 1] { earlier } else { earlier + [Change { breaker: end - 1, bits }] }
}

// Whether the changes are in the order of the breakers, with none twice.
pub spec fn is_in_order(changes: [Change]) -> Bool {
  every j in 0..changes.size {
    every i in 0..j { changes[i].breaker < changes[j].breaker }
  }
}

pub spec fn bits_of(statuses: [u8]) -> [u8] { statuses.map(byte => byte % 16) }

// The statuses of one of `scans`, counted from 0. They're the last `count` bytes of that scan.
pub spec fn statuses_of(scans: [u8], scan_size: Int, count: Int, index: Int) -> [u8] {
  end = (index + 1) * scan_size
  if 0 <= count <= end <= scans.size { scans[end - count..end] } else { [] }
}

// The relevant bits before one of `scans`, where `known` has those before the first.
pub spec fn bits_before(known: [u8], scans: [u8], scan_size: Int, index: Int) -> [u8] {
  if index == 0 {
    known
  } else {
    bits_of(statuses_of(scans, scan_size, known.size, index - 1))
  }
}

// How one of `scans` differs from the scan before it.
pub spec fn changes_in(known: [u8], scans: [u8], scan_size: Int, index: Int) -> [Change] {
  differences(
    bits_before(known, scans, scan_size, index),
    statuses_of(scans, scan_size, known.size, index),
  )
}

// Whether each change belongs to one of the scans.
pub spec fn Extracted.is_whole(self) -> Bool {
  (@ends.last() else 0) == @changes.size
    and every i in 0..@ends.size { @start_of(i) <= @ends[i] <= @changes.size }
}

pub spec fn Extracted.start_of(self, index: Int) -> Int { @ends.get(index - 1) else 0 }

// The changes that are listed for one of the scans.
pub spec fn Extracted.of_scan(self, index: Int) -> [Change] {
  end = @ends.get(index) else return []
  if @start_of(index) <= end <= @changes.size { @changes[@start_of(index)..end] } else { [] }
}

// Whether this is `earlier`, followed by the changes of the first `count` of `scans`.
pub spec fn Extracted.follows(
  self,
  earlier: Extracted,
  known: [u8],
  scans: [u8],
  scan_size: Int,
  count: Int,
) -> Bool {
  @is_whole()
    and @ends.size == earlier.ends.size + count
    and (every i in 0..earlier.ends.size { @of_scan(i) == earlier.of_scan(i) })
    and every i in earlier.ends.size..@ends.size {
      @of_scan(i) == changes_in(known, scans, scan_size, i - earlier.ends.size)
    }
}

const block_size = 64

// Two blocks at a time keep more loads in flight than one does.
const strip_size = 2 * block_size

// The processor doesn't foresee the jumps from scan to scan, so it's told what comes this far on.
const prefetch_distance = 512

// Adds the changes of `scans` to `found`, and stops between two scans once that has `enough`. Each
// scan takes `scan_size` bytes, and ends with its statuses. `known` has the relevant bits of the
// scan before these, and is kept up to date.
pub fn extract(
  edit known: [u8],
  scans: [u8],
  scan_size: Size,
  enough: Size,
  edit found: Extracted,
) {
  require known.size < scan_size, scans.size % scan_size == 0
  proved require found.is_whole()
  claim same as plain_extract_all

  // Each scan that it takes gets just its differences from the scan before.
  claim {
    taken = found.ends.size - (old found).ends.size
    0 <= taken * scan_size <= scans.size
      and found.follows(old found, old known, scans, scan_size, taken)
      and known == bits_before(old known, scans, scan_size, taken)
  }

  // It takes all of them, unless it has enough.
  claim (found.ends.size - (old found).ends.size) * scan_size == scans.size
    or found.changes.size >= enough
  claim if (old found).changes.size < enough and scans.size > 0 {
    found.ends.size > (old found).ends.size
  }

  offset = scan_size - known.size
  is_narrow = known.size < strip_size
  blocks: List<Size> = if is_narrow { [] } else { changed_blocks(known, scans, scan_size) }
  scan_count = scans.size / scan_size
  for index in 0..scan_count {
    invariant found.follows(old found, old known, scans, scan_size, index)
    invariant known == bits_before(old known, scans, scan_size, index)
      and known.size == (old known).size
    invariant is_narrow
      or every i in 0..known.size { known[i] == (old known)[i] or comes_to(blocks, i) }
    invariant known == plain_extract_all.after(index).known
    invariant found == plain_extract_all.after(index).found
    invariant plain_extract_all.after(index)._rest.remaining()
      == scans[index * scan_size..].chunks(scan_size).remaining()
    invariant index > 0 or found.changes.size == (old found).changes.size

    if found.changes.size >= enough { break }
    statuses = scans[index * scan_size + offset..(index + 1) * scan_size]
    prove statuses == statuses_of(scans, scan_size, known.size, index)
    spec earlier = found
    if is_narrow {
      extract_bytes(edit known, statuses, edit found.changes)
    } else {
      prove every i in 0..known.size {
        statuses[i] % 16 == (old known)[i] or comes_to(blocks, i)
      } by {
        prove is_quiet(old known, scans, scan_size, i, scan_count) or comes_to(blocks, i)
        prove statuses[i] == status_of(scans, scan_size, known.size, index, i)
      }

      extract_blocks(edit known, statuses, blocks, edit found.changes)
    }

    found.ends.push(found.changes.size)
    proof adds_a_scan(earlier, found, changes_in(old known, scans, scan_size, index))
  }
}

// Returns where the blocks start in which any of the scans differs from `known`. It goes down all
// the scans a strip at a time, so that `known` is loaded and the result is tested only once.
simd fn changed_blocks(known: [u8], scans: [u8], scan_size: Size) -> List<Size> {
  require strip_size <= known.size < scan_size
  claim every start in result { start + block_size <= known.size }
  claim every i in 0..known.size {
    is_quiet(known, scans, scan_size, i, scans.size / scan_size) or comes_to(result, i)
  }

  var blocks = List<Size>()
  spec var done = 0
  for next in 0..known.size by strip_size {
    invariant done == min(next, known.size)
    invariant lists_changes_below(done, blocks, known, scans, scan_size)

    start = min(next, known.size - strip_size)  // The last strip may overlap the one before it.
    var before = [[u8(0); block_size]; 2], flipped = [[u8(0); block_size]; 2]
    for half in 0..2 {
      for k in 0..block_size { before[half][k] = known[start + half * block_size + k] }
    }

    prove every half in 0..2 {
      every k in 0..block_size { before[half][k] == known[start + half * block_size + k] }
    }

    var at = scan_size - known.size + start
    spec var index = 0
    while at + strip_size <= scans.size {
      invariant index >= 0 and at == index * scan_size + scan_size - known.size + start
      invariant every half in 0..2 {
        every k in 0..block_size {
          if is_unchanged(flipped[half][k], before[half][k]) {
            is_quiet(known, scans, scan_size, start + half * block_size + k, index)
          }
        }
      }

      spec was = flipped
      for half in 0..2 {
        invariant every h in 0..2 {
          every k in 0..block_size {
            flipped[h][k]
              == if h < half {
                was[h][k] | (scans[at + h * block_size + k] ^ before[h][k])
              } else {
                was[h][k]
              }
          }
        }

        block = at + half * block_size
        scans.prefetch(block + prefetch_distance)
        for k in 0..block_size { flipped[half][k] |= scans[block + k] ^ before[half][k] }
      }

      prove every half in 0..2 {
        every k in 0..block_size {
          if is_unchanged(flipped[half][k], before[half][k]) {
            is_quiet(known, scans, scan_size, start + half * block_size + k, index + 1)
          }
        }
      } by {
        stays_unchanged(was[half][k], before[half][k], scans[at + half * block_size + k])
        stays_quiet(known, scans, scan_size, start + half * block_size + k, index)
        prove before[half][k] == known[start + half * block_size + k]
        prove flipped[half][k]
          == was[half][k] | (scans[at + half * block_size + k] ^ before[half][k])
      }

      at += scan_size
      spec index += 1
    }

    for half in 0..2 {
      // An unseen breaker has changed, whatever its bits are.
      changed = masks.bitmask_x64(k => {
        ((flipped[half][k] & relevant_bits) | (before[half][k] & ~relevant_bits)) != 0
      })

      spec first = start + half * block_size
      prove if changed == 0 {
        every i in first..first + block_size {
          is_unchanged(flipped[half][i - first], before[half][i - first])
            and is_quiet(known, scans, scan_size, i, scans.size / scan_size)
        }
      }

      spec earlier = blocks
      if changed != 0 { blocks.push(start + half * block_size) }
      proof adds_a_block(done, earlier, blocks, first, known, scans, scan_size)
      spec done = max(done, first + block_size)
    }
  }

  blocks
}

// Where two blocks overlap, the first brings `known` up to date, so no change is found twice.
simd fn extract_blocks(edit known: [u8], statuses: [u8], blocks: [Size], edit found: List<Change>) {
  require known.size == statuses.size
  proved require every start in blocks { start + block_size <= known.size }
  proved require every i in 0..known.size { statuses[i] % 16 == known[i] or comes_to(blocks, i) }
  claim found == old found + differences(old known, statuses)
  claim known == bits_of(statuses)

  spec var done = 0
  for index, start in blocks {
    invariant 0 <= done <= known.size and every i in 0..index { blocks[i] + block_size <= done }

    // The breakers below `done` are up to date, so a block that overlaps them adds none again.
    invariant is_done_below(done, old known, statuses, known)
    invariant found == old found + differences_below(old known, statuses, done)

    proof passes_over(old known, statuses, done, max(done, start))
    spec done = max(done, start)
    block = statuses[start..start + block_size]
    edit before = known[start..start + block_size]
    var changed = masks.bitmask_x64(k => relevant(block[k]) != before[k])
    while changed != 0 {
      invariant is_done_below(done, old known, statuses, known)
      invariant found == old found + differences_below(old known, statuses, done)
      invariant every k in 0..64 {
        has_bit(changed, k)
          == (start + k >= done and statuses[start + k] % 16 != (old known)[start + k])
      }

      k = masks.first_set_bit(changed)

      proof passes_over(old known, statuses, done, start + k)
      before[k] = relevant(block[k])
      found.push(Change { breaker: start + k, bits: relevant(block[k]) })
      changed = masks.clear_first_set_bit(changed)
      spec done = start + k + 1
    }

    proof passes_over(old known, statuses, done, max(done, start + block_size))
    spec done = max(done, start + block_size)
  }

  proof passes_over(old known, statuses, done, known.size)
}

// For scans that are too short for a strip.
fn extract_bytes(edit known: [u8], statuses: [u8], edit found: List<Change>) {
  require known.size == statuses.size
  claim found == old found + differences(old known, statuses)
  claim known == bits_of(statuses)

  for breaker, byte in statuses {
    bits = relevant(byte)
    if bits != known[breaker] {
      known[breaker] = bits
      found.push(Change { breaker, bits })
    }
  }
}

// The version that `extract` is proved to equal, a scan at a time.
fn plain_extract_all(
  edit known: [u8],
  scans: [u8],
  scan_size: Size,
  enough: Size,
  edit found: Extracted,
) {
  require known.size < scan_size, scans.size % scan_size == 0

  for scan in scans.chunks(scan_size) {
    if found.changes.size >= enough { break }
    changes = plain_extract(known, scan[scan_size - known.size..])
    replay(edit known, changes)
    found.changes.extend(changes)
    found.ends.push(found.changes.size)
  }
}

// Returns where `scan` differs from `known`, a byte at a time.
pub fn plain_extract(known: [u8], scan: [u8]) -> List<Change> {
  require known.size == scan.size

  // Each change is a real one, and has the scan's bits.
  claim every change in result {
    change.breaker < scan.size
      and change.bits == scan[change.breaker] % 16
      and change.bits != known[change.breaker]
  }

  // None is missed.
  claim every i in 0..scan.size {
    if scan[i] % 16 != known[i] {
      any change in result { change.breaker == i }
    }
  }

  claim result == differences(known, scan)

  var found = List<Change>()
  for breaker, byte in scan {
    bits = byte % 16
    if bits != known[breaker] { found.push(Change { breaker, bits }) }
  }

  found
}

// Turns the relevant bits of one scan into those of the next.
pub fn replay(edit known: [u8], changes: [Change]) {
  // A breaker ends up with the bits of one of its changes, or is left alone if it has none.
  claim known.size == (old known).size
  claim every i in 0..known.size {
    if any change in changes { change.breaker == i } {
      any change in changes { change.breaker == i and known[i] == change.bits }
    } else {
      known[i] == (old known)[i]
    }
  }

  for change in changes { known[change.breaker] = change.bits }
}

// Replaying what `extract` finds, a scan at a time, gives exactly each scan's relevant bits.
pub fn replay_gives_every_scan(known: [u8], scans: [u8], scan_size: Size) -> ProofOnly<Bool> {
  require known.size < scan_size, scans.size % scan_size == 0
  claim result

  var latest = copy known, found = Extracted {}, replayed = copy known
  extract(edit latest, scans, scan_size, Size.largest(), edit found)
  spec var is_right = found.ends.size * scan_size == scans.size
  var start: Size = 0
  for index, end in found.ends {
    invariant is_right and start == found.start_of(index)
    invariant replayed == bits_before(known, scans, scan_size, index)
      and replayed.size == known.size

    spec statuses = scans[(index + 1) * scan_size - known.size..(index + 1) * scan_size]
    prove found.of_scan(index) == differences(replayed, statuses)
    replay(edit replayed, found.changes[start..end])
    spec is_right = is_right and replayed == statuses.map(byte => byte % 16)
    start = end
  }

  proof_only(is_right)
}
