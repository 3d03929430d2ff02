// Finds the breakers whose relevant bits differ from one scan to the next, and replays them.
import masks
import ./status { Bits, relevant, relevant_bits }

// A breaker, by its place in the scan, and its new bits.
pub data Change { breaker: Size, bits: Bits }

// No byte's relevant bits equal this, so the first scan has a change for every breaker.
const unseen: u8 = 0xff

// Returns what is known of each breaker before the first scan.
pub fn before_first_scan(breaker_count: Size) -> List<u8> { List.filled(breaker_count, unseen) }

// The changes of several scans in a row, and where in that list each scan's changes end.
pub data Extracted { changes: List<Change> = [], ends: List<Size> = [] }

const block_size = 64

// Two blocks at a time keep more loads in flight than one does.
const strip_size = 2 * block_size

// The processor doesn't foresee the jumps from scan to scan, so it's told what comes this far on.
const prefetch_distance = 512

// Adds the changes of `scans` to `found`, and stops between two scans once that has `enough`. Each
// scan takes `scan_size` bytes, and ends with its statuses. `known` has the relevant bits of the
// scan before these, and is kept up to date.
pub fn extract(
  edit known: [u8],
  scans: [u8],
  scan_size: Size,
  enough: Size,
  edit found: Extracted,
) {
  require known.size < scan_size, scans.size % scan_size == 0
  tested claim same as plain_extract_all

  offset = scan_size - known.size
  is_narrow = known.size < strip_size
  blocks: List<Size> = if is_narrow { [] } else { changed_blocks(known, scans, scan_size) }
  for scan in scans.chunks(scan_size) {
    if found.changes.size >= enough { break }
    if is_narrow {
      extract_bytes(edit known, scan[offset..], edit found.changes)
    } else {
      extract_blocks(edit known, scan[offset..], blocks, edit found.changes)
    }

    found.ends.push(found.changes.size)
  }
}

// Returns where the blocks start in which any of the scans differs from `known`. It goes down all
// the scans a strip at a time, so that `known` is loaded and the result is tested only once.
simd fn changed_blocks(known: [u8], scans: [u8], scan_size: Size) -> List<Size> {
  require strip_size <= known.size < scan_size

  var blocks = List<Size>()
  for next in 0..known.size by strip_size {
    start = min(next, known.size - strip_size)  // The last strip may overlap the one before it.
    var before = [[u8(0); block_size]; 2], flipped = [[u8(0); block_size]; 2]
    for half in 0..2 {
      for k in 0..block_size { before[half][k] = known[start + half * block_size + k] }
    }

    var at = scan_size - known.size + start
    while at + strip_size <= scans.size {
      for half in 0..2 {
        block = at + half * block_size
        scans.prefetch(block + prefetch_distance)
        for k in 0..block_size { flipped[half][k] |= scans[block + k] ^ before[half][k] }
      }

      at += scan_size
    }

    for half in 0..2 {
      // An unseen breaker has changed, whatever its bits are.
      changed = masks.bitmask_x64(k => {
        ((flipped[half][k] & relevant_bits) | (before[half][k] & ~relevant_bits)) != 0
      })

      if changed != 0 { blocks.push(start + half * block_size) }
    }
  }

  blocks
}

// Where two blocks overlap, the first brings `known` up to date, so no change is found twice.
simd fn extract_blocks(edit known: [u8], statuses: [u8], blocks: [Size], edit found: List<Change>) {
  require known.size == statuses.size

  for start in blocks {
    block = statuses[start..start + block_size]
    edit before = known[start..start + block_size]
    var changed = masks.bitmask_x64(k => relevant(block[k]) != before[k])
    while changed != 0 {
      k = masks.first_set_bit(changed)
      before[k] = relevant(block[k])
      found.push(Change { breaker: start + k, bits: relevant(block[k]) })
      changed = masks.clear_first_set_bit(changed)
    }
  }
}

// For scans that are too short for a strip.
fn extract_bytes(edit known: [u8], statuses: [u8], edit found: List<Change>) {
  require known.size == statuses.size

  for breaker, byte in statuses {
    bits = relevant(byte)
    if bits != known[breaker] {
      known[breaker] = bits
      found.push(Change { breaker, bits })
    }
  }
}

// The version that `extract` is checked against, a scan at a time.
fn plain_extract_all(
  edit known: [u8],
  scans: [u8],
  scan_size: Size,
  enough: Size,
  edit found: Extracted,
) {
  require known.size < scan_size, scans.size % scan_size == 0

  for scan in scans.chunks(scan_size) {
    if found.changes.size >= enough { break }
    changes = plain_extract(known, scan[scan_size - known.size..])
    replay(edit known, changes)
    found.changes.extend(changes)
    found.ends.push(found.changes.size)
  }
}

// Returns where `scan` differs from `known`, a byte at a time.
pub fn plain_extract(known: [u8], scan: [u8]) -> List<Change> {
  require known.size == scan.size

  // Each change is a real one, and has the scan's bits.
  claim every change in result {
    change.breaker < scan.size
      and change.bits == scan[change.breaker] % 16
      and change.bits != known[change.breaker]
  }

  // None is missed.
  claim every i in 0..scan.size {
    if scan[i] % 16 != known[i] {
      any change in result { change.breaker == i }
    }
  }

  var found = List<Change>()
  for breaker, byte in scan {
    bits = byte % 16
    if bits != known[breaker] { found.push(Change { breaker, bits }) }
  }

  found
}

// Turns the relevant bits of one scan into those of the next.
pub fn replay(edit known: [u8], changes: [Change]) {
  // A breaker ends up with the bits of one of its changes, or is left alone if it has none.
  claim known.size == (old known).size
  claim every i in 0..known.size {
    if any change in changes { change.breaker == i } {
      any change in changes { change.breaker == i and known[i] == change.bits }
    } else {
      known[i] == (old known)[i]
    }
  }

  for change in changes { known[change.breaker] = change.bits }
}

// Replaying the changes of any scan gives exactly its relevant bits, whatever came before it.
pub fn replay_gives_the_scan(known: [u8], scan: [u8]) -> ProofOnly<Bool> {
  require known.size == scan.size
  claim result

  var replayed = copy known
  replay(edit replayed, plain_extract(known, scan))
  proof_only(replayed.size == scan.size and every i in 0..scan.size { replayed[i] == scan[i] % 16 })
}
