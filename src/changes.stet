// Finds the breakers whose relevant bits differ from one scan to the next, and replays them.
import masks
import ./status { Bits, relevant }

// A breaker, by its place in the scan, and its new bits.
pub data Change { breaker: Size, bits: Bits }

// No byte's relevant bits equal this, so the first scan has a change for every breaker.
const unseen: u8 = 0xff

// Returns what is known of each breaker before the first scan.
pub fn before_first_scan(breaker_count: Size) -> List<u8> { List.filled(breaker_count, unseen) }

const block_size = 64

// Returns where `scan` differs from `known`, the relevant bits of the scan before it.
pub simd fn extract(known: [u8], scan: [u8]) -> List<Change> {
  require known.size == scan.size
  tested claim same as plain_extract

  var found = List<Change>(), at: Size = 0
  while at + block_size <= scan.size {
    var changed = masks.bitmask_x64(k => relevant(scan[at + k]) != known[at + k])
    while changed != 0 {
      breaker = at + masks.first_set_bit(changed)
      found.push(Change { breaker, bits: relevant(scan[breaker]) })
      changed = masks.clear_first_set_bit(changed)
    }

    at += block_size
  }

  for breaker in at..scan.size {
    bits = relevant(scan[breaker])
    if bits != known[breaker] { found.push(Change { breaker, bits }) }
  }

  found
}

// The version that `extract` is checked against, a byte at a time.
pub fn plain_extract(known: [u8], scan: [u8]) -> List<Change> {
  require known.size == scan.size

  // Each change is a real one, and has the scan's bits.
  claim every change in result {
    change.breaker < scan.size
      and change.bits == scan[change.breaker] % 16
      and change.bits != known[change.breaker]
  }

  // None is missed.
  claim every i in 0..scan.size {
    if scan[i] % 16 != known[i] {
      any change in result { change.breaker == i }
    }
  }

  var found = List<Change>()
  for breaker, byte in scan {
    bits = byte % 16
    if bits != known[breaker] { found.push(Change { breaker, bits }) }
  }

  found
}

// Turns the relevant bits of one scan into those of the next.
pub fn replay(edit known: [u8], changes: [Change]) {
  // A breaker ends up with the bits of one of its changes, or is left alone if it has none.
  claim known.size == (old known).size
  claim every i in 0..known.size {
    if any change in changes { change.breaker == i } {
      any change in changes { change.breaker == i and known[i] == change.bits }
    } else {
      known[i] == (old known)[i]
    }
  }

  for change in changes { known[change.breaker] = change.bits }
}

// Replaying the changes of any scan gives exactly its relevant bits, whatever came before it.
pub fn replay_gives_the_scan(known: [u8], scan: [u8]) -> ProofOnly<Bool> {
  require known.size == scan.size
  claim result

  var replayed = copy known
  replay(edit replayed, plain_extract(known, scan))
  proof_only(replayed.size == scan.size and every i in 0..scan.size { replayed[i] == scan[i] % 16 })
}
