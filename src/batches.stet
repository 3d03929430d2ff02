// Reduces a run of scans to their times and their changes.
import ./changes { Extracted }
import ./recording { time_size }

// Scans that follow one another. Their times haven't been checked yet.
pub type Batch { pub readonly times: List<Int> = [], pub readonly found: Extracted = Extracted {} }

pub fn Batch.new() -> Batch { Batch {} }

// Adds the whole scans at the start of `bytes`, until the batch has `enough` changes. Returns the
// number of bytes that they took. `known` follows the relevant bits of the latest scan.
pub fn Batch.add(edit self, edit known: [u8], bytes: [u8], enough: Size) -> Size {
  scan_size = time_size + known.size
  changes.extract(
    edit known,
    bytes[..bytes.size - bytes.size % scan_size],
    scan_size,
    enough,
    edit @found,
  )
  used = (@found.ends.size - @times.size) * scan_size
  for at in 0..used by scan_size { @times.push(Int.wrap(bytes.load_le64(at))) }
  used
}
