// Reduces a run of scans to their times and their changes. Any run of a file can be done by itself.
import io
import ./changes { Extracted }
import ./recording { time_size }
import ./status { relevant }

// Scans that follow one another. Their times haven't been checked yet.
pub type Batch { pub readonly times: List<Int> = [], pub readonly found: Extracted = Extracted {} }
  claim @found.is_whole()

pub fn Batch.new() -> Batch { Batch {} }

// The first scan has a change for every breaker, so its batch is made just that large.
pub fn Batch.of_first_scan(edit known: [u8], scan: [u8]) -> Batch {
  var batch = Batch {}
  batch.found.changes.reserve_exact(known.size)
  _ = batch.add(edit known, scan, Size.largest())
  batch
}

// Adds the whole scans at the start of `bytes`, until the batch has `enough` changes. Returns the
// number of bytes that they took. `known` follows the relevant bits of the latest scan.
pub fn Batch.add(edit self, edit known: [u8], bytes: [u8], enough: Size) -> Size {
  scan_size = time_size + known.size
  changes.extract(
    edit known,
    bytes[..bytes.size - bytes.size % scan_size],
    scan_size,
    enough,
    edit @found,
  )
  used = (@found.ends.size - @times.size) * scan_size
  for at in 0..used by scan_size { @times.push(Int.wrap(bytes.load_le64(at))) }
  used
}

// How the work on a file is divided. No choice of these changes an answer.
pub data Sizes {
  // Each read is compared while it's still in its core's cache.
  read_bytes: Size = 256 * 1024,
  batch_bytes: Size = 16 * 1024 * 1024,
  // A batch also has to read the scan before it, so it takes at least this many of its own.
  min_scans: Size where it > 0 = 16,
  // These two bound the memory of the batches that are waiting for their turn.
  max_scans: Size where it > 0 = 4096,
  enough_changes: Size where it > 0 = 64 * 1024,
}

// Where the whole scans are in a file. They're counted from 0.
pub data Layout { start: Size, breaker_count: Size, scan_count: Size }

pub data Span { first: Size, end: Size } where 0 < first < end

// Divides the scans after the first into the spans that each make a batch.
pub fn Layout.spans(self, sizes: Sizes) -> List<Span> {
  fitting = sizes.batch_bytes / (time_size + @breaker_count)
  step = max(sizes.min_scans, min(fitting, sizes.max_scans))
  var spans = List<Span>()
  for first in 1..@scan_count by step {
    spans.push(Span { first, end: min(first + step, @scan_count) })
  }

  spans
}

// A batch from the start of `span`. It stops short if it has enough changes, or at an error.
pub data Attempt { span: Span, batch: Batch, error: io.Error? }

pub fn read(file: io.File, layout: Layout, span: Span, sizes: Sizes) -> Attempt {
  var batch = Batch()
  batch.read(file, layout, span, sizes) catch error { return Attempt { span, batch, error } }
  Attempt { span, batch, error: none }
}

fn Batch.read(edit self, file: io.File, layout: Layout, span: Span, sizes: Sizes) {
  scan_size = time_size + layout.breaker_count
  end = layout.start + span.end * scan_size
  var at = layout.start + span.first * scan_size

  // The largest block comes first, so that it gets the place that the last batch's left free.
  var buffer = List.filled(min(max(sizes.read_bytes / scan_size, 1) * scan_size, end - at), u8(0))
  var known = List.filled(layout.breaker_count, u8(0))
  if file.read_at(at - known.size, edit known) < known.size { fail shrunk(file) }
  for edit byte in known { byte = relevant(byte) }

  // Growing would leave lists of every smaller size in this core's heap.
  scan_count = span.end - span.first
  @times.reserve_exact(scan_count)
  @found.ends.reserve_exact(scan_count)
  @found.changes.reserve_exact(2 * scan_count)

  while at < end and @found.changes.size < sizes.enough_changes {
    wanted = min(buffer.size, end - at)
    size = file.read_at(at, edit buffer[..wanted])
    if size < scan_size { fail shrunk(file) }
    at += @add(edit known, buffer[..size], sizes.enough_changes)
  }
}

// This is what an io.Reader says of a file that has become shorter since it was opened.
fn shrunk(file: io.File) -> io.Error { file.error(:busy) }
