// Reduces a run of scans to their times and their changes. Any run of a file can be done by itself.
part proofs/batches

import io
import ./changes { Change, Extracted, bits_before, bits_of, differences, is_in_order, statuses_of }
import ./inputs { shrunk }
import ./recording { time_size }
import ./status { relevant }

// Scans that follow one another. Their times haven't been checked yet.
pub type Batch { pub readonly times: List<Int> = [], pub readonly found: Extracted = Extracted {} }
  claim @found.is_whole() and @times.size == @found.ends.size
  claim every i in 0..@times.size { is_in_order(@found.of_scan(i)) }

pub fn Batch.new() -> Batch {
  claim result.times.is_empty() and result.found.changes.is_empty()

  Batch {}
}

pub inline fn Batch.changes_of(self, index: Size) -> [Change] {
  require index < @times.size
  claim result == @found.of_scan(index)

  start = if index == 0 { 0 } else { @found.ends[index - 1] }
  @found.changes[start..@found.ends[index]]
}

// The number in the first 8 bytes of one of `scans`.
spec fn time_of(scans: [u8], scan_size: Int, index: Int) -> Int {
  at = index * scan_size
  if 0 <= at <= scans.size - time_size { little_endian(scans[at..at + time_size]) } else { 0 }
}

// Whether this is `earlier`, followed by the scans that take the first `used` of `bytes`.
pub spec fn Batch.follows(self, earlier: Batch, known: [u8], bytes: [u8], used: Int) -> Bool {
  scan_size = time_size + known.size
  count = @times.size - earlier.times.size
  count >= 0
    and used == count * scan_size
    and used <= bytes.size
    and @found.follows(earlier.found, known, bytes, scan_size, count)
    and earlier.times.is_prefix_of(@times)
    and every i in earlier.times.size..@times.size {
      u64.wrap(@times[i]) == time_of(bytes, scan_size, i - earlier.times.size)
    }
}

// Whether these are some of `scans`, one after another from the one at `first`, each with its time
// and its differences from the scan before it. `known` is what's known before all of `scans`.
pub spec fn Batch.is_from(self, scans: [u8], known: [u8], first: Int) -> Bool {
  scan_size = time_size + known.size
  (first + @times.size) * scan_size <= scans.size and every i in 0..@times.size {
    u64.wrap(@times[i]) == time_of(scans, scan_size, first + i)
      and @found.of_scan(i) == changes.changes_in(known, scans, scan_size, first + i)
  }
}

// The first scan has a change for every breaker, so its batch is made just that large.
pub fn Batch.of_first_scan(edit known: [u8], scan: [u8]) -> Batch {
  require scan.size == time_size + known.size
  claim result.times.size == 1 and result.is_from(scan, old known, 0)
  claim known == bits_of(scan[time_size..])

  var batch = Batch {}
  batch.found.changes.reserve_exact(known.size)
  _ = batch.add(edit known, scan, Size.largest())
  batch
}

// Adds the whole scans at the start of `bytes`, until the batch has `enough` changes. Returns the
// number of bytes that they took. `known` follows the relevant bits of the latest scan.
pub fn Batch.add(edit self, edit known: [u8], bytes: [u8], enough: Size) -> Size {
  claim @follows(old self, old known, bytes, result)
  claim known
    == bits_before(old known, bytes, time_size + known.size, @times.size - (old @times).size)
  claim bytes.size - result < time_size + known.size or @found.changes.size >= enough
  claim if (old @found.changes).size < enough and bytes.size >= time_size + known.size {
    result > 0
  }

  scan_size = time_size + known.size
  whole_scans = bytes[..bytes.size - bytes.size % scan_size]
  changes.extract(edit known, whole_scans, scan_size, enough, edit @found)
  count = @found.ends.size - @times.size

  prove every i in 0..count {
    changes.changes_in(old known, whole_scans, scan_size, i)
      == changes.changes_in(old known, bytes, scan_size, i)
  }

  for index in 0..count {
    invariant @times.size == (old @times).size + index and (old @times).is_prefix_of(@times)
    invariant every i in (old @times).size..@times.size {
      u64.wrap(@times[i]) == time_of(bytes, scan_size, i - (old @times).size)
    }

    @times.push(Int.wrap(bytes.load_le64(index * scan_size)))
  }

  count * scan_size
}

// How the work on a file is divided. No choice of these changes an answer.
pub data Sizes {
  // Each read is compared while it's still in its core's cache.
  read_bytes: Size = 256 * 1024,
  batch_bytes: Size = 16 * 1024 * 1024,
  // A batch also has to read the scan before it, so it takes at least this many of its own.
  min_scans: Size where it > 0 = 16,
  // These two bound the memory of the batches that are waiting for their turn.
  max_scans: Size where it > 0 = 4096,
  enough_changes: Size where it > 0 = 64 * 1024,
}

// A scan, or a change, is taken to be as much work as reading this many bytes.
const bytes_per_item = 256

// The usual sizes, raised so that no limit ends a batch before it's worth reading this many bytes.
pub fn Sizes.worth(bytes: Size) -> Sizes {
  usual = Sizes {}
  Sizes {
    batch_bytes: max(usual.batch_bytes, bytes),
    max_scans: max(usual.max_scans, bytes / bytes_per_item),
    enough_changes: max(usual.enough_changes, bytes / bytes_per_item),
  }
}

// Where the scans are in a file. They're counted from 0.
pub data Layout { start: Size, breaker_count: Size }

pub spec fn Layout.scans_in(self, contents: [u8]) -> [u8] { contents[min(@start, contents.size)..] }

// Whether a batch has the scans of a file with these contents, from the one at `first`.
pub spec fn Layout.agrees(self, batch: Batch, contents: [u8], first: Int) -> Bool {
  batch.times.is_empty()
    or batch.is_from(@scans_in(contents), changes.nothing_known(@breaker_count), first)
}

// Whether a reader of such a file is ready for the scan at `index`: it's at that scan's start, and
// `known` has the bits of the scan before.
pub spec fn Layout.is_ready(self, position: Int, known: [u8], contents: [u8], index: Int) -> Bool {
  scan_size = time_size + @breaker_count
  index >= 0
    and position == @start + index * scan_size
    and known.size == @breaker_count
    and known
      == bits_before(changes.nothing_known(@breaker_count), @scans_in(contents), scan_size, index)
}

pub data Span { first: Size, end: Size } where 0 < first < end

// Divides the scans after the first into the spans that each make a batch.
pub fn Layout.spans(self, scan_count: Size, sizes: Sizes) -> List<Span> {
  // Each of those scans is in one span, and the spans are in order.
  claim (result.last()?.end else 1) == max(scan_count, 1)
  claim every i, span in result { span.first == (result.get(i - 1)?.end else 1) }

  fitting = sizes.batch_bytes / (time_size + @breaker_count)
  step = max(sizes.min_scans, min(fitting, sizes.max_scans))
  var spans = List<Span>()
  var first: Size = 1
  while first < scan_count {
    end = min(first + step, scan_count)
    spans.push(Span { first, end })
    first = end
  }

  spans
}

// Makes a batch of the scans at the start of a stream's buffer, and returns the number of bytes
// that they took.
pub fn from_buffer(edit known: [u8], buffered: [u8]) -> (Batch, Size) {
  claim known.size == (old known).size and result.1 <= buffered.size

  // Wherever in a file the buffer is from, the batch has that file's next scans.
  claim every layout: Layout, position: Int, contents: List<u8>, first: Int {
    if layout.is_ready(position, old known, contents, first)
        and appears_at(contents, buffered, position) {
      layout.agrees(result.0, contents, first)
        and layout.is_ready(position + result.1, known, contents, first + result.0.times.size)
    }
  }

  // The input may have been read far ahead, and noise takes more memory as changes.
  scans = buffered.first_items(max(time_size + known.size, Sizes {}.read_bytes))
  var batch = Batch()
  spec empty = batch
  used = batch.add(edit known, scans, Size.largest())
  prove every layout: Layout, position: Int, contents: List<u8>, first: Int {
    if layout.is_ready(position, old known, contents, first)
        and appears_at(contents, buffered, position) {
      layout.agrees(batch, contents, first)
        and layout.is_ready(position + used, known, contents, first + batch.times.size)
    }
  } by {
    reads_a_batch(layout, empty, batch, old known, known, scans, used, position, contents, first)
  }

  (batch, used)
}

// A batch from the start of `span`. It stops short if it has enough changes, or at an error.
pub data Attempt { span: Span, batch: Batch, error: io.Error? }

pub fn read(file: io.File, layout: Layout, span: Span, sizes: Sizes) -> Attempt {
  claim never uses files except [files.read]

  // If the file stays as it is, each scan gets its own time, and its changes from the scan before.
  claim every contents: List<u8> {
    if io.holds(file.name, contents) { layout.agrees(result.batch, contents, span.first) }
  }

  // It keeps within its span, and always gets somewhere unless there's an error.
  claim result.span == span and span.first + result.batch.times.size <= span.end
  claim result.error is not none or result.batch.times.size > 0

  var batch = Batch()
  batch.read(file, layout, span, sizes) catch error { return Attempt { span, batch, error } }
  Attempt { span, batch, error: none }
}

fn Batch.read(edit self, file: io.File, layout: Layout, span: Span, sizes: Sizes) {
  proved require @times.is_empty() and @found.changes.is_empty()
  claim every contents: List<u8> {
    if io.holds(file.name, contents) { layout.agrees(self, contents, span.first) }
  }

  claim span.first + @times.size <= span.end
  claim fails or @times.size > 0

  scan_size = time_size + layout.breaker_count
  end = layout.start + span.end * scan_size
  var at = layout.start + span.first * scan_size

  // The largest block comes first, so that it gets the place that the last batch's left free.
  var buffer = List.filled(min(max(sizes.read_bytes / scan_size, 1) * scan_size, end - at), u8(0))
  var known = List.filled(layout.breaker_count, u8(0))
  if file.read_at(at - known.size, edit known) < known.size { fail shrunk(file) }
  for edit byte in known { byte = relevant(byte) }

  // Growing would leave lists of every smaller size in this core's heap.
  scan_count = span.end - span.first
  @times.reserve_exact(scan_count)
  @found.ends.reserve_exact(scan_count)
  @found.changes.reserve_exact(2 * scan_count)

  while at < end and @found.changes.size < sizes.enough_changes {
    invariant at == layout.start + (span.first + @times.size) * scan_size and at <= end

    // Each read goes on from the bits that the last one left.
    invariant every contents: List<u8> {
      if io.holds(file.name, contents) { layout.is_read_up_to(self, known, contents, span.first) }
    }

    wanted = min(buffer.size, end - at)
    size = file.read_at(at, edit buffer[..wanted])
    if size < scan_size { fail shrunk(file) }
    spec earlier = self
    spec was_known = known
    used = @add(edit known, buffer[..size], sizes.enough_changes)
    prove every contents: List<u8> {
      if io.holds(file.name, contents) { layout.is_read_up_to(self, known, contents, span.first) }
    } by {
      reads_on(layout, earlier, self, was_known, known, buffer[..size], used, contents, span.first)
    }

    at += used
  }
}
