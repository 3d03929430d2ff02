// Why a batch that's read in pieces has the same scans as the file.
part of batches

// Whether the batch is right so far, and `known` has the bits before the scan that comes next.
spec fn Layout.is_read_up_to(self, batch: Batch, known: [u8], contents: [u8], first: Int) -> Bool {
  @agrees(batch, contents, first)
    and known == bits_before(
      changes.nothing_known(@breaker_count),
      @scans_in(contents),
      time_size + @breaker_count,
      first + batch.times.size,
    )
}

proof fn reads_on(
  layout: Layout,
  earlier: Batch,
  batch: Batch,
  was_known: [u8],
  known: [u8],
  bytes: [u8],
  used: Int,
  contents: [u8],
  first: Int,
) {
  require first >= 0, was_known.size == layout.breaker_count
  require layout.is_read_up_to(earlier, was_known, contents, first)
  require appears_at(
    contents,
    bytes,
    layout.start + (first + earlier.times.size) * (time_size + layout.breaker_count),
  )
  require batch.follows(earlier, was_known, bytes, used)
  require known == bits_before(
    was_known,
    bytes,
    time_size + layout.breaker_count,
    batch.times.size - earlier.times.size,
  )
  claim layout.is_read_up_to(batch, known, contents, first)

  scans = layout.scans_in(contents)
  scan_size = time_size + layout.breaker_count
  skipped = first + earlier.times.size
  count = batch.times.size - earlier.times.size
  unseen = changes.nothing_known(layout.breaker_count)
  prove appears_at(scans, bytes, skipped * scan_size)
  prove every i in 0..count {
    statuses_of(bytes, scan_size, layout.breaker_count, i)
        == statuses_of(scans, scan_size, layout.breaker_count, skipped + i)
      and time_of(bytes, scan_size, i) == time_of(scans, scan_size, skipped + i)
  }

  prove every i in 0..=count {
    bits_before(was_known, bytes, scan_size, i)
      == bits_before(unseen, scans, scan_size, skipped + i)
  }

  prove every i in 0..count {
    changes.changes_in(was_known, bytes, scan_size, i)
      == changes.changes_in(unseen, scans, scan_size, skipped + i)
  }
}

// The same for a batch that's made from one read.
proof fn reads_a_batch(
  layout: Layout,
  empty: Batch,
  batch: Batch,
  was_known: [u8],
  known: [u8],
  bytes: [u8],
  used: Int,
  position: Int,
  contents: [u8],
  first: Int,
) {
  require layout.is_ready(position, was_known, contents, first),
    appears_at(contents, bytes, position)
  require empty.times.is_empty(),
    batch.follows(empty, was_known, bytes, used),
    known.size == was_known.size
  require known == bits_before(was_known, bytes, time_size + layout.breaker_count, batch.times.size)
  claim layout.agrees(batch, contents, first)
  claim layout.is_ready(position + used, known, contents, first + batch.times.size)

  reads_on(layout, empty, batch, was_known, known, bytes, used, contents, first)
}
