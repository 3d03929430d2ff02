// Takes a recording's scans in order, checks their times, and passes them to a command.
import cores
import io
import ./batches { Attempt, Batch, Layout, Sizes, Span }
import ./changes { Change, is_in_order }
import ./output { Output }
import ./recording { Damage, Input, Scan, Unreadable, time_size }

// What a command makes of the scans.
pub trait Printer {
  // Says which changes are coming. Reading the scans pushes all else out of the cache, and it's
  // quicker to fetch what a whole batch needs at once.
  prefetch(self, coming: [Change])

  add(edit self, scan: Scan, edit out: Output) fails io.Error
    proved require is_in_order(scan.changes)

  // Follows the last scan, if there was one. `damage` is what stopped the scans early, if anything
  // did, and the output has to say so.
  finish(edit self, damage: Damage?, edit out: Output) fails io.Error
}

type Player<P: Printer> {
  printer: P,
  out: Output = Output(),
  scan_count: Int = 0,
  first_time: Moment = Moment.epoch(),
  latest: Moment = Moment.epoch(),
}

// Passes the next scan to the command.
inline fn Player.show(edit self, scan: Scan) {
  // The scans come one at a time, and never with a time that goes back.
  proved require scan.number == @scan_count + 1 and scan.time >= @latest
  proved require is_in_order(scan.changes)
  claim if succeeds { @scan_count == scan.number and @latest == scan.time }

  @printer.add(scan, edit @out)
  (@scan_count, @latest) = (scan.number, scan.time)
}

fn Player.play(edit self, batch: Batch) {
  // Each scan of the batch is shown once, in order, with its own time and changes.
  claim before Player<P>.show(_, scan) {
    index = scan.number - old @scan_count - 1
    batch.times.get(index) == scan.time.ms() and scan.changes == batch.found.of_scan(index)
  }

  // No scan is shown here unless the next one has a time that's accepted.
  claim before Player<P>.show(_, scan) {
    batch.times.get(scan.number - old @scan_count) is some(next)
      and scan.time.ms() <= next < 253_402_300_800_000
  }

  claim if succeeds {
    Player.show.calls.size == batch.times.size and @scan_count == old @scan_count + batch.times.size
  }

  @printer.prefetch(batch.found.changes)
  var start: Size = 0
  for index, ms in batch.times {
    invariant @scan_count == old @scan_count + index and start == batch.found.start_of(index)

    number = @scan_count + 1
    time = recording.time_from_ms(ms)
      else fail @stop("the time of scan {number} isn't in the years 1970 to 9999")

    if time < @latest { fail @stop("scan {number} is older than the one before it") }
    end = batch.found.ends[index]
    @show(Scan { number, time, changes: batch.found.changes[start..end] })
    start = end
  }
}

// A recorder may well fail in a disturbance, so the scans before any damage still get their ending.
fn Player.stop(edit self, message: Str) -> Damage {
  damage = Damage { message }
  if @scan_count > 0 { @printer.finish(damage, edit @out) }
  @out.flush()
  damage
}

// So do the scans before a read that fails.
fn Player.stop_reading(edit self, error: io.Error) -> Unreadable {
  _ = @stop("scan {@scan_count + 1} couldn't be read")
  Unreadable { error }
}

// `spare_bytes` is what followed the last whole scan.
fn Player.finish(edit self, spare_bytes: Int) {
  claim if succeeds { spare_bytes <= 0 and @scan_count != 0 }

  if spare_bytes > 0 { fail @stop("scan {@scan_count + 1} is cut short") }
  if @scan_count == 0 { fail @stop("there are no scans") }
  @printer.finish(none, edit @out)
  @out.flush()
}

// Prints the scans that follow the names. Those before any damage, or before a read that fails,
// are printed before the call fails.
pub fn print_scans<P: Printer + Owned>(
  take input: Input,
  breaker_count: Size,
  take printer: P,
  sizes: Sizes = Sizes {},
) {
  // A stream is taken up where the first scan left it.
  claim before Player<P>.play_stream(player, stream, known, layout) {
    layout.start == (old input).reader.position()
      and layout.breaker_count == breaker_count
      and every contents: List<u8> {
        if io.holds(stream.name, contents) {
          layout.is_ready(stream.position(), known, contents, player.scan_count)
        }
      }
  }

  // And so is a file.
  claim before play_file<P>(_, layout, _, _, player) {
    layout == Layout { start: (old input).reader.position(), breaker_count }
      and player.scan_count == 1
  }

  Input { reader, file } = take input
  var stream = reader, player = Player { printer }, known = changes.before_first_scan(breaker_count)
  scan_size = time_size + breaker_count
  layout = Layout { start: stream.position(), breaker_count }
  player.play_first(edit stream, edit known)
  if file is some(opened)
      and stream.size() is some(size)
      and player.scan_count == 1
      and layout.start <= size - scan_size {
    scan_count = (size - layout.start) / scan_size
    player = play_file(opened, layout, scan_count, sizes, player)
    if player.scan_count != scan_count { panic("the spans should have covered the file") }
    player.finish((size - layout.start) % scan_size)
  } else {
    player.play_stream(edit stream, edit known, layout)
  }
}

// Plays the first scan, if there's a whole one.
fn Player.play_first(edit self, edit input: io.Reader, edit known: [u8]) {
  proved require @scan_count == 0 and known == changes.nothing_known(known.size)
  claim never uses files except [files.read]
  spec layout = Layout { start: (old input).position(), breaker_count: (old known).size }

  claim before Player<P>.play(_, batch) {
    every contents: List<u8> {
      if io.holds((old input).name, contents) { layout.agrees(batch, contents, 0) }
    }
  }

  claim every contents: List<u8> {
    if succeeds and io.holds(input.name, contents) {
      layout.is_ready(input.position(), known, contents, @scan_count)
    }
  }

  claim input.name == (old input).name

  scan_size = time_size + known.size
  if recording.fill(edit input, scan_size) < scan_size { return }
  batch = Batch.of_first_scan(edit known, input.buffered()[..scan_size])
  prove every contents: List<u8> {
    if io.holds(input.name, contents) {
      layout.agrees(batch, contents, 0)
        and layout.is_ready(input.position() + scan_size, known, contents, 1)
    }
  }

  @play(batch)
  @first_time = @latest
  @out.flush()
  input.skip(scan_size)
}

// Nearly all of the time goes on reading, so every core reads and compares batches of its own.
fn play_file<P: Printer + Owned>(
  file: io.File,
  layout: Layout,
  scan_count: Size,
  sizes: Sizes,
  take initial: Player<P>,
) -> Player<P> {
  cores.fold(
    layout.spans(scan_count, sizes),
    :in_order,
    initial,
    span => batches.read(file, layout, span, sizes),
    (edit player, take attempt) => player.play_span(attempt, file, layout, sizes),
  )
}

// Plays an attempt, and then reads and plays whatever it left of its span.
fn Player.play_span(
  edit self,
  take first_attempt: Attempt,
  file: io.File,
  layout: Layout,
  sizes: Sizes,
) {
  // That the cores hand in their spans in order is checked on every call.
  require first_attempt.span.first == @scan_count
  require first_attempt.span.first + first_attempt.batch.times.size <= first_attempt.span.end
  claim never uses files except [files.read]
  claim if succeeds { @scan_count == (old first_attempt).span.end }

  // Each batch goes on from the scan where the last one stopped.
  claim before Player<P>.play(player, batch) {
    every contents: List<u8> {
      if io.holds(file.name, contents)
          and layout.agrees((old first_attempt).batch, contents, (old first_attempt).span.first) {
        layout.agrees(batch, contents, player.scan_count)
      }
    }
  }

  var attempt = first_attempt
  while @play_attempt(attempt, file, layout) is some(rest) {
    attempt = batches.read(file, layout, rest, sizes)
  }
}

// Returns the part of the attempt's span that's still to be read.
fn Player.play_attempt(edit self, attempt: Attempt, file: io.File, layout: Layout) -> Span? {
  batches.check_start(file, layout, @first_time) catch error { fail @stop_reading(error) }
  @play(attempt.batch)
  if attempt.error is some(error) { fail @stop_reading(error) }
  if @scan_count < attempt.span.end {
    Span { first: @scan_count, end: attempt.span.end }
  } else {
    none
  }
}

// Only the claims need `_layout`.
fn Player.play_stream(edit self, edit input: io.Reader, edit known: [u8], _layout: Layout) {
  claim never uses files except [files.read]

  // Each batch goes on from the scan where the last one stopped.
  claim before Player<P>.play(player, batch) {
    every contents: List<u8> {
      if io.holds((old input).name, contents)
          and _layout.is_ready((old input).position(), old known, contents, old @scan_count) {
        _layout.agrees(batch, contents, player.scan_count)
      }
    }
  }

  // It succeeds only if the input ends just where its last scan does.
  claim every contents: List<u8> {
    if succeeds
        and io.holds(input.name, contents)
        and _layout.is_ready((old input).position(), old known, contents, old @scan_count) {
      _layout.start + @scan_count * (time_size + known.size) >= min(contents.size, input.end)
    }
  }

  scan_size = time_size + known.size
  loop {
    invariant input.name == (old input).name and input.end == (old input).end
    invariant every contents: List<u8> {
      if io.holds(input.name, contents)
          and _layout.is_ready((old input).position(), old known, contents, old @scan_count) {
        _layout.is_ready(input.position(), known, contents, @scan_count)
      }
    }

    size = recording.fill(edit input, scan_size) catch failure { fail @stop_reading(failure.error) }
    if size < scan_size { break }
    var batch = Batch()
    spec empty = batch
    spec was_known = known
    used = batch.add(edit known, input.buffered(), Size.largest())
    prove every contents: List<u8> {
      if io.holds(input.name, contents)
          and _layout.is_ready((old input).position(), old known, contents, old @scan_count) {
        _layout.agrees(batch, contents, @scan_count)
          and _layout.is_ready(
            input.position() + used,
            known,
            contents,
            @scan_count + batch.times.size,
          )
      }
    } by {
      batches.reads_a_batch(
        _layout,
        empty,
        batch,
        was_known,
        known,
        input.buffered(),
        used,
        input.position(),
        contents,
        @scan_count,
      )
    }

    input.skip(used)
    @play(batch)

    // A pipe may keep us waiting, so what it has sent so far is printed first.
    @out.flush()
  }

  @finish(input.buffered().size)
}
