// Takes a recording's scans in order, checks their times, and passes them to a command.
import cores
import io
import ./batches { Attempt, Batch, Layout, Sizes, Span }
import ./changes { Change, is_in_order }
import ./inputs { Damage, Head, Input, Unreadable }
import ./output { Output }
import ./recording { Scan, time_size }

// What a command makes of the scans.
pub trait Printer {
  // Says which changes are coming. Reading the scans pushes all else out of the cache, and it's
  // quicker to fetch what a whole batch needs at once.
  prefetch(self, coming: [Change])

  add(edit self, scan: Scan, edit out: Output) fails io.Error
    proved require is_in_order(scan.changes)

  // Follows the last scan, if there was one. `scan_count` is how many were added. `damage` is what
  // stopped them early, if anything did, and the output has to say so.
  finish(edit self, scan_count: Int, damage: Damage?, edit out: Output) fails io.Error
}

// The last scan of `batch`. A damaged scan often shows only in the time of the next one, so it's
// held back until that has been checked.
data Held { batch: Batch, time: Moment } where batch.times.size > 0

type Player<P: Printer> {
  printer: P,
  out: Output = Output(),
  shown_count: Int = 0,
  shown_time: Moment = Moment.epoch(),
  held: Held? = none,
}
  claim @shown_time >= Moment.epoch()
  claim if @held is some(held) { held.time >= @shown_time }

// These two go by all the scans that have been taken, including one that's held back.
fn Player.scan_count(self) -> Int {
  @shown_count + if @held is none { 0 } else { 1 }
}

fn Player.latest(self) -> Moment { @held?.time else @shown_time }

// Passes the next scan to the command.
inline fn Player.show(edit self, scan: Scan) {
  // The scans come one at a time, and never with a time that goes back.
  proved require @held is none and scan.number == @shown_count + 1 and scan.time >= @shown_time
  proved require is_in_order(scan.changes)
  claim if succeeds { @shown_count == scan.number and @shown_time == scan.time }

  @printer.add(scan, edit @out)
  (@shown_count, @shown_time) = (scan.number, scan.time)
}

// Whether this is the scan that's held back, with its own number, time and changes.
spec fn Player.is_holding(self, scan: Scan) -> Bool {
  @held is some(held)
    and scan.number == @shown_count + 1
    and scan.time == held.time
    and scan.changes == held.batch.found.of_scan(held.batch.times.size - 1)
}

fn Player.show_held(edit self) {
  claim before Player<P>.show(_, scan) { (old self).is_holding(scan) }
  claim if succeeds { @held is none and @shown_count == (old self).scan_count() }

  Held { batch, time } = @held.take() else return
  @show(Scan { number: @shown_count + 1, time, changes: batch.changes_of(batch.times.size - 1) })
}

// Counts the times before the first that goes back or is out of range.
fn count_accepted(times: [Int], latest: Moment) -> Size {
  claim result <= times.size and every i in 0..result { is_accepted(times, i, latest) }
  claim not is_accepted(times, result, latest)

  var previous = latest
  for index, ms in times {
    time = recording.time_from_ms(ms) else return index
    if time < previous { return index }
    previous = time
  }

  times.size
}

// The first time that's out of range. Only the claims use this, so that they'd notice a slip in the
// code's own limit.
const year_10000_ms = 253_402_300_800_000

spec fn is_accepted(times: [Int], index: Int, latest: Moment) -> Bool {
  times.get(index) is some(ms)
    and 0 <= ms < year_10000_ms
    and if index == 0 { Moment.from_ms(ms) >= latest } else { ms >= times[index - 1] }
}

// Shows the scan that was held back and those of the batch, but holds back the last of them.
fn Player.play(edit self, take batch: Batch) {
  spec taken = (old self).scan_count()
  spec times = (old batch).times

  // Each scan is shown once, in order, with its own time and changes.
  claim before Player<P>.show(_, scan) {
    index = scan.number - taken - 1
    (old self).is_holding(scan)
      or (times.get(index) == scan.time.ms() and scan.changes == (old batch).found.of_scan(index))
  }

  // No scan is shown here unless the next one has a time that's accepted.
  claim before Player<P>.show(_, scan) {
    times.get(scan.number - taken) is some(next) and scan.time.ms() <= next < year_10000_ms
  }

  claim if succeeds {
    Player.show.calls.size == @shown_count - old @shown_count
      and @scan_count() == taken + times.size
  }

  claim if succeeds and times.last() is some(ms) {
    @held is some(held) and held.batch == old batch and held.time.ms() == ms
  }

  if batch.times.is_empty() { return }
  accepted = count_accepted(batch.times, @latest())
  refused_number = @scan_count() + accepted + 1
  if accepted > 0 {
    @show_held()
    @printer.prefetch(batch.found.changes)
    for index in 0..accepted - 1 {
      invariant @held is none and @shown_count == taken + index

      time = Moment.from_ms(batch.times[index])
      @show(Scan { number: @shown_count + 1, time, changes: batch.changes_of(index) })
    }
  }

  if batch.times.get(accepted) is some(ms) { fail @refuse(refused_number, ms) }
  @held = Held { time: Moment.from_ms(batch.times[accepted - 1]), batch }
}

// Stops at a scan whose time isn't accepted. The scan before it may be the damaged one, so that's
// left out, whether it's held back or is in the same batch.
fn Player.refuse(edit self, number: Int, ms: Int) -> Damage {
  claim Player<P>.show never called

  if recording.time_from_ms(ms) is none {
    @stop("the time of scan {number} isn't in the years 1970 to 9999")
  } else {
    @stop("scan {number} is older than the one before it")
  }
}

// Stops for any other reason, which casts no doubt on the scan that's held back.
fn Player.show_held_and_stop(edit self, message: Str) -> Damage {
  claim if succeeds { @shown_count == (old self).scan_count() }

  @show_held()
  @stop(message)
}

fn Player.stop_reading(edit self, error: io.Error) -> Unreadable {
  _ = @show_held_and_stop("scan {@scan_count() + 1} couldn't be read")
  Unreadable { error }
}

// A recorder may well fail in a disturbance, so the scans that were shown still get their ending.
fn Player.stop(edit self, message: Str) -> Damage {
  damage = Damage { message }
  if @shown_count > 0 { @printer.finish(@shown_count, damage, edit @out) }
  @out.flush()
  damage
}

// `spare_bytes` is what followed the last whole scan.
fn Player.finish(edit self, spare_bytes: Int) {
  claim if succeeds {
    spare_bytes <= 0 and @shown_count == (old self).scan_count() and @shown_count != 0
  }

  if spare_bytes > 0 {
    fail @show_held_and_stop("scan {@scan_count() + 1} is cut short")
  }

  if @scan_count() == 0 { fail @stop("there are no scans") }
  @show_held()
  @printer.finish(@shown_count, none, edit @out)
  @out.flush()
}

// Prints the scans that follow the names. Those before any damage, or before a read that fails,
// are printed before the call fails.
pub fn print_scans<P: Printer + Owned>(
  take input: Input,
  breaker_count: Size,
  take printer: P,
  sizes: Sizes? = none,
) {
  // A stream is taken up where the first scan left it.
  claim before Player<P>.play_stream(player, rest, known, layout) {
    layout.start == (old input).reader.position()
      and layout.breaker_count == breaker_count
      and every contents: List<u8> {
        if io.holds(rest.reader.name, contents) {
          layout.is_ready(rest.reader.position(), known, contents, player.scan_count())
        }
      }
  }

  // And so is a file.
  claim before play_file<P>(_, _, layout, _, _, player) {
    layout == Layout { start: (old input).reader.position(), breaker_count }
      and player.scan_count() == 1
  }

  var player = Player { printer }, known = changes.before_first_scan(breaker_count)
  layout = Layout { start: input.reader.position(), breaker_count }
  player.play_first(edit input, edit known)

  // The cores begin at the second scan. An input with no whole first scan is left to the stream,
  // which says what's wrong with it.
  if player.scan_count() == 1
      and for_cores(input, layout) is some(Divisible { file, scan_count, spare_bytes }) {
    chosen = sizes else Sizes.worth(input.head.min_batch_bytes())
    player = play_file(file, input.head, layout, scan_count, chosen, player)
    if player.scan_count() != scan_count { panic("the spans should have covered the file") }
    player.finish(spare_bytes)
  } else {
    player.play_stream(edit input, edit known, layout)
  }
}

// A file that the cores can share. `spare_bytes` is what follows its last whole scan.
data Divisible { file: read io.File, scan_count: Size, spare_bytes: Int }

// Each core reads at offsets of its own, and those are worked out from the file's size. So that
// takes a file with a size, which no stream has, and the size has to take in the first scan.
fn for_cores(input: Input, layout: Layout) -> Divisible? {
  file = try input.file
  bytes = (try input.reader.size()) - layout.start
  scan_size = time_size + layout.breaker_count
  if bytes < scan_size { return none }
  Divisible { file, scan_count: bytes / scan_size, spare_bytes: bytes % scan_size }
}

// Plays the first scan, if there's a whole one.
fn Player.play_first(edit self, edit input: Input, edit known: [u8]) {
  proved require @scan_count() == 0 and known == changes.nothing_known(known.size)
  claim never uses files except [files.read]
  spec layout = Layout { start: (old input).reader.position(), breaker_count: (old known).size }

  claim before Player<P>.play(_, batch) {
    every contents: List<u8> {
      if io.holds((old input).reader.name, contents) { layout.agrees(batch, contents, 0) }
    }
  }

  claim every contents: List<u8> {
    if succeeds and io.holds(input.reader.name, contents) {
      layout.is_ready(input.reader.position(), known, contents, @scan_count())
    }
  }

  claim input.reader.name == (old input).reader.name

  scan_size = time_size + known.size
  if input.fill(scan_size) < scan_size { return }
  batch = Batch.of_first_scan(edit known, input.reader.buffered()[..scan_size])
  prove every contents: List<u8> {
    if io.holds(input.reader.name, contents) {
      layout.agrees(batch, contents, 0)
        and layout.is_ready(input.reader.position() + scan_size, known, contents, 1)
    }
  }

  @play(batch)
  input.reader.skip(scan_size)
}

// Nearly all of the time goes on reading, so every core reads and compares batches of its own.
fn play_file<P: Printer + Owned>(
  file: io.File,
  head: Head,
  layout: Layout,
  scan_count: Size,
  sizes: Sizes,
  take initial: Player<P>,
) -> Player<P> {
  cores.fold(
    layout.spans(scan_count, sizes),
    :in_order,
    initial,
    span => batches.read(file, layout, span, sizes),
    (edit player, take attempt) => player.play_span(attempt, file, head, layout, sizes),
  )
}

// Plays an attempt, and then reads and plays whatever it left of its span.
fn Player.play_span(
  edit self,
  take first_attempt: Attempt,
  file: io.File,
  head: Head,
  layout: Layout,
  sizes: Sizes,
) {
  // That the cores hand in their spans in order is checked on every call.
  require first_attempt.span.first == @scan_count()
  require first_attempt.span.first + first_attempt.batch.times.size <= first_attempt.span.end
  claim never uses files except [files.read]
  claim if succeeds { @scan_count() == (old first_attempt).span.end }

  // Each batch goes on from the scan where the last one stopped.
  claim before Player<P>.play(player, batch) {
    every contents: List<u8> {
      if io.holds(file.name, contents)
          and layout.agrees((old first_attempt).batch, contents, (old first_attempt).span.first) {
        layout.agrees(batch, contents, player.scan_count())
      }
    }
  }

  var attempt = first_attempt
  while @play_attempt(attempt, file, head) is some(rest) {
    invariant attempt.span.first == @scan_count()
      and attempt.span.end == (old first_attempt).span.end

    attempt = batches.read(file, layout, rest, sizes)
  }
}

// Returns the part of the attempt's span that's still to be read.
fn Player.play_attempt(edit self, take attempt: Attempt, file: io.File, head: Head) -> Span? {
  head.check(file) catch error { fail @stop_reading(error) }
  @play(attempt.batch)
  if attempt.error is some(error) { fail @stop_reading(error) }
  if @scan_count() < attempt.span.end {
    Span { first: @scan_count(), end: attempt.span.end }
  } else {
    none
  }
}

// Whether the input has these contents, and is ready for the player's next scan.
spec fn Player.is_in_step(self, input: Input, known: [u8], layout: Layout, contents: [u8]) -> Bool {
  io.holds(input.reader.name, contents)
    and layout.is_ready(input.reader.position(), known, contents, @scan_count())
}

// Plays the rest of an input on this core, as it arrives. Only the claims need `_layout`.
fn Player.play_stream(edit self, edit input: Input, edit known: [u8], _layout: Layout) {
  claim never uses files except [files.read]

  // Each batch goes on from the scan where the last one stopped.
  claim before Player<P>.play(player, batch) {
    every contents: List<u8> {
      if (old self).is_in_step(old input, old known, _layout, contents) {
        _layout.agrees(batch, contents, player.scan_count())
      }
    }
  }

  // It succeeds only if the input ends just where its last scan does.
  claim every contents: List<u8> {
    if succeeds and (old self).is_in_step(old input, old known, _layout, contents) {
      _layout.start + @scan_count() * (time_size + known.size)
        >= min(contents.size, input.reader.end)
    }
  }

  scan_size = time_size + known.size
  loop {
    invariant input.reader.name == (old input).reader.name
      and input.reader.end == (old input).reader.end
    invariant every contents: List<u8> {
      if (old self).is_in_step(old input, old known, _layout, contents) {
        @is_in_step(input, known, _layout, contents)
      }
    }

    size = input.fill(scan_size) catch failure { fail @stop_reading(failure.error) }
    if size < scan_size { break }
    (batch, used) = batches.from_buffer(edit known, input.reader.buffered())
    input.reader.skip(used)
    @play(batch)

    // A pipe may keep us waiting, so what has been shown so far is printed first.
    @out.flush()
  }

  @finish(input.reader.buffered().size)
}
