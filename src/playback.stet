// Takes a recording's scans in order, checks their times, and passes them to a command.
import io
import ./batches { Batch }
import ./changes
import ./output { Output }
import ./recording { Damage, Scan, Unreadable, time_size }

// What a command makes of the scans.
pub trait Printer {
  add(edit self, scan: Scan, edit out: Output) fails io.Error

  // Follows the last scan. `damage` is what stopped the scans early, if anything did.
  finish(edit self, damage: Damage?, edit out: Output) fails io.Error
}

type Player<P: Printer> {
  printer: P,
  out: Output = Output(),
  scan_count: Int = 0,
  latest: Moment = Moment.epoch(),
}

fn Player.play(edit self, batch: Batch) {
  var start: Size = 0
  for index, ms in batch.times {
    number = @scan_count + 1
    time = recording.time_from_ms(ms)
      else fail @stop("the time of scan {number} isn't in the years 1970 to 9999")

    if time < @latest { fail @stop("scan {number} is older than the one before it") }
    end = batch.found.ends[index]
    @printer.add(Scan { number, time, changes: batch.found.changes[start..end] }, edit @out)
    (@scan_count, @latest, start) = (number, time, end)
  }
}

// A recorder may well fail in a disturbance, so the scans before any damage still get their ending.
fn Player.stop(edit self, message: Str) -> Damage {
  damage = Damage { message }
  @printer.finish(damage, edit @out)
  @out.flush()
  damage
}

// `spare_bytes` is what followed the last whole scan.
fn Player.finish(edit self, spare_bytes: Int) {
  if spare_bytes > 0 { fail @stop("scan {@scan_count + 1} is cut short") }
  if @scan_count == 0 { fail @stop("there are no scans") }
  @printer.finish(none, edit @out)
  @out.flush()
}

// Prints the scans that follow the names. Those before any damage are printed before the call
// fails.
pub fn print_scans<P: Printer>(take input: io.Reader, breaker_count: Size, take printer: P) {
  scan_size = time_size + breaker_count
  var player = Player { printer }, known = changes.before_first_scan(breaker_count)
  while recording.fill(edit input, scan_size) >= scan_size {
    var batch = Batch()
    input.skip(batch.add(edit known, input.buffered(), Size.largest()))
    player.play(batch)

    // A pipe may keep us waiting, so what it has sent so far is printed first.
    player.out.flush()
  }

  player.finish(input.buffered().size)
}
