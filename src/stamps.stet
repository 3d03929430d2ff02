// Writes times as `time.format_ms` does, but works out the date only once for each day.
import time

const ms_per_day = 86_400_000

// A time such as 2027-01-07T09:00:00.020Z. Every time from 1970 to 9999 has this size.
pub type Stamp { chars: [Ascii; 24] }

pub inline fn Stamp.text(self) -> Str { @chars }

fn plain_stamp(moment: Moment) -> Stamp {
  text = time.format_ms(moment).bytes.ascii() else panic("a time is written in ASCII")
  var chars = [Ascii(0); 24]
  chars.copy_from(text)
  Stamp { chars }
}

// Remembers the day of the last time that it wrote.
pub type Stamper { midnight_ms: Int, sample: Stamp }

pub fn Stamper.new() -> Stamper {
  Stamper { midnight_ms: 0, sample: plain_stamp(Moment.epoch()) }
}

inline fn digit(n: u32) -> Ascii { '0' + u8(n % 10) }

// `moment` has to be in the years 1970 to 9999, as the time of a scan is.
pub fn Stamper.stamp(edit self, moment: Moment) -> Stamp {
  ms = moment.ms()
  if not (@midnight_ms <= ms < @midnight_ms + ms_per_day) {
    @midnight_ms = ms - ms % ms_per_day
    @sample = plain_stamp(moment)
  }

  of_day = u32(ms - @midnight_ms)
  (hour, minute, second) = (of_day / 3_600_000, of_day / 60_000 % 60, of_day / 1000 % 60)
  var chars = @sample.chars
  (chars[11], chars[12]) = (digit(hour / 10), digit(hour))
  (chars[14], chars[15]) = (digit(minute / 10), digit(minute))
  (chars[17], chars[18]) = (digit(second / 10), digit(second))
  (chars[20], chars[21], chars[22]) = (digit(of_day / 100), digit(of_day / 10), digit(of_day))
  Stamp { chars }
}
