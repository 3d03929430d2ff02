// Writes times as `time.format_ms` does, but works out the date only once for each day.
import time

const ms_per_day = 86_400_000

// A time such as 2027-01-07T09:00:00.020Z. Every time from 1970 to 9999 has this size.
pub type Stamp { chars: [Ascii; 24] }

pub inline fn Stamp.text(self) -> Str { @chars }

fn plain_stamp(moment: Moment) -> Stamp {
  claim result.text() == time.format_ms(moment)

  text = time.format_ms(moment).bytes.ascii() else panic("a time is written in ASCII")
  var chars = [Ascii(0); 24]
  chars.copy_from(text)
  Stamp { chars }
}

// The library's text for the midnight before a moment, with the time of day filled in.
pub spec fn text_of(moment: Moment) -> [u8] {
  claim result.size == 24

  of_day = moment.ms() % ms_per_day
  midnight = time.format_ms(Moment.from_ms(moment.ms() - of_day)).bytes
  hours = two_digits(of_day / 3_600_000) + [midnight[13]]
  minutes = two_digits(of_day / 60_000 % 60) + [midnight[16]]
  seconds = two_digits(of_day / 1000 % 60) + [midnight[19]]
  thousandths = two_digits(of_day / 10) + [last_digit(of_day), midnight[23]]
  midnight[..11] + hours + minutes + seconds + thousandths
}

spec fn last_digit(n: Int) -> u8 { u8(48 + n.floor_mod(10)) }
spec fn two_digits(n: Int) -> [u8] { [last_digit(n / 10), last_digit(n)] }

// Remembers the day of the last time that it wrote.
pub type Stamper { midnight_ms: Int, sample: Stamp }
  claim @midnight_ms >= 0 and @midnight_ms % ms_per_day == 0
  claim @midnight_ms <= 576_460_752_303_423
    and @sample.text() == time.format_ms(Moment.from_ms(@midnight_ms))

pub fn Stamper.new() -> Stamper {
  Stamper { midnight_ms: 0, sample: plain_stamp(Moment.epoch()) }
}

inline fn digit(n: u32) -> Ascii { '0' + u8(n % 10) }

// `moment` has to be in the years 1970 to 9999, as the time of a scan is.
pub fn Stamper.stamp(edit self, moment: Moment) -> Stamp {
  require moment.ms() >= 0

  // The times that it wrote before make no difference.
  claim result.text().bytes == text_of(moment)

  ms = moment.ms()
  if not (@midnight_ms <= ms < @midnight_ms + ms_per_day) {
    @midnight_ms = ms - ms % ms_per_day
    @sample = plain_stamp(Moment.from_ms(@midnight_ms))
  }

  of_day = u32(ms - @midnight_ms)
  (hour, minute, second) = (of_day / 3_600_000, of_day / 60_000 % 60, of_day / 1000 % 60)
  var chars = @sample.chars
  (chars[11], chars[12]) = (digit(hour / 10), digit(hour))
  (chars[14], chars[15]) = (digit(minute / 10), digit(minute))
  (chars[17], chars[18]) = (digit(second / 10), digit(second))
  (chars[20], chars[21], chars[22]) = (digit(of_day / 100), digit(of_day / 10), digit(of_day))
  Stamp { chars }
}
