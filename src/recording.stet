// The file of scans. It has
//   - the line "BRKSCAN1",
//   - a line with each breaker's name, and then an empty line,
//   - and for each scan, its time as 8 little-endian bytes of milliseconds since 1970 UTC, and then
//     a status byte for each breaker, in the order of the names.
import ./changes { Change }
import ./inputs { Damage, Input }
import ./names { Gatherer, Names }

const printable = ascii_set_where(byte => byte is '!'..='~')
pub const printable_or_lf = ascii_set_where(byte => byte is '!'..='~' | '\n')
pub const signature = "BRKSCAN1\n"
pub const time_size = 8

// The last millisecond of the year 9999, after which a time can't be printed.
const latest_ms = 253_402_300_799_999

// A scan, as it differs from the one before. The first is number 1, and lists every breaker.
pub data Scan { number: Int, time: Moment, changes: [Change] }

// A name is one printable word, so it can't forge a line of a report or a list of changes.
pub fn parse_name(word: [u8]) -> Str? {
  name = word.span(printable)
  if name.is_empty() or name.size < word.size { none } else { name }
}

pub fn time_from_ms(ms: Int) -> Moment? {
  if 0 <= ms <= latest_ms { Moment.from_ms(ms) } else { none }
}

// Reads all that comes before the first scan.
pub fn read_names(edit input: Input) -> Names {
  input.note_head(:recording)
  _ = input.fill(signature.size)
  if not input.reader.buffered().starts_with(signature) {
    fail Damage { message: "this isn't a file of scans" }
  }

  input.reader.skip(signature.size)
  var names = Gatherer()
  loop {
    size = input.buffer_line() else fail Damage { message: "the list of breakers is cut short" }
    if size == 0 { break }
    name = parse_name(input.reader.buffered()[..size]) else fail Damage {
      message: "the name of breaker {names.count() + 1} isn't one printable word",
    }

    if not names.add(name) { fail Damage { message: "two breakers are named {name}" } }

    input.reader.skip(min(size + 1, input.reader.buffered().size))
  }

  input.reader.skip(1)
  if names.count() == 0 { fail Damage { message: "there are no breakers" } }
  names.finish()
}

pub fn header_bytes(names: [Text]) -> List<u8> { concat([signature, names.join("\n"), "\n\n"]) }

pub fn time_bytes(time: Moment) -> [u8; 8] { u64(time.ms()).le_bytes() }
