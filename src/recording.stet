// The file of scans. It has
//   - the line "BRKSCAN1",
//   - a line with each breaker's name, and then an empty line,
//   - and for each scan, its time as 8 little-endian bytes of milliseconds since 1970 UTC, and then
//     a status byte for each breaker, in the order of the names.
import io
import ./changes { Change }
import ./names { Gatherer, Names }

const printable = ascii_set_where(byte => byte is '!'..='~')
const signature = "BRKSCAN1\n"
pub const time_size = 8

// The last millisecond of the year 9999, after which a time can't be printed.
const latest_ms = 253_402_300_799_999

// A scan, as it differs from the one before. The first is number 1, and lists every breaker.
pub data Scan { number: Int, time: Moment, changes: [Change] }

// The input was read, and isn't what it should be.
pub data Damage { message: Text }

// The input couldn't be read. It's wrapped so that it isn't taken for a failure to write.
pub data Unreadable { error: io.Error }

// An open recording or list. `file` is what `reader` reads, unless that's a pipe on standard input.
pub data Input { reader: io.Reader, file: io.File? }

// Opens standard input if there's no path.
pub fn open(path: Path?) -> Input {
  opened: io.File? = (if path is some(named) {
    io.open(named)
  } else {
    io.open_stdin()
  }) catch error {
    fail Unreadable { error }
  }

  reader = if opened is some(file) { file.reader() } else { io.stdin() }
  Input { reader, file: opened }
}

// A name is one printable word, so it can't forge a line of a report or a list of changes.
pub fn parse_name(word: [u8]) -> Str? {
  name = word.span(printable)
  if name.is_empty() or name.size < word.size { none } else { name }
}

pub fn time_from_ms(ms: Int) -> Moment? {
  if 0 <= ms <= latest_ms { Moment.from_ms(ms) } else { none }
}

pub fn fill(edit input: io.Reader, size: Size) -> Int {
  claim if succeeds { result == input.buffered().size }

  input.fill(size) catch error { fail Unreadable { error } }
}

// Reads all that comes before the first scan.
pub fn read_names(edit input: io.Reader) -> Names {
  _ = fill(edit input, signature.size)
  if not input.buffered().starts_with(signature) {
    fail Damage { message: "this isn't a file of scans" }
  }

  input.skip(signature.size)
  var names = Gatherer()
  loop {
    size = buffer_line(edit input) else fail Damage { message: "the list of breakers is cut short" }
    if size == 0 { break }
    name = parse_name(input.buffered()[..size]) else fail Damage {
      message: "the name of breaker {names.count() + 1} isn't one printable word",
    }

    if not names.add(name) { fail Damage { message: "two breakers are named {name}" } }
    input.skip(min(size + 1, input.buffered().size))
  }

  input.skip(1)
  if names.count() == 0 { fail Damage { message: "there are no breakers" } }
  names.finish()
}

// Reads until the next line is in the buffer, and returns its size, or none at the end of the
// input. The last line needn't have an LF.
pub fn buffer_line(edit input: io.Reader) -> Size? {
  var searched: Size = 0
  while fill(edit input, searched + 1) > searched {
    if input.buffered()[searched..].find('\n') is some(at) { return searched + at }
    searched = input.buffered().size
  }

  if searched > 0 { searched } else { none }
}

pub fn header_bytes(names: [Text]) -> List<u8> { concat([signature, names.join("\n"), "\n\n"]) }

pub fn time_bytes(time: Moment) -> [u8; 8] { u64(time.ms()).le_bytes() }
