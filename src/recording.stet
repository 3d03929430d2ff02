// The file of scans. It has
//   - the line "BRKSCAN1",
//   - a line with each breaker's name, and then an empty line,
//   - and for each scan, its time as 8 little-endian bytes of milliseconds since 1970 UTC, and then
//     a status byte for each breaker, in the order of the names.
import io
import ./changes { Change }
import ./heads { Head }
import ./names { Gatherer, Names }

const printable = ascii_set_where(byte => byte is '!'..='~')
const printable_or_lf = ascii_set_where(byte => byte is '!'..='~' | '\n')
const signature = "BRKSCAN1\n"
pub const time_size = 8

// The last millisecond of the year 9999, after which a time can't be printed.
const latest_ms = 253_402_300_799_999

// A scan, as it differs from the one before. The first is number 1, and lists every breaker.
pub data Scan { number: Int, time: Moment, changes: [Change] }

// The input was read, and isn't what it should be.
pub data Damage { message: Text }

// The input couldn't be read. It's wrapped so that it isn't taken for a failure to write.
pub data Unreadable { error: io.Error }

// An open recording or list. `file` is what `reader` reads, unless that's a pipe on standard input.
// `head` is empty until it has been noted, and always for a pipe, which can't be written over.
pub data Input { reader: io.Reader, file: io.File?, head: Head = Head {} }

// Opens standard input if there's no path.
pub fn open(path: Path?) -> Input {
  opened: io.File? = (if path is some(named) {
    io.open(named)
  } else {
    io.open_stdin()
  }) catch error {
    fail Unreadable { error }
  }

  reader = if opened is some(file) { file.reader() } else { io.stdin() }
  Input { reader, file: opened }
}

// Standard input comes as a stream if it's a file that's partly read, or is open for writing too.
// Only its name leads to that file.
fn file_behind_stdin() -> io.Stat? {
  stat = try io.stat("/dev/stdin")
  if stat.kind is :file { stat } else { none }
}

// Describes the file that's being read, if it is one.
pub fn Input.stat(self) -> io.Stat? {
  (if @file is some(file) { file.stat() } else { file_behind_stdin() }) catch error {
    fail Unreadable { error }
  }
}

// A name is one printable word, so it can't forge a line of a report or a list of changes.
pub fn parse_name(word: [u8]) -> Str? {
  name = word.span(printable)
  if name.is_empty() or name.size < word.size { none } else { name }
}

pub fn time_from_ms(ms: Int) -> Moment? {
  if 0 <= ms <= latest_ms { Moment.from_ms(ms) } else { none }
}

// Buffers `size` bytes, or all that are left, and returns how many are buffered. It fails if they
// may be from an input with another head.
pub inline fn Input.fill(edit self, size: Size) -> Int {
  claim if succeeds { result == @reader.buffered().size }

  // A check reads the whole head, so at least as much is read between two of them. All of a stream
  // comes this way, so that's read further ahead.
  has_to_read = @reader.buffered().size < size
  wanted = if has_to_read {
    max(size, @head.bytes.size * if @reader.size() is none { 4 } else { 1 })
  } else {
    size
  }

  count = @reader.fill(wanted) catch error { fail Unreadable { error } }
  if has_to_read { @check_head() }
  count
}

fn Input.check_head(self) {
  file = @file else return
  @head.check(file) catch error { fail Unreadable { error } }
}

// Notes the head of a file of which nothing has been read. `measure` buffers it, and gives its
// size.
pub fn Input.note_head(edit self, measure: fn(edit Input) -> Size fails Unreadable) {
  if @file is none and @stat() is not none {
    // We may have been handed a file that we couldn't open ourselves. That's read as a pipe is.
    behind = io.open("/dev/stdin") catch error {
      if error.reason is :denied { return }
      fail Unreadable { error }
    }

    size = measure(edit self)
    @head = heads.find(behind, @reader.buffered()[..size]) catch error { fail Unreadable { error } }
    @file = behind
  }

  while @reader.size() is some(file_size) {
    head_size = measure(edit self)
    if head_size <= @head.bytes.size { return }
    @head = Head { bytes: @reader.buffered()[..head_size] }
    @check_head()

    // The reader's size was taken before the head was known, so it may be another input's.
    file = @file else return
    size_now = file.size() catch error { fail Unreadable { error } }
    if size_now < file_size { fail Unreadable { error: heads.shrunk(file) } }
    if size_now == file_size { return }
    @reader = file.reader()
  }
}

// A recording's head ends with its first scan's time, or else soon after what shows it's damaged.
fn buffer_head(edit input: Input) -> Size {
  _ = input.fill(signature.size)
  if not input.reader.buffered().starts_with(signature) { return input.reader.buffered().size }
  var searched: Size = signature.size
  while input.fill(searched + 1) > searched {
    fresh = input.reader.buffered()[searched - 1..]
    if fresh.find_bytes("\n\n") is some(at) {
      size = searched + at + 1 + time_size
      return min(size, input.fill(size))
    }

    searched = input.reader.buffered().size
    if fresh.skip(0, printable_or_lf) < fresh.size { break }
  }

  searched
}

// Reads all that comes before the first scan.
pub fn read_names(edit input: Input) -> Names {
  input.note_head(buffer_head)
  _ = input.fill(signature.size)
  if not input.reader.buffered().starts_with(signature) {
    fail Damage { message: "this isn't a file of scans" }
  }

  input.reader.skip(signature.size)
  var names = Gatherer()
  loop {
    size = input.buffer_line() else fail Damage { message: "the list of breakers is cut short" }
    if size == 0 { break }
    name = parse_name(input.reader.buffered()[..size]) else fail Damage {
      message: "the name of breaker {names.count() + 1} isn't one printable word",
    }

    if not names.add(name) { fail Damage { message: "two breakers are named {name}" } }
    input.reader.skip(min(size + 1, input.reader.buffered().size))
  }

  input.reader.skip(1)
  if names.count() == 0 { fail Damage { message: "there are no breakers" } }
  names.finish()
}

// Reads until the line at `start` in the buffer is whole, and returns its size, or none at the end
// of the input. The last line needn't have an LF.
pub fn Input.buffer_line(edit self, start: Size = 0) -> Size? {
  var searched = start
  while @fill(searched + 1) > searched {
    if @reader.buffered()[searched..].find('\n') is some(at) { return searched + at - start }
    searched = @reader.buffered().size
  }

  if searched > start { searched - start } else { none }
}

pub fn header_bytes(names: [Text]) -> List<u8> { concat([signature, names.join("\n"), "\n\n"]) }

pub fn time_bytes(time: Moment) -> [u8; 8] { u64(time.ms()).le_bytes() }
