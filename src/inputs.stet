// Opens a recording or a list of changes, and buffers it. heads.stet has the part that notices if
// it's written over meanwhile.
part heads

import io
import ./recording

// The input was read, and isn't what it should be.
pub data Damage { message: Text }

// The input couldn't be read. It's wrapped so that it isn't taken for a failure to write.
pub data Unreadable { error: io.Error }

// An open recording or list. `file` is what `reader` reads, unless that's a pipe on standard input.
// `head` is empty until it has been noted, and always for a pipe, which can't be written over.
pub type Input {
  pub reader: io.Reader,
  pub readonly file: io.File?,
  pub readonly head: Head = Head {},
}

// Opens standard input if there's no path.
pub fn open(path: Path?) -> Input {
  opened: io.File? = (if path is some(named) {
    io.open(named)
  } else {
    io.open_stdin()
  }) catch error {
    fail Unreadable { error }
  }

  reader = if opened is some(file) { file.reader() } else { io.stdin() }
  Input { reader, file: opened }
}

// Standard input comes as a stream if it's a file that's partly read, or is open for writing too.
// Only its name leads to that file.
fn file_behind_stdin() -> io.Stat? {
  stat = try io.stat("/dev/stdin")
  if stat.kind is :file { stat } else { none }
}

// Describes the file that's being read, if it is one.
pub fn Input.stat(self) -> io.Stat? {
  (if @file is some(file) { file.stat() } else { file_behind_stdin() }) catch error {
    fail Unreadable { error }
  }
}

// Buffers `size` bytes, or all that are left, and returns how many are buffered. It fails if they
// may be from an input with another head.
pub inline fn Input.fill(edit self, size: Size) -> Int {
  claim if succeeds { result == @reader.buffered().size }

  has_to_read = @reader.buffered().size < size
  wanted = if has_to_read { max(size, @min_read_bytes()) } else { size }
  count = @reader.fill(wanted) catch error { fail Unreadable { error } }
  if has_to_read { @check_head() }
  count
}

// Reads until the line at `start` in the buffer is whole, and returns its size, or none at the end
// of the input. The last line needn't have an LF.
pub fn Input.buffer_line(edit self, start: Size = 0) -> Size? {
  var searched = start
  while @fill(searched + 1) > searched {
    if @reader.buffered()[searched..].find('\n') is some(at) { return searched + at - start }
    searched = @reader.buffered().size
  }

  if searched > start { searched - start } else { none }
}

// This is what an io.Reader says of a file that has become shorter since it was opened.
pub fn shrunk(file: io.File) -> io.Error { file.error(:busy) }
