// Opens a recording or a list of changes, and buffers it.
import io
import ./heads { Head }

// The input was read, and isn't what it should be.
pub data Damage { message: Text }

// The input couldn't be read. It's wrapped so that it isn't taken for a failure to write.
pub data Unreadable { error: io.Error }

// An open recording or list. `file` is what `reader` reads, unless that's a pipe on standard input.
// `head` is empty until it has been noted, and always for a pipe, which can't be written over.
pub data Input { reader: io.Reader, file: io.File?, head: Head = Head {} }

// Opens standard input if there's no path.
pub fn open(path: Path?) -> Input {
  opened: io.File? = (if path is some(named) {
    io.open(named)
  } else {
    io.open_stdin()
  }) catch error {
    fail Unreadable { error }
  }

  reader = if opened is some(file) { file.reader() } else { io.stdin() }
  Input { reader, file: opened }
}

// Standard input comes as a stream if it's a file that's partly read, or is open for writing too.
// Only its name leads to that file.
fn file_behind_stdin() -> io.Stat? {
  stat = try io.stat("/dev/stdin")
  if stat.kind is :file { stat } else { none }
}

// Describes the file that's being read, if it is one.
pub fn Input.stat(self) -> io.Stat? {
  (if @file is some(file) { file.stat() } else { file_behind_stdin() }) catch error {
    fail Unreadable { error }
  }
}

// Buffers `size` bytes, or all that are left, and returns how many are buffered. It fails if they
// may be from an input with another head.
pub inline fn Input.fill(edit self, size: Size) -> Int {
  claim if succeeds { result == @reader.buffered().size }

  // A check reads the whole head, so at least as much is read between two of them. All of a stream
  // comes this way, so that's read further ahead.
  has_to_read = @reader.buffered().size < size
  wanted = if has_to_read {
    max(size, @head.bytes.size * if @reader.size() is none { 4 } else { 1 })
  } else {
    size
  }

  count = @reader.fill(wanted) catch error { fail Unreadable { error } }
  if has_to_read { @check_head() }
  count
}

fn Input.check_head(self) {
  file = @file else return
  @head.check(file) catch error { fail Unreadable { error } }
}

// Notes the head of a file of which nothing has been read. `measure` buffers it, and gives its
// size.
pub fn Input.note_head(edit self, measure: fn(edit Input) -> Size fails Unreadable) {
  if @file is none and @stat() is not none {
    // We may have been handed a file that we couldn't open ourselves. That's read as a pipe is.
    behind = io.open("/dev/stdin") catch error {
      if error.reason is :denied { return }
      fail Unreadable { error }
    }

    size = measure(edit self)
    @head = heads.find(behind, @reader.buffered()[..size]) catch error { fail Unreadable { error } }
    @file = behind
  }

  while @reader.size() is some(file_size) {
    head_size = measure(edit self)
    if head_size <= @head.bytes.size { return }
    @head = Head { bytes: @reader.buffered()[..head_size] }
    @check_head()

    // The reader's size was taken before the head was known, so it may be another input's.
    file = @file else return
    size_now = file.size() catch error { fail Unreadable { error } }
    if size_now < file_size { fail Unreadable { error: heads.shrunk(file) } }
    if size_now == file_size { return }
    @reader = file.reader()
  }
}

// Reads until the line at `start` in the buffer is whole, and returns its size, or none at the end
// of the input. The last line needn't have an LF.
pub fn Input.buffer_line(edit self, start: Size = 0) -> Size? {
  var searched = start
  while @fill(searched + 1) > searched {
    if @reader.buffered()[searched..].find('\n') is some(at) { return searched + at - start }
    searched = @reader.buffered().size
  }

  if searched > start { searched - start } else { none }
}
