// Notices that another recording, or another list, has been written over the one that's being read.
// An input is known by its head, which is noted before anything is parsed, and checked after each
// read: by `Input.fill`, or by the player for each batch that a core has read.
part of inputs

// The bytes at the start of an input by which it's known, and where in its file they are.
pub data Head { bytes: List<u8> = [], at: Size = 0 }

pub type Format = recording | list

// Notes the head of an input of which nothing has been read.
pub fn Input.note_head(edit self, format: Format) {
  if @file is none { @note_head_behind_stdin(format) } else { @note_head_and_size(format) }
}

// Standard input that comes as a stream may still be a file, and may start anywhere in it.
fn Input.note_head_behind_stdin(edit self, format: Format) {
  if @stat() is none { return }

  // We may have been handed a file that we couldn't open ourselves. That's read as a pipe is.
  behind = io.open("/dev/stdin") catch error {
    if error.reason is :denied { return }
    fail Unreadable { error }
  }

  size = @buffer_head(format)
  @head = find_head(behind, @reader.buffered()[..size]) catch error { fail Unreadable { error } }
  @file = behind
}

// A reader stops at the size that its file had when the reader was made. That was before the head
// was known, so it may be the size of a shorter input that has since been written over, and may
// even have cut the head short. So this goes round until the size and the head belong together.
// A named pipe has no size, and gets no head.
fn Input.note_head_and_size(edit self, format: Format) {
  while @reader.size() is some(reader_size) {
    // If this finds no more of the head, all of it was known before this reader took its size.
    head_size = @buffer_head(format)
    if head_size <= @head.bytes.size { return }
    @head = Head { bytes: @reader.buffered()[..head_size] }
    @check_head()

    file = @file else panic("only a file has a size")
    file_size = file.size() catch error { fail Unreadable { error } }
    if file_size < reader_size { fail Unreadable { error: shrunk(file) } }

    // The reader's size stands if the file with this head has it too. A longer one is begun again.
    if file_size == reader_size { return }
    @reader = file.reader()
  }
}

// Buffers the head, and returns its size.
fn Input.buffer_head(edit self, format: Format) -> Size {
  match format {
    :recording => @buffer_recording_head()
    :list => @buffer_list_head()
  }
}

// A recording's head ends with its first scan's time, or else soon after what shows it's damaged.
fn Input.buffer_recording_head(edit self) -> Size {
  _ = @fill(recording.signature.size)
  if not @reader.buffered().starts_with(recording.signature) { return @reader.buffered().size }
  var searched: Size = recording.signature.size
  while @fill(searched + 1) > searched {
    fresh = @reader.buffered()[searched - 1..]
    if fresh.find_bytes("\n\n") is some(at) {
      size = searched + at + 1 + recording.time_size
      return min(size, @fill(size))
    }

    searched = @reader.buffered().size
    if fresh.skip(0, recording.printable_or_lf) < fresh.size { break }
  }

  searched
}

const byte_order_mark = "\u{feff}"

// A list's head runs to the word that starts its second scan, which shows that the first has ended.
fn Input.buffer_list_head(edit self) -> Size {
  _ = @fill(byte_order_mark.size)
  has_mark = @reader.buffered().starts_with(byte_order_mark)
  var start: Size = if has_mark { byte_order_mark.size } else { 0 }, has_begun = false
  while @buffer_line(start) is some(size) {
    initial = @reader.buffered()[start]
    if initial != '#' and not initial.is_space() {
      if has_begun { return start + min(size, "scan".size) }
      has_begun = true
    }

    start = min(start + size + 1, @reader.buffered().size)
  }

  start
}

// How much of a file is searched or compared at a time.
const piece_size = 64 * 1024

// Looks for the head of an input that starts at an unknown place in its file. It fails if the bytes
// are no longer there.
fn find_head(file: io.File, bytes: [u8]) -> Head {
  step = max(bytes.size, piece_size)
  var window = List.filled(step + bytes.size, u8(0)), start: Size = 0
  loop {
    size = file.read_at(start, edit window)
    if window[..size].find_bytes(bytes) is some(at) { return Head { bytes, at: start + at } }
    if size < window.size { fail file.error(:changed) }
    start += step
  }
}

fn Input.check_head(self) {
  file = @file else return
  @head.check(file) catch error { fail Unreadable { error } }
}

// Fails if the file no longer has this head. A file is written over from its start, so if this
// succeeds, whatever was read before it came from the same recording or list.
pub fn Head.check(self, file: io.File) {
  claim never uses files except [files.read]
  claim every contents: List<u8> {
    if succeeds and io.holds(file.name, contents) {
      @bytes.is_empty() or appears_at(contents, @bytes, @at)
    }
  }

  var done: Size = 0
  while done < @bytes.size {
    end = min(done + piece_size, @bytes.size)
    piece = file.read_exact(@at + done, end - done) else fail shrunk(file)
    if piece != @bytes[done..end] { fail file.error(:changed) }
    done = end
  }
}

// A check reads the whole head, which is large if there are many names. So at least this many times
// as much is read between two checks. `fill` reads only the start of a recording that has a size,
// but all of a stream, so that's read further ahead. The cores do the rest, a batch at a time.
const heads_per_file_read = 1
const heads_per_stream_read = 4
const heads_per_batch = 16

fn Input.min_read_bytes(self) -> Int {
  @head.bytes.size
    * if @reader.size() is none { heads_per_stream_read } else { heads_per_file_read }
}

pub fn Head.min_batch_bytes(self) -> Size { @bytes.size * heads_per_batch }
