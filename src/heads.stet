// Notices that another recording, or another list, has been written over the one that's being read.
import io

const piece_size = 64 * 1024

// The bytes at the start of an input by which it's known, and where in its file they are.
pub data Head { bytes: List<u8> = [], at: Size = 0 }

// Looks for the head of an input that starts at an unknown place in its file. It fails if the bytes
// are no longer there.
pub fn find(file: io.File, bytes: [u8]) -> Head {
  step = max(bytes.size, piece_size)
  var window = List.filled(step + bytes.size, u8(0)), start: Size = 0
  loop {
    size = file.read_at(start, edit window)
    if window[..size].find_bytes(bytes) is some(at) { return Head { bytes, at: start + at } }
    if size < window.size { fail file.error(:changed) }
    start += step
  }
}

// Fails if the file no longer has this head. A file is written over from its start, so if this
// succeeds, whatever was read before it came from the same recording or list.
pub fn Head.check(self, file: io.File) {
  claim never uses files except [files.read]
  claim every contents: List<u8> {
    if succeeds and io.holds(file.name, contents) {
      @bytes.is_empty() or appears_at(contents, @bytes, @at)
    }
  }

  var done: Size = 0
  while done < @bytes.size {
    end = min(done + piece_size, @bytes.size)
    piece = file.read_exact(@at + done, end - done) else fail shrunk(file)
    if piece != @bytes[done..end] { fail file.error(:changed) }
    done = end
  }
}

// This is what an io.Reader says of a file that has become shorter since it was opened.
pub fn shrunk(file: io.File) -> io.Error { file.error(:busy) }
