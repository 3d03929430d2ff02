// Notices that another recording, or another list, has been written over the one that's being read.
import io

const piece_size = 64 * 1024

// The bytes at the start of an input by which it's known.
pub data Head { bytes: List<u8> = [] }

// Fails if the file no longer has this head. A file is written over from its start, so if this
// succeeds, whatever was read before it came from the same recording or list.
pub fn Head.check(self, file: io.File) {
  claim never uses files except [files.read]
  claim every contents: List<u8> {
    if succeeds and io.holds(file.name, contents) { @bytes.is_prefix_of(contents) }
  }

  var done: Size = 0
  while done < @bytes.size {
    invariant done <= @bytes.size and every contents: List<u8> {
      if io.holds(file.name, contents) { @bytes[..done].is_prefix_of(contents) }
    }

    end = min(done + piece_size, @bytes.size)
    piece = file.read_exact(done, end - done) else fail shrunk(file)
    if piece != @bytes[done..end] { fail file.error(:changed) }
    done = end
  }
}

// This is what an io.Reader says of a file that has become shorter since it was opened.
pub fn shrunk(file: io.File) -> io.Error { file.error(:busy) }
