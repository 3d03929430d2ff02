// Standard output, gathered into pieces that are worth a write.
import io

const piece_size = 64 * 1024

// Lines are added straight to `text`, so that none needs memory of its own.
pub type Output { pub text: Text, flushed: ProofOnly<List<u8>> = proof_only([]) }

// All that has been added, whether or not it has been written yet.
pub spec fn Output.so_far(self) -> [u8] { @flushed + @text.bytes }

// The memory is taken before the cores start. Otherwise the text would grow in several of their
// heaps, and leave holes there.
pub fn Output.new() -> Output {
  var text = ""
  text.reserve(piece_size + piece_size / 8)
  Output { text }
}

pub fn Output.flush(edit self) {
  claim @so_far() == (old self).so_far()
  claim if succeeds { @text.is_empty() and io.printed() == (old @text).bytes }

  if @text.is_empty() { return }
  io.with_stdout(add => add(@text))
  @flushed = proof_only(@so_far())
  @text.clear()
}

pub inline fn Output.flush_if_full(edit self) {
  claim @so_far() == (old self).so_far()

  if @text.size >= piece_size { @flush() }
}
