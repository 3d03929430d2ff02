// Standard output, gathered into pieces that are worth a write.
import io

const piece_size = 64 * 1024

// Lines are added straight to `text`, so that none needs memory of its own.
pub type Output { pub text: Text = "" }

pub fn Output.new() -> Output { Output {} }

pub fn Output.flush(edit self) {
  if @text.is_empty() { return }
  io.with_stdout(add => add(@text))
  @text.clear()
}

pub inline fn Output.flush_if_full(edit self) {
  if @text.size >= piece_size { @flush() }
}
