// What the status byte of one breaker says.

pub const open_bit: u8 = 1
pub const closed_bit: u8 = 2
pub const moving_bit: u8 = 4
pub const unreliable_bit: u8 = 8

// The upper four bits belong to the recorder, and say nothing about the breaker.
pub const relevant_bits: u8 = 0x0f

pub type Bits = u8 where it <= relevant_bits

pub type State = open | closed | moving

// Why a reading can't be trusted.
pub type Fault = unreliable | contradictory

pub type Reading = trusted(State) | doubtful(Fault)

pub inline fn relevant(byte: u8) -> Bits {
  claim result == byte % 16

  byte & relevant_bits
}

pub fn reading_of(bits: Bits) -> Reading {
  // The unreliable bit overrules whatever the others say.
  claim (result == :doubtful(:unreliable)) == (bits >= 8)

  // A state is believed when its bit is the only one that's set.
  claim (result == :trusted(:open)) == (bits == 1)
  claim (result == :trusted(:closed)) == (bits == 2)
  claim (result == :trusted(:moving)) == (bits == 4)

  if (bits & unreliable_bit) != 0 { return :doubtful(:unreliable) }
  if bits == open_bit { return :trusted(:open) }
  if bits == closed_bit { return :trusted(:closed) }
  if bits == moving_bit { return :trusted(:moving) }
  :doubtful(:contradictory)
}

expect reading_of(relevant(0xf2)) == :trusted(:closed)
expect reading_of(open_bit | unreliable_bit) == :doubtful(:unreliable)
expect reading_of(open_bit | closed_bit) == :doubtful(:contradictory)
expect reading_of(0) == :doubtful(:contradictory)
