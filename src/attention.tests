import ./helpers { Scanner, second, short_timing }
import ./timeline { Timeline }

// Takes one breaker's status byte in each second. Returns its stalls if it needs attention.
fn listed_stalls(bytes: [u8]) -> Int? {
  var timeline = Timeline(short_timing), scanner = Scanner(1), records = [Record {}]
  for index, byte in bytes {
    step = scanner.feed(second(index), [byte], scan => timeline.add(scan))
    update(edit records, timeline.breakers, step)
  }

  if records[0].needs_attention(timeline.breakers[0].reading) { records[0].stalls } else { none }
}

const open = status.open_bit
const closed = status.closed_bit
const moving = status.moving_bit
const unreliable = status.unreliable_bit

test "a breaker that's moving or can't be trusted in the last scan needs attention" {
  expect listed_stalls([each(open, closed), each(moving, unreliable, 0)]) == 0
  expect listed_stalls([closed, each(open, moving, unreliable), closed]) is none
}

test "an open breaker needs attention, unless it has only ever been seen open" {
  expect listed_stalls([closed, open]) == 0
  expect listed_stalls([closed, unreliable, open]) == 0
  expect listed_stalls([open, moving, open]) == 0
  expect listed_stalls([moving, open]) == 0
  expect listed_stalls([open]) is none
  expect listed_stalls([closed | unreliable, open, open | closed, open]) is none
}

test "a breaker that has stalled needs attention, whatever it did next" {
  expect listed_stalls([closed, moving, moving, closed]) is none
  expect listed_stalls([closed, moving, moving, moving, moving, closed]) == 1
  expect listed_stalls([moving, moving, moving, unreliable, moving, moving, moving, closed]) == 2
}
