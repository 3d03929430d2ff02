// Decides which breakers need attention at the end of a recording.
import ./breaker { Breaker }
import ./status { Reading }
import ./timeline { Step }

// What has to be remembered of all of one breaker's readings.
pub type Record {
  pub readonly stalls: Int = 0,
  // Whether every trustworthy reading has said open, as a spare's would.
  may_be_spare: Bool = true,
}

pub fn Record.new() -> Record { Record {} }

fn Record.note(edit self, reading: Reading) {
  if reading is :trusted(:closed | :moving) { @may_be_spare = false }
}

// `last` is the breaker's reading in the last scan.
pub fn Record.needs_attention(self, last: Reading) -> Bool {
  @stalls > 0 or match last {
    :doubtful(_) | :trusted(:moving) => true
    :trusted(:open) => not @may_be_spare
    :trusted(:closed) => false
  }
}

// Brings each breaker's record up to a scan. `breakers` are the timeline's, after that scan.
pub fn update(edit records: [Record], breakers: [Breaker], step: Step) {
  // A breaker that's at rest in the first scan has no event. Every later change is one.
  if step.after is none {
    for index, breaker in breakers { records[index].note(breaker.reading) }
  }

  for entry in step.entries {
    edit record = records[entry.breaker]
    record.note(breakers[entry.breaker].reading)
    if entry.event is :stalled(_) { record.stalls += 1 }
  }
}
