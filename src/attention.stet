// Decides which breakers need attention at the end of a recording.
import ./breaker { Breaker }
import ./status { Reading }
import ./timeline { Entry, Step, is_ascending }

// What has to be remembered of all of one breaker's readings.
pub type Record {
  pub readonly stalls: Int = 0,
  // Whether every trustworthy reading has said open, as a spare's would.
  may_be_spare: Bool = true,
}

// A breaker's reading in one scan, and whether that scan was the first to show a stall.
pub data Look { reading: Reading, has_stalled: Bool }

// Whether this is the record of a breaker with this history.
pub spec fn Record.sums_up(self, history: [Look]) -> Bool {
  @stalls == history.count(look => look.has_stalled)
    and @may_be_spare == every look in history {
      look.reading is :doubtful(_) or look.reading == :trusted(:open)
    }
}

// Whether this is the `earlier` record, with one more scan.
pub spec fn Record.follows(self, earlier: Record, look: Look) -> Bool {
  @stalls == earlier.stalls + (if look.has_stalled { 1 } else { 0 })
    and @may_be_spare == (earlier.may_be_spare and look.reading is :doubtful(_) | :trusted(:open))
}

// Whether the record has taken this reading into account.
pub spec fn Record.has_noted(self, reading: Reading) -> Bool {
  not @may_be_spare or reading is :doubtful(_) | :trusted(:open)
}

// A record that follows each scan is the record of the whole history.
pub proof fn stays_true(earlier: Record, history: [Look], later: Record, look: Look) {
  require earlier.sums_up(history), later.follows(earlier, look)
  claim later.sums_up(history + [look])
}

pub fn Record.new() -> Record {
  claim result.sums_up([])

  Record {}
}

fn Record.note(edit self, reading: Reading) {
  if reading is :trusted(:closed | :moving) { @may_be_spare = false }
}

// `last` is the breaker's reading in the last scan.
pub fn Record.needs_attention(self, last: Reading) -> Bool {
  // Whatever its history, a breaker is left off the list just if it has never stalled, and is now
  // closed, or else is open and has never been seen otherwise.
  claim every history: List<Look> {
    if @sums_up(history) {
      result
        != (history.all(look => not look.has_stalled)
          and (last == :trusted(:closed)
            or (last == :trusted(:open)
              and history.all(look => look.reading is not :trusted(:closed | :moving)))))
    }
  }

  @stalls > 0 or match last {
    :doubtful(_) | :trusted(:moving) => true
    :trusted(:open) => not @may_be_spare
    :trusted(:closed) => false
  }
}

spec fn has_stall(entries: [Entry], b: Int) -> Bool {
  any entry in entries { entry.breaker == b and entry.event is :stalled(_) }
}

// Brings each breaker's record up to a scan. `breakers` are the timeline's, after that scan.
pub fn update(edit records: [Record], breakers: [Breaker], step: Step) {
  require records.size == breakers.size
  proved require is_ascending(step.entries)
  proved require step.after is none or every b, record in records {
    record.has_noted(breakers[b].reading) or any entry in step.entries { entry.breaker == b }
  }

  claim every b, record in records {
    record.follows((old records)[b], Look {
      reading: breakers[b].reading,
      has_stalled: has_stall(step.entries, b),
    })
  }

  step.each_new_reading(breakers, (breaker, reading) => records[breaker].note(reading))
  for entry in step.entries {
    if entry.event is :stalled(_) { records[entry.breaker].stalls += 1 }
  }
}
