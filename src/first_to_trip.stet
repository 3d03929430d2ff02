// The section FIRST TO TRIP, which `trips --first` adds: the first trips, the next ones, and the
// breakers that may have gone earlier.
import ./breaker { Breaker }
import ./leaders { Leaders }
import ./names { Names }
import ./output { Output }
import ./stamps { Stamper }
import ./stirs { Stirs }
import ./timeline { Step }
import ./trip { Start }
import ./wording { none_seen, order_note }

// The breakers that may have gone earlier. Each one's stirs are followed until the first trip, and
// nothing after that can change the answer.
type Earlier = watching(List<Stirs>) | found(List<Size>)

pub type FirstToTrip { leaders: Leaders, earlier: Earlier }
  claim (@earlier is :watching(_)) == @leaders.first.is_empty()

pub fn FirstToTrip.new(breaker_count: Size) -> FirstToTrip {
  FirstToTrip { leaders: Leaders(), earlier: :watching(List.filled(breaker_count, Stirs())) }
}

// Takes the next scan, and the trips that began in it. `breakers` are the timeline's, after it.
// This is inlined, so that a quiet scan costs no call.
pub inline fn FirstToTrip.add(edit self, step: Step, breakers: [Breaker], begun: [Start]) {
  claim Leaders.add.calls.size == 1
  claim before Leaders.add(_, given) { given == begun }

  @leaders.add(begun)
  if edit @earlier is :watching(all) {
    stirs.update(edit all, breakers, step)
    if not @leaders.first.is_empty() { @earlier = :found(stirs.as_early_as(all, @leaders.first)) }
  }
}

pub fn FirstToTrip.print(self, edit out: Output, edit stamper: Stamper, names: Names) {
  print_leaders(edit out, edit stamper, names, @leaders)
  if @earlier is :found(breakers) { print_warnings(edit out, names, breakers) }
}

fn print_leaders(edit out: Output, edit stamper: Stamper, names: Names, found: Leaders) {
  // Each place is printed whole, under its own word, and the first has its trips' time.
  claim before print_place(_, _, starts, place, when) {
    if print_place.calls.size == 0 {
      starts == found.first
        and place == "first"
        and starts.first() is some(top)
        and when.bytes == "at ".bytes + stamps.text_of(top.time)
    } else {
      starts == found.next and place == "next"
    }
  }

  claim if succeeds {
    print_place.calls.size
      == if found.first.is_empty() { 0 } else if found.next.is_empty() { 1 } else { 2 }
  }

  out.text.add("\nFIRST TO TRIP\n")
  leader = found.first.first() else {
    out.text.add(none_seen)
    return
  }

  began = stamper.stamp(leader.time)
  print_place(edit out, names, found.first, "first", "at {began.text()}")
  if found.next.first() is some(follower) {
    print_place(edit out, names, found.next, "next", "{follower.time - leader.time} later")
  }
}

spec fn place_line(names: Names, start: Start, is_shared: Bool, place: Str, when: Str) -> [u8] {
  words = if is_shared {
    " was among the ".bytes
      + place.bytes
      + " to trip, ".bytes
      + when.bytes
      + " (order unknown)".bytes
  } else {
    " tripped ".bytes + place.bytes + ", ".bytes + when.bytes
  }

  ending = if start.follows_gap { " (began in a gap)\n" } else { "\n" }
  "  ".bytes + names.name_of(start.breaker) + words + ending.bytes
}

// Prints a line for each trip in one place. If there are several, none is singled out.
fn print_place(edit out: Output, names: Names, starts: [Start], place: Str, when: Str) {
  claim if succeeds {
    out.so_far()
      == (old out).so_far()
        + starts.flat_map(start => place_line(names, start, starts.size > 1, place, when))
  }

  words = if starts.size > 1 {
    "was among the {place} to trip, {when}{order_note}"
  } else {
    "tripped {place}, {when}"
  }

  for start in starts {
    out.text.add("  {names.at(start.breaker)} {words}")
    if start.follows_gap { out.text.add(" (began in a gap)") }
    out.text.push('\n')
    out.flush_if_full()
  }
}

fn print_warnings(edit out: Output, names: Names, breakers: [Size]) {
  claim if succeeds {
    out.so_far()
      == (old out).so_far() + breakers.flat_map(
        b => "  ".bytes + names.name_of(b) + " may have gone earlier; see the timeline\n".bytes
      )
  }

  for breaker in breakers {
    out.text.add("  {names.at(breaker)} may have gone earlier; see the timeline\n")
    out.flush_if_full()
  }
}
