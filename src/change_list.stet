// The extracted changes as text. Each scan has a line, and each of its changes an indented one.
//
//     scan 2027-01-07T09:00:00.020Z (order unknown)
//       ALDER-1 moving
//       BIRCH-2 closed+unreliable
import time
import ./recording { Scan }
import ./status { Bits }

table Flag   | bit: u8 {
  open       | status.open_bit
  closed     | status.closed_bit
  moving     | status.moving_bit
  unreliable | status.unreliable_bit
}

const no_flags = "blank"
const order_note = " (order unknown)"

fn bits_text(bits: Bits) -> Text {
  if bits == 0 { return no_flags }
  Flag.all.filter(flag => (bits & flag.bit) != 0).map(flag => flag.name).join("+")
}

const bits_texts: List<Text> = List.filled_by(16, bits => bits_text(u8(bits)))

pub fn scan_text(names: [Text], scan: Scan) -> Text {
  note = if scan.changes.size > 1 { order_note } else { "" }
  var text = "scan {time.format_ms(scan.time)}{note}\n"
  for change in scan.changes {
    text.add("  {names[change.breaker]} {bits_texts[change.bits]}\n")
  }

  text
}

expect bits_text(0) == "blank"
expect bits_text(2) == "closed"
expect bits_text(15) == "open+closed+moving+unreliable"
