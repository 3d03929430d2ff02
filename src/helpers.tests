// Builds files of scans from README.md's description, with none of the program's code.

// 2027-01-07T09:00:00Z
pub const start_ms = 1_799_312_400_000

// Each scan is its milliseconds after the start, and its status bytes.
pub fn scan_file(names: [Text], scans: [(Int, List<u8>)]) -> List<u8> {
  var file = copy "BRKSCAN1\n{names.join("\n")}\n\n".bytes
  for (ms, bytes) in scans {
    file.put_le64(u64.wrap(start_ms + ms))
    file.extend(bytes)
  }

  file
}
