import system { FakeDisk }

with Fs, Disk, FileInfo, FileControl = FakeDisk.new()

test "a head is found wherever it starts, and a change to either end of it is noticed" {
  bytes = "<{"-".repeat(each(3, piece_size + 3))}>"
  at = each(0, 1, piece_size - 1, piece_size + 5, 3 * piece_size)
  var contents = concat([".".repeat(at), bytes, each("", "more")])
  Fs.files["w"] = contents
  file = io.open("w")
  head = find_head(file, bytes)
  expect head.at == at
  head.check(file)

  contents[at + each(0, bytes.size - 1)] = '.'
  Fs.files["w"] = contents
  expect head.check(file) fails io.Error { reason: :changed, .. }
  expect find_head(file, bytes) fails io.Error { reason: :changed, .. }
}
