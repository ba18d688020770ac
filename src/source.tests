import system { FakeDisk }

with Fs, Disk, FileInfo, FileControl = FakeDisk.new()

test "a file that grows while it's read is refused, since its last row may be cut short" {
  io.save("sales.csv", "c1,sal")
  expect read_unchanged("sales.csv", source => {
    bytes = source.reader().read_all()
    io.open_to_write("sales.csv").add("mon\n")
    bytes
  }) fails io.Error { reason: :changed, .. }
}

test "a file whose name is given to another is still read whole" {
  io.save("sales.csv", "old")
  io.save("next.csv", "newer")
  bytes = read_unchanged("sales.csv", source => {
    io.rename("next.csv", "sales.csv")
    source.reader().read_all()
  })

  expect bytes == "old".bytes
}
