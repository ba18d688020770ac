import system { FakeDisk }

with Fs, Disk, FileInfo, FileControl = FakeDisk.new()

// The claims hold if a read succeeds and ends. This shows that it does.
fn expect_every_line(rows: Str, span_bytes: Size, block_bytes: Size) {
  Fs.files["rows.csv"] = "h\n{rows}".bytes
  (file, size) = (io.open("rows.csv"), 2 + rows.size)
  var pieces = List<List<u8>>()
  for span in (Span { start: 1, end: size }).split(span_bytes) {
    var blocks = Blocks.of(file, size, span, block_bytes)
    while blocks.next(file) { pieces.push(blocks.current()) }
  }

  expect pieces.flatten() == rows.bytes
  expect pieces.first_items(max(pieces.size - 1, 0)).all(piece => piece.ends_with("\n"))
}

test "short lines are each read once, wherever the spans and blocks end" {
  rows = each("", "\n", "a", "a\n\n\nbcd\nefghijk\nl", "abcdefg\nh\n")
  expect_every_line(rows, each(1..6), each(1..4))
}

test "so are lines that are longer than a block, a span or one search for a line's start" {
  line = "x".repeat(each(1022, 1023, 1024, 1025, 2500)) + "\n"
  expect_every_line(line.repeat(3), each(700, 1024, 3000), 64)
}
