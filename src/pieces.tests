import system { FakeDisk }

with Fs, Disk, FileInfo, FileControl = FakeDisk.new()

// Returns the most bytes of a file that are taken at once.
fn longest_piece(text: [u8], least: Size) -> Size {
  Fs.files["purchases.csv"] = text
  var reader = io.reader("purchases.csv")
  var longest: Size = take_header(edit reader).size
  while take_rows(edit reader, least) is some(rows) { longest = max(longest, rows.size) }
  longest
}

test "a stray quote or the wrong line ending doesn't make the rest of the file one piece" {
  text = each(
    "shopper,product\nc1,5\" roll\n" + "c2,鮭\n".repeat(2000),
    "shopper,product\r" + "c2,鮭\r".repeat(2000),
  )
  expect longest_piece(text, 64) < 1000
}
