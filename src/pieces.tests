import csv
import random
import system { FakeDisk }
import ./model { pick }

with Fs, Disk, FileInfo, FileControl = FakeDisk.new()

// Returns each part of a file that's taken at once.
fn pieces_of(text: [u8], least: Size) -> List<List<u8>> {
  Fs.files["purchases.csv"] = text
  var reader = io.reader("purchases.csv")
  var pieces: List<List<u8>> = [take_header(edit reader)]
  while take_rows(edit reader, least) is some(rows) { pieces.push(rows) }
  pieces
}

test "a stray quote or the wrong line ending doesn't make the rest of the file one piece" {
  text = each(
    "shopper,product\nc1,5\" roll\n" + "c2,鮭\n".repeat(2000),
    "shopper,product\r" + "c2,鮭\r".repeat(2000),
  )
  expect pieces_of(text, 64).all(piece => piece.size < 1000)
}

test "a line of stray CRs isn't an empty line before the header" {
  expect pieces_of("\n\r\r\n\"shopper", 64)[0] == "\n\r\r\n".bytes
}

// Until the file ends, nothing tells a quote that's never closed from a long cell.
test "however a file of short rows is damaged, only an unclosed quote makes a long piece" (
  seed: u64,
) {
  var rng = random.new(seed)
  marks = ["a", "鮭", ",", "\"", "\n", "\r"]
  start = List.filled_by(rng.below(12), _ => pick(edit rng, marks)).join("")
  row = pick(edit rng, ["c1,鮭", "\"c1\",\"鮭\""]) + pick(edit rng, ["\n", "\r\n", "\r"])
  for piece in pieces_of(start + row.repeat(200), 1 + rng.below(40)) {
    if piece.size > 400 {
      expect csv.rows(piece.utf8_lossy(), ',') fails csv.ParseError { kind: :unclosed_quote, .. }
    }
  }
}

fn skip_all(bytes: [u8]) {
  Fs.files["purchases.csv"] = bytes
  var reader = io.reader("purchases.csv")
  skip_rest(edit reader)
  expect reader.fill(1) == 0
}

test "what's skipped has to be UTF-8, wherever its characters are cut" {
  var bytes = copy ("x".repeat(each(0..3)) + "鮭".repeat(skipped_at_once)).bytes
  skip_all(bytes)
  expect skip_all(bytes[..bytes.size - 1]) fails NotUtf8 {}

  bytes[each(5, skipped_at_once - 1, skipped_at_once, bytes.size - 1)] = 0xff
  expect skip_all(bytes) fails NotUtf8 {}
}
