// Cuts a CSV file into pieces of whole rows, so that it never has to be in memory all at once.
import csv
import io
import csv/split
import ./input { NotUtf8, byte_order_mark }

const skipped_at_once = 64 << 10

// Takes rows up to the first that ends after `least` bytes, or else all that's left. Returns none
// at the end of the input.
//
// After a stray quote, among zero bytes, or if lines end in CR, no row may ever end. Then the last
// piece stops somewhere after the mistake, and the rest is skipped.
pub fn take_rows(edit reader: io.Reader, least: Size) -> List<u8>? {
  require least > 0

  // Each search starts where the last one ended, since its memory goes by the multiples of `from`.
  var from = least, slack = 1 + least / 16
  loop {
    wanted = least + slack
    available = min(reader.fill(wanted), wanted)
    if available == 0 { return none }

    row_end = split.split_offsets(reader.buffered()[..available], from).first()
    if row_end is not none or available < wanted {
      rows = copy reader.buffered()[..row_end else available]
      reader.skip(rows.size)
      return rows
    }

    start: Text = reader.buffered()[..available].trim_partial_char().utf8() else fail NotUtf8 {}
    if is_beyond_repair(start) {
      skip_rest(edit reader)
      return start.into_bytes()
    }

    (from, slack) = (available, 4 * slack)
  }
}

// Says whether text that starts like this has a mistake, however it goes on. It reports nothing:
// the piece keeps the mistake, and whoever reads its rows finds it. See damage.stet.
fn is_beyond_repair(start: Str) -> Bool {
  if start.bytes.has(0) { return true }
  var rows = csv.reader(start.trim_suffix("\r"), ',')
  loop {
    has_row = rows.next() catch e { return e.kind is not :unclosed_quote }
    if not has_row { return false }
  }
}

// Skips what's left after a mistake. The wrong encoding is reported first, wherever it shows.
pub fn skip_rest(edit reader: io.Reader) {
  while reader.fill(skipped_at_once) >= skipped_at_once {
    text = reader.buffered().trim_partial_char().utf8() else fail NotUtf8 {}
    reader.skip(text.size)
  }

  text = reader.buffered().utf8() else fail NotUtf8 {}
  reader.skip(text.size)
}

// Takes the header, and the byte-order mark and empty lines before it.
pub fn take_header(edit reader: io.Reader) -> List<u8> {
  var header = List<u8>()
  while take_rows(edit reader, 1) is some(rows) {
    content = if header.is_empty() { rows.strip_prefix(byte_order_mark) else rows } else { rows }
    is_blank = content.replace("\r\n", "\n").all(byte => byte == '\n')
    header.extend(rows)
    if not is_blank { break }
  }

  header
}
