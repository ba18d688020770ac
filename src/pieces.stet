// Cuts a CSV file into pieces of whole rows, so that it never has to be in memory all at once.
import io
import csv/split

const line_breaks = ascii_set("\r\n")

// Takes rows up to the first that ends after `least` bytes, or else all that's left. Returns none
// at the end of the input.
pub fn take_rows(edit reader: io.Reader, least: Size) -> List<u8>? {
  require least > 0

  var slack = 1 + least / 16
  loop {
    wanted = least + slack
    available = min(reader.fill(wanted), wanted)
    if available == 0 { return none }

    row_end = split.split_offsets(reader.buffered()[..available], least).first()
    if row_end is not none or available < wanted {
      rows = copy reader.buffered()[..row_end else available]
      reader.skip(rows.size)
      return rows
    }

    slack *= 4
  }
}

// Takes the header, and the byte-order mark and empty lines before it.
pub fn take_header(edit reader: io.Reader) -> List<u8> {
  var header = List<u8>()
  while take_rows(edit reader, 1) is some(rows) {
    content = if header.is_empty() { rows.strip_prefix("\u{feff}") else rows } else { rows }
    is_blank = content.trim_chars(line_breaks).is_empty()
    header.extend(rows)
    if not is_blank { break }
  }

  header
}
