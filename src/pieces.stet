// Cuts a CSV file into pieces of whole rows, so that it never has to be in memory all at once.
import io
import csv/split

const line_breaks = ascii_set("\r\n")

// Takes rows up to the first that ends after `least` bytes, or else all that's left. Returns none
// at the end of the input.
pub fn take_rows(edit reader: io.Reader, least: Size) -> List<u8>? {
  require least > 0

  var slack = 1 + least / 16
  loop {
    wanted = least + slack
    available = min(reader.fill(wanted), wanted)
    if available == 0 { return none }

    row_end = split.split_offsets(reader.buffered()[..available], least).first()
    if row_end is not none or available < wanted {
      rows = copy reader.buffered()[..row_end else available]
      reader.skip(rows.size)
      return rows
    }

    slack *= 4
  }
}

// Takes the header, and the byte-order mark and empty lines before it.
pub fn take_header(edit reader: io.Reader) -> List<u8> {
  var header = List<u8>()
  while take_rows(edit reader, 1) is some(rows) {
    content = if header.is_empty() { rows.strip_prefix("\u{feff}") else rows } else { rows }
    is_blank = content.trim_chars(line_breaks).is_empty()
    header.extend(rows)
    if not is_blank { break }
  }

  header
}

// The part of a file from `start` up to `end`.
pub data Span { start: Size, end: Size }

// Passes `handle` the lines whose preceding LF is in the span, a block at a time. So spans that
// meet share no line and leave none out, but a cell with a line break in it may be cut in two.
pub fn each_block<E>(
  file: io.File,
  file_size: Size,
  span: Span,
  block_bytes: Size,
  handle: fn([u8]) fails E,
) {
  require block_bytes > 0

  var at = find_line_start(file, span) else return
  end = find_line_start(file, Span { start: span.end, end: file_size }) else file_size

  var buffer = List.filled(min(block_bytes, end - at), u8(0))
  while at < end {
    edit block = buffer.first_items(end - at)
    read_fully(file, at, edit block)
    size = if at + block.size == end { block.size } else { (block.find_last('\n') else -1) + 1 }
    if size == 0 {
      buffer.grow_by(buffer.size, 0)
    } else {
      handle(block[..size])
      at += size
    }
  }
}

// Returns the offset after the span's first LF.
fn find_line_start(file: io.File, span: Span) -> Int? {
  var buffer = [u8(0); 1024]
  for at in span.start..span.end by buffer.size {
    edit bytes = buffer.first_items(span.end - at)
    read_fully(file, at, edit bytes)
    if bytes.find('\n') is some(offset) { return at + offset + 1 }
  }

  none
}

// Fails as an io.Reader does if the file has become shorter.
fn read_fully(file: io.File, at: Int, edit into: [u8]) {
  if file.read_at(at, edit into) < into.size { fail file.error(:busy) }
}
