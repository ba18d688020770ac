// Divides a file's lines among spans, so that each core can read its own.
//
// A line belongs to the span that has the LF before it. So spans that meet share no line and leave
// none out, but a cell with a line break in it may be cut in two.
import io

// The part of a file from `start` up to `end`.
pub data Span { start: Size, end: Size }

// The offset after the first LF from `at` on, or the file's size if there's none.
spec fn next_line(contents: [u8], at: Int) -> Int {
  require 0 <= at <= contents.size
  claim at <= result <= contents.size
  claim every offset in at..result - 1 { contents[offset] != '\n' }
  claim (result > at and contents[result - 1] == '\n')
    or (result == contents.size and every offset in at..result { contents[offset] != '\n' })
  decreases contents.size - at

  if at == contents.size {
    at
  } else if contents[at] == '\n' {
    at + 1
  } else {
    next_line(contents, at + 1)
  }
}

spec fn lines_of(contents: [u8], span: Span) -> [u8] {
  if span.start <= span.end <= contents.size {
    contents[next_line(contents, span.start)..next_line(contents, span.end)]
  } else {
    []
  }
}

// Cuts a span into some that have at most this many bytes.
pub fn Span.split(self, most_bytes: Size) -> List<Span> {
  require most_bytes > 0, @start <= @end
  claim every span in result { span.start < span.end <= @end }

  // If the span goes from the header's LF to the end of the file, then each byte below the header
  // is in just one part's lines, and they're in order.
  claim every contents: List<u8> {
    if @start < @end == contents.size and contents[@start] == '\n' {
      result.flat_map(span => lines_of(contents, span)) == contents[@start + 1..]
    }
  }

  var spans = List<Span>(), start = @start
  while start < @end {
    invariant every contents: List<u8> {
      if @end == contents.size {
        spans.flat_map(span => lines_of(contents, span))
          == lines_of(contents, Span { start: @start, end: start })
      }
    }

    end = min(start + most_bytes, @end)
    spans.push(Span { start, end })
    start = end
  }

  spans
}

// Reads the lines of a span, a block at a time. Those from `at` up to `end` are still to come.
pub type Blocks { at: Size, end: Size, buffer: List<u8>, block_size: Size = 0 }
  claim @at <= @end and @block_size <= @buffer.size

// Returns the lines that `next` last read.
pub fn Blocks.current(self) -> [u8] { @buffer[..@block_size] }

pub fn Blocks.bytes_left(self) -> Size { @end - @at }

spec fn Blocks.rest(self, contents: [u8]) -> [u8] {
  if @end <= contents.size { contents[@at..@end] } else { [] }
}

// The blocks stop at the end of a line.
spec fn Blocks.suit(self, contents: [u8]) -> Bool {
  @end == contents.size or (0 < @end < contents.size and contents[@end - 1] == '\n')
}

pub fn Blocks.of(file: io.File, file_size: Size, span: Span, block_bytes: Size) -> Blocks {
  require block_bytes > 0, span.start <= span.end <= file_size
  claim never uses files except [files.read]
  claim every contents: List<u8> {
    if succeeds and io.holds(file.name, contents) and contents.size == file_size {
      result.suit(contents) and result.rest(contents) == lines_of(contents, span)
    }
  }

  // A span that's inside one line has none, and that line's end isn't looked for.
  at = find_line_start(file, span) else return Blocks { at: file_size, end: file_size, buffer: [] }
  end = find_line_start(file, Span { start: span.end, end: file_size }) else file_size
  Blocks { at, end, buffer: List.filled(min(block_bytes, end - at), u8(0)) }
}

// Reads the next block, or returns false if there's none.
pub fn Blocks.next(edit self, file: io.File) -> Bool {
  claim never uses files except [files.read]
  claim every contents: List<u8> {
    if succeeds and io.holds(file.name, contents) and (old self).suit(contents) {
      spec block = @current()
      @suit(contents)
        and if result {
          block + @rest(contents) == (old self).rest(contents)
            and block.size > 0
            and (block[block.size - 1] == '\n' or @at == contents.size)
        } else {
          (old self).rest(contents).is_empty()
        }
    }
  }

  while @at < @end {
    edit block = @buffer.first_items(@end - @at)
    read_fully(file, @at, edit block)
    size = if @at + block.size == @end { block.size } else { (block.find_last('\n') else -1) + 1 }
    if size > 0 {
      (@at, @block_size) = (@at + size, size)
      return true
    }

    @buffer.grow_by(@buffer.size, 0)
  }

  false
}

// Returns the offset after the span's first LF.
fn find_line_start(file: io.File, span: Span) -> Size? {
  claim if succeeds and result is some(start) { span.start < start <= span.end }
  claim every contents: List<u8> {
    if succeeds and io.holds(file.name, contents) and span.end <= contents.size {
      if result is some(start) {
        contents[start - 1] == '\n'
          and every offset in span.start..start - 1 { contents[offset] != '\n' }
      } else {
        every offset in span.start..span.end { contents[offset] != '\n' }
      }
    }
  }

  var buffer = [u8(0); 1024], at = span.start
  while at < span.end {
    invariant every contents: List<u8> {
      if io.holds(file.name, contents) and span.end <= contents.size {
        every offset in span.start..min(at, span.end) { contents[offset] != '\n' }
      }
    }

    edit bytes = buffer.first_items(span.end - at)
    read_fully(file, at, edit bytes)
    prove every contents: List<u8> {
      if io.holds(file.name, contents) and span.end <= contents.size {
        every offset in at..at + bytes.size { contents[offset] == bytes[offset - at] }
      }
    }

    if bytes.find('\n') is some(offset) { return at + offset + 1 }
    at += bytes.size
  }

  none
}

// Fails as an io.Reader does if the file has become shorter.
fn read_fully(file: io.File, at: Size, edit into: [u8]) {
  claim every contents: List<u8> {
    if succeeds and io.holds(file.name, contents) and at + into.size <= contents.size {
      into == contents[at..at + into.size]
    }
  }

  if file.read_at(at, edit into) < into.size { fail file.error(:busy) }
}
