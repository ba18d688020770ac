// Finds zero bytes and ditto marks. Both can hide rows, and the CSV library accepts both.
//
// It takes the quotes to be in pairs. Where they aren't, the library finds a mistake sooner.
import masks
import ./input { BadInput, Problem, byte_order_mark }

// `before` is the text up to the damage, and the mistake has the line where its row begins.
pub data Damage { before: Str, mistake: BadInput }

pub fn first_in(text: Str) -> Damage? {
  claim if text.bytes.has(0) { result is not none }

  (intact, rest) = text.cut('\0')
  start = if intact.starts_with(byte_order_mark) { byte_order_mark.size } else { 0 }
  if find_ditto_end(intact.bytes[start..]) is some(end) {
    Damage.after(intact[..start + end], :ditto_mark)
  } else if rest is not none {
    Damage.after(intact.trim_suffix("\r"), :zero_byte)  // A CR's LF may be what was zeroed.
  } else {
    none
  }
}

fn Damage.after(before: Str, take problem: Problem) -> Damage {
  var line = 1, row_line = 1, is_quoted = false
  for byte in before.bytes {
    if byte == '"' { is_quoted = not is_quoted }
    if byte == '\n' {
      line += 1
      if not is_quoted { row_line = line }
    }
  }

  Damage { before, mistake: BadInput { line: row_line, problem } }
}

// A ditto mark opens a cell that takes in the rest of its line, and the rows up to the next mark.
fn may_follow_ditto(cell: [u8]) -> Bool {
  cell.has('\n') and (cell.starts_with(",") or cell.starts_with("\n") or cell.starts_with("\r\n"))
}

// Returns the offset of the quote that closes the first such cell.
fn find_ditto_end(text: [u8]) -> Size? {
  var from: Size = 0  // No cell is open here.
  while find_lone_quote(text, from) is some(quote) {
    is_opening = text[from..quote].count(byte => byte == '"') % 2 == 0
    end = if is_opening { try find_closing_quote(text, quote + 1) } else { quote }
    if is_opening and may_follow_ditto(text[quote + 1..end]) { return end }
    from = end + 1
  }

  none
}

fn find_closing_quote(text: [u8], from: Size) -> Size? {
  var at = from
  loop {
    at += try text[at..].find('"')
    if text.get(at + 1) != '"' { return at }
    at += 2
  }
}

inline fn is_lone_quote(before: u8, byte: u8, after: u8) -> Bool {
  (byte == '"')
    & ((before == ',') | (before == '\n'))
    & ((after == ',') | (after == '\n') | (after == '\r'))
}

// Returns the offset of the next quote that looks like a whole cell. Few quotes do, even in a file
// that has them around every cell.
simd fn find_lone_quote(text: [u8], from: Size) -> Size? {
  var at = from
  while at + 1 < text.size {
    if at > 0 and at + 65 <= text.size {
      bytes = text[at - 1..at + 65]
      found = masks.bitmask_x64(k => is_lone_quote(bytes[k], bytes[k + 1], bytes[k + 2]))
      if found != 0 { return at + masks.first_set_bit(found) }
      at += 64
    } else {
      if is_lone_quote(text.get(at - 1) else '\n', text[at], text[at + 1]) { return at }
      at += 1
    }
  }

  none
}
