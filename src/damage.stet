// Finds zero bytes and ditto marks. Both can hide rows, and the CSV library accepts both.
//
// It takes the quotes to be in pairs. Where they aren't, the library finds a mistake sooner.
import masks
import ./input { BadInput, Problem }

// `before` is the text up to the damage, and the mistake has the line where its row begins.
pub data Damage { before: Str, mistake: BadInput }

pub fn first_in(text: Str) -> Damage? {
  claim if text.bytes.has(0) { result is not none }

  if not text.bytes.has(0) and not may_have_ditto(text) { return none }

  var line = 1, row_line = 1, is_quoted = false, cell_start: Size = 0
  for at, byte in text.bytes {
    match byte {
      // The LF after a CR may be what was zeroed.
      0 => return damage(text[..at].trim_suffix("\r"), row_line, :zero_byte)
      '\n' => {
        line += 1
        if not is_quoted { row_line = line }
      }
      '"' => {
        is_quoted = not is_quoted
        if is_quoted and text.get(at - 1) != '"' { cell_start = at + 1 }
        is_closing = not is_quoted and text.get(at + 1) != '"'
        if is_closing and may_follow_ditto(text[cell_start..at]) {
          return damage(text[..at], row_line, :ditto_mark)
        }
      }
      else => {}
    }
  }

  none
}

fn damage(before: Str, line: Int, take problem: Problem) -> Damage {
  Damage { before, mistake: BadInput { line, problem } }
}

// A ditto mark opens a cell that takes in the rest of its line, and the rows up to the next mark.
fn may_follow_ditto(cell: Str) -> Bool {
  cell.has('\n') and (cell.starts_with(",") or cell.starts_with("\n") or cell.starts_with("\r\n"))
}

// Says whether a quoted cell begins with a comma, an LF or a CR, and has an LF. This is vector
// code, so that other text isn't read a byte at a time. Each mask stands for 64 bytes.
simd fn may_have_ditto(text: [u8]) -> Bool {
  var last_quotes: u64 = 0, last_open: u64 = 0, last_openings: u64 = 0, carry: u64 = 0
  for at in 0..text.size by 64 {
    var bytes = [u8(0); 64]
    if at + 64 <= text.size {
      bytes.copy_from(text[at..at + 64])
    } else {
      bytes[..text.size - at].copy_from(text[at..])
    }

    quotes = masks.bitmask_x64(k => bytes[k] == '"')
    breaks = masks.bitmask_x64(k => bytes[k] == '\n')
    separators = breaks | masks.bitmask_x64(k => (bytes[k] == ',') | (bytes[k] == '\r'))
    open = odd_so_far(quotes) ^ (0 -% (last_open >> 63))
    openings = quotes & open & ~bytes_after(quotes, last_quotes)

    // A quoted cell is a run of set bits, so adding a bit at its start clears the rest of it.
    cells = open | quotes
    sum = i128(cells) + (bytes_after(openings, last_openings) & separators) + carry
    if (cells & ~u64.wrap(sum) & breaks) != 0 { return true }
    (last_quotes, last_open, last_openings, carry) = (quotes, open, openings, u64(sum >> 64))
  }

  false
}

// Moves each bit on by one byte, with the first from the mask before.
inline fn bytes_after(mask: u64, last_mask: u64) -> u64 { (mask <<% 1) | (last_mask >> 63) }

// Sets each bit that has an odd number of the mask's bits at or below it.
inline fn odd_so_far(mask: u64) -> u64 {
  var odd = mask
  for step in 0..6 { odd ^= odd <<% (1 << step) }
  odd
}
