// Finds zero bytes and ditto marks. Both can hide rows, and the CSV library accepts both.
//
// Only `first_in` reports damage, and `Rows` calls it on all the text that it's given. So a file
// with a zero byte is refused as long as that byte gets to `Rows`. The products, the stores and the
// purchases' header always go there whole. For the purchases' rows, two other places look for one:
// - `cells.needs_library` makes the vector reader give up on its block, which then goes to `Rows`.
//   That also covers ditto marks, since it gives up on any quote.
// - `pieces.is_beyond_repair` only saves memory. It ends a piece early, with the byte still in it.
import masks
import ./input { BadInput, Problem }

// `before` is the text up to the damage, and the mistake has the line where its row begins.
pub data Damage { before: Str, mistake: BadInput }

// It takes the quotes to be in pairs. Where they aren't, the library finds a mistake in `before`.
pub fn first_in(text: Str) -> Damage? {
  claim if text.bytes.has(0) { result is not none }

  if not text.bytes.has(0) and not may_have_ditto(text) { return none }

  var line = 1, row_line = 1, is_quoted = false, cell_start: Size = 0
  for at, byte in text.bytes {
    match byte {
      // The LF after a CR may be what was zeroed.
      0 => return Damage.at(text[..at].trim_suffix("\r"), row_line, :zero_byte)
      '\n' => {
        line += 1
        if not is_quoted { row_line = line }
      }
      '"' => {
        is_quoted = not is_quoted
        if is_quoted and text.get(at - 1) != '"' { cell_start = at + 1 }
        is_closing = not is_quoted and text.get(at + 1) != '"'
        if is_closing and may_follow_ditto(text[cell_start..at]) {
          return Damage.at(text[..at], row_line, :ditto_mark)
        }
      }
      else => {}
    }
  }

  none
}

fn Damage.at(before: Str, line: Int, take problem: Problem) -> Damage {
  Damage { before, mistake: BadInput { line, problem } }
}

// A ditto mark opens a cell that takes in the rest of its line, and the rows up to the next mark.
fn may_follow_ditto(cell: Str) -> Bool {
  cell.has('\n') and (cell.starts_with(",") or cell.starts_with("\n") or cell.starts_with("\r\n"))
}

// What the last byte of one mask tells the next. Each field is 1 for yes and 0 for no.
type Carry {
  is_quote: u64 = 0,  // If so, a quote that comes next is the second of a pair, and opens nothing.
  is_open: u64 = 0,  // If so, the next mask starts inside quotes.
  is_opening: u64 = 0,  // If so, the next byte is the first of a quoted cell.
  is_suspect: u64 = 0,  // If so, it's in a quoted cell that began with a separator.
}

// Says whether a quoted cell begins with a comma, an LF or a CR, and has an LF. This is vector
// code, so that other text isn't read a byte at a time. Each mask stands for 64 bytes.
simd fn may_have_ditto(text: [u8]) -> Bool {
  var carry = Carry {}
  for at in 0..text.size by 64 {
    var bytes = [u8(0); 64]
    if at + 64 <= text.size {
      bytes.copy_from(text[at..at + 64])
    } else {
      bytes[..text.size - at].copy_from(text[at..])
    }

    quotes = masks.bitmask_x64(k => bytes[k] == '"')
    breaks = masks.bitmask_x64(k => bytes[k] == '\n')
    separators = breaks | masks.bitmask_x64(k => (bytes[k] == ',') | (bytes[k] == '\r'))

    // `open` goes from each opening quote up to its closing one.
    open = odd_so_far(quotes) ^ (0 -% carry.is_open)
    openings = quotes & open & ~bytes_after(quotes, carry.is_quote)
    suspect_starts = bytes_after(openings, carry.is_opening) & separators

    // A quoted cell is a run of set bits, so adding a bit at its start clears the rest of it. If
    // the cell goes on in the next mask, the sum overflows.
    cells = open | quotes
    sum = i128(cells) + suspect_starts + carry.is_suspect
    suspects = cells & ~u64.wrap(sum)
    if (suspects & breaks) != 0 { return true }

    carry = Carry {
      is_quote: quotes >> 63,
      is_open: open >> 63,
      is_opening: openings >> 63,
      is_suspect: u64(sum >> 64),
    }
  }

  false
}

// Moves each bit on by one byte. `carried` is the last bit of the mask before.
inline fn bytes_after(mask: u64, carried: u64) -> u64 { (mask <<% 1) | carried }

// Sets each bit that has an odd number of the mask's bits at or below it.
inline fn odd_so_far(mask: u64) -> u64 {
  var odd = mask
  for step in 0..6 { odd ^= odd <<% (1 << step) }
  odd
}
