// Vector code that finds the cells in a block of CSV rows that has no quotes.
import masks
import cpu/simd
import cpu/simd512
import ./catalog { Lanes, is_odd, lanes }

// Cells are found a window at a time, so that its bytes are still in the first-level cache when
// they're used.
pub const window_size = 4096

// Vector code uses 32-bit lanes for offsets, so anything larger is left to the CSV library.
pub const longest_block = 1 << 30
type Offset = u32 where it <= longest_block
type CellNumber = u32 where it <= 1 << 20  // among those that are waiting to be used
type ColumnCount = u32 where it <= window_size

pub simd fn count_line_break_bytes(bytes: [u8]) -> Int {
  require bytes.size <= longest_block

  var count: u32 = 0
  for byte in bytes { count += u32((byte == '\n') | (byte == '\r')) }
  count
}

// The library's reader has to deal with quotes, and report a zero byte. See damage.stet.
inline fn needs_library(byte: u8) -> Bool { (byte == '"') | (byte == 0) }

pub data Found { cells: Int, odd_bytes: Int }

// Writes the offset after each comma and LF to `starts`, and may overwrite items after those.
// Returns none if there's a quote or a zero byte.
pub simd fn find_cells(window: [u8], offset: Offset, edit starts: [u32]) -> Found? {
  require window.size <= window_size, starts.size >= window_size + 8
  claim if result is not none { not window.has(0) }

  simd512.enable()

  // Each mask stands for 64 bytes.
  mask_count = window.size / 64
  var ends = [u64(0); window_size / 64], for_library: u64 = 0, odd_bytes = 0
  for at in 0..mask_count {
    bytes = window[64 * at..64 * at + 64]
    for_library |= masks.bitmask_x64(k => needs_library(bytes[k]))
    odd_bytes += masks.bitmask_x64(k => is_odd(bytes[k])).count_ones()
    ends[at] = masks.bitmask_x64(k => (bytes[k] == ',') | (bytes[k] == '\n'))
  }

  firsts = first_set_bits(ends)
  var cells = 0
  for at in 0..mask_count {
    // Writing eight, however many there are, saves a branch that would be hard to predict.
    base = offset + u32(64 * at + 1)
    edit eight = starts[cells..cells + 8]
    for k in 0..8 { eight[k] = base + firsts[8 * at + k] }

    count = ends[at].count_ones()
    if count > 8 {
      list_set_bits(ends[at], base, edit starts[cells..cells + count])
    }

    cells += count
  }

  for at in 64 * mask_count..window.size {
    for_library |= u64(needs_library(window[at]))
    odd_bytes += Int(is_odd(window[at]))
    starts[cells] = offset + u32(at + 1)
    cells += Int((window[at] == ',') | (window[at] == '\n'))
  }

  if for_library == 0 { Found { cells, odd_bytes } } else { none }
}

type WindowMasks = [u64; window_size / 64]

// AVX-512 has a vector bit count, but no vector count of trailing zeros.
inline fn first_set_bit(mask: u64) -> Int {
  claim result == mask.trailing_zeros() by bits
  claim never panics
  claim terminates

  if has_avx512() { (~mask & (mask -% 1)).count_ones() } else { mask.trailing_zeros() }
}

// Returns the positions of the first eight set bits of each mask, with 64 for any that it lacks.
simd fn first_set_bits(all_masks: WindowMasks) -> [u8; window_size / 8] {
  simd512.enable()

  var packed = [u64(0); window_size / 64]
  for at, mask in all_masks {
    var rest = mask, found: u64 = 0
    for k in 0..8 {
      found |= u64(first_set_bit(rest)) << (8 * k)
      rest &= rest -% 1
    }

    packed[at] = found
  }

  var positions = [u8(0); window_size / 8]
  for at, found in packed { positions.store_le64(8 * at, found) }
  positions
}

inline fn list_set_bits(mask: u64, base: u32, edit positions: [u32]) {
  var rest = mask
  for edit position in positions {
    position = base + u32(rest.trailing_zeros())
    rest &= rest -% 1
  }
}

// Returns where a column's cell starts in each of a vector of rows. Lanes past the last row repeat
// the last start.
pub inline fn starts_in(starts: [u32], first_cell: CellNumber, columns: ColumnCount) -> Lanes {
  require 1 <= starts.size <= longest_block

  simd.enable_gathers()

  var found = [u32(0); lanes]
  for k in 0..lanes {
    found[k] = starts[min(first_cell + u32(k) * columns, u32(starts.size - 1))]
  }

  found
}

// Returns the starts and the sizes of a column's cells. Past the last row, the size wraps to one
// that no name has.
pub inline fn cells_in(
  starts: [u32],
  first_cell: CellNumber,
  columns: ColumnCount,
  separator_size: u32,
) -> (Lanes, Lanes) {
  require 1 <= starts.size <= longest_block

  cell_starts = starts_in(starts, first_cell, columns)
  var sizes = starts_in(starts, first_cell + 1, columns)
  for k in 0..lanes { sizes[k] -%= cell_starts[k] +% separator_size }
  (cell_starts, sizes)
}

// Says whether the rows before these starts end in CR LF, if `ending_size` is 2, or else in an LF
// with no CR before it.
pub inline fn have_endings(block: [u8], row_starts: Lanes, ending_size: u32) -> Bool {
  require 4 <= block.size <= longest_block

  simd.enable_gathers()

  var endings = [u32(0); lanes]
  for k in 0..lanes {
    endings[k] = block.load_le32(min(row_starts[k] -% 4, u32(block.size - 4))) >> 16
  }

  masks.bitmask_x32(k => {
    (row_starts[k] < 4)
      | (endings[k] >> 8 != '\n')
      | ((endings[k] % 256 == '\r') != (ending_size == 2))
  }) == 0
}
