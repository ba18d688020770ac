// Parses the rows of purchases, a block at a time, and adds them to the table of shoppers.
//
// Vector code reads blocks that have no quotes, empty lines or mistakes. It gives up on any other,
// and the CSV library reads that one from its start. A purchase that's added twice counts once.
// The library also reads all of a chain's rows, which is fast enough beside the stores' searches.
part parser/any_block, parser/simple_block

import masks
import cpu/simd
import cpu/simd512
import ./catalog { Lanes, is_odd, lanes, longest_name }
import ./cells {
  cells_in, count_line_break_bytes, find_cells, have_endings, longest_block, starts_in, window_size,
}
import ./codes { code_in_store }
import ./input { BadInput, NotUtf8 }
import ./layout { Layout }
import ./names { Key, short_size }
import ./repeated_header { QuotedMarks, kind_of_row }
import ./rows { Rows }
import ./shoppers { Batches }
import ./unlisted { Unlisted }

// One core's work on a piece of the file.
pub type Parser { batches: Batches, unlisted: Unlisted, starts: List<u32> = [] }

pub fn Parser.new() -> Parser { Parser { batches: Batches.new(), unlisted: Unlisted {} } }

// A smaller batch spends too much of its time on the lock, and on waiting for its first rows.
const least_batch_rows = 256

// Reads whole rows. A failure's line is counted as if they came straight after the header.
pub fn Parser.add_block(edit self, layout: Layout, block: [u8]) {
  claim if succeeds { not block.has(0) }

  if layout.stores is not none or not @add_simple_block(layout, block) {
    @add_any_block(layout, block)
  }

  @batches.flush(least_batch_rows)
}

pub fn Parser.finish(take self) -> Unlisted {
  @batches.flush()
  take @unlisted
}
