// Reads the file of purchases, which has the columns shopper and product, and for a chain, store.
//
// Most of a run's time goes here, so all cores work on it. Each reads its own spans of a large
// file, on the guess that every line break ends a row. If a row then seems wrong, or the input is a
// pipe, the pieces are cut in order, which finds the true ends of rows and the line of a mistake.
import cores
import io
import ./chain { Chain }
import ./codes { chain_code_count }
import ./history { History }
import ./input { BadInput, NotUtf8 }
import ./layout { Layout }
import ./parser { Parser }
import ./pieces
import ./shelf { Product }
import ./shoppers { Shards, Table }
import ./source { Source }
import ./spans { Blocks, Span }
import ./stores { Store }
import ./unlisted { Unlisted }

// `unlisted` names what was bought but is neither among the products nor ruled out, in order of
// first appearance.
pub data Purchases { history: History, unlisted: List<Text> }

pub data ChainPurchases { chain: Chain, unlisted: Unlisted }

// A block stays in the second-level cache while it's parsed. Tests use smaller ones.
const usual_block_bytes = 128 << 10
const blocks_per_span = 32
const blocks_per_piece = 8

// Guesses how many shoppers a file has, from the length of its first rows. Few histories have less
// than four rows for each, and the table grows if there are more.
fn expected_shoppers(file_size: Size, sample: [u8]) -> Size {
  file_size / (4 * max(sample.size / (1 + sample.count(byte => byte == '\n')), 4))
}

pub fn load(
  source: Source,
  products: [Product],
  ruled_out: [Text],
  block_bytes: Size = usual_block_bytes,
) -> Purchases {
  require block_bytes > 0
  claim if succeeds { result.history.product_count == products.size }

  (table, unlisted) = fill_table(source, products, ruled_out, none, block_bytes)
  Purchases { history: table.into_history(), unlisted: unlisted.products.keys() }
}

pub fn load_chain(
  source: Source,
  products: [Product],
  ruled_out: [Text],
  stores: [Store],
  block_bytes: Size = usual_block_bytes,
) -> ChainPurchases {
  require block_bytes > 0
  claim if succeeds { result.chain.product_count == products.size }

  (table, unlisted) = fill_table(source, products, ruled_out, stores, block_bytes)
  ChainPurchases { chain: Chain.of(table.into_pages(), stores.size, products.size), unlisted }
}

fn fill_table(
  source: Source,
  products: [Product],
  ruled_out: [Text],
  stores: [Store]?,
  block_bytes: Size,
) -> (Table, Unlisted) {
  require block_bytes > 0
  claim if succeeds and stores is none { result.0.code_count == products.size }

  var reader = source.reader()
  header = pieces.take_header(edit reader).into_text() else fail NotUtf8 {}
  layout = Layout.of(header, products, ruled_out, stores) catch mistake {
    pieces.skip_rest(edit reader)
    fail mistake
  }

  code_count = if stores is some(listed) {
    chain_code_count(listed.size, products.size)
  } else {
    products.size
  }

  piece_bytes = blocks_per_piece * block_bytes
  is_short = reader.fill(block_bytes) < block_bytes
  size = reader.size() else 0
  expected = expected_shoppers(size, reader.buffered())
  if source.file is some(file) and size > header.size + piece_bytes {
    rows = Span { start: header.size - 1, end: size }
    if read_by_spans(file, rows, layout, Table.new(code_count, expected), block_bytes)
        is some(filled) {
      return filled
    }
  }

  var table = Table.new(code_count, expected)
  findings = with Shards = edit table.shards {
    // Starting the other cores would take longer than reading one block.
    if is_short {
      findings_in(reader.buffered(), layout)
    } else {
      read_in_order(reader, layout, piece_bytes)
    }
  }

  if findings.mistake is some(mistake) { fail mistake }
  (table, take findings.unlisted)
}

// A line that's longer than a span may be all the rest of the file, as when rows end in CR.
type LongLine {}

// `rows` starts at the header's LF. Returns none if a row seems wrong, or is very long.
fn read_by_spans(
  file: io.File,
  rows: Span,
  layout: Layout,
  take table: Table,
  block_bytes: Size,
) -> (Table, Unlisted)? {
  claim if succeeds and result is some(filled) { filled.0.code_count == table.code_count }

  span_bytes = blocks_per_span * block_bytes
  parts = rows.split(span_bytes)
  unlisted = with Shards = edit table.shards {
    cores.fold(parts, :in_order, Unlisted {}, span => {
      var parser = Parser.new(), blocks = Blocks.of(file, rows.end, span, block_bytes)
      if blocks.bytes_left() > 2 * span_bytes { fail LongLine {} }
      while blocks.next(file) { parser.add_block(layout, blocks.current()) }
      parser.finish()
    }, Unlisted.append) catch BadInput(_) | LongLine(_) {
      return none
    }
  }

  (table, unlisted)
}

// What some rows held. A mistake's line is counted as if they came straight after the header.
type Findings { lines: Int = 0, unlisted: Unlisted = Unlisted {}, mistake: BadInput? = none }

fn Findings.append(edit self, take later: Findings) {
  if @mistake is none and later.mistake is some(mistake) {
    @mistake = BadInput { ..mistake, line: @lines + mistake.line }
  }

  @lines += later.lines
  @unlisted.append(later.unlisted)
}

fn findings_in(rows: [u8], layout: Layout) -> Findings {
  var parser = Parser.new()
  parser.add_block(layout, rows) catch BadInput(mistake) { return Findings { mistake } }
  Findings { lines: rows.count(byte => byte == '\n'), unlisted: parser.finish() }
}

// It reads on after a mistake, in case the encoding is wrong too.
fn read_in_order(take reader: io.Reader, layout: Layout, piece_bytes: Size) -> Findings {
  (findings, _) = cores.fold_stream(
    reader,
    (edit source) => pieces.take_rows(edit source, piece_bytes),
    :in_order,
    Findings {},
    piece => findings_in(piece, layout),
    Findings.append,
  )

  findings
}
