// Reads the file of purchases, which has the columns shopper and product.
//
// Most of a run's time goes here, so all cores parse pieces of the file.
import cores
import csv
import csv/split
import ./history { History }
import ./input { BadInput }
import ./shelf { Product }
import ./shoppers { Batches, Shards, Table }

// `unlisted` names what was bought but isn't among the products, in order of first appearance.
pub data Purchases { history: History, unlisted: List<Text> }

const line_breaks = ascii_set("\r\n")

pub fn parse(text: Str, products: [Product], piece_bytes: Size = 4 << 20) -> Purchases {
  require piece_bytes > 0

  header = input.open(text)
  layout = Layout {
    column_count: header.names.size,
    shopper_column: input.find_column(header, "shopper"),
    product_column: input.find_column(header, "product"),
    product_names: Map.of(List.filled_by(products.size, at => at), at => (products[at].name, at)),
  }

  var table = Table.new(products.size, text.size / 256)
  unlisted_by_piece = with Shards = edit table.shards {
    cores.map(piece_bounds(text, piece_bytes), ((start, end)) => {
      parse_piece(text[start..end], start == 0, layout) catch e {
        fail BadInput { ..e, line: text[..start].count("\n") + e.line }
      }
    })
  }

  var unlisted = Set<Text>()
  for names in unlisted_by_piece { unlisted.add_all(names) }
  Purchases { history: table.into_history(), unlisted: unlisted.keys() }
}

// Divides the text between rows, with the header in the first piece. Each later piece starts at the
// line break before its first row, or the CSV reader would drop a U+FEFF from that row's first
// cell.
fn piece_bounds(text: Str, piece_bytes: Size) -> List<(Int, Int)> {
  require piece_bytes > 0

  header_start = text.size - text.trim_prefix("\u{feff}").trim_start_chars(line_breaks).size
  var bounds = List<(Int, Int)>(), start = 0
  for end in split.split_offsets(text.bytes, piece_bytes) {
    if end <= header_start { continue }
    bounds.push((start, end))
    start = end - 1
  }

  bounds.push((start, text.size))
  bounds
}

type Layout {
  column_count: Int,
  shopper_column: Int,
  product_column: Int,
  product_names: Map<Text, Int>,
}

// Returns the unlisted products. A failure's line is counted from the start of the piece.
fn parse_piece(text: Str, has_header: Bool, layout: Layout) -> Set<Text> {
  var batches = Batches.new(), unlisted = Set<Text>()
  var rows = if has_header { input.open(text) } else { csv.reader(text, ',') }
  while input.next_row(edit rows) {
    if rows.row.size != layout.column_count {
      fail BadInput { line: rows.line, problem: :not_csv(:wrong_cell_count) }
    }

    shopper = input.name_in(rows, layout.shopper_column, "shopper")
    name = input.name_in(rows, layout.product_column, "product")
    product = layout.product_names.get(name) else layout.product_names.size
    if product == layout.product_names.size { unlisted.add(name) }
    batches.add(shopper, u32(product + 1))
  }

  batches.flush()
  unlisted
}
